#!/bin/sh
# Builds README.md's examples as a user would, since people copy them. Each has to print just what the
# comments on its `Console.print` lines show, and the subtyping rule has to pass the tests below.
set -eu
. "$(dirname "$0")/support/scratch.sh"

run_example() {
  awk -v wanted="$1" '/^```/ { inside = $0 == "```stet" && ++count == wanted; next } inside' \
    "$package/README.md" > src/main.stet
  sed -n 's|^ *Console\.print(.*)  // ||p' src/main.stet > shown.txt
  test -s shown.txt
  stet run > printed.txt
  diff shown.txt printed.txt
}

test "$(grep -c '^```stet$' "$package/README.md")" = 3
run_example 1
run_example 3

# The example of subtyping comes last, so that its rule is there for the tests.
run_example 2

cat > src/main.tests <<'END'
import trees/unfolding { Mismatch, Step, Tree }

fn function(arguments: [Kind]) -> Tree<Kind> {
  unfolding.unfold(:node(:function, arguments.map(kind => Term<Kind>.node(kind, []))), [])
}

test "a function's second parameter reverses the comparison too" {
  (narrow, wide) = (function([:int, :int, :int]), function([:int, :float, :int]))
  expect wide.is_subtype_of(narrow, rule)
  expect narrow.subtype_mismatch(wide, rule) == Mismatch {
    path: [Step { left: 1, right: 1, is_reversed: true }],
    is_reversed: true,
    sub: Head { label: :float, arity: 0 },
    super: Head { label: :int, arity: 0 },
  }
}

test "a function may take more and return less, whatever its number of parameters" {
  arity = each(1..=4)
  at = each(0..arity)
  ints = function(List.filled(arity, Kind.int))
  one_float = function(List.filled_by(arity, n => if n == at { Kind.float } else { :int }))
  is_result = at == arity - 1
  expect ints.is_subtype_of(one_float, rule) == is_result
  expect one_float.is_subtype_of(ints, rule) == not is_result
}
END

stet test
