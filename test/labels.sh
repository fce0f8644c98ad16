#!/bin/sh
# Checks what README.md says of a label's type, from a program that adds the package.
set -eu
. "$(dirname "$0")/support/scratch.sh"

check_label() {
  cat > src/main.stet <<END
import trees/unfolding { Term }

fn main() {
  label: $1 = $2
  tree = unfolding.unfold(Term<$1>.node(label, []), [])
  Console.print("{tree.equals(tree)} {tree.fold().definitions.size}")
}
END
  stet check > said.txt 2>&1
}

accepts() { check_label "$1" "$2" || { cat said.txt; exit 1; }; }

refuses() {
  if check_label "$1" "$2" || ! grep -q "unmet-trait: .*$3" said.txt; then cat said.txt; exit 1; fi
}

accepts 'Text' '"a"'
accepts '(Int, List<Text>)' '(1, ["a"])'

# An optional can't be printed, which these calls don't need.
accepts 'Text?' 'none'
refuses 'Str' '"a"' 'is Owned'
refuses 'List<Str>' '["a"]' 'is Owned'
refuses 'F64' '1.0' 'needs a key'
refuses 'Set<Int>' 'Set()' 'needs a key'
