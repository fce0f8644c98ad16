#!/bin/sh
# Adds the package to a new program that may neither panic nor loop forever, and proves the package's
# rules there, for a label type that isn't Int. It takes a few minutes, so the gate doesn't run it.
set -eu
. "$(dirname "$0")/../test/support/scratch.sh"

cat > src/main.stet <<'END'
must not panic
must terminate

import trees/unfolding { Definition, Folded, FoldedSchema, Head, Pairing, Term, Tree }

type Kind = int | list | record(List<Text>) | union(List<Text>)

fn rule(sub: Head<Kind>, super: Head<Kind>) -> List<Pairing>? {
  match (sub.label, super.label) {
    (:int, :int) => []
    (:list, :list) => unfolding.by_position(sub, super, _ => :covariant)
    (:record(subs), :record(supers)) => unfolding.by_field(sub, super, subs, supers)
    (:union(subs), :union(supers)) => unfolding.by_case(sub, super, subs, supers)
    else => none
  }
}

fn read_type(root: Term<Kind>, definitions: [Definition<Kind>]) -> Tree<Kind> {
  claim if succeeds { unfolding.unfolds_to(root, definitions, result) }
  claim if fails fault { unfolding.is_real(fault, [root], definitions) }

  unfolding.unfold(root, definitions)
}

fn can_stand_in(sub: Tree<Kind>, super: Tree<Kind>) -> Bool {
  claim (succeeds and result) == unfolding.is_subtype(sub, super, rule)

  sub.is_subtype_of(super, rule)
}

fn simplify(tree: Tree<Kind>) -> Folded<Kind> {
  claim unfolding.same_tree(unfolding.unfold(result.root, result.definitions), tree)
  claim result.repeats_no_part() and result.needs_every_name()

  tree.fold()
}

fn tidy(definitions: [Definition<Kind>], public: [Text]) -> FoldedSchema<Kind> {
  claim if succeeds { result.can_replace(definitions, public) }
  claim if succeeds { result.reports_on(definitions, public) }
  claim if succeeds { result.repeats_no_part(public) and result.needs_every_name(public) }

  unfolding.fold_schema(definitions, public)
}

fn tidy_lists(definitions: [Definition<Kind>], public: [Text]) -> FoldedSchema<Kind> {
  claim if succeeds { result.can_replace(definitions, public) }
  claim if succeeds { result.only_repeats_wrappers(public, [:list]) }
  claim if succeeds { result.writes_wrappers_in_place(public, [:list]) }
  claim if succeeds { result.makes_up_no_wrapper_name(definitions, public, [:list]) }

  unfolding.fold_schema(definitions, public, wrappers: [:list])
}

fn main() {
  body: Term<Kind> = :node(:record(["next"]), [:node(:record(["next"]), [:name("A")])])
  chain = read_type(:name("A"), [Definition { name: "A", body }])
  rest = chain.at([0]) else return
  Console.print("{can_stand_in(chain, rest)} {chain.equals(rest)} {rest.head().arity}")
  Console.print("{simplify(chain)}")
  Console.print("{tidy([Definition { name: "A", body }], ["A"])}")

  ints: Term<Kind> = :node(:list, [:node(:int, [])])
  lists = Definition<Kind> { name: "B", body: :node(:record(["a", "b"]), [ints, ints]) }
  Console.print("{tidy_lists([lists], ["B"])}")
}
END

stet prove --thorough
test "$(stet run)" = 'true true 1
T1 where T1 = record(["next"])(T1)
A = record(["next"])(A)
B = record(["a", "b"])(list(int), list(int))'
