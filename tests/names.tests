// Comparisons of records and unions whose names may not describe their arguments.
import random
import unfolding {
  BadPairing, Head, Mismatch, NameFault, Pairing, Side, Step, UnsoundNames, by_case, by_field,
  by_position,
}
import ./model
import ./notation { split_label, tree }
import ./samples { disguised, named_sources }

fn rule(sub: Head<Text>, super: Head<Text>) -> List<Pairing>? {
  (sub_kind, sub_names) = split_label(sub.label)
  (super_kind, super_names) = split_label(super.label)
  match (sub_kind, super_kind) {
    ("int", "int") | ("int", "float") | ("float", "float") | ("text", "text") => []
    ("tuple", "tuple") => by_position(sub, super, _ => :covariant)
    ("function", "function") => {
      by_position(sub, super, at => if at == sub.arity - 1 { :covariant } else { :contravariant })
    }
    ("record", "record") => by_field(sub, super, sub_names, super_names)
    ("union", "union") => by_case(sub, super, sub_names, super_names)
    // A mistake, for a "pair" that has fewer than two arguments.
    ("pair", "pair") => [Pairing { sub: 0, super: 0 }, Pairing { sub: 1, super: 1 }]
    else => none
  }
}

fn holds(sub: Str, super: Str) -> Bool { tree(sub).is_subtype_of(tree(super), rule) }

// Returns how the comparison fails, or none if it gives a verdict.
fn refusal(sub: Str, super: Str) -> UnsoundNames? {
  _ = holds(sub, super) catch UnsoundNames(unsound) { return unsound }
  none
}

fn at_top(side: Side, fault: NameFault) -> UnsoundNames { UnsoundNames { path: [], side, fault } }

test "records whose fields are in another order are subtypes of each other, but aren't equal" {
  (first, second) = ("record<a b>(int, text)", "record<b a>(text, int)")
  expect holds(first, second) and holds(second, first)
  expect tree(first).difference(tree(second))?.path == []

  both = "tuple({first}, {second})"
  expect "{tree(both).fold()}" == both
}

test "fields are compared in the supertype's order, and cases in the subtype's" {
  (kind, place) = each(
    ("record", "[1] on the left and [0] on the right"),
    ("union", "[0] on the left and [1] on the right"),
  )
  mismatch = tree("{kind}<a b>(float, float)").subtype_mismatch(tree("{kind}<b a>(int, int)"), rule)
  expect "{try mismatch}" == "float isn't a subtype of int, at {place}"
}

test "an argument with no name gets no verdict" {
  kind = each("record", "union")
  expect refusal("{kind}<id>(int, int)", "{kind}<id>(int, text)") == at_top(:sub, :wrong_number)
}

test "a name with no argument gets no verdict, even if it isn't needed or a field is missing" {
  expect refusal("union<a>(int)", "union<a b>(int)") == at_top(:super, :wrong_number)
  expect refusal("record<a>(int)", "record<b c>(int)") == at_top(:super, :wrong_number)
}

test "no names are sound for no arguments" { expect holds("record<>()", "record<>()") }

test "a repeated name gets no verdict" {
  kind = each("record", "union")
  twice = "{kind}<a a>(int, text)"
  expect refusal(twice, each(twice, "{kind}<a>(int)")) == at_top(:sub, :repeated)
  expect refusal("{kind}<{each("a", "b")}>(int)", twice) == at_top(:super, :repeated)
}

test "the subtype's fault comes first, and a wrong number comes before a repeat" {
  kind = each("record", "union")
  expect refusal("{kind}<a a>(int)", "{kind}<b b>(int, int)") == at_top(:sub, :wrong_number)
  expect refusal("{kind}<a a>(int, int)", "{kind}<b>") == at_top(:sub, :repeated)
}

test "after a reversed step, the would-be subtype is in the second tree" {
  expect refusal("function(record<a>(int), int)", "function(record<a a>(int, int), int)")
    == UnsoundNames {
      path: [Step { left: 0, right: 0, is_reversed: true }],
      side: :sub,
      fault: :repeated,
    }
}

test "of a mismatch and unsound names, the first decides" {
  path: List<Step> = [Step { left: 0, right: 0, is_reversed: false }]
  left = tree("tuple(float, record<a a>(int, int))")
  expect left.subtype_mismatch(tree("tuple(int, record<a>(int))"), rule) == Mismatch {
    path,
    is_reversed: false,
    sub: Head { label: "float", arity: 0 },
    super: Head { label: "int", arity: 0 },
  }

  expect refusal("tuple(record<a a>(int, int), float)", "tuple(record<a>(int), int)")
    == UnsoundNames { path, side: :sub, fault: :repeated }
}

test "names that the rule never leads to aren't checked" {
  expect holds("record<a b>(int, record<x x>(int, int))", "record<a>(float)")
}

test "of a bad pairing and unsound names, the first decides" {
  (bad, unsound) = ("pair(int)", "record<>(int)")
  expect holds("tuple({bad}, {unsound})", "tuple({bad}, {unsound})") fails BadPairing { .. }
  expect holds("tuple({unsound}, {bad})", "tuple({unsound}, {bad})") fails UnsoundNames { .. }
  expect holds(
    "tuple(tuple({unsound}), {bad})",
    "tuple(tuple({unsound}), {bad})",
  ) fails BadPairing { .. }
}

// The same rule, with the model's way of pairing names.
fn model_rule(sub: Head<Text>, super: Head<Text>) -> List<Pairing>? {
  (sub_kind, sub_names) = split_label(sub.label)
  (super_kind, super_names) = split_label(super.label)
  match (sub_kind, super_kind) {
    ("record", "record") => model.by_name(sub, super, sub_names, super_names, needs: :super)
    ("union", "union") => model.by_name(sub, super, sub_names, super_names, needs: :sub)
    else => rule(sub, super) catch _ { panic("only records and unions have names") }
  }
}

type Outcome = verdict(Mismatch<Text>?) | bad(BadPairing) | unsound(UnsoundNames)

fn outcome(compare: fn() -> Mismatch<Text>? fails BadPairing | UnsoundNames) -> Outcome {
  Outcome.verdict(compare()) catch failure {
    match failure {
      BadPairing(bad) => :bad(bad)
      UnsoundNames(unsound) => :unsound(unsound)
    }
  }
}

test "verdicts and failures match the model's, even after renaming and unrolling" (seed: u64) {
  var rng = random.new(seed)
  for _ in 0..10 {
    (left, right) = named_sources(edit rng)
    expected = outcome(() => model.mismatch(left, right, model_rule))
    for (sub, super) in [(left, right), (disguised(edit rng, left), disguised(edit rng, right))] {
      (sub_tree, super_tree) = (sub.tree(), super.tree())
      expect outcome(() => sub_tree.subtype_mismatch(super_tree, rule)) == expected
    }
  }
}
