import random
import unfolding { BadPairing, Head, Mismatch, Pairing, Step }
import ./model
import ./notation { tree }
import ./samples { disguised, nearby, random_source, relabeled, ring, tangled_source }

// A tuple's supertype has some of its last items, so the two positions of a pairing can differ.
fn rule(sub: Head<Text>, super: Head<Text>) -> List<Pairing>? {
  match (sub.label, super.label) {
    (_, "top") | ("int", "int") | ("int", "float") | ("float", "float") | ("text", "text") => []
    ("list", "list") | ("cell", "list") => [Pairing { sub: 0, super: 0 }]
    ("cell", "cell") => [Pairing { sub: 0, super: 0, variance: :invariant }]
    ("fn", "fn") => [
      Pairing { sub: 0, super: 0, variance: :contravariant },
      Pairing { sub: 1, super: 1 },
    ]
    ("tuple", "tuple") if sub.arity >= super.arity => {
      List.filled_by(super.arity, at => Pairing { sub: at + sub.arity - super.arity, super: at })
    }
    else => none
  }
}

fn holds(sub: Str, super: Str) -> Bool { tree(sub).is_subtype_of(tree(super), rule) }

const int = Head<Text> { label: "int", arity: 0 }
const float = Head<Text> { label: "float", arity: 0 }

expect holds("int", "float") and not holds("float", "int")
expect holds("L where L = list(L)", "top") and not holds("top", "L where L = list(L)")
expect holds("S where S = tuple(int, S)", "S where S = tuple(float, tuple(int, S))")
expect holds("fn(float, int)", "fn(int, float)") and not holds("fn(int, int)", "fn(float, int)")
expect holds("fn(fn(int, int), int)", "fn(fn(float, int), int)")
expect holds("cell(int)", "cell(int)") and holds("cell(int)", "list(float)")
expect not holds("cell(int)", "cell(float)") and not holds("cell(float)", "cell(int)")

test "an invariant pairing is tried in the current direction first" {
  ints = tree("cell(int)")
  expect "{try ints.subtype_mismatch(tree("cell(text)"), rule)}"
    == "int isn't a subtype of text, at [0]"
  expect "{try ints.subtype_mismatch(tree("cell(float)"), rule)}"
    == "float isn't a subtype of int, at [0] (reversed)"
}

test "assuming a pair one way round doesn't assume it the other way" {
  left = tree("A where A = fn(A, int)")
  right = tree("B where B = fn(B, float)")
  expect left.subtype_mismatch(right, rule) == Mismatch {
    path: [
      Step { left: 0, right: 0, is_reversed: true },
      Step { left: 1, right: 1, is_reversed: true },
    ],
    is_reversed: true,
    sub: float,
    super: int,
  }
}

test "recursion through a reversed position can hold" {
  expect holds("A where A = fn(A, int)", "fn(B, float) where B = fn(fn(B, int), int)")
}

test "a step gives each tree's own position, in either direction" {
  mismatch = tree("fn(tuple(int), int)").subtype_mismatch(tree("fn(tuple(top, float), int)"), rule)
  expect mismatch?.path == [
    Step { left: 0, right: 0, is_reversed: true },
    Step { left: 0, right: 1, is_reversed: true },
  ]
}

test "a rule that pairs a missing argument fails, and gives no verdict" {
  expect holds("list({each("list", "list(int)")})", "list(list)") fails BadPairing {
    path: [Step { left: 0, right: 0, is_reversed: false }],
    pairing: Pairing { sub: 0, super: 0, variance: :covariant },
  }

  expect holds("list", "list(int)") fails BadPairing { .. }
}

test "a tree is only its own subtype if the rule says so" {
  odd = tree("A where A = list(unknown)")
  expect not odd.is_subtype_of(odd, rule)
}

test "a mismatch is found however deep it is" {
  expect ring(300, "cell").is_subtype_of(ring(301, "list"), rule)
  expect ring(300, "list").subtype_mismatch(ring(50_000, "cell"), rule)?.path.size == 49_999
}

test "a subtype is still found quickly when both sides are far unrolled" {
  expect ring(50_000, "list").is_subtype_of(ring(50_001, "list"), rule)
}

test "mismatches match the model's, and are the same after renaming and unrolling" (seed: u64) {
  var rng = random.new(seed)
  for _ in 0..10 {
    left = random_source(edit rng)
    right = nearby(edit rng, left)
    expected = model.mismatch(left, right, rule)
    expect left.tree().subtype_mismatch(right.tree(), rule) == expected
    expect left.tree().is_subtype_of(right.tree(), rule) == (expected is none)
    expect disguised(edit rng, left)
        .tree()
        .subtype_mismatch(disguised(edit rng, right).tree(), rule)
      == expected
  }
}

test "one change among many definitions gives the model's verdict and path" (seed: u64) {
  var rng = random.new(seed)
  plain = tangled_source(edit rng)
  changed = relabeled(edit rng, plain)
  for (left, right) in [(plain, changed), (changed, plain)] {
    expect left.tree().subtype_mismatch(right.tree(), rule) == model.mismatch(left, right, rule)
  }
}
