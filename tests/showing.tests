import random
import unfolding { BadPairing, Head, Mismatch, Pairing, Step, UnsoundNames }
import ./notation { source, tree }
import ./samples { random_source, ring }

expect "{tree("f(g(h(a), b), c)").fold()}" == "f(g(h(a), b), c)"

expect "{tree("p(A, B) where A = l(A); B = s(B)").fold()}"
  == "p(T1, T2) where T1 = l(T1); T2 = s(T2)"

test "a difference says what and where" {
  expect "{try tree("f(a, g(b))").difference(tree("f(a, g)"))}" == "g/1 differs from g, at [1]"
}

test "a mismatch gives both paths only if they differ" {
  mismatch = Mismatch<Text> {
    path: [Step { left: 1, right: 1, is_reversed: false }],
    is_reversed: false,
    sub: Head { label: "float", arity: 0 },
    super: Head { label: "int", arity: 0 },
  }

  expect "{mismatch}" == "float isn't a subtype of int, at [1]"
  path: List<Step> = [Step { left: 0, right: 2, is_reversed: true }]
  expect "{Mismatch { ..mismatch, path, is_reversed: true }}"
    == "float isn't a subtype of int, at [0] on the left and [2] on the right (reversed)"
}

expect "{BadPairing { path: [], pairing: Pairing { sub: 2, super: 0 } }}"
  == "the rule paired arguments 2 and 0, and one of them isn't there"

test "unsound names say whose they are, what's wrong and where" {
  expect "{UnsoundNames { path: [], side: :sub, fault: :wrong_number }}"
    == "the subtype's names are wrong in number, at []"
  path: List<Step> = [Step { left: 0, right: 2, is_reversed: true }]
  expect "{UnsoundNames { path, side: :super, fault: :repeated }}"
    == "the supertype repeats a name, at [0] on the left and [2] on the right (reversed)"
}

test "a very deep term is shown" {
  expect "{ring(50_001, "cell").fold()}"
    == "T1 where T1 = {"list(".repeat(50_000)}cell(T1){")".repeat(50_000)}"
}

test "a fold's text reads back as the same terms" (seed: u64) {
  var rng = random.new(seed)
  folded = random_source(edit rng).tree().fold()
  reread = source("{folded}")
  expect reread.root == folded.root and reread.definitions == folded.definitions
}
