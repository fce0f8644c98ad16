import random
import unfolding { Definition, Difference, Head, Term, Tree }
import ./model
import ./notation { tree }
import ./samples { disguised, nearby, random_source, relabeled, ring, tangled_source }

test "names and unrolling make no difference" {
  expect tree("L where L = cons(int, L)").equals(
    tree(
      each(
        "M where M = cons(int, M)",
        "cons(int, L) where L = cons(int, L)",
        "L where L = cons(int, cons(int, L))",
        "A where A = B; B = cons(I, C); C = cons(int, A); I = int",
      )
    )
  )
}

test "the same name can mean different things on the two sides" {
  expect not tree("A where A = list(A)").equals(tree("A where A = cell(A)"))
}

test "a difference has its path and both heads" {
  left = tree("L where L = cons(int, L)")
  right = tree("L where L = cons(int, cons(int, cons(float, L)))")
  expect left.difference(right) == Difference<Text> {
    path: [1, 1, 0],
    left: Head { label: "int", arity: 0 },
    right: Head { label: "float", arity: 0 },
  }
}

test "one label with different numbers of arguments is a difference" {
  expect tree("tuple(a)").difference(tree("tuple(a, a)")) == Difference<Text> {
    path: [],
    left: Head { label: "tuple", arity: 1 },
    right: Head { label: "tuple", arity: 2 },
  }
}

test "the nearest difference is reported, and the leftmost of those" {
  expect tree("f(g(a), a, a)").difference(tree("f(g(b), b, b)"))?.path == [1]
}

test "subtrees of one tree can be compared" {
  whole = tree("A where A = f(B, A); B = f(A, g)")
  expect whole.equals(try whole.at([0, 0])) and not whole.equals(try whole.at([0]))
}

test "long cycles of different lengths are equal, unless a label marks where each one ends" {
  expect ring(50_000, "list").equals(ring(50_001, "list"))
  expect ring(50_000, "cell").difference(ring(50_001, "cell"))?.path.size == 49_999
}

// No two parts are equal, since each has its own distance to the end, but all look alike for 100
// levels. In two of these whose sizes share no factor, short paths lead to every pair of parts.
fn maze(size: Int) -> Tree<Text> {
  var definitions: List<Definition<Text>> = [Definition { name: "C0", body: :node("end", []) }]
  for n in 1..size + 100 {
    definitions.push(Definition { name: "C{n}", body: :node("list", [:name("C{n - 1}")]) })
  }

  for n in 0..size {
    exits: List<Term<Text>> = [
      :name("N{2 * n % size}"),
      :name("N{(2 * n + 1) % size}"),
      :name("C{n + 100}"),
    ]
    definitions.push(Definition { name: "N{n}", body: :node("fork", exits) })
  }

  unfolding.unfold(:name("N0"), definitions)
}

test "trees that have nothing to merge are compared without trying every pair" {
  // 10,000 has 14 bits, and that path leads to N0 in one tree and N10000 in the other.
  expect maze(10_000).difference(maze(10_001))?.path.size == 14 + 1 + 100
}

test "differences match the model's, and are the same after renaming and unrolling" (seed: u64) {
  var rng = random.new(seed)
  for _ in 0..10 {
    left = random_source(edit rng)
    right = nearby(edit rng, left)
    expected = model.difference(left, right)
    expect left.tree().difference(right.tree()) == expected
    expect left.tree().equals(right.tree()) == (expected is none)
    expect disguised(edit rng, left).tree().difference(disguised(edit rng, right).tree())
      == expected
  }
}

test "one change among many definitions is found where the model finds it" (seed: u64) {
  var rng = random.new(seed)
  left = tangled_source(edit rng)
  right = relabeled(edit rng, left)
  expect left.tree().equals(disguised(edit rng, left).tree())
  expect left.tree().difference(right.tree()) == model.difference(left, right)
}
