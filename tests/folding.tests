import random
import unfolding { Definition, Term }
import ./model
import ./notation { Source, as_source, source, tree }
import ./samples { disguised, random_source, ring, tangled_source }

fn folds_to(given: Str, expected: Str) -> Bool { as_source(tree(given).fold()) == source(expected) }

test "unrolling is undone" {
  expect folds_to("cons(int, L) where L = cons(int, cons(int, L))", "T1 where T1 = cons(int, T1)")
  expect folds_to("A where A = f(B); B = f(C); C = f(B)", "T1 where T1 = f(T1)")
}

test "aliases, unused definitions and those that are used once are gone" {
  expect folds_to("A where A = B; B = list(C); C = list(I); I = int; D = f(D)", "list(list(int))")
}

test "a cycle needs only one name, and the way into it needs none" {
  expect folds_to("top(A) where A = f(B); B = g(C); C = h(A)", "top(T1) where T1 = f(g(h(T1)))")
}

test "a repeated part is named, unless it has no arguments" {
  expect folds_to("f(list(int), list(int), int)", "f(T1, T1, int) where T1 = list(int)")
  expect folds_to("f(g(h(a)), g(h(a)))", "f(T1, T1) where T1 = g(h(a))")
  expect folds_to("I where I = int", "int")
}

test "names have the caller's prefix, and the nearest comes first" {
  expect as_source(tree("f(g(B), A) where B = b(B); A = a(A)").fold("Shape"))
    == source("f(g(Shape2), Shape1) where Shape1 = a(Shape1); Shape2 = b(Shape2)")
}

test "a subtree folds without the rest of its tree" {
  inner = try tree("A where A = f(A, B); B = g(B)").at([1])
  expect as_source(inner.fold()) == source("T1 where T1 = g(T1)")
}

test "a tree with 2^200 leaves stays small" {
  definitions = List.filled_by(200, n => {
    below: Term<Text> = if n == 0 { :node("int", []) } else { :name("N{n - 1}") }
    Definition { name: "N{n}", body: :node("pair", [below, below]) }
  })

  expect unfolding.unfold(:name("N199"), definitions).fold().definitions.size == 199
}

test "a long cycle folds, even into one very deep term" {
  expect as_source(ring(50_000, "list").fold()) == source("T1 where T1 = list(T1)")
  expect ring(50_000, "cell").fold().definitions.size == 1
}

test "a fold is the same tree, with no repeated part and no spare name" (seed: u64) {
  var rng = random.new(seed)
  for _ in 0..10 {
    plain = random_source(edit rng)
    given = disguised(edit rng, plain)
    folded = as_source(given.tree().fold())
    expect model.difference(given, folded) is none
    expect folded == as_source(plain.tree().fold())

    terms = folded.terms()
    parts = terms.filter(term => term is :node(_, [_, ..])).map(root => Source { ..folded, root })
    for at, part in parts {
      expect parts[..at].all(earlier => model.difference(earlier, part) is not none)
    }

    for Definition { name, body } in folded.definitions {
      expect body is :node(_, [_, ..]) and terms.count(term => term == :name(name)) >= 2
    }
  }
}

test "a fold matches the model's, however it was disguised" (seed: u64) {
  var rng = random.new(seed)
  for given in [random_source(edit rng), tangled_source(edit rng)] {
    expected = model.fold(given)
    expect as_source(given.tree().fold()) == expected
    expect as_source(disguised(edit rng, given).tree().fold()) == expected
  }
}

test "every three definitions of one constructor each fold as the model's do" {
  bodies = ["a", "f(A)", "f(B)", "f(C)", "f(A, B)", "f(B, A)", "f(B, C)", "f(C, A)", "f(C, C)"]
  for a in bodies {
    for b in bodies {
      for c in bodies {
        given = source("A where A = {a}; B = {b}; C = {c}")
        expect as_source(given.tree().fold()) == model.fold(given)
      }
    }
  }
}
