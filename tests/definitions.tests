import random
import unfolding { Definition, Head, Term, Tree }
import ./model
import ./notation { Source, source, tree }
import ./samples { careless_source }

test "a recursive definition goes on forever" {
  list = tree("L where L = cons(int, L)")
  deep = try list.at(List.filled(1000, Size(1)))
  expect deep.head() == Head { label: "cons", arity: 2 }
  expect (try deep.at([0])).head() == Head { label: "int", arity: 0 }
  expect deep.at([2]) is none and deep.at([0, 0]) is none
}

test "a name may be defined later, or as another name" {
  pair = tree("pair(A, C) where A = B; C = A; B = D; D = list(C)")
  expect (try pair.at([each(0, 1), 0, 0])).head().label == "list"
}

test "a term needs no definitions" { expect tree("int").head() == Head { label: "int", arity: 0 } }

test "several terms unfold in order" {
  given = source("B where A = a(B); B = b(A)")
  trees = unfolding.unfold_all([given.root, :node("c", []), :name("A")], given.definitions)
  expect trees.map(each => each.head().label) == ["b", "c", "a"]
  expect unfolding.unfold_all([], given.definitions).is_empty()
}

test "a definition that only names itself is refused" {
  expect tree("A where A = A") fails :only_names_itself(["A"])
  expect tree("A where A = B; B = C; C = A") fails :only_names_itself(["A", "B", "C"])
}

test "the refusal leaves out names that only lead to the cycle" {
  expect tree("A where A = B; B = C; C = B") fails :only_names_itself(["B", "C"])
}

test "a bad definition is refused even if nothing uses it" {
  expect tree("int where A = A") fails :only_names_itself(["A"])
  expect tree("int where A = list(list(B))") fails :undefined("B")
}

test "a name has to be defined exactly once" {
  expect tree(each("A", "list(A)", "B where B = A")) fails :undefined("A")
  expect tree(
    "A where A = {each("int", "B")}; B = int; A = {each("int", "B")}"
  ) fails :defined_twice("A")
}

test "a refusal says what's wrong" {
  expect "{unfolding.DefinitionError.undefined("A")}" == "A isn't defined"
  expect "{unfolding.DefinitionError.defined_twice("A")}" == "A is defined twice"
  expect "{unfolding.DefinitionError.only_names_itself(["A", "B"])}"
    == "a definition only names itself, with no constructor in between: A = B = A"
}

test "a long chain of names and a deep term both unfold" {
  size = 100_000
  var definitions = List<Definition<Text>>(), deep: Term<Text> = :name("N0")
  for n in 0..size {
    definitions.push(Definition { name: "N{n}", body: :name("N{n + 1}") })
    deep = :node("list", [deep])
  }

  definitions.push(Definition { name: "N{size}", body: :node("top", [deep]) })
  whole = unfolding.unfold(:name("N0"), definitions)
  expect (try whole.at(List.filled(size, Size(0)))).head().label == "list"
  expect (try whole.at(List.filled(size + 1, Size(0)))).head().label == "top"
}

fn agrees_to_depth(unfolded: Tree<Text>, given: Source, term: Term<Text>, depth: Int) -> Bool {
  (head, arguments) = model.expand(given, term)
  if unfolded.head() != head { return false }
  depth == 0 or every at, argument in arguments {
    unfolded.at([at]) is some(below) and agrees_to_depth(below, given, argument, depth - 1)
  }
}

// The source is refused for a fault that it really has, or it has none and gives the right tree.
fn is_judged_rightly(given: Source) -> Bool {
  faults = model.faults(given)
  unfolded = given.tree() catch refusal { return faults.has(refusal) }
  faults.is_empty() and agrees_to_depth(unfolded, given, given.root, 5)
}

test "every three short definitions are accepted, or refused for a real fault" {
  names: List<Text> = ["A", "B", "C"]
  bodies = ["int", "A", "B", "C", "list(A)", "list(list(C))"].map(text => source(text).root)
  choices = names.flat_map(name => bodies.map(body => Definition { name, body }))
  for first in choices {
    for second in choices {
      for third in choices {
        given = Source { root: :name("B"), definitions: [first, second, third] }
        expect is_judged_rightly(given)
      }
    }
  }
}

test "careless definitions are accepted, or refused for a real fault" (seed: u64) {
  var rng = random.new(seed)
  for _ in 0..20 {
    given = careless_source(edit rng)
    expect is_judged_rightly(given)
  }
}

test "several terms are refused if any of them uses an undefined name" {
  given = source("A where A = a(A)")
  expect unfolding.unfold_all(
    [given.root, source("f(g(B))").root],
    given.definitions,
  ) fails :undefined("B")
}
