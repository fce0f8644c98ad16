import unfolding { Definition, Head, Term }
import ./notation { source, tree }

test "a recursive definition goes on forever" {
  list = tree("L where L = cons(int, L)")
  deep = try list.at(List.filled(1000, Size(1)))
  expect deep.head() == Head { label: "cons", arity: 2 }
  expect (try deep.at([0])).head() == Head { label: "int", arity: 0 }
  expect deep.at([2]) is none and deep.at([0, 0]) is none
}

test "a name may be defined later, or as another name" {
  pair = tree("pair(A, C) where A = B; C = A; B = D; D = list(C)")
  expect (try pair.at([each(0, 1), 0, 0])).head().label == "list"
}

test "a term needs no definitions" { expect tree("int").head() == Head { label: "int", arity: 0 } }

test "several terms unfold in order" {
  given = source("B where A = a(B); B = b(A)")
  trees = unfolding.unfold_all([given.root, :node("c", []), :name("A")], given.definitions)
  expect trees.map(each => each.head().label) == ["b", "c", "a"]
  expect unfolding.unfold_all([], given.definitions).is_empty()
}

test "a definition that only names itself is refused" {
  expect tree("A where A = A") fails :only_names_itself(["A"])
  expect tree("A where A = B; B = C; C = A") fails :only_names_itself(["A", "B", "C"])
}

test "the refusal leaves out names that only lead to the cycle" {
  expect tree("A where A = B; B = C; C = B") fails :only_names_itself(["B", "C"])
}

test "a bad definition is refused even if nothing uses it" {
  expect tree("int where A = A") fails :only_names_itself(["A"])
  expect tree("int where A = list(list(B))") fails :undefined("B")
}

test "a name has to be defined exactly once" {
  expect tree(each("A", "list(A)", "B where B = A")) fails :undefined("A")
  expect tree(
    "A where A = {each("int", "B")}; B = int; A = {each("int", "B")}"
  ) fails :defined_twice("A")
}

test "a refusal says what's wrong" {
  expect "{unfolding.DefinitionError.undefined("A")}" == "A isn't defined"
  expect "{unfolding.DefinitionError.defined_twice("A")}" == "A is defined twice"
  expect "{unfolding.DefinitionError.only_names_itself(["A", "B"])}"
    == "a definition only names itself, with no constructor in between: A = B = A"
}

test "a long chain of names and a deep term both unfold" {
  size = 100_000
  var definitions = List<Definition<Text>>(), deep: Term<Text> = :name("N0")
  for n in 0..size {
    definitions.push(Definition { name: "N{n}", body: :name("N{n + 1}") })
    deep = :node("list", [deep])
  }

  definitions.push(Definition { name: "N{size}", body: :node("top", [deep]) })
  whole = unfolding.unfold(:name("N0"), definitions)
  expect (try whole.at(List.filled(size, Size(0)))).head().label == "list"
  expect (try whole.at(List.filled(size + 1, Size(0)))).head().label == "top"
}
