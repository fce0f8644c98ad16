import random
import unfolding {
  BadPairing, Definition, Head, Mismatch, Pairing, Step, Term, UnsoundNames, fold_schema,
}
import ./notation { Source, as_source, printed_source, schema, source, tree }
import ./samples {
  random_source, repetitive_source, ring, some_labels, some_names, with_labels_like_names,
}

expect "{tree("f(g(h(a), b), c)").fold()}" == "f(g(h(a), b), c)"

expect "{tree("p(A, B) where A = l(A); B = s(B)").fold()}"
  == "p(T1, T2) where T1 = l(T1); T2 = s(T2)"

test "a constructor that prints as a made-up name gets empty parentheses" {
  variable = tree("L where L = pair('T1', L)")
  expect "{variable.fold()}" == "T1 where T1 = pair(T1(), T1)"
  expect "{variable.fold("R")}" == "R1 where R1 = pair(T1, R1)"
  expect "{tree("L where L = pair(L, L)").fold()}" == "T1 where T1 = pair(T1, T1)"
}

test "so does one in the root, but not if it has arguments or its name isn't defined" {
  expect "{tree("tuple('T1', 'T2'(int), 'T2'(int), 'T2')").fold()}"
    == "tuple(T1(), T1, T1, T2) where T1 = T2(int)"
  expect "{tree("L where L = 'T1'(L)").fold()}" == "T1 where T1 = T1(T1)"
  expect "{tree("'T1'").fold()}" == "T1"
}

test "a schema is marked too, but not a definition or a term that's printed alone" {
  given = schema("A = pair(list('T1'), list('T1'))")
  folded = fold_schema(given, ["A"])
  expect "{folded}" == "A = pair(T1, T1); T1 = list(T1())"
  expect "{folded.definitions[1]}" == "T1 = list(T1)"
  expect "{folded.definitions[1].body}" == "list(T1)"
  expect "{fold_schema(given, ["A"], wrappers: ["list"])}" == "A = pair(list(T1), list(T1))"
}

test "a name of my own counts, if the result defines it" {
  given = schema("Day = 'Day'; Log = pair(Day, Log)")
  both = fold_schema(given, ["Day", "Log"])
  expect "{both}" == "Day = Day(); Log = pair(Day(), Log)"
  expect "{both.report}" == "[Day is kept, Log is kept]"

  one = fold_schema(given, ["Log"])
  expect "{one}" == "Log = pair(Day, Log)"
  expect "{one.report}" == "[Day is written in place, Log is kept]"
}

test "a merged name counts only if it's public, and so is still defined" {
  given = schema("A = pair('B', B); B = pair('B', A)")
  (both, one) = (fold_schema(given, ["A", "B"]), fold_schema(given, ["A"]))
  expect "{both}" == "A = pair(B(), A); B = A"
  expect "{one}" == "A = pair(B, A)"
  expect "{both.report}" == "[A is kept, B is merged into A]" and one.report == both.report
}

test "a label of any type is marked by how it prints" {
  body: Term<Int> = :node(0, [:node(1, []), :node(2, []), :name("L")])
  folded = unfolding.unfold(:name("L"), [Definition { name: "L", body }]).fold("")
  expect "{folded}" == "1 where 1 = 0(1(), 2, 1)"
}

test "a difference says what and where" {
  expect "{try tree("f(a, g(b))").difference(tree("f(a, g)"))}" == "g/1 differs from g, at [1]"
}

test "a mismatch gives both paths only if they differ" {
  mismatch = Mismatch<Text> {
    path: [Step { left: 1, right: 1, is_reversed: false }],
    is_reversed: false,
    sub: Head { label: "float", arity: 0 },
    super: Head { label: "int", arity: 0 },
  }

  expect "{mismatch}" == "float isn't a subtype of int, at [1]"
  path: List<Step> = [Step { left: 0, right: 2, is_reversed: true }]
  expect "{Mismatch { ..mismatch, path, is_reversed: true }}"
    == "float isn't a subtype of int, at [0] on the left and [2] on the right (reversed)"
}

expect "{BadPairing { path: [], pairing: Pairing { sub: 2, super: 0 } }}"
  == "the rule paired arguments 2 and 0, and one of them isn't there"

test "unsound names say whose they are, what's wrong and where" {
  expect "{UnsoundNames { path: [], side: :sub, fault: :wrong_number }}"
    == "the subtype's names are wrong in number, at []"
  path: List<Step> = [Step { left: 0, right: 2, is_reversed: true }]
  expect "{UnsoundNames { path, side: :super, fault: :repeated }}"
    == "the supertype repeats a name, at [0] on the left and [2] on the right (reversed)"
}

test "a very deep term is shown" {
  expect "{ring(50_001, "cell").fold()}"
    == "T1 where T1 = {"list(".repeat(50_000)}cell(T1){")".repeat(50_000)}"
}

test "a fold's text reads back as the same terms" (seed: u64) {
  var rng = random.new(seed)
  folded = random_source(edit rng).tree().fold()
  expect source("{folded}") == as_source(folded)
}

// If the text reads back as just these terms, then no others print the same.
fn expect_plain_and_clear(text: Str, terms: Source) {
  expect printed_source(text) == terms

  // Nothing else is marked, and the marks are all that's added to the parts' own text.
  expect text.count("()") == terms.terms().count(term => {
    term is :node(label, []) and terms.definitions.any(each => each.name == label)
  })

  alone = terms.definitions.map(each => "{each}").join("; ")
  expect text.replace("()", "")
    == if alone == "" { "{terms.root}" } else { "{terms.root} where {alone}" }
}

test "a fold or a schema can be read back, even if its labels look like names" (seed: u64) {
  var rng = random.new(seed)
  for plain in [random_source(edit rng), repetitive_source(edit rng)] {
    (given, prefix) = (with_labels_like_names(edit rng, plain), ["T", "D"][rng.below(2)])
    folded = given.tree().fold(prefix)
    expect_plain_and_clear("{folded}", as_source(folded))

    public = some_names(edit rng, given) + ["D0"]
    whole = fold_schema(given.definitions, public, prefix, some_labels(edit rng))
    expect_plain_and_clear("root where {whole}", Source {
      root: :node("root", []),
      definitions: whole.definitions,
    })
  }
}
