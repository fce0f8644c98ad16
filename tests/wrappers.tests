import random
import unfolding { Definition, DefinitionError, ReportEntry, fold_schema }
import ./model
import ./notation { Source, schema }
import ./samples {
  cyclic_source, disguised, repetitive_source, some_labels, some_names, tangled_source,
  wrapped_source,
}
import ./schema_helpers { checked_fold, folded, report }

const shop = "User = record<nick tags orders>(optional(text), list(text), list(Order)); "
  + "Order = record<buyer note tags>(User, optional(text), list(text))"

test "lists and optionals are written where they're used" {
  expect folded(shop, ["User", "Order"], ["list", "optional"]) == shop
  expect report(shop, ["User", "Order"], ["list", "optional"]) == "User is kept; Order is kept"
}

test "only listed labels count, and one may be listed twice or not be in the schema" {
  labels: List<List<Text>> = [["list"], ["set", "list", "list"]]
  for wrappers in labels {
    expect folded(shop, ["User", "Order"], wrappers)
      == "User = record<nick tags orders>(T1, list(text), list(Order)); "
        + "Order = record<buyer note tags>(User, T1, list(text)); T1 = optional(text)"
    expect report(shop, ["User", "Order"], wrappers) == "User is kept; Order is kept"
  }
}

const line = "Line = record<item count>(text, int)"

test "a record inside a wrapper that's written twice gets a name" {
  given = "Cart = record<now saved>(list(Line), list(Line)); {line}"
  expect folded(given, ["Cart"], ["list"]) == given
  expect report(given, ["Cart"], ["list"]) == "Cart is kept; Line is kept"
  expect folded(given, ["Cart"], [])
    == "Cart = record<now saved>(T1, T1); T1 = list(record<item count>(text, int))"
}

test "a record inside a wrapper that's written once gets none" {
  given = "Cart = record<now>(list(Line)); {line}"
  expect folded(given, ["Cart"], ["list"])
    == "Cart = record<now>(list(record<item count>(text, int)))"
  expect report(given, ["Cart"], ["list"]) == "Cart is kept; Line is written in place"
}

test "a cycle that's entered at a wrapper is named at its record" {
  given = "Product = record<kind>(optional(Category)); "
    + "Category = record<name parent>(text, optional(Category))"
  expect folded(given, ["Product"], ["optional"]) == given
  expect report(given, ["Product"], ["optional"]) == "Product is kept; Category is kept"
}

const post = "Tags = list(text); Words = list(text); Post = tuple(Tags, Words, list(text))"

test "a definition of a wrapper is written in place" {
  expect folded(post, ["Post"], ["list"]) == "Post = tuple(list(text), list(text), list(text))"
  expect report(post, ["Post"], ["list"])
    == "Tags is written in place; Words is written in place; Post is kept"
}

test "a public name still wins" {
  expect folded(post, ["Post", "Tags"], ["list"])
    == "Post = tuple(Tags, Tags, Tags); Tags = list(text)"
  expect report(post, ["Post", "Tags"], ["list"])
    == "Tags is kept; Words is merged into Tags; Post is kept"
}

test "a public wrapper is written once, so what's inside it needs no name" {
  given = "A = tuple(B, B); B = list(optional(pair(int, int)))"
  expect folded(given, ["A", "B"], ["list", "optional"]) == given
}

test "the name goes to the first part that isn't a wrapper" {
  given = "A = tuple(list(optional(pair(int, int))), list(optional(pair(int, int))))"
  expect folded(given, ["A"], ["list", "optional"])
    == "A = tuple(list(optional(T1)), list(optional(T1))); T1 = pair(int, int)"
  expect folded(given, ["A"], ["list"])
    == "A = tuple(list(T1), list(T1)); T1 = optional(pair(int, int))"
  expect folded(given, ["A"], ["optional"])
    == "A = tuple(T1, T1); T1 = list(optional(pair(int, int)))"
}

test "a wrapper has exactly one argument, and counts as a step from the top" {
  given = "A = tuple(list(pair(int, int)), list(pair(int, int)), tuple(int), tuple(int), "
    + "tuple(text, text), tuple(text, text))"
  expect folded(given, ["A"], ["list", "tuple"])
    == "A = tuple(list(T2), list(T2), tuple(int), tuple(int), T1, T1); "
      + "T1 = tuple(text, text); T2 = pair(int, int)"
}

test "a cycle of nothing but wrappers keeps one name" {
  labels: List<Text> = ["list", "optional"]
  expect folded("A = f(L); L = list(L)", ["A"], labels) == "A = f(L); L = list(L)"

  given = "A = tuple(L, M, M); M = optional(L); L = list(M); Same = L"
  expect folded(given, ["A"], labels)
    == "A = tuple(L, optional(L), optional(L)); L = list(optional(L))"
  expect report(given, ["A"], labels)
    == "A is kept; M is written in place; L is kept; Same is dropped"

  // A public name on the cycle is enough.
  expect folded(given, ["A", "M"], labels) == "A = tuple(list(M), M, M); M = optional(list(M))"
}

test "that name goes to the cycle's nearest wrapper, and not to one that leads to it" {
  labels: List<Text> = ["list", "optional", "set"]
  expect folded(
    "A = tuple(set(set(L)), set(set(L)), f(M)); L = list(M); M = optional(L)",
    ["A"],
    labels,
  ) == "A = tuple(set(set(list(M))), set(set(list(M))), f(M)); M = optional(list(M))"
}

test "a cycle that's entered at a wrapper with no name of mine keeps the name that I gave it" {
  given = each(
    "A = tuple(optional(L), L); L = list(optional(L))",
    "A = tuple(optional(L)); L = list(optional(L))",
    "A = f(optional(L)); L = list(optional(L))",
  )
  expect folded(given, ["A"], ["list", "optional"]) == given
  expect report(given, ["A"], ["list", "optional"]) == "A is kept; L is kept"
}

test "with no labels listed, that cycle is named where it's entered" {
  expect folded("A = tuple(optional(L)); L = list(optional(L))", ["A"], [])
    == "A = tuple(T1); T1 = optional(list(T1))"
}

const three = "S = set(L); M = optional(set(L)); L = list(M)"

test "an unused definition doesn't name a cycle, and the nearest used one does" {
  labels: List<Text> = ["list", "optional", "set"]
  given = "A = tuple(set(L)); {three}"
  expected = "A = tuple(set(L)); L = list(optional(set(L)))"
  expect folded(given, ["A"], labels) == expected
  expect folded(expected, ["A"], labels) == expected
  expect report(given, ["A"], labels) == "A is kept; S is dropped; M is written in place; L is kept"
  expect folded(given, ["A", "M"], labels) == "A = tuple(set(list(M))); M = optional(set(list(M)))"
}

test "a cycle that's entered at a used definition keeps that name" {
  labels: List<Text> = ["list", "optional", "set"]
  given = "A = tuple(S); {three}"
  expect folded(given, ["A"], labels) == "A = tuple(S); S = set(list(optional(S)))"
  expect report(given, ["A"], labels)
    == "A is kept; S is kept; M is written in place; L is written in place"
}

test "a cycle's name is ordered by its own wrapper, and is that wrapper's first used one" {
  labels: List<Text> = ["list", "optional"]
  given = "A = tuple(optional(L), f(a), f(a)); K = list(optional(L)); L = list(optional(K))"
  expect folded(given, ["A"], labels)
    == "A = tuple(optional(K), T1, T1); T1 = f(a); K = list(optional(K))"
  expect report(given, ["A"], labels) == "A is kept; K is kept; L is merged into K"
}

test "of a cycle's equally near wrappers, the one under the earlier public name keeps its name" {
  labels: List<Text> = ["list", "optional"]
  given = "A = f(M); B = g(L); L = list(M); M = optional(L)"
  expect folded(given, ["A", "B"], labels) == "A = f(M); B = g(list(M)); M = optional(list(M))"
  expect report(given, ["A", "B"], labels)
    == "A is kept; B is kept; L is written in place; M is kept"
  expect folded(given, ["B", "A"], labels) == "B = g(L); A = f(optional(L)); L = list(optional(L))"
  expect report(given, ["B", "A"], labels)
    == "A is kept; B is kept; L is kept; M is written in place"
}

test "a public alias of a cycle of wrappers takes over its name" {
  labels: List<Text> = ["list", "optional"]
  given = "A = L; L = list(optional(L))"
  expect folded(given, ["A"], labels) == "A = list(optional(A))"
  expect report(given, ["A"], labels) == "A is kept; L is merged into A"
}

test "listing labels changes no refusal" {
  expect folded("A = list(B)", ["A"], ["list"]) fails DefinitionError.undefined("B")
  expect folded("A = list(B); B = B", [], ["list"]) fails DefinitionError.only_names_itself(["B"])
}

test "wrappers fold as the model's do, and folding again changes nothing" (seed: u64) {
  var rng = random.new(seed)
  small = wrapped_source(edit rng)
  for given in [
    small,
    disguised(edit rng, small),
    tangled_source(edit rng),
    repetitive_source(edit rng),
  ] {
    (prefix, wrappers) = (["T", "D"][rng.below(2)], some_labels(edit rng))
    var public = some_names(edit rng, given)

    // With few public names, more cycles have none.
    if rng.below(2) == 0 and given.root is :name(top) { public = [top] }
    _ = checked_fold(given.definitions, public, prefix, wrappers)
  }
}

test "a wrapper never gets a made-up name, and a cycle keeps the model's" (seed: u64) {
  var rng = random.new(seed)
  labels: List<Text> = ["list", "cell"]
  small = cyclic_source(edit rng)
  for given in [small, disguised(edit rng, small)] {
    var public = some_names(edit rng, given)
    if rng.below(4) > 0 and given.root is :name(top) { public = [top] }
    once = checked_fold(given.definitions, public, "T", labels)
    for Definition { name, body } in once.definitions {
      if body is :node(label, [_]) and labels.has(label) {
        expect once.report.has(ReportEntry { name, fate: :kept })
      }
    }
  }
}

test "every three small definitions of wrappers fold as the model's do" {
  bodies = ["f(a)", "f(B)", "f(C)", "g(B)", "g(f(C))", "f(A)", "f(B, C)"]
  labels: List<List<Text>> = [["f"], ["f", "g"]]
  for a in ["f(B)", "h(B, C)", "h(f(C), f(C))", "h(g(g(C)), h(B))"] {
    for b in bodies {
      for c in bodies {
        given = schema("A = {a}; B = {b}; C = {c}")
        for wrappers in labels {
          expect fold_schema(given, ["A"], "T", wrappers)
            == model.fold_schema(given, ["A"], "T", wrappers)
        }
      }
    }
  }
}

test "listing labels keeps the tree, and only wrappers are written twice" (seed: u64) {
  var rng = random.new(seed)
  (given, wrappers) = (wrapped_source(edit rng), some_labels(edit rng))
  after = Source {
    ..given,
    definitions: fold_schema(given.definitions, ["Top"], "T", wrappers).definitions,
  }

  expect model.difference(given, after) is none

  terms = after.terms()
  for term in terms {
    if term is :node(label, arguments)
        and arguments.size > 0
        and terms.count(each => each == term) > 1 {
      expect arguments.size == 1 and wrappers.has(label)
    }
  }
}
