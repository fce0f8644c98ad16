// Makes definitions for tests. The random ones use few labels, so that parts are often equal.
import random { Rng }
import unfolding { Definition, Term, Tree }
import ./notation { Source }

pub fn random_source(edit rng: Rng) -> Source {
  count = 1 + rng.below(4)
  var definitions = List<Definition<Text>>()
  for n in 0..count {
    // An alias only names an earlier definition, so that none is refused.
    body = if n > 0 and rng.below(5) == 0 {
      Term<Text>.name("D{rng.below(n)}")
    } else {
      random_node(edit rng, count, 2)
    }

    definitions.push(Definition { name: "D{n}", body })
  }

  Source { root: random_term(edit rng, count, 1), definitions }
}

// Up to 60 definitions that nearly all have one constructor, so that parts only differ deep down.
pub fn tangled_source(edit rng: Rng) -> Source {
  count = 5 + rng.below(56)
  usual: (Text, Int) = if rng.below(2) == 0 { ("list", 1) } else { ("fn", 2) }
  definitions = List.filled_by(count, n => {
    (label, arity) = if rng.below(12) == 0 {
      constructors[rng.below(constructors.size)]
    } else {
      usual
    }

    // Most lead on to the next, so that few are left unused.
    arguments = List.filled_by(arity, at => {
      Term<Text>.name("D{if at == 0 and n + 1 < count { n + 1 } else { rng.below(count) }}")
    })

    Definition { name: "D{n}", body: :node(label, arguments) }
  })

  Source { root: :name("D0"), definitions }
}

// Up to five of the source's names, in any order and perhaps repeated.
pub fn some_names(edit rng: Rng, given: Source) -> List<Text> {
  List.filled_by(rng.below(6), _ => given.definitions[rng.below(given.definitions.size)].name)
}

// Up to 12 definitions with parts inside them that are often repeated and have no name.
pub fn repetitive_source(edit rng: Rng) -> Source {
  count = 1 + rng.below(12)
  parts = List.filled_by(6, _ => random_node(edit rng, count, 3))
  definitions = List.filled_by(count, n => Definition<Text> {
    name: "D{n}",
    body: :node("tuple", List.filled_by(rng.below(4), _ => parts[rng.below(parts.size)])),
  })

  Source { root: :name("D0"), definitions }
}

// A record of up to 12 definitions. Most have one argument, so they often make chains and cycles of
// wrappers, which are entered at several places.
pub fn wrapped_source(edit rng: Rng) -> Source {
  count = 1 + rng.below(12)
  var definitions = List.filled_by(count, n => Definition<Text> {
    name: "D{n}",
    body: if rng.below(4) == 0 {
      random_node(edit rng, count, 2)
    } else {
      :node(["list", "cell", "tuple"][rng.below(3)], [:name("D{rng.below(count)}")])
    },
  })

  fields = List.filled_by(1 + rng.below(5), _ => random_term(edit rng, count, 2))
  definitions.push(Definition { name: "Top", body: :node("record", fields) })
  Source { root: :name("Top"), definitions }
}

// A tuple, and up to 8 definitions that are one to three wrappers around a name. So a cycle is
// often entered at a wrapper that has no definition, or just an unused one.
pub fn cyclic_source(edit rng: Rng) -> Source {
  count = 1 + rng.below(8)
  var definitions = List.filled_by(count, n => {
    Definition { name: "D{n}", body: wrapped_name(edit rng, count, 1 + rng.below(3)) }
  })

  fields = List.filled_by(1 + rng.below(4), _ => wrapped_name(edit rng, count, rng.below(3)))
  definitions.push(Definition { name: "Top", body: :node("tuple", fields) })
  Source { root: :name("Top"), definitions }
}

fn wrapped_name(edit rng: Rng, names: Int, depth: Int) -> Term<Text> {
  if depth == 0 { return :name("D{rng.below(names)}") }
  :node(["list", "cell"][rng.below(2)], [wrapped_name(edit rng, names, depth - 1)])
}

// Some of the labels that random definitions have, in any order and perhaps repeated.
pub fn some_labels(edit rng: Rng) -> List<Text> {
  List.filled_by(rng.below(12), _ => constructors[rng.below(constructors.size)].0)
}

// Definitions that often have a fault: an alias may name anything, and a name may be left out or
// given twice.
pub fn careless_source(edit rng: Rng) -> Source {
  count = 1 + rng.below(12)
  alias_odds = 1 + rng.below(3)
  var definitions = List.filled_by(count, n => Definition {
    name: "D{n}",
    body: if rng.below(4) < alias_odds {
      :name("D{rng.below(count)}")
    } else {
      random_node(edit rng, count, 3)
    },
  })

  if rng.below(6) == 0 {
    definitions.push(Definition {
      name: "D{rng.below(count)}",
      body: random_term(edit rng, count, 1),
    })
  }

  rng.shuffle(edit definitions)
  if rng.below(6) == 0 { _ = definitions.pop() }
  Source { root: random_term(edit rng, count, 2), definitions }
}

// Two sets of definitions with the same shape, most of them records and unions. Each side orders
// its own arguments, and now and then loses one or gets a name wrong.
pub fn named_sources(edit rng: Rng) -> (Source, Source) {
  count = 1 + rng.below(8)
  shapes = List.filled_by(count, _ => {
    kind: Text = ["record", "record", "union", "union", "function", "pair"][rng.below(6)]
    (kind, List.filled_by(1 + rng.below(3), at => ("n{at}", rng.below(count))))
  })

  (named_source(edit rng, shapes), named_source(edit rng, shapes))
}

// A shape is a kind, with the name of each argument and the number of the definition that it uses.
fn named_source(edit rng: Rng, shapes: [(Text, List<(Text, Int)>)]) -> Source {
  var definitions = List<Definition<Text>>()
  for n, (kind, given) in shapes {
    var label = kind, fields = copy given
    if kind is "record" | "union" {
      rng.shuffle(edit fields)
      if rng.below(8) == 0 { _ = fields.pop() }
      var names = fields.map(field => field.0)
      if rng.below(12) == 0 { _ = names.pop() }
      if rng.below(12) == 0 { names.push("n{rng.below(4)}") }
      if rng.below(6) == 0 and names.size > 0 { names[0] = "n{rng.below(4)}" }
      label = "{kind}<{names.join(" ")}>"
    }

    arguments = fields.map(field => Term<Text>.name("D{field.1}"))
    definitions.push(Definition { name: "D{n}", body: :node(label, arguments) })
  }

  Source { root: :name("D0"), definitions }
}

fn random_term(edit rng: Rng, names: Int, depth: Int) -> Term<Text> {
  if depth == 0 or rng.below(2) == 0 { return :name("D{rng.below(names)}") }
  random_node(edit rng, names, depth)
}

const constructors: List<(Text, Int)> = [
  ("int", 0),
  ("float", 0),
  ("top", 0),
  ("list", 1),
  ("list", 1),
  ("cell", 1),
  ("fn", 2),
  ("fn", 2),
  ("tuple", 1),
  ("tuple", 2),
]

fn random_node(edit rng: Rng, names: Int, depth: Int) -> Term<Text> {
  (label, arity) = constructors[rng.below(constructors.size)]
  :node(label, List.filled_by(arity, _ => random_term(edit rng, names, depth - 1)))
}

// Writes the same tree another way. Each definition becomes two with new names, each use picks one
// of them or is unrolled, and the order is shuffled.
pub fn disguised(edit rng: Rng, given: Source) -> Source {
  var definitions = List<Definition<Text>>()
  for Definition { name, body } in given.definitions {
    for version in 0..2 {
      definitions.push(Definition {
        name: "V{version}{name}",
        body: disguised_term(edit rng, given, body),
      })
    }
  }

  rng.shuffle(edit definitions)
  Source { root: disguised_term(edit rng, given, given.root), definitions }
}

fn disguised_term(edit rng: Rng, given: Source, term: Term<Text>, depth: Int = 2) -> Term<Text> {
  match term {
    :name(name) => {
      if depth == 0 or rng.below(4) > 0 { return :name("V{rng.below(2)}{name}") }
      disguised_term(edit rng, given, given.body_of(name), depth - 1)
    }
    :node(label, arguments) => {
      :node(label, arguments.map(each => disguised_term(edit rng, given, each, depth)))
    }
  }
}

// Returns a tree that's often nearly the given one, so that a mismatch is deep if there is one.
pub fn nearby(edit rng: Rng, given: Source) -> Source {
  if rng.below(5) == 0 { return random_source(edit rng) }
  var changed = disguised(edit rng, given)
  for edit definition in changed.definitions { mutate(edit rng, edit definition.body) }
  changed
}

// The same tree, disguised, but with one definition's label changed.
pub fn relabeled(edit rng: Rng, given: Source) -> Source {
  var changed = disguised(edit rng, given)
  at = rng.below(changed.definitions.size)
  if edit changed.definitions[at].body is :node(label, arguments) {
    label = if arguments.size == 1 { "cell" } else { "top" }
  }

  changed
}

fn mutate(edit rng: Rng, edit term: Term<Text>) {
  if rng.below(10) == 0 {
    term = :node(["int", "float", "top"][rng.below(3)], [])
  } else if edit term is :node(_, arguments) {
    for edit argument in arguments { mutate(edit rng, edit argument) }
  }
}

// The same shapes, but many labels are spelled like the source's names or like made-up ones.
pub fn with_labels_like_names(edit rng: Rng, given: Source) -> Source {
  var changed = copy given
  spell_like_names(edit rng, edit changed.root)
  for edit definition in changed.definitions { spell_like_names(edit rng, edit definition.body) }
  changed
}

fn spell_like_names(edit rng: Rng, edit term: Term<Text>) {
  if edit term is :node(label, arguments) {
    if rng.below(if arguments.is_empty() { 2 } else { 8 }) == 0 {
      label = ["T1", "T2", "T11", "D0", "D1", "D2"][rng.below(6)]
    }

    for edit argument in arguments { spell_like_names(edit rng, edit argument) }
  }
}

// A cycle of `size` definitions, each a "list" of the next, except that the last has its own label.
pub fn ring(size: Int, last_label: Str) -> Tree<Text> {
  definitions = List.filled_by(size, n => Definition<Text> {
    name: "N{n}",
    body: :node(if n == size - 1 { last_label } else { "list" }, [:name("N{(n + 1) % size}")]),
  })

  unfolding.unfold(:name("N0"), definitions)
}
