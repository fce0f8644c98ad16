// Turns definitions into a graph, in which each use of a name is an edge to what it stands for.
part of unfolding

// A use of a definition, or a constructor and its arguments.
pub type Term<Label: Key + Copy + Owned> = name(Text) | node(Label, List<Term<Label>>)

pub data Definition<Label: Key + Copy + Owned> { name: Text, body: Term<Label> }

// In `only_names_itself`, each name is defined as the next one, and the last as the first.
pub type DefinitionError = defined_twice(Text) | undefined(Text) | only_names_itself(List<Text>)

DefinitionError is Shown {
  fn text(self) -> Text {
    match self {
      :defined_twice(name) => "{name} is defined twice"
      :undefined(name) => "{name} isn't defined"
      :only_names_itself(names) => {
        chain = (names + names.first_items(1)).join(" = ")
        "a definition only names itself, with no constructor in between: {chain}"
      }
    }
  }
}

// Returns the tree that a term unfolds to. The definitions may be in any order, and all of them are
// checked, even those that the term doesn't use.
pub fn unfold<Label: Key + Copy + Owned>(
  root: Term<Label>,
  definitions: [Definition<Label>],
) -> Tree<Label> fails DefinitionError {
  unfold_all([root], definitions)[0]
}

// Like `unfold` for each term in turn, but it reads the definitions once, and the trees share them.
pub fn unfold_all<Label: Key + Copy + Owned>(
  roots: [Term<Label>],
  definitions: [Definition<Label>],
) -> List<Tree<Label>> fails DefinitionError {
  // Each constructor that's written anywhere gets a place in `written`, which is also its node's.
  var written = List<Written<Label>>()
  places = place_names(definitions, edit written)
  tops = place_terms(roots, places, edit written)
  var nodes = List<Node<Label>>()
  while nodes.size < written.size {
    Written { label, arguments } = written[nodes.size]
    head = Head<Label> { label, arity: arguments.size }
    nodes.push(Node { head, arguments: place_terms(arguments, places, edit written) })
  }

  graph = Frozen.of(Graph { nodes })
  tops.map(root => Tree { graph, root })
}

type Written<Label: Key + Copy + Owned> { label: read Label, arguments: [Term<Label>] }

fn place_terms<Label: Key + Copy + Owned>(
  terms: [Term<Label>],
  places: Map<Text, Size>,
  edit written: List<Written<Label>>,
) -> List<Size> fails DefinitionError {
  from terms

  var found = List<Size>()
  for term in terms {
    match term {
      :name(name) => found.push(places.get(name) else fail DefinitionError.undefined(name))
      :node(label, arguments) => {
        found.push(written.size)
        written.push(Written { label, arguments })
      }
    }
  }

  found
}

// Returns the place of the constructor that each name stands for.
fn place_names<Label: Key + Copy + Owned>(
  definitions: [Definition<Label>],
  edit written: List<Written<Label>>,
) -> Map<Text, Size> fails DefinitionError {
  from definitions

  var places = Map<Text, Size>(), aliases = Map<Text, Text>()
  for Definition { name, body } in definitions {
    if places.has(name) or aliases.has(name) { fail DefinitionError.defined_twice(name) }
    match body {
      :name(target) => aliases[name] = target
      :node(label, arguments) => {
        places[name] = written.size
        written.push(Written { label, arguments })
      }
    }
  }

  for alias, _ in aliases { place_alias(alias, aliases, edit places) }
  places
}

// Follows a chain of aliases to a name that has a place, and gives that place to the whole chain,
// so that no link is followed twice.
fn place_alias(alias: Text, aliases: Map<Text, Text>, edit places: Map<Text, Size>)
    fails DefinitionError {
  var chain = Set<Text>(), name = alias
  while not places.has(name) {
    target = aliases.get(name) else fail DefinitionError.undefined(name)
    if chain.has(name) {
      names = chain.keys()
      start = names.find(name) else panic("the chain has this name")
      fail DefinitionError.only_names_itself(names[start..])
    }

    chain.add(name)
    name = target
  }

  place = places[name]
  for link in chain { places[link] = place }
}
