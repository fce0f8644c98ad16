// Turns definitions into a graph, in which each use of a name is an edge to what it stands for.
part of unfolding

// A use of a definition, or a constructor and its arguments.
pub type Term<Label: Key + Copy + Owned> = name(Text) | node(Label, List<Term<Label>>)

pub data Definition<Label: Key + Copy + Owned> { name: Text, body: Term<Label> }

// In `only_names_itself`, each name is defined as the next one, and the last as the first.
pub type DefinitionError = defined_twice(Text) | undefined(Text) | only_names_itself(List<Text>)

// Returns the tree that a term unfolds to. The definitions may be in any order, and all of them are
// checked, even those that the term doesn't use.
pub fn unfold<Label: Key + Copy + Owned>(
  root: Term<Label>,
  definitions: [Definition<Label>],
) -> Tree<Label> fails DefinitionError {
  claim if succeeds { unfolds_to(root, definitions, result) }

  // It's refused if anything is wrong, and only for something that is.
  claim every fault: DefinitionError {
    if is_real(fault, [root], definitions) { fails }
  }

  claim if fails fault { is_real(fault, [root], definitions) }
  claim every names: List<Text> {
    if only_name_each_other(names, definitions) { fails }
  }

  claim never panics
  claim terminates

  unfold_all([root], definitions)[0]
}

// Like `unfold` for each term in turn, but it reads the definitions once, and the trees share them.
pub fn unfold_all<Label: Key + Copy + Owned>(
  roots: [Term<Label>],
  definitions: [Definition<Label>],
) -> List<Tree<Label>> fails DefinitionError {
  claim if succeeds {
    result.size == roots.size
      and every at, tree in result { unfolds_to(roots[at], definitions, tree) }
  }

  // The trees share a graph, so their nodes can be compared.
  claim if succeeds {
    every at, tree in result {
      result[0].graph.is_tree_of(tree.root, roots[at], definitions)
    }
  }

  claim every fault: DefinitionError {
    if is_real(fault, roots, definitions) { fails }
  }

  claim if fails fault { is_real(fault, roots, definitions) }
  claim every names: List<Text> {
    if only_name_each_other(names, definitions) { fails }
  }

  claim never panics
  claim terminates

  // Each constructor that's written anywhere gets a place in `written`, which is also its node's.
  var written = List<Written<Label>>()
  places = place_names(definitions, edit written)
  tops = place_terms(roots, places, edit written)
  var nodes = List<Node<Label>>()
  while nodes.size < written.size {
    // `written` only grows, so the names and the roots keep their places.
    invariant are_defined(definitions, places, written)
    invariant stand_for(roots, tops, places, written)
    invariant every at, node in nodes {
      node.head.label == written[at].label
        and stand_for(written[at].arguments, node.arguments, places, written)
    }

    invariant every name: Text {
      if is_written(name, written) { is_used(name, roots, definitions) }
    }

    decreases work_in(written[nodes.size..])

    spec before = written

    Written { label, arguments } = written[nodes.size]
    head = Head<Label> { label, arity: arguments.size }
    nodes.push(Node { head, arguments: place_terms(arguments, places, edit written) })
    proof one_done(before, written, nodes.size - 1)
  }

  graph = Graph { nodes }
  prove every name: Text {
    if is_used(name, roots, definitions) { places.has(name) }
  } by {
    used_names_have_places(name, roots, tops, definitions, graph.nodes, places, written)
  }

  // A cycle is one case of names that only name each other, and those were refused.
  prove every names: List<Text> {
    if is_cycle(names, definitions) { only_name_each_other(names, definitions) }
  }

  proof all_names_expand(definitions)
  prove every at, top in tops {
    every walk: Walk {
      graph.head_at(top, walk.path) == head_written_at(roots[at], definitions, walk.path)
    }
  } by {
    graph_follows_terms(graph, definitions, places, written, roots[at], top, walk.path)
  }

  graph.trees_at(tops)
}

// At every path, the tree has the head that replacing names with their definitions gives, or none
// if the path leaves the term.
pub spec fn unfolds_to<Label: Key + Copy + Owned>(
  term: Term<Label>,
  definitions: [Definition<Label>],
  tree: Tree<Label>,
) -> Bool {
  every path: List<Size> {
    tree.head_at(path) == head_written_at(term, definitions, path)
  }
}

// Follows a path down a term, replacing names on the way.
pub spec fn head_written_at<Label: Key + Copy + Owned>(
  term: Term<Label>,
  definitions: [Definition<Label>],
  path: [Int],
) -> Head<Label>? {
  decreases path.size

  // A longer chain of names would go in a circle.
  :node(label, arguments) = expanded(term, definitions, definitions.size) else return none
  if path.size == 0 { return Head { label, arity: arguments.size } }
  head_written_at(try arguments.get(path[0]), definitions, path[1..])
}

// Replaces a name with its definition, at most `limit` times, until a constructor is on top.
pub spec fn expanded<Label: Key + Copy + Owned>(
  term: Term<Label>,
  definitions: [Definition<Label>],
  limit: Int,
) -> Term<Label> {
  decreases max(limit, 0)

  if limit > 0 and term is :name(name) and body_of(name, definitions) is some(body) {
    return expanded(body, definitions, limit - 1)
  }

  term
}

pub spec fn body_of<Label: Key + Copy + Owned>(
  name: Text,
  definitions: [Definition<Label>],
) -> Term<Label>? {
  definitions[try definitions.find_where(each => each.name == name)].body
}

// What each refusal means.
pub spec fn is_real<Label: Key + Copy + Owned>(
  fault: DefinitionError,
  roots: [Term<Label>],
  definitions: [Definition<Label>],
) -> Bool {
  match fault {
    :defined_twice(name) => is_defined_twice(name, definitions)
    :undefined(name) => is_used(name, roots, definitions) and not is_defined(name, definitions)
    :only_names_itself(names) => is_cycle(names, definitions)
  }
}

pub spec fn is_defined<Label: Key + Copy + Owned>(
  name: Text,
  definitions: [Definition<Label>],
) -> Bool {
  any each in definitions { each.name == name }
}

pub spec fn is_defined_twice<Label: Key + Copy + Owned>(
  name: Text,
  definitions: [Definition<Label>],
) -> Bool {
  any second in 0..definitions.size {
    any first in 0..second {
      definitions[first].name == name and definitions[second].name == name
    }
  }
}

// A root or any definition mentions the name, even a definition that nothing leads to. That's not
// what README.md calls a used definition, which is `is_in_use`.
pub spec fn is_used<Label: Key + Copy + Owned>(
  name: Text,
  roots: [Term<Label>],
  definitions: [Definition<Label>],
) -> Bool {
  (any root in roots { mentions(root, name) })
    or any each in definitions { mentions(each.body, name) }
}

pub spec fn mentions<Label: Key + Copy + Owned>(term: Term<Label>, name: Text) -> Bool {
  match term {
    :name(used) => used == name
    :node(_, arguments) => any argument in arguments { mentions(argument, name) }
  }
}

// Each name is defined as the next one, and the last as the first.
pub spec fn is_cycle<Label: Key + Copy + Owned>(
  names: [Text],
  definitions: [Definition<Label>],
) -> Bool {
  names.size > 0 and every at, name in names {
    is_alias(name, names[if at + 1 < names.size { at + 1 } else { 0 }], definitions)
  }
}

pub spec fn is_alias<Label: Key + Copy + Owned>(
  name: Text,
  target: Text,
  definitions: [Definition<Label>],
) -> Bool {
  any each in definitions {
    each.name == name and each.body is :name(named) and named == target
  }
}

// Each of these names is defined as one of them, so none ever gets to a constructor.
pub spec fn only_name_each_other<Label: Key + Copy + Owned>(
  names: [Text],
  definitions: [Definition<Label>],
) -> Bool {
  names.size > 0 and every name in names {
    any each in definitions {
      each.name == name and each.body is :name(target) and names.has(target)
    }
  }
}

type Written<Label: Key + Copy + Owned> { label: read Label, arguments: [Term<Label>] }

fn place_terms<Label: Key + Copy + Owned>(
  terms: [Term<Label>],
  places: Map<Text, Size>,
  edit written: List<Written<Label>>,
) -> List<Size> fails DefinitionError {
  from terms
  proved require are_places(places, written)
  claim (old written).is_prefix_of(written)
  claim if succeeds {
    work_in(written) == work_in(old written) + terms.sum(each => constructors_in(each))
  }

  claim if succeeds { stand_for(terms, result, places, written) }
  claim if fails fault {
    fault is :undefined(name)
      and not places.has(name)
      and any term in terms { mentions(term, name) }
  }

  claim every name: Text {
    if is_written(name, written) {
      is_written(name, old written) or any term in terms { mentions(term, name) }
    }
  }

  var found = List<Size>()
  for done, term in terms {
    invariant work_in(written)
      == work_in(old written) + terms[..done].sum(each => constructors_in(each))

    match term {
      :name(name) => found.push(places.get(name) else fail DefinitionError.undefined(name))
      :node(label, arguments) => {
        found.push(written.size)
        written.push(Written { label, arguments })
      }
    }
  }

  found
}

// Returns the place of the constructor that each name stands for.
fn place_names<Label: Key + Copy + Owned>(
  definitions: [Definition<Label>],
  edit written: List<Written<Label>>,
) -> Map<Text, Size> fails DefinitionError {
  from definitions
  proved require written.size == 0
  claim if fails fault { is_real(fault, [], definitions) }
  claim if succeeds {
    every name: Text {
      result.has(name) == is_defined(name, definitions)
        and not is_defined_twice(name, definitions)
        and if is_written(name, written) { is_used(name, [], definitions) }
    }
  }

  claim every names: List<Text> {
    if only_name_each_other(names, definitions) { fails }
  }

  claim if succeeds {
    are_places(result, written) and are_defined(definitions, result, written)
  }

  var places = Map<Text, Size>(), aliases = Map<Text, Text>()
  for done, Definition { name, body } in definitions {
    invariant are_places(places, written)
    invariant every alias, target in aliases {
      not places.has(alias) and is_alias(alias, target, definitions[..done])
    }

    invariant every key, _ in places { is_defined(key, definitions[..done]) }
    invariant definitions[..done].all_distinct(each => each.name)
    invariant every key: Text {
      if is_written(key, written) { is_used(key, [], definitions) }
    }

    invariant every each in definitions[..done] {
      if each.body is :name(target) {
        aliases.get(each.name) == target
      } else {
        places.get(each.name) is some(place) and stands_for(each.body, place, places, written)
      }
    }

    if places.has(name) or aliases.has(name) { fail DefinitionError.defined_twice(name) }
    match body {
      :name(target) => aliases[name] = target
      :node(label, arguments) => {
        places[name] = written.size
        written.push(Written { label, arguments })
      }
    }
  }

  prove every names: List<Text> {
    if only_name_each_other(names, definitions) {
      cycles.is_trap(names, aliases) and aliases.has(names[0])
    }
  }

  spec direct = places
  for alias, _ in aliases {
    invariant are_places(places, written) and aliases_agree(aliases, places)
    invariant none_is_trapped(aliases, places)
    invariant every name, place in direct { places.get(name) == place }
    invariant every name, _ in aliases { _rest.has(name) or places.has(name) }
    invariant every name, _ in places { direct.has(name) or aliases.has(name) }

    place_alias(alias, aliases, edit places)
  }

  places
}

// Follows a chain of aliases to a name that has a place, and gives that place to the whole chain,
// so that no link is followed twice.
fn place_alias(alias: Text, aliases: Map<Text, Text>, edit places: Map<Text, Size>)
    fails DefinitionError {
  proved require aliases_agree(aliases, places) and none_is_trapped(aliases, places)
  claim if succeeds { none_is_trapped(aliases, places) }
  claim if succeeds { places.has(alias) and aliases_agree(aliases, places) }
  proved require aliases.has(alias)
  claim if fails fault { is_alias_fault(fault, aliases, old places) }
  claim every name, _ in places { (old places).has(name) or aliases.has(name) }
  claim every name, place in old places { places.get(name) == place }
  claim every _, place in places {
    any _, earlier in old places { place == earlier }
  }

  var chain = Set<Text>(), name = alias
  while not places.has(name) {
    invariant name == alias or chain.has(alias)
    invariant if chain.size == 0 { name == alias }
    invariant every at in 0..chain.size {
      aliases.get(chain.key_at(at)) == if at + 1 < chain.size { chain.key_at(at + 1) } else { name }
    }

    invariant every link in chain {
      not places.has(link) and aliases.get(link) is some(next) and (next == name or chain.has(next))
    }

    invariant every names: List<Text> {
      if cycles.is_trap(names, aliases) {
        every link in chain {
          if names.has(link) { names.has(name) }
        }
      }
    }

    decreases aliases.size - chain.size

    proof pigeonhole(chain.keys(), link => link, aliases.keys())
    target = aliases.get(name) else fail DefinitionError.undefined(name)
    if chain.position(name) is some(start) {
      fail DefinitionError.only_names_itself(chain.keys()[start..])
    }

    chain.add(name)
    name = target
  }

  place = places[name]
  for link in chain {
    invariant every key: Text {
      places.get(key)
        == if chain.has(key) and not _rest.has(key) { some(place) } else { (old places).get(key) }
    }

    places[link] = place
  }
}
