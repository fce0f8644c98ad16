// Why the graph that `unfold_all` builds means what the definitions say.
part of unfolding

spec fn stands_for<Label: Key + Copy + Owned>(
  term: Term<Label>,
  place: Int,
  places: Map<Text, Size>,
  written: [Written<Label>],
) -> Bool {
  0 <= place < written.size and match term {
    :name(name) => places.get(name) is some(found) and found == place
    :node(label, arguments) =>
      written[place].label == label and identical(written[place].arguments, arguments)
  }
}

spec fn stand_for<Label: Key + Copy + Owned>(
  terms: [Term<Label>],
  found: [Size],
  places: Map<Text, Size>,
  written: [Written<Label>],
) -> Bool {
  found.size == terms.size
    and every at in 0..terms.size { stands_for(terms[at], found[at], places, written) }
}

spec fn are_places<Label: Key + Copy + Owned>(
  places: Map<Text, Size>,
  written: [Written<Label>],
) -> Bool {
  every _, place in places { place < written.size }
}

spec fn are_defined<Label: Key + Copy + Owned>(
  definitions: [Definition<Label>],
  places: Map<Text, Size>,
  written: [Written<Label>],
) -> Bool {
  every each in definitions {
    places.get(each.name) is some(place) and stands_for(each.body, place, places, written)
  }
}

// An alias that has a place has its target's.
spec fn aliases_agree(aliases: Map<Text, Text>, places: Map<Text, Size>) -> Bool {
  every alias, target in aliases {
    if places.has(alias) { places.get(alias) == places.get(target) }
  }
}

// No alias has a place if there's no way out of it.
spec fn none_is_trapped(aliases: Map<Text, Text>, places: Map<Text, Size>) -> Bool {
  every names: List<Text> {
    if cycles.is_trap(names, aliases) {
      every name in names { not places.has(name) }
    }
  }
}

internal spec fn constructors_in<Label: Key + Copy + Owned>(term: Term<Label>) -> Int {
  claim result >= 0

  if term is :node(_, arguments) { 1 + arguments.sum(each => constructors_in(each)) } else { 0 }
}

// How many nodes these constructors will become.
spec fn work_in<Label: Key + Copy + Owned>(written: [Written<Label>]) -> Int {
  claim result >= 0

  written.sum(each => 1 + each.arguments.sum(term => constructors_in(term)))
}

proof fn one_done<Label: Key + Copy + Owned>(
  before: [Written<Label>],
  after: [Written<Label>],
  at: Int,
) {
  require 0 <= at < before.size, before.is_prefix_of(after)
  require work_in(after)
    == work_in(before) + before[at].arguments.sum(each => constructors_in(each))
  claim work_in(after[at + 1..]) < work_in(before[at..])
}

proof fn graph_follows_terms<Label: Key + Copy + Owned>(
  graph: Graph<Label>,
  definitions: [Definition<Label>],
  places: Map<Text, Size>,
  written: [Written<Label>],
  term: Term<Label>,
  place: Int,
  path: [Int],
) {
  require graph.nodes.size == written.size, are_defined(definitions, places, written)
  require every at, node in graph.nodes {
    node.head.label == written[at].label
      and stand_for(written[at].arguments, node.arguments, places, written)
  }

  require every name, _ in places { is_defined(name, definitions) }
  require all_expand(definitions), stands_for(term, place, places, written)
  decreases path.size
  claim graph.head_at(place, path) == head_written_at(term, definitions, path)

  expanding_keeps_place(definitions, places, written, term, place, definitions.size)
  if expanded(term, definitions, definitions.size) is :node(_, arguments) and path.size > 0 {
    first_step(graph, place, path)
    if arguments.get(path[0]) is some(argument) {
      next = graph.nodes[place].arguments[path[0]]
      graph_follows_terms(graph, definitions, places, written, argument, next, path[1..])
    }
  }
}

proof fn expanding_keeps_place<Label: Key + Copy + Owned>(
  definitions: [Definition<Label>],
  places: Map<Text, Size>,
  written: [Written<Label>],
  term: Term<Label>,
  place: Int,
  limit: Int,
) {
  require are_defined(definitions, places, written), stands_for(term, place, places, written)
  decreases max(limit, 0)
  claim stands_for(expanded(term, definitions, limit), place, places, written)

  if limit > 0 and term is :name(name) and body_of(name, definitions) is some(body) {
    expanding_keeps_place(definitions, places, written, body, place, limit - 1)
  }
}

internal proof fn one_more_changes_nothing<Label: Key + Copy + Owned>(
  term: Term<Label>,
  definitions: [Definition<Label>],
  limit: Int,
) {
  require expanded(term, definitions, limit) is :node(_, _)
  decreases max(limit, 0)
  claim identical(expanded(term, definitions, limit + 1), expanded(term, definitions, limit))

  if limit > 0 and term is :name(name) and body_of(name, definitions) is some(body) {
    one_more_changes_nothing(body, definitions, limit - 1)
  }
}

// Each name that's defined gets to a constructor.
internal spec fn all_expand<Label: Key + Copy + Owned>(definitions: [Definition<Label>]) -> Bool {
  every name: Text {
    if is_defined(name, definitions) {
      expanded(:name(name), definitions, definitions.size) is :node(_, _)
    }
  }
}

// Following names can't stop at an undefined one, or go in a circle.
internal spec fn chains_end<Label: Key + Copy + Owned>(definitions: [Definition<Label>]) -> Bool {
  (every each in definitions {
    if each.body is :name(target) { is_defined(target, definitions) }
  }) and every names: List<Text> { not only_name_each_other(names, definitions) }
}

internal proof fn all_names_expand<Label: Key + Copy + Owned>(definitions: [Definition<Label>]) {
  require chains_end(definitions), definitions.size <= Size.max_items()
  claim all_expand(definitions)

  prove every name: Text {
    if is_defined(name, definitions) {
      expanded(:name(name), definitions, definitions.size) is :node(_, _)
    }
  } by {
    name_expands(name, [], definitions)
  }
}

// `chain` has the names that led to this one. None can come twice, so they soon run out.
proof fn name_expands<Label: Key + Copy + Owned>(
  name: Text,
  chain: List<Text>,
  definitions: [Definition<Label>],
) {
  require chains_end(definitions),
    definitions.size <= Size.max_items(),
    is_defined(name, definitions)
  require chain.all_distinct(link => link), chain.size <= definitions.size
  require every link in chain {
    any each in definitions {
      each.name == link and each.body is :name(target) and (target == name or chain.has(target))
    }
  }

  decreases definitions.size - chain.size
  claim expanded(:name(name), definitions, definitions.size - chain.size) is :node(_, _)

  // If the chain had this name already, its names would only name each other.
  prove not only_name_each_other(chain, definitions) and not chain.has(name)

  pigeonhole(chain + [name], link => link, definitions.map(each => each.name))
  if body_of(name, definitions) is some(:name(target)) {
    name_expands(target, chain + [name], definitions)
  }
}

// The name is somewhere among the arguments of these constructors.
spec fn is_written<Label: Key + Copy + Owned>(name: Text, written: [Written<Label>]) -> Bool {
  any each in written {
    any argument in each.arguments { mentions(argument, name) }
  }
}

// Following aliases ended at a name that has no definition, or went in a circle.
spec fn is_alias_fault(
  fault: DefinitionError,
  aliases: Map<Text, Text>,
  places: Map<Text, Size>,
) -> Bool {
  match fault {
    :defined_twice(_) => false
    :undefined(name) => not places.has(name)
      and not aliases.has(name)
      and any _, target in aliases { target == name }
    :only_names_itself(names) => names.size > 0 and every at, name in names {
      aliases.get(name) == names[if at + 1 < names.size { at + 1 } else { 0 }]
    }
  }
}

proof fn used_names_have_places<Label: Key + Copy + Owned>(
  name: Text,
  roots: [Term<Label>],
  tops: [Size],
  definitions: [Definition<Label>],
  nodes: [Node<Label>],
  places: Map<Text, Size>,
  written: [Written<Label>],
) {
  require nodes.size == written.size, are_defined(definitions, places, written)
  require stand_for(roots, tops, places, written)
  require every at, node in nodes {
    stand_for(written[at].arguments, node.arguments, places, written)
  }

  claim if is_used(name, roots, definitions) { places.has(name) }

  prove every at, root in roots {
    if mentions(root, name) { places.has(name) }
  } by {
    mentioned_name_has_place(name, root, tops[at], nodes, places, written)
  }

  prove every each in definitions {
    if mentions(each.body, name) { places.has(name) }
  } by {
    mentioned_name_has_place(name, each.body, places[each.name], nodes, places, written)
  }
}

proof fn mentioned_name_has_place<Label: Key + Copy + Owned>(
  name: Text,
  term: Term<Label>,
  place: Int,
  nodes: [Node<Label>],
  places: Map<Text, Size>,
  written: [Written<Label>],
) {
  require nodes.size == written.size, stands_for(term, place, places, written)
  require every at, node in nodes {
    stand_for(written[at].arguments, node.arguments, places, written)
  }

  claim if mentions(term, name) { places.has(name) }

  if term is :node(_, arguments) {
    prove every at, argument in arguments {
      if mentions(argument, name) { places.has(name) }
    } by {
      mentioned_name_has_place(name, argument, nodes[place].arguments[at], nodes, places, written)
    }
  }
}
