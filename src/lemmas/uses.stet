// Why the search finds just the names that are in use, and why each one's tree is in a public tree.
part of unfolding

spec fn are_bodies<Label: Key + Copy + Owned>(
  bodies: Map<Text, read Term<Label>>,
  definitions: [Definition<Label>],
) -> Bool {
  every name, body in bodies {
    any each in definitions { each.name == name and identical(each.body, body) }
  }
}

spec fn terms_in<Label: Key + Copy + Owned>(pending: [read Term<Label>]) -> Int {
  claim result >= 0

  pending.sum(each => term_count(each))
}

// The pending terms only mention names that are in use. And if a definition has been read, they
// mention each unread name that it does.
spec fn is_search_for_uses<Label: Key + Copy + Owned>(
  unread: Map<Text, read Term<Label>>,
  pending: [read Term<Label>],
  definitions: [Definition<Label>],
  public: [Text],
) -> Bool {
  are_bodies(unread, definitions)
    and (every term in pending {
      every name: Text {
        if mentions(term, name) { is_in_use(name, definitions, public) }
      }
    })
    and every each in definitions {
      if not unread.has(each.name) and definitions.all_distinct(other => other.name) {
        is_in_use(each.name, definitions, public) and every name: Text {
          if unread.has(name) and mentions(each.body, name) {
            any term in pending { mentions(term, name) }
          }
        }
      }
    }
}

proof fn use_spreads<Label: Key + Copy + Owned>(definitions: [Definition<Label>], public: [Text]) {
  claim every name in public { is_in_use(name, definitions, public) } by {
    within_is_in_use(Steps { count: 0 }, name, definitions, public)
  }

  claim every each in definitions {
    every name: Text {
      if is_in_use(each.name, definitions, public) and mentions(each.body, name) {
        is_in_use(name, definitions, public)
      }
    }
  }

  prove every each in definitions {
    every name: Text {
      every steps: Steps {
        if is_within(steps.count, each.name, definitions, public) and mentions(each.body, name) {
          is_in_use(name, definitions, public)
        }
      }
    }
  } by {
    within_is_in_use(Steps { count: max(steps.count, 0) + 1 }, name, definitions, public)
  }
}

proof fn within_is_in_use<Label: Key + Copy + Owned>(
  steps: Steps,
  name: Text,
  definitions: [Definition<Label>],
  public: [Text],
) {
  require is_within(steps.count, name, definitions, public)
  claim is_in_use(name, definitions, public)
}

proof fn unreached_is_unused<Label: Key + Copy + Owned>(
  unread: [Text],
  steps: Int,
  name: Text,
  definitions: [Definition<Label>],
  public: [Text],
) {
  require every each in public { not unread.has(each) }
  require every each in definitions {
    every other in unread {
      if mentions(each.body, other) { unread.has(each.name) }
    }
  }

  decreases max(steps, 0)
  claim if is_within(steps, name, definitions, public) { not unread.has(name) }

  if steps > 0 {
    prove every each in definitions {
      if is_within(steps - 1, each.name, definitions, public) { not unread.has(each.name) }
    } by {
      unreached_is_unused(unread, steps - 1, each.name, definitions, public)
    }
  }
}

// A path of any length. A List has a limit, so what's true of a tree at every List says nothing of
// its arguments at the longest ones.
spec data Walk { path: List<Int> }

spec fn Graph.is_tree_of(
  self,
  node: Int,
  term: Term<Label>,
  definitions: [Definition<Label>],
) -> Bool {
  0 <= node < @nodes.size and every walk: Walk {
    @head_at(node, walk.path) == head_written_at(term, definitions, walk.path)
  }
}

spec fn Graph.has_tree_of(self, name: Text, definitions: [Definition<Label>]) -> Bool {
  any node in 0..@nodes.size { @is_tree_of(node, :name(name), definitions) }
}

proof fn tree_has_the_head<Label: Key + Copy + Owned>(
  graph: Graph<Label>,
  node: Int,
  term: Term<Label>,
  definitions: [Definition<Label>],
  walk: Walk,
) {
  require graph.is_tree_of(node, term, definitions)
  claim graph.head_at(node, walk.path) == head_written_at(term, definitions, walk.path)
}

proof fn argument_has_its_tree<Label: Key + Copy + Owned>(
  graph: Graph<Label>,
  node: Int,
  term: Term<Label>,
  definitions: [Definition<Label>],
  at: Int,
) {
  require graph.is_tree_of(node, term, definitions)
  claim if term is :node(_, arguments) and 0 <= at < arguments.size {
    at < graph.nodes[node].arguments.size
      and graph.is_tree_of(graph.nodes[node].arguments[at], arguments[at], definitions)
  }

  if term is :node(_, arguments) and 0 <= at < arguments.size {
    prove every walk: Walk {
      graph.head_at(graph.nodes[node].arguments[at], walk.path)
        == head_written_at(arguments[at], definitions, walk.path)
    } by {
      first_step(graph, node, [at] + walk.path)
    }
  }
}

proof fn body_has_its_tree<Label: Key + Copy + Owned>(
  graph: Graph<Label>,
  node: Int,
  definitions: [Definition<Label>],
  at: Int,
) {
  require 0 <= at < definitions.size, definitions.all_distinct(each => each.name)
  require graph.is_tree_of(node, :name(definitions[at].name), definitions)
  claim graph.is_tree_of(node, definitions[at].body, definitions)

  one_more_changes_nothing(definitions[at].body, definitions, definitions.size - 1)
}

proof fn mentioned_tree_is_in_graph<Label: Key + Copy + Owned>(
  graph: Graph<Label>,
  node: Int,
  term: Term<Label>,
  name: Text,
  definitions: [Definition<Label>],
) {
  require graph.is_tree_of(node, term, definitions)
  claim if mentions(term, name) { graph.has_tree_of(name, definitions) }

  if term is :node(_, arguments) {
    prove every at, argument in arguments {
      if mentions(argument, name) { graph.has_tree_of(name, definitions) }
    } by {
      argument_has_its_tree(graph, node, term, definitions, at)
      mentioned_tree_is_in_graph(
        graph,
        graph.nodes[node].arguments[at],
        argument,
        name,
        definitions,
      )
    }
  }
}

proof fn used_tree_is_in_graph<Label: Key + Copy + Owned>(
  graph: Graph<Label>,
  steps: Int,
  name: Text,
  definitions: [Definition<Label>],
  public: [Text],
) {
  require definitions.all_distinct(each => each.name), is_within(steps, name, definitions, public)
  require every each in public { graph.has_tree_of(each, definitions) }
  decreases max(steps, 0)
  claim graph.has_tree_of(name, definitions)

  if steps > 0
      and definitions.find_where(
        each => mentions(each.body, name) and is_within(steps - 1, each.name, definitions, public)
      ) is some(at) {
    user = definitions[at]
    used_tree_is_in_graph(graph, steps - 1, user.name, definitions, public)
    prove every node in 0..graph.nodes.size {
      if graph.is_tree_of(node, :name(user.name), definitions) {
        graph.has_tree_of(name, definitions)
      }
    } by {
      body_has_its_tree(graph, node, definitions, at)
      mentioned_tree_is_in_graph(graph, node, user.body, name, definitions)
    }
  }
}

// `found` says where each of the part's nodes is in the whole graph, and `tops` says the same of
// each used name.
proof fn used_trees_are_found<Label: Key + Copy + Owned>(
  whole: Graph<Label>,
  part: Graph<Label>,
  found: [Size],
  used: Set<Text>,
  tops: [Size],
  definitions: [Definition<Label>],
  public: [Text],
) {
  require definitions.all_distinct(each => each.name),
    part.maps_into(whole, found),
    tops.size == used.size
  require every at, name in used.keys() {
    is_in_use(name, definitions, public) and whole.is_tree_of(tops[at], :name(name), definitions)
  }

  require whole.has_no_equal_nodes()
  require every name in public { part.has_tree_of(name, definitions) }

  claim every top in tops { found.has(top) }
  claim every at, top in tops {
    every node, each in found {
      if each == top { part.is_tree_of(node, :name(used.key_at(at)), definitions) }
    }
  }

  prove every at, top in tops {
    found.has(top) and every node, each in found {
      if each == top { part.is_tree_of(node, :name(used.key_at(at)), definitions) }
    }
  } by {
    used_tree_is_found(whole, part, found, top, used.key_at(at), definitions, public)
  }
}

proof fn public_trees_are_found<Label: Key + Copy + Owned>(
  whole: Graph<Label>,
  part: Graph<Label>,
  found: [Size],
  used: Set<Text>,
  public_count: Int,
  tops: [Size],
  definitions: [Definition<Label>],
  public: [Text],
) {
  require part.maps_into(whole, found),
    tops.size == used.size,
    are_first(public, public_count, used)
  require every at in 0..public_count {
    found.has(tops[at]) and whole.is_tree_of(tops[at], :name(used.key_at(at)), definitions)
  }

  claim every name in public { part.has_tree_of(name, definitions) } by {
    if used.position(name) is some(at) and found.find(tops[at]) is some(node) {
      mapping_keeps_trees(part, whole, found, node, :name(name), definitions)
    }
  }
}

proof fn used_tree_is_found<Label: Key + Copy + Owned>(
  whole: Graph<Label>,
  part: Graph<Label>,
  found: [Size],
  top: Size,
  name: Text,
  definitions: [Definition<Label>],
  public: [Text],
) {
  require definitions.all_distinct(each => each.name),
    part.maps_into(whole, found),
    whole.has_no_equal_nodes()
  require every each in public { part.has_tree_of(each, definitions) }
  require is_in_use(name, definitions, public), whole.is_tree_of(top, :name(name), definitions)
  claim found.has(top)
  claim every node, each in found {
    if each == top { part.is_tree_of(node, :name(name), definitions) }
  }

  prove every steps: Steps {
    if is_within(steps.count, name, definitions, public) { part.has_tree_of(name, definitions) }
  } by {
    used_tree_is_in_graph(part, steps.count, name, definitions, public)
  }

  prove every node, each in found {
    part.is_tree_of(node, :name(name), definitions) == (each == top)
  } by {
    mapping_keeps_trees(part, whole, found, node, :name(name), definitions)
    if part.is_tree_of(node, :name(name), definitions) {
      term_has_one_node(whole, each, top, :name(name), definitions)
    }
  }
}

proof fn mapping_keeps_trees<Label: Key + Copy + Owned>(
  from: Graph<Label>,
  to: Graph<Label>,
  numbers: [Size],
  node: Int,
  term: Term<Label>,
  definitions: [Definition<Label>],
) {
  require from.maps_into(to, numbers), 0 <= node < from.nodes.size
  claim from.is_tree_of(node, term, definitions) == to.is_tree_of(numbers[node], term, definitions)

  prove every walk: Walk {
    from.head_at(node, walk.path) == to.head_at(numbers[node], walk.path)
  } by {
    mapping_keeps_heads(from, to, numbers, node, walk.path)
  }
}

proof fn term_has_one_node<Label: Key + Copy + Owned>(
  graph: Graph<Label>,
  a: Int,
  b: Int,
  term: Term<Label>,
  definitions: [Definition<Label>],
) {
  require graph.has_no_equal_nodes()
  require graph.is_tree_of(a, term, definitions), graph.is_tree_of(b, term, definitions)
  claim a == b
}
