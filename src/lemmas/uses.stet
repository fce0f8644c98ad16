// Why the search finds just the names that are in use, why each one's tree is in a public tree, and
// why every cycle there passes through one of them.
part of unfolding

spec fn are_bodies<Label: Key + Copy + Owned>(
  bodies: Map<Text, read Term<Label>>,
  definitions: [Definition<Label>],
) -> Bool {
  every name, body in bodies {
    any each in definitions { each.name == name and identical(each.body, body) }
  }
}

spec fn terms_in<Label: Key + Copy + Owned>(pending: [read Term<Label>]) -> Int {
  claim result >= 0

  pending.sum(each => term_count(each))
}

// The pending terms only mention names that are in use. And if a definition has been read, they
// mention each unread name that it does.
spec fn is_search_for_uses<Label: Key + Copy + Owned>(
  unread: Map<Text, read Term<Label>>,
  pending: [read Term<Label>],
  definitions: [Definition<Label>],
  public: [Text],
) -> Bool {
  are_bodies(unread, definitions)
    and (every term in pending {
      every name: Text {
        if mentions(term, name) { is_in_use(name, definitions, public) }
      }
    })
    and every each in definitions {
      if not unread.has(each.name) and definitions.all_distinct(other => other.name) {
        is_in_use(each.name, definitions, public) and every name: Text {
          if unread.has(name) and mentions(each.body, name) {
            any term in pending { mentions(term, name) }
          }
        }
      }
    }
}

proof fn use_spreads<Label: Key + Copy + Owned>(definitions: [Definition<Label>], public: [Text]) {
  claim every name in public { is_in_use(name, definitions, public) } by {
    within_is_in_use(Steps { count: 0 }, name, definitions, public)
  }

  claim every each in definitions {
    every name: Text {
      if is_in_use(each.name, definitions, public) and mentions(each.body, name) {
        is_in_use(name, definitions, public)
      }
    }
  }

  prove every each in definitions {
    every name: Text {
      every steps: Steps {
        if is_within(steps.count, each.name, definitions, public) and mentions(each.body, name) {
          is_in_use(name, definitions, public)
        }
      }
    }
  } by {
    within_is_in_use(Steps { count: max(steps.count, 0) + 1 }, name, definitions, public)
  }
}

proof fn within_is_in_use<Label: Key + Copy + Owned>(
  steps: Steps,
  name: Text,
  definitions: [Definition<Label>],
  public: [Text],
) {
  require is_within(steps.count, name, definitions, public)
  claim is_in_use(name, definitions, public)
}

proof fn unreached_is_unused<Label: Key + Copy + Owned>(
  unread: [Text],
  steps: Int,
  name: Text,
  definitions: [Definition<Label>],
  public: [Text],
) {
  require every each in public { not unread.has(each) }
  require every each in definitions {
    every other in unread {
      if mentions(each.body, other) { unread.has(each.name) }
    }
  }

  decreases max(steps, 0)
  claim if is_within(steps, name, definitions, public) { not unread.has(name) }

  if steps > 0 {
    prove every each in definitions {
      if is_within(steps - 1, each.name, definitions, public) { not unread.has(each.name) }
    } by {
      unreached_is_unused(unread, steps - 1, each.name, definitions, public)
    }
  }
}

// A path of any length. A List has a limit, so what's true of a tree at every List says nothing of
// its arguments at the longest ones.
spec data Walk { path: List<Int> }

spec fn Graph.is_tree_of(
  self,
  node: Int,
  term: Term<Label>,
  definitions: [Definition<Label>],
) -> Bool {
  0 <= node < @nodes.size and every walk: Walk {
    @head_at(node, walk.path) == head_written_at(term, definitions, walk.path)
  }
}

spec fn Graph.has_tree_of(self, name: Text, definitions: [Definition<Label>]) -> Bool {
  any node in 0..@nodes.size { @is_tree_of(node, :name(name), definitions) }
}

proof fn tree_has_the_head<Label: Key + Copy + Owned>(
  graph: Graph<Label>,
  node: Int,
  term: Term<Label>,
  definitions: [Definition<Label>],
  walk: Walk,
) {
  require graph.is_tree_of(node, term, definitions)
  claim graph.head_at(node, walk.path) == head_written_at(term, definitions, walk.path)
}

proof fn argument_has_its_tree<Label: Key + Copy + Owned>(
  graph: Graph<Label>,
  node: Int,
  term: Term<Label>,
  definitions: [Definition<Label>],
  at: Int,
) {
  require graph.is_tree_of(node, term, definitions)
  claim if term is :node(_, arguments) and 0 <= at < arguments.size {
    at < graph.nodes[node].arguments.size
      and graph.is_tree_of(graph.nodes[node].arguments[at], arguments[at], definitions)
  }

  if term is :node(_, arguments) and 0 <= at < arguments.size {
    prove every walk: Walk {
      graph.head_at(graph.nodes[node].arguments[at], walk.path)
        == head_written_at(arguments[at], definitions, walk.path)
    } by {
      first_step(graph, node, [at] + walk.path)
    }
  }
}

proof fn body_has_its_tree<Label: Key + Copy + Owned>(
  graph: Graph<Label>,
  node: Int,
  definitions: [Definition<Label>],
  at: Int,
) {
  require 0 <= at < definitions.size, definitions.all_distinct(each => each.name)
  require graph.is_tree_of(node, :name(definitions[at].name), definitions)
  claim graph.is_tree_of(node, definitions[at].body, definitions)

  one_more_changes_nothing(definitions[at].body, definitions, definitions.size - 1)
}

proof fn mentioned_tree_is_in_graph<Label: Key + Copy + Owned>(
  graph: Graph<Label>,
  node: Int,
  term: Term<Label>,
  name: Text,
  definitions: [Definition<Label>],
) {
  require graph.is_tree_of(node, term, definitions)
  claim if mentions(term, name) { graph.has_tree_of(name, definitions) }

  if term is :node(_, arguments) {
    prove every at, argument in arguments {
      if mentions(argument, name) { graph.has_tree_of(name, definitions) }
    } by {
      argument_has_its_tree(graph, node, term, definitions, at)
      mentioned_tree_is_in_graph(
        graph,
        graph.nodes[node].arguments[at],
        argument,
        name,
        definitions,
      )
    }
  }
}

proof fn used_tree_is_in_graph<Label: Key + Copy + Owned>(
  graph: Graph<Label>,
  steps: Int,
  name: Text,
  definitions: [Definition<Label>],
  public: [Text],
) {
  require definitions.all_distinct(each => each.name), is_within(steps, name, definitions, public)
  require every each in public { graph.has_tree_of(each, definitions) }
  decreases max(steps, 0)
  claim graph.has_tree_of(name, definitions)

  if steps > 0
      and definitions.find_where(
        each => mentions(each.body, name) and is_within(steps - 1, each.name, definitions, public)
      ) is some(at) {
    user = definitions[at]
    used_tree_is_in_graph(graph, steps - 1, user.name, definitions, public)
    prove every node in 0..graph.nodes.size {
      if graph.is_tree_of(node, :name(user.name), definitions) {
        graph.has_tree_of(name, definitions)
      }
    } by {
      body_has_its_tree(graph, node, definitions, at)
      mentioned_tree_is_in_graph(graph, node, user.body, name, definitions)
    }
  }
}

// `found` says where each of the part's nodes is in the whole graph, and `tops` says the same of
// each used name.
proof fn used_trees_are_found<Label: Key + Copy + Owned>(
  whole: Graph<Label>,
  part: Graph<Label>,
  found: [Size],
  used: Set<Text>,
  tops: [Size],
  definitions: [Definition<Label>],
  public: [Text],
) {
  require definitions.all_distinct(each => each.name),
    part.maps_into(whole, found),
    tops.size == used.size
  require every at, name in used.keys() {
    is_in_use(name, definitions, public) and whole.is_tree_of(tops[at], :name(name), definitions)
  }

  require whole.has_no_equal_nodes()
  require every name in public { part.has_tree_of(name, definitions) }

  claim every top in tops { found.has(top) }
  claim every at, top in tops {
    every node, each in found {
      if each == top { part.is_tree_of(node, :name(used.key_at(at)), definitions) }
    }
  }

  prove every at, top in tops {
    found.has(top) and every node, each in found {
      if each == top { part.is_tree_of(node, :name(used.key_at(at)), definitions) }
    }
  } by {
    used_tree_is_found(whole, part, found, top, used.key_at(at), definitions, public)
  }
}

proof fn public_trees_are_found<Label: Key + Copy + Owned>(
  whole: Graph<Label>,
  part: Graph<Label>,
  found: [Size],
  used: Set<Text>,
  public_count: Int,
  tops: [Size],
  definitions: [Definition<Label>],
  public: [Text],
) {
  require part.maps_into(whole, found),
    tops.size == used.size,
    are_first(public, public_count, used)
  require every at in 0..public_count {
    found.has(tops[at]) and whole.is_tree_of(tops[at], :name(used.key_at(at)), definitions)
  }

  claim every name in public { part.has_tree_of(name, definitions) } by {
    if used.position(name) is some(at) and found.find(tops[at]) is some(node) {
      mapping_keeps_trees(part, whole, found, node, :name(name), definitions)
    }
  }
}

proof fn used_tree_is_found<Label: Key + Copy + Owned>(
  whole: Graph<Label>,
  part: Graph<Label>,
  found: [Size],
  top: Size,
  name: Text,
  definitions: [Definition<Label>],
  public: [Text],
) {
  require definitions.all_distinct(each => each.name),
    part.maps_into(whole, found),
    whole.has_no_equal_nodes()
  require every each in public { part.has_tree_of(each, definitions) }
  require is_in_use(name, definitions, public), whole.is_tree_of(top, :name(name), definitions)
  claim found.has(top)
  claim every node, each in found {
    if each == top { part.is_tree_of(node, :name(name), definitions) }
  }

  prove every steps: Steps {
    if is_within(steps.count, name, definitions, public) { part.has_tree_of(name, definitions) }
  } by {
    used_tree_is_in_graph(part, steps.count, name, definitions, public)
  }

  prove every node, each in found {
    part.is_tree_of(node, :name(name), definitions) == (each == top)
  } by {
    mapping_keeps_trees(part, whole, found, node, :name(name), definitions)
    if part.is_tree_of(node, :name(name), definitions) {
      term_has_one_node(whole, each, top, :name(name), definitions)
    }
  }
}

proof fn mapping_keeps_trees<Label: Key + Copy + Owned>(
  from: Graph<Label>,
  to: Graph<Label>,
  numbers: [Size],
  node: Int,
  term: Term<Label>,
  definitions: [Definition<Label>],
) {
  require from.maps_into(to, numbers), 0 <= node < from.nodes.size
  claim from.is_tree_of(node, term, definitions) == to.is_tree_of(numbers[node], term, definitions)

  prove every walk: Walk {
    from.head_at(node, walk.path) == to.head_at(numbers[node], walk.path)
  } by {
    mapping_keeps_heads(from, to, numbers, node, walk.path)
  }
}

proof fn term_has_one_node<Label: Key + Copy + Owned>(
  graph: Graph<Label>,
  a: Int,
  b: Int,
  term: Term<Label>,
  definitions: [Definition<Label>],
) {
  require graph.has_no_equal_nodes()
  require graph.is_tree_of(a, term, definitions), graph.is_tree_of(b, term, definitions)
  claim a == b
}

spec fn only_mentions_used<Label: Key + Copy + Owned>(
  term: Term<Label>,
  definitions: [Definition<Label>],
  public: [Text],
) -> Bool {
  every name: Text {
    if mentions(term, name) { is_in_use(name, definitions, public) }
  }
}

spec fn Graph.has_used_term(
  self,
  node: Int,
  definitions: [Definition<Label>],
  public: [Text],
) -> Bool {
  any term: Term<Label> {
    @is_tree_of(node, term, definitions) and only_mentions_used(term, definitions, public)
  }
}

// `nodes` has the node that each used name unfolds to.
proof fn cycles_have_used_names<Label: Key + Copy + Owned>(
  graph: Graph<Label>,
  root_count: Size,
  nodes: [Size],
  used: Set<Text>,
  definitions: [Definition<Label>],
  public: [Text],
) {
  require graph.is_top_down(root_count), graph.has_no_equal_nodes(), nodes.size == used.size
  require every root in 0..root_count { nodes.has(root) }
  require every each in definitions {
    used.has(each.name) == is_in_use(each.name, definitions, public)
  }

  require every at, node in nodes {
    is_defined(used.key_at(at), definitions)
      and graph.is_tree_of(node, :name(used.key_at(at)), definitions)
  }

  claim graph.cycles_pass_through(nodes)

  prove every at, node in nodes { graph.has_used_term(node, definitions, public) } by {
    term_is_used(graph, node, :name(used.key_at(at)), definitions, public)
  }

  prove every node in 0..graph.nodes.size {
    every name: Text {
      if is_in_use(name, definitions, public) and graph.is_tree_of(node, :name(name), definitions) {
        nodes.has(node)
      }
    }
  } by {
    tree_has_the_head(graph, node, :name(name), definitions, Walk { path: [] })
    prove is_defined(name, definitions)
    if used.position(name) is some(at) {
      term_has_one_node(graph, node, nodes[at], :name(name), definitions)
    }
  }

  prove every trap: List<Size> {
    if graph.is_trap(trap) {
      any node in trap { nodes.has(node) }
    }
  } by {
    node_has_used_term(graph, root_count, trap[0], definitions, public)
    prove every term: Term<Label> {
      if graph.is_tree_of(trap[0], term, definitions)
          and only_mentions_used(term, definitions, public) {
        any node in trap { nodes.has(node) }
      }
    } by {
      term_ends_in_a_name(graph, trap, trap[0], term, nodes, definitions, public)
    }
  }
}

proof fn term_is_used<Label: Key + Copy + Owned>(
  graph: Graph<Label>,
  node: Int,
  term: Term<Label>,
  definitions: [Definition<Label>],
  public: [Text],
) {
  require graph.is_tree_of(node, term, definitions), only_mentions_used(term, definitions, public)
  claim graph.has_used_term(node, definitions, public)
}

proof fn expanded_term_is_used<Label: Key + Copy + Owned>(
  term: Term<Label>,
  definitions: [Definition<Label>],
  public: [Text],
  limit: Int,
) {
  require only_mentions_used(term, definitions, public)
  decreases max(limit, 0)
  claim only_mentions_used(expanded(term, definitions, limit), definitions, public)

  use_spreads(definitions, public)
  if limit > 0 and term is :name(name) and body_of(name, definitions) is some(body) {
    expanded_term_is_used(body, definitions, public, limit - 1)
  }
}

// A node's term is an argument of its first user's, once that has a constructor on top.
proof fn node_has_used_term<Label: Key + Copy + Owned>(
  graph: Graph<Label>,
  root_count: Size,
  node: Int,
  definitions: [Definition<Label>],
  public: [Text],
) {
  require graph.is_top_down(root_count), 0 <= node < graph.nodes.size
  require every root in 0..root_count { graph.has_used_term(root, definitions, public) }
  decreases node
  claim graph.has_used_term(node, definitions, public)

  if node >= root_count {
    (user, at) = graph.first_use(node)
    node_has_used_term(graph, root_count, user, definitions, public)
    prove every term: Term<Label> {
      if graph.is_tree_of(user, term, definitions)
          and only_mentions_used(term, definitions, public) {
        graph.has_used_term(node, definitions, public)
      }
    } by {
      top = expanded(term, definitions, definitions.size)
      expanded_term_is_used(term, definitions, public, definitions.size)
      tree_has_the_head(graph, user, term, definitions, Walk { path: [] })
      argument_has_its_tree(graph, user, top, definitions, at)
    }
  }
}

// A term is finite, so one that goes round a cycle comes to a name, whose node is on the cycle.
proof fn term_ends_in_a_name<Label: Key + Copy + Owned>(
  graph: Graph<Label>,
  trap: [Size],
  node: Size,
  term: Term<Label>,
  nodes: [Size],
  definitions: [Definition<Label>],
  public: [Text],
) {
  require graph.is_trap(trap), trap.has(node)
  require graph.is_tree_of(node, term, definitions), only_mentions_used(term, definitions, public)
  require every each in 0..graph.nodes.size {
    every name: Text {
      if is_in_use(name, definitions, public) and graph.is_tree_of(each, :name(name), definitions) {
        nodes.has(each)
      }
    }
  }

  claim any each in trap { nodes.has(each) }

  if term is :node(_, arguments) {
    argument_has_its_tree(graph, node, term, definitions, 0)
    term_ends_in_a_name(
      graph,
      trap,
      graph.nodes[node].arguments[0],
      arguments[0],
      nodes,
      definitions,
      public,
    )
  }
}
