// Why every cycle of wrappers in a public tree passes through the tree of a used name.
part of unfolding

spec fn only_mentions_used<Label: Key + Copy + Owned>(
  term: Term<Label>,
  definitions: [Definition<Label>],
  public: [Text],
) -> Bool {
  every name: Text {
    if mentions(term, name) { is_in_use(name, definitions, public) }
  }
}

spec fn Graph.has_used_term(
  self,
  node: Int,
  definitions: [Definition<Label>],
  public: [Text],
) -> Bool {
  any term: Term<Label> {
    @is_tree_of(node, term, definitions) and only_mentions_used(term, definitions, public)
  }
}

// `used_nodes` has the node that each used name unfolds to.
proof fn cycles_have_used_names<Label: Key + Copy + Owned>(
  graph: Graph<Label>,
  root_count: Size,
  wrappers: Map<Size, Size>,
  used_nodes: [Size],
  used: Set<Text>,
  definitions: [Definition<Label>],
  public: [Text],
) {
  require graph.is_top_down(root_count), graph.has_no_equal_nodes(), used_nodes.size == used.size
  require every root in 0..root_count { used_nodes.has(root) }
  require every each in definitions {
    used.has(each.name) == is_in_use(each.name, definitions, public)
  }

  require every at, node in used_nodes {
    is_defined(used.key_at(at), definitions)
      and graph.is_tree_of(node, :name(used.key_at(at)), definitions)
  }

  require every node, argument in wrappers { graph.wraps(node, argument) }
  claim cycles.meets_every_trap(used_nodes, wrappers)

  prove every at, node in used_nodes { graph.has_used_term(node, definitions, public) } by {
    term_is_used(graph, node, :name(used.key_at(at)), definitions, public)
  }

  prove every node in 0..graph.nodes.size {
    every name: Text {
      if is_in_use(name, definitions, public) and graph.is_tree_of(node, :name(name), definitions) {
        used_nodes.has(node)
      }
    }
  } by {
    tree_has_the_head(graph, node, :name(name), definitions, Walk { path: [] })
    prove is_defined(name, definitions)
    if used.position(name) is some(at) {
      term_has_one_node(graph, node, used_nodes[at], :name(name), definitions)
    }
  }

  prove every trap: List<Size> {
    if cycles.is_trap(trap, wrappers) {
      any node in trap { used_nodes.has(node) }
    }
  } by {
    node_has_used_term(graph, root_count, trap[0], definitions, public)
    prove every term: Term<Label> {
      if graph.is_tree_of(trap[0], term, definitions)
          and only_mentions_used(term, definitions, public) {
        any node in trap { used_nodes.has(node) }
      }
    } by {
      term_ends_in_a_name(graph, wrappers, trap, trap[0], term, used_nodes, definitions, public)
    }
  }
}

proof fn term_is_used<Label: Key + Copy + Owned>(
  graph: Graph<Label>,
  node: Int,
  term: Term<Label>,
  definitions: [Definition<Label>],
  public: [Text],
) {
  require graph.is_tree_of(node, term, definitions), only_mentions_used(term, definitions, public)
  claim graph.has_used_term(node, definitions, public)
}

proof fn expanded_term_is_used<Label: Key + Copy + Owned>(
  term: Term<Label>,
  definitions: [Definition<Label>],
  public: [Text],
  limit: Int,
) {
  require only_mentions_used(term, definitions, public)
  decreases max(limit, 0)
  claim only_mentions_used(expanded(term, definitions, limit), definitions, public)

  use_spreads(definitions, public)
  if limit > 0 and term is :name(name) and body_of(name, definitions) is some(body) {
    expanded_term_is_used(body, definitions, public, limit - 1)
  }
}

// A node's term is an argument of its first user's, once that has a constructor on top.
proof fn node_has_used_term<Label: Key + Copy + Owned>(
  graph: Graph<Label>,
  root_count: Size,
  node: Int,
  definitions: [Definition<Label>],
  public: [Text],
) {
  require graph.is_top_down(root_count), 0 <= node < graph.nodes.size
  require every root in 0..root_count { graph.has_used_term(root, definitions, public) }
  decreases node
  claim graph.has_used_term(node, definitions, public)

  if node >= root_count {
    (user, at) = graph.first_use(node)
    node_has_used_term(graph, root_count, user, definitions, public)
    prove every term: Term<Label> {
      if graph.is_tree_of(user, term, definitions)
          and only_mentions_used(term, definitions, public) {
        graph.has_used_term(node, definitions, public)
      }
    } by {
      top = expanded(term, definitions, definitions.size)
      expanded_term_is_used(term, definitions, public, definitions.size)
      tree_has_the_head(graph, user, term, definitions, Walk { path: [] })
      argument_has_its_tree(graph, user, top, definitions, at)
    }
  }
}

// A term is finite, so one that goes round a cycle comes to a name, whose node is on the cycle.
proof fn term_ends_in_a_name<Label: Key + Copy + Owned>(
  graph: Graph<Label>,
  wrappers: Map<Size, Size>,
  trap: [Size],
  node: Size,
  term: Term<Label>,
  used_nodes: [Size],
  definitions: [Definition<Label>],
  public: [Text],
) {
  require every wrapper, argument in wrappers { graph.wraps(wrapper, argument) }
  require cycles.is_trap(trap, wrappers), trap.has(node)
  require graph.is_tree_of(node, term, definitions), only_mentions_used(term, definitions, public)
  require every each in 0..graph.nodes.size {
    every name: Text {
      if is_in_use(name, definitions, public) and graph.is_tree_of(each, :name(name), definitions) {
        used_nodes.has(each)
      }
    }
  }

  claim any each in trap { used_nodes.has(each) }

  if term is :node(_, arguments) {
    argument_has_its_tree(graph, node, term, definitions, 0)
    term_ends_in_a_name(
      graph,
      wrappers,
      trap,
      graph.nodes[node].arguments[0],
      arguments[0],
      used_nodes,
      definitions,
      public,
    )
  }
}
