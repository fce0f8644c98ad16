// Why each used name's tree is a part of a public tree.
part of unfolding

spec fn Graph.has_tree_of(self, name: Text, definitions: [Definition<Label>]) -> Bool {
  any node in 0..@nodes.size { @is_tree_of(node, :name(name), definitions) }
}

proof fn mentioned_tree_is_in_graph<Label: Key + Copy + Owned>(
  graph: Graph<Label>,
  node: Int,
  term: Term<Label>,
  name: Text,
  definitions: [Definition<Label>],
) {
  require graph.is_tree_of(node, term, definitions)
  claim if mentions(term, name) { graph.has_tree_of(name, definitions) }

  if term is :node(_, arguments) {
    prove every at, argument in arguments {
      if mentions(argument, name) { graph.has_tree_of(name, definitions) }
    } by {
      argument_has_its_tree(graph, node, term, definitions, at)
      mentioned_tree_is_in_graph(
        graph,
        graph.nodes[node].arguments[at],
        argument,
        name,
        definitions,
      )
    }
  }
}

proof fn used_tree_is_in_graph<Label: Key + Copy + Owned>(
  graph: Graph<Label>,
  steps: Int,
  name: Text,
  definitions: [Definition<Label>],
  public: [Text],
) {
  require definitions.all_distinct(each => each.name), is_within(steps, name, definitions, public)
  require every each in public { graph.has_tree_of(each, definitions) }
  decreases max(steps, 0)
  claim graph.has_tree_of(name, definitions)

  if steps > 0
      and definitions.find_where(
        each => mentions(each.body, name) and is_within(steps - 1, each.name, definitions, public)
      ) is some(at) {
    user = definitions[at]
    used_tree_is_in_graph(graph, steps - 1, user.name, definitions, public)
    prove every node in 0..graph.nodes.size {
      if graph.is_tree_of(node, :name(user.name), definitions) {
        graph.has_tree_of(name, definitions)
      }
    } by {
      body_has_its_tree(graph, node, definitions, at)
      mentioned_tree_is_in_graph(graph, node, user.body, name, definitions)
    }
  }
}

// `kept` says where each of `graph`'s nodes is in `whole`, and `used_in_whole` says the same of
// each used name.
proof fn used_trees_are_kept<Label: Key + Copy + Owned>(
  whole: Graph<Label>,
  graph: Graph<Label>,
  kept: [Size],
  used: Set<Text>,
  used_in_whole: [Size],
  definitions: [Definition<Label>],
  public: [Text],
) {
  require definitions.all_distinct(each => each.name),
    graph.maps_into(whole, kept),
    used_in_whole.size == used.size
  require every at, name in used.keys() {
    is_in_use(name, definitions, public)
      and whole.is_tree_of(used_in_whole[at], :name(name), definitions)
  }

  require whole.has_no_equal_nodes()
  require every name in public { graph.has_tree_of(name, definitions) }

  claim every in_whole in used_in_whole { kept.has(in_whole) }
  claim every at, in_whole in used_in_whole {
    every node, each in kept {
      if each == in_whole { graph.is_tree_of(node, :name(used.key_at(at)), definitions) }
    }
  }

  prove every at, in_whole in used_in_whole {
    kept.has(in_whole) and every node, each in kept {
      if each == in_whole { graph.is_tree_of(node, :name(used.key_at(at)), definitions) }
    }
  } by {
    used_tree_is_kept(whole, graph, kept, in_whole, used.key_at(at), definitions, public)
  }
}

proof fn public_trees_are_kept<Label: Key + Copy + Owned>(
  whole: Graph<Label>,
  graph: Graph<Label>,
  kept: [Size],
  used: Set<Text>,
  public_count: Int,
  used_in_whole: [Size],
  definitions: [Definition<Label>],
  public: [Text],
) {
  require graph.maps_into(whole, kept),
    used_in_whole.size == used.size,
    are_first(public, public_count, used)
  require every at in 0..public_count {
    kept.has(used_in_whole[at])
      and whole.is_tree_of(used_in_whole[at], :name(used.key_at(at)), definitions)
  }

  claim every name in public { graph.has_tree_of(name, definitions) } by {
    if used.position(name) is some(at) and kept.find(used_in_whole[at]) is some(node) {
      mapping_keeps_trees(graph, whole, kept, node, :name(name), definitions)
    }
  }
}

proof fn used_tree_is_kept<Label: Key + Copy + Owned>(
  whole: Graph<Label>,
  graph: Graph<Label>,
  kept: [Size],
  in_whole: Size,
  name: Text,
  definitions: [Definition<Label>],
  public: [Text],
) {
  require definitions.all_distinct(each => each.name),
    graph.maps_into(whole, kept),
    whole.has_no_equal_nodes()
  require every each in public { graph.has_tree_of(each, definitions) }
  require is_in_use(name, definitions, public), whole.is_tree_of(in_whole, :name(name), definitions)
  claim kept.has(in_whole)
  claim every node, each in kept {
    if each == in_whole { graph.is_tree_of(node, :name(name), definitions) }
  }

  prove every steps: Steps {
    if is_within(steps.count, name, definitions, public) { graph.has_tree_of(name, definitions) }
  } by {
    used_tree_is_in_graph(graph, steps.count, name, definitions, public)
  }

  prove every node, each in kept {
    graph.is_tree_of(node, :name(name), definitions) == (each == in_whole)
  } by {
    mapping_keeps_trees(graph, whole, kept, node, :name(name), definitions)
    if graph.is_tree_of(node, :name(name), definitions) {
      term_has_one_node(whole, each, in_whole, :name(name), definitions)
    }
  }
}
