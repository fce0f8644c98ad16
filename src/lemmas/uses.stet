// Why the search finds just the names that are in use, and why each one's tree is in a public tree.
part of unfolding

spec fn are_bodies<Label: Key + Copy + Owned>(
  bodies: Map<Text, read Term<Label>>,
  definitions: [Definition<Label>],
) -> Bool {
  every name, body in bodies {
    any each in definitions { each.name == name and identical(each.body, body) }
  }
}

// The pending terms only mention names that are in use. And if a definition has been read, they
// mention each unread name that it does.
spec fn is_search_for_uses<Label: Key + Copy + Owned>(
  unread: Map<Text, read Term<Label>>,
  pending: [read Term<Label>],
  definitions: [Definition<Label>],
  public: [Text],
) -> Bool {
  are_bodies(unread, definitions)
    and (every term in pending {
      every name: Text {
        if mentions(term, name) { is_in_use(name, definitions, public) }
      }
    })
    and every each in definitions {
      if not unread.has(each.name) and definitions.all_distinct(other => other.name) {
        is_in_use(each.name, definitions, public) and every name: Text {
          if unread.has(name) and mentions(each.body, name) {
            any term in pending { mentions(term, name) }
          }
        }
      }
    }
}

proof fn use_spreads<Label: Key + Copy + Owned>(definitions: [Definition<Label>], public: [Text]) {
  claim every name in public { is_in_use(name, definitions, public) } by {
    within_is_in_use(Steps { count: 0 }, name, definitions, public)
  }

  claim every each in definitions {
    every name: Text {
      if is_in_use(each.name, definitions, public) and mentions(each.body, name) {
        is_in_use(name, definitions, public)
      }
    }
  }

  prove every each in definitions {
    every name: Text {
      every steps: Steps {
        if is_within(steps.count, each.name, definitions, public) and mentions(each.body, name) {
          is_in_use(name, definitions, public)
        }
      }
    }
  } by {
    within_is_in_use(Steps { count: max(steps.count, 0) + 1 }, name, definitions, public)
  }
}

proof fn within_is_in_use<Label: Key + Copy + Owned>(
  steps: Steps,
  name: Text,
  definitions: [Definition<Label>],
  public: [Text],
) {
  require is_within(steps.count, name, definitions, public)
  claim is_in_use(name, definitions, public)
}

proof fn unreached_is_unused<Label: Key + Copy + Owned>(
  unread: [Text],
  steps: Int,
  name: Text,
  definitions: [Definition<Label>],
  public: [Text],
) {
  require every each in public { not unread.has(each) }
  require every each in definitions {
    every other in unread {
      if mentions(each.body, other) { unread.has(each.name) }
    }
  }

  decreases max(steps, 0)
  claim if is_within(steps, name, definitions, public) { not unread.has(name) }

  if steps > 0 {
    prove every each in definitions {
      if is_within(steps - 1, each.name, definitions, public) { not unread.has(each.name) }
    } by {
      unreached_is_unused(unread, steps - 1, each.name, definitions, public)
    }
  }
}

// A path of any length. A List has a limit, so what's true of a tree at every List says nothing of
// its arguments at the longest ones.
spec data Walk { path: List<Int> }

spec fn Graph.is_tree_of(
  self,
  node: Int,
  term: Term<Label>,
  definitions: [Definition<Label>],
) -> Bool {
  0 <= node < @nodes.size and every walk: Walk {
    @head_at(node, walk.path) == head_written_at(term, definitions, walk.path)
  }
}

spec fn Graph.has_tree_of(self, name: Text, definitions: [Definition<Label>]) -> Bool {
  any node in 0..@nodes.size { @is_tree_of(node, :name(name), definitions) }
}

proof fn tree_has_the_head<Label: Key + Copy + Owned>(
  graph: Graph<Label>,
  node: Int,
  term: Term<Label>,
  definitions: [Definition<Label>],
  walk: Walk,
) {
  require graph.is_tree_of(node, term, definitions)
  claim graph.head_at(node, walk.path) == head_written_at(term, definitions, walk.path)
}

proof fn argument_has_its_tree<Label: Key + Copy + Owned>(
  graph: Graph<Label>,
  node: Int,
  term: Term<Label>,
  definitions: [Definition<Label>],
  at: Int,
) {
  require graph.is_tree_of(node, term, definitions)
  claim if term is :node(_, arguments) and 0 <= at < arguments.size {
    at < graph.nodes[node].arguments.size
      and graph.is_tree_of(graph.nodes[node].arguments[at], arguments[at], definitions)
  }

  tree_has_the_head(graph, node, term, definitions, Walk { path: [] })
  if term is :node(_, arguments) and 0 <= at < arguments.size {
    prove every walk: Walk {
      graph.head_at(graph.nodes[node].arguments[at], walk.path)
        == head_written_at(arguments[at], definitions, walk.path)
    } by {
      tree_has_the_head(graph, node, term, definitions, Walk { path: [at] + walk.path })
      first_step(graph, node, [at] + walk.path)
    }
  }
}

proof fn body_has_its_tree<Label: Key + Copy + Owned>(
  graph: Graph<Label>,
  node: Int,
  definitions: [Definition<Label>],
  at: Int,
) {
  require 0 <= at < definitions.size, definitions.all_distinct(each => each.name)
  require graph.is_tree_of(node, :name(definitions[at].name), definitions)
  claim graph.is_tree_of(node, definitions[at].body, definitions)

  tree_has_the_head(graph, node, :name(definitions[at].name), definitions, Walk { path: [] })
  one_more_changes_nothing(definitions[at].body, definitions, definitions.size - 1)
}

proof fn mentioned_tree_is_in_graph<Label: Key + Copy + Owned>(
  graph: Graph<Label>,
  node: Int,
  term: Term<Label>,
  name: Text,
  definitions: [Definition<Label>],
) {
  require graph.is_tree_of(node, term, definitions)
  claim if mentions(term, name) { graph.has_tree_of(name, definitions) }

  if term is :node(_, arguments) {
    prove every at, argument in arguments {
      if mentions(argument, name) { graph.has_tree_of(name, definitions) }
    } by {
      argument_has_its_tree(graph, node, term, definitions, at)
      mentioned_tree_is_in_graph(
        graph,
        graph.nodes[node].arguments[at],
        argument,
        name,
        definitions,
      )
    }
  }
}

proof fn used_tree_is_in_graph<Label: Key + Copy + Owned>(
  graph: Graph<Label>,
  steps: Int,
  name: Text,
  definitions: [Definition<Label>],
  public: [Text],
) {
  require definitions.all_distinct(each => each.name), is_within(steps, name, definitions, public)
  require every each in public { graph.has_tree_of(each, definitions) }
  decreases max(steps, 0)
  claim graph.has_tree_of(name, definitions)

  if steps > 0
      and definitions.find_where(
        each => mentions(each.body, name) and is_within(steps - 1, each.name, definitions, public)
      ) is some(at) {
    user = definitions[at]
    used_tree_is_in_graph(graph, steps - 1, user.name, definitions, public)
    prove every node in 0..graph.nodes.size {
      if graph.is_tree_of(node, :name(user.name), definitions) {
        graph.has_tree_of(name, definitions)
      }
    } by {
      body_has_its_tree(graph, node, definitions, at)
      mentioned_tree_is_in_graph(graph, node, user.body, name, definitions)
    }
  }
}

// `found` says where each of the part's nodes is in the whole graph, and `trees` says the same of
// each used name.
proof fn used_trees_are_found<Label: Key + Copy + Owned>(
  whole: Graph<Label>,
  part: Graph<Label>,
  found: [Size],
  used: Set<Text>,
  public_count: Int,
  trees: [Tree<Label>],
  definitions: [Definition<Label>],
  public: [Text],
) {
  require definitions.all_distinct(each => each.name),
    part.maps_into(whole, found),
    trees.size == used.size
  require every at, name in used.keys() {
    is_in_use(name, definitions, public)
      and whole.is_tree_of(trees[at].root, :name(name), definitions)
  }

  require whole.has_no_equal_nodes()
  require are_first(public, public_count, used),
    every at in 0..public_count { found.has(trees[at].root) }

  claim every tree in trees { found.has(tree.root) }
  claim every at, tree in trees {
    every node, each in found {
      if each == tree.root { part.is_tree_of(node, :name(used.key_at(at)), definitions) }
    }
  }

  prove every node, each in found {
    every walk: Walk {
      part.head_at(node, walk.path) == whole.head_at(each, walk.path)
    }
  } by {
    mapping_keeps_heads(part, whole, found, node, walk.path)
  }

  prove every at, tree in trees {
    every node, each in found {
      if each == tree.root { part.is_tree_of(node, :name(used.key_at(at)), definitions) }
    }
  }

  prove every name in used {
    every steps: Steps {
      if is_within(steps.count, name, definitions, public) { part.has_tree_of(name, definitions) }
    }
  } by {
    used_tree_is_in_graph(part, steps.count, name, definitions, public)
  }

  prove every at, tree in trees {
    every node, each in found {
      if part.is_tree_of(node, :name(used.key_at(at)), definitions) { each == tree.root }
    }
  } by {
    term_has_one_node(whole, each, tree.root, :name(used.key_at(at)), definitions)
  }
}

proof fn term_has_one_node<Label: Key + Copy + Owned>(
  graph: Graph<Label>,
  a: Int,
  b: Int,
  term: Term<Label>,
  definitions: [Definition<Label>],
) {
  require graph.has_no_equal_nodes()
  require graph.is_tree_of(a, term, definitions), graph.is_tree_of(b, term, definitions)
  claim a == b

  prove every path: List<Size> { graph.head_at(a, path) == graph.head_at(b, path) } by {
    tree_has_the_head(graph, a, term, definitions, Walk { path })
    tree_has_the_head(graph, b, term, definitions, Walk { path })
  }
}
