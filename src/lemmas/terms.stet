// Facts about terms and the nodes that they unfold to, which several proofs share.
part of unfolding

// How many names and constructors a term is written with.
spec fn term_count<Label: Key + Copy + Owned>(term: Term<Label>) -> Int {
  claim result > 0

  if term is :node(_, arguments) { 1 + arguments.sum(each => term_count(each)) } else { 1 }
}

// A path of any length. A List has a limit, so what's true of a tree at every List says nothing of
// its arguments at the longest ones.
spec data Walk { path: List<Int> }

// The node unfolds to the same tree as the term.
spec fn Graph.is_tree_of(
  self,
  node: Int,
  term: Term<Label>,
  definitions: [Definition<Label>],
) -> Bool {
  0 <= node < @nodes.size and every walk: Walk {
    @head_at(node, walk.path) == head_written_at(term, definitions, walk.path)
  }
}

proof fn tree_has_the_head<Label: Key + Copy + Owned>(
  graph: Graph<Label>,
  node: Int,
  term: Term<Label>,
  definitions: [Definition<Label>],
  walk: Walk,
) {
  require graph.is_tree_of(node, term, definitions)
  claim graph.head_at(node, walk.path) == head_written_at(term, definitions, walk.path)
}

proof fn argument_has_its_tree<Label: Key + Copy + Owned>(
  graph: Graph<Label>,
  node: Int,
  term: Term<Label>,
  definitions: [Definition<Label>],
  at: Int,
) {
  require graph.is_tree_of(node, term, definitions)
  claim if term is :node(_, arguments) and 0 <= at < arguments.size {
    at < graph.nodes[node].arguments.size
      and graph.is_tree_of(graph.nodes[node].arguments[at], arguments[at], definitions)
  }

  if term is :node(_, arguments) and 0 <= at < arguments.size {
    prove every walk: Walk {
      graph.head_at(graph.nodes[node].arguments[at], walk.path)
        == head_written_at(arguments[at], definitions, walk.path)
    } by {
      first_step(graph, node, [at] + walk.path)
    }
  }
}

proof fn body_has_its_tree<Label: Key + Copy + Owned>(
  graph: Graph<Label>,
  node: Int,
  definitions: [Definition<Label>],
  at: Int,
) {
  require 0 <= at < definitions.size, definitions.all_distinct(each => each.name)
  require graph.is_tree_of(node, :name(definitions[at].name), definitions)
  claim graph.is_tree_of(node, definitions[at].body, definitions)

  one_more_changes_nothing(definitions[at].body, definitions, definitions.size - 1)
}

proof fn mapping_keeps_trees<Label: Key + Copy + Owned>(
  from: Graph<Label>,
  to: Graph<Label>,
  numbers: [Size],
  node: Int,
  term: Term<Label>,
  definitions: [Definition<Label>],
) {
  require from.maps_into(to, numbers), 0 <= node < from.nodes.size
  claim from.is_tree_of(node, term, definitions) == to.is_tree_of(numbers[node], term, definitions)

  prove every walk: Walk {
    from.head_at(node, walk.path) == to.head_at(numbers[node], walk.path)
  } by {
    mapping_keeps_heads(from, to, numbers, node, walk.path)
  }
}

proof fn term_has_one_node<Label: Key + Copy + Owned>(
  graph: Graph<Label>,
  a: Int,
  b: Int,
  term: Term<Label>,
  definitions: [Definition<Label>],
) {
  require graph.has_no_equal_nodes()
  require graph.is_tree_of(a, term, definitions), graph.is_tree_of(b, term, definitions)
  claim a == b
}
