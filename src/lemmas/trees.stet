part of unfolding

proof fn walks_join<Label: Key + Copy + Owned>(
  graph: Graph<Label>,
  start: Int,
  first: [Int],
  rest: [Int],
) {
  claim graph.node_at(start, first + rest)
    == if graph.node_at(start, first) is some(middle) { graph.node_at(middle, rest) } else { none }

  if rest.size > 0 { walks_join(graph, start, first, rest[..rest.size - 1]) }
}

// `node_at` takes a path apart from its end, and this takes it apart from its start.
proof fn first_step<Label: Key + Copy + Owned>(graph: Graph<Label>, start: Int, path: [Int]) {
  require 0 <= start < graph.nodes.size, path.size > 0
  claim graph.head_at(start, path)
    == if graph.nodes[start].arguments.get(path[0]) is some(next) {
      graph.head_at(next, path[1..])
    } else {
      none
    }

  walks_join(graph, start, path[..1], path[1..])
}
