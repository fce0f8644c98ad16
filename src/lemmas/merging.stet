// Why merging keeps the tree, and leaves no two nodes equal.
part of unfolding

// The roots come first, and each other node is an argument of an earlier one.
spec fn Graph.is_top_down(self, root_count: Int) -> Bool {
  0 < root_count <= @nodes.size
    and every target in root_count..@nodes.size { has_user_before(target, target, @nodes) }
}

spec fn has_user_before<Label: Key + Copy + Owned>(
  end: Int,
  target: Int,
  nodes: [Node<Label>],
) -> Bool {
  any user, node in nodes {
    user < end and any argument in node.arguments { argument == target }
  }
}

spec fn Graph.has_no_equal_nodes(self) -> Bool {
  every a in 0..@nodes.size {
    every b in 0..@nodes.size {
      if @agree(a, b) { a == b }
    }
  }
}

spec fn Graph.agree(self, a: Int, b: Int) -> Bool {
  every path: List<Size> { @head_at(a, path) == @head_at(b, path) }
}

spec fn Graph.agree_to_depth(self, a: Int, b: Int, depth: Int) -> Bool {
  every path: List<Size> {
    if path.size <= depth { @head_at(a, path) == @head_at(b, path) }
  }
}

// No number comes before all the smaller ones have, apart from those below `first`.
spec fn skip_no_number(numbers: [Size], first: Int) -> Bool {
  every at, each in numbers {
    every smaller in first..each {
      any earlier in 0..at { numbers[earlier] == smaller }
    }
  }
}

// Apart from the roots, no node is used before the earlier ones have been.
spec fn are_in_order_of_use<Label: Key + Copy + Owned>(
  nodes: [Node<Label>],
  root_count: Int,
) -> Bool {
  every user, node in nodes {
    every at, argument in node.arguments {
      every smaller in root_count..argument {
        has_user_before(user, smaller, nodes)
          or any earlier in 0..at { node.arguments[earlier] == smaller }
      }
    }
  }
}

// The second node is the first with its arguments renumbered.
spec fn maps_to<Label: Key + Copy + Owned>(
  from: Node<Label>,
  to: Node<Label>,
  numbers: [Size],
) -> Bool {
  from.head == to.head and every at, argument in from.arguments {
    argument < numbers.size and numbers[argument] == to.arguments[at]
  }
}

spec fn Graph.maps_into(self, other: Graph<Label>, numbers: [Size]) -> Bool {
  numbers.size == @nodes.size and every at, node in @nodes {
    numbers[at] < other.nodes.size and maps_to(node, other.nodes[numbers[at]], numbers)
  }
}

proof fn mapping_keeps_heads<Label: Key + Copy + Owned>(
  from: Graph<Label>,
  to: Graph<Label>,
  numbers: [Size],
  start: Int,
  path: [Int],
) {
  require from.maps_into(to, numbers), 0 <= start < from.nodes.size
  decreases path.size
  claim from.head_at(start, path) == to.head_at(numbers[start], path)

  if path.size > 0 {
    first_step(from, start, path)
    if from.nodes[start].arguments.get(path[0]) is some(next) {
      mapping_keeps_heads(from, to, numbers, next, path[1..])
    }
  }
}

spec fn Graph.only_joins_equal_nodes(self, numbers: [Size]) -> Bool {
  require numbers.size == @nodes.size

  every a, left in @nodes {
    every b, right in @nodes {
      if numbers[a] == numbers[b] {
        left.head == right.head and every at, argument in left.arguments {
          numbers[argument] == numbers[right.arguments[at]]
        }
      }
    }
  }
}

spec fn Graph.joins_all_equal_nodes(self, numbers: [Size]) -> Bool {
  every a in 0..numbers.size {
    every b in 0..numbers.size {
      if @agree(a, b) { numbers[a] == numbers[b] }
    }
  }
}

// This is the graph as the partition sees it.
spec fn Graph.is_described_by(self, kinds: [Size], arguments: [List<Size>]) -> Bool {
  kinds.size == @nodes.size and arguments.size == @nodes.size and every a, left in @nodes {
    arguments[a] == left.arguments
      and every b, right in @nodes { (kinds[a] == kinds[b]) == (left.head == right.head) }
  }
}

proof fn agreeing_nodes_are_alike<Label: Key + Copy + Owned>(
  graph: Graph<Label>,
  a: Int,
  b: Int,
  kinds: [Size],
  arguments: [List<Size>],
  depth: Int,
) {
  require graph.is_described_by(kinds, arguments), 0 <= a < kinds.size, 0 <= b < kinds.size
  require 0 <= depth <= Size.max_items(), graph.agree_to_depth(a, b, depth)
  decreases depth
  claim partition.are_alike(a, b, kinds, arguments, depth)

  prove graph.head_at(a, List<Size>()) == graph.head_at(b, List<Size>())

  if depth > 0 {
    prove every at, argument in arguments[a] {
      partition.are_alike(argument, arguments[b][at], kinds, arguments, depth - 1)
    } by {
      arguments_agree(graph, a, b, at, depth)
      agreeing_nodes_are_alike(graph, argument, arguments[b][at], kinds, arguments, depth - 1)
    }
  }
}

proof fn arguments_agree<Label: Key + Copy + Owned>(
  graph: Graph<Label>,
  a: Int,
  b: Int,
  at: Size,
  depth: Int,
) {
  require 0 <= a < graph.nodes.size,
    0 <= b < graph.nodes.size,
    depth <= Size.max_items(),
    graph.agree_to_depth(a, b, depth)
  require at < graph.nodes[a].arguments.size, at < graph.nodes[b].arguments.size

  spec left = graph.nodes[a].arguments[at]
  spec right = graph.nodes[b].arguments[at]
  claim graph.agree_to_depth(left, right, depth - 1)

  prove every path: List<Size> {
    if path.size < depth { graph.head_at(left, path) == graph.head_at(right, path) }
  } by {
    first_step(graph, a, [at] + path)
  }
}

proof fn merging_keeps_trees_apart<Label: Key + Copy + Owned>(
  from: Graph<Label>,
  to: Graph<Label>,
  numbers: [Size],
) {
  require from.maps_into(to, numbers), from.joins_all_equal_nodes(numbers)
  require every node in 0..to.nodes.size { numbers.has(node) }
  claim to.has_no_equal_nodes()

  prove every node in 0..numbers.size {
    every path: List<Size> { from.head_at(node, path) == to.head_at(numbers[node], path) }
  } by {
    mapping_keeps_heads(from, to, numbers, node, path)
  }
}

proof fn part_keeps_trees_apart<Label: Key + Copy + Owned>(
  part: Graph<Label>,
  whole: Graph<Label>,
  numbers: [Size],
) {
  require part.maps_into(whole, numbers), numbers.all_distinct(each => each)
  require whole.has_no_equal_nodes()
  claim part.has_no_equal_nodes()

  prove every node in 0..numbers.size {
    every path: List<Size> {
      part.head_at(node, path) == whole.head_at(numbers[node], path)
    }
  } by {
    mapping_keeps_heads(part, whole, numbers, node, path)
  }
}
