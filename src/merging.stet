// Finds the smallest graph that unfolds to a tree. Its root is node 0.
part of unfolding

// Returns the tree's own nodes, in breadth-first order from its root.
fn Tree.reachable_graph(self) -> Graph<Label> {
  claim result.is_top_down()
  claim every path: List<Size> { result.head_at(0, path) == @head_at(path) }

  var found = Set.of([@root]), nodes = List<Node<Label>>()
  while nodes.size < found.size {
    invariant nodes.size <= found.size and found.size > 0 and found.key_at(0) == @root
    invariant every node in found { node < @graph.nodes.size }
    invariant every at, node in nodes {
      maps_to(node, @graph.nodes[found.key_at(at)], found.keys())
    }

    // Each node was found as an argument of an earlier one.
    invariant every target in 1..found.size {
      has_user_before(min(target, nodes.size), target, nodes)
    }

    decreases @graph.nodes.size - nodes.size

    proof pigeonhole_in_range(found.keys(), node => node, 0, @graph.nodes.size)
    Node { head, arguments } = @graph.nodes[found.key_at(nodes.size)]
    nodes.push(Node { head, arguments: number(edit found, arguments) })
  }

  graph = Graph { nodes }
  prove every path: List<Size> { graph.head_at(0, path) == @head_at(path) } by {
    mapping_keeps_heads(graph, @graph, found.keys(), 0, path)
  }

  graph
}

// Keeps the first of each group of equal nodes, which leaves them in breadth-first order.
fn Graph.merged(self) -> Graph<Label> {
  proved require @is_top_down()
  claim result.is_top_down() and result.has_no_equal_nodes()
  claim every path: List<Size> { result.head_at(0, path) == @head_at(0, path) }

  places = @number_trees()
  var nodes = List<Node<Label>>()
  for at, Node { head, arguments } in @nodes {
    invariant every earlier in 0..at {
      places[earlier] < nodes.size and maps_to(@nodes[earlier], nodes[places[earlier]], places)
    }

    invariant every place in 0..nodes.size { places[..at].has(place) }

    prove places[at] <= nodes.size
    if places[at] == nodes.size {
      prove at == 0 or has_user_before(nodes.size, nodes.size, nodes)
      nodes.push(Node { head, arguments: arguments.map(each => places[each]) })
    }
  }

  merged = Graph { nodes }
  proof merging_keeps_trees_apart(self, merged, places)
  prove every path: List<Size> { merged.head_at(0, path) == @head_at(0, path) } by {
    mapping_keeps_heads(self, merged, places, 0, path)
  }

  merged
}

// Gives each node a number, which it shares with those that unfold to the same tree.
fn Graph.number_trees(self) -> List<Size> {
  claim result.size == @nodes.size and count_up(result, 0)
  claim @only_joins_equal_nodes(result) and @joins_all_equal_nodes(result)

  var heads = Set<Head<Label>>(), blocks = Set<Size>()
  kinds = number(edit heads, @nodes.map(node => node.head))
  arguments = @nodes.map(node => node.arguments)
  numbers = number(edit blocks, partition.equal_blocks(kinds, arguments))
  prove every a in 0..@nodes.size {
    every b in 0..@nodes.size {
      if @agree_to_depth(a, b, @nodes.size) {
        partition.are_alike(a, b, kinds, arguments, @nodes.size)
      }
    }
  } by {
    agreeing_nodes_are_alike(self, a, b, kinds, arguments, @nodes.size)
  }

  numbers
}

// Numbers values from 0, in the order that they're first seen.
fn number<T: Key + Copy + Owned>(edit seen: Set<T>, values: [T]) -> List<Size> {
  claim (old seen).keys().is_prefix_of(seen.keys())
  claim result.size == values.size and count_up(result, old seen.size)
  claim every at, each in result { each < seen.size and seen.key_at(each) == values[at] }
  claim every each in old seen.size..seen.size { result.has(each) }

  var numbers = List<Size>()
  numbers.reserve(values.size)
  for value in values {
    invariant every each in old seen.size..seen.size { numbers.has(each) }

    if seen.position(value) is some(position) {
      numbers.push(position)
    } else {
      numbers.push(seen.size)
      seen.add(value)
    }
  }

  numbers
}
