// Merges the nodes that unfold to the same tree, and finds those that some trees use.
part of unfolding

// Returns the tree's own nodes, in breadth-first order from its root.
fn Tree.reachable_graph(self) -> Graph<Label> {
  claim result.is_top_down(1) and result.has_no_equal_nodes()
  claim every path: List<Size> { result.head_at(0, path) == @head_at(path) }

  var found = Set.of([@root])
  graph = @graph.reachable_from(edit found)
  prove every path: List<Size> { graph.head_at(0, path) == @head_at(path) } by {
    mapping_keeps_heads(graph, @graph, found.keys(), 0, path)
  }

  graph
}

// Adds the nodes that those in `found` lead to, in breadth-first order. Returns a graph of just
// those nodes, each at its position in `found`.
fn Graph.reachable_from(self, edit found: Set<Size>) -> Graph<Label> {
  proved require @has_no_equal_nodes()
  proved require not found.is_empty() and every node in found { node < @nodes.size }
  claim (old found).keys().is_prefix_of(found.keys()) and result.maps_into(self, found.keys())
  claim result.is_top_down(old found.size) and result.has_no_equal_nodes()
  claim are_in_order_of_use(result.nodes, old found.size)

  var nodes = List<Node<Label>>()
  while nodes.size < found.size {
    invariant nodes.size <= found.size and (old found).keys().is_prefix_of(found.keys())
    invariant every node in found { node < @nodes.size }
    invariant every at, node in nodes { maps_to(node, @nodes[found.key_at(at)], found.keys()) }

    // Each node was found as an argument of an earlier one.
    invariant every target in old found.size..found.size {
      has_user_before(min(target, nodes.size), target, nodes)
    }

    // This is what gives equal trees the same graph.
    invariant are_in_order_of_use(nodes, old found.size)
    decreases @nodes.size - nodes.size

    proof pigeonhole_in_range(found.keys(), node => node, 0, @nodes.size)
    Node { head, arguments } = @nodes[found.key_at(nodes.size)]
    nodes.push(Node { head, arguments: number(edit found, arguments) })
  }

  graph = Graph { nodes }
  proof part_keeps_trees_apart(graph, self, found.keys())
  graph
}

// Returns the tree that each of these nodes unfolds to. They share one merged graph.
fn Graph.trees_at(self, roots: [Size]) -> List<Tree<Label>> {
  proved require every root in roots { root < @nodes.size }
  claim result.size == roots.size and every at, tree in result {
    every path: List<Size> { tree.head_at(path) == @head_at(roots[at], path) }
  }

  claim every at, tree in result {
    tree.root < result[0].graph.nodes.size and every walk: Walk {
      result[0].graph.head_at(tree.root, walk.path) == @head_at(roots[at], walk.path)
    }
  }

  places = @number_trees()
  graph = Frozen.of(@merged(places))
  proof merging_keeps_trees_apart(self, graph, places)
  prove every root in roots {
    every path: List<Size> { graph.head_at(places[root], path) == @head_at(root, path) }
  } by {
    mapping_keeps_heads(self, graph, places, root, path)
  }

  roots.map(root => Tree { graph, root: places[root] })
}

// Moves each node to its new place, and keeps the first of those that share one.
fn Graph.merged(self, places: [Size]) -> Graph<Label> {
  proved require places.size == @nodes.size and skip_no_number(places, 0)
  proved require @only_joins_equal_nodes(places)
  claim @maps_into(result, places) and every place in 0..result.nodes.size { places.has(place) }

  var nodes = List<Node<Label>>()
  for at, Node { head, arguments } in @nodes {
    invariant every earlier in 0..at {
      places[earlier] < nodes.size and maps_to(@nodes[earlier], nodes[places[earlier]], places)
    }

    invariant every place in 0..nodes.size { places[..at].has(place) }

    prove places[at] <= nodes.size
    if places[at] == nodes.size {
      nodes.push(Node { head, arguments: arguments.map(each => places[each]) })
    }
  }

  Graph { nodes }
}

// Gives each node a number, which it shares with those that unfold to the same tree.
fn Graph.number_trees(self) -> List<Size> {
  claim result.size == @nodes.size and skip_no_number(result, 0)
  claim @only_joins_equal_nodes(result) and @joins_all_equal_nodes(result)

  var heads = Set<read Head<Label>>(), blocks = Set<Size>()
  kinds = number(edit heads, @nodes.map(node => node.head))
  arguments = @nodes.map(node => node.arguments)
  numbers = number(edit blocks, partition.equal_blocks(kinds, arguments))
  prove every a in 0..@nodes.size {
    every b in 0..@nodes.size {
      if @agree_to_depth(a, b, @nodes.size) {
        partition.are_alike(a, b, kinds, arguments, @nodes.size)
      }
    }
  } by {
    agreeing_nodes_are_alike(self, a, b, kinds, arguments, @nodes.size)
  }

  numbers
}

// Numbers values from 0, in the order that they're first seen.
fn number<T: Key + Copy>(edit seen: Set<T>, values: [T]) -> List<Size> {
  from values
  claim (old seen).keys().is_prefix_of(seen.keys())
  claim result.size == values.size and skip_no_number(result, old seen.size)
  claim every at, each in result { each < seen.size and seen.key_at(each) == values[at] }
  claim every each in old seen.size..seen.size { result.has(each) }

  var numbers = List<Size>()
  numbers.reserve(values.size)
  for value in values {
    invariant every each in old seen.size..seen.size { numbers.has(each) }

    if seen.position(value) is some(position) {
      numbers.push(position)
    } else {
      numbers.push(seen.size)
      seen.add(value)
    }
  }

  numbers
}
