// An infinite tree is kept as a node in a finite graph, whose cycles are the recursion.
part of unfolding

// The top of a tree: its constructor, and how many arguments that has.
pub data Head<Label: Key + Copy + Owned> { label: Label, arity: Size }

// Each argument is the position of a node in the same graph.
type Node<Label: Key + Copy + Owned> { head: Head<Label>, arguments: List<Size> }
  where arguments.size == head.arity

type Graph<Label: Key + Copy + Owned> { nodes: List<Node<Label>> }
  claim every node in @nodes {
    every argument in node.arguments { argument < @nodes.size }
  }

// A tree that may be infinite, and has no names left in it. Copies and subtrees share their memory.
pub type Tree<Label: Key + Copy + Owned> { graph: Frozen<Graph<Label>>, root: Size }
  claim @root < @graph.nodes.size

  // Each different subtree is kept once, so unrolling can't give any call more nodes to work on.
  claim @graph.has_no_equal_nodes()

pub fn Tree.head(self) -> read Head<Label> {
  claim @head_at([]) == result
  claim never panics
  claim terminates

  @graph.nodes[@root].head
}

// Returns the subtree that a path of argument positions leads to, or none if one of those arguments
// isn't there.
pub fn Tree.at(self, path: [Size]) -> Tree<Label>? {
  claim (result is none) == (@head_at(path) is none)
  claim if result is some(subtree) {
    every rest: List<Size> { subtree.head_at(rest) == @head_at(path + rest) }
  }

  claim never panics
  claim terminates

  var node = @root
  for done, position in path {
    proof walks_join(@graph, @root, path[..done + 1], path[done + 1..])
    node = try @graph.nodes[node].arguments.get(position)
  }

  Tree { graph: @graph, root: node }
}

// What a tree means: the head that it has at each path. The claims about comparisons use only this.
pub spec fn Tree.head_at(self, path: [Int]) -> Head<Label>? { @graph.head_at(@root, path) }

spec fn Graph.head_at(self, start: Int, path: [Int]) -> Head<Label>? {
  @nodes[try @node_at(start, path)].head
}

spec fn Graph.node_at(self, start: Int, path: [Int]) -> Int? {
  claim if result is some(node) { 0 <= node < @nodes.size }

  if path.size == 0 {
    return if 0 <= start < @nodes.size { start } else { none }
  }

  parent = try @node_at(start, path[..path.size - 1])
  try @nodes[parent].arguments.get(path[path.size - 1])
}
