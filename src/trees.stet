// An infinite tree is kept as a node in a finite graph, whose cycles are the recursion.
part of unfolding

// The top of a tree: its constructor, and how many arguments that has.
pub data Head<Label: Key + Copy + Owned> { label: Label, arity: Size }

// Each argument is the position of a node in the same graph.
type Node<Label: Key + Copy + Owned> { head: Head<Label>, arguments: List<Size> }

type Graph<Label: Key + Copy + Owned> { nodes: List<Node<Label>> }

// A tree that may be infinite, and has no names left in it. Copies and subtrees share their memory.
pub type Tree<Label: Key + Copy + Owned> { graph: Frozen<Graph<Label>>, root: Size }

pub fn Tree.head(self) -> read Head<Label> { @graph.nodes[@root].head }

// Returns the subtree that a path of argument positions leads to, or none if one of those arguments
// isn't there.
pub fn Tree.at(self, path: [Size]) -> Tree<Label>? {
  var node = @root
  for position in path { node = try @graph.nodes[node].arguments.get(position) }
  Tree { graph: @graph, root: node }
}
