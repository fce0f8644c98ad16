// Folds a tree back into definitions.
part of unfolding

// A term, and the definitions that it needs.
pub data Folded<Label: Key + Copy + Owned> {
  root: Term<Label>,
  definitions: List<Definition<Label>>,
}

// Returns the smallest way to write the tree, in which each different subtree is written once. A
// subtree has a name only if it has arguments and is used in more than one place, counting the top
// of the tree as one. The names are the prefix and 1, 2, 3 and so on, nearest to the top first, so
// equal trees fold to exactly the same result.
pub fn Tree.fold(self, prefix: Str = "T") -> Folded<Label> {
  claim same_tree(unfold(result.root, result.definitions), self)

  nodes = @reachable_graph().merged().nodes
  folded = write_out(nodes, choose_names(nodes, prefix))

  // A wrong result would silently change the caller's types, and checking it is nearly linear.
  unfolded = unfold(folded.root, folded.definitions) catch _ { panic("a fold's names are defined") }
  if not unfolded.equals(self) { panic("a fold unfolds to the same tree") }
  folded
}

// Every cycle gets a name, since the node where it's entered is used from outside it and inside it.
fn choose_names<Label: Key + Copy + Owned>(nodes: [Node<Label>], prefix: Str) -> List<Text?> {
  var uses = List.filled(nodes.size, 0), count = 0
  uses[0] = 1
  for node in nodes {
    for argument in node.arguments { uses[argument] += 1 }
  }

  List.filled_by(nodes.size, at => {
    if uses[at] == 1 or nodes[at].arguments.is_empty() { return none }
    count += 1
    "{prefix}{count}"
  })
}

fn write_out<Label: Key + Copy + Owned>(nodes: [Node<Label>], names: [Text?]) -> Folded<Label> {
  // A node with arguments and no name comes after its only user, so going backward writes it first.
  var bodies = List<Term<Label>?>.filled(nodes.size, none), definitions = List<Definition<Label>>()
  for at, node in reverse nodes {
    arguments = node.arguments.map(each => refer_to(each, nodes, names, edit bodies))
    body = Term<Label>.node(node.head.label, arguments)
    if names[at] is some(name) {
      definitions.push(Definition { name, body })
    } else {
      bodies[at] = body
    }
  }

  definitions.reverse()
  Folded { root: refer_to(0, nodes, names, edit bodies), definitions }
}

fn refer_to<Label: Key + Copy + Owned>(
  node: Size,
  nodes: [Node<Label>],
  names: [Text?],
  edit bodies: List<Term<Label>?>,
) -> Term<Label> {
  if names[node] is some(name) { return :name(name) }
  if nodes[node].arguments.is_empty() { return :node(nodes[node].head.label, []) }
  bodies[node].take() else panic("a node with no name is written before its one use")
}
