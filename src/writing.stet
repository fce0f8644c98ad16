// Writes a graph's nodes as terms and definitions.
part of unfolding

fn Graph.write_out(self, names: [Text?], repeated: [Bool]) -> Folded<Label> {
  proved require @can_be_written_with(names) and @only_repeats(repeated, names)
  claim refers_to(result.root, 0, self, names)
    and define_names_from(0, result.definitions, self, names)
  claim are_in_node_order(result.definitions, 0, names)

  // A node with arguments and no name comes after its only user, so going backward writes it first.
  var bodies = List<Term<Label>?>.filled(@nodes.size, none), definitions = List<Definition<Label>>()
  for at, _ in reverse @nodes {
    invariant bodies.size == @nodes.size and define_names_from(at, definitions, self, names)
    invariant every node in at..@nodes.size {
      if node == 0 or has_user_before(at, node, @nodes) {
        is_ready(node, bodies, self, names, repeated)
      }
    }

    // A repeated wrapper has many users, and each writes its own.
    if repeated[at] { continue }

    proof inner_nodes_have_one_use(self, names, repeated, at)
    body = @write_node(at, names, repeated, edit bodies)
    if names[at] is some(name) {
      definitions.push(Definition { name, body })
    } else {
      bodies[at] = body
    }
  }

  definitions.reverse()
  Folded { root: @refer_to(0, names, repeated, edit bodies), definitions }
}

fn Graph.write_node(
  self,
  node: Size,
  names: [Text?],
  repeated: [Bool],
  edit bodies: List<Term<Label>?>,
) -> Term<Label> {
  proved require node < @nodes.size and names.size == @nodes.size and bodies.size == @nodes.size
  proved require @only_repeats(repeated, names)
  spec children = @nodes[node].arguments
  proved require every at, child in children {
    is_ready(child, bodies, self, names, repeated)
      and if is_inner(child, self, names) and not repeated[child] { not children[..at].has(child) }
  }

  claim result is :node(_, _) and spells(result, node, self, names)
  claim bodies.size == @nodes.size and every other in 0..bodies.size {
    children.has(other) and is_inner(other, self, names) and not repeated[other]
      or identical(bodies[other], (old bodies)[other])
  }

  var arguments = List<Term<Label>>()
  arguments.reserve(@nodes[node].arguments.size)
  for child in @nodes[node].arguments {
    arguments.push(@refer_to(child, names, repeated, edit bodies))
  }

  :node(@nodes[node].head.label, arguments)
}

fn Graph.refer_to(
  self,
  node: Size,
  names: [Text?],
  repeated: [Bool],
  edit bodies: List<Term<Label>?>,
) -> Term<Label> {
  proved require node < @nodes.size and names.size == @nodes.size and bodies.size == @nodes.size
  proved require @only_repeats(repeated, names) and is_ready(node, bodies, self, names, repeated)
  claim refers_to(result, node, self, names)
  claim identical(
    bodies,
    if is_inner(node, self, names) and not repeated[node] {
      (old bodies).with_item_at(node, none)
    } else {
      old bodies
    },
  )

  if names[node] is not none or @nodes[node].arguments.is_empty() { return @word_for(node, names) }
  if repeated[node] { return @write_wrappers(node, names, repeated) }
  bodies[node].take() else panic("a node with no name is written before its one use")
}

// Writes a repeated wrapper, and any that are inside it, down to a name or a constructor with no
// arguments.
fn Graph.write_wrappers(self, outermost: Size, names: [Text?], repeated: [Bool]) -> Term<Label> {
  proved require names.size == @nodes.size and @only_repeats(repeated, names)
  proved require outermost < @nodes.size and repeated[outermost]
  claim refers_to(result, outermost, self, names)

  var wrappers = List<Size>(), node = outermost
  while repeated[node] {
    // No wrapper comes up twice, so the loop ends.
    invariant node < @nodes.size and wrappers.all_distinct(each => each)
    invariant (wrappers.first() else node) == outermost
    invariant every at, wrapper in wrappers {
      @wraps(wrapper, wrappers.get(at + 1) else node) and repeated[wrapper]
    }

    decreases @nodes.size - wrappers.size

    proof pigeonhole_in_range(wrappers, each => each, 0, @nodes.size)

    // If one did, it would be on a cycle that has no name.
    prove if wrappers.has(node) { @is_trap_among(wrappers, repeated) }
    wrappers.push(node)
    node = @nodes[node].arguments[0]
  }

  var term = @word_for(node, names)
  for at, wrapper in reverse wrappers {
    invariant refers_to(term, wrappers.get(at) else node, self, names)

    term = :node(@nodes[wrapper].head.label, [term])
  }

  term
}

// Returns the node's name, or else its bare constructor.
fn Graph.word_for(self, node: Size, names: [Text?]) -> Term<Label> {
  proved require node < @nodes.size and names.size == @nodes.size
  proved require not is_inner(node, self, names)
  claim refers_to(result, node, self, names)

  if names[node] is some(name) { :name(name) } else { :node(@nodes[node].head.label, []) }
}
