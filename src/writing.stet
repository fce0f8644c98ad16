// Writes a graph's nodes as terms and definitions.
part of unfolding

fn Layout.write_out(self) -> Folded<Label> {
  claim refers_to(result.root, 0, @graph, @forms)
    and define_names_from(0, result.definitions, @graph, @forms)
  claim are_in_node_order(result.definitions, 0, @forms)

  // A node that's written once comes after its only user, so going backward writes it first.
  var bodies = List<Term<Label>?>.filled(@graph.nodes.size, none)
  var definitions = List<Definition<Label>>()
  for at, _ in reverse @graph.nodes {
    invariant bodies.size == @graph.nodes.size
      and define_names_from(at, definitions, @graph, @forms)
    invariant every node in at..@graph.nodes.size {
      if node == 0 or has_user_before(at, node, @graph.nodes) {
        is_ready(node, bodies, @graph, @forms)
      }
    }

    // A repeated wrapper has many users, and each writes its own.
    if @forms[at] is :repeated { continue }

    proof written_once_has_one_use(@graph, @forms, at)
    body = @write_node(at, edit bodies)
    if @forms[at] is :named(name) {
      definitions.push(Definition { name, body })
    } else {
      bodies[at] = body
    }
  }

  definitions.reverse()
  Folded { root: @refer_to(0, edit bodies), definitions }
}

fn Layout.write_node(self, node: Size, edit bodies: List<Term<Label>?>) -> Term<Label> {
  proved require node < @graph.nodes.size and bodies.size == @graph.nodes.size
  spec children = @graph.nodes[node].arguments
  proved require every at, child in children {
    is_ready(child, bodies, @graph, @forms)
      and if @forms[child] is :once { not children[..at].has(child) }
  }

  claim result is :node(_, _) and spells(result, node, @graph, @forms)
  claim bodies.size == @graph.nodes.size and every other in 0..bodies.size {
    children.has(other) and @forms[other] is :once or identical(bodies[other], (old bodies)[other])
  }

  var arguments = List<Term<Label>>()
  arguments.reserve(@graph.nodes[node].arguments.size)
  for child in @graph.nodes[node].arguments { arguments.push(@refer_to(child, edit bodies)) }

  :node(@graph.nodes[node].head.label, arguments)
}

fn Layout.refer_to(self, node: Size, edit bodies: List<Term<Label>?>) -> Term<Label> {
  proved require node < @graph.nodes.size and bodies.size == @graph.nodes.size
  proved require is_ready(node, bodies, @graph, @forms)
  claim refers_to(result, node, @graph, @forms)
  claim identical(
    bodies,
    if @forms[node] is :once { (old bodies).with_item_at(node, none) } else { old bodies },
  )

  match @forms[node] {
    :bare | :named(_) => @word_for(node)
    :once => bodies[node].take() else panic("a node with no name is written before its one use")
    :repeated => @write_wrappers(node)
  }
}

// Writes a repeated wrapper, and any that are inside it, down to a name or a constructor with no
// arguments.
fn Layout.write_wrappers(self, outermost: Size) -> Term<Label> {
  proved require outermost < @graph.nodes.size and @forms[outermost] is :repeated
  claim refers_to(result, outermost, @graph, @forms)

  var wrappers = List<Size>(), node = outermost
  while @forms[node] is :repeated {
    // No wrapper comes up twice, so the loop ends.
    invariant node < @graph.nodes.size and wrappers.all_distinct(each => each)
    invariant (wrappers.first() else node) == outermost

    // Each wrapper so far is around the next, and the last is around `node`.
    invariant every at, wrapper in wrappers {
      @graph.wraps(wrapper, wrappers.get(at + 1) else node) and @forms[wrapper] is :repeated
    }

    decreases @graph.nodes.size - wrappers.size

    proof pigeonhole_in_range(wrappers, each => each, 0, @graph.nodes.size)

    // If one did, it would be on a cycle that has no name.
    prove every in_place: Map<Size, Size> {
      if @graph.are_repeated_among(@forms, in_place) and wrappers.has(node) {
        cycles.is_trap(wrappers, in_place)
      }
    }

    wrappers.push(node)
    node = @graph.nodes[node].arguments[0]
  }

  var term = @word_for(node)
  for at, wrapper in reverse wrappers {
    invariant refers_to(term, wrappers.get(at) else node, @graph, @forms)

    term = :node(@graph.nodes[wrapper].head.label, [term])
  }

  term
}

// Returns the node's name, or else its bare constructor.
fn Layout.word_for(self, node: Size) -> Term<Label> {
  proved require node < @graph.nodes.size
  proved require @forms[node] is :bare | :named(_)
  claim refers_to(result, node, @graph, @forms)

  if @forms[node] is :named(name) { :name(name) } else { :node(@graph.nodes[node].head.label, []) }
}
