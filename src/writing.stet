// Writes a graph's nodes as terms and definitions.
part of unfolding

fn Graph.write_out(self, forms: [Form]) -> Folded<Label> {
  proved require @can_be_written_with(forms)
  claim refers_to(result.root, 0, self, forms)
    and define_names_from(0, result.definitions, self, forms)
  claim are_in_node_order(result.definitions, 0, forms)

  // A node that's written once comes after its only user, so going backward writes it first.
  var bodies = List<Term<Label>?>.filled(@nodes.size, none), definitions = List<Definition<Label>>()
  for at, _ in reverse @nodes {
    invariant bodies.size == @nodes.size and define_names_from(at, definitions, self, forms)
    invariant every node in at..@nodes.size {
      if node == 0 or has_user_before(at, node, @nodes) { is_ready(node, bodies, self, forms) }
    }

    // A repeated wrapper has many users, and each writes its own.
    if forms[at] is :repeated { continue }

    proof written_once_has_one_use(self, forms, at)
    body = @write_node(at, forms, edit bodies)
    if forms[at] is :named(name) {
      definitions.push(Definition { name, body })
    } else {
      bodies[at] = body
    }
  }

  definitions.reverse()
  Folded { root: @refer_to(0, forms, edit bodies), definitions }
}

fn Graph.write_node(
  self,
  node: Size,
  forms: [Form],
  edit bodies: List<Term<Label>?>,
) -> Term<Label> {
  proved require node < @nodes.size and bodies.size == @nodes.size
  proved require @can_be_written_with(forms)
  spec children = @nodes[node].arguments
  proved require every at, child in children {
    is_ready(child, bodies, self, forms)
      and if forms[child] is :once { not children[..at].has(child) }
  }

  claim result is :node(_, _) and spells(result, node, self, forms)
  claim bodies.size == @nodes.size and every other in 0..bodies.size {
    children.has(other) and forms[other] is :once or identical(bodies[other], (old bodies)[other])
  }

  var arguments = List<Term<Label>>()
  arguments.reserve(@nodes[node].arguments.size)
  for child in @nodes[node].arguments { arguments.push(@refer_to(child, forms, edit bodies)) }

  :node(@nodes[node].head.label, arguments)
}

fn Graph.refer_to(self, node: Size, forms: [Form], edit bodies: List<Term<Label>?>) -> Term<Label> {
  proved require node < @nodes.size and bodies.size == @nodes.size
  proved require @can_be_written_with(forms) and is_ready(node, bodies, self, forms)
  claim refers_to(result, node, self, forms)
  claim identical(
    bodies,
    if forms[node] is :once { (old bodies).with_item_at(node, none) } else { old bodies },
  )

  match forms[node] {
    :bare | :named(_) => @word_for(node, forms)
    :once => bodies[node].take() else panic("a node with no name is written before its one use")
    :repeated => @write_wrappers(node, forms)
  }
}

// Writes a repeated wrapper, and any that are inside it, down to a name or a constructor with no
// arguments.
fn Graph.write_wrappers(self, outermost: Size, forms: [Form]) -> Term<Label> {
  proved require @can_be_written_with(forms)
  proved require outermost < @nodes.size and forms[outermost] is :repeated
  claim refers_to(result, outermost, self, forms)

  var wrappers = List<Size>(), node = outermost
  while forms[node] is :repeated {
    // No wrapper comes up twice, so the loop ends.
    invariant node < @nodes.size and wrappers.all_distinct(each => each)
    invariant (wrappers.first() else node) == outermost
    invariant every at, wrapper in wrappers {
      @wraps(wrapper, wrappers.get(at + 1) else node) and forms[wrapper] is :repeated
    }

    decreases @nodes.size - wrappers.size

    proof pigeonhole_in_range(wrappers, each => each, 0, @nodes.size)
    proof repeated_wrappers_never_return(self, forms, wrappers, node)
    wrappers.push(node)
    node = @nodes[node].arguments[0]
  }

  var term = @word_for(node, forms)
  for at, wrapper in reverse wrappers {
    invariant refers_to(term, wrappers.get(at) else node, self, forms)

    term = :node(@nodes[wrapper].head.label, [term])
  }

  term
}

// Returns the node's name, or else its bare constructor.
fn Graph.word_for(self, node: Size, forms: [Form]) -> Term<Label> {
  proved require node < @nodes.size and forms.size == @nodes.size
  proved require forms[node] is :named(_) or @nodes[node].arguments.size == 0
  claim refers_to(result, node, self, forms)

  if forms[node] is :named(name) { :name(name) } else { :node(@nodes[node].head.label, []) }
}
