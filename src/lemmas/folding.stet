// Why the terms that a fold writes are accepted, and unfold to the graph that they were written
// from.
part of unfolding

// A node that's written once isn't shared, so this is its first use. And its first use is by an
// earlier node.
proof fn written_once_has_one_use<Label: Key + Copy + Owned>(
  graph: Graph<Label>,
  forms: [Form],
  user: Int,
) {
  require graph.can_be_written_with(forms), 0 <= user < graph.nodes.size

  spec children = graph.nodes[user].arguments
  claim every at, child in children {
    if forms[child] is :once {
      child > user
        and not has_user_before(user, child, graph.nodes)
        and not children[..at].has(child)
    }
  }
}

// The term is the node's name, or its constructor with a reference to each argument.
spec fn spells<Label: Key + Copy + Owned>(
  term: Term<Label>,
  node: Int,
  graph: Graph<Label>,
  forms: [Form],
) -> Bool {
  0 <= node < graph.nodes.size and forms.size == graph.nodes.size and match term {
    :name(name) => forms[node] == :named(name)
    :node(label, arguments) => graph.nodes[node].head.label == label
      and graph.nodes[node].arguments.size == arguments.size
      and every at, argument in arguments {
        child = graph.nodes[node].arguments[at]
        spells(argument, child, graph, forms)
          and (argument is :name(_)) == (forms[child] is :named(_))
      }
  }
}

// A reference uses the node's name if it has one.
spec fn refers_to<Label: Key + Copy + Owned>(
  term: Term<Label>,
  node: Int,
  graph: Graph<Label>,
  forms: [Form],
) -> Bool {
  0 <= node < forms.size
    and spells(term, node, graph, forms)
    and (term is :name(_)) == (forms[node] is :named(_))
}

spec fn is_ready<Label: Key + Copy + Owned>(
  node: Int,
  bodies: [Term<Label>?],
  graph: Graph<Label>,
  forms: [Form],
) -> Bool {
  if forms.get(node) is some(:once) {
    node < bodies.size and bodies[node] is some(body) and refers_to(body, node, graph, forms)
  }
}

spec fn defines<Label: Key + Copy + Owned>(
  definition: Definition<Label>,
  node: Int,
  graph: Graph<Label>,
  forms: [Form],
) -> Bool {
  0 <= node < forms.size
    and forms[node] == :named(definition.name)
    and definition.body is :node(_, _)
    and spells(definition.body, node, graph, forms)
}

// There's one definition for each named node from `first` on, and no others.
spec fn define_names_from<Label: Key + Copy + Owned>(
  first: Int,
  definitions: [Definition<Label>],
  graph: Graph<Label>,
  forms: [Form],
) -> Bool {
  definitions.all_distinct(each => each.name)
    and (every each in definitions {
      any node in first..forms.size { defines(each, node, graph, forms) }
    })
    and every node, form in forms {
      if node >= first and form is :named(name) { is_defined(name, definitions) }
    }
}

// The first definition's node comes before the second's.
spec fn comes_before<Label: Key + Copy + Owned>(
  first: Definition<Label>,
  second: Definition<Label>,
  forms: [Form],
) -> Bool {
  every a, left in forms {
    every b, right in forms {
      if left == :named(first.name) and right == :named(second.name) { a < b }
    }
  }
}

spec fn are_in_node_order<Label: Key + Copy + Owned>(
  definitions: [Definition<Label>],
  start: Size,
  forms: [Form],
) -> Bool {
  every at, each in definitions {
    every earlier in start..at { comes_before(definitions[earlier], each, forms) }
  }
}

// A public name that doesn't name its node is defined as a reference to it.
spec fn points_at<Label: Key + Copy + Owned>(
  definition: Definition<Label>,
  node: Int,
  graph: Graph<Label>,
  forms: [Form],
) -> Bool {
  not forms.has(:named(definition.name))
    and not has_arguments(definition.body)
    and refers_to(definition.body, node, graph, forms)
}

// There's one definition for each named node, and any other only points at a node.
spec fn define_graph<Label: Key + Copy + Owned>(
  definitions: [Definition<Label>],
  graph: Graph<Label>,
  forms: [Form],
) -> Bool {
  names_differ(forms)
    and definitions.all_distinct(each => each.name)
    and (every each in definitions {
      any node in 0..forms.size {
        defines(each, node, graph, forms) or points_at(each, node, graph, forms)
      }
    })
    and every form in forms {
      if form is :named(name) { is_defined(name, definitions) }
    }
}

// The first node is written in the root if it has no name, and nothing else is.
spec fn is_written_out<Label: Key + Copy + Owned>(
  folded: Folded<Label>,
  graph: Graph<Label>,
  forms: [Form],
) -> Bool {
  define_graph(folded.definitions, graph, forms)
    and if forms.first() is some(:once) {
      refers_to(folded.root, 0, graph, forms)
    } else {
      not has_arguments(folded.root)
    }
}

proof fn written_out_is_accepted<Label: Key + Copy + Owned>(
  roots: [Term<Label>],
  definitions: [Definition<Label>],
  graph: Graph<Label>,
  forms: [Form],
) {
  require define_graph(definitions, graph, forms)
  require every root in roots { spells(root, 0, graph, forms) }
  claim every fault: DefinitionError { not is_real(fault, roots, definitions) }

  prove every name: Text {
    if is_used(name, roots, definitions) { is_defined(name, definitions) }
  } by {
    prove every root in roots {
      if mentions(root, name) { forms.has(:named(name)) }
    } by {
      only_uses_chosen_names(root, 0, name, graph, forms)
    }

    prove every each in definitions {
      every node in 0..forms.size {
        if defines(each, node, graph, forms) and mentions(each.body, name) {
          forms.has(:named(name))
        }
      }
    } by {
      // The same goes for each body.
      only_uses_chosen_names(each.body, node, name, graph, forms)
    }
  }
}

proof fn only_uses_chosen_names<Label: Key + Copy + Owned>(
  term: Term<Label>,
  node: Int,
  name: Text,
  graph: Graph<Label>,
  forms: [Form],
) {
  require spells(term, node, graph, forms)
  claim if mentions(term, name) { forms.has(:named(name)) }

  if term is :node(_, arguments) {
    prove every at, argument in arguments {
      if mentions(argument, name) { forms.has(:named(name)) }
    } by {
      only_uses_chosen_names(argument, graph.nodes[node].arguments[at], name, graph, forms)
    }
  }
}

proof fn written_out_has_the_heads<Label: Key + Copy + Owned>(
  definitions: [Definition<Label>],
  graph: Graph<Label>,
  forms: [Form],
  term: Term<Label>,
  node: Int,
  path: [Int],
) {
  require define_graph(definitions, graph, forms), spells(term, node, graph, forms)
  decreases path.size
  claim head_written_at(term, definitions, path) == graph.head_at(node, path)

  top = expanded(term, definitions, definitions.size)

  if top is :node(_, arguments) and path.size > 0 {
    first_step(graph, node, path)
    if arguments.get(path[0]) is some(argument) {
      written_out_has_the_heads(
        definitions,
        graph,
        forms,
        argument,
        graph.nodes[node].arguments[path[0]],
        path[1..],
      )
    }
  }
}
