// Why the terms that a fold writes are accepted, and unfold to the graph that they were written
// from.
part of unfolding

// Whether the node is the root, or is used before this argument of this user.
spec fn Graph.is_used_before(self, user: Int, at: Int, node: Int) -> Bool {
  node == 0 or any earlier, each in @nodes {
    any position, argument in each.arguments {
      argument == node and (earlier < user or (earlier == user and position < at))
    }
  }
}

spec fn Graph.is_shared_before(self, user: Int, at: Int, node: Int) -> Bool {
  any earlier, each in @nodes {
    any position, argument in each.arguments {
      argument == node
        and (earlier < user or (earlier == user and position < at))
        and @is_used_before(earlier, position, node)
    }
  }
}

spec fn Graph.is_shared(self, node: Int) -> Bool { @is_shared_before(@nodes.size, 0, node) }

spec fn Graph.are_counted_before(
  self,
  user: Int,
  at: Int,
  is_used: [Bool],
  is_shared: [Bool],
) -> Bool {
  is_used.size == @nodes.size and is_shared.size == @nodes.size and every node in 0..@nodes.size {
    is_used[node] == @is_used_before(user, at, node)
      and is_shared[node] == @is_shared_before(user, at, node)
  }
}

spec fn Graph.needs_name(self, node: Int, root_count: Int, repeated: [Bool]) -> Bool {
  0 <= node < @nodes.size
    and @nodes[node].arguments.size > 0
    and (node < root_count or @is_written_twice(node, repeated))
    and repeated.get(node) == false
}

spec fn Graph.is_named_by(self, names: [Text?], root_count: Int, repeated: [Bool]) -> Bool {
  names.size == @nodes.size and all_differ(names) and every node, name in names {
    (name is not none) == @needs_name(node, root_count, repeated)
  }
}

// Only nodes with arguments have names. One that has none is the root, or is used by an earlier
// node.
spec fn Graph.can_be_written_with(self, names: [Text?]) -> Bool {
  0 < names.size and names.size == @nodes.size and all_differ(names) and every node, name in names {
    if is_inner(node, self, names) {
      node == 0 or has_user_before(node, node, @nodes)
    } else {
      (name is none) == (@nodes[node].arguments.size == 0)
    }
  }
}

// The repeated nodes have no names, and any other that's written in place is only written once.
spec fn Graph.only_repeats(self, repeated: [Bool], names: [Text?]) -> Bool {
  @can_repeat(repeated, 1) and names.size == @nodes.size and every node, name in names {
    if repeated[node] {
      name is none
    } else {
      not (is_inner(node, self, names) and @is_written_twice(node, repeated))
    }
  }
}

spec fn Requests.gives_taken_names_once(self) -> Bool {
  every node, name in @given {
    @taken.has(name) and every other, other_name in @given {
      if other_name == name { other == node }
    }
  }
}

spec fn Requests.is_followed_by(self, names: [Text?]) -> Bool {
  every node: Size {
    if node < names.size and names[node] is some(name) {
      if @given.has(node) { @given.get(node) == name } else { not @taken.has(name) }
    }
  }
}

spec fn is_numbered(name: Text, prefix: Str, count: Int) -> Bool {
  any number in 1..=count { name.bytes == prefix.bytes + signed_decimal(number) }
}

spec fn all_differ(names: [Text?]) -> Bool {
  every at, name in names {
    every earlier in 0..at { name is none or names[earlier] != name }
  }
}

// It has arguments and no name, so it's written inside its user.
spec fn is_inner<Label: Key + Copy + Owned>(
  node: Int,
  graph: Graph<Label>,
  names: [Text?],
) -> Bool {
  0 <= node < min(graph.nodes.size, names.size)
    and names[node] is none
    and graph.nodes[node].arguments.size > 0
}

proof fn inner_nodes_have_one_use<Label: Key + Copy + Owned>(
  graph: Graph<Label>,
  names: [Text?],
  repeated: [Bool],
  user: Int,
) {
  require graph.can_be_written_with(names),
    graph.only_repeats(repeated, names),
    0 <= user < graph.nodes.size

  spec children = graph.nodes[user].arguments
  claim every at, child in children {
    if is_inner(child, graph, names) and not repeated[child] {
      child > user
        and not has_user_before(user, child, graph.nodes)
        and not children[..at].has(child)
    }
  }

  // The node isn't shared, so this is its first use. And its first use is by an earlier node.
  prove every at, child in children {
    if is_inner(child, graph, names) and not repeated[child] {
      child > user
        and not has_user_before(user, child, graph.nodes)
        and not children[..at].has(child)
    }
  } by {
    prove has_user_before(child, child, graph.nodes)
      and not has_user_before(user, child, graph.nodes)
  }
}

// The term is the node's name, or its constructor with a reference to each argument.
spec fn spells<Label: Key + Copy + Owned>(
  term: Term<Label>,
  node: Int,
  graph: Graph<Label>,
  names: [Text?],
) -> Bool {
  0 <= node < graph.nodes.size and names.size == graph.nodes.size and match term {
    :name(name) => names[node] == name
    :node(label, arguments) => graph.nodes[node].head.label == label
      and graph.nodes[node].arguments.size == arguments.size
      and every at, argument in arguments {
        child = graph.nodes[node].arguments[at]
        spells(argument, child, graph, names)
          and (argument is :name(_)) == (names[child] is not none)
      }
  }
}

// A reference uses the node's name if it has one.
spec fn refers_to<Label: Key + Copy + Owned>(
  term: Term<Label>,
  node: Int,
  graph: Graph<Label>,
  names: [Text?],
) -> Bool {
  0 <= node < names.size
    and spells(term, node, graph, names)
    and (term is :name(_)) == (names[node] is not none)
}

spec fn is_ready<Label: Key + Copy + Owned>(
  node: Int,
  bodies: [Term<Label>?],
  graph: Graph<Label>,
  names: [Text?],
  repeated: [Bool],
) -> Bool {
  if is_inner(node, graph, names) and repeated.get(node) == false {
    node < bodies.size and bodies[node] is some(body) and refers_to(body, node, graph, names)
  }
}

spec fn defines<Label: Key + Copy + Owned>(
  definition: Definition<Label>,
  node: Int,
  graph: Graph<Label>,
  names: [Text?],
) -> Bool {
  0 <= node < names.size
    and names[node] == definition.name
    and definition.body is :node(_, _)
    and spells(definition.body, node, graph, names)
}

// There's one definition for each named node from `first` on, and no others.
spec fn define_names_from<Label: Key + Copy + Owned>(
  first: Int,
  definitions: [Definition<Label>],
  graph: Graph<Label>,
  names: [Text?],
) -> Bool {
  definitions.all_distinct(each => each.name)
    and (every each in definitions {
      any node in first..names.size { defines(each, node, graph, names) }
    })
    and every node, name in names {
      if node >= first and name is some(text) { is_defined(text, definitions) }
    }
}

// The first definition's node comes before the second's.
spec fn comes_before<Label: Key + Copy + Owned>(
  first: Definition<Label>,
  second: Definition<Label>,
  names: [Text?],
) -> Bool {
  every a, left in names {
    every b, right in names {
      if left == first.name and right == second.name { a < b }
    }
  }
}

spec fn are_in_node_order<Label: Key + Copy + Owned>(
  definitions: [Definition<Label>],
  start: Size,
  names: [Text?],
) -> Bool {
  every at, each in definitions {
    every earlier in start..at { comes_before(definitions[earlier], each, names) }
  }
}

// A public name that doesn't name its node is defined as a reference to it.
spec fn points_at<Label: Key + Copy + Owned>(
  definition: Definition<Label>,
  node: Int,
  graph: Graph<Label>,
  names: [Text?],
) -> Bool {
  not names.has(definition.name)
    and not has_arguments(definition.body)
    and refers_to(definition.body, node, graph, names)
}

// There's one definition for each named node, and any other only points at a node.
spec fn define_graph<Label: Key + Copy + Owned>(
  definitions: [Definition<Label>],
  graph: Graph<Label>,
  names: [Text?],
) -> Bool {
  all_differ(names)
    and definitions.all_distinct(each => each.name)
    and (every each in definitions {
      any node in 0..names.size {
        defines(each, node, graph, names) or points_at(each, node, graph, names)
      }
    })
    and every name in names {
      if name is some(text) { is_defined(text, definitions) }
    }
}

// The first node is written in the root if it has no name, and nothing else is.
spec fn is_written_out<Label: Key + Copy + Owned>(
  folded: Folded<Label>,
  graph: Graph<Label>,
  names: [Text?],
) -> Bool {
  define_graph(folded.definitions, graph, names)
    and if is_inner(0, graph, names) {
      refers_to(folded.root, 0, graph, names)
    } else {
      not has_arguments(folded.root)
    }
}

proof fn written_out_is_accepted<Label: Key + Copy + Owned>(
  roots: [Term<Label>],
  definitions: [Definition<Label>],
  graph: Graph<Label>,
  names: [Text?],
) {
  require define_graph(definitions, graph, names)
  require every root in roots { spells(root, 0, graph, names) }
  claim every fault: DefinitionError { not is_real(fault, roots, definitions) }

  prove every name: Text {
    if is_used(name, roots, definitions) { is_defined(name, definitions) }
  } by {
    prove every root in roots {
      if mentions(root, name) { names.has(name) }
    } by {
      only_uses_chosen_names(root, 0, name, graph, names)
    }

    // The same goes for each body.
    prove every each in definitions {
      every node in 0..names.size {
        if defines(each, node, graph, names) and mentions(each.body, name) { names.has(name) }
      }
    } by {
      only_uses_chosen_names(each.body, node, name, graph, names)
    }
  }
}

proof fn only_uses_chosen_names<Label: Key + Copy + Owned>(
  term: Term<Label>,
  node: Int,
  name: Text,
  graph: Graph<Label>,
  names: [Text?],
) {
  require spells(term, node, graph, names)
  claim if mentions(term, name) { names.has(name) }

  if term is :node(_, arguments) {
    prove every at, argument in arguments {
      if mentions(argument, name) { names.has(name) }
    } by {
      only_uses_chosen_names(argument, graph.nodes[node].arguments[at], name, graph, names)
    }
  }
}

proof fn written_out_has_the_heads<Label: Key + Copy + Owned>(
  definitions: [Definition<Label>],
  graph: Graph<Label>,
  names: [Text?],
  term: Term<Label>,
  node: Int,
  path: [Int],
) {
  require define_graph(definitions, graph, names), spells(term, node, graph, names)
  decreases path.size
  claim head_written_at(term, definitions, path) == graph.head_at(node, path)

  top = expanded(term, definitions, definitions.size)

  if top is :node(_, arguments) and path.size > 0 {
    first_step(graph, node, path)
    if arguments.get(path[0]) is some(argument) {
      written_out_has_the_heads(
        definitions,
        graph,
        names,
        argument,
        graph.nodes[node].arguments[path[0]],
        path[1..],
      )
    }
  }
}
