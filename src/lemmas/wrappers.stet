// Why repeated wrappers can be written in place, why one graph only has one set of them, and why a
// wrapper that keeps a name needs it.
part of unfolding

// The node is shared, or it's the argument of a repeated wrapper.
spec fn Graph.is_written_twice(self, node: Int, repeated: [Bool]) -> Bool {
  @is_shared(node) or any user, flag in repeated { flag and @wraps(user, node) }
}

spec fn Graph.wraps(self, wrapper: Int, node: Int) -> Bool {
  0 <= wrapper < @nodes.size
    and @nodes[wrapper].arguments.size == 1
    and @nodes[wrapper].arguments[0] == node
}

spec fn Graph.is_wrapper(self, node: Int, labels: [Label]) -> Bool {
  0 <= node < @nodes.size
    and @nodes[node].arguments.size == 1
    and labels.has(@nodes[node].head.label)
}

spec fn Graph.are_wrappers(self, repeated: [Bool], labels: [Label]) -> Bool {
  every node, flag in repeated {
    if flag { @is_wrapper(node, labels) }
  }
}

// Each repeated node has one argument and isn't a root, and no walk stays among them forever.
spec fn Graph.can_repeat(self, repeated: [Bool], root_count: Int) -> Bool {
  repeated.size == @nodes.size
    and (every node, flag in repeated {
      if flag { node >= root_count and @nodes[node].arguments.size == 1 }
    })
    and every trap: List<Size> { not @is_trap_among(trap, repeated) }
}

spec fn Graph.is_trap_among(self, trap: [Size], repeated: [Bool]) -> Bool {
  trap.size > 0 and every node in trap {
    repeated.get(node) == true and any inside in trap { @wraps(node, inside) }
  }
}

// `inside` has the argument of each wrapper that isn't a root.
spec fn Graph.has_wrappers(
  self,
  inside: Map<Size, Size>,
  root_count: Size,
  labels: [Label],
) -> Bool {
  every node: Size {
    inside.get(node)
      == if node >= root_count and @is_wrapper(node, labels) {
        @nodes[node].arguments[0]
      } else {
        none
      }
  }
}

// The node is the first on a cycle of nothing but wrappers, none of which is a root.
spec fn Graph.starts_cycle(self, node: Size, root_count: Size, labels: [Label]) -> Bool {
  any inside: Map<Size, Size> {
    @has_wrappers(inside, root_count, labels) and cycles.is_first(node, inside)
  }
}

// A wrapper is repeated if it's written twice, unless it's a root or it starts a cycle.
spec fn Graph.repeats(self, repeated: [Bool], root_count: Size, labels: [Label]) -> Bool {
  repeated.size == @nodes.size and every node, flag in repeated {
    flag
      == (node >= root_count
        and @is_wrapper(node, labels)
        and not @starts_cycle(node, root_count, labels)
        and @is_written_twice(node, repeated))
  }
}

proof fn first_node_starts_cycle<Label: Key + Copy + Owned>(
  graph: Graph<Label>,
  inside: Map<Size, Size>,
  root_count: Size,
  labels: [Label],
  node: Size,
) {
  require graph.has_wrappers(inside, root_count, labels)
  claim graph.starts_cycle(node, root_count, labels) == cycles.is_first(node, inside)
}

// If a node isn't shared, then whatever wraps it is its only user, which comes before it.
proof fn only_user_is_earlier<Label: Key + Copy + Owned>(
  graph: Graph<Label>,
  user: Int,
  node: Int,
) {
  require graph.wraps(user, node),
    not graph.is_shared(node),
    has_user_before(node, node, graph.nodes)
  claim user < node
}

proof fn same_wrappers_are_repeated<Label: Key + Copy + Owned>(
  graph: Graph<Label>,
  first: [Bool],
  second: [Bool],
  root_count: Size,
  labels: [Label],
  node: Size,
) {
  require graph.is_top_down(root_count), node < graph.nodes.size
  require graph.repeats(first, root_count, labels), graph.repeats(second, root_count, labels)
  decreases node
  claim first[node] == second[node]

  if node >= root_count and not graph.is_shared(node) {
    prove every user, flag in first {
      if graph.wraps(user, node) { flag == second[user] }
    } by {
      same_wrappers_are_repeated(graph, first, second, root_count, labels, user)
    }
  }
}

proof fn written_wrappers_are_in_place<Label: Key + Copy + Owned>(
  folded: FoldedSchema<Label>,
  schema: Schema<Label>,
  names: [Text?],
  public: [Text],
  labels: [Label],
) {
  require are_first(public, schema.public_count, schema.used)
  require schema.is_written_as(folded.definitions, names), schema.repeats(labels)
  claim folded.writes_wrappers_in_place(public, labels)

  prove every each in folded.definitions {
    every node in schema.root_count..names.size {
      if defines(each, node, schema.graph, names) and is_wrapper(each.body, labels) {
        only_wraps(each.body, each.name, labels)
      }
    }
  } by {
    named_wrapper_wraps_itself(each, Size(node), schema, names, labels)
  }
}

// It starts a cycle, so no other node on that cycle does, and none of those has a name.
proof fn named_wrapper_wraps_itself<Label: Key + Copy + Owned>(
  definition: Definition<Label>,
  node: Size,
  schema: Schema<Label>,
  names: [Text?],
  labels: [Label],
) {
  spec graph = schema.graph

  require graph.is_named_by(names, schema.root_count, schema.repeated), schema.repeats(labels)
  require node >= schema.root_count,
    defines(definition, node, graph, names),
    is_wrapper(definition.body, labels)

  claim only_wraps(definition.body, definition.name, labels)

  prove every inside: Map<Size, Size> {
    every cycle: List<Size> {
      if graph.has_wrappers(inside, schema.root_count, labels)
          and cycles.is_first_of(cycle, node, inside) {
        only_wraps(definition.body, definition.name, labels)
      }
    }
  } by {
    cycles.cycle_has_one_first(cycle, node, inside)
    prove every other in cycle { other == node or names[other] is none } by {
      first_node_starts_cycle(graph, inside, schema.root_count, labels, other)
    }

    trap_is_written_as_wrappers(definition.body, node, definition.name, cycle, graph, names, labels)
  }
}

proof fn trap_is_written_as_wrappers<Label: Key + Copy + Owned>(
  term: Term<Label>,
  node: Size,
  name: Text,
  trap: [Size],
  graph: Graph<Label>,
  names: [Text?],
  labels: [Label],
) {
  require spells(term, node, graph, names), trap.has(node)
  require every each in trap {
    graph.is_wrapper(each, labels)
      and trap.has(graph.nodes[each].arguments[0])
      and (names[each] is none or names[each] == name)
  }

  claim only_wraps(term, name, labels)

  if term is :node(_, arguments) {
    trap_is_written_as_wrappers(
      arguments[0],
      graph.nodes[node].arguments[0],
      name,
      trap,
      graph,
      names,
      labels,
    )
  }
}
