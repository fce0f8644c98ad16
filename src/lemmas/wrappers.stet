// Why repeated wrappers can be written in place, why one graph only has one set of them, and why a
// wrapper that keeps a name needs it, and has it from a used definition.
part of unfolding

// The node is shared, or it's the argument of a repeated wrapper.
spec fn Graph.is_written_twice(self, node: Int, repeated: [Bool]) -> Bool {
  @is_shared(node) or any user, flag in repeated { flag and @wraps(user, node) }
}

spec fn Graph.wraps(self, wrapper: Int, node: Int) -> Bool {
  0 <= wrapper < @nodes.size
    and @nodes[wrapper].arguments.size == 1
    and @nodes[wrapper].arguments[0] == node
}

spec fn Graph.is_wrapper(self, node: Int, labels: [Label]) -> Bool {
  0 <= node < @nodes.size
    and @nodes[node].arguments.size == 1
    and labels.has(@nodes[node].head.label)
}

spec fn Graph.are_wrappers(self, repeated: [Bool], labels: [Label]) -> Bool {
  every node, flag in repeated {
    if flag { @is_wrapper(node, labels) }
  }
}

// Each repeated node has one argument and isn't a root, and no walk stays among them forever.
spec fn Graph.can_repeat(self, repeated: [Bool], root_count: Int) -> Bool {
  repeated.size == @nodes.size
    and (every node, flag in repeated {
      if flag { node >= root_count and @nodes[node].arguments.size == 1 }
    })
    and every trap: List<Size> { not @is_trap_among(trap, repeated) }
}

spec fn Graph.is_trap_among(self, trap: [Size], repeated: [Bool]) -> Bool {
  trap.size > 0 and every node in trap {
    repeated.get(node) == true and any inside in trap { @wraps(node, inside) }
  }
}

// Each of these nodes has one argument, which is among them too.
spec fn Graph.is_trap(self, trap: [Size]) -> Bool {
  trap.size > 0 and every node in trap {
    any inside in trap { @wraps(node, inside) }
  }
}

spec fn Graph.cycles_pass_through(self, used_nodes: [Size]) -> Bool {
  every trap: List<Size> {
    if @is_trap(trap) {
      any node in trap { used_nodes.has(node) }
    }
  }
}

// `inside` has the argument of each wrapper that isn't a root.
spec fn Graph.has_wrappers(
  self,
  inside: Map<Size, Size>,
  root_count: Size,
  labels: [Label],
) -> Bool {
  every node: Size {
    inside.get(node)
      == if node >= root_count and @is_wrapper(node, labels) {
        @nodes[node].arguments[0]
      } else {
        none
      }
  }
}

// The node is the first defined one on a cycle of nothing but wrappers, none of which is a root.
spec fn Graph.names_cycle(
  self,
  node: Size,
  root_count: Size,
  labels: [Label],
  used_nodes: [Size],
) -> Bool {
  any inside: Map<Size, Size> {
    @has_wrappers(inside, root_count, labels) and cycles.is_first(node, inside, used_nodes)
  }
}

// A wrapper is repeated if it's written twice, unless it's a root or it names a cycle.
spec fn Graph.repeats(
  self,
  repeated: [Bool],
  root_count: Size,
  labels: [Label],
  used_nodes: [Size],
) -> Bool {
  repeated.size == @nodes.size and every node, flag in repeated {
    flag
      == (node >= root_count
        and @is_wrapper(node, labels)
        and not @names_cycle(node, root_count, labels, used_nodes)
        and @is_written_twice(node, repeated))
  }
}

proof fn wrapper_cycles_pass_through<Label: Key + Copy + Owned>(
  graph: Graph<Label>,
  inside: Map<Size, Size>,
  root_count: Size,
  labels: [Label],
  used_nodes: [Size],
) {
  require graph.has_wrappers(inside, root_count, labels), graph.cycles_pass_through(used_nodes)
  claim cycles.meets_every_trap(used_nodes, inside)
}

proof fn first_node_names_cycle<Label: Key + Copy + Owned>(
  graph: Graph<Label>,
  inside: Map<Size, Size>,
  root_count: Size,
  labels: [Label],
  used_nodes: [Size],
  node: Size,
) {
  require graph.has_wrappers(inside, root_count, labels)
  claim graph.names_cycle(node, root_count, labels, used_nodes)
    == cycles.is_first(node, inside, used_nodes)
}

// If a node isn't shared, then whatever wraps it is its only user, which comes before it.
proof fn only_user_is_earlier<Label: Key + Copy + Owned>(
  graph: Graph<Label>,
  user: Int,
  node: Int,
) {
  require graph.wraps(user, node),
    not graph.is_shared(node),
    has_user_before(node, node, graph.nodes)
  claim user < node
}

proof fn same_wrappers_are_repeated<Label: Key + Copy + Owned>(
  first: Schema<Label>,
  second: Schema<Label>,
  labels: [Label],
  node: Size,
) {
  spec graph = first.graph

  require second.has_public_trees_of(first), node < graph.nodes.size
  require first.repeats(labels), second.repeats(labels)
  require every each in second.used_nodes {
    if each >= first.root_count {
      not first.repeated[each] and graph.is_written_twice(each, first.repeated)
    }
  }

  decreases node

  claim first.repeated[node] == second.repeated[node]

  same_node_names_cycle(first, second, labels, node)
  if node >= first.root_count and not graph.is_shared(node) {
    prove every user, flag in first.repeated {
      if graph.wraps(user, node) { flag == second.repeated[user] }
    } by {
      same_wrappers_are_repeated(first, second, labels, user)
    }
  }
}

// The second schema only defines the nodes that the first named, so each cycle has one choice left.
proof fn same_node_names_cycle<Label: Key + Copy + Owned>(
  first: Schema<Label>,
  second: Schema<Label>,
  labels: [Label],
  node: Size,
) {
  spec graph = first.graph
  spec root_count = first.root_count

  require second.has_public_trees_of(first), first.repeats(labels)
  require every each in second.used_nodes {
    if each >= first.root_count {
      not first.repeated[each] and graph.is_written_twice(each, first.repeated)
    }
  }

  claim graph.names_cycle(node, root_count, labels, first.used_nodes)
    == graph.names_cycle(node, root_count, labels, second.used_nodes)

  prove every inside: Map<Size, Size> {
    if graph.has_wrappers(inside, root_count, labels) {
      cycles.is_first(node, inside, first.used_nodes)
        == cycles.is_first(node, inside, second.used_nodes)
    }
  } by {
    prove every each in second.used_nodes {
      if inside.has(each) { cycles.is_first(each, inside, first.used_nodes) }
    } by {
      first_node_names_cycle(graph, inside, root_count, labels, first.used_nodes, each)
    }

    wrapper_cycles_pass_through(graph, inside, root_count, labels, second.used_nodes)
    cycles.firsts_stay_first(node, inside, first.used_nodes, second.used_nodes)
  }
}

proof fn written_wrappers_have_used_names<Label: Key + Copy + Owned>(
  folded: FoldedSchema<Label>,
  schema: Schema<Label>,
  names: [Text?],
  before: [Definition<Label>],
  public: [Text],
  labels: [Label],
) {
  require schema.describes(before, public)
  require schema.is_written_as(folded.definitions, names), schema.repeats(labels)
  claim folded.makes_up_no_wrapper_name(before, public, labels)

  // One that isn't public names a cycle, so a used definition unfolds to it.
  prove every node, name in names {
    if node >= schema.root_count and name is some(text) and schema.graph.is_wrapper(node, labels) {
      schema.used_nodes.has(node) and schema.used.has(text)
    }
  }

  prove every each in folded.definitions {
    if is_wrapper(each.body, labels) {
      is_in_use(each.name, before, public) and folded.keeps_tree_of(each.name, before)
    }
  } by {
    defined_name_keeps_its_tree(each.name, folded, schema, names, before, public)
  }
}

proof fn written_wrappers_are_in_place<Label: Key + Copy + Owned>(
  folded: FoldedSchema<Label>,
  schema: Schema<Label>,
  names: [Text?],
  public: [Text],
  labels: [Label],
) {
  require are_first(public, schema.public_count, schema.used)
  require schema.is_written_as(folded.definitions, names), schema.repeats(labels)
  claim folded.writes_wrappers_in_place(public, labels)

  prove every each in folded.definitions {
    every node in schema.root_count..names.size {
      if defines(each, node, schema.graph, names) and is_wrapper(each.body, labels) {
        only_wraps(each.body, each.name, labels)
      }
    }
  } by {
    named_wrapper_wraps_itself(each, Size(node), schema, names, labels)
  }
}

// It names a cycle, so no other node on that cycle does, and none of those has a name.
proof fn named_wrapper_wraps_itself<Label: Key + Copy + Owned>(
  definition: Definition<Label>,
  node: Size,
  schema: Schema<Label>,
  names: [Text?],
  labels: [Label],
) {
  spec graph = schema.graph

  require graph.is_named_by(names, schema.root_count, schema.repeated), schema.repeats(labels)
  require node >= schema.root_count,
    defines(definition, node, graph, names),
    is_wrapper(definition.body, labels)

  claim only_wraps(definition.body, definition.name, labels)

  prove every inside: Map<Size, Size> {
    every cycle: List<Size> {
      if graph.has_wrappers(inside, schema.root_count, labels)
          and cycles.is_first_of(cycle, node, inside, schema.used_nodes) {
        only_wraps(definition.body, definition.name, labels)
      }
    }
  } by {
    cycles.cycle_has_one_first(cycle, node, inside, schema.used_nodes)
    prove every other in cycle { other == node or names[other] is none } by {
      first_node_names_cycle(graph, inside, schema.root_count, labels, schema.used_nodes, other)
    }

    trap_is_written_as_wrappers(definition.body, node, definition.name, cycle, graph, names, labels)
  }
}

proof fn trap_is_written_as_wrappers<Label: Key + Copy + Owned>(
  term: Term<Label>,
  node: Size,
  name: Text,
  trap: [Size],
  graph: Graph<Label>,
  names: [Text?],
  labels: [Label],
) {
  require spells(term, node, graph, names), trap.has(node)
  require every each in trap {
    graph.is_wrapper(each, labels)
      and trap.has(graph.nodes[each].arguments[0])
      and (names[each] is none or names[each] == name)
  }

  claim only_wraps(term, name, labels)

  if term is :node(_, arguments) {
    trap_is_written_as_wrappers(
      arguments[0],
      graph.nodes[node].arguments[0],
      name,
      trap,
      graph,
      names,
      labels,
    )
  }
}
