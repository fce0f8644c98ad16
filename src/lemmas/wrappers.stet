// Why folding again repeats the same wrappers, and why a wrapper that keeps a name needs it, and
// has it from a used definition.
part of unfolding

spec fn Graph.is_wrapper(self, node: Int, labels: [Label]) -> Bool {
  0 <= node < @nodes.size
    and @nodes[node].arguments.size == 1
    and labels.has(@nodes[node].head.label)
}

// `wrappers` has the argument of each wrapper that isn't a root.
spec fn Graph.has_wrappers(
  self,
  wrappers: Map<Size, Size>,
  root_count: Size,
  labels: [Label],
) -> Bool {
  every node: Size {
    wrappers.get(node)
      == if node >= root_count and @is_wrapper(node, labels) {
        @nodes[node].arguments[0]
      } else {
        none
      }
  }
}

spec fn Schema.has_wrappers_for(self, labels: [Label]) -> Bool {
  @graph.has_wrappers(@wrappers, @root_count, labels)
}

// The node is a wrapper that isn't a public tree, and isn't the one that names a cycle of wrappers.
spec fn Schema.is_in_place(self, node: Size) -> Bool {
  @wrappers.has(node) and not cycles.is_first(node, @wrappers, @used_nodes)
}

proof fn same_wrappers_are_repeated<Label: Key + Copy + Owned>(
  first: Schema<Label>,
  forms: [Form],
  second: Schema<Label>,
  new_forms: [Form],
  node: Int,
) {
  spec graph = first.graph

  require second.has_public_trees_of(first), 0 <= node < graph.nodes.size
  require first.has_forms(forms), second.has_forms(new_forms)
  require every each: Size { first.is_in_place(each) == second.is_in_place(each) }
  decreases node

  claim (forms[node] is :repeated) == (new_forms[node] is :repeated)

  if node >= first.root_count and not graph.is_shared(node) {
    prove every user, form in forms {
      if graph.wraps(user, node) { (form is :repeated) == (new_forms[user] is :repeated) }
    } by {
      same_wrappers_are_repeated(first, forms, second, new_forms, user)
    }
  }
}

// The second schema only defines the nodes that the first named, so each cycle has one choice left.
proof fn same_wrappers_are_in_place<Label: Key + Copy + Owned>(
  first: Schema<Label>,
  second: Schema<Label>,
  labels: [Label],
) {
  require second.has_public_trees_of(first)
  require first.has_wrappers_for(labels), second.has_wrappers_for(labels)
  require every node in second.used_nodes { not first.is_in_place(node) }
  claim every node: Size { first.is_in_place(node) == second.is_in_place(node) }

  prove every node: Size { first.wrappers.get(node) == second.wrappers.get(node) }
  prove every node: Size {
    cycles.is_first(node, first.wrappers, first.used_nodes)
      == cycles.is_first(node, second.wrappers, second.used_nodes)
  } by {
    cycles.firsts_stay_first(node, first.wrappers, first.used_nodes, second.used_nodes)
  }
}

proof fn written_wrappers_have_used_names<Label: Key + Copy + Owned>(
  folded: FoldedSchema<Label>,
  schema: Schema<Label>,
  forms: [Form],
  before: [Definition<Label>],
  public: [Text],
  labels: [Label],
) {
  require schema.describes(before, public)
  require schema.is_written_as(folded.definitions, forms), schema.has_wrappers_for(labels)
  claim folded.makes_up_no_wrapper_name(before, public, labels)

  // One that isn't public names a cycle, so a used definition unfolds to it.
  prove every node, form in forms {
    if node >= schema.root_count
        and form is :named(name)
        and schema.graph.is_wrapper(node, labels) {
      schema.used_nodes.has(node) and schema.used.has(name)
    }
  }

  prove every each in folded.definitions {
    if is_wrapper(each.body, labels) {
      is_in_use(each.name, before, public) and folded.keeps_tree_of(each.name, before)
    }
  } by {
    defined_name_keeps_its_tree(each.name, folded, schema, forms, before, public)
  }
}

proof fn written_wrappers_are_in_place<Label: Key + Copy + Owned>(
  folded: FoldedSchema<Label>,
  schema: Schema<Label>,
  forms: [Form],
  public: [Text],
  labels: [Label],
) {
  require are_first(public, schema.public_count, schema.used)
  require schema.is_written_as(folded.definitions, forms), schema.has_wrappers_for(labels)
  claim folded.writes_wrappers_in_place(public, labels)

  prove every each in folded.definitions {
    every node in schema.root_count..forms.size {
      if defines(each, node, schema.graph, forms) and is_wrapper(each.body, labels) {
        only_wraps(each.body, each.name, labels)
      }
    }
  } by {
    named_wrapper_wraps_itself(each, Size(node), schema, forms, labels)
  }
}

// It names a cycle, so no other node on that cycle does, and none of those has a name.
proof fn named_wrapper_wraps_itself<Label: Key + Copy + Owned>(
  definition: Definition<Label>,
  node: Size,
  schema: Schema<Label>,
  forms: [Form],
  labels: [Label],
) {
  spec graph = schema.graph

  require schema.has_forms(forms), schema.has_wrappers_for(labels)
  require node >= schema.root_count,
    defines(definition, node, graph, forms),
    is_wrapper(definition.body, labels)

  claim only_wraps(definition.body, definition.name, labels)

  prove every cycle: List<Size> {
    if cycles.is_first_of(cycle, node, schema.wrappers, schema.used_nodes) {
      only_wraps(definition.body, definition.name, labels)
    }
  } by {
    cycles.cycle_has_one_first(cycle, node, schema.wrappers, schema.used_nodes)
    trap_is_written_as_wrappers(definition.body, node, definition.name, cycle, graph, forms, labels)
  }
}

proof fn trap_is_written_as_wrappers<Label: Key + Copy + Owned>(
  term: Term<Label>,
  node: Size,
  name: Text,
  trap: [Size],
  graph: Graph<Label>,
  forms: [Form],
  labels: [Label],
) {
  require spells(term, node, graph, forms), trap.has(node)
  require every each in trap {
    graph.is_wrapper(each, labels)
      and trap.has(graph.nodes[each].arguments[0])
      and (forms[each] is not :named(_) or forms[each] == :named(name))
  }

  claim only_wraps(term, name, labels)

  if term is :node(_, arguments) {
    trap_is_written_as_wrappers(
      arguments[0],
      graph.nodes[node].arguments[0],
      name,
      trap,
      graph,
      forms,
      labels,
    )
  }
}
