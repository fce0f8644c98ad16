// Why a fold repeats no part and has no spare name: each node that has arguments is written at
// exactly one location, unless it's a repeated wrapper, and no two nodes are equal.
part of unfolding

spec fn is_fold_of<Label: Key + Copy + Owned>(
  folded: Folded<Label>,
  graph: Graph<Label>,
  forms: [Form],
) -> Bool {
  graph.can_be_written_with(forms) and is_written_out(folded, graph, forms)
}

proof fn written_out_only_repeats_wrappers<Label: Key + Copy + Owned>(
  folded: Folded<Label>,
  graph: Graph<Label>,
  forms: [Form],
  wrappers: [Label],
) {
  require is_fold_of(folded, graph, forms), graph.has_no_equal_nodes()
  require every node, form in forms {
    if form is :repeated { graph.is_wrapper(node, wrappers) }
  }

  claim folded.only_repeats_wrappers(wrappers)

  prove every a: Location {
    every b: Location {
      if folded.term_at(a) is some(first)
          and folded.term_at(b) is some(second)
          and has_arguments(first)
          and has_arguments(second)
          and unfold_alike(first, second, folded.definitions) {
        a == b or is_wrapper(first, wrappers) and a.path.size > 0 and b.path.size > 0
      }
    }
  } by {
    equal_parts_are_one(folded, graph, forms, wrappers, a, b)
  }
}

proof fn written_out_needs_every_name<Label: Key + Copy + Owned>(
  folded: Folded<Label>,
  graph: Graph<Label>,
  forms: [Form],
) {
  require is_fold_of(folded, graph, forms), graph.is_top_down(1)
  require graph.has_no_spare_name(forms, 0), not forms.has(:repeated)
  require refers_to(folded.root, 0, graph, forms),
    define_names_from(0, folded.definitions, graph, forms)
  claim folded.needs_every_name()

  prove every walk: Walk {
    graph.head_at(0, walk.path) == head_written_at(folded.root, folded.definitions, walk.path)
  } by {
    written_out_has_the_heads(folded.definitions, graph, forms, folded.root, 0, walk.path)
  }

  prove every each in folded.definitions {
    every node in 0..forms.size {
      if defines(each, node, graph, forms) {
        folded.is_part_of_root(each.body) and folded.is_used_twice(each.name)
      }
    }
  } by {
    is_in_the_tree(folded, graph, forms, each.body, node, 1)
    shared_has_two_references(folded, graph, forms, node)
    name_is_used_twice(folded, graph, forms, each.name, node)
  }
}

spec fn Location.parent(self) -> Location {
  Location { ..self, path: @path[..max(@path.size - 1, 0)] }
}

spec fn Location.child(self, at: Int) -> Location { Location { ..self, path: @path + [at] } }

// The node that's written at a location.
spec fn node_of<Label: Key + Copy + Owned>(
  location: Location,
  folded: Folded<Label>,
  graph: Graph<Label>,
  forms: [Form],
) -> Int? {
  start = if location.definition is some(at) {
    try forms.find(:named((try folded.definitions.get(at)).name))
  } else {
    0
  }

  graph.node_at(start, location.path)
}

proof fn location_spells_its_node<Label: Key + Copy + Owned>(
  folded: Folded<Label>,
  graph: Graph<Label>,
  forms: [Form],
  location: Location,
) {
  require is_fold_of(folded, graph, forms)
  decreases location.path.size
  claim if folded.term_at(location) is some(term)
      and (location.path.size > 0 or has_arguments(term)) {
    node_of(location, folded, graph, forms) is some(node)
      and spells(term, node, graph, forms)
      and if location.path.size == 0 and location.definition is not none {
        term is :node(_, _) and forms[node] is :named(_)
      } else {
        refers_to(term, node, graph, forms)
      }
  }

  if location.path.size > 0 {
    location_spells_its_node(folded, graph, forms, location.parent())
  }
}

proof fn equal_parts_are_one<Label: Key + Copy + Owned>(
  folded: Folded<Label>,
  graph: Graph<Label>,
  forms: [Form],
  wrappers: [Label],
  a: Location,
  b: Location,
) {
  require is_fold_of(folded, graph, forms), graph.has_no_equal_nodes()
  require every node, form in forms {
    if form is :repeated { graph.is_wrapper(node, wrappers) }
  }

  require folded.term_at(a) is some(first)
    and folded.term_at(b) is some(second)
    and has_arguments(first)
    and has_arguments(second)
    and unfold_alike(first, second, folded.definitions)
  claim a == b
    or folded.term_at(a) is some(term)
      and is_wrapper(term, wrappers)
      and a.path.size > 0
      and b.path.size > 0

  location_spells_its_node(folded, graph, forms, a)
  location_spells_its_node(folded, graph, forms, b)
  if folded.term_at(a) is some(first)
      and node_of(a, folded, graph, forms) is some(left)
      and folded.term_at(b) is some(second)
      and node_of(b, folded, graph, forms) is some(right) {
    prove every path: List<Size> { graph.head_at(left, path) == graph.head_at(right, path) } by {
      written_out_has_the_heads(folded.definitions, graph, forms, first, left, path)
      written_out_has_the_heads(folded.definitions, graph, forms, second, right, path)
    }

    if forms[left] is not :repeated { node_is_written_once(folded, graph, forms, a, b) }
  }
}

proof fn node_is_written_once<Label: Key + Copy + Owned>(
  folded: Folded<Label>,
  graph: Graph<Label>,
  forms: [Form],
  a: Location,
  b: Location,
) {
  require is_fold_of(folded, graph, forms)
  require folded.term_at(a) is some(first) and has_arguments(first)
  require folded.term_at(b) is some(second) and has_arguments(second)
  require node_of(a, folded, graph, forms) == node_of(b, folded, graph, forms)
  require node_of(a, folded, graph, forms) is some(node) and forms[node] is not :repeated
  decreases a.path.size
  claim a == b

  inner_part_has_one_use(folded, graph, forms, a)
  inner_part_has_one_use(folded, graph, forms, b)
  if a.path.size > 0 and b.path.size > 0 {
    node_is_written_once(folded, graph, forms, a.parent(), b.parent())
  }
}

// A part that's written inside another isn't the root or named. If it isn't repeated, then nor is
// the other, and that's its node's only use.
proof fn inner_part_has_one_use<Label: Key + Copy + Owned>(
  folded: Folded<Label>,
  graph: Graph<Label>,
  forms: [Form],
  location: Location,
) {
  require is_fold_of(folded, graph, forms)
  require folded.term_at(location) is some(term) and has_arguments(term)
  require node_of(location, folded, graph, forms) is some(inner) and forms[inner] is not :repeated
  claim if location.path.size > 0 {
    folded.term_at(location.parent()) is some(outer)
      and has_arguments(outer)
      and node_of(location, folded, graph, forms) is some(node)
      and node_of(location.parent(), folded, graph, forms) is some(outer_node)
      and forms[outer_node] is not :repeated
      and node != 0
      and forms[node] is not :named(_)
      and every user, each in graph.nodes {
        every at, argument in each.arguments {
          (argument == node)
            == (node_of(location.parent(), folded, graph, forms) == user
              and at == location.path[location.path.size - 1])
        }
      }
  }

  location_spells_its_node(folded, graph, forms, location)
}

// The first node that has this one as an argument, and which argument that is.
spec fn Graph.first_use(self, node: Int) -> (Int, Int) {
  require has_user_before(node, node, @nodes)
  claim 0 <= result.0 < node and @nodes[result.0].arguments.get(result.1) == node

  user = @nodes.find_where(each => each.arguments.has(node)) else never
  (user, @nodes[user].arguments.find_where(argument => argument == node) else never)
}

// A root, and a path from there to the node.
spec fn Graph.path_to(self, node: Int, root_count: Int) -> (Int, List<Size>) {
  require @is_top_down(root_count), 0 <= node < @nodes.size
  decreases node
  claim 0 <= result.0 < root_count
    and result.1.size <= node
    and @node_at(result.0, result.1) == node

  if node < root_count { return (node, []) }
  (user, at) = @first_use(node)
  (root, path) = @path_to(user, root_count)
  (root, path + [Size(at)])
}

proof fn is_in_the_tree<Label: Key + Copy + Owned>(
  folded: Folded<Label>,
  graph: Graph<Label>,
  forms: [Form],
  term: Term<Label>,
  node: Int,
  root_count: Int,
) {
  require is_fold_of(folded, graph, forms), spells(term, node, graph, forms)
  require graph.is_top_down(root_count)
  require graph.is_tree_of(graph.path_to(node, root_count).0, folded.root, folded.definitions)
  claim folded.is_part_of_root(term)

  (root, path) = graph.path_to(node, root_count)
  prove every rest: List<Size> {
    head_written_at(folded.root, folded.definitions, path + rest)
      == head_written_at(term, folded.definitions, rest)
  } by {
    written_out_has_the_heads(folded.definitions, graph, forms, term, node, rest)
    walks_join(graph, root, path, rest)
  }
}

// Where a node's constructor is written.
spec fn location_of<Label: Key + Copy + Owned>(
  node: Int,
  folded: Folded<Label>,
  graph: Graph<Label>,
  forms: [Form],
) -> Location {
  require is_fold_of(folded, graph, forms), 0 <= node < graph.nodes.size
  require graph.nodes[node].arguments.size > 0
  decreases node

  if forms[node] is :named(name) {
    return Location {
      definition: folded.definitions.find_where(each => each.name == name),
      path: [],
    }
  }

  if node == 0 { return Location { definition: none, path: [] } }
  (user, at) = graph.first_use(node)
  location_of(user, folded, graph, forms).child(at)
}

proof fn node_is_written<Label: Key + Copy + Owned>(
  folded: Folded<Label>,
  graph: Graph<Label>,
  forms: [Form],
  node: Int,
) {
  require is_fold_of(folded, graph, forms), 0 <= node < graph.nodes.size
  require graph.nodes[node].arguments.size > 0
  decreases node

  spec location = location_of(node, folded, graph, forms)
  claim folded.term_at(location) is some(term)
    and has_arguments(term)
    and node_of(location, folded, graph, forms) == node

  if forms[node] is not :named(_) and node > 0 {
    (user, at) = graph.first_use(node)
    node_is_written(folded, graph, forms, user)
    argument_is_written(folded, graph, forms, location_of(user, folded, graph, forms), user, at)
  }
}

proof fn argument_is_written<Label: Key + Copy + Owned>(
  folded: Folded<Label>,
  graph: Graph<Label>,
  forms: [Form],
  location: Location,
  user: Int,
  at: Int,
) {
  require is_fold_of(folded, graph, forms),
    0 <= user < graph.nodes.size,
    0 <= at < graph.nodes[user].arguments.size
  require folded.term_at(location) is some(outer) and has_arguments(outer),
    node_of(location, folded, graph, forms) == user

  spec node = graph.nodes[user].arguments[at]
  claim location.child(at).parent() == location
    and node_of(location.child(at), folded, graph, forms) == node
  claim folded.term_at(location.child(at)) is some(term) and refers_to(term, node, graph, forms)

  location_spells_its_node(folded, graph, forms, location)
}

spec fn is_reference<Label: Key + Copy + Owned>(
  location: Location,
  node: Int,
  folded: Folded<Label>,
  graph: Graph<Label>,
  forms: [Form],
) -> Bool {
  folded.term_at(location) is some(term)
    and refers_to(term, node, graph, forms)
    and node_of(location, folded, graph, forms) == node
}

spec fn has_two_references<Label: Key + Copy + Owned>(
  node: Int,
  folded: Folded<Label>,
  graph: Graph<Label>,
  forms: [Form],
) -> Bool {
  any a: Location {
    any b: Location {
      a != b
        and is_reference(a, node, folded, graph, forms)
        and is_reference(b, node, folded, graph, forms)
    }
  }
}

proof fn shared_has_two_references<Label: Key + Copy + Owned>(
  folded: Folded<Label>,
  graph: Graph<Label>,
  forms: [Form],
  node: Int,
) {
  require is_fold_of(folded, graph, forms), 0 <= node < forms.size
  require graph.is_shared(node), node > 0 or refers_to(folded.root, 0, graph, forms)
  claim has_two_references(node, folded, graph, forms)

  prove every user, each in graph.nodes {
    every at, argument in each.arguments {
      if argument == node and graph.is_used_before(user, at, node) {
        has_two_references(node, folded, graph, forms)
      }
    }
  } by {
    second = location_of(user, folded, graph, forms)
    node_is_written(folded, graph, forms, user)
    argument_is_written(folded, graph, forms, second, user, at)

    // This is the later use. The earlier one is the root, or another argument.
    prove is_reference(second.child(at), node, folded, graph, forms)
    if node == 0 {
      prove is_reference(Location { definition: none, path: [] }, node, folded, graph, forms)
    }

    prove every earlier, other in graph.nodes {
      every position, target in other.arguments {
        if target == node and (earlier != user or position != at) {
          has_two_references(node, folded, graph, forms)
        }
      }
    } by {
      first = location_of(earlier, folded, graph, forms)
      argument_is_written(folded, graph, forms, first, earlier, position)

      // The two uses are at different locations, since their users or their positions differ.
      prove is_reference(first.child(position), node, folded, graph, forms)
        and first.child(position) != second.child(at)
    }
  }
}

// The argument of a repeated wrapper is in each of its copies.
proof fn written_twice_has_two_references<Label: Key + Copy + Owned>(
  folded: Folded<Label>,
  graph: Graph<Label>,
  forms: [Form],
  node: Int,
) {
  require is_fold_of(folded, graph, forms)
  require 0 <= node < forms.size, graph.is_written_twice(node, forms)
  require if node == 0 {
    refers_to(folded.root, 0, graph, forms)
  } else {
    has_user_before(node, node, graph.nodes)
  }

  decreases node
  claim has_two_references(node, folded, graph, forms)

  if graph.is_shared(node) {
    shared_has_two_references(folded, graph, forms, node)
  } else {
    prove every user, form in forms {
      if form is :repeated and graph.wraps(user, node) {
        has_two_references(node, folded, graph, forms)
      }
    } by {
      written_twice_has_two_references(folded, graph, forms, user)
      prove every a: Location {
        every b: Location {
          if a != b
              and is_reference(a, user, folded, graph, forms)
              and is_reference(b, user, folded, graph, forms) {
            has_two_references(node, folded, graph, forms)
          }
        }
      } by {
        argument_is_written(folded, graph, forms, a, user, 0)
        argument_is_written(folded, graph, forms, b, user, 0)
      }
    }
  }
}

proof fn name_is_used_twice<Label: Key + Copy + Owned>(
  folded: Folded<Label>,
  graph: Graph<Label>,
  forms: [Form],
  name: Text,
  node: Int,
) {
  require 0 <= node < forms.size,
    forms[node] == :named(name),
    has_two_references(node, folded, graph, forms)
  claim folded.is_used_twice(name)
}
