// Why a fold repeats no part and has no spare name: each node that has arguments is written at
// exactly one location, unless it's a repeated wrapper, and no two nodes are equal.
part of unfolding

spec fn is_fold_of<Label: Key + Copy + Owned>(
  folded: Folded<Label>,
  graph: Graph<Label>,
  names: [Text?],
) -> Bool {
  graph.can_be_written_with(names) and is_written_out(folded, graph, names)
}

proof fn written_out_only_repeats_wrappers<Label: Key + Copy + Owned>(
  folded: Folded<Label>,
  graph: Graph<Label>,
  names: [Text?],
  repeated: [Bool],
  wrappers: [Label],
) {
  require is_fold_of(folded, graph, names), graph.has_no_equal_nodes()
  require graph.only_repeats(repeated, names), graph.are_wrappers(repeated, wrappers)
  claim folded.only_repeats_wrappers(wrappers)

  prove every a: Location {
    every b: Location {
      if folded.term_at(a) is some(first)
          and folded.term_at(b) is some(second)
          and has_arguments(first)
          and has_arguments(second)
          and unfold_alike(first, second, folded.definitions) {
        a == b or is_wrapper(first, wrappers) and a.path.size > 0 and b.path.size > 0
      }
    }
  } by {
    equal_parts_are_one(folded, graph, names, repeated, wrappers, a, b)
  }
}

proof fn written_out_needs_every_name<Label: Key + Copy + Owned>(
  folded: Folded<Label>,
  graph: Graph<Label>,
  names: [Text?],
  repeated: [Bool],
) {
  require is_fold_of(folded, graph, names), graph.is_top_down(1)
  require graph.is_named_by(names, 0, repeated), not repeated.has(true)
  require refers_to(folded.root, 0, graph, names),
    define_names_from(0, folded.definitions, graph, names)
  claim folded.needs_every_name()

  prove every walk: Walk {
    graph.head_at(0, walk.path) == head_written_at(folded.root, folded.definitions, walk.path)
  } by {
    written_out_has_the_heads(folded.definitions, graph, names, folded.root, 0, walk.path)
  }

  prove every each in folded.definitions {
    every node in 0..names.size {
      if defines(each, node, graph, names) {
        folded.is_part_of_root(each.body) and folded.is_used_twice(each.name)
      }
    }
  } by {
    is_in_the_tree(folded, graph, names, each.body, node, 1)
    shared_has_two_references(folded, graph, names, node)
    name_is_used_twice(folded, graph, names, each.name, node)
  }
}

spec fn Location.parent(self) -> Location {
  Location { ..self, path: @path[..max(@path.size - 1, 0)] }
}

spec fn Location.child(self, at: Int) -> Location { Location { ..self, path: @path + [at] } }

// The node that's written at a location.
spec fn node_of<Label: Key + Copy + Owned>(
  location: Location,
  folded: Folded<Label>,
  graph: Graph<Label>,
  names: [Text?],
) -> Int? {
  start = if location.definition is some(at) {
    try names.find((try folded.definitions.get(at)).name)
  } else {
    0
  }

  graph.node_at(start, location.path)
}

proof fn location_spells_its_node<Label: Key + Copy + Owned>(
  folded: Folded<Label>,
  graph: Graph<Label>,
  names: [Text?],
  location: Location,
) {
  require is_fold_of(folded, graph, names)
  decreases location.path.size
  claim if folded.term_at(location) is some(term)
      and (location.path.size > 0 or has_arguments(term)) {
    node_of(location, folded, graph, names) is some(node)
      and spells(term, node, graph, names)
      and if location.path.size == 0 and location.definition is not none {
        term is :node(_, _) and names[node] is not none
      } else {
        refers_to(term, node, graph, names)
      }
  }

  if location.path.size > 0 {
    location_spells_its_node(folded, graph, names, location.parent())
  }
}

proof fn equal_parts_are_one<Label: Key + Copy + Owned>(
  folded: Folded<Label>,
  graph: Graph<Label>,
  names: [Text?],
  repeated: [Bool],
  wrappers: [Label],
  a: Location,
  b: Location,
) {
  require is_fold_of(folded, graph, names), graph.has_no_equal_nodes()
  require graph.only_repeats(repeated, names), graph.are_wrappers(repeated, wrappers)
  require folded.term_at(a) is some(first)
    and folded.term_at(b) is some(second)
    and has_arguments(first)
    and has_arguments(second)
    and unfold_alike(first, second, folded.definitions)
  claim a == b
    or folded.term_at(a) is some(term)
      and is_wrapper(term, wrappers)
      and a.path.size > 0
      and b.path.size > 0

  location_spells_its_node(folded, graph, names, a)
  location_spells_its_node(folded, graph, names, b)
  if folded.term_at(a) is some(first)
      and node_of(a, folded, graph, names) is some(left)
      and folded.term_at(b) is some(second)
      and node_of(b, folded, graph, names) is some(right) {
    prove every path: List<Size> { graph.head_at(left, path) == graph.head_at(right, path) } by {
      written_out_has_the_heads(folded.definitions, graph, names, first, left, path)
      written_out_has_the_heads(folded.definitions, graph, names, second, right, path)
    }

    prove left == right
    if not repeated[left] { node_is_written_once(folded, graph, names, repeated, a, b) }
  }
}

proof fn node_is_written_once<Label: Key + Copy + Owned>(
  folded: Folded<Label>,
  graph: Graph<Label>,
  names: [Text?],
  repeated: [Bool],
  a: Location,
  b: Location,
) {
  require is_fold_of(folded, graph, names), graph.only_repeats(repeated, names)
  require folded.term_at(a) is some(first) and has_arguments(first)
  require folded.term_at(b) is some(second) and has_arguments(second)
  require node_of(a, folded, graph, names) == node_of(b, folded, graph, names)
  require node_of(a, folded, graph, names) is some(node) and not repeated[node]
  decreases a.path.size
  claim a == b

  inner_part_has_one_use(folded, graph, names, repeated, a)
  inner_part_has_one_use(folded, graph, names, repeated, b)
  if a.path.size > 0 and b.path.size > 0 {
    node_is_written_once(folded, graph, names, repeated, a.parent(), b.parent())
  }
}

// A part that's written inside another isn't the root or named. If it isn't repeated, then nor is
// the other, and that's its node's only use.
proof fn inner_part_has_one_use<Label: Key + Copy + Owned>(
  folded: Folded<Label>,
  graph: Graph<Label>,
  names: [Text?],
  repeated: [Bool],
  location: Location,
) {
  require is_fold_of(folded, graph, names), graph.only_repeats(repeated, names)
  require folded.term_at(location) is some(term) and has_arguments(term)
  require node_of(location, folded, graph, names) is some(inner) and not repeated[inner]
  claim if location.path.size > 0 {
    folded.term_at(location.parent()) is some(outer)
      and has_arguments(outer)
      and node_of(location, folded, graph, names) is some(node)
      and node_of(location.parent(), folded, graph, names) is some(outer_node)
      and not repeated[outer_node]
      and node != 0
      and names[node] is none
      and every user, each in graph.nodes {
        every at, argument in each.arguments {
          (argument == node)
            == (node_of(location.parent(), folded, graph, names) == user
              and at == location.path[location.path.size - 1])
        }
      }
  }

  location_spells_its_node(folded, graph, names, location)
}

// The first node that has this one as an argument, and which argument that is.
spec fn Graph.first_use(self, node: Int) -> (Int, Int) {
  require has_user_before(node, node, @nodes)
  claim 0 <= result.0 < node and @nodes[result.0].arguments.get(result.1) == node

  user = @nodes.find_where(each => each.arguments.has(node)) else never
  (user, @nodes[user].arguments.find_where(argument => argument == node) else never)
}

// A root, and a path from there to the node.
spec fn Graph.path_to(self, node: Int, root_count: Int) -> (Int, List<Size>) {
  require @is_top_down(root_count), 0 <= node < @nodes.size
  decreases node
  claim 0 <= result.0 < root_count
    and result.1.size <= node
    and @node_at(result.0, result.1) == node

  if node < root_count { return (node, []) }
  (user, at) = @first_use(node)
  (root, path) = @path_to(user, root_count)
  (root, path + [Size(at)])
}

proof fn is_in_the_tree<Label: Key + Copy + Owned>(
  folded: Folded<Label>,
  graph: Graph<Label>,
  names: [Text?],
  term: Term<Label>,
  node: Int,
  root_count: Int,
) {
  require is_fold_of(folded, graph, names), spells(term, node, graph, names)
  require graph.is_top_down(root_count)
  require graph.is_tree_of(graph.path_to(node, root_count).0, folded.root, folded.definitions)
  claim folded.is_part_of_root(term)

  (root, path) = graph.path_to(node, root_count)
  prove every rest: List<Size> {
    head_written_at(folded.root, folded.definitions, path + rest)
      == head_written_at(term, folded.definitions, rest)
  } by {
    written_out_has_the_heads(folded.definitions, graph, names, term, node, rest)
    walks_join(graph, root, path, rest)
  }
}

// Where a node's constructor is written.
spec fn location_of<Label: Key + Copy + Owned>(
  node: Int,
  folded: Folded<Label>,
  graph: Graph<Label>,
  names: [Text?],
) -> Location {
  require is_fold_of(folded, graph, names), 0 <= node < graph.nodes.size
  require graph.nodes[node].arguments.size > 0
  decreases node

  if names[node] is some(name) {
    return Location {
      definition: folded.definitions.find_where(each => each.name == name),
      path: [],
    }
  }

  if node == 0 { return Location { definition: none, path: [] } }
  (user, at) = graph.first_use(node)
  location_of(user, folded, graph, names).child(at)
}

proof fn node_is_written<Label: Key + Copy + Owned>(
  folded: Folded<Label>,
  graph: Graph<Label>,
  names: [Text?],
  node: Int,
) {
  require is_fold_of(folded, graph, names), 0 <= node < graph.nodes.size
  require graph.nodes[node].arguments.size > 0
  decreases node

  spec location = location_of(node, folded, graph, names)
  claim folded.term_at(location) is some(term)
    and has_arguments(term)
    and node_of(location, folded, graph, names) == node

  if names[node] is none and node > 0 {
    (user, at) = graph.first_use(node)
    node_is_written(folded, graph, names, user)
    argument_is_written(folded, graph, names, location_of(user, folded, graph, names), user, at)
  }
}

proof fn argument_is_written<Label: Key + Copy + Owned>(
  folded: Folded<Label>,
  graph: Graph<Label>,
  names: [Text?],
  location: Location,
  user: Int,
  at: Int,
) {
  require is_fold_of(folded, graph, names),
    0 <= user < graph.nodes.size,
    0 <= at < graph.nodes[user].arguments.size
  require folded.term_at(location) is some(outer) and has_arguments(outer),
    node_of(location, folded, graph, names) == user

  spec node = graph.nodes[user].arguments[at]
  claim location.child(at).parent() == location
    and node_of(location.child(at), folded, graph, names) == node
  claim folded.term_at(location.child(at)) is some(term) and refers_to(term, node, graph, names)

  location_spells_its_node(folded, graph, names, location)
}

spec fn is_reference<Label: Key + Copy + Owned>(
  location: Location,
  node: Int,
  folded: Folded<Label>,
  graph: Graph<Label>,
  names: [Text?],
) -> Bool {
  folded.term_at(location) is some(term)
    and refers_to(term, node, graph, names)
    and node_of(location, folded, graph, names) == node
}

spec fn has_two_references<Label: Key + Copy + Owned>(
  node: Int,
  folded: Folded<Label>,
  graph: Graph<Label>,
  names: [Text?],
) -> Bool {
  any a: Location {
    any b: Location {
      a != b
        and is_reference(a, node, folded, graph, names)
        and is_reference(b, node, folded, graph, names)
    }
  }
}

proof fn shared_has_two_references<Label: Key + Copy + Owned>(
  folded: Folded<Label>,
  graph: Graph<Label>,
  names: [Text?],
  node: Int,
) {
  require is_fold_of(folded, graph, names), 0 <= node < names.size
  require graph.is_shared(node), node > 0 or refers_to(folded.root, 0, graph, names)
  claim has_two_references(node, folded, graph, names)

  prove every user, each in graph.nodes {
    every at, argument in each.arguments {
      if argument == node and graph.is_used_before(user, at, node) {
        has_two_references(node, folded, graph, names)
      }
    }
  } by {
    second = location_of(user, folded, graph, names)
    node_is_written(folded, graph, names, user)
    argument_is_written(folded, graph, names, second, user, at)

    // This is the later use. The earlier one is the root, or another argument.
    prove is_reference(second.child(at), node, folded, graph, names)
    if node == 0 {
      prove is_reference(Location { definition: none, path: [] }, node, folded, graph, names)
    }

    prove every earlier, other in graph.nodes {
      every position, target in other.arguments {
        if target == node and (earlier != user or position != at) {
          has_two_references(node, folded, graph, names)
        }
      }
    } by {
      first = location_of(earlier, folded, graph, names)
      argument_is_written(folded, graph, names, first, earlier, position)

      // The two uses are at different locations, since their users or their positions differ.
      prove is_reference(first.child(position), node, folded, graph, names)
        and first.child(position) != second.child(at)
    }
  }
}

// The argument of a repeated wrapper is in each of its copies.
proof fn written_twice_has_two_references<Label: Key + Copy + Owned>(
  folded: Folded<Label>,
  graph: Graph<Label>,
  names: [Text?],
  repeated: [Bool],
  node: Int,
) {
  require is_fold_of(folded, graph, names), graph.only_repeats(repeated, names)
  require every at, flag in repeated {
    if flag { graph.is_written_twice(at, repeated) }
  }

  require 0 <= node < names.size, graph.is_written_twice(node, repeated)
  require if node == 0 {
    refers_to(folded.root, 0, graph, names)
  } else {
    has_user_before(node, node, graph.nodes)
  }

  decreases node
  claim has_two_references(node, folded, graph, names)

  if graph.is_shared(node) {
    shared_has_two_references(folded, graph, names, node)
  } else {
    prove every user, flag in repeated {
      if flag and graph.wraps(user, node) { has_two_references(node, folded, graph, names) }
    } by {
      written_twice_has_two_references(folded, graph, names, repeated, user)
      prove every a: Location {
        every b: Location {
          if a != b
              and is_reference(a, user, folded, graph, names)
              and is_reference(b, user, folded, graph, names) {
            has_two_references(node, folded, graph, names)
          }
        }
      } by {
        argument_is_written(folded, graph, names, a, user, 0)
        argument_is_written(folded, graph, names, b, user, 0)
      }
    }
  }
}

proof fn name_is_used_twice<Label: Key + Copy + Owned>(
  folded: Folded<Label>,
  graph: Graph<Label>,
  names: [Text?],
  name: Text,
  node: Int,
) {
  require 0 <= node < names.size,
    names[node] == name,
    has_two_references(node, folded, graph, names)
  claim folded.is_used_twice(name)
}
