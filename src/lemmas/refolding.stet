// Why folding a folded schema changes nothing. The public trees are the same, so they get the same
// graph. Each node's name is the first that unfolds to it, so it gets the same names. And there's
// only one way to write that graph with those names.
part of unfolding

// These definitions are what folding some schema gives.
internal spec fn is_folded<Label: Key + Copy + Owned>(
  definitions: [Definition<Label>],
  public: [Text],
  wrappers: [Label],
) -> Bool {
  opaque

  if public.size == 0 { return definitions.size == 0 }
  any schema: Schema<Label> {
    any names: List<Text?> {
      schema.gives(definitions, names, public) and schema.repeats(wrappers)
    }
  }
}

spec fn Schema.gives(
  self,
  definitions: [Definition<Label>],
  names: [Text?],
  public: [Text],
) -> Bool {
  are_first(public, @public_count, @used) and @is_written_as(definitions, names)
}

proof fn folded_schema_is_unchanged<Label: Key + Copy + Owned>(
  twice: [Definition<Label>],
  second: Schema<Label>,
  new_names: [Text?],
  once: [Definition<Label>],
  public: [Text],
  wrappers: [Label],
) {
  require second.describes(once, public),
    second.gives(twice, new_names, public),
    second.repeats(wrappers)
  require once.size <= 1 << 48
  claim if is_folded(once, public, wrappers) { identical(twice, once) }

  prove every first: Schema<Label> {
    every names: List<Text?> {
      if first.gives(once, names, public) and first.repeats(wrappers) { identical(twice, once) }
    }
  } by {
    graph_is_unchanged(first, names, once, second, public)
    prove every at, node in second.used_nodes {
      node < first.root_count or names[node] is not none
    } by {
      if at >= second.public_count {
        used_name_keeps_its_node(first, names, once, second, public, second.used.key_at(at))
      }
    }

    prove every node, flag in first.repeated { flag == second.repeated[node] } by {
      same_wrappers_are_repeated(first, second, wrappers, node)
    }

    prove every node in 0..names.size { new_names[node] == names[node] } by {
      name_is_unchanged(first, names, once, second, new_names, public, node)
    }

    definitions_are_the_same(first, once, second, twice, names, once.size)
    definitions_are_the_same(second, twice, first, once, names, twice.size)
  }
}

// A node of each graph unfolds to the same tree.
spec fn are_twins<Label: Key + Copy + Owned>(
  left: Graph<Label>,
  a: Int,
  right: Graph<Label>,
  b: Int,
) -> Bool {
  0 <= a < left.nodes.size
    and 0 <= b < right.nodes.size
    and every walk: Walk { left.head_at(a, walk.path) == right.head_at(b, walk.path) }
}

proof fn node_has_one_twin<Label: Key + Copy + Owned>(
  left: Graph<Label>,
  a: Int,
  right: Graph<Label>,
  b: Int,
) {
  require left.has_no_equal_nodes(), right.has_no_equal_nodes()
  require are_twins(left, a, right, b), are_twins(left, min(a, b), right, min(a, b))
  claim a == b
}

proof fn twins_have_twin_arguments<Label: Key + Copy + Owned>(
  left: Graph<Label>,
  right: Graph<Label>,
  node: Int,
) {
  require are_twins(left, node, right, node)
  claim left.nodes[node].head == right.nodes[node].head
    and every at, argument in left.nodes[node].arguments {
      are_twins(left, argument, right, right.nodes[node].arguments[at])
    }

  prove every at, argument in left.nodes[node].arguments {
    every walk: Walk {
      left.head_at(argument, walk.path) == right.head_at(right.nodes[node].arguments[at], walk.path)
    }
  } by {
    first_step(left, node, [at] + walk.path)
    first_step(right, node, [at] + walk.path)
  }
}

spec fn are_twins_below<Label: Key + Copy + Owned>(
  end: Int,
  left: Graph<Label>,
  right: Graph<Label>,
) -> Bool {
  every node in 0..end { are_twins(left, node, right, node) }
}

// If the two differed, the smaller would have been used before, and so have two twins.
proof fn argument_is_the_same<Label: Key + Copy + Owned>(
  first: Schema<Label>,
  second: Schema<Label>,
  user: Int,
  at: Int,
) {
  spec left = first.graph
  spec right = second.graph

  require first.root_count == second.root_count,
    are_twins_below(max(first.root_count, user + 1), left, right)
  require 0 <= user < min(left.nodes.size, right.nodes.size), 0 <= at
  decreases (user, at)

  claim left.nodes[user].arguments.get(at) == right.nodes[user].arguments.get(at)
  claim if left.nodes[user].arguments.get(at) is some(node) { are_twins(left, node, right, node) }

  twins_have_twin_arguments(left, right, user)
  if left.nodes[user].arguments.get(at) is some(a)
      and right.nodes[user].arguments.get(at) is some(b)
      and a != b {
    larger = if a < b { right } else { left }
    prove every earlier in 0..=user {
      every position, node in larger.nodes[earlier].arguments {
        if earlier < user or position < at { are_twins(left, node, right, node) }
      }
    } by {
      argument_is_the_same(first, second, earlier, position)
    }

    node_has_one_twin(left, a, right, b)
  }
}

proof fn nodes_are_twins<Label: Key + Copy + Owned>(
  first: Schema<Label>,
  second: Schema<Label>,
  end: Int,
) {
  require first.root_count == second.root_count,
    are_twins_below(first.root_count, first.graph, second.graph)
  require 0 <= end <= first.graph.nodes.size
  decreases end
  claim are_twins_below(end, first.graph, second.graph) and end <= second.graph.nodes.size

  if end > first.root_count {
    nodes_are_twins(first, second, end - 1)
    (user, at) = first.graph.first_use(end - 1)
    argument_is_the_same(first, second, user, at)
  }
}

proof fn public_node_is_the_same<Label: Key + Copy + Owned>(
  first: Schema<Label>,
  second: Schema<Label>,
  at: Int,
) {
  require first.public_count == second.public_count, 0 <= at < first.public_count
  require every each in 0..first.public_count {
    are_twins(first.graph, first.used_nodes[each], second.graph, second.used_nodes[each])
  }

  decreases at
  claim first.used_nodes[at] == second.used_nodes[at]

  prove every earlier in 0..at { first.used_nodes[earlier] == second.used_nodes[earlier] } by {
    public_node_is_the_same(first, second, earlier)
  }

  if first.used_nodes[at] != second.used_nodes[at] {
    node_has_one_twin(first.graph, first.used_nodes[at], second.graph, second.used_nodes[at])
  }
}

spec fn Schema.has_public_trees_of(self, other: Schema<Label>) -> Bool {
  identical(@graph, other.graph)
    and @root_count == other.root_count
    and @public_count == other.public_count
    and every at in 0..@public_count {
      @used_nodes[at] == other.used_nodes[at] and @used.key_at(at) == other.used.key_at(at)
    }
}

proof fn graphs_are_the_same<Label: Key + Copy + Owned>(
  first: Schema<Label>,
  second: Schema<Label>,
) {
  require first.root_count == second.root_count,
    are_twins_below(first.root_count, first.graph, second.graph)
  claim identical(first.graph, second.graph)

  // Each graph has all of the other's nodes.
  nodes_are_twins(second, first, second.graph.nodes.size)
  nodes_are_twins(first, second, first.graph.nodes.size)
  prove every user, node in first.graph.nodes { identical(node, second.graph.nodes[user]) } by {
    twins_have_twin_arguments(first.graph, second.graph, user)
    prove every at, argument in node.arguments {
      argument == second.graph.nodes[user].arguments[at]
    } by {
      argument_is_the_same(first, second, user, at)
    }
  }
}

proof fn graph_is_unchanged<Label: Key + Copy + Owned>(
  first: Schema<Label>,
  names: [Text?],
  once: [Definition<Label>],
  second: Schema<Label>,
  public: [Text],
) {
  require first.gives(once, names, public), second.describes(once, public)
  claim second.has_public_trees_of(first)

  prove every at in 0..first.public_count { first.used.key_at(at) == second.used.key_at(at) }
  prove every at in 0..first.public_count {
    are_twins(first.graph, first.used_nodes[at], second.graph, second.used_nodes[at])
  } by {
    defined_name_has_its_node(once, first.graph, names, at, first.used_nodes[at])
  }

  prove every at in 0..first.public_count { first.used_nodes[at] == second.used_nodes[at] } by {
    public_node_is_the_same(first, second, at)
  }

  graphs_are_the_same(first, second)
}

// The node's constructor is written where everything that's mentioned is in use, and so is its
// name.
proof fn written_node_is_in_use<Label: Key + Copy + Owned>(
  schema: Schema<Label>,
  names: [Text?],
  folded: Folded<Label>,
  public: [Text],
  node: Int,
) {
  spec graph = schema.graph

  require schema.gives(folded.definitions, names, public), is_fold_of(folded, graph, names)
  require 0 <= node < names.size, graph.nodes[node].arguments.size > 0
  decreases node

  claim if names[node] is some(name) { is_in_use(name, folded.definitions, public) }
  claim folded.term_at(location_of(node, folded, graph, names)) is some(term) and every name: Text {
    if mentions(term, name) { is_in_use(name, folded.definitions, public) }
  }

  use_spreads(folded.definitions, public)
  node_is_written(folded, graph, names, node)
  if node >= schema.root_count {
    (user, at) = graph.first_use(node)
    written_node_is_in_use(schema, names, folded, public, user)
    argument_is_written(folded, graph, names, location_of(user, folded, graph, names), user, at)
  }
}

proof fn name_is_unchanged<Label: Key + Copy + Owned>(
  first: Schema<Label>,
  names: [Text?],
  once: [Definition<Label>],
  second: Schema<Label>,
  new_names: [Text?],
  public: [Text],
  node: Int,
) {
  require first.gives(once, names, public), second.describes(once, public), once.size <= 1 << 48
  require second.has_public_trees_of(first), second.is_named_by(new_names), 0 <= node < names.size
  require first.repeated == second.repeated
  claim new_names[node] == names[node]

  if names[node] is some(name) and new_names[node] is some(new_name) {
    // A public tree has its first public name both times.
    if node >= first.root_count {
      // The old name is used, so the new one is a used name too, and no other has this tree.
      written_node_is_in_use(
        first,
        names,
        Folded { root: :name(name), definitions: once },
        public,
        node,
      )
      used_name_keeps_its_node(first, names, once, second, public, name)
      used_name_keeps_its_node(first, names, once, second, public, new_name)
    }
  }
}

proof fn used_name_keeps_its_node<Label: Key + Copy + Owned>(
  first: Schema<Label>,
  names: [Text?],
  once: [Definition<Label>],
  second: Schema<Label>,
  public: [Text],
  name: Text,
) {
  require first.gives(once, names, public), second.describes(once, public)
  require second.has_public_trees_of(first), second.used.has(name), not public.has(name)
  claim second.used.position(name) is some(position) and names[second.used_nodes[position]] == name

  if second.used.position(name) is some(position)
      and once.find_where(each => each.name == name) is some(at)
      and names.find(name) is some(node) {
    defined_name_has_its_node(once, first.graph, names, at, node)
    term_has_one_node(first.graph, node, second.used_nodes[position], :name(name), once)
  }
}

proof fn definitions_are_the_same<Label: Key + Copy + Owned>(
  first: Schema<Label>,
  once: [Definition<Label>],
  second: Schema<Label>,
  twice: [Definition<Label>],
  names: [Text?],
  end: Int,
) {
  require first.is_written_as(once, names), second.is_written_as(twice, names)
  require second.has_public_trees_of(first), 0 <= end <= once.size
  decreases end
  claim end <= twice.size and every at in 0..end { identical(once[at], twice[at]) }

  if end > 0 {
    at = end - 1
    definitions_are_the_same(first, once, second, twice, names, at)
    if at < first.public_count {
      node_has_one_spelling(once[at].body, twice[at].body, first.used_nodes[at], first.graph, names)
    } else if names.find(once[at].name) is some(node) {
      // Each list has the other's next name somewhere, and both are in order.
      prove is_defined(once[at].name, twice) and at < twice.size
      prove is_defined(twice[at].name, once)
      prove once[at].name == twice[at].name
      node_has_one_spelling(once[at].body, twice[at].body, node, first.graph, names)
    }
  }
}

proof fn node_has_one_spelling<Label: Key + Copy + Owned>(
  a: Term<Label>,
  b: Term<Label>,
  node: Int,
  graph: Graph<Label>,
  names: [Text?],
) {
  require spells(a, node, graph, names),
    spells(b, node, graph, names),
    (a is :name(_)) == (b is :name(_))
  claim identical(a, b)

  if a is :node(_, lefts) and b is :node(_, rights) {
    prove every at, left in lefts { identical(left, rights[at]) } by {
      node_has_one_spelling(left, rights[at], graph.nodes[node].arguments[at], graph, names)
    }
  }
}
