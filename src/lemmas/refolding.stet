// Why folding a folded schema changes nothing. The public trees are the same, so they get the same
// graph. Each node's name is the first that unfolds to it, so it gets the same names. And there's
// only one way to write that graph with those names.
part of unfolding

// These definitions are what folding some schema gives.
internal spec fn is_folded<Label: Key + Copy + Owned>(
  definitions: [Definition<Label>],
  public: [Text],
  wrappers: [Label],
) -> Bool {
  opaque

  if public.size == 0 { return definitions.size == 0 }
  any schema: Schema<Label> {
    any forms: List<Form> {
      schema.gives(definitions, forms, public) and schema.has_wrappers_for(wrappers)
    }
  }
}

spec fn Schema.gives(
  self,
  definitions: [Definition<Label>],
  forms: [Form],
  public: [Text],
) -> Bool {
  are_first(public, @public_count, @used) and @is_written_as(definitions, forms)
}

proof fn folded_schema_is_unchanged<Label: Key + Copy + Owned>(
  twice: [Definition<Label>],
  second: Schema<Label>,
  new_forms: [Form],
  once: [Definition<Label>],
  public: [Text],
  wrappers: [Label],
) {
  require second.describes(once, public),
    second.gives(twice, new_forms, public),
    second.has_wrappers_for(wrappers)
  require once.size <= Size.max_items()
  claim if is_folded(once, public, wrappers) { identical(twice, once) }

  prove every first: Schema<Label> {
    every forms: List<Form> {
      if first.gives(once, forms, public) and first.has_wrappers_for(wrappers) {
        identical(twice, once)
      }
    }
  } by {
    graph_is_unchanged(first, forms, once, second, public)
    prove every at, node in second.used_nodes {
      node < first.root_count or forms[node] is :named(_)
    } by {
      if at >= second.public_count {
        used_name_keeps_its_node(first, forms, once, second, public, second.used.key_at(at))
      }
    }

    same_wrappers_are_in_place(first, second, wrappers)
    prove every node in 0..first.graph.nodes.size {
      (forms[node] is :repeated) == (new_forms[node] is :repeated)
    } by {
      same_wrappers_are_repeated(first, forms, second, new_forms, node)
    }

    prove every node in 0..forms.size { new_forms[node] == forms[node] } by {
      form_is_unchanged(first, forms, once, second, new_forms, public, node)
    }

    definitions_are_the_same(first, once, second, twice, forms, once.size)
    definitions_are_the_same(second, twice, first, once, forms, twice.size)
  }
}

// A node of each graph unfolds to the same tree.
spec fn are_twins<Label: Key + Copy + Owned>(
  left: Graph<Label>,
  a: Int,
  right: Graph<Label>,
  b: Int,
) -> Bool {
  0 <= a < left.nodes.size
    and 0 <= b < right.nodes.size
    and every walk: Walk { left.head_at(a, walk.path) == right.head_at(b, walk.path) }
}

proof fn node_has_one_twin<Label: Key + Copy + Owned>(
  left: Graph<Label>,
  a: Int,
  right: Graph<Label>,
  b: Int,
) {
  require left.has_no_equal_nodes(), right.has_no_equal_nodes()
  require are_twins(left, a, right, b), are_twins(left, min(a, b), right, min(a, b))
  claim a == b
}

proof fn twins_have_twin_arguments<Label: Key + Copy + Owned>(
  left: Graph<Label>,
  right: Graph<Label>,
  node: Int,
) {
  require are_twins(left, node, right, node)
  claim left.nodes[node].head == right.nodes[node].head
    and every at, argument in left.nodes[node].arguments {
      are_twins(left, argument, right, right.nodes[node].arguments[at])
    }

  prove every at, argument in left.nodes[node].arguments {
    every walk: Walk {
      left.head_at(argument, walk.path) == right.head_at(right.nodes[node].arguments[at], walk.path)
    }
  } by {
    first_step(left, node, [at] + walk.path)
  }
}

spec fn are_twins_below<Label: Key + Copy + Owned>(
  end: Int,
  left: Graph<Label>,
  right: Graph<Label>,
) -> Bool {
  every node in 0..end { are_twins(left, node, right, node) }
}

// If the two differed, the smaller would have been used before, and so have two twins.
proof fn argument_is_the_same<Label: Key + Copy + Owned>(
  first: Schema<Label>,
  second: Schema<Label>,
  user: Int,
  at: Int,
) {
  spec left = first.graph
  spec right = second.graph

  require first.root_count == second.root_count,
    are_twins_below(max(first.root_count, user + 1), left, right)
  require 0 <= user < min(left.nodes.size, right.nodes.size), 0 <= at
  decreases (user, at)

  claim left.nodes[user].arguments.get(at) == right.nodes[user].arguments.get(at)
  claim if left.nodes[user].arguments.get(at) is some(node) { are_twins(left, node, right, node) }

  twins_have_twin_arguments(left, right, user)
  if left.nodes[user].arguments.get(at) is some(a)
      and right.nodes[user].arguments.get(at) is some(b)
      and a != b {
    larger = if a < b { right } else { left }
    prove every earlier in 0..=user {
      every position, node in larger.nodes[earlier].arguments {
        if earlier < user or position < at { are_twins(left, node, right, node) }
      }
    } by {
      argument_is_the_same(first, second, earlier, position)
    }

    node_has_one_twin(left, a, right, b)
  }
}

proof fn nodes_are_twins<Label: Key + Copy + Owned>(
  first: Schema<Label>,
  second: Schema<Label>,
  end: Int,
) {
  require first.root_count == second.root_count,
    are_twins_below(first.root_count, first.graph, second.graph)
  require 0 <= end <= first.graph.nodes.size
  decreases end
  claim are_twins_below(end, first.graph, second.graph) and end <= second.graph.nodes.size

  if end > first.root_count {
    nodes_are_twins(first, second, end - 1)
    (user, at) = first.graph.first_use(end - 1)
    argument_is_the_same(first, second, user, at)
  }
}

proof fn public_node_is_the_same<Label: Key + Copy + Owned>(
  first: Schema<Label>,
  second: Schema<Label>,
  at: Int,
) {
  require first.public_count == second.public_count, 0 <= at < first.public_count
  require every each in 0..first.public_count {
    are_twins(first.graph, first.used_nodes[each], second.graph, second.used_nodes[each])
  }

  decreases at
  claim first.used_nodes[at] == second.used_nodes[at]

  prove every earlier in 0..at { first.used_nodes[earlier] == second.used_nodes[earlier] } by {
    public_node_is_the_same(first, second, earlier)
  }

  if first.used_nodes[at] != second.used_nodes[at] {
    node_has_one_twin(first.graph, first.used_nodes[at], second.graph, second.used_nodes[at])
  }
}

spec fn Schema.has_public_trees_of(self, other: Schema<Label>) -> Bool {
  identical(@graph, other.graph)
    and @root_count == other.root_count
    and @public_count == other.public_count
    and every at in 0..@public_count {
      @used_nodes[at] == other.used_nodes[at] and @used.key_at(at) == other.used.key_at(at)
    }
}

proof fn graphs_are_the_same<Label: Key + Copy + Owned>(
  first: Schema<Label>,
  second: Schema<Label>,
) {
  require first.root_count == second.root_count,
    are_twins_below(first.root_count, first.graph, second.graph)
  claim identical(first.graph, second.graph)

  // Each graph has all of the other's nodes.
  nodes_are_twins(second, first, second.graph.nodes.size)
  nodes_are_twins(first, second, first.graph.nodes.size)
  prove every user, node in first.graph.nodes { identical(node, second.graph.nodes[user]) } by {
    prove every at, argument in node.arguments {
      argument == second.graph.nodes[user].arguments[at]
    } by {
      argument_is_the_same(first, second, user, at)
    }
  }
}

proof fn graph_is_unchanged<Label: Key + Copy + Owned>(
  first: Schema<Label>,
  forms: [Form],
  once: [Definition<Label>],
  second: Schema<Label>,
  public: [Text],
) {
  require first.gives(once, forms, public), second.describes(once, public)
  claim second.has_public_trees_of(first)

  prove every at in 0..first.public_count { first.used.key_at(at) == second.used.key_at(at) }
  prove every at in 0..first.public_count {
    are_twins(first.graph, first.used_nodes[at], second.graph, second.used_nodes[at])
  } by {
    defined_name_has_its_node(once, first.graph, forms, at, first.used_nodes[at])
  }

  prove every at in 0..first.public_count { first.used_nodes[at] == second.used_nodes[at] } by {
    public_node_is_the_same(first, second, at)
  }

  graphs_are_the_same(first, second)
}

// The node's constructor is written where everything that's mentioned is in use, and so is its
// name.
proof fn written_node_is_in_use<Label: Key + Copy + Owned>(
  schema: Schema<Label>,
  forms: [Form],
  folded: Folded<Label>,
  public: [Text],
  node: Int,
) {
  spec graph = schema.graph

  require schema.gives(folded.definitions, forms, public), is_fold_of(folded, graph, forms)
  require 0 <= node < forms.size, graph.nodes[node].arguments.size > 0
  decreases node

  claim if forms[node] is :named(name) { is_in_use(name, folded.definitions, public) }
  claim folded.term_at(location_of(node, folded, graph, forms)) is some(term) and every name: Text {
    if mentions(term, name) { is_in_use(name, folded.definitions, public) }
  }

  use_spreads(folded.definitions, public)
  node_is_written(folded, graph, forms, node)
  if node >= schema.root_count {
    (user, at) = graph.first_use(node)
    written_node_is_in_use(schema, forms, folded, public, user)
    argument_is_written(folded, graph, forms, location_of(user, folded, graph, forms), user, at)
  }
}

proof fn form_is_unchanged<Label: Key + Copy + Owned>(
  first: Schema<Label>,
  forms: [Form],
  once: [Definition<Label>],
  second: Schema<Label>,
  new_forms: [Form],
  public: [Text],
  node: Int,
) {
  require first.gives(once, forms, public),
    second.describes(once, public),
    once.size <= Size.max_items()
  require second.has_public_trees_of(first), second.has_forms(new_forms), 0 <= node < forms.size
  require every at, form in forms { (form is :repeated) == (new_forms[at] is :repeated) }
  claim new_forms[node] == forms[node]

  if forms[node] is :named(name) and new_forms[node] is :named(new_name) {
    // A public tree has its first public name both times.
    if node >= first.root_count {
      // The old name is used, so the new one is a used name too, and no other has this tree.
      written_node_is_in_use(
        first,
        forms,
        Folded { root: :name(name), definitions: once },
        public,
        node,
      )
      used_name_keeps_its_node(first, forms, once, second, public, name)
      used_name_keeps_its_node(first, forms, once, second, public, new_name)
    }
  }
}

proof fn used_name_keeps_its_node<Label: Key + Copy + Owned>(
  first: Schema<Label>,
  forms: [Form],
  once: [Definition<Label>],
  second: Schema<Label>,
  public: [Text],
  name: Text,
) {
  require first.gives(once, forms, public), second.describes(once, public)
  require second.has_public_trees_of(first), second.used.has(name), not public.has(name)
  claim second.used.position(name) is some(position)
    and forms[second.used_nodes[position]] == :named(name)

  if second.used.position(name) is some(position)
      and once.find_where(each => each.name == name) is some(at)
      and forms.find(:named(name)) is some(node) {
    defined_name_has_its_node(once, first.graph, forms, at, node)
    term_has_one_node(first.graph, node, second.used_nodes[position], :name(name), once)
  }
}

proof fn definitions_are_the_same<Label: Key + Copy + Owned>(
  first: Schema<Label>,
  once: [Definition<Label>],
  second: Schema<Label>,
  twice: [Definition<Label>],
  forms: [Form],
  end: Int,
) {
  require first.is_written_as(once, forms), second.is_written_as(twice, forms)
  require second.has_public_trees_of(first), 0 <= end <= once.size
  decreases end
  claim end <= twice.size and every at in 0..end { identical(once[at], twice[at]) }

  if end > 0 {
    at = end - 1
    definitions_are_the_same(first, once, second, twice, forms, at)
    if at < first.public_count {
      node_has_one_spelling(once[at].body, twice[at].body, first.used_nodes[at], first.graph, forms)
    } else if forms.find(:named(once[at].name)) is some(node) {
      // Each list has the other's next name somewhere, and both are in order.
      prove is_defined(once[at].name, twice) and at < twice.size
      prove is_defined(twice[at].name, once)
      prove once[at].name == twice[at].name
      node_has_one_spelling(once[at].body, twice[at].body, node, first.graph, forms)
    }
  }
}

proof fn node_has_one_spelling<Label: Key + Copy + Owned>(
  a: Term<Label>,
  b: Term<Label>,
  node: Int,
  graph: Graph<Label>,
  forms: [Form],
) {
  require spells(a, node, graph, forms),
    spells(b, node, graph, forms),
    (a is :name(_)) == (b is :name(_))
  claim identical(a, b)

  if a is :node(_, lefts) and b is :node(_, rights) {
    prove every at, left in lefts { identical(left, rights[at]) } by {
      node_has_one_spelling(left, rights[at], graph.nodes[node].arguments[at], graph, forms)
    }
  }
}
