// Reads definitions into a graph of just the public trees.
part of unfolding

// The different parts of the public trees, and the names that they could have.
type Schema<Label: Key + Copy + Owned> {
  // Its first `root_count` nodes are the public trees.
  graph: Graph<Label>,
  root_count: Size,

  // The argument of each wrapper that isn't a public tree.
  wrappers: Map<Size, Size>,

  // The first `public_count` of these are public.
  used: Set<Text>,
  public_count: Size,

  // The node that each used name unfolds to.
  used_nodes: List<Size>,
}
  claim @graph.is_top_down(@root_count) and @graph.has_no_equal_nodes()
  claim every node, argument in @wrappers { node >= @root_count and @graph.wraps(node, argument) }
  claim cycles.meets_every_trap(@used_nodes, @wrappers)
  claim 0 < @public_count <= @used.size and @used_nodes.size == @used.size
  claim every at, node in @used_nodes {
    node < if at < @public_count { @root_count } else { @graph.nodes.size }
  }
  claim skip_no_number(@used_nodes[..@public_count], 0)
    and are_in_order_of_use(@graph.nodes, @root_count)
  claim every root in 0..@root_count {
    any at, node in @used_nodes { at < @public_count and node == root }
  }

// Returns none if there are no public names, though it still checks the definitions.
fn Schema.read(definitions: [Definition<Label>], public: [Text], labels: [Label]) -> Schema<Label>?
    fails DefinitionError {
  claim every fault: DefinitionError {
    if is_real(fault, as_terms<Label>(public), definitions) { fails }
  }

  claim if fails fault { is_real(fault, as_terms<Label>(public), definitions) }
  claim if succeeds {
    if result is some(schema) {
      schema.describes(definitions, public) and schema.has_wrappers_for(labels)
    } else {
      public.size == 0
    }
  }

  used = used_names(definitions, public)
  proof defined_names_add_no_fault(used.keys(), definitions, public)
  trees = unfold_names(used.keys(), definitions)
  if public.is_empty() { return none }

  // There are two graphs, which number their nodes differently. `whole` has every definition's
  // tree, used or not, and `used_in_whole` has each used name's node there.
  whole = trees[0].graph
  used_in_whole = trees.map(tree => tree.root)

  // `graph` has only what the public trees lead to. Its node n is `whole`'s node `kept.key_at(n)`.
  public_count = listed_once(public).size
  var kept = Set<Size>()
  roots = number(edit kept, used_in_whole[..public_count])
  root_count = kept.size
  graph = whole.reachable_from(edit kept)
  prove every at, root in roots { root < root_count and kept.key_at(root) == used_in_whole[at] }
  prove every at, name in used.keys() {
    whole.is_tree_of(used_in_whole[at], :name(name), definitions)
  } by {
    prove used_in_whole[at] == trees[at].root
  }

  proof public_trees_are_kept(
    whole,
    graph,
    kept.keys(),
    used,
    public_count,
    used_in_whole,
    definitions,
    public,
  )
  proof used_trees_are_kept(whole, graph, kept.keys(), used, used_in_whole, definitions, public)

  // From here on, every node is one of `graph`'s.
  used_nodes = used_in_whole.map(node => {
    Size(kept.position(node) else panic("a used tree is in a public one"))
  })

  prove every at, root in roots { used_nodes[at] == root }
  wrappers = graph.find_wrappers(root_count, labels)
  proof cycles_have_used_names(graph, root_count, wrappers, used_nodes, used, definitions, public)
  Schema { graph, root_count, wrappers, used, public_count, used_nodes }
}

fn unfold_names<Label: Key + Copy + Owned>(
  names: [Text],
  definitions: [Definition<Label>],
) -> List<Tree<Label>> fails DefinitionError {
  claim every fault: DefinitionError {
    if is_real(fault, as_terms<Label>(names), definitions) { fails }
  }

  claim if fails fault { is_real(fault, as_terms<Label>(names), definitions) }
  claim if succeeds { definitions.all_distinct(each => each.name) }
  claim if succeeds {
    result.size == names.size and every at, name in names {
      is_defined(name, definitions)
        and result[0].graph.is_tree_of(result[at].root, :name(name), definitions)
    }
  }

  roots = names.map(name => Term<Label>.name(name))
  trees = unfold_all(roots, definitions)
  prove every each in definitions { not is_real(:defined_twice(each.name), roots, definitions) }
  prove every each in definitions { not is_defined_twice(each.name, definitions) }
  prove every at, name in names { is_defined(name, definitions) } by {
    prove mentions(roots[at], name) and not is_real(:undefined(name), roots, definitions)
  }

  trees
}
