// Why a folded schema can replace the one that was given, and why its report is true.
part of unfolding

spec fn Schema.describes(self, definitions: [Definition<Label>], public: [Text]) -> Bool {
  are_first(public, @public_count, @used)
    and (every each in definitions {
      @used.has(each.name) == is_in_use(each.name, definitions, public)
    })
    and every at, node in @used_nodes {
      is_defined(@used.key_at(at), definitions)
        and @graph.is_tree_of(node, :name(@used.key_at(at)), definitions)
    }
}

// The public names are just the first `count` of the used ones.
spec fn are_first(public: [Text], count: Int, used: Set<Text>) -> Bool {
  0 <= count <= used.size and used.keys()[..count] == without_repeats(public) and every name: Text {
    public.has(name) == (used.position(name) is some(at) and at < count)
  }
}

spec fn without_repeats(names: [Text]) -> [Text] {
  opaque

  last = names.last() else return []
  before = without_repeats(names[..names.size - 1])
  if before.has(last) { before } else { before + [last] }
}

// These are the forms that the schema's nodes get, apart from which names are made up.
spec fn Schema.has_forms(self, forms: [Form]) -> Bool {
  @graph.can_be_written_with(forms)
    and @graph.has_no_spare_name(forms, @root_count)
    and @has_first_names(forms)
    and every node: Size {
      node >= forms.size or match forms[node] {
        :bare => true
        :once => node >= @root_count
        :repeated => @is_in_place(node)
        :named(_) => not @is_in_place(node)
      }
    }
}

// A used name only names its own node, and no later one names that node in its place.
spec fn Schema.has_first_names(self, forms: [Form]) -> Bool {
  require forms.size == @graph.nodes.size

  (every node, form in forms {
    if form is :named(name) and @used.position(name) is some(at) { @used_nodes[at] == node }
  })
    and every at, node in @used_nodes {
      if forms[node] is :named(name) { @used.position(name) is some(first) and first <= at }
    }
}

spec fn Schema.is_written_as(self, definitions: [Definition<Label>], forms: [Form]) -> Bool {
  @has_forms(forms)
    and define_graph(definitions, @graph, forms)
    and are_in_node_order(definitions, @public_count, forms)
    and definitions.size >= @public_count
    and every at, each in definitions {
      if at < @public_count {
        each.name == @used.key_at(at)
          and (defines(each, @used_nodes[at], @graph, forms)
            or points_at(each, @used_nodes[at], @graph, forms))
      } else {
        any node in @root_count..forms.size { defines(each, node, @graph, forms) }
      }
    }
}

// The definitions in `placed` have been put in, and each other public name is still a reference.
spec fn Schema.is_partly_written_as(
  self,
  definitions: [Definition<Label>],
  placed: [Definition<Label>],
  forms: [Form],
) -> Bool {
  definitions.size >= @public_count
    and definitions.all_distinct(each => each.name)
    and are_in_node_order(definitions, @public_count, forms)
    and (every each in placed { is_defined(each.name, definitions) })
    and every at, each in definitions {
      if at < @public_count {
        each.name == @used.key_at(at)
          and if is_defined(each.name, placed) {
            defines(each, @used_nodes[at], @graph, forms)
          } else {
            refers_to(each.body, @used_nodes[at], @graph, forms)
          }
      } else {
        is_defined(each.name, placed)
          and any node in @root_count..forms.size { defines(each, node, @graph, forms) }
      }
    }
}

proof fn defined_names_add_no_fault<Label: Key + Copy + Owned>(
  used: [Text],
  definitions: [Definition<Label>],
  public: [Text],
) {
  require every name in public { used.has(name) }
  require every name in used { public.has(name) or is_defined(name, definitions) }
  claim every fault: DefinitionError {
    is_real(fault, as_terms<Label>(used), definitions)
      == is_real(fault, as_terms<Label>(public), definitions)
  }
}

proof fn defined_name_has_its_node<Label: Key + Copy + Owned>(
  definitions: [Definition<Label>],
  graph: Graph<Label>,
  forms: [Form],
  at: Int,
  node: Int,
) {
  require define_graph(definitions, graph, forms), 0 <= at < definitions.size
  require defines(definitions[at], node, graph, forms)
    or points_at(definitions[at], node, graph, forms)
  claim graph.is_tree_of(node, :name(definitions[at].name), definitions)

  Definition { name, body } = definitions[at]

  one_more_changes_nothing(body, definitions, definitions.size - 1)
  prove every walk: Walk {
    graph.head_at(node, walk.path) == head_written_at(:name(name), definitions, walk.path)
  } by {
    written_out_has_the_heads(definitions, graph, forms, body, node, walk.path)
  }
}

proof fn defined_name_keeps_its_tree<Label: Key + Copy + Owned>(
  name: Text,
  folded: FoldedSchema<Label>,
  schema: Schema<Label>,
  forms: [Form],
  before: [Definition<Label>],
  public: [Text],
) {
  require schema.describes(before, public), schema.is_written_as(folded.definitions, forms)
  require schema.used.has(name), is_defined(name, folded.definitions)
  claim folded.keeps_tree_of(name, before)

  if schema.used.position(name) is some(position)
      and folded.definitions.find_where(each => each.name == name) is some(at) {
    node = schema.used_nodes[position]
    prove every path: List<Size> {
      head_written_at(:name(name), folded.definitions, path)
        == head_written_at(:name(name), before, path)
    } by {
      defined_name_has_its_node(folded.definitions, schema.graph, forms, at, node)
    }
  }
}

proof fn written_schema_can_replace<Label: Key + Copy + Owned>(
  folded: FoldedSchema<Label>,
  schema: Schema<Label>,
  forms: [Form],
  before: [Definition<Label>],
  public: [Text],
) {
  require schema.describes(before, public), schema.is_written_as(folded.definitions, forms)
  claim folded.can_replace(before, public)

  written_out_is_accepted([], folded.definitions, schema.graph, forms)
  prove every name in public { folded.keeps_tree_of(name, before) } by {
    defined_name_keeps_its_tree(name, folded, schema, forms, before, public)
  }
}

proof fn fate_is_true<Label: Key + Copy + Owned>(
  name: Text,
  folded: FoldedSchema<Label>,
  schema: Schema<Label>,
  forms: [Form],
  before: [Definition<Label>],
  public: [Text],
) {
  require schema.describes(before, public), schema.is_written_as(folded.definitions, forms)
  require is_defined(name, before), schema.used.has(name) or not forms.has(:named(name))
  claim folded.is_fate_of(schema.fate_of(name, forms), name, before, public)

  fate = schema.fate_of(name, forms)
  if fate is :kept {
    defined_name_keeps_its_tree(name, folded, schema, forms, before, public)
  }

  if fate is :merged_into(other) and schema.used.position(name) is some(at) {
    defined_name_keeps_its_tree(other, folded, schema, forms, before, public)
    prove every path: List<Size> {
      head_written_at(:name(name), before, path) == head_written_at(:name(other), before, path)
    } by {
      tree_has_the_head(schema.graph, schema.used_nodes[at], :name(name), before, Walk { path })
      tree_has_the_head(schema.graph, schema.used_nodes[at], :name(other), before, Walk { path })
    }
  }
}

proof fn written_schema_is_smallest<Label: Key + Copy + Owned>(
  folded: FoldedSchema<Label>,
  schema: Schema<Label>,
  forms: [Form],
  public: [Text],
  wrappers: [Label],
) {
  require are_first(public, schema.public_count, schema.used),
    schema.is_written_as(folded.definitions, forms)
  require schema.has_wrappers_for(wrappers)
  claim folded.only_repeats_wrappers(public, wrappers) and folded.needs_every_name(public)

  prove every node, form in forms {
    if form is :repeated { schema.graph.is_wrapper(node, wrappers) }
  }

  prove every name in public { is_fold_of(folded.rooted_at(name), schema.graph, forms) }
  prove every name in public { folded.rooted_at(name).only_repeats_wrappers(wrappers) } by {
    written_out_only_repeats_wrappers(folded.rooted_at(name), schema.graph, forms, wrappers)
  }

  prove every each in folded.definitions {
    every node in schema.root_count..forms.size {
      if defines(each, node, schema.graph, forms) {
        any name in public {
          folded.rooted_at(name).is_part_of_root(each.body)
            and folded.rooted_at(name).is_used_twice(each.name)
        }
      }
    }
  } by {
    root = schema.graph.path_to(node, schema.root_count).0
    at = schema.first_public_at(root)
    rooted = folded.rooted_at(schema.used.key_at(at))
    defined_name_has_its_node(folded.definitions, schema.graph, forms, at, root)
    is_in_the_tree(rooted, schema.graph, forms, each.body, node, schema.root_count)
    written_twice_has_two_references(rooted, schema.graph, forms, node)
    name_is_used_twice(rooted, schema.graph, forms, each.name, node)
  }
}

spec fn Schema.first_public_at(self, root: Int) -> Int {
  require 0 <= root < @root_count
  claim 0 <= result < @public_count and @used_nodes[result] == root

  @used_nodes.find_where(node => node == root) else never
}
