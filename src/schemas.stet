// Folds a whole schema, and keeps the names that other code refers to.
part of unfolding

pub data FoldedSchema<Label: Key + Copy + Owned> {
  definitions: List<Definition<Label>>,

  // One entry for each definition that was given, in order.
  report: List<ReportEntry>,
}

pub data ReportEntry { name: Text, fate: Fate }

// What became of a definition. It's dropped if it isn't used, kept if the result defines it with a
// constructor at its top, and merged if its tree has arguments and is written under another name.
pub type Fate = dropped | kept | merged_into(Text) | written_in_place

// Returns definitions of the public names, in which each different part with arguments is written
// once. A part has the first public name that unfolds to it. Any other is only named if it would be
// written twice, and then after the first used definition that unfolds to it, or else with the
// prefix and a number. The public names come first, and the rest follow, nearest to the top first.
//
// A wrapper is a part that has one of the labels in `wrappers`, and exactly one argument. It's
// written wherever it's used, unless it's a public tree. On a cycle of nothing but wrappers, none
// of which is public, the nearest that a used definition unfolds to is named like any other part.
pub fn fold_schema<Label: Key + Copy + Owned>(
  definitions: [Definition<Label>],
  public: [Text],
  prefix: Str = "T",
  wrappers: [Label] = [],
) -> FoldedSchema<Label> fails DefinitionError {
  // It's refused if anything is wrong, and only for something that is.
  claim every fault: DefinitionError {
    if is_real(fault, as_terms<Label>(public), definitions) { fails }
  }

  claim if fails fault { is_real(fault, as_terms<Label>(public), definitions) }
  claim if succeeds { result.can_replace(definitions, public) }
  claim if succeeds { result.reports_on(definitions, public) }
  claim if succeeds {
    result.only_repeats_wrappers(public, wrappers) and result.needs_every_name(public)
  }

  claim if succeeds and wrappers.size == 0 { result.repeats_no_part(public) }
  claim if succeeds { result.writes_wrappers_in_place(public, wrappers) }
  claim if succeeds {
    result.makes_up_no_wrapper_name(definitions, public, wrappers)
  }

  // So folding the result again changes nothing, as proved.stet says.
  claim if succeeds { is_folded(result.definitions, public, wrappers) }
  claim if succeeds and is_folded(definitions, public, wrappers) {
    identical(result.definitions, definitions)
  }

  claim never panics
  claim terminates

  schema = Schema.read(definitions, public, wrappers) else {
    prove every name: Text {
      every steps: Steps { not is_within(steps.count, name, definitions, public) }
    }

    report = definitions.map(each => ReportEntry { name: each.name, fate: :dropped })
    return FoldedSchema { definitions: [], report }
  }

  names = schema.choose_names(prefix, Set.of(definitions.map(each => each.name)))
  report =
    definitions.map(each => ReportEntry { name: each.name, fate: schema.fate_of(each.name, names) })
  folded = FoldedSchema { definitions: schema.write_out(names), report }
  proof written_schema_can_replace(folded, schema, names, definitions, public)
  proof written_schema_is_smallest(folded, schema, names, public, wrappers)
  proof written_wrappers_are_in_place(folded, schema, names, public, wrappers)
  proof written_wrappers_have_used_names(folded, schema, names, definitions, public, wrappers)
  prove every each in definitions {
    folded.is_fate_of(schema.fate_of(each.name, names), each.name, definitions, public)
  } by {
    fate_is_true(each.name, folded, schema, names, definitions, public)
  }

  prove schema.gives(folded.definitions, names, public)
  proof folded_schema_is_unchanged(folded.definitions, schema, names, definitions, public, wrappers)
  folded
}

pub spec fn as_terms<Label: Key + Copy + Owned>(names: [Text]) -> [Term<Label>] {
  names.map(name => Term<Label>.name(name))
}

// The new definitions are accepted, and each public name has the tree that it had.
pub spec fn FoldedSchema.can_replace(self, before: [Definition<Label>], public: [Text]) -> Bool {
  (every fault: DefinitionError { not is_real(fault, [], @definitions) })
    and every name in public { @keeps_tree_of(name, before) }
}

pub spec fn FoldedSchema.keeps_tree_of(self, name: Text, before: [Definition<Label>]) -> Bool {
  is_defined(name, @definitions) and every path: List<Size> {
    head_written_at(:name(name), @definitions, path) == head_written_at(:name(name), before, path)
  }
}

pub spec fn FoldedSchema.reports_on(self, before: [Definition<Label>], public: [Text]) -> Bool {
  @report.size == before.size and every at, entry in @report {
    entry.name == before[at].name and @is_fate_of(entry.fate, entry.name, before, public)
  }
}

pub spec fn FoldedSchema.is_fate_of(
  self,
  fate: Fate,
  name: Text,
  before: [Definition<Label>],
  public: [Text],
) -> Bool {
  (fate is :dropped) == (not is_in_use(name, before, public))
    and (fate is :kept) == @has_constructor_for(name)
    and match fate {
      :kept => @keeps_tree_of(name, before)
      :merged_into(other) => unfold_alike(:name(name), :name(other), before)
        and @has_constructor_for(other)
        and @keeps_tree_of(other, before)
      :dropped | :written_in_place => not is_defined(name, @definitions)
    }
}

pub spec fn FoldedSchema.has_constructor_for(self, name: Text) -> Bool {
  any each in @definitions { each.name == name and each.body is :node(_, _) }
}

pub spec fn FoldedSchema.rooted_at(self, name: Text) -> Folded<Label> {
  Folded { root: :name(name), definitions: @definitions }
}

// Whichever name is the root, this covers all the definitions.
pub spec fn FoldedSchema.repeats_no_part(self, public: [Text]) -> Bool {
  every name in public { @rooted_at(name).repeats_no_part() }
}

pub spec fn FoldedSchema.only_repeats_wrappers(self, public: [Text], wrappers: [Label]) -> Bool {
  every name in public { @rooted_at(name).only_repeats_wrappers(wrappers) }
}

// Each name that isn't public stands for a part of a public tree that has arguments, and is used in
// two places. Neither of those is a whole definition, which could have had the part itself.
pub spec fn FoldedSchema.needs_every_name(self, public: [Text]) -> Bool {
  every each in @definitions {
    if public.has(each.name) {
      if each.body is :name(target) { public.has(target) }
    } else {
      has_arguments(each.body) and any name in public {
        @rooted_at(name).is_part_of_root(each.body) and @rooted_at(name).is_used_twice(each.name)
      }
    }
  }
}

// A wrapper only has a name that isn't public if it's nothing but wrappers around that same name.
// Writing that in place would never end.
pub spec fn FoldedSchema.writes_wrappers_in_place(self, public: [Text], wrappers: [Label]) -> Bool {
  every each in @definitions {
    if is_wrapper(each.body, wrappers) and not public.has(each.name) {
      only_wraps(each.body, each.name, wrappers)
    }
  }
}

pub spec fn only_wraps<Label: Key + Copy + Owned>(
  term: Term<Label>,
  name: Text,
  wrappers: [Label],
) -> Bool {
  match term {
    :name(used) => used == name
    :node(_, arguments) => is_wrapper(term, wrappers) and only_wraps(arguments[0], name, wrappers)
  }
}

// A wrapper that has a name has that of a used definition, which unfolded to the same tree.
pub spec fn FoldedSchema.makes_up_no_wrapper_name(
  self,
  before: [Definition<Label>],
  public: [Text],
  wrappers: [Label],
) -> Bool {
  every each in @definitions {
    if is_wrapper(each.body, wrappers) {
      is_in_use(each.name, before, public) and @keeps_tree_of(each.name, before)
    }
  }
}

pub spec data Steps { count: Int }

// The name is public, or a definition that's in use mentions it.
pub spec fn is_in_use<Label: Key + Copy + Owned>(
  name: Text,
  definitions: [Definition<Label>],
  public: [Text],
) -> Bool {
  any steps: Steps { is_within(steps.count, name, definitions, public) }
}

pub spec fn is_within<Label: Key + Copy + Owned>(
  steps: Int,
  name: Text,
  definitions: [Definition<Label>],
  public: [Text],
) -> Bool {
  decreases max(steps, 0)
  claim if result { public.size > 0 }

  if steps <= 0 { return public.has(name) }
  any each in definitions {
    mentions(each.body, name) and is_within(steps - 1, each.name, definitions, public)
  }
}

// Returns the public names, and then the other used ones in the order of their definitions. That's
// the order in which they get to name a part.
fn used_names<Label: Key + Copy + Owned>(
  definitions: [Definition<Label>],
  public: [Text],
) -> Set<Text> {
  claim are_first(public, without_repeats(public).size, result)
  claim every name in result { public.has(name) or is_defined(name, definitions) }
  claim if definitions.all_distinct(each => each.name) {
    every each in definitions {
      result.has(each.name) == is_in_use(each.name, definitions, public)
    }
  }

  unused = unused_definitions(definitions, public)
  var used = listed_once(public)
  for done, each in definitions {
    invariant without_repeats(public).is_prefix_of(used.keys())
    invariant every name: Text {
      used.has(name)
        == (public.has(name) or is_defined(name, definitions[..done]) and not unused.has(name))
    }

    if not unused.has(each.name) { used.add(each.name) }
  }

  used
}

// A name that's listed twice counts once, at its first place.
fn listed_once(public: [Text]) -> Set<Text> {
  claim result.keys() == without_repeats(public)
  claim every name: Text { result.has(name) == public.has(name) }

  // This is `Set.of`, but with that the first claim isn't proved in an importer's program.
  var names = Set<Text>()
  for name in public { names.add(name) }

  names
}

// This goes by the names that are written, since equal definitions share a node once they're
// unfolded.
fn unused_definitions<Label: Key + Copy + Owned>(
  definitions: [Definition<Label>],
  public: [Text],
) -> Map<Text, read Term<Label>> {
  from definitions
  claim if definitions.all_distinct(each => each.name) {
    every each in definitions {
      result.has(each.name) != is_in_use(each.name, definitions, public)
    }
  }

  var unread = Map<Text, read Term<Label>>(), pending = List<read Term<Label>>()
  for done, each in definitions {
    invariant are_bodies(unread, definitions)
    invariant every earlier in definitions[..done] { unread.has(earlier.name) }

    unread[each.name] = each.body
  }

  proof use_spreads(definitions, public)
  for done, name in public {
    invariant is_search_for_uses(unread, pending, definitions, public)
    invariant every earlier in public[..done] { not unread.has(earlier) }

    if unread.swap_remove(name) is some(body) { pending.push(body) }
  }

  while pending.pop() is some(term) {
    invariant is_search_for_uses(unread, pending, definitions, public)
    invariant every name in public { not unread.has(name) }
    decreases (unread.size, terms_in(pending))

    match term {
      :name(name) => if unread.swap_remove(name) is some(body) { pending.push(body) }
      :node(_, arguments) => {
        spec before = terms_in(pending)
        for done, argument in arguments {
          // A constructor is replaced by its arguments, which are one term fewer.
          invariant terms_in(pending) == before + arguments[..done].sum(each => term_count(each))

          pending.push(argument)
        }
      }
    }
  }

  prove every steps: Steps {
    every each in definitions {
      if definitions.all_distinct(other => other.name)
          and is_within(steps.count, each.name, definitions, public) {
        not unread.has(each.name)
      }
    }
  } by {
    unreached_is_unused(unread.keys(), steps.count, each.name, definitions, public)
  }

  unread
}

// The different parts of the public trees, and the names that they could have.
type Schema<Label: Key + Copy + Owned> {
  // Its first `root_count` nodes are the public trees.
  graph: Graph<Label>,
  root_count: Size,

  // Whether each node is a wrapper that's written in place more than once.
  repeated: List<Bool>,

  // The first `public_count` of these are public.
  used: Set<Text>,
  public_count: Size,

  // The node that each used name unfolds to.
  nodes: List<Size>,
}
  claim @graph.is_top_down(@root_count) and @graph.has_no_equal_nodes()
  claim @graph.can_repeat(@repeated, @root_count) and @graph.cycles_pass_through(@nodes)
  claim 0 < @public_count <= @used.size and @nodes.size == @used.size
  claim every at, node in @nodes {
    node < if at < @public_count { @root_count } else { @graph.nodes.size }
  }
  claim skip_no_number(@nodes[..@public_count], 0)
    and are_in_order_of_use(@graph.nodes, @root_count)
  claim every root in 0..@root_count {
    any at, node in @nodes { at < @public_count and node == root }
  }

// Returns none if there are no public names, though it still checks the definitions.
fn Schema.read(
  definitions: [Definition<Label>],
  public: [Text],
  wrappers: [Label],
) -> Schema<Label>? fails DefinitionError {
  claim every fault: DefinitionError {
    if is_real(fault, as_terms<Label>(public), definitions) { fails }
  }

  claim if fails fault { is_real(fault, as_terms<Label>(public), definitions) }
  claim if succeeds {
    if result is some(schema) {
      schema.describes(definitions, public) and schema.repeats(wrappers)
    } else {
      public.size == 0
    }
  }

  used = used_names(definitions, public)
  proof defined_names_add_no_fault(used.keys(), definitions, public)
  trees = unfold_names(used.keys(), definitions)
  if public.is_empty() { return none }

  (whole, tops) = (trees[0].graph, trees.map(tree => tree.root))
  public_count = listed_once(public).size
  var found = Set<Size>()
  roots = number(edit found, tops[..public_count])
  root_count = found.size
  graph = whole.reachable_from(edit found)
  prove every at, root in roots { root < root_count and found.key_at(root) == tops[at] }
  prove every at, name in used.keys() { whole.is_tree_of(tops[at], :name(name), definitions) } by {
    prove tops[at] == trees[at].root
  }

  spec places = found.keys()
  proof public_trees_are_found(whole, graph, places, used, public_count, tops, definitions, public)
  proof used_trees_are_found(whole, graph, places, used, tops, definitions, public)
  nodes = tops.map(top => Size(found.position(top) else panic("a used tree is in a public one")))
  prove every at, root in roots { nodes[at] == root }
  proof cycles_have_used_names(graph, root_count, nodes, used, definitions, public)
  repeated = graph.repeated_wrappers(root_count, wrappers, nodes)
  Schema { graph, root_count, repeated, used, public_count, nodes }
}

fn unfold_names<Label: Key + Copy + Owned>(
  names: [Text],
  definitions: [Definition<Label>],
) -> List<Tree<Label>> fails DefinitionError {
  claim every fault: DefinitionError {
    if is_real(fault, as_terms<Label>(names), definitions) { fails }
  }

  claim if fails fault { is_real(fault, as_terms<Label>(names), definitions) }
  claim if succeeds { definitions.all_distinct(each => each.name) }
  claim if succeeds {
    result.size == names.size and every at, name in names {
      is_defined(name, definitions)
        and result[0].graph.is_tree_of(result[at].root, :name(name), definitions)
    }
  }

  roots = names.map(name => Term<Label>.name(name))
  trees = unfold_all(roots, definitions)
  prove every each in definitions { not is_real(:defined_twice(each.name), roots, definitions) }
  prove every each in definitions { not is_defined_twice(each.name, definitions) }
  prove every at, name in names { is_defined(name, definitions) } by {
    prove mentions(roots[at], name) and not is_real(:undefined(name), roots, definitions)
  }

  trees
}

fn Schema.choose_names(self, prefix: Str, take taken: Set<Text>) -> List<Text?> {
  proved require every name in @used { taken.has(name) }
  claim @is_named_by(result)
  claim every name in old taken {
    if result.has(name) { @used.has(name) }
  }

  var given = Map<Size, Text>()
  for at, node in @nodes {
    invariant every named, name in given {
      @used.position(name) is some(first) and first < at and @nodes[first] == named
    }

    invariant every done in 0..at {
      given.get(@nodes[done]) is some(name)
        and @used.position(name) is some(first)
        and first <= done
    }

    if not given.has(node) { given[node] = @used.key_at(at) }
  }

  @graph.choose_names(prefix, @repeated, Naming { root_count: @root_count, given, taken })
}

fn Schema.write_out(self, names: [Text?]) -> List<Definition<Label>> {
  proved require @graph.is_named_by(names, @root_count, @repeated)
  claim if @is_named_by(names) { @is_written_as(result, names) }

  // Each public name starts as a reference to its tree, and the one that names the tree gets its
  // body.
  var definitions = List.filled_by(@public_count, at => {
    node = @nodes[at]
    body: Term<Label> = if names[node] is some(name) {
      :name(name)
    } else {
      :node(@graph.nodes[node].head.label, [])
    }

    Definition { name: @used.key_at(at), body }
  })

  written = @graph.write_out(names, @repeated)
  spec all = written.definitions
  for done, each in take written.definitions {
    invariant definitions.size >= @public_count
    invariant if @is_named_by(names) { @is_partly_written_as(definitions, all[..done], names) }

    if @used.position(each.name) is some(at) and at < @public_count {
      definitions[at] = each
    } else {
      definitions.push(each)
    }
  }

  definitions
}

fn Schema.fate_of(self, name: Text, names: [Text?]) -> Fate {
  proved require names.size == @graph.nodes.size

  at = @used.position(name) else return :dropped
  match names[@nodes[at]] {
    some(chosen) => if chosen == name { :kept } else { :merged_into(chosen) }
    none => if at < @public_count { :kept } else { :written_in_place }
  }
}
