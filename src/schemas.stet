// Folds a whole schema, and keeps the names that other code refers to.
part of unfolding

pub data FoldedSchema<Label: Key + Copy + Owned> {
  definitions: List<Definition<Label>>,

  // One entry for each definition that was given, in order.
  report: List<ReportEntry>,
}

pub data ReportEntry { name: Text, fate: Fate }

// What became of a definition. It's dropped if it isn't used, kept if the result defines it with a
// constructor at its top, and merged if its tree has arguments and is written under another name.
pub type Fate = dropped | kept | merged_into(Text) | written_in_place

// Returns definitions of the public names, in which each different part with arguments is written
// once. A part has the first public name that unfolds to it. Any other is only named if it would be
// written twice, and then after the first used definition that unfolds to it, or else with the
// prefix and a number. The public names come first, and the rest follow, nearest to the top first.
pub fn fold_schema<Label: Key + Copy + Owned>(
  definitions: [Definition<Label>],
  public: [Text],
  prefix: Str = "T",
) -> FoldedSchema<Label> fails DefinitionError {
  used = used_names(definitions, public)
  trees = unfold_all(used.keys().map(name => Term<Label>.name(name)), definitions)
  if public.is_empty() {
    report = definitions.map(each => ReportEntry { name: each.name, fate: :dropped })
    return FoldedSchema { definitions: [], report }
  }

  schema = Schema.of(used, Set.of(public).size, trees)
  names = schema.choose_names(prefix, Set.of(definitions.map(each => each.name)))
  report =
    definitions.map(each => ReportEntry { name: each.name, fate: schema.fate_of(each.name, names) })
  FoldedSchema { definitions: schema.write_out(names), report }
}

// Returns the public names, and then the other used ones in the order of their definitions. That's
// the order in which they get to name a part.
fn used_names<Label: Key + Copy + Owned>(
  definitions: [Definition<Label>],
  public: [Text],
) -> Set<Text> {
  unused = unused_definitions(definitions, public)
  var used = Set.of(public)
  for each in definitions {
    if not unused.has(each.name) { used.add(each.name) }
  }

  used
}

// This goes by the names that are written, since equal definitions share a node once they're
// unfolded.
fn unused_definitions<Label: Key + Copy + Owned>(
  definitions: [Definition<Label>],
  public: [Text],
) -> Map<Text, read Term<Label>> {
  from definitions

  var unread = Map<Text, read Term<Label>>(), pending = List<read Term<Label>>()
  for each in definitions { unread[each.name] = each.body }
  for name in public {
    if unread.swap_remove(name) is some(body) { pending.push(body) }
  }

  while pending.pop() is some(term) {
    match term {
      :name(name) => if unread.swap_remove(name) is some(body) { pending.push(body) }
      :node(_, arguments) => for argument in arguments { pending.push(argument) }
    }
  }

  unread
}

// The different parts of the public trees, and the names that they could have.
type Schema<Label: Key + Copy + Owned> {
  // Its first `root_count` nodes are the public trees.
  graph: Graph<Label>,
  root_count: Size,

  // The first `public_count` of these are public.
  used: Set<Text>,
  public_count: Size,

  // The node that each used name unfolds to.
  nodes: List<Size>,
}

fn Schema.of(take used: Set<Text>, public_count: Size, trees: [Tree<Label>]) -> Schema<Label> {
  var found = Set.of(trees[..public_count].map(tree => tree.root))
  root_count = found.size
  graph = trees[0].graph.reachable_from(edit found)
  nodes = trees.map(
    tree => Size(found.position(tree.root) else panic("a used name's tree is in a public one"))
  )
  Schema { graph, root_count, used, public_count, nodes }
}

fn Schema.choose_names(self, prefix: Str, take taken: Set<Text>) -> List<Text?> {
  var given = Map<Size, Text>()
  for at, node in @nodes {
    if not given.has(node) { given[node] = @used.key_at(at) }
  }

  @graph.choose_names(prefix, Naming { root_count: @root_count, given, taken })
}

fn Schema.write_out(self, names: [Text?]) -> List<Definition<Label>> {
  // Each public name starts as a reference to its tree, and the one that names the tree gets its
  // body.
  var definitions = List.filled_by(@public_count, at => {
    node = @nodes[at]
    body: Term<Label> = if names[node] is some(name) {
      :name(name)
    } else {
      :node(@graph.nodes[node].head.label, [])
    }

    Definition { name: @used.key_at(at), body }
  })

  for each in take @graph.write_out(names).definitions {
    if @used.position(each.name) is some(at) and at < @public_count {
      definitions[at] = each
    } else {
      definitions.push(each)
    }
  }

  definitions
}

fn Schema.fate_of(self, name: Text, names: [Text?]) -> Fate {
  at = @used.position(name) else return :dropped
  match names[@nodes[at]] {
    some(chosen) => if chosen == name { :kept } else { :merged_into(chosen) }
    none => if at < @public_count { :kept } else { :written_in_place }
  }
}
