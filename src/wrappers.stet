// Finds a schema's wrappers, such as lists and optionals, and those that can do without a name.
part of unfolding

// Returns the argument of each wrapper that isn't a root.
fn Graph.find_wrappers(self, root_count: Size, labels: [Label]) -> Map<Size, Size> {
  claim @has_wrappers(result, root_count, labels)

  var wrappers = Map<Size, Size>()
  if labels.is_empty() { return wrappers }
  listed = Set.of(labels)
  for at, node in @nodes {
    if at >= root_count and node.arguments is [argument] and listed.has(node.head.label) {
      wrappers[at] = argument
    }
  }

  wrappers
}

// Returns the argument of each wrapper that gets no name. A cycle of nothing but wrappers would be
// written forever, so its first node that a used name unfolds to is left out.
fn Schema.wrappers_in_place(self) -> Map<Size, Size> {
  claim every node: Size {
    result.get(node) == if @is_in_place(node) { @wrappers.get(node) } else { none }
  }

  claim @graph.can_write_in_place(result)

  // The search hashes every used name's node, which a schema with no wrappers needn't pay for.
  if @wrappers.is_empty() { return Map() }
  named = cycles.first_nodes(@wrappers, @used_nodes)
  var in_place = copy @wrappers
  for node in named { _ = in_place.swap_remove(node) }

  prove every trap: List<Size> {
    if cycles.is_trap(trap, in_place) { cycles.is_trap(trap, @wrappers) }
  }

  in_place
}
