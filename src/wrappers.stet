// Writes a wrapper, such as a list or an optional, wherever it's used. One that's only written once
// is like any other part that has no name, so this is about those that are repeated.
part of unfolding

// Returns the wrappers that are written in place more than once.
fn Graph.repeated_wrappers(self, root_count: Size, labels: [Label]) -> Set<Size> {
  proved require @is_top_down(root_count)

  if labels.is_empty() { return Set() }
  wrappers = @find_wrappers(root_count, labels)

  // A cycle of nothing but wrappers would be written forever, so its first node keeps its name.
  named = cycles.first_nodes(wrappers)
  var is_shared = @find_shared(), repeated = Set<Size>()
  for node in 0..@nodes.size {
    if is_shared[node] and wrappers.get(node) is some(argument) and not named.has(node) {
      repeated.add(node)

      // The argument is written as often as the wrapper. If this is its only use, it's a later
      // node.
      is_shared[argument] = true
    }
  }

  repeated
}

// Returns the argument of each wrapper that isn't a root.
fn Graph.find_wrappers(self, root_count: Size, labels: [Label]) -> Map<Size, Size> {
  listed = Set.of(labels)
  var wrappers = Map<Size, Size>()
  for at, node in @nodes {
    if at >= root_count and node.arguments is [argument] and listed.has(node.head.label) {
      wrappers[at] = argument
    }
  }

  wrappers
}

// Writes a repeated wrapper, and any that are inside it, down to a name or a constructor with no
// arguments.
fn Graph.write_wrappers(self, outermost: Size, names: [Text?]) -> Term<Label> {
  var wrappers = List<Size>(), node = outermost
  while names[node] is none and @nodes[node].arguments is [argument] {
    wrappers.push(node)
    node = argument
  }

  var term: Term<Label> = if names[node] is some(name) {
    :name(name)
  } else {
    :node(@nodes[node].head.label, [])
  }

  for wrapper in reverse wrappers { term = :node(@nodes[wrapper].head.label, [term]) }

  term
}
