// Writes a wrapper, such as a list or an optional, wherever it's used. One that's only written once
// is like any other part that has no name, so this is about those that are repeated.
part of unfolding

// Says which nodes are wrappers that are written in place more than once. `used_nodes` has the
// nodes that used definitions unfold to.
fn Graph.repeated_wrappers(
  self,
  root_count: Size,
  labels: [Label],
  used_nodes: [Size],
) -> List<Bool> {
  proved require @is_top_down(root_count) and @cycles_pass_through(used_nodes)
  claim @repeats(result, root_count, labels, used_nodes) and @can_repeat(result, root_count)

  var repeated = List.filled(@nodes.size, false)
  if labels.is_empty() { return repeated }
  wrappers = @find_wrappers(root_count, labels)

  // A cycle of nothing but wrappers would be written forever, so its first defined node keeps its
  // name.
  proof wrapper_cycles_pass_through(self, wrappers, root_count, labels, used_nodes)
  named = cycles.first_nodes(wrappers, used_nodes)
  prove every node: Size {
    named.has(node) == @names_cycle(node, root_count, labels, used_nodes)
  } by {
    first_node_names_cycle(self, wrappers, root_count, labels, used_nodes, node)
  }

  var is_shared = @find_shared()
  for node in 0..@nodes.size {
    invariant is_shared.size == @nodes.size
      and every at, flag in is_shared { flag == @is_written_twice(at, repeated) }

    invariant repeated.size == @nodes.size and every done, flag in repeated {
      flag
        == (done < node
          and wrappers.has(done)
          and not named.has(done)
          and @is_written_twice(done, repeated))
    }

    if is_shared[node] and wrappers.get(node) is some(argument) and not named.has(node) {
      prove if wrappers.has(argument) and not @is_shared(argument) { node < argument } by {
        only_user_is_earlier(self, node, argument)
      }

      repeated[node] = true

      // The argument is written as often as the wrapper. If this is its only use, it's a later
      // node.
      is_shared[argument] = true
    }
  }

  prove every trap: List<Size> {
    if @is_trap_among(trap, repeated) { cycles.is_trap(trap, wrappers) }
  }

  repeated
}

// Returns the argument of each wrapper that isn't a root.
fn Graph.find_wrappers(self, root_count: Size, labels: [Label]) -> Map<Size, Size> {
  claim @has_wrappers(result, root_count, labels)

  listed = Set.of(labels)
  var wrappers = Map<Size, Size>()
  for at, node in @nodes {
    if at >= root_count and node.arguments is [argument] and listed.has(node.head.label) {
      wrappers[at] = argument
    }
  }

  wrappers
}
