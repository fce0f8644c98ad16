// Why the refinement ends with exactly the equal nodes together.
part of partition

spec fn are_inverses(members: [Size], place_of: [Size]) -> Bool {
  members.size == place_of.size
    and (every place, node in members { node < place_of.size and place_of[node] == place })
    and every node, place in place_of { place < members.size and members[place] == node }
}

spec fn Partition.is_marked(self, node: Int) -> Bool {
  0 <= node < @block_of.size
    and @place_of[node] < @blocks[@block_of[node]].start + @blocks[@block_of[node]].marked
}

// Every node that has left its block is in one that's new.
spec fn Partition.grew_from(self, before: Partition) -> Bool {
  @block_of.size == before.block_of.size
    and @blocks.size >= before.blocks.size
    and every node, block in @block_of {
      block == before.block_of[node] or block >= before.blocks.size
    }
}

// The same nodes are together in both, if marked nodes count as apart from the rest of their block.
spec fn same_sides(now: Partition, before: Partition) -> Bool {
  now.block_of.size == before.block_of.size and every a in 0..now.block_of.size {
    every b in 0..now.block_of.size {
      (now.block_of[a] == now.block_of[b] and now.is_marked(a) == now.is_marked(b))
        == (before.block_of[a] == before.block_of[b] and before.is_marked(a) == before.is_marked(b))
    }
  }
}

// `uses` has each use that comes before this node and position, once, under the node that it's of.
spec fn are_uses_before(
  node: Int,
  position: Int,
  uses: [List<Use>],
  arguments: [List<Size>],
) -> Bool {
  uses.size == arguments.size and every target, found in uses {
    found.all_distinct(each => each) and every each: Use {
      found.has(each)
        == (target_of(each, arguments) == target
          and (each.node < node or (each.node == node and each.position < position)))
    }
  }
}

spec fn target_of(each: Use, arguments: [List<Size>]) -> Int? {
  try (try arguments.get(each.node)).get(each.position)
}

proof fn gathered_uses(members: [Size], uses: [List<Use>], arguments: [List<Size>]) {
  require are_uses_before(arguments.size, 0, uses, arguments)
  require members.all_distinct(node => node), every member in members { member < uses.size }
  decreases members.size

  spec gathered = members.flat_map(member => uses[member])
  claim gathered.all_distinct(each => each)
  claim every each: Use {
    gathered.has(each) == (target_of(each, arguments) is some(target) and members.has(target))
  }

  if members.size > 0 { gathered_uses(members[..members.size - 1], uses, arguments) }
}

spec fn are_uses_of_block(
  incoming: [Use],
  block: Int,
  block_of: [Size],
  arguments: [List<Size>],
) -> Bool {
  every each: Use {
    incoming.has(each)
      == (target_of(each, arguments) is some(target) and block_of.get(target) == block)
  }
}

spec fn has_use(incoming: [Use], node: Int, position: Int) -> Bool {
  any each in incoming { each.node == node and each.position == position }
}

spec fn have_the_same_uses(a: Int, b: Int, incoming: [Use]) -> Bool {
  every each in incoming {
    has_use(incoming, a, each.position) == has_use(incoming, b, each.position)
  }
}

spec fn is_split_by(incoming: [Use], now: [Size], before: [Size]) -> Bool {
  now.size == before.size and every a in 0..now.size {
    every b in 0..now.size {
      (now[a] == now[b]) == (before[a] == before[b] and have_the_same_uses(a, b, incoming))
    }
  }
}

// The uses in `first..end` have one position, which is after that of those before them.
proof fn one_more_position(
  incoming: [Use],
  first: Int,
  end: Int,
  start: [Size],
  marked: Partition,
  split: Partition,
) {
  require 0 <= first < end <= incoming.size, is_split_by(incoming[..first], marked.block_of, start)
  require every i in 0..first { incoming[i].position < incoming[first].position }
  require every i in first..end { incoming[i].position == incoming[first].position }
  require every node in 0..start.size {
    marked.is_marked(node) == any i in first..end { incoming[i].node == node }
  }

  require split.block_of.size == start.size,
    every a in 0..start.size {
      every b in 0..start.size {
        (split.block_of[a] == split.block_of[b])
          == (marked.block_of[a] == marked.block_of[b]
            and marked.is_marked(a) == marked.is_marked(b))
      }
    }

  claim is_split_by(incoming[..end], split.block_of, start)
}

// Hopcroft's invariant. If two nodes share a block and two of their arguments don't, then one of
// those arguments' blocks is still to be used.
spec fn is_stable_below(
  next: Int,
  block_of: [Size],
  kinds: [Size],
  arguments: [List<Size>],
) -> Bool {
  require is_graph(kinds, arguments), block_of.size == kinds.size

  every a in 0..kinds.size {
    every b in 0..kinds.size {
      if block_of[a] == block_of[b] {
        kinds[a] == kinds[b] and every at, successor in arguments[a] {
          block_of[successor] == block_of[arguments[b][at]]
            or block_of[successor] >= next
            or block_of[arguments[b][at]] >= next
        }
      }
    }
  }
}

// A lemma's lists have no limit, but a Use only holds a node and a position that code could have.
spec fn fits_in_memory(arguments: [List<Size>]) -> Bool {
  arguments.size <= Size.max_items()
    and every successors in arguments { successors.size <= Size.max_items() }
}

proof fn stays_stable(
  before: Partition,
  after: Partition,
  incoming: [Use],
  next: Int,
  kinds: [Size],
  arguments: List<List<Size>>,
) {
  require is_graph(kinds, arguments), before.block_of.size == kinds.size, next < before.blocks.size
  require are_uses_of_block(incoming, next, before.block_of, arguments)
  require after.grew_from(before), is_split_by(incoming, after.block_of, before.block_of)
  require is_stable_below(next, before.block_of, kinds, arguments), fits_in_memory(arguments)
  claim is_stable_below(next + 1, after.block_of, kinds, arguments)

  // Nodes that are still together agree on which of their arguments were in the block just used.
  prove every a in 0..kinds.size {
    every b in 0..kinds.size {
      every at, successor in arguments[a] {
        if after.block_of[a] == after.block_of[b] {
          arguments[b].get(at) is some(other)
            and (before.block_of[successor] == next) == (before.block_of[other] == next)
        }
      }
    }
  } by {
    same_uses_lead_alike(a, b, at, incoming, next, before.block_of, arguments)
  }
}

proof fn same_uses_lead_alike(
  a: Size,
  b: Size,
  position: Size,
  incoming: [Use],
  block: Int,
  block_of: [Size],
  arguments: [List<Size>],
) {
  require are_uses_of_block(incoming, block, block_of, arguments),
    have_the_same_uses(a, b, incoming)
  require a < arguments.size,
    b < arguments.size,
    position < arguments[a].size,
    position < arguments[b].size
  claim (block_of.get(arguments[a][position]) == block)
    == (block_of.get(arguments[b][position]) == block)

  // The prover only looks at the uses that are named.
  prove incoming.has(Use { node: a, position }) == has_use(incoming, a, position)
  prove incoming.has(Use { node: b, position }) == has_use(incoming, b, position)
}

proof fn stays_together(
  before: Partition,
  after: Partition,
  incoming: [Use],
  next: Int,
  kinds: [Size],
  arguments: List<List<Size>>,
) {
  require is_graph(kinds, arguments), before.block_of.size == kinds.size, next >= 0
  require are_uses_of_block(incoming, next, before.block_of, arguments)
  require is_split_by(incoming, after.block_of, before.block_of)
  require keeps_alike_together(before.block_of, kinds, arguments, next), fits_in_memory(arguments)
  claim keeps_alike_together(after.block_of, kinds, arguments, next + 1)

  uses_show_blocks(incoming, next, before.block_of, arguments)
  together_deeper(before.block_of, kinds, arguments, next, next + 1)
}

proof fn uses_show_blocks(
  incoming: [Use],
  block: Int,
  block_of: List<Size>,
  arguments: List<List<Size>>,
) {
  require are_uses_of_block(incoming, block, block_of, arguments), fits_in_memory(arguments)
  claim every node, successors in arguments {
    every position: Size {
      has_use(incoming, node, position)
        == (position < successors.size and block_of.get(successors[position]) == block)
    }
  }

  prove every node in 0..arguments.size {
    every position: Size {
      has_use(incoming, node, position) == incoming.has(Use { node, position })
    }
  }
}

proof fn together_deeper(
  block_of: [Size],
  kinds: [Size],
  arguments: [List<Size>],
  depth: Int,
  deeper: Int,
) {
  require keeps_alike_together(block_of, kinds, arguments, depth), depth <= deeper
  claim keeps_alike_together(block_of, kinds, arguments, deeper)

  prove every a in 0..block_of.size {
    every b in 0..block_of.size {
      if are_alike(a, b, kinds, arguments, deeper) { are_alike(a, b, kinds, arguments, depth) }
    }
  } by {
    alike_less_deep(a, b, kinds, arguments, depth, deeper)
  }
}

proof fn alike_less_deep(
  a: Int,
  b: Int,
  kinds: [Size],
  arguments: [List<Size>],
  depth: Int,
  deeper: Int,
) {
  require depth <= deeper
  decreases max(depth, 0)
  claim if are_alike(a, b, kinds, arguments, deeper) { are_alike(a, b, kinds, arguments, depth) }

  if depth > 0 and are_alike(a, b, kinds, arguments, deeper) {
    prove every at, successor in arguments[a] {
      are_alike(successor, arguments[b][at], kinds, arguments, depth - 1)
    } by {
      alike_less_deep(successor, arguments[b][at], kinds, arguments, depth - 1, deeper - 1)
    }
  }
}

// No block is empty, and each begins somewhere else.
proof fn blocks_are_few(partition: Partition) {
  claim partition.blocks.size <= partition.members.size

  pigeonhole_in_range(partition.blocks, block => block.start, 0, partition.members.size)
}
