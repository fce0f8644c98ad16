// Why the walks find just the first candidate of each cycle.
part of cycles

// Each trap that has been entered has one of the first nodes.
spec fn marks_seen_traps(
  firsts: Set<Size>,
  unseen: Map<Size, Size>,
  next: Map<Size, Size>,
) -> Bool {
  every trap: List<Size> {
    if is_trap(trap, next) and any node in trap { not unseen.has(node) } {
      any node in trap { firsts.has(node) }
    }
  }
}

// `is_first` only ranges over lists that code could have, so the cycle's size is bounded.
proof fn smallest_is_first(
  cycle: List<Size>,
  node: Size,
  next: Map<Size, Size>,
  candidates: [Size],
) {
  require is_first_of(cycle, node, next, candidates), cycle.size <= Size.max_items()
  claim is_first(node, next, candidates)
}

// The same goes for `meets_every_trap`.
proof fn cycle_has_a_candidate(cycle: List<Size>, next: Map<Size, Size>, candidates: [Size]) {
  require is_cycle(cycle, next), meets_every_trap(candidates, next), cycle.size <= Size.max_items()
  claim any node in cycle { candidates.has(node) }
}

proof fn trap_has_the_end(trap: [Size], walk: [Size], end: Size, next: Map<Size, Size>) {
  require is_trap(trap, next), is_walk(walk, end, next), any node in walk { trap.has(node) }
  decreases walk.size
  claim trap.has(end)

  last = walk.size - 1
  if not trap.has(walk[last]) { trap_has_the_end(trap, walk[..last], walk[last], next) }
}

proof fn trap_has_the_cycle(trap: [Size], cycle: [Size], next: Map<Size, Size>) {
  require is_trap(trap, next), is_cycle(cycle, next), any node in cycle { trap.has(node) }
  claim every node in cycle { trap.has(node) }

  trap_has_the_end(trap, cycle, cycle[0], next)
}

// Two cycles that meet have the same nodes.
pub proof fn cycle_has_one_first(
  cycle: [Size],
  first: Size,
  next: Map<Size, Size>,
  candidates: [Size],
) {
  require is_first_of(cycle, first, next, candidates)
  claim is_trap(cycle, next)
  claim every node in cycle {
    if is_first(node, next, candidates) { node == first }
  }

  prove every node in cycle {
    every other: List<Size> {
      if is_first_of(other, node, next, candidates) { node == first }
    }
  } by {
    trap_has_the_cycle(other, cycle, next)
  }
}

proof fn first_is_marked(
  first: Size,
  firsts: Set<Size>,
  next: Map<Size, Size>,
  candidates: [Size],
) {
  require is_first(first, next, candidates),
    every node in firsts { is_first(node, next, candidates) }
  require meets_every_trap(firsts.keys(), next)

  claim firsts.has(first)

  prove every cycle: List<Size> {
    if is_first_of(cycle, first, next, candidates) { firsts.has(first) }
  } by {
    cycle_has_one_first(cycle, first, next, candidates)
  }
}

// Leaving out the candidates that weren't first changes nothing.
pub proof fn firsts_stay_first(node: Size, next: Map<Size, Size>, before: [Size], after: [Size]) {
  require meets_every_trap(after, next)
  require every each in after {
    if next.has(each) { is_first(each, next, before) }
  }

  claim is_first(node, next, after) == is_first(node, next, before)

  prove every cycle: List<Size> {
    if is_first_of(cycle, node, next, before) { is_first(node, next, after) }
  } by {
    cycle_has_one_first(cycle, node, next, before)

    // The cycle still has a candidate, which can only be this node.
    cycle_has_a_candidate(cycle, next, after)
    smallest_is_first(cycle, node, next, after)
  }
}
