// Why the walks find just the first node of each cycle.
part of cycles

// Each trap that has been entered has one of the first nodes.
spec fn marks_seen_traps(
  firsts: Set<Size>,
  unseen: Map<Size, Size>,
  next: Map<Size, Size>,
) -> Bool {
  every trap: List<Size> {
    if is_trap(trap, next) and any node in trap { not unseen.has(node) } {
      any node in trap { firsts.has(node) }
    }
  }
}

proof fn smallest_is_first(cycle: List<Size>, node: Size, next: Map<Size, Size>) {
  require is_first_of(cycle, node, next)
  claim is_first(node, next)
}

proof fn trap_has_the_end(trap: [Size], walk: [Size], end: Size, next: Map<Size, Size>) {
  require is_trap(trap, next), is_walk(walk, end, next), any node in walk { trap.has(node) }
  decreases walk.size
  claim trap.has(end)

  last = walk.size - 1
  if not trap.has(walk[last]) { trap_has_the_end(trap, walk[..last], walk[last], next) }
}

proof fn trap_has_the_cycle(trap: [Size], cycle: [Size], next: Map<Size, Size>) {
  require is_trap(trap, next), is_cycle(cycle, next), any node in cycle { trap.has(node) }
  claim every node in cycle { trap.has(node) }

  trap_has_the_end(trap, cycle, cycle[0], next)
}

// Two cycles that meet have the same nodes.
pub proof fn cycle_has_one_first(cycle: [Size], first: Size, next: Map<Size, Size>) {
  require is_first_of(cycle, first, next)
  claim is_trap(cycle, next)
  claim every node in cycle {
    if is_first(node, next) { node == first }
  }

  prove every node in cycle {
    every other: List<Size> {
      if is_first_of(other, node, next) { node == first }
    }
  } by {
    trap_has_the_cycle(other, cycle, next)
  }
}

proof fn first_is_marked(first: Size, firsts: Set<Size>, next: Map<Size, Size>) {
  require is_first(first, next), every node in firsts { is_first(node, next) }
  require meets_every_trap(firsts, next)

  claim firsts.has(first)

  prove every cycle: List<Size> {
    if is_first_of(cycle, first, next) { firsts.has(first) }
  } by {
    cycle_has_one_first(cycle, first, next)
  }
}
