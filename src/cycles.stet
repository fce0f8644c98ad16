// Finds the cycles in a graph whose nodes each lead to just one other. `next` says which, and a
// walk ends at a node that isn't one of its keys.

part lemmas/cycles

// Returns the smallest node of each cycle.
pub fn first_nodes(next: Map<Size, Size>) -> Set<Size> {
  claim every node: Size { result.has(node) == is_first(node, next) }

  // So every walk that doesn't end comes to one of them.
  claim meets_every_trap(result, next)
  claim terminates

  var unseen = copy next, firsts = Set<Size>()
  for start, _ in next {
    invariant every node, after in unseen { next.get(node) == after and _rest.has(node) }
    invariant every node in firsts { is_first(node, next) }
    invariant marks_seen_traps(firsts, unseen, next)

    spec before = unseen
    var path = List<Size>(), node = start
    while unseen.swap_remove(node) is some(after) {
      invariant is_walk(path, node, next)
      invariant node == start or path.has(start)
      invariant every each: Size {
        unseen.get(each) == if path.has(each) { none } else { before.get(each) }
      }

      decreases unseen.size

      path.push(node)
      node = after
    }

    // A walk that ends on its own path has found a new cycle.
    if path.find(node) is some(at) and path[at..].min() is some(first) {
      proof smallest_is_first(path[at..], first, next)
      firsts.add(first)
    }

    prove every trap: List<Size> {
      if is_trap(trap, next) and any each in trap { path.has(each) } {
        any each in trap { firsts.has(each) }
      }
    } by {
      trap_has_the_end(trap, path, node, next)
      if path.find(node) is some(at) and path[at..].min() is some(first) {
        trap_has_the_cycle(trap, path[at..], next)
        prove trap.has(first) and firsts.has(first)
      } else {
        prove not before.has(node)
      }
    }
  }

  prove meets_every_trap(firsts, next)
  prove every node: Size {
    if is_first(node, next) { firsts.has(node) }
  } by {
    first_is_marked(node, firsts, next)
  }

  firsts
}

pub spec fn is_first(node: Size, next: Map<Size, Size>) -> Bool {
  any cycle: List<Size> { is_first_of(cycle, node, next) }
}

pub spec fn is_first_of(cycle: [Size], node: Size, next: Map<Size, Size>) -> Bool {
  is_cycle(cycle, next) and cycle.has(node) and every other in cycle { node <= other }
}

pub spec fn is_cycle(nodes: [Size], next: Map<Size, Size>) -> Bool {
  nodes.size > 0 and is_walk(nodes, nodes[0], next)
}

// Each node leads to the one after it, and the last to `end`.
pub spec fn is_walk(nodes: [Size], end: Size, next: Map<Size, Size>) -> Bool {
  every at, node in nodes {
    next.get(node) == if at + 1 < nodes.size { nodes[at + 1] } else { end }
  }
}

// Each of these nodes leads to one of them, so a walk from any never ends.
pub spec fn is_trap(nodes: [Size], next: Map<Size, Size>) -> Bool {
  nodes.size > 0 and every node in nodes { next.get(node) is some(after) and nodes.has(after) }
}

pub spec fn meets_every_trap(nodes: Set<Size>, next: Map<Size, Size>) -> Bool {
  every trap: List<Size> {
    if is_trap(trap, next) {
      any node in trap { nodes.has(node) }
    }
  }
}
