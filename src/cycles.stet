// Finds the cycles in a graph whose nodes each lead to just one other. `next` says which, and a
// walk ends at a node that isn't one of its keys.

part lemmas/cycles

// Returns the smallest of the candidates on each cycle. Every cycle has to have one.
pub fn first_nodes(next: Map<Size, Size>, candidates: [Size]) -> Set<Size> {
  proved require meets_every_trap(candidates, next)
  claim every node: Size { result.has(node) == is_first(node, next, candidates) }

  // So every walk that doesn't end comes to one of them.
  claim meets_every_trap(result.keys(), next)
  claim terminates

  candidate_set = Set.of(candidates)
  var unseen = copy next, firsts = Set<Size>()
  for start, _ in next {
    invariant every node, after in unseen { next.get(node) == after and _rest.has(node) }
    invariant every node in firsts { is_first(node, next, candidates) }
    invariant marks_seen_traps(firsts, unseen, next)

    spec before = unseen
    var path = List<Size>(), node = start
    while unseen.swap_remove(node) is some(after) {
      invariant is_walk(path, node, next)
      invariant node == start or path.has(start)
      invariant every each: Size {
        unseen.get(each) == if path.has(each) { none } else { before.get(each) }
      }

      decreases unseen.size

      path.push(node)
      node = after
    }

    // A walk that ends on its own path has found a new cycle.
    if path.find(node) is some(at) {
      proof cycle_has_a_candidate(path[at..], next, candidates)
      if smallest_among(path[at..], candidate_set) is some(first) {
        proof smallest_is_first(path[at..], first, next, candidates)
        firsts.add(first)
      }

      prove any each in path[at..] { firsts.has(each) }
    }

    prove every trap: List<Size> {
      if is_trap(trap, next) and any each in trap { path.has(each) } {
        any each in trap { firsts.has(each) }
      }
    } by {
      trap_has_the_end(trap, path, node, next)
      if path.find(node) is some(at) {
        trap_has_the_cycle(trap, path[at..], next)
      } else {
        prove not before.has(node)
      }
    }
  }

  prove meets_every_trap(firsts.keys(), next)
  prove every node: Size {
    if is_first(node, next, candidates) { firsts.has(node) }
  } by {
    first_is_marked(node, firsts, next, candidates)
  }

  firsts
}

fn smallest_among(nodes: [Size], candidates: Set<Size>) -> Size? {
  claim if result is some(first) { nodes.has(first) and candidates.has(first) }
  claim every node in nodes {
    if candidates.has(node) { result is some(first) and first <= node }
  }

  nodes.filter(node => candidates.has(node)).min()
}

pub spec fn is_first(node: Size, next: Map<Size, Size>, candidates: [Size]) -> Bool {
  any cycle: List<Size> { is_first_of(cycle, node, next, candidates) }
}

pub spec fn is_first_of(
  cycle: [Size],
  node: Size,
  next: Map<Size, Size>,
  candidates: [Size],
) -> Bool {
  is_cycle(cycle, next) and cycle.has(node) and candidates.has(node) and every other in cycle {
    if candidates.has(other) { node <= other }
  }
}

pub spec fn is_cycle(nodes: [Size], next: Map<Size, Size>) -> Bool {
  nodes.size > 0 and is_walk(nodes, nodes[0], next)
}

// Each node leads to the one after it, and the last to `end`.
pub spec fn is_walk(nodes: [Size], end: Size, next: Map<Size, Size>) -> Bool {
  every at, node in nodes {
    next.get(node) == if at + 1 < nodes.size { nodes[at + 1] } else { end }
  }
}

// Each of these nodes leads to one of them, so a walk from any never ends.
pub spec fn is_trap<Node: Key + Copy + Owned>(nodes: [Node], next: Map<Node, Node>) -> Bool {
  nodes.size > 0 and every node in nodes { next.get(node) is some(after) and nodes.has(after) }
}

pub spec fn meets_every_trap(nodes: [Size], next: Map<Size, Size>) -> Bool {
  every trap: List<Size> {
    if is_trap(trap, next) {
      any node in trap { nodes.has(node) }
    }
  }
}
