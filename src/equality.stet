// Equality, by Hopcroft and Karp's algorithm.
part of unfolding

// The same path of argument positions leads to `left` in one tree and to `right` in the other.
pub data Difference<Label: Key + Copy + Owned> {
  path: List<Size>,
  left: Head<Label>,
  right: Head<Label>,
}

// Whether the two trees have the same head at every path.
pub fn Tree.equals(self, other: Tree<Label>) -> Bool {
  claim result == same_tree(self, other)
  claim never panics
  claim terminates

  @difference(other) is none
}

pub spec fn same_tree<Label: Key + Copy + Owned>(left: Tree<Label>, right: Tree<Label>) -> Bool {
  every path: List<Size> { left.head_at(path) == right.head_at(path) }
}

// Returns the difference that's nearest to the top, and the leftmost of those, or none if the trees
// are equal.
pub fn Tree.difference(self, other: Tree<Label>) -> Difference<Label>? {
  claim if result is none { same_tree(self, other) }
  claim if result is some(found) {
    @head_at(found.path) == found.left
      and other.head_at(found.path) == found.right
      and found.left != found.right
  }

  claim never panics
  claim terminates

  // The pairs that are assumed to be equal are kept as classes, so a pair that follows from others
  // is skipped too, and there are fewer visits than nodes. The right tree's nodes are numbered
  // after the left's.
  offset = @graph.nodes.size
  var assumed = Classes(offset + other.graph.nodes.size), trail = Trail<Size>.new()
  var visits: List<(Size, Size)> = [(@root, other.root)], next = 0
  _ = assumed.merge(@root, offset + other.root)
  while next < visits.size {
    invariant visits[0] == (@root, other.root) and are_reached(self, other, visits, trail.paths)

    // This is why it's safe to skip a pair that's already in one class.
    invariant follow_from(assumed, @graph, other.graph, visits)
    invariant every at in 0..next { is_checked(visits[at], assumed, @graph, other.graph) }
    decreases assumed.count() + visits.size - next

    left = @graph.nodes[visits[next].0]
    right = other.graph.nodes[visits[next].1]
    if left.head != right.head {
      return Difference { path: trail.path_to(next), left: left.head, right: right.head }
    }

    spec work = assumed.count() + visits.size
    spec visit = visits[next]
    for position in 0..left.head.arity {
      invariant next < visits.size
        and visits[next] == visit
        and assumed.count() + visits.size == work
      invariant visits[0] == (@root, other.root) and are_reached(self, other, visits, trail.paths)
      invariant follow_from(assumed, @graph, other.graph, visits)
      invariant every at in 0..next { is_checked(visits[at], assumed, @graph, other.graph) }
      invariant every at in 0..position {
        assumed.leader(left.arguments[at]) == assumed.leader(offset + right.arguments[at])
      }

      pair = (left.arguments[position], right.arguments[position])
      if assumed.merge(pair.0, offset + pair.1) {
        visits.push(pair)
        trail.add(next, position)
      }
    }

    next += 1
  }

  prove every path: List<Size> { visits_agree(@graph, other.graph, visits, path) } by {
    checked_visits_agree(assumed, @graph, other.graph, visits, path)
  }

  none
}
