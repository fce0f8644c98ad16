// Equality, by Hopcroft and Karp's algorithm.
part of unfolding

// The same path of argument positions leads to `left` in one tree and to `right` in the other.
pub data Difference<Label: Key + Copy + Owned> {
  path: List<Size>,
  left: Head<Label>,
  right: Head<Label>,
}

// Whether the two trees have the same head at every path.
pub fn Tree.equals(self, other: Tree<Label>) -> Bool { @difference(other) is none }

// Returns the difference that's nearest to the top, and the leftmost of those, or none if the trees
// are equal.
pub fn Tree.difference(self, other: Tree<Label>) -> Difference<Label>? {
  // The pairs that are assumed to be equal are kept as classes, so a pair that follows from others
  // is skipped too, and there are fewer visits than nodes. The right tree's nodes are numbered
  // after the left's.
  offset = @graph.nodes.size
  var assumed = Classes(), trail = Trail<Size>.new()
  var visits: List<(Size, Size)> = [(@root, other.root)], next = 0
  _ = assumed.merge(@root, offset + other.root)
  while next < visits.size {
    left = @graph.nodes[visits[next].0]
    right = other.graph.nodes[visits[next].1]
    if left.head != right.head {
      return Difference { path: trail.path_to(next), left: left.head, right: right.head }
    }

    for position in 0..left.head.arity {
      pair = (left.arguments[position], right.arguments[position])
      if assumed.merge(pair.0, offset + pair.1) {
        visits.push(pair)
        trail.add(next, position)
      }
    }

    next += 1
  }

  none
}
