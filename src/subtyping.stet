// Subtyping, by a breadth-first search that remembers the pairs that it has already assumed.
//
// The caller's `rule` is given the heads of a would-be subtype and supertype. It returns none if
// the labels don't relate, and otherwise the pairs of arguments that have to be compared in turn.
part of unfolding

// Whether a pair of arguments keeps a comparison's direction, reverses it, or needs it both ways.
pub type Variance = covariant | contravariant | invariant

// The positions of an argument of the subtype and of the supertype's argument that it's compared
// to.
pub data Pairing { sub: Size, super: Size, variance: Variance = :covariant }

// A move down to one argument of each tree. Left is the tree that the method was called on. After a
// step that `is_reversed`, it's the part on the right that has to be a subtype of the one on the
// left.
pub data Step { left: Size, right: Size, is_reversed: Bool }

// The path leads to two heads that the rule doesn't relate. If it `is_reversed`, then `sub` is in
// the right tree and `super` is in the left.
pub data Mismatch<Label: Key + Copy + Owned> {
  path: List<Step>,
  is_reversed: Bool,
  sub: Head<Label>,
  super: Head<Label>,
}

// At the end of the path, the rule paired an argument that isn't there.
pub data BadPairing { path: List<Step>, pairing: Pairing }

BadPairing is Shown {
  fn text(self) -> Text {
    "the rule paired arguments {@pairing.sub} and {@pairing.super}, and one of them isn't there"
  }
}

// Whether the rule relates every pair of heads that it leads to.
pub fn Tree.is_subtype_of(
  self,
  other: Tree<Label>,
  rule: pure fn(Head<Label>, Head<Label>) -> List<Pairing>? uses nothing,
) -> Bool fails BadPairing {
  @subtype_mismatch(other, rule) is none
}

// Returns the mismatch that's nearest to the top, and the first of those in the rule's order, or
// none if this tree is a subtype of the other.
pub fn Tree.subtype_mismatch(
  self,
  other: Tree<Label>,
  rule: pure fn(Head<Label>, Head<Label>) -> List<Pairing>? uses nothing,
) -> Mismatch<Label>? fails BadPairing {
  // A Set keeps its order, so this is the queue as well.
  var assumed = Set<Goal>(), trail = Trail<Step>.new(), next = 0
  assumed.add(Goal { left: @root, right: other.root, is_reversed: false })
  while next < assumed.size {
    invariant trail.paths.size == assumed.size

    Goal { left, right, is_reversed } = assumed.key_at(next)
    left_node = @graph.nodes[left]
    right_node = other.graph.nodes[right]
    sub = if is_reversed { right_node.head } else { left_node.head }
    super = if is_reversed { left_node.head } else { right_node.head }
    pairings = rule(sub, super)
      else return Mismatch { path: trail.path_to(next), is_reversed, sub, super }

    for pairing in pairings {
      if pairing.sub >= sub.arity or pairing.super >= super.arity {
        fail BadPairing { path: trail.path_to(next), pairing }
      }
    }

    for step in steps_for(pairings, is_reversed) {
      invariant trail.paths.size == assumed.size and next < assumed.size

      goal = Goal {
        left: left_node.arguments[step.left],
        right: right_node.arguments[step.right],
        is_reversed: step.is_reversed,
      }

      if assumed.add(goal) { trail.add(next, step) }
    }

    next += 1
  }

  none
}

// A node of each tree. The left has to be a subtype of the right, unless the goal `is_reversed`.
data Goal { left: Size, right: Size, is_reversed: Bool }

// Turns a rule's pairings, which speak of subtype and supertype, into steps in the two trees.
fn steps_for(pairings: [Pairing], is_reversed: Bool) -> List<Step> {
  var steps = List<Step>()
  for Pairing { sub, super, variance } in pairings {
    (left, right) = if is_reversed { (super, sub) } else { (sub, super) }
    if variance != :contravariant { steps.push(Step { left, right, is_reversed }) }
    if variance != :covariant {
      steps.push(Step { left, right, is_reversed: not is_reversed })
    }
  }

  steps
}
