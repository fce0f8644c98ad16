// Subtyping, by a breadth-first search that remembers the pairs that it has already assumed.
//
// The caller's `rule` is given the heads of a would-be subtype and supertype. It returns none if
// the labels don't relate, and otherwise the pairs of arguments that have to be compared in turn.
// It fails if `by_field` or `by_case` refuses the names that it passes them.
part of unfolding

// Whether a pair of arguments keeps a comparison's direction, reverses it, or needs it both ways.
pub type Variance = covariant | contravariant | invariant

// The positions of an argument of the subtype and of the supertype's argument that it's compared
// to.
pub data Pairing { sub: Size, super: Size, variance: Variance = :covariant }

// A move down to one argument of each tree. Left is the tree that the method was called on. After a
// step that `is_reversed`, it's the part on the right that has to be a subtype of the one on the
// left.
pub data Step { left: Size, right: Size, is_reversed: Bool }

// The path leads to two heads that the rule doesn't relate. If it `is_reversed`, then `sub` is in
// the right tree and `super` is in the left.
pub data Mismatch<Label: Key + Copy + Owned> {
  path: List<Step>,
  is_reversed: Bool,
  sub: Head<Label>,
  super: Head<Label>,
}

// At the end of the path, the rule paired an argument that isn't there.
pub data BadPairing { path: List<Step>, pairing: Pairing }

// At the end of the path, the rule handed `by_field` or `by_case` names that don't describe the
// arguments. If the last step `is_reversed`, then the subtype is in the right tree.
pub data UnsoundNames { path: List<Step>, side: Side, fault: NameFault }

// Whether the rule relates every pair of heads that it leads to.
pub fn Tree.is_subtype_of(
  self,
  other: Tree<Label>,
  rule: pure fn(Head<Label>, Head<Label>) -> List<Pairing>? fails NameRefusal uses nothing,
) -> Bool fails BadPairing | UnsoundNames {
  claim (succeeds and result) == is_subtype(self, other, rule)
  claim if succeeds and not result {
    any path: List<Step> { is_mismatch(self, other, path, rule) }
  }

  claim if fails BadPairing(bad) { is_bad_pairing(self, other, bad, rule) }
  claim if fails UnsoundNames(unsound) { is_refused(self, other, unsound, rule) }
  claim never panics
  claim terminates

  @subtype_mismatch(other, rule) is none
}

// Returns the mismatch that's nearest to the top, and the first of those in the rule's order, or
// none if this tree is a subtype of the other.
pub fn Tree.subtype_mismatch(
  self,
  other: Tree<Label>,
  rule: pure fn(Head<Label>, Head<Label>) -> List<Pairing>? fails NameRefusal uses nothing,
) -> Mismatch<Label>? fails BadPairing | UnsoundNames {
  claim (succeeds and result is none) == is_subtype(self, other, rule)
  claim if succeeds and result is some(found) {
    is_required(self, other, found.path, rule)
      and found.is_reversed == ends_reversed(found.path)
      and heads_at(self, other, found.path) == (found.sub, found.super)
      and rule(found.sub, found.super) returns none
  }

  claim if fails BadPairing(bad) { is_bad_pairing(self, other, bad, rule) }
  claim if fails UnsoundNames(unsound) { is_refused(self, other, unsound, rule) }
  claim never panics
  claim terminates

  // A Set keeps its order, so this is the queue as well.
  var assumed = Set<Goal>(), trail = Trail<Step>.new(), next = 0
  assumed.add(Goal { left: @root, right: other.root, is_reversed: false })
  while next < assumed.size {
    invariant search_is_sound(self, other, assumed, trail.paths, next, rule)
    decreases goal_count(@graph, other.graph) - next

    proof goals_are_few(assumed, @graph, other.graph)
    spec current = assumed.key_at(next)
    spec path = trail.paths[next]
    Goal { left, right, is_reversed } = assumed.key_at(next)
    left_node = @graph.nodes[left]
    right_node = other.graph.nodes[right]
    sub = if is_reversed { right_node.head } else { left_node.head }
    super = if is_reversed { left_node.head } else { right_node.head }
    answered = rule(sub, super) catch refusal {
      fail UnsoundNames { path: trail.path_to(next), side: refusal.side, fault: refusal.fault }
    }

    pairings = answered else return Mismatch { path: trail.path_to(next), is_reversed, sub, super }

    for done, pairing in pairings {
      invariant every each in pairings[..done] { each.sub < sub.arity and each.super < super.arity }

      if pairing.sub >= sub.arity or pairing.super >= super.arity {
        proof bad_pairing_refutes(self, other, path, current, pairing, rule)
        fail BadPairing { path: trail.path_to(next), pairing }
      }
    }

    steps = steps_for(pairings, is_reversed)
    for done, step in steps {
      invariant next < assumed.size and assumed.key_at(next) == current
      invariant search_is_sound(self, other, assumed, trail.paths, next, rule)
      invariant trail.paths[next] == path
      invariant every each in steps[..done] {
        is_assumed(current, each, assumed, @graph, other.graph)
      }

      goal = Goal {
        left: left_node.arguments[step.left],
        right: right_node.arguments[step.right],
        is_reversed: step.is_reversed,
      }

      proof one_step_on(self, other, path, current, step, rule)
      if assumed.add(goal) { trail.add(next, step) }
    }

    next += 1
  }

  prove every path: List<Step> {
    if is_required(self, other, path, rule) { answer_at(self, other, path, rule) is not none }
  } by {
    required_goals_are_assumed(self, other, path, assumed, rule)
  }

  none
}

// A node of each tree. The left has to be a subtype of the right, unless the goal `is_reversed`.
data Goal { left: Size, right: Size, is_reversed: Bool }

// Turns a rule's pairings, which speak of subtype and supertype, into steps in the two trees.
fn steps_for(pairings: [Pairing], is_reversed: Bool) -> List<Step> {
  claim every step: Step { result.has(step) == asks_for(pairings, is_reversed, step) }

  var steps = List<Step>()
  for Pairing { sub, super, variance } in pairings {
    (left, right) = if is_reversed { (super, sub) } else { (sub, super) }
    if variance != :contravariant { steps.push(Step { left, right, is_reversed }) }
    if variance != :covariant {
      steps.push(Step { left, right, is_reversed: not is_reversed })
    }
  }

  steps
}

// What subtyping means, in terms of the infinite trees: wherever the rule leads, it relates the
// heads.
pub spec fn is_subtype<Label: Key + Copy + Owned>(
  left: Tree<Label>,
  right: Tree<Label>,
  rule: pure fn(Head<Label>, Head<Label>) -> List<Pairing>? fails NameRefusal uses nothing,
) -> Bool {
  every path: List<Step> {
    if is_required(left, right, path, rule) { answer_at(left, right, path, rule) is not none }
  }
}

// The rule leads to this path, and doesn't relate the two heads that are there.
pub spec fn is_mismatch<Label: Key + Copy + Owned>(
  left: Tree<Label>,
  right: Tree<Label>,
  path: [Step],
  rule: pure fn(Head<Label>, Head<Label>) -> List<Pairing>? fails NameRefusal uses nothing,
) -> Bool {
  is_required(left, right, path, rule)
    and heads_at(left, right, path) is some((sub, super))
    and rule(sub, super) returns none
}

// The rule leads to this path, and there it pairs an argument that's missing.
pub spec fn is_bad_pairing<Label: Key + Copy + Owned>(
  left: Tree<Label>,
  right: Tree<Label>,
  bad: BadPairing,
  rule: pure fn(Head<Label>, Head<Label>) -> List<Pairing>? fails NameRefusal uses nothing,
) -> Bool {
  is_required(left, right, bad.path, rule)
    and heads_at(left, right, bad.path) is some((sub, super))
    and rule(sub, super) returns some(pairings)
    and pairings.has(bad.pairing)
    and (bad.pairing.sub >= sub.arity or bad.pairing.super >= super.arity)
}

// The rule leads to this path, and there it refuses that side's names for that fault.
pub spec fn is_refused<Label: Key + Copy + Owned>(
  left: Tree<Label>,
  right: Tree<Label>,
  unsound: UnsoundNames,
  rule: pure fn(Head<Label>, Head<Label>) -> List<Pairing>? fails NameRefusal uses nothing,
) -> Bool {
  is_required(left, right, unsound.path, rule)
    and heads_at(left, right, unsound.path) is some((sub, super))
    and rule(sub, super) fails refusal
    and refusal.side == unsound.side
    and refusal.fault == unsound.fault
}

// Each step is one that the rule asks for, given the heads that the steps before it lead to.
pub spec fn is_required<Label: Key + Copy + Owned>(
  left: Tree<Label>,
  right: Tree<Label>,
  path: [Step],
  rule: pure fn(Head<Label>, Head<Label>) -> List<Pairing>? fails NameRefusal uses nothing,
) -> Bool {
  every at, step in path {
    answer_at(left, right, path[..at], rule) is some(pairings)
      and asks_for(pairings, ends_reversed(path[..at]), step)
  }
}

pub spec fn answer_at<Label: Key + Copy + Owned>(
  left: Tree<Label>,
  right: Tree<Label>,
  path: [Step],
  rule: pure fn(Head<Label>, Head<Label>) -> List<Pairing>? fails NameRefusal uses nothing,
) -> List<Pairing>? {
  (sub, super) = try heads_at(left, right, path)
  answer(sub, super, rule)
}

// A rule that refuses the names doesn't relate the heads, and leads no further.
pub spec fn answer<Label: Key + Copy + Owned>(
  sub: Head<Label>,
  super: Head<Label>,
  rule: pure fn(Head<Label>, Head<Label>) -> List<Pairing>? fails NameRefusal uses nothing,
) -> List<Pairing>? {
  rule(sub, super) catch _ { none }
}

// The heads at the end of a path, with the would-be subtype's first.
pub spec fn heads_at<Label: Key + Copy + Owned>(
  left: Tree<Label>,
  right: Tree<Label>,
  path: [Step],
) -> (Head<Label>, Head<Label>)? {
  on_left = try left.head_at(path.map(step => step.left))
  on_right = try right.head_at(path.map(step => step.right))
  if ends_reversed(path) { (on_right, on_left) } else { (on_left, on_right) }
}

pub spec fn ends_reversed(path: [Step]) -> Bool {
  path.size > 0 and path[path.size - 1].is_reversed
}

pub spec fn asks_for(pairings: [Pairing], was_reversed: Bool, step: Step) -> Bool {
  any pairing in pairings {
    pairing.sub == (if was_reversed { step.right } else { step.left })
      and pairing.super == (if was_reversed { step.left } else { step.right })
      and match pairing.variance {
        :covariant => step.is_reversed == was_reversed
        :contravariant => step.is_reversed != was_reversed
        :invariant => true
      }
  }
}
