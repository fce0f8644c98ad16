// Why the search's verdict is the one that the infinite trees give.
part of unfolding

spec fn leads_to<Label: Key + Copy + Owned>(
  left: Tree<Label>,
  right: Tree<Label>,
  path: [Step],
  goal: Goal,
) -> Bool {
  left.graph.node_at(left.root, path.map(step => step.left)) == goal.left
    and right.graph.node_at(right.root, path.map(step => step.right)) == goal.right
    and ends_reversed(path) == goal.is_reversed
}

spec fn answer_for<Label: Key + Copy + Owned>(
  goal: Goal,
  left: Graph<Label>,
  right: Graph<Label>,
  rule: pure fn(Head<Label>, Head<Label>) -> List<Pairing>? fails NameRefusal uses nothing,
) -> List<Pairing>? {
  (on_left, on_right) =
    ((try left.nodes.get(goal.left)).head, (try right.nodes.get(goal.right)).head)
  if goal.is_reversed { answer(on_right, on_left, rule) } else { answer(on_left, on_right, rule) }
}

spec fn goal_after<Label: Key + Copy + Owned>(
  goal: Goal,
  step: Step,
  left: Graph<Label>,
  right: Graph<Label>,
) -> Goal? {
  Goal {
    left: try (try left.nodes.get(goal.left)).arguments.get(step.left),
    right: try (try right.nodes.get(goal.right)).arguments.get(step.right),
    is_reversed: step.is_reversed,
  }
}

spec fn is_assumed<Label: Key + Copy + Owned>(
  goal: Goal,
  step: Step,
  assumed: Set<Goal>,
  left: Graph<Label>,
  right: Graph<Label>,
) -> Bool {
  goal_after(goal, step, left, right) is some(after) and assumed.has(after)
}

// The rule relates the goal's heads, and everything that it asks for in turn is assumed.
spec fn is_met<Label: Key + Copy + Owned>(
  goal: Goal,
  assumed: Set<Goal>,
  left: Graph<Label>,
  right: Graph<Label>,
  rule: pure fn(Head<Label>, Head<Label>) -> List<Pairing>? fails NameRefusal uses nothing,
) -> Bool {
  answer_for(goal, left, right, rule) is some(pairings) and every step: Step {
    if asks_for(pairings, goal.is_reversed, step) { is_assumed(goal, step, assumed, left, right) }
  }
}

// The search began at the roots, has only assumed what the rule requires, and has met its first
// goals.
spec fn search_is_sound<Label: Key + Copy + Owned>(
  left: Tree<Label>,
  right: Tree<Label>,
  assumed: Set<Goal>,
  paths: [List<Step>],
  met: Int,
  rule: pure fn(Head<Label>, Head<Label>) -> List<Pairing>? fails NameRefusal uses nothing,
) -> Bool {
  0 <= met <= assumed.size
    and assumed.size > 0
    and paths.size == assumed.size
    and assumed.key_at(0) == Goal { left: left.root, right: right.root, is_reversed: false }
    and (every at, path in paths {
      path.size <= at
        and leads_to(left, right, path, assumed.key_at(at))
        and is_required(left, right, path, rule)
    })
    and every at in 0..met {
      is_met(assumed.key_at(at), assumed, left.graph, right.graph, rule)
    }
}

proof fn one_step_on<Label: Key + Copy + Owned>(
  left: Tree<Label>,
  right: Tree<Label>,
  path: [Step],
  goal: Goal,
  step: Step,
  rule: pure fn(Head<Label>, Head<Label>) -> List<Pairing>? fails NameRefusal uses nothing,
) {
  require leads_to(left, right, path, goal)
  claim if goal_after(goal, step, left.graph, right.graph) is some(after) {
    leads_to(left, right, path + [step], after)
  } else {
    heads_at(left, right, path + [step]) is none
  }

  claim if is_required(left, right, path, rule)
      and answer_for(goal, left.graph, right.graph, rule) is some(pairings)
      and asks_for(pairings, goal.is_reversed, step) {
    is_required(left, right, path + [step], rule)
  }

  prove (path + [step]).map(each => each.left) == path.map(each => each.left) + [step.left]
  prove every at in 0..=path.size { (path + [step])[..at] == path[..at] }
}

proof fn required_goals_are_assumed<Label: Key + Copy + Owned>(
  left: Tree<Label>,
  right: Tree<Label>,
  path: [Step],
  assumed: Set<Goal>,
  rule: pure fn(Head<Label>, Head<Label>) -> List<Pairing>? fails NameRefusal uses nothing,
) {
  require assumed.has(Goal { left: left.root, right: right.root, is_reversed: false })
  require every goal in assumed { is_met(goal, assumed, left.graph, right.graph, rule) }
  require is_required(left, right, path, rule)
  decreases path.size
  claim any goal in assumed { leads_to(left, right, path, goal) }

  if path.last() is some(step) {
    before = path[..path.size - 1]
    prove every at in 0..=before.size { before[..at] == path[..at] }
    required_goals_are_assumed(left, right, before, assumed, rule)
    prove before + [step] == path
    if assumed.keys().first_where(goal => leads_to(left, right, before, goal)) is some(goal) {
      one_step_on(left, right, before, goal, step, rule)
    }
  }
}

proof fn bad_pairing_refutes<Label: Key + Copy + Owned>(
  left: Tree<Label>,
  right: Tree<Label>,
  path: [Step],
  goal: Goal,
  pairing: Pairing,
  rule: pure fn(Head<Label>, Head<Label>) -> List<Pairing>? fails NameRefusal uses nothing,
) {
  require leads_to(left, right, path, goal), is_required(left, right, path, rule)
  require answer_for(goal, left.graph, right.graph, rule) is some(pairings)
    and pairings.has(pairing)
  require heads_at(left, right, path) is some((sub, super))
    and (pairing.sub >= sub.arity or pairing.super >= super.arity)
  require path.size < Size.max_items()
  claim not is_subtype(left, right, rule)

  step = Step {
    left: if goal.is_reversed { pairing.super } else { pairing.sub },
    right: if goal.is_reversed { pairing.sub } else { pairing.super },
    is_reversed: goal.is_reversed != (pairing.variance == :contravariant),
  }

  one_step_on(left, right, path, goal, step, rule)
}

spec fn goal_count<Label: Key + Copy + Owned>(left: Graph<Label>, right: Graph<Label>) -> Int {
  2 * left.nodes.size * right.nodes.size
}

spec fn goal_number(goal: Goal, width: Int) -> Int {
  2 * (goal.left * width + goal.right) + if goal.is_reversed { 1 } else { 0 }
}

proof fn goals_are_few<Label: Key + Copy + Owned>(
  assumed: Set<Goal>,
  left: Graph<Label>,
  right: Graph<Label>,
) {
  require every goal in assumed {
    goal.left < left.nodes.size and goal.right < right.nodes.size
  }

  claim assumed.size <= goal_count(left, right)

  pigeonhole_in_range(
    assumed.keys(),
    goal => goal_number(goal, right.nodes.size),
    0,
    goal_count(left, right),
  )
}
