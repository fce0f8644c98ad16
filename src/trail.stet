// Remembers how a search got to each place that it visited, so that it can give the path to one.
// Visits are numbered in the order that they were added, and visit 0 is the start.

pub type Trail<Step: Copy + Owned + Equal> {
  origins: List<Origin<Step>>,
  pub readonly paths: ProofOnly<List<List<Step>>>,
}
  claim @paths.size == @origins.size + 1 and @paths[0].size == 0
  claim every at, origin in @origins {
    origin.visit <= at and @paths[at + 1] == @paths[origin.visit] + [origin.step]
  }

// How a visit was reached. The start has no origin, so `origins[i]` is about visit i + 1.
type Origin<Step: Copy + Owned> { visit: Size, step: Step }

pub fn Trail.new() -> Trail<Step> {
  claim result.paths.size == 1 and result.paths[0].size == 0

  Trail { origins: [], paths: proof_only([[]]) }
}

// Adds a visit that's one step on from an earlier one.
pub fn Trail.add(edit self, visit: Size, step: Step) {
  proved require visit < @paths.size
  claim @paths == old @paths + [(old @paths)[visit] + [step]]

  @paths = proof_only(@paths + [@paths[visit] + [step]])
  @origins.push(Origin { visit, step })
}

pub fn Trail.path_to(self, visit: Size) -> List<Step> {
  proved require visit < @paths.size
  claim result == @paths[visit]
  claim terminates

  var steps = List<Step>(), at = visit
  while at > 0 {
    invariant at < @paths.size and @paths[at] + steps.reversed() == @paths[visit]
    decreases at

    origin = @origins[at - 1]
    steps.push(origin.step)
    at = origin.visit
  }

  steps.reversed()
}
