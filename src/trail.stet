// Remembers how a search got to each place that it visited, so that it can give the path to one.
// Visits are numbered in the order that they were added, and visit 0 is the start.

pub type Trail<Step: Copy + Owned> { origins: List<Origin<Step>> }

// How a visit was reached. The start has no origin, so `origins[i]` is about visit i + 1.
type Origin<Step: Copy + Owned> { visit: Size, step: Step }

pub fn Trail.new() -> Trail<Step> { Trail { origins: [] } }

// Adds a visit that's one step on from an earlier one.
pub fn Trail.add(edit self, visit: Size, take step: Step) { @origins.push(Origin { visit, step }) }

pub fn Trail.path_to(self, visit: Size) -> List<Step> {
  var steps = List<Step>(), at = visit
  while at > 0 {
    origin = @origins[at - 1]
    steps.push(origin.step)
    at = origin.visit
  }

  steps.reversed()
}
