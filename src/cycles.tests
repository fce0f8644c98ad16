import random

// The plain way: walk from the node until it comes back, or meets a smaller candidate.
fn is_plainly_first(start: Size, next: Map<Size, Size>, candidates: [Size]) -> Bool {
  var node = start
  for _ in 0..next.size {
    node = next.get(node) else return false
    if node <= start and candidates.has(node) { break }
  }

  node == start
}

fn firsts_of(steps: [(Size, Size)], candidates: [Size] = [0, 1, 2, 3]) -> List<Size> {
  first_nodes(Map.of_pairs(steps), candidates).keys().sorted()
}

expect firsts_of([]).is_empty()
expect firsts_of([(0, 1), (1, 2)]).is_empty()
expect firsts_of([(0, 0), (1, 2), (2, 1), (3, 2)]) == [0, 1]

// The walk from 0 enters the cycle at 2, which isn't its smallest node.
expect firsts_of([(0, 2), (1, 2), (2, 1)]) == [1]

// Only candidates count, in any order, and 0 isn't on the cycle.
expect firsts_of([(0, 1), (1, 3), (3, 2), (2, 1)], [3, 0, 2, 3]) == [2]

test "the first nodes match the plain way's" (seed: u64) {
  var rng = random.new(seed)
  size = 1 + rng.below(30)
  var steps = List<(Size, Size)>.filled_by(size, node => (node, rng.below(size + 1)))
  rng.shuffle(edit steps)
  next = Map.of_pairs(steps)
  all = next.keys()
  plain = all.filter(node => is_plainly_first(node, next, all))
  expect firsts_of(steps, all) == plain.sorted()

  // Each cycle still has a candidate, which is often not its smallest node.
  fewer = plain.map(node => next[node]) + all.filter(_ => rng.below(2) == 0)
  expect firsts_of(steps, fewer)
    == all.filter(node => fewer.has(node) and is_plainly_first(node, next, fewer)).sorted()
}
