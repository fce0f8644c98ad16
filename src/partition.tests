import random

// The plain way: start with the kinds, and tell nodes apart by their arguments until nothing
// changes.
fn plain_blocks(kinds: [Size], arguments: [List<Size>]) -> List<Size> {
  var blocks = copy kinds
  for _ in 0..kinds.size {
    blocks = renumbered(
      List.filled_by(kinds.size, node => [blocks[node]] + arguments[node].map(each => blocks[each]))
    )
  }

  blocks
}

// Numbers the values in the order that they first appear.
fn renumbered<T: Key + Copy>(values: [T]) -> List<Size> {
  distinct = Set.of(values)
  values.map(value => Size(distinct.position(value) else panic("it was just added")))
}

expect equal_blocks([], []).is_empty()
expect renumbered(equal_blocks([0, 0, 0], [[1], [2], [1]])) == [0, 0, 0]
expect renumbered(equal_blocks([0, 0, 1, 2], [[2, 3], [3, 2], [], []])) == [0, 1, 2, 3]

test "the blocks match the plain way's" (seed: u64) {
  var rng = random.new(seed)
  for _ in 0..10 {
    // Each node of a small graph is copied a few times, so that many are equal.
    size = 1 + rng.below(12)
    copies = 1 + rng.below(3)
    common = 1 + rng.below(2)
    shapes = List.filled_by(size, _ => {
      arity = if rng.below(4) == 0 { rng.below(4) } else { common }
      List.filled_by(arity, _ => rng.below(size))
    })

    arguments = List.filled_by(size * copies, node => {
      shapes[node % size].map(target => Size(target + size * rng.below(copies)))
    })

    kinds = renumbered(arguments.map(each => (each.size, rng.below(20) == 0)))
    expect renumbered(equal_blocks(kinds, arguments)) == plain_blocks(kinds, arguments)
  }
}

test "a long chain, whose nodes the plain way tells apart one at a time, is quick" {
  size = 100_000
  kinds = List.filled_by(size, node => Size(if node == size - 1 { 1 } else { 0 }))
  arguments = List.filled_by(size, node => List.filled(1, Size((node + 1) % size)))
  expect Set.of(equal_blocks(kinds, arguments)).size == size
}
