// Finds the nodes of a graph that unfold to the same tree, by Hopcroft's partition refinement.

part lemmas/partition

// Returns a number for each node, which two nodes share exactly if they have the same kind, and so
// do the nodes that any path leads to from them. `arguments` has each node's successors.
pub fn equal_blocks(kinds: [Size], arguments: [List<Size>]) -> List<Size> {
  proved require is_graph(kinds, arguments) and has_no_gaps(kinds)
  claim result.size == kinds.size

  // It doesn't merge too much: nodes that share a block have one kind, and their arguments share
  // blocks in turn.
  claim is_stable(result, kinds, arguments)

  // Nor too little: nodes in different blocks really differ.
  claim keeps_alike_together(result, kinds, arguments, kinds.size)
  claim terminates

  uses = find_uses(arguments)

  // Each block is used once to split the others. When a block is split, only its smaller half
  // becomes a new one, so a node's uses are looked at a logarithmic number of times.
  var partition = Partition(kinds), next = 0
  while next < partition.blocks.size {
    invariant partition.touched.size == 0
      and partition.block_of.size == kinds.size
      and 0 <= next <= kinds.size

    // The blocks before `next` have no more to split.
    invariant is_stable_below(next, partition.block_of, kinds, arguments)

    // Each pass looks at most one level deeper.
    invariant keeps_alike_together(partition.block_of, kinds, arguments, next)
    decreases kinds.size - next

    proof blocks_are_few(partition)
    spec before = partition
    members = partition.members_of(next)
    var incoming = members.flat_map(member => uses[member])
    proof gathered_uses(members, uses, arguments)
    incoming.sort_by_int(each => each.position)
    prove are_uses_of_block(incoming, next, before.block_of, arguments)
    partition.split_by(incoming)
    proof stays_stable(before, partition, incoming, next, kinds, arguments)
    proof stays_together(before, partition, incoming, next, kinds, arguments)
    next += 1
  }

  proof together_deeper(partition.block_of, kinds, arguments, next, kinds.size)
  partition.block_of
}

// Each argument is a node, and nodes of one kind have the same number of them.
pub spec fn is_graph(kinds: [Size], arguments: [List<Size>]) -> Bool {
  kinds.size == arguments.size and every a, successors in arguments {
    (every successor in successors { successor < kinds.size }) and every b in 0..kinds.size {
      if kinds[a] == kinds[b] { successors.size == arguments[b].size }
    }
  }
}

// Kinds are numbered from 0, and none is skipped.
pub spec fn has_no_gaps(kinds: [Size]) -> Bool {
  every kind in kinds { kind == 0 or kinds.has(kind - 1) }
}

pub spec fn is_stable(block_of: [Size], kinds: [Size], arguments: [List<Size>]) -> Bool {
  require is_graph(kinds, arguments), block_of.size == kinds.size

  every a in 0..kinds.size {
    every b in 0..kinds.size {
      if block_of[a] == block_of[b] {
        kinds[a] == kinds[b] and every at, successor in arguments[a] {
          block_of[successor] == block_of[arguments[b][at]]
        }
      }
    }
  }
}

pub spec fn keeps_alike_together(
  block_of: [Size],
  kinds: [Size],
  arguments: [List<Size>],
  depth: Int,
) -> Bool {
  every a in 0..block_of.size {
    every b in 0..block_of.size {
      if are_alike(a, b, kinds, arguments, depth) { block_of[a] == block_of[b] }
    }
  }
}

// No path of at most `depth` steps leads from these two nodes to different kinds.
pub spec fn are_alike(a: Int, b: Int, kinds: [Size], arguments: [List<Size>], depth: Int) -> Bool {
  decreases max(depth, 0)

  from_a = arguments.get(a) else return false
  from_b = arguments.get(b) else return false
  kinds.get(a) == kinds.get(b)
    and from_a.size == from_b.size
    and (depth <= 0 or every at, successor in from_a {
      are_alike(successor, from_b[at], kinds, arguments, depth - 1)
    })
}

// A node, and which of its arguments is meant.
type Use { node: Size, position: Size }

// Returns the uses of each node.
fn find_uses(arguments: [List<Size>]) -> List<List<Use>> {
  proved require every successors in arguments {
    every successor in successors { successor < arguments.size }
  }

  claim are_uses_before(arguments.size, 0, result, arguments)

  var uses = List.filled(arguments.size, List<Use>())
  for node, successors in arguments {
    for position, successor in successors {
      invariant are_uses_before(node, position, uses, arguments)

      uses[successor].push(Use { node, position })
    }
  }

  uses
}

// A range of `members`, of which the first few are marked.
type Block { start: Size, end: Size, marked: Size = 0 }

// `place_of` says where each node is in `members`, and `touched` has the blocks that have marks.
type Partition {
  members: List<Size>,
  place_of: List<Size>,
  block_of: List<Size>,
  blocks: List<Block>,
  touched: List<Size> = [],
}
  claim are_inverses(@members, @place_of) and @block_of.size == @members.size
  claim every node, block in @block_of {
    block < @blocks.size and @blocks[block].start <= @place_of[node] < @blocks[block].end
  }
  claim every at, block in @blocks {
    block.start < block.end <= @members.size
      and block.start + block.marked <= block.end
      and every place in block.start..block.end { @block_of[@members[place]] == at }
  }
  claim every block in @touched { block < @blocks.size and @blocks[block].marked > 0 }
  claim every at, block in @blocks { block.marked == 0 or @touched.has(at) }
  claim @touched.all_distinct(block => block)

// Starts with a block for each kind.
fn Partition.new(kinds: [Size]) -> Partition {
  proved require has_no_gaps(kinds)
  claim result.block_of == kinds and result.touched.size == 0

  var members = List.filled_by(kinds.size, node => Size(node))
  members.sort_by_int(node => kinds[node])
  prove every node in 0..kinds.size { members.has(node) }
  var place_of = List.filled(kinds.size, Size(0)), blocks = List<Block>()
  for place, node in members {
    invariant blocks.size == if place == 0 { 0 } else { kinds[members[place - 1]] + 1 }
    invariant place == 0 or blocks[blocks.size - 1].end == place
    invariant every at in 0..place {
      place_of[members[at]] == at
        and kinds[members[at]] < blocks.size
        and blocks[kinds[members[at]]].start <= at < blocks[kinds[members[at]]].end
    }

    invariant every kind, block in blocks {
      block.start < block.end <= place
        and block.marked == 0
        and every at in block.start..block.end { kinds[members[at]] == kind }
    }

    prove kinds[node] == 0 or any at in 0..place { kinds[members[at]] == kinds[node] - 1 }
    prove blocks.size - 1 <= kinds[node] <= blocks.size
    place_of[node] = place
    if kinds[node] == blocks.size { blocks.push(Block { start: place, end: place }) }
    blocks[kinds[node]].end += 1
  }

  Partition { members, place_of, block_of: kinds, blocks }
}

fn Partition.members_of(self, block: Size) -> [Size] {
  proved require block < @blocks.size
  claim result.all_distinct(node => node)
  claim every node: Size { result.has(node) == (@block_of.get(node) == block) }

  @members[@blocks[block].start..@blocks[block].end]
}

// Separates any two nodes if one has a use at some position, and the other doesn't.
fn Partition.split_by(edit self, incoming: [Use]) {
  proved require @touched.size == 0 and every each in incoming { each.node < @block_of.size }
  proved require incoming.all_distinct(each => each)
    and incoming.sorted((a, b) => a.position < b.position)
  claim @touched.size == 0 and @grew_from(old self)
  claim is_split_by(incoming, @block_of, old @block_of)

  spec var first = 0
  for at, each in incoming {
    invariant @grew_from(old self) and 0 <= first <= at

    // The positions before `first` are done, and the uses since then are marked.
    invariant is_split_by(incoming[..first], @block_of, old @block_of)
    invariant every node in 0..@block_of.size {
      @is_marked(node) == any i in first..at { incoming[i].node == node }
    }

    invariant first < at or @touched.size == 0
    invariant first == at
      or (at < incoming.size and incoming[first].position == incoming[at].position)

    @mark(each.node)
    if incoming.get(at + 1)?.position != each.position {
      spec marked = self
      @split_marked()
      proof one_more_position(incoming, first, at + 1, old @block_of, marked, self)
      spec first = at + 1
    }
  }
}

fn Partition.mark(edit self, node: Size) {
  proved require node < @block_of.size and not @is_marked(node)
  claim @block_of == old @block_of and @blocks.size == old @blocks.size
  claim every other in 0..@block_of.size {
    @is_marked(other) == (other == node or (old self).is_marked(other))
  }

  edit block = @blocks[@block_of[node]]
  if block.marked == 0 { @touched.push(@block_of[node]) }
  front = block.start + block.marked
  @members.swap(front, @place_of[node])
  @place_of.swap(node, @members[@place_of[node]])
  block.marked += 1
}

// Separates the marked nodes from the others in their blocks, and clears the marks.
fn Partition.split_marked(edit self) {
  spec before = old self

  claim @touched.size == 0 and @grew_from(before)
  claim every a in 0..@block_of.size {
    every b in 0..@block_of.size {
      (@block_of[a] == @block_of[b])
        == (before.block_of[a] == before.block_of[b] and before.is_marked(a) == before.is_marked(b))
    }
  }

  while not @touched.is_empty() {
    // Each split only turns marks into a block of their own.
    invariant @grew_from(before) and same_sides(self, before)
    decreases @touched.size

    @split_last_touched()
  }
}

fn Partition.split_last_touched(edit self) {
  proved require @touched.size > 0
  claim @touched.size == old @touched.size - 1
    and @grew_from(old self)
    and same_sides(self, old self)

  block = @touched.remove(@touched.size - 1)
  Block { start, end, marked } = @blocks[block]
  @blocks[block].marked = 0
  middle = start + marked
  if middle == end { return }
  (front, back) = (Block { start, end: middle }, Block { start: middle, end })
  (small, large) = if marked <= end - middle { (front, back) } else { (back, front) }
  for done, node in @members[small.start..small.end] {
    invariant @block_of.size == @members.size and every other, place in @place_of {
      @block_of[other]
        == if small.start <= place < small.start + done {
          @blocks.size
        } else {
          (old @block_of)[other]
        }
    }

    @block_of[node] = @blocks.size
  }

  @blocks[block] = large
  @blocks.push(small)
}
