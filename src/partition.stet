// Finds the nodes of a graph that unfold to the same tree, by Hopcroft's partition refinement.

// Returns a number for each node, which two nodes share exactly if they have the same kind, and so
// do the nodes that any path leads to from them. `arguments` has each node's successors. Kinds are
// numbered from 0 with no gaps, and nodes of one kind have the same number of arguments.
pub fn equal_blocks(kinds: [Size], arguments: [List<Size>]) -> List<Size> {
  require kinds.size == arguments.size

  var uses = List.filled(kinds.size, List<Use>())
  for node, successors in arguments {
    for position, successor in successors { uses[successor].push(Use { node, position }) }
  }

  // Each block is used once to split the others. When a block is split, only its smaller half
  // becomes a new one, so a node's uses are looked at a logarithmic number of times.
  var partition = Partition(kinds), next = 0
  while next < partition.blocks.size {
    var incoming = partition.members_of(next).flat_map(member => uses[member])
    incoming.sort_by_int(each => each.position)
    for group in incoming.chunks_by(each => each.position) {
      for each in group { partition.mark(each.node) }
      partition.split_marked()
    }

    next += 1
  }

  partition.block_of
}

// A node, and which of its arguments is meant.
type Use { node: Size, position: Size }

// A range of `members`, of which the first few are marked.
type Block { start: Size, end: Size, marked: Size = 0 }

// `place_of` says where each node is in `members`, and `touched` has the blocks that have marks.
type Partition {
  members: List<Size>,
  place_of: List<Size>,
  block_of: List<Size>,
  blocks: List<Block>,
  touched: List<Size> = [],
}

// Starts with a block for each kind.
fn Partition.new(kinds: [Size]) -> Partition {
  var members = List.filled_by(kinds.size, node => Size(node))
  members.sort_by_int(node => kinds[node])
  var place_of = List.filled(kinds.size, Size(0)), blocks = List<Block>()
  for place, node in members {
    place_of[node] = place
    if kinds[node] == blocks.size { blocks.push(Block { start: place, end: place }) }
    blocks[kinds[node]].end += 1
  }

  Partition { members, place_of, block_of: kinds, blocks }
}

fn Partition.members_of(self, block: Size) -> [Size] {
  @members[@blocks[block].start..@blocks[block].end]
}

// The node mustn't be marked already.
fn Partition.mark(edit self, node: Size) {
  edit block = @blocks[@block_of[node]]
  if block.marked == 0 { @touched.push(@block_of[node]) }
  front = block.start + block.marked
  @members.swap(front, @place_of[node])
  @place_of.swap(node, @members[@place_of[node]])
  block.marked += 1
}

// Separates the marked nodes from the others in their blocks, and clears the marks.
fn Partition.split_marked(edit self) {
  while @touched.pop() is some(block) {
    Block { start, end, marked } = @blocks[block]
    @blocks[block].marked = 0
    middle = start + marked
    if middle == end { continue }
    (front, back) = (Block { start, end: middle }, Block { start: middle, end })
    (small, large) = if marked <= end - middle { (front, back) } else { (back, front) }
    for node in @members[small.start..small.end] { @block_of[node] = @blocks.size }
    @blocks[block] = large
    @blocks.push(small)
  }
}
