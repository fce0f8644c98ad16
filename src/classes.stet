// Union-find over the numbers below `size`, each of which starts in a class of its own. Unlike
// graph.UnionFind, this only stores those that have been merged, so comparing two small parts of a
// large graph stays cheap.

// A class's leader is its one member that has no link, and its height is its longest chain of
// links.
pub type Classes { pub readonly size: Size, links: Map<Int, Int>, heights: Map<Int, Int> }
  claim every member, next in @links { 0 <= member < @size and 0 <= next < @size }
  claim leads_onward(@links)
  claim every _, height in @heights { height <= @links.size }

pub fn Classes.new(size: Size) -> Classes {
  claim result.size == size and every member: Int { result.leader(member) == member }

  Classes { size, links: Map(), heights: Map() }
}

// Joins the classes of a and b. Returns false if they were in the same class already.
pub fn Classes.merge(edit self, a: Int, b: Int) -> Bool {
  proved require 0 <= a < @size and 0 <= b < @size
  spec before = old self

  claim @size == before.size and result == (before.leader(a) != before.leader(b))
  claim @count() == before.count() - if result { 1 } else { 0 }
  claim @leader(a) == before.leader(a) or @leader(a) == before.leader(b)
  claim every member: Int {
    @leader(member)
      == if before.leader(member) == before.leader(a) or before.leader(member) == before.leader(b) {
        @leader(a)
      } else {
        before.leader(member)
      }
  }

  claim terminates

  var low = @find_leader(a), high = @find_leader(b)
  if low == high { return false }

  // Linking the lower class to the higher keeps every chain of links logarithmic.
  (first, second) = (@height_of(low), @height_of(high))
  if first > second { swap(edit low, edit high) }
  if first == second { @heights[high] = second + 1 }
  @links[low] = high
  prove every member: Int {
    leader_in(@links, member)
      == if leader_in(before.links, member) == low { high } else { leader_in(before.links, member) }
  } by {
    after_link(before.links, @links, low, high, member)
  }

  true
}

fn Classes.find_leader(self, member: Int) -> Int {
  claim result == @leader(member) and not @links.has(result)
  claim result == member or 0 <= result < @size

  var at = member
  while @links.get(at) is some(next) {
    invariant @leader(at) == @leader(member) and (at == member or 0 <= at < @size)
    decreases links_left(@links, at)

    at = next
  }

  at
}

fn Classes.height_of(self, leader: Int) -> Int { @heights.get(leader) else 0 }

pub spec fn Classes.leader(self, member: Int) -> Int { leader_in(@links, member) }

// How many classes there are.
pub spec fn Classes.count(self) -> Int {
  claim result >= 0

  proof pigeonhole_in_range(@links.keys(), member => member, 0, @size)

  @size - @links.size
}

spec fn leader_in(links: Map<Int, Int>, member: Int) -> Int {
  decreases links_left(links, member)

  next = links.get(member) else return member
  if links_left(links, next) < links_left(links, member) { leader_in(links, next) } else { member }
}

// A Map keeps its order, and a link only leads to a later one, so links can't go in a circle.
spec fn leads_onward(links: Map<Int, Int>) -> Bool {
  every member, next in links { links_left(links, next) < links_left(links, member) }
}

spec fn links_left(links: Map<Int, Int>, member: Int) -> Int {
  claim result >= 0

  links.size - (links.position(member) else links.size)
}

proof fn after_link(before: Map<Int, Int>, after: Map<Int, Int>, low: Int, high: Int, member: Int) {
  require leads_onward(before), leads_onward(after), not before.has(low), not after.has(high)
  require after.get(low) == high
  require every other, next in before { after.get(other) == next }
  require every other, _ in after { other == low or before.has(other) }

  decreases links_left(before, member)
  claim leader_in(after, member)
    == if leader_in(before, member) == low { high } else { leader_in(before, member) }

  if before.get(member) is some(next) { after_link(before, after, low, high, next) }
}
