// Union-find. Every number starts in a class of its own. Unlike graph.UnionFind, this only stores
// the numbers that have been merged, so comparing two small parts of a large graph stays cheap.

// A class's leader is its one member that has no link.
pub type Classes { links: Map<Int, Int>, sizes: Map<Int, Int> }

pub fn Classes.new() -> Classes { Classes { links: Map(), sizes: Map() } }

// Joins the classes of a and b. Returns false if they were in the same class already.
pub fn Classes.merge(edit self, a: Int, b: Int) -> Bool {
  var small = @find_leader(a), large = @find_leader(b)
  if small == large { return false }

  // Linking the smaller class to the larger keeps every chain of links logarithmic.
  if @size_of(small) > @size_of(large) { swap(edit small, edit large) }
  @sizes[large] = @size_of(small) + @size_of(large)
  @links[small] = large
  true
}

fn Classes.find_leader(self, member: Int) -> Int {
  var at = member
  while @links.get(at) is some(next) { at = next }
  at
}

fn Classes.size_of(self, leader: Int) -> Int { @sizes.get(leader) else 1 }
