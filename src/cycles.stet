// Finds the cycles in a graph whose nodes each lead to just one other. `next` says which, and a
// walk ends at a node that isn't one of its keys.

// Returns the smallest node of each cycle.
pub fn first_nodes(next: Map<Size, Size>) -> Set<Size> {
  var unseen = copy next, firsts = Set<Size>()
  for start, _ in next {
    var path = List<Size>(), node = start
    while unseen.swap_remove(node) is some(after) {
      path.push(node)
      node = after
    }

    // A walk that ends on its own path has found a new cycle.
    if path.find(node) is some(at) and path[at..].min() is some(first) { firsts.add(first) }
  }

  firsts
}
