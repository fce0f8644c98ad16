// Why a search that finds no difference shows that there's none at any depth.
part of unfolding

// Each visit's path leads to its two nodes.
spec fn are_reached<Label: Key + Copy + Owned>(
  left: Tree<Label>,
  right: Tree<Label>,
  visits: [(Size, Size)],
  paths: [List<Size>],
) -> Bool {
  paths.size == visits.size and every at, visit in visits {
    left.graph.node_at(left.root, paths[at]) == visit.0
      and right.graph.node_at(right.root, paths[at]) == visit.1
  }
}

spec fn visits_agree<Label: Key + Copy + Owned>(
  left: Graph<Label>,
  right: Graph<Label>,
  visits: [(Size, Size)],
  path: [Int],
) -> Bool {
  every visit in visits { left.head_at(visit.0, path) == right.head_at(visit.1, path) }
}

// If the two nodes of each visit agree about a path, then so do all the members of each class.
spec fn follow_from<Label: Key + Copy + Owned>(
  assumed: Classes,
  left: Graph<Label>,
  right: Graph<Label>,
  visits: [(Size, Size)],
) -> Bool {
  every path: List<Size> {
    if visits_agree(left, right, visits, path) {
      every member in 0..assumed.size {
        head_in_both(left, right, member, path)
          == head_in_both(left, right, assumed.leader(member), path)
      }
    }
  }
}

spec fn head_in_both<Label: Key + Copy + Owned>(
  left: Graph<Label>,
  right: Graph<Label>,
  member: Int,
  path: [Int],
) -> Head<Label>? {
  if member < left.nodes.size {
    left.head_at(member, path)
  } else {
    right.head_at(member - left.nodes.size, path)
  }
}

// The heads are the same, and each pair of arguments is assumed to be.
spec fn is_checked<Label: Key + Copy + Owned>(
  visit: (Size, Size),
  assumed: Classes,
  left: Graph<Label>,
  right: Graph<Label>,
) -> Bool {
  visit.0 < left.nodes.size
    and visit.1 < right.nodes.size
    and left.nodes[visit.0].head == right.nodes[visit.1].head
    and every at, argument in left.nodes[visit.0].arguments {
      assumed.leader(argument)
        == assumed.leader(left.nodes.size + right.nodes[visit.1].arguments[at])
    }
}

proof fn checked_visits_agree<Label: Key + Copy + Owned>(
  assumed: Classes,
  left: Graph<Label>,
  right: Graph<Label>,
  visits: [(Size, Size)],
  path: List<Size>,
) {
  require assumed.size == left.nodes.size + right.nodes.size,
    follow_from(assumed, left, right, visits)
  require every visit in visits { is_checked(visit, assumed, left, right) }
  require path.size <= Size.max_items()
  decreases path.size
  claim visits_agree(left, right, visits, path)

  if path.size > 0 {
    checked_visits_agree(assumed, left, right, visits, path[1..])
    prove every visit in visits { left.head_at(visit.0, path) == right.head_at(visit.1, path) } by {
      // Both sides step to arguments that are in one class, and those agree about the rest.
      first_step(left, visit.0, path)
      first_step(right, visit.1, path)
    }
  }
}
