// Which forms a graph's nodes can have, and which of those are chosen.
part of unfolding

// Whether the node is the root, or is used before this argument of this user.
spec fn Graph.is_used_before(self, user: Int, at: Int, node: Int) -> Bool {
  node == 0 or any earlier, each in @nodes {
    any position, argument in each.arguments {
      argument == node and (earlier < user or (earlier == user and position < at))
    }
  }
}

spec fn Graph.is_shared_before(self, user: Int, at: Int, node: Int) -> Bool {
  any earlier, each in @nodes {
    any position, argument in each.arguments {
      argument == node
        and (earlier < user or (earlier == user and position < at))
        and @is_used_before(earlier, position, node)
    }
  }
}

spec fn Graph.is_shared(self, node: Int) -> Bool { @is_shared_before(@nodes.size, 0, node) }

spec fn Graph.are_counted_before(
  self,
  user: Int,
  at: Int,
  is_used: [Bool],
  is_shared: [Bool],
) -> Bool {
  is_used.size == @nodes.size and is_shared.size == @nodes.size and every node in 0..@nodes.size {
    is_used[node] == @is_used_before(user, at, node)
      and is_shared[node] == @is_shared_before(user, at, node)
  }
}

spec fn Graph.wraps(self, wrapper: Int, node: Int) -> Bool {
  0 <= wrapper < @nodes.size
    and @nodes[wrapper].arguments.size == 1
    and @nodes[wrapper].arguments[0] == node
}

// The node is shared, or it's the argument of a repeated wrapper.
spec fn Graph.is_written_twice(self, node: Int, forms: [Form]) -> Bool {
  @is_shared(node) or any user, form in forms { form is :repeated and @wraps(user, node) }
}

// With these forms, nothing that has arguments is spelled out twice but the repeated wrappers.
spec fn Graph.can_be_written_with(self, forms: [Form]) -> Bool {
  0 < forms.size and forms.size == @nodes.size and @fits(forms) and names_differ(forms)
}

// What each form says of its node. Node 0 is the top of the first tree, so it needs no user.
spec fn Graph.fits(self, forms: [Form]) -> Bool {
  forms.size <= @nodes.size and every node, form in forms {
    (form is :bare) == (@nodes[node].arguments.size == 0) and match form {
      :bare | :named(_) => true
      :once =>
        not @is_written_twice(node, forms) and (node == 0 or has_user_before(node, node, @nodes))
      :repeated => @is_written_twice(node, forms)
        and has_user_before(node, node, @nodes)
        and @nodes[node].arguments.size == 1
    }
  }
}

spec fn names_differ(forms: [Form]) -> Bool {
  every at, form in forms {
    every earlier in 0..at { form is not :named(_) or forms[earlier] != form }
  }
}

spec fn Graph.are_repeated_among(self, forms: [Form], in_place: Map<Size, Size>) -> Bool {
  @can_write_in_place(in_place) and every node: Size {
    if forms.get(node) is some(:repeated) { in_place.has(node) }
  }
}

// These are wrappers and their arguments, and no walk stays among them forever.
spec fn Graph.can_write_in_place(self, wrappers: Map<Size, Size>) -> Bool {
  (every node, argument in wrappers { @wraps(node, argument) })
    and every trap: List<Size> { not cycles.is_trap(trap, wrappers) }
}

spec fn Graph.has_no_spare_name(self, forms: [Form], public_trees: Int) -> Bool {
  every node, form in forms {
    if form is :named(_) { node < public_trees or @is_written_twice(node, forms) }
  }
}

// The graph's roots are the public trees. If there are none, it's a single tree with one root.
spec fn Graph.can_grant(self, requests: Requests) -> Bool {
  root_count = max(requests.public_trees, 1)
  @is_top_down(root_count)
    and @can_write_in_place(requests.in_place)
    and (every node, _ in requests.in_place { node >= root_count })
    and requests.gives_taken_names_once()
}

spec fn Requests.gives_taken_names_once(self) -> Bool {
  every node, name in @given {
    @taken.has(name) and every other, other_name in @given {
      if other_name == name { other == node }
    }
  }
}

spec fn Requests.are_met_by(self, forms: [Form]) -> Bool {
  every node: Size {
    node >= forms.size or match forms[node] {
      :bare => true
      :once => node >= @public_trees
      :repeated => @in_place.has(node)
      :named(name) => not @in_place.has(node)
        and if @given.has(node) { @given.get(node) == name } else { not @taken.has(name) }
    }
  }
}

spec fn is_numbered(name: Text, prefix: Str, count: Int) -> Bool {
  any number in 1..=count { name.bytes == prefix.bytes + signed_decimal(number) }
}
