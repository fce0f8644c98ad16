// Folds a tree back into definitions.
part of unfolding

// A term, and the definitions that it needs.
pub data Folded<Label: Key + Copy + Owned> {
  root: Term<Label>,
  definitions: List<Definition<Label>>,
}

// Returns the smallest way to write the tree, in which each different subtree is written once. A
// subtree has a name only if it has arguments and is used in more than one place, counting the top
// of the tree as one. The names are the prefix and 1, 2, 3 and so on, nearest to the top first, so
// equal trees fold to exactly the same result.
pub fn Tree.fold(self, prefix: Str = "T") -> Folded<Label> {
  claim same_tree(unfold(result.root, result.definitions), self)
  claim result.repeats_no_part() and result.needs_every_name()
  claim never panics
  claim terminates

  graph = @reachable_graph()
  repeated = List.filled(graph.nodes.size, false)
  names = graph.choose_names(prefix, repeated, Requests {})
  folded = graph.write_out(names, repeated)
  proof written_out_is_accepted([folded.root], folded.definitions, graph, names)
  prove every path: List<Size> {
    head_written_at(folded.root, folded.definitions, path) == graph.head_at(0, path)
  } by {
    written_out_has_the_heads(folded.definitions, graph, names, folded.root, 0, path)
  }

  proof written_out_only_repeats_wrappers(folded, graph, names, repeated, [])
  proof written_out_needs_every_name(folded, graph, names, repeated)

  // This is proved to pass, but only for the labels that the proofs were run on. A wrong result
  // would silently change the caller's types, and checking it only takes n log n steps.
  unfolded = unfold(folded.root, folded.definitions) catch _ { panic("a fold's names are defined") }
  if not unfolded.equals(self) { panic("a fold unfolds to the same tree") }
  folded
}

// Where something is written in a fold: a path down one of its definitions, or else down its root.
// The path doesn't follow names.
pub spec data Location { definition: Int?, path: List<Int> }

pub spec fn Folded.term_at(self, location: Location) -> Term<Label>? {
  decreases location.path.size

  Location { definition, path } = location
  if path.size == 0 {
    return if definition is some(at) { (try @definitions.get(at)).body } else { @root }
  }

  :node(_, arguments) =
    try @term_at(Location { definition, path: path[..path.size - 1] }) else return none
  try arguments.get(path[path.size - 1])
}

// Nothing that has arguments is written twice, in any spelling of its infinite tree.
pub spec fn Folded.repeats_no_part(self) -> Bool { @only_repeats_wrappers([]) }

// The same, except for a wrapper with one of these labels that's nowhere a whole definition. So a
// wrapper that has a name is only written once.
pub spec fn Folded.only_repeats_wrappers(self, wrappers: [Label]) -> Bool {
  every a: Location {
    every b: Location {
      if @term_at(a) is some(first)
          and @term_at(b) is some(second)
          and has_arguments(first)
          and has_arguments(second)
          and unfold_alike(first, second, @definitions) {
        a == b or is_wrapper(first, wrappers) and a.path.size > 0 and b.path.size > 0
      }
    }
  }
}

// Each name stands for a part of the tree that has arguments, and is used in two places. So doing
// without it would mean writing that part twice.
pub spec fn Folded.needs_every_name(self) -> Bool {
  every each in @definitions {
    has_arguments(each.body) and @is_part_of_root(each.body) and @is_used_twice(each.name)
  }
}

pub spec fn Folded.is_part_of_root(self, term: Term<Label>) -> Bool {
  any path: List<Size> {
    every rest: List<Size> {
      head_written_at(@root, @definitions, path + rest) == head_written_at(term, @definitions, rest)
    }
  }
}

pub spec fn Folded.is_used_twice(self, name: Text) -> Bool {
  any a: Location {
    any b: Location { a != b and @is_used_at(name, a) and @is_used_at(name, b) }
  }
}

pub spec fn Folded.is_used_at(self, name: Text, location: Location) -> Bool {
  @term_at(location) is some(:name(used)) and used == name
}

pub spec fn has_arguments<Label: Key + Copy + Owned>(term: Term<Label>) -> Bool {
  term is :node(_, arguments) and arguments.size > 0
}

pub spec fn is_wrapper<Label: Key + Copy + Owned>(term: Term<Label>, labels: [Label]) -> Bool {
  term is :node(label, arguments) and arguments.size == 1 and labels.has(label)
}

pub spec fn unfold_alike<Label: Key + Copy + Owned>(
  a: Term<Label>,
  b: Term<Label>,
  definitions: [Definition<Label>],
) -> Bool {
  every path: List<Size> {
    head_written_at(a, definitions, path) == head_written_at(b, definitions, path)
  }
}

// What a schema asks of a fold's names. A single tree asks nothing.
type Requests {
  // This many nodes, from the first, get a name even if they aren't shared.
  root_count: Size = 0,

  // The names that nodes take in place of a numbered one.
  given: Map<Size, Text> = Map(),

  // The names that numbering skips.
  taken: Set<Text> = Set(),
}

// Every cycle gets a name, since the node where it's entered is used from outside it and inside it.
// A wrapper that's `repeated` gets none, and passes that on to its argument.
fn Graph.choose_names(self, prefix: Str, repeated: [Bool], take requests: Requests) -> List<Text?> {
  proved require @nodes.size > 0
  proved require requests.gives_taken_names_once()
  proved require @can_repeat(repeated, 1)
  claim @is_named_by(result, old requests.root_count, repeated)
    and (old requests).is_followed_by(result)

  var is_shared = @find_shared()
  for at, is_repeated in repeated {
    invariant is_shared.size == @nodes.size and every node, flag in is_shared {
      flag == (@is_shared(node) or any done in 0..at { repeated[done] and @wraps(done, node) })
    }

    if is_repeated { is_shared[@nodes[at].arguments[0]] = true }
  }

  var names = List<Text?>(), count = 0
  names.reserve(@nodes.size)
  for at, node in @nodes {
    invariant names.size == at and all_differ(names) and (old requests).is_followed_by(names)

    invariant 0 <= count and count + requests.taken.size <= at + old requests.taken.size
    invariant every name in old requests.taken {
      requests.taken.has(name) or is_numbered(name, prefix, count)
    }

    invariant every done, name in names {
      if name is some(text) { requests.given.has(done) or is_numbered(text, prefix, count) }
    }

    if node.arguments.is_empty()
        or repeated[at]
        or not (is_shared[at] or at < requests.root_count) {
      names.push(none)
    } else if requests.given.get(at) is some(name) {
      names.push(name)
    } else {
      names.push(next_name(prefix, edit count, edit requests.taken))
    }
  }

  names
}

// Counts on to a number whose name isn't taken. A name that's skipped can't come up again, so it's
// removed, and that's why the search ends.
fn next_name(prefix: Str, edit count: Int, edit taken: Set<Text>) -> Text {
  proved require 0 <= count <= 1 << 60
  claim old count < count and count + taken.size == old count + old taken.size + 1
  claim is_numbered(result, prefix, count) and not is_numbered(result, prefix, old count)
  claim not (old taken).has(result)
  claim every name in old taken { taken.has(name) or is_numbered(name, prefix, count) }

  loop {
    invariant every name in old taken { taken.has(name) or is_numbered(name, prefix, count) }
    decreases taken.size

    count += 1
    name = "{prefix}{count}"

    // A new number makes a new name, whatever the prefix is.
    prove every number in 1..count { "{prefix}{number}" != name } by {
      distinct_ints_print_differently(number, count)
    }

    if not taken.swap_remove(name) { return name }
  }
}

// Says which nodes are used more than once. Being the root counts as a use.
fn Graph.find_shared(self) -> List<Bool> {
  proved require @nodes.size > 0
  claim result.size == @nodes.size
    and every node, is_shared in result { is_shared == @is_shared(node) }

  var is_used = List.filled(@nodes.size, false), is_shared = List.filled(@nodes.size, false)
  is_used[0] = true
  for user, node in @nodes {
    for at, argument in node.arguments {
      invariant @are_counted_before(user, at, is_used, is_shared)

      is_shared[argument] = is_used[argument]
      is_used[argument] = true
    }
  }

  is_shared
}

fn Graph.write_out(self, names: [Text?], repeated: [Bool]) -> Folded<Label> {
  proved require @can_be_written_with(names) and @only_repeats(repeated, names)
  claim refers_to(result.root, 0, self, names)
    and define_names_from(0, result.definitions, self, names)
  claim are_in_node_order(result.definitions, 0, names)

  // A node with arguments and no name comes after its only user, so going backward writes it first.
  var bodies = List<Term<Label>?>.filled(@nodes.size, none), definitions = List<Definition<Label>>()
  for at, _ in reverse @nodes {
    invariant bodies.size == @nodes.size and define_names_from(at, definitions, self, names)
    invariant every node in at..@nodes.size {
      if node == 0 or has_user_before(at, node, @nodes) {
        is_ready(node, bodies, self, names, repeated)
      }
    }

    // A repeated wrapper has many users, and each writes its own.
    if repeated[at] { continue }

    proof inner_nodes_have_one_use(self, names, repeated, at)
    body = @write_node(at, names, repeated, edit bodies)
    if names[at] is some(name) {
      definitions.push(Definition { name, body })
    } else {
      bodies[at] = body
    }
  }

  definitions.reverse()
  Folded { root: @refer_to(0, names, repeated, edit bodies), definitions }
}

fn Graph.write_node(
  self,
  node: Size,
  names: [Text?],
  repeated: [Bool],
  edit bodies: List<Term<Label>?>,
) -> Term<Label> {
  proved require node < @nodes.size and names.size == @nodes.size and bodies.size == @nodes.size
  proved require @only_repeats(repeated, names)
  spec children = @nodes[node].arguments
  proved require every at, child in children {
    is_ready(child, bodies, self, names, repeated)
      and if is_inner(child, self, names) and not repeated[child] { not children[..at].has(child) }
  }

  claim result is :node(_, _) and spells(result, node, self, names)
  claim bodies.size == @nodes.size and every other in 0..bodies.size {
    children.has(other) and is_inner(other, self, names) and not repeated[other]
      or identical(bodies[other], (old bodies)[other])
  }

  var arguments = List<Term<Label>>()
  arguments.reserve(@nodes[node].arguments.size)
  for child in @nodes[node].arguments {
    arguments.push(@refer_to(child, names, repeated, edit bodies))
  }

  :node(@nodes[node].head.label, arguments)
}

fn Graph.refer_to(
  self,
  node: Size,
  names: [Text?],
  repeated: [Bool],
  edit bodies: List<Term<Label>?>,
) -> Term<Label> {
  proved require node < @nodes.size and names.size == @nodes.size and bodies.size == @nodes.size
  proved require @only_repeats(repeated, names) and is_ready(node, bodies, self, names, repeated)
  claim refers_to(result, node, self, names)
  claim identical(
    bodies,
    if is_inner(node, self, names) and not repeated[node] {
      (old bodies).with_item_at(node, none)
    } else {
      old bodies
    },
  )

  if names[node] is some(name) { return :name(name) }
  if @nodes[node].arguments.is_empty() { return :node(@nodes[node].head.label, []) }
  if repeated[node] { return @write_wrappers(node, names, repeated) }
  bodies[node].take() else panic("a node with no name is written before its one use")
}
