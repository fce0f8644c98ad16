// Folds a tree back into definitions.
part of unfolding

// A term, and the definitions that it needs.
pub data Folded<Label: Key + Copy + Owned> {
  root: Term<Label>,
  definitions: List<Definition<Label>>,
}

// Returns the smallest way to write the tree, in which each different subtree is written once. A
// subtree has a name only if it has arguments and is used in more than one place, counting the top
// of the tree as one. The names are the prefix and 1, 2, 3 and so on, nearest to the top first, so
// equal trees fold to exactly the same result.
pub fn Tree.fold(self, prefix: Str = "T") -> Folded<Label> {
  claim same_tree(unfold(result.root, result.definitions), self)
  claim result.repeats_no_part() and result.needs_every_name()
  claim never panics
  claim terminates

  graph = @reachable_graph()
  layout = graph.choose_forms(prefix, Requests {})
  folded = layout.write_out()

  spec forms = layout.forms
  proof written_out_is_accepted([folded.root], folded.definitions, graph, forms)
  prove every path: List<Size> {
    head_written_at(folded.root, folded.definitions, path) == graph.head_at(0, path)
  } by {
    written_out_has_the_heads(folded.definitions, graph, forms, folded.root, 0, path)
  }

  proof written_out_only_repeats_wrappers(folded, graph, forms, [])
  proof written_out_needs_every_name(folded, graph, forms)

  // This is proved to pass, but only for the labels that the proofs were run on. A wrong result
  // would silently change the caller's types, and checking it only takes n log n steps.
  unfolded = unfold(folded.root, folded.definitions) catch _ { panic("a fold's forms are defined") }
  if not unfolded.equals(self) { panic("a fold unfolds to the same tree") }
  folded
}

// Where something is written in a fold: a path down one of its definitions, or else down its root.
// The path doesn't follow names.
pub spec data Location { definition: Int?, path: List<Int> }

pub spec fn Folded.term_at(self, location: Location) -> Term<Label>? {
  decreases location.path.size

  Location { definition, path } = location
  if path.size == 0 {
    return if definition is some(at) { (try @definitions.get(at)).body } else { @root }
  }

  :node(_, arguments) =
    try @term_at(Location { definition, path: path[..path.size - 1] }) else return none
  try arguments.get(path[path.size - 1])
}

// Nothing that has arguments is written twice, in any spelling of its infinite tree.
pub spec fn Folded.repeats_no_part(self) -> Bool { @only_repeats_wrappers([]) }

// The same, except for a wrapper with one of these labels that's nowhere a whole definition. So a
// wrapper that has a name is only written once.
pub spec fn Folded.only_repeats_wrappers(self, wrappers: [Label]) -> Bool {
  every a: Location {
    every b: Location {
      if @term_at(a) is some(first)
          and @term_at(b) is some(second)
          and has_arguments(first)
          and has_arguments(second)
          and unfold_alike(first, second, @definitions) {
        a == b or is_wrapper(first, wrappers) and a.path.size > 0 and b.path.size > 0
      }
    }
  }
}

// Each name stands for a part of the tree that has arguments, and is used in two places. So doing
// without it would mean writing that part twice.
pub spec fn Folded.needs_every_name(self) -> Bool {
  every each in @definitions {
    has_arguments(each.body) and @is_part_of_root(each.body) and @is_used_twice(each.name)
  }
}

pub spec fn Folded.is_part_of_root(self, term: Term<Label>) -> Bool {
  any path: List<Size> {
    every rest: List<Size> {
      head_written_at(@root, @definitions, path + rest) == head_written_at(term, @definitions, rest)
    }
  }
}

pub spec fn Folded.is_used_twice(self, name: Text) -> Bool {
  any a: Location {
    any b: Location { a != b and @is_used_at(name, a) and @is_used_at(name, b) }
  }
}

pub spec fn Folded.is_used_at(self, name: Text, location: Location) -> Bool {
  @term_at(location) is some(:name(used)) and used == name
}

pub spec fn has_arguments<Label: Key + Copy + Owned>(term: Term<Label>) -> Bool {
  term is :node(_, arguments) and arguments.size > 0
}

pub spec fn is_wrapper<Label: Key + Copy + Owned>(term: Term<Label>, labels: [Label]) -> Bool {
  term is :node(label, arguments) and arguments.size == 1 and labels.has(label)
}

pub spec fn unfold_alike<Label: Key + Copy + Owned>(
  a: Term<Label>,
  b: Term<Label>,
  definitions: [Definition<Label>],
) -> Bool {
  every path: List<Size> {
    head_written_at(a, definitions, path) == head_written_at(b, definitions, path)
  }
}
