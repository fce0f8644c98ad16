// What `fold_schema`'s claims mean. An importer's claims can use these too.
part of unfolding

pub spec fn as_terms<Label: Key + Copy + Owned>(names: [Text]) -> [Term<Label>] {
  names.map(name => Term<Label>.name(name))
}

// The new definitions are accepted, and each public name has the tree that it had.
pub spec fn FoldedSchema.can_replace(self, before: [Definition<Label>], public: [Text]) -> Bool {
  (every fault: DefinitionError { not is_real(fault, [], @definitions) })
    and every name in public { @keeps_tree_of(name, before) }
}

pub spec fn FoldedSchema.keeps_tree_of(self, name: Text, before: [Definition<Label>]) -> Bool {
  is_defined(name, @definitions) and every path: List<Size> {
    head_written_at(:name(name), @definitions, path) == head_written_at(:name(name), before, path)
  }
}

pub spec fn FoldedSchema.reports_on(self, before: [Definition<Label>], public: [Text]) -> Bool {
  @report.size == before.size and every at, entry in @report {
    entry.name == before[at].name and @is_fate_of(entry.fate, entry.name, before, public)
  }
}

pub spec fn FoldedSchema.is_fate_of(
  self,
  fate: Fate,
  name: Text,
  before: [Definition<Label>],
  public: [Text],
) -> Bool {
  (fate is :dropped) == (not is_in_use(name, before, public))
    and (fate is :kept) == @has_constructor_for(name)
    and match fate {
      :kept => @keeps_tree_of(name, before)
      :merged_into(other) => unfold_alike(:name(name), :name(other), before)
        and @has_constructor_for(other)
        and @keeps_tree_of(other, before)
      :dropped | :written_in_place => not is_defined(name, @definitions)
    }
}

pub spec fn FoldedSchema.has_constructor_for(self, name: Text) -> Bool {
  any each in @definitions { each.name == name and each.body is :node(_, _) }
}

pub spec fn FoldedSchema.rooted_at(self, name: Text) -> Folded<Label> {
  Folded { root: :name(name), definitions: @definitions }
}

// Whichever name is the root, this covers all the definitions.
pub spec fn FoldedSchema.repeats_no_part(self, public: [Text]) -> Bool {
  every name in public { @rooted_at(name).repeats_no_part() }
}

pub spec fn FoldedSchema.only_repeats_wrappers(self, public: [Text], wrappers: [Label]) -> Bool {
  every name in public { @rooted_at(name).only_repeats_wrappers(wrappers) }
}

// Each name that isn't public stands for a part of a public tree that has arguments, and is used in
// two places. Neither of those is a whole definition, which could have had the part itself.
pub spec fn FoldedSchema.needs_every_name(self, public: [Text]) -> Bool {
  every each in @definitions {
    if public.has(each.name) {
      if each.body is :name(target) { public.has(target) }
    } else {
      has_arguments(each.body) and any name in public {
        @rooted_at(name).is_part_of_root(each.body) and @rooted_at(name).is_used_twice(each.name)
      }
    }
  }
}

// A wrapper only has a name that isn't public if it's nothing but wrappers around that same name.
// Writing that in place would never end.
pub spec fn FoldedSchema.writes_wrappers_in_place(self, public: [Text], wrappers: [Label]) -> Bool {
  every each in @definitions {
    if is_wrapper(each.body, wrappers) and not public.has(each.name) {
      only_wraps(each.body, each.name, wrappers)
    }
  }
}

pub spec fn only_wraps<Label: Key + Copy + Owned>(
  term: Term<Label>,
  name: Text,
  wrappers: [Label],
) -> Bool {
  match term {
    :name(used) => used == name
    :node(_, arguments) => is_wrapper(term, wrappers) and only_wraps(arguments[0], name, wrappers)
  }
}

// A wrapper that has a name has that of a used definition, which unfolded to the same tree.
pub spec fn FoldedSchema.makes_up_no_wrapper_name(
  self,
  before: [Definition<Label>],
  public: [Text],
  wrappers: [Label],
) -> Bool {
  every each in @definitions {
    if is_wrapper(each.body, wrappers) {
      is_in_use(each.name, before, public) and @keeps_tree_of(each.name, before)
    }
  }
}

pub spec data Steps { count: Int }

// The name is public, or a definition that's in use mentions it. README.md calls that used.
pub spec fn is_in_use<Label: Key + Copy + Owned>(
  name: Text,
  definitions: [Definition<Label>],
  public: [Text],
) -> Bool {
  any steps: Steps { is_within(steps.count, name, definitions, public) }
}

// A chain of exactly this many mentions leads from a public name to this one.
pub spec fn is_within<Label: Key + Copy + Owned>(
  steps: Int,
  name: Text,
  definitions: [Definition<Label>],
  public: [Text],
) -> Bool {
  decreases max(steps, 0)
  claim if result { public.size > 0 }

  if steps <= 0 { return public.has(name) }
  any each in definitions {
    mentions(each.body, name) and is_within(steps - 1, each.name, definitions, public)
  }
}
