// Finds the names that are in use: the public ones, and any that a definition in use mentions.
part of unfolding

// Returns the public names, and then the other used ones in the order of their definitions. That's
// the order in which they get to name a part.
fn used_names<Label: Key + Copy + Owned>(
  definitions: [Definition<Label>],
  public: [Text],
) -> Set<Text> {
  claim are_first(public, without_repeats(public).size, result)
  claim every name in result { public.has(name) or is_defined(name, definitions) }
  claim if definitions.all_distinct(each => each.name) {
    every each in definitions {
      result.has(each.name) == is_in_use(each.name, definitions, public)
    }
  }

  unused = unused_definitions(definitions, public)
  var used = listed_once(public)
  for done, each in definitions {
    invariant without_repeats(public).is_prefix_of(used.keys())
    invariant every name: Text {
      used.has(name)
        == (public.has(name) or is_defined(name, definitions[..done]) and not unused.has(name))
    }

    if not unused.has(each.name) { used.add(each.name) }
  }

  used
}

// A name that's listed twice counts once, at its first place.
fn listed_once(public: [Text]) -> Set<Text> {
  claim result.keys() == without_repeats(public)
  claim every name: Text { result.has(name) == public.has(name) }

  // This is `Set.of`, but with that the first claim isn't proved in an importer's program.
  var names = Set<Text>()
  for name in public { names.add(name) }

  names
}

// This goes by the names that are written, since equal definitions share a node once they're
// unfolded.
fn unused_definitions<Label: Key + Copy + Owned>(
  definitions: [Definition<Label>],
  public: [Text],
) -> Map<Text, read Term<Label>> {
  from definitions
  claim if definitions.all_distinct(each => each.name) {
    every each in definitions {
      result.has(each.name) != is_in_use(each.name, definitions, public)
    }
  }

  var unread = Map<Text, read Term<Label>>(), pending = List<read Term<Label>>()
  for done, each in definitions {
    invariant are_bodies(unread, definitions)
    invariant every earlier in definitions[..done] { unread.has(earlier.name) }

    unread[each.name] = each.body
  }

  proof use_spreads(definitions, public)
  for done, name in public {
    invariant is_search_for_uses(unread, pending, definitions, public)
    invariant every earlier in public[..done] { not unread.has(earlier) }

    if unread.swap_remove(name) is some(body) { pending.push(body) }
  }

  while pending.pop() is some(term) {
    invariant is_search_for_uses(unread, pending, definitions, public)
    invariant every name in public { not unread.has(name) }
    decreases (unread.size, terms_in(pending))

    match term {
      :name(name) => if unread.swap_remove(name) is some(body) { pending.push(body) }
      :node(_, arguments) => {
        spec before = terms_in(pending)
        for done, argument in arguments {
          // A constructor is replaced by its arguments, which are one term fewer.
          invariant terms_in(pending) == before + arguments[..done].sum(each => term_count(each))

          pending.push(argument)
        }
      }
    }
  }

  prove every steps: Steps {
    every each in definitions {
      if definitions.all_distinct(other => other.name)
          and is_within(steps.count, each.name, definitions, public) {
        not unread.has(each.name)
      }
    }
  } by {
    unreached_is_unused(unread.keys(), steps.count, each.name, definitions, public)
  }

  unread
}
