// Why the search finds just the names that are in use.
part of unfolding

spec fn are_bodies<Label: Key + Copy + Owned>(
  bodies: Map<Text, read Term<Label>>,
  definitions: [Definition<Label>],
) -> Bool {
  every name, body in bodies {
    any each in definitions { each.name == name and identical(each.body, body) }
  }
}

spec fn terms_in<Label: Key + Copy + Owned>(pending: [read Term<Label>]) -> Int {
  claim result >= 0

  pending.sum(each => term_count(each))
}

// The pending terms only mention names that are in use. And if a definition has been read, they
// mention each unread name that it does.
spec fn is_search_for_uses<Label: Key + Copy + Owned>(
  unread: Map<Text, read Term<Label>>,
  pending: [read Term<Label>],
  definitions: [Definition<Label>],
  public: [Text],
) -> Bool {
  are_bodies(unread, definitions)
    and (every term in pending {
      every name: Text {
        if mentions(term, name) { is_in_use(name, definitions, public) }
      }
    })
    and every each in definitions {
      if not unread.has(each.name) and definitions.all_distinct(other => other.name) {
        is_in_use(each.name, definitions, public) and every name: Text {
          if unread.has(name) and mentions(each.body, name) {
            any term in pending { mentions(term, name) }
          }
        }
      }
    }
}

proof fn use_spreads<Label: Key + Copy + Owned>(definitions: [Definition<Label>], public: [Text]) {
  claim every name in public { is_in_use(name, definitions, public) } by {
    within_is_in_use(Steps { count: 0 }, name, definitions, public)
  }

  claim every each in definitions {
    every name: Text {
      if is_in_use(each.name, definitions, public) and mentions(each.body, name) {
        is_in_use(name, definitions, public)
      }
    }
  }

  prove every each in definitions {
    every name: Text {
      every steps: Steps {
        if is_within(steps.count, each.name, definitions, public) and mentions(each.body, name) {
          is_in_use(name, definitions, public)
        }
      }
    }
  } by {
    within_is_in_use(Steps { count: max(steps.count, 0) + 1 }, name, definitions, public)
  }
}

proof fn within_is_in_use<Label: Key + Copy + Owned>(
  steps: Steps,
  name: Text,
  definitions: [Definition<Label>],
  public: [Text],
) {
  require is_within(steps.count, name, definitions, public)
  claim is_in_use(name, definitions, public)
}

proof fn unreached_is_unused<Label: Key + Copy + Owned>(
  unread: [Text],
  steps: Int,
  name: Text,
  definitions: [Definition<Label>],
  public: [Text],
) {
  require every each in public { not unread.has(each) }
  require every each in definitions {
    every other in unread {
      if mentions(each.body, other) { unread.has(each.name) }
    }
  }

  decreases max(steps, 0)
  claim if is_within(steps, name, definitions, public) { not unread.has(name) }

  if steps > 0 {
    prove every each in definitions {
      if is_within(steps - 1, each.name, definitions, public) { not unread.has(each.name) }
    } by {
      unreached_is_unused(unread, steps - 1, each.name, definitions, public)
    }
  }
}
