// Chooses how each of a graph's nodes is written.
part of unfolding

// What a schema asks of a fold's names. A single tree asks nothing.
type Requests {
  // This many nodes, from the first, get a name even if they aren't shared.
  root_count: Size = 0,

  // The names that nodes take in place of a numbered one.
  given: Map<Size, Text> = Map(),

  // The names that numbering skips.
  taken: Set<Text> = Set(),
}

// Every cycle gets a name, since the node where it's entered is used from outside it and inside it.
// A wrapper that's `repeated` gets none, and passes that on to its argument.
fn Graph.choose_names(self, prefix: Str, repeated: [Bool], take requests: Requests) -> List<Text?> {
  proved require @nodes.size > 0
  proved require requests.gives_taken_names_once()
  proved require @can_repeat(repeated, 1)
  claim @is_named_by(result, old requests.root_count, repeated)
    and (old requests).is_followed_by(result)

  var is_shared = @find_shared()
  for at, is_repeated in repeated {
    invariant is_shared.size == @nodes.size and every node, flag in is_shared {
      flag == (@is_shared(node) or any done in 0..at { repeated[done] and @wraps(done, node) })
    }

    if is_repeated { is_shared[@nodes[at].arguments[0]] = true }
  }

  var names = List<Text?>(), count = 0
  names.reserve(@nodes.size)
  for at, node in @nodes {
    invariant names.size == at and all_differ(names) and (old requests).is_followed_by(names)

    invariant 0 <= count and count + requests.taken.size <= at + old requests.taken.size
    invariant every name in old requests.taken {
      requests.taken.has(name) or is_numbered(name, prefix, count)
    }

    invariant every done, name in names {
      if name is some(text) { requests.given.has(done) or is_numbered(text, prefix, count) }
    }

    if node.arguments.is_empty()
        or repeated[at]
        or not (is_shared[at] or at < requests.root_count) {
      names.push(none)
    } else if requests.given.get(at) is some(name) {
      names.push(name)
    } else {
      names.push(next_name(prefix, edit count, edit requests.taken))
    }
  }

  names
}

// Counts on to a number whose name isn't taken. A name that's skipped can't come up again, so it's
// removed, and that's why the search ends.
fn next_name(prefix: Str, edit count: Int, edit taken: Set<Text>) -> Text {
  proved require 0 <= count <= 1 << 60
  claim old count < count and count + taken.size == old count + old taken.size + 1
  claim is_numbered(result, prefix, count) and not is_numbered(result, prefix, old count)
  claim not (old taken).has(result)
  claim every name in old taken { taken.has(name) or is_numbered(name, prefix, count) }

  loop {
    invariant every name in old taken { taken.has(name) or is_numbered(name, prefix, count) }
    decreases taken.size

    count += 1
    name = "{prefix}{count}"

    // A new number makes a new name, whatever the prefix is.
    prove every number in 1..count { "{prefix}{number}" != name } by {
      distinct_ints_print_differently(number, count)
    }

    if not taken.swap_remove(name) { return name }
  }
}

// Says which nodes are used more than once. Being the root counts as a use.
fn Graph.find_shared(self) -> List<Bool> {
  proved require @nodes.size > 0
  claim result.size == @nodes.size
    and every node, is_shared in result { is_shared == @is_shared(node) }

  var is_used = List.filled(@nodes.size, false), is_shared = List.filled(@nodes.size, false)
  is_used[0] = true
  for user, node in @nodes {
    for at, argument in node.arguments {
      invariant @are_counted_before(user, at, is_used, is_shared)

      is_shared[argument] = is_used[argument]
      is_used[argument] = true
    }
  }

  is_shared
}
