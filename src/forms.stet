// Chooses how each of a graph's nodes is written.
part of unfolding

// How a node is written wherever it's used.
// - `bare`: It has no arguments, so it's just its label.
// - `once`: It's only written in one place, and is spelled out there.
// - `repeated`: It's a wrapper that's written in several places, and is spelled out in each.
// - `named`: It's spelled out in a definition, and each use is its name.
type Form = bare | once | repeated | named(Text)

// A graph, and the form of each of its nodes.
type Layout<Label: Key + Copy + Owned> { graph: read Graph<Label>, forms: List<Form> }
  claim @graph.can_be_written_with(@forms)

  // The repeated wrappers have no cycle, so spelling one out ends.
  claim any in_place: Map<Size, Size> { @graph.are_repeated_among(@forms, in_place) }

// What a schema asks of a fold. A single tree asks nothing.
type Requests {
  // This many nodes, from the first, are public trees, which get a name even if they aren't shared.
  public_trees: Size = 0,

  // The wrappers that get no name even if they are, each with its argument.
  in_place: Map<Size, Size> = Map(),

  // The names that nodes take in place of a numbered one.
  given: Map<Size, Text> = Map(),

  // The names that numbering skips.
  taken: Set<Text> = Set(),
}

// Every cycle gets a name, since the node where it's entered is used from outside it and inside it.
// A wrapper that's repeated gets none, and passes that on to its argument.
fn Graph.choose_forms(self, prefix: Str, take requests: Requests) -> Layout<Label> {
  from self
  proved require @can_grant(requests)
  claim identical(result.graph, self)
    and @has_no_spare_name(result.forms, old requests.public_trees)
  claim (old requests).are_met_by(result.forms)

  var is_written_twice = @find_shared(), forms = List<Form>(), count = 0
  forms.reserve(@nodes.size)
  for at, node in @nodes {
    invariant forms.size == at and names_differ(forms) and (old requests).are_met_by(forms)
    invariant is_written_twice.size == @nodes.size
      and every each, flag in is_written_twice { flag == @is_written_twice(each, forms) }
    invariant @fits(forms) and @has_no_spare_name(forms, old requests.public_trees)

    invariant 0 <= count and count + requests.taken.size <= at + old requests.taken.size
    invariant every name in old requests.taken {
      requests.taken.has(name) or is_numbered(name, prefix, count)
    }

    invariant every done, form in forms {
      if form is :named(name) { requests.given.has(done) or is_numbered(name, prefix, count) }
    }

    if node.arguments.is_empty() {
      forms.push(:bare)
    } else if at >= requests.public_trees and not is_written_twice[at] {
      forms.push(:once)
    } else if requests.in_place.get(at) is some(argument) {
      // The argument is written as often as the wrapper. If this is its only use, it's a later node
      // or a public tree, so no form has to be chosen again.
      is_written_twice[argument] = true
      forms.push(:repeated)
    } else if requests.given.get(at) is some(name) {
      forms.push(:named(name))
    } else {
      forms.push(:named(next_name(prefix, edit count, edit requests.taken)))
    }
  }

  // Only the wrappers in place were repeated, and those have no cycle.
  prove @are_repeated_among(forms, old requests.in_place)
  Layout { graph: self, forms }
}

// Each number goes to a node or to a taken name, and a list can hold all of either. So the count
// can't overflow.
const max_name_count = 2 * Size.max_items()

// Counts on to a number whose name isn't taken. A name that's skipped can't come up again, so it's
// removed, and that's why the search ends.
fn next_name(prefix: Str, edit count: Int, edit taken: Set<Text>) -> Text {
  proved require 0 <= count <= max_name_count
  claim old count < count and count + taken.size == old count + old taken.size + 1
  claim is_numbered(result, prefix, count) and not is_numbered(result, prefix, old count)
  claim not (old taken).has(result)
  claim every name in old taken { taken.has(name) or is_numbered(name, prefix, count) }

  loop {
    invariant every name in old taken { taken.has(name) or is_numbered(name, prefix, count) }
    decreases taken.size

    count += 1
    name = "{prefix}{count}"

    prove every number in 1..count { "{prefix}{number}" != name } by {
      // A new number makes a new name, whatever the prefix is.
      distinct_ints_print_differently(number, count)
    }

    if not taken.swap_remove(name) { return name }
  }
}

// Says which nodes are used more than once. Being the root counts as a use.
fn Graph.find_shared(self) -> List<Bool> {
  proved require @nodes.size > 0
  claim result.size == @nodes.size
    and every node, is_shared in result { is_shared == @is_shared(node) }

  var is_used = List.filled(@nodes.size, false), is_shared = List.filled(@nodes.size, false)
  is_used[0] = true
  for user, node in @nodes {
    for at, argument in node.arguments {
      invariant @are_counted_before(user, at, is_used, is_shared)

      is_shared[argument] = is_used[argument]
      is_used[argument] = true
    }
  }

  is_shared
}
