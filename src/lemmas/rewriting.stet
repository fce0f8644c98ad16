// Why a rewrite of good definitions is good too, and has the same head at every path.
part of proved

// The term only uses names that are defined.
spec fn is_closed(term: Term<Int>, definitions: [Definition<Int>]) -> Bool {
  every name: Text {
    if mentions(term, name) { is_defined(name, definitions) }
  }
}

spec fn are_good(definitions: [Definition<Int>]) -> Bool {
  definitions.all_distinct(each => each.name)
    and all_expand(definitions)
    and every each in definitions { is_closed(each.body, definitions) }
}

proof fn accepted_are_good(root: Term<Int>, definitions: List<Definition<Int>>) {
  require unfold(root, definitions) succeeds
  claim is_closed(root, definitions) and are_good(definitions)

  prove every name: Text {
    not is_real(:undefined(name), [root], definitions)
      and not is_real(:defined_twice(name), [root], definitions)
  }

  prove every each in definitions { not unfolding.is_defined_twice(each.name, definitions) }

  unfolding.all_names_expand(definitions)
}

proof fn rewrites_have_no_fault(
  fault: DefinitionError,
  root: Term<Int>,
  before: [Definition<Int>],
  new_root: Term<Int>,
  after: [Definition<Int>],
  renamed: Map<Text, Text>,
  depth: Int,
) {
  require are_good(before), are_rewrites(before, after, renamed, depth)
  require is_closed(root, before), is_rewrite(root, new_root, before, renamed, depth)
  claim not is_real(fault, [new_root], after)

  if fault is :undefined(name) {
    rewrite_is_closed(name, root, before, new_root, after, renamed, depth)
    prove every at, each in after {
      if mentions(each.body, name) { is_defined(name, after) }
    } by {
      rewrite_is_closed(name, before[at].body, before, each.body, after, renamed, depth)
    }
  }

  if fault is :only_names_itself(names)
      and is_cycle(names, after)
      and after.find_where(each => each.name == names[0]) is some(at) {
    cycle_never_expands(names, 0, after, after.size)
    rewrites_expand_alike(
      :name(before[at].name),
      before,
      :name(names[0]),
      after,
      renamed,
      depth,
      depth,
      after.size,
    )
  }
}

proof fn rewrite_is_closed(
  name: Text,
  term: Term<Int>,
  before: [Definition<Int>],
  new_term: Term<Int>,
  after: [Definition<Int>],
  renamed: Map<Text, Text>,
  depth: Int,
) {
  require are_good(before), after.size == before.size
  require every at, each in before { after[at].name == new_name(each.name, renamed) }
  require is_closed(term, before), is_rewrite(term, new_term, before, renamed, depth)
  decreases (max(depth, 0), constructors_in(term))
  claim if mentions(new_term, name) { is_defined(name, after) }

  if term is :name(used) {
    prove mentions(term, used)
    if depth > 0
        and body_of(used, before) is some(body)
        and is_rewrite(body, new_term, before, renamed, depth - 1) {
      rewrite_is_closed(name, body, before, new_term, after, renamed, depth - 1)
    }
  }

  if term is :node(_, arguments) and new_term is :node(_, new_arguments) {
    prove every at, argument in new_arguments {
      if mentions(argument, name) { is_defined(name, after) }
    } by {
      rewrite_is_closed(name, arguments[at], before, argument, after, renamed, depth)
    }
  }
}

proof fn cycle_never_expands(names: [Text], at: Int, definitions: [Definition<Int>], limit: Int) {
  require is_cycle(names, definitions),
    0 <= at < names.size,
    definitions.all_distinct(each => each.name)
  decreases max(limit, 0)
  claim expanded(:name(names[at]), definitions, limit) is :name(_)

  if limit > 0 {
    cycle_never_expands(names, if at + 1 < names.size { at + 1 } else { 0 }, definitions, limit - 1)
  }
}

// Unrolling only shortens a chain of names, so the rewrite gets to its constructor no later.
proof fn rewrites_expand_alike(
  term: Term<Int>,
  before: [Definition<Int>],
  new_term: Term<Int>,
  after: [Definition<Int>],
  renamed: Map<Text, Text>,
  depth: Int,
  depth_left: Int,
  limit: Int,
) {
  require are_rewrites(before, after, renamed, depth), depth_left <= depth
  require is_rewrite(term, new_term, before, renamed, depth_left),
    expanded(term, before, limit) is :node(_, _)
  decreases max(limit, 0)
  claim is_rewrite(
    expanded(term, before, limit),
    expanded(new_term, after, limit),
    before,
    renamed,
    depth,
  )

  if term is :name(name)
      and limit > 0
      and before.find_where(each => each.name == name) is some(at) {
    if new_term is :name(used) and used == new_name(name, renamed) {
      rewrites_expand_alike(
        before[at].body,
        before,
        after[at].body,
        after,
        renamed,
        depth,
        depth,
        limit - 1,
      )
    } else {
      rewrites_expand_alike(
        before[at].body,
        before,
        new_term,
        after,
        renamed,
        depth,
        depth_left - 1,
        limit - 1,
      )
      unfolding.one_more_changes_nothing(new_term, after, limit - 1)
    }
  } else {
    deeper_is_allowed(term, new_term, before, renamed, depth_left, depth)
  }
}

proof fn deeper_is_allowed(
  term: Term<Int>,
  new_term: Term<Int>,
  definitions: [Definition<Int>],
  renamed: Map<Text, Text>,
  depth: Int,
  deeper: Int,
) {
  require is_rewrite(term, new_term, definitions, renamed, depth), depth <= deeper
  decreases (max(depth, 0), constructors_in(term))
  claim is_rewrite(term, new_term, definitions, renamed, deeper)

  if term is :name(name)
      and depth > 0
      and body_of(name, definitions) is some(body)
      and is_rewrite(body, new_term, definitions, renamed, depth - 1) {
    deeper_is_allowed(body, new_term, definitions, renamed, depth - 1, deeper - 1)
  }

  if term is :node(_, arguments) and new_term is :node(_, new_arguments) {
    prove every at, argument in arguments {
      is_rewrite(argument, new_arguments[at], definitions, renamed, deeper)
    } by {
      deeper_is_allowed(argument, new_arguments[at], definitions, renamed, depth, deeper)
    }
  }
}

proof fn expanding_stays_closed(term: Term<Int>, definitions: [Definition<Int>], limit: Int) {
  require are_good(definitions), is_closed(term, definitions)
  decreases max(limit, 0)
  claim is_closed(expanded(term, definitions, limit), definitions)

  if limit > 0 and term is :name(name) and body_of(name, definitions) is some(body) {
    expanding_stays_closed(body, definitions, limit - 1)
  }
}

proof fn rewrites_have_the_same_heads(
  term: Term<Int>,
  before: [Definition<Int>],
  new_term: Term<Int>,
  after: [Definition<Int>],
  renamed: Map<Text, Text>,
  depth: Int,
  path: [Int],
) {
  require are_good(before), are_rewrites(before, after, renamed, depth)
  require is_closed(term, before), is_rewrite(term, new_term, before, renamed, depth)
  decreases path.size
  claim head_written_at(new_term, after, path) == head_written_at(term, before, path)

  rewrites_expand_alike(term, before, new_term, after, renamed, depth, depth, before.size)
  expanding_stays_closed(term, before, before.size)
  if expanded(term, before, before.size) is :node(_, arguments)
      and expanded(new_term, after, before.size) is :node(_, new_arguments)
      and path.size > 0
      and 0 <= path[0] < arguments.size {
    rewrites_have_the_same_heads(
      arguments[path[0]],
      before,
      new_arguments[path[0]],
      after,
      renamed,
      depth,
      path[1..],
    )
  }
}
