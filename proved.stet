// Renaming or unrolling a definition gives the same tree, and equal trees get the same verdicts.
// Unsound names never get a yes, and a comparison only blames names for a fault that they have.
// Folding a folded schema changes nothing.
// This file is only here for its proofs, and users can't import it.
import ./unfolding {
  Definition, DefinitionError, Head, NameRefusal, Pairing, Step, Term, Tree, UnsoundNames,
  all_expand, are_sound, body_of, by_case, by_field, constructors_in, expanded, fold_schema,
  has_fault, head_written_at, heads_at, is_cycle, is_defined, is_real, is_required, is_subtype,
  mentions, same_tree, unfold,
}

part src/lemmas/rewriting

// Give the definitions any new names that all differ, and unroll any of their uses, in the root or
// in a definition. If the old ones were accepted, then so are the new ones, with the same tree.
pub proof fn renaming_and_unrolling_keep_the_tree(
  root: Term<Int>,
  definitions: List<Definition<Int>>,
  new_root: Term<Int>,
  new_definitions: List<Definition<Int>>,
  renamed: Map<Text, Text>,
  depth: Int,
) {
  require is_rewrite(root, new_root, definitions, renamed, depth)
  require are_rewrites(definitions, new_definitions, renamed, depth)
  claim if unfold(root, definitions) returns tree {
    same_tree(unfold(new_root, new_definitions), tree)
  }

  if unfold(root, definitions) succeeds {
    accepted_are_good(root, definitions)
    prove every fault: DefinitionError { not is_real(fault, [new_root], new_definitions) } by {
      rewrites_have_no_fault(fault, root, definitions, new_root, new_definitions, renamed, depth)
    }

    prove every path: List<Size> {
      head_written_at(new_root, new_definitions, path) == head_written_at(root, definitions, path)
    } by {
      rewrites_have_the_same_heads(
        root, definitions, new_root, new_definitions, renamed, depth, path,
      )
    }
  }
}

// The law isn't empty: it covers writing L = 0(1, L) as M = 0(1, 0(1, M)).
pub proof fn a_list_can_be_renamed_and_unrolled(renamed: Map<Text, Text>) {
  require renamed.get("L") == "M"

  spec item = Term<Int>.node(1, [])
  spec once = Term<Int>.node(0, [item, :name("M")])
  claim are_rewrites(
    [Definition { name: "L", body: :node(0, [item, :name("L")]) }],
    [Definition { name: "M", body: :node(0, [item, once]) }],
    renamed,
    1,
  )
}

// Each definition has its new name, and a rewrite of its body.
pub spec fn are_rewrites(
  before: [Definition<Int>],
  after: [Definition<Int>],
  renamed: Map<Text, Text>,
  depth: Int,
) -> Bool {
  after.size == before.size and after.all_distinct(each => each.name) and every at, each in before {
    after[at].name == new_name(each.name, renamed)
      and is_rewrite(each.body, after[at].body, before, renamed, depth)
  }
}

// Each use of a name is renamed, or else unrolled, which is to replace it with a rewrite of its
// definition. That's nested at most `depth` times.
pub spec fn is_rewrite(
  before: Term<Int>,
  after: Term<Int>,
  definitions: [Definition<Int>],
  renamed: Map<Text, Text>,
  depth: Int,
) -> Bool {
  decreases (max(depth, 0), constructors_in(before))

  match before {
    :name(name) => (after is :name(used) and used == new_name(name, renamed))
      or (depth > 0
        and body_of(name, definitions) is some(body)
        and is_rewrite(body, after, definitions, renamed, depth - 1))
    :node(label, arguments) => after is :node(new_label, new_arguments)
      and new_label == label
      and new_arguments.size == arguments.size
      and every at, argument in arguments {
        is_rewrite(argument, new_arguments[at], definitions, renamed, depth)
      }
  }
}

pub spec fn new_name(name: Text, renamed: Map<Text, Text>) -> Text { renamed.get(name) else name }

// `equals` claims to return true exactly when `same_tree` holds.
pub proof fn equality_depends_only_on_the_trees(
  a: Tree<Int>,
  same_a: Tree<Int>,
  b: Tree<Int>,
  same_b: Tree<Int>,
) {
  require same_tree(a, same_a), same_tree(b, same_b)
  claim same_tree(a, b) == same_tree(same_a, same_b)
}

// `is_subtype_of` claims to return true exactly when `is_subtype` holds.
pub proof fn subtyping_depends_only_on_the_trees(
  a: Tree<Int>,
  same_a: Tree<Int>,
  b: Tree<Int>,
  same_b: Tree<Int>,
  rule: pure fn(Head<Int>, Head<Int>) -> List<Pairing>? fails NameRefusal uses nothing,
) {
  require same_tree(a, same_a), same_tree(b, same_b)
  claim is_subtype(a, b, rule) == is_subtype(same_a, same_b, rule)
}

// Says whether a label is a union or a record, and gives it any names, sound or not.
pub data Naming { is_union: Bool, names: List<Int> }

fn by_name(sub: Head<Int>, super: Head<Int>, namings: Map<Int, Naming>) -> List<Pairing>? {
  (subs, supers) = (try namings.get(sub.label), try namings.get(super.label))
  match (subs.is_union, supers.is_union) {
    (false, false) => by_field(sub, super, subs.names, supers.names)
    (true, true) => by_case(sub, super, subs.names, supers.names)
    else => none
  }
}

// `by_field` and `by_case` claim that with sound names, they only skip an extra field or case.
pub proof fn a_yes_met_only_sound_names(
  left: Tree<Int>,
  right: Tree<Int>,
  namings: Map<Int, Naming>,
  path: List<Step>,
  sub: Head<Int>,
  super: Head<Int>,
) {
  require is_required(left, right, path, (a, b) => by_name(a, b, namings))
  require heads_at(left, right, path) == (sub, super)
  claim if left.is_subtype_of(right, (a, b) => by_name(a, b, namings)) returns true {
    by_name(sub, super, namings) returns some(_)
      and are_sound(namings[sub.label].names, sub.arity)
      and are_sound(namings[super.label].names, super.arity)
  }
}

pub proof fn blamed_names_have_the_fault(
  left: Tree<Int>,
  right: Tree<Int>,
  namings: Map<Int, Naming>,
) {
  claim if left.is_subtype_of(right, (a, b) => by_name(a, b, namings)) fails UnsoundNames(unsound) {
    heads_at(left, right, unsound.path) is some((sub, super))
      and by_name(sub, super, namings) fails
      and match unsound.side {
        :sub => has_fault(namings[sub.label].names, sub.arity, unsound.fault)
        :super => has_fault(namings[super.label].names, super.arity, unsound.fault)
      }
  }
}

pub proof fn folding_a_schema_again_changes_nothing(
  definitions: List<Definition<Int>>,
  public: List<Text>,
  prefix: Text,
  wrappers: List<Int>,
) {
  claim if fold_schema(definitions, public, prefix, wrappers) returns once {
    identical(fold_schema(once.definitions, public, prefix, wrappers).definitions, once.definitions)
  }
}
