// Equal trees get the same verdicts, which is why renaming or unrolling a definition can't change
// one. This file is only here for its proofs, and users can't import it.
import ./unfolding { Head, Pairing, Tree, is_subtype, same_tree }

// `equals` claims to return true exactly when `same_tree` holds.
pub proof fn equality_depends_only_on_the_trees(
  a: Tree<Int>,
  same_a: Tree<Int>,
  b: Tree<Int>,
  same_b: Tree<Int>,
) {
  require same_tree(a, same_a), same_tree(b, same_b)
  claim same_tree(a, b) == same_tree(same_a, same_b)
}

// `is_subtype_of` claims to return true exactly when `is_subtype` holds.
pub proof fn subtyping_depends_only_on_the_trees(
  a: Tree<Int>,
  same_a: Tree<Int>,
  b: Tree<Int>,
  same_b: Tree<Int>,
  rule: pure fn(Head<Int>, Head<Int>) -> List<Pairing>? uses nothing,
) {
  require same_tree(a, same_a), same_tree(b, same_b)
  claim is_subtype(a, b, rule) == is_subtype(same_a, same_b, rule)
}
