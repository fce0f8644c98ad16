// A slow model, which unrolls the terms themselves a level at a time, and assumes nothing.
import unfolding { Difference, Head, Term }
import ./notation { Source }

// Replaces names by their definitions until a constructor is on top.
pub fn expand(given: Source, term: Term<Text>) -> (Head<Text>, List<Term<Text>>) {
  match term {
    :name(name) => expand(given, given.body_of(name))
    :node(label, arguments) => (Head { label, arity: arguments.size }, arguments)
  }
}

// Counts the constructors that are written, which limits how many different subtrees there are.
pub fn written_size(given: Source) -> Int {
  term_size(given.root) + given.definitions.sum(each => term_size(each.body))
}

fn term_size(term: Term<Text>) -> Int {
  if term is :node(_, arguments) { 1 + arguments.sum(each => term_size(each)) } else { 0 }
}

// Trees with m and n different subtrees that agree to a depth of m + n are equal.
pub fn difference(left: Source, right: Source) -> Difference<Text>? {
  var level = Map.of_pairs([((left.root, right.root), List<Size>())])
  for _ in 0..=written_size(left) + written_size(right) {
    var below = Map<(Term<Text>, Term<Text>), List<Size>>()
    for (left_term, right_term), path in level {
      (left_head, lefts) = expand(left, left_term)
      (right_head, rights) = expand(right, right_term)
      if left_head != right_head {
        return Difference { path, left: left_head, right: right_head }
      }

      for at in 0..lefts.size {
        _ = below.get_or_insert((lefts[at], rights[at]), path + [at])
      }
    }

    level = below
  }

  none
}
