# Notes

## Open questions
None.

## Rules that must always hold
1. Every comparison ends, and so do unfolding and folding. None of them panics.
2. Definitions are refused if a name is undefined, is defined twice, or only names itself, with no
   constructor in between. They're only refused for a fault that they really have.
3. I'm only told that two trees are equal, or that one is a subtype of the other, if there's no
   mismatch at any depth.
4. If a comparison reports a mismatch or unsound names, I can follow its path in both trees, and that
   fault is really there.
5. `by_position`, `by_field` and `by_case` never leave out a pair that has to be compared. So I'm never
   told yes where an argument went uncompared because it had no name, or shared one.
6. Renaming or unrolling a definition never changes a verdict. Once a tree is unfolded, comparing it
   costs no more for its having been unrolled.
7. Folding keeps my trees. A folded tree unfolds to the tree that I gave. A folded schema is accepted
   as definitions, every name that's public or reported as kept unfolds to the tree that it had before,
   and a name reported as merged had the tree of the name that it's merged into.
8. No two parts of a folded tree or schema that have arguments are equal, unless they're a schema's
   wrappers, which have a label that I listed and exactly one argument. Neither has a name that it
   could do without, other than my public ones.
9. A wrapper never gets a made-up name.
10. Folding a folded schema again, with the same public names, prefix and labels, gives exactly the
    same definitions.
11. Two different folds never print the same, so long as names and labels print as plain words, and
    different labels differently.

## Other rules
- Of several faults in the definitions, only one is reported.
- Records whose fields are in another order aren't equal, so folding doesn't merge them, though each
  may be a subtype of the other.
- Of several nearest differences, the leftmost is reported. In subtyping, an invariant pairing is tried
  in the current direction first.
- Printed text is for people, and no call reads it back.
