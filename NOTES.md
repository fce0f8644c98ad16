# Notes

## Open questions
None.

## Rules that must always hold
1. Every comparison ends, and so do unfolding and folding. None of them panics.
2. I'm only told that two trees are equal, or that one is a subtype of the other, if there's no
   mismatch at any depth.
3. If a comparison fails, I can follow its path in both trees, and the mismatch is there.
4. Renaming or unrolling a definition never changes a verdict.
5. A definition that only names itself, with no constructor in between, is refused.
6. A folded tree unfolds to the tree that I gave.
7. A folded tree has no two parts that are equal, and no name that it could do without.
8. A name that's undefined or defined twice is refused. Definitions are only refused for a fault that
   they really have.
9. `by_position`, `by_field` and `by_case` never leave out a pair that has to be compared.
10. Once a tree is unfolded, comparing it costs no more for its having been unrolled.
11. With `by_field` or `by_case`, I'm never told yes where an argument went uncompared because it had
    no name, or shared one.
12. A comparison only fails for unsound names if its path leads to names that really have that fault.
13. A folded schema is accepted as definitions. Every name that's public or reported as kept unfolds
    to the tree that it had before, and a name reported as merged had the tree of the name that it's
    merged into.
14. A wrapper, which has a label that I listed and exactly one argument, is the only part with
    arguments that a folded schema ever writes twice. The schema has no name that it could do
    without, other than my public ones.
15. Folding a folded schema again, with the same public names, prefix and labels, gives exactly the
    same definitions.
16. With no labels listed, a schema folds just as it would if there were no such option.
17. Two different folds never print the same, so long as names and labels print as plain words, and
    different labels differently.
18. A wrapper never gets a made-up name.

## Other rules
- All the definitions are checked, so a bad one is refused even if nothing uses it. Of several
  faults, only one is reported.
- Equality doesn't use the rule. Labels are compared with `==` and arguments by position, so records
  whose fields are in another order aren't equal, though each may be a subtype of the other.
- Of several nearest differences, the leftmost is reported. For subtyping it's the first in the
  order of the rule's pairings, and an invariant pairing is tried in the current direction first.
- Among mismatches, bad pairings and unsound names, the one that comes first in that order decides
  whether the comparison says no or fails, and how.
- Folding one tree doesn't keep the names that it was given. It numbers its own, nearest to the top
  first. Folding a schema keeps the public names, and any other of mine that a shared part needs.
- Printed text is for people, and no call reads it back.
