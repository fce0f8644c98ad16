# Notes

## Open questions
- **When is a name "needed"?** SPEC.md asks for the smallest form, with equivalent parts merged. So a
  part gets a name if it would otherwise be written out more than once, whether or not it's
  recursive. A constructor with no arguments never gets one, since it's no longer than a name.
  Naming only the recursive parts could make the result exponentially larger.

## Rules that must always hold
1. Every comparison ends, and so do unfolding and folding. None of them panics.
2. I'm only told that two trees are equal, or that one is a subtype of the other, if there's no
   mismatch at any depth.
3. If a comparison fails, I can follow its path in both trees, and the mismatch is there.
4. Renaming or unrolling a definition never changes a verdict.
5. A definition that only names itself, with no constructor in between, is refused.
6. A folded tree unfolds to the tree that I gave.
7. A folded tree has no two parts that are equal, and no name that it could do without.
8. A name that's undefined or defined twice is refused. Definitions are only refused for a fault that
   they really have.
9. `by_position`, `by_field` and `by_case` never leave out a pair that has to be compared.
10. Once a tree is unfolded, comparing it costs no more for its having been unrolled.

## Other rules
- All the definitions are checked, so a bad one is refused even if nothing uses it. Of several
  faults, only one is reported.
- Equality doesn't use the rule. Labels are compared with `==` and arguments by position, so records
  whose fields are in another order aren't equal, though each may be a subtype of the other.
- Of several nearest differences, the leftmost is reported. For subtyping it's the first in the
  order of the rule's pairings, and an invariant pairing is tried in the current direction first.
- If a field's or a case's name is repeated, `by_field` and `by_case` look up its first position.
- A fold doesn't keep the names that it was given. It numbers its own, nearest to the top first.
- Printed text is for people. Nothing in it is escaped, and nothing reads it back.
