# Notes

## Open questions
- **When is a name "needed"?** SPEC.md asks for the smallest form, with equivalent parts merged. So a
  part gets a name if it would otherwise be written out more than once, whether or not it's
  recursive. A constructor with no arguments never gets one, since it's no longer than a name.
  Naming only the recursive parts could make the result exponentially larger.

## Rules that must always hold
1. Every comparison ends.
2. I'm only told that two trees are equal, or that one is a subtype of the other, if there's no
   mismatch at any depth.
3. If a comparison fails, I can follow its path in both trees, and the mismatch is there.
4. Renaming or unrolling a definition never changes a verdict.
5. A definition that only names itself, with no constructor in between, is refused.
6. A folded tree unfolds to the tree that I gave.
7. A folded tree has no two parts that are equal, and no name that it could do without.
