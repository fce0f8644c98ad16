# Reviews

## 2027-01-08, at ae800ce

No bug found.

### What I tried
All of it ran in a separate program that added the package, as a user would.
- 180,000 drawn cases with Text labels, against a model that shares no code with the package or its
  tests. They covered differences, subtyping, folds, and schemas with and without wrappers, and had
  aliases, bad definitions, unrolled copies with small changes, every variance, unsound names, bad
  pairings, repeated or no public names, and prefixes that clash with given names. The two refused the
  same definitions, and agreed on every verdict, path, name, order and report.
- Empty, numeric and non-ASCII names, and an empty prefix.
- A million nested lists, whose fold was then copied, compared, hashed and folded again; 500,000 levels
  that each use the next twice through a list; 500,000 wrapper cycles, folded together and one by one;
  and a Fibonacci word of 832,040 nodes as a cycle. No call of the package took much over a second. A
  `Frozen` label of 20,000 names, used 20,000 times, folded in 1 ms.
- slow/importer.sh, which passes.

### For the owner to decide
1. **A wide union can cost more than README's Cost section says.** It bounds subtyping by the product of
   the two trees' numbers of different subtrees, which leaves out width. With `by_case`, compare
   `tuple(union<c0>(int), union<c1>(int), …)`, which has n one-case unions, to `tuple(U, U, …)`, where U
   is a union of all n cases. The second tree has just three different subtrees, yet the answer, a
   correct yes, takes 0.24 s for n = 5,000, 3.9 s for 20,000 and 126 s for 100,000. I haven't counted
   it as a bug, since real unions are seldom that wide, and README says that subtyping has no limit.
   It would hurt someone who relies on that bound to accept strangers' schemas.
2. **A cycle of wrappers can lose your name and get a made-up one** (the open question in NOTES.md).
   `A = tuple(optional(L), L); L = list(optional(L))`, with A public and both labels listed, gives
   `A = tuple(T1, list(T1)); T1 = optional(list(T1))`. With only optional listed, it comes back as
   given. The tree is right and README describes this, but listing one more label brought back the
   kind of name that the option was meant to remove. Should a name of yours on the cycle win?
3. **Wrappers can make a small schema fill memory,** as README warns. A tuple of N1 to N10000, where
   each is a list of the next and the last is int, takes 1.3 s and 2.3 GB with list listed, and 4 ms
   without. That grows with the square of the size, and a caller can't set a limit.

Subtyping two cycles of 3,000 and 3,001 parts took 1.6 s and 562 MB, as README says. The owner has
already chosen to leave that work without a limit.
