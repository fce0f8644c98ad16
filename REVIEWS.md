# Reviews

## 2027-01-08, at ae800ce

No bug found.

### What I tried
All of it ran in a separate program that added the package, as a user would.
- 180,000 drawn cases with Text labels, against a model that shares no code with the package or its
  tests. They covered differences, subtyping, folds, and schemas with and without wrappers, and had
  aliases, bad definitions, unrolled copies with small changes, every variance, unsound names, bad
  pairings, repeated or no public names, and prefixes that clash with given names. The two refused the
  same definitions, and agreed on every verdict, path, name, order and report.
- Empty, numeric and non-ASCII names, and an empty prefix.
- A million nested lists, whose fold was then copied, compared, hashed and folded again; 500,000 levels
  that each use the next twice through a list; 500,000 wrapper cycles, folded together and one by one;
  and a Fibonacci word of 832,040 nodes as a cycle. No call of the package took much over a second. A
  `Frozen` label of 20,000 names, used 20,000 times, folded in 1 ms.
- slow/importer.sh, which passes.

### For the owner to decide
1. **A wide union can cost more than README's Cost section says.** It bounds subtyping by the product of
   the two trees' numbers of different subtrees, which leaves out width. With `by_case`, compare
   `tuple(union<c0>(int), union<c1>(int), …)`, which has n one-case unions, to `tuple(U, U, …)`, where U
   is a union of all n cases. The second tree has just three different subtrees, yet the answer, a
   correct yes, takes 0.24 s for n = 5,000, 3.9 s for 20,000 and 126 s for 100,000. I haven't counted
   it as a bug, since real unions are seldom that wide, and README says that subtyping has no limit.
   It would hurt someone who relies on that bound to accept strangers' schemas.
2. **A cycle of wrappers can lose your name and get a made-up one** (the open question in NOTES.md).
   `A = tuple(optional(L), L); L = list(optional(L))`, with A public and both labels listed, gives
   `A = tuple(T1, list(T1)); T1 = optional(list(T1))`. With only optional listed, it comes back as
   given. The tree is right and README describes this, but listing one more label brought back the
   kind of name that the option was meant to remove. Should a name of yours on the cycle win?
3. **Wrappers can make a small schema fill memory,** as README warns. A tuple of N1 to N10000, where
   each is a list of the next and the last is int, takes 1.3 s and 2.3 GB with list listed, and 4 ms
   without. That grows with the square of the size, and a caller can't set a limit.

Subtyping two cycles of 3,000 and 3,001 parts took 1.6 s and 562 MB, as README says. The owner has
already chosen to leave that work without a limit.

## 2027-01-08, at e9e54e2

No bug found. This second review looked where the one above didn't, and its three questions still stand.

### What I tried
All of it ran in separate programs that added the package.
- 17 types of label, among them `()`, optionals, tuples, Box, Frozen, Decimal and a recursive variant.
  On 3,689 drawn schemas each, the folds, reports and paths were the same as with Int labels.
- Known answers at the ticket's size: 1,000 schemas of 300 linked messages, each hidden by copies,
  aliases, unrolling and shuffling. With list and optional listed, each came back exactly as it began,
  even after a fold with no labels. Each was a subtype of a copy with floats for ints and its fields in
  reverse order, and every mismatch the other way led to a float and an int.
- Terms 300,000 deep on the first, middle, last or alternate arguments, in `stet build`, `stet run` and
  parallel tasks. In JavaScript and Wasm builds, unfolding, folding and printing worked 100,000 deep.
- Hard shapes for merging and hashing, at 100,000 and 400,000 definitions: a Thue-Morse ring, shift and
  counter graphs, labels 2^32 apart, and long chains and loops of aliases. Each took under 2 s, and time
  grew about in step with size. So did many small calls on one large graph, and eight tasks folding one tree.
- `must not panic` and `must terminate`, in both of README's examples and with Text and Frozen labels.
  Each was proved in under a minute. With Text labels, `stet release` and `stet prove deps` passed too.
- Two gaps that README and NOTES.md name: records whose fields are in another order aren't merged, and
  unsound names in a field that the rule never leads to aren't refused. Both behave as described.

### For the owner to decide
1. **A made-up name can print just like a label, so different trees print the same.** With Text labels,
   let T1 be a constructor with no arguments, as a type variable might be. `L = pair(T1, L)` and
   `L = pair(L, L)` aren't equal, yet both folds print as `T1 where T1 = pair(T1, T1)`. Likewise the
   schema `A = pair(list(T1), list(T1))` prints as `A = pair(T1, T1); T1 = list(T1)`, which reads as an
   endless list. Only the text misleads, and another prefix avoids it. NOTES.md says that nothing printed
   is escaped, but README doesn't. It would hurt someone who saves or compares the text.
2. **README says that a label can be of any type that can be a Map's key, but it also has to own its
   data.** `Term<Str>` doesn't compile, though `Map<Str, Int>` does. The compiler says to use Text, so
   only that sentence needs to change.
3. **In JavaScript and Wasm, `==` on a very deep result runs out of stack.** Fold a chain of 10,000
   definitions, each with the next as its argument, twice, and compare the two `definitions` with `==`.
   The call throws `Aborted`. A depth of 3,000 worked. That's Stet's limit on comparing deep values, in
   the caller's code, and no call of the package failed. But a fold can turn shallow definitions into
   one deep term, and README only says that no call limits the depth.
