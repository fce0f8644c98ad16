# unfolding

This Stet package compares and simplifies recursive definitions, such as those of types or messages.

Two definitions can describe the same shape and still look different. `A = stream(int, A)` and
`B = stream(int, stream(int, B))` both mean an endless stream of ints. Comparing their text says that
they differ, and following their names never ends. This package treats each as the infinite tree that
it unfolds to, so names and unrolling make no difference.

You might want it in a type checker, a schema registry or a code generator, to:
- decide whether two recursive types are the same, and find where they differ if they aren't
- check that a new version of a message can stand in for the old one, by your own subtyping rule
- merge a schema's duplicates and drop its unused definitions, while keeping the names that other code
  refers to

It's proved that these calls end, that their verdicts are right, and that simplifying keeps every
shape. Which path is reported, which names are chosen, how results print and what they cost are only
tested. [What's proved](#whats-proved) has the details and the limits.

## Getting started

Add the package with `stet add DIR trees/unfolding`, where DIR is this folder.

You describe your shapes with three things.
- A *label* says which constructor is meant, such as int or stream. Labels have a type of your own.
- A `Term` is either `:node(label, arguments)`, which is a constructor with more terms as its arguments,
  or `:name(text)`, which stands for a definition.
- A `Definition` gives a name to a term. Definitions can use each other and themselves, in any order.

`unfold` turns a term and its definitions into a `Tree`, which you can compare with another. `fold` goes
the other way, and writes a tree in its smallest finite form.

```stet
import trees/unfolding { Definition, Term }

type Kind = int | float | stream

fn stream(item: Kind, rest: Term<Kind>) -> Term<Kind> { :node(:stream, [:node(item, []), rest]) }

fn main() {
  definitions = [
    Definition { name: "Ints", body: stream(:int, :name("Ints")) },
    Definition { name: "Twice", body: stream(:int, stream(:int, :name("Twice"))) },
    Definition { name: "Mixed", body: stream(:int, stream(:float, :name("Mixed"))) },
  ]

  ints = unfolding.unfold(:name("Ints"), definitions)
  twice = unfolding.unfold(:name("Twice"), definitions)
  mixed = unfolding.unfold(:name("Mixed"), definitions)

  Console.print("{ints.equals(twice)}")  // true
  if ints.difference(mixed) is some(difference) {
    Console.print("{difference}")  // int differs from float, at [1, 0]
  }

  Console.print("{twice.fold()}")  // T1 where T1 = stream(int, T1)
}
```

A *path* lists argument positions, counting from 0. So `[1, 0]` leads to the rest of the stream, and then
to its item. What's found there is a `Head`, which is a label and its number of arguments.

test/readme.sh runs each example on this page. demo/main.stet is a longer one, which checks new versions
of a message against the old one.

## Calls

| Call | What it does |
|-|-|
| `unfold(term, definitions)` | Returns the term's `Tree`. It fails if a name is undefined, is defined twice, or only names itself. |
| `unfold_all(terms, definitions)` | The same for many terms, reading the definitions once. |
| `tree.head()`, `tree.at(path)` | Return the top of a tree, and the subtree at a path of argument positions. |
| `a.equals(b)` | Says whether the heads are `==` at every path. |
| `a.difference(b)` | Returns the nearest path at which they aren't, with both heads, or none. |
| `a.is_subtype_of(b, rule)` | Says whether the rule relates every pair of heads that it leads to. |
| `a.subtype_mismatch(b, rule)` | Returns the nearest path at which it doesn't, with both heads and the direction there, or none. |
| `tree.fold(prefix = "T")` | Returns a root term and definitions in which each different subtree is written once. Equal trees fold to the same result. |
| `fold_schema(definitions, public, prefix = "T", wrappers = [])` | Returns definitions that can replace yours and keep your public names, and a report of what became of each name. `wrappers` has labels to write in place, such as list and optional. |

All the definitions are checked, so a bad one is refused even if nothing uses it.

A fold names a part if it has arguments and would otherwise be written twice, whether or not it's
recursive. A constructor with no arguments never gets a name. `tree.fold` doesn't keep your names. It
numbers its own, nearest to the top first. To keep yours, [fold a schema](#folding-a-schema).

A label's type has to be `Key + Copy + Owned`: it can be a Map's key, it can be copied, and it borrows
nothing. Integers and Text will do, as will lists, tuples, records and variants of them. A `Str` or a
slice won't, even inside another type, so use Text or a List. Nor will a float, a Map or a Set. To print
anything that has labels in it, their type has to be `Shown` too.

## Subtyping

You say how your labels relate, in a function called a *rule*. Equality doesn't use it.

A rule is given the heads of a would-be subtype and supertype. It returns none if they don't relate,
and otherwise a `Pairing` for each two arguments to compare. That's `:covariant` to keep the
direction, `:contravariant` to reverse it, or `:invariant` to need both.

```stet
import trees/unfolding { Definition, Head, Pairing, Term }

type Kind = int | float | stream | function

fn rule(sub: Head<Kind>, super: Head<Kind>) -> List<Pairing>? {
  match (sub.label, super.label) {
    (:int, :int) | (:int, :float) | (:float, :float) => []
    (:stream, :stream) => unfolding.by_position(sub, super, _ => :covariant)
    (:function, :function) => {
      // The last argument is the result, and each parameter reverses the comparison.
      last = sub.arity - 1
      unfolding.by_position(sub, super, at => if at == last { :covariant } else { :contravariant })
    }
    else => none
  }
}

fn stream(item: Kind, rest: Term<Kind>) -> Term<Kind> { :node(:stream, [:node(item, []), rest]) }

fn main() {
  definitions = [
    Definition { name: "Ints", body: stream(:int, :name("Ints")) },
    Definition { name: "Mixed", body: stream(:int, stream(:float, :name("Mixed"))) },
  ]

  ints = unfolding.unfold(:name("Ints"), definitions)
  mixed = unfolding.unfold(:name("Mixed"), definitions)

  Console.print("{ints.is_subtype_of(mixed, rule)}")  // true
  if mixed.subtype_mismatch(ints, rule) is some(mismatch) {
    Console.print("{mismatch}")  // float isn't a subtype of int, at [1, 0]
  }
}
```

These are the usual answers for a rule to give.

| For | Return |
|-|-|
| Constants, or a top or bottom type | `[]` |
| Lists, tuples and functions | `by_position(sub, super, at => variance)` |
| Records, whose subtypes may have more fields | `by_field(sub, super, sub_names, super_names)` |
| Unions, whose subtypes may have fewer cases | `by_case(sub, super, sub_names, super_names)` |
| Anything else | Your own list, such as `[Pairing { sub: 1, super: 0 }]` |

The rule decides everything, so a label only relates to itself if the rule says so. If it pairs an
argument that isn't there, the comparison fails with `BadPairing`.

### Records and unions

Give `by_field` and `by_case` each side's names in the order of its arguments. Names are *sound* when
there's exactly one for each argument, and none is repeated. If either side's aren't, the call fails
with a `NameRefusal`, even if the bad name isn't needed or a field or case is missing too. Don't catch
that in your rule. The comparison then says neither yes nor no, and fails with `UnsoundNames`, which
prints as in "the subtype repeats a name, at [0] (reversed)".

| Field | What it says |
|-|-|
| `path` | The steps to the two heads, as in a mismatch. |
| `side` | Whose names they are, `:sub` or `:super`. After a reversed step, the would-be subtype is in the second tree. |
| `fault` | `:wrong_number` or `:repeated`. |

Of several faults in one pair, the subtype's comes first, and on one side a wrong number comes before
a repeat. Parts that the rule never leads to aren't checked.

## Folding a schema

A *schema* is a list of definitions. Give `fold_schema` yours, and the *public* names that other code
refers to. It merges the parts that are equal, and drops what the public names don't lead to.

```stet
import trees/unfolding { Definition, Term }

type Kind = int | list | record

fn message(name: Str, first: Term<Kind>, item: Str) -> Definition<Kind> {
  Definition { name, body: :node(:record, [first, :node(:list, [:name(item)])]) }
}

fn main() {
  definitions = [
    message("User", :node(:int, []), "Post"),  // User = record(int, list(Post))
    message("Post", :name("User"), "Reply"),
    message("Reply", :name("User"), "Post"),
    message("Audit", :name("User"), "User"),
  ]

  folded = unfolding.fold_schema(definitions, ["User", "Post"])
  Console.print("{folded}")  // User = record(int, T1); Post = record(User, T1); T1 = list(Post)
  Console.print("{folded.report[0]}")  // User is kept
  Console.print("{folded.report[2]}")  // Reply is merged into Post
  Console.print("{folded.report[3]}")  // Audit is dropped

  for entry in folded.report {
    if entry.fate is :merged_into(other) {
      Console.print("rename {entry.name} to {other}")  // rename Reply to Post
    }
  }

  plainer = unfolding.fold_schema(definitions, ["User", "Post"], wrappers: [:list])
  Console.print("{plainer}")  // User = record(int, list(Post)); Post = record(User, list(Post))
}
```

The call refuses what `unfold` refuses, even in an unused definition, and a public name that isn't
defined. A name that's listed twice counts once, at its first place, and the list may be empty. A
definition is *used* if it's public, or a used one mentions it.

`folded.definitions` defines every public name, and has nothing that they don't lead to. Each
different part with arguments is written once, apart from wrappers (below).
- A public name's tree has that name everywhere. Of several equal public names, the first in your list
  gets the body, and each later one is defined as that first name.
- A constructor with no arguments is always written out, even if it's a public name's tree.
- Any other part is only named if it would otherwise be written twice. It takes the name of your first
  used definition that unfolds to it. If there's none, it gets the prefix and the next number from 1,
  skipping any name that you defined, used or not.
- The public names come first, in your list's order. The rest follow, nearest to the top of any public
  tree first, and are numbered in that order. Ties go to the earlier public name, and then to the
  leftmost path.

`folded.report` has a `ReportEntry` for each of your definitions, in order, with its `name` and `fate`.

| `fate` | It prints as | When |
|-|-|-|
| `:dropped` | Audit is dropped | It isn't used, even if it equals something that is. |
| `:kept` | User is kept | The result defines the name with a constructor at its top. |
| `:merged_into(other)` | Reply is merged into Post | Its tree has arguments, and is written under the other name. That includes a later equal public name. |
| `:written_in_place` | Tags is written in place | It's any other used definition. |

### Writing lists and optionals in place

A *wrapper* is a part that has exactly one argument, and a label that you list in `wrappers`. It's
written wherever it's used, however often that is, and gets no name. You may list a label twice, or one
that the schema doesn't have, and a listed label changes nothing for a part with any other number of
arguments.
- A public name still wins. If a wrapper is a public name's tree, it has that name everywhere.
- Any other definition of yours for a wrapper that's written in place is reported as `:written_in_place`,
  if it's used.
- The other parts are named, ordered and numbered as above. So a record inside a wrapper that's written
  twice gets a name, and a wrapper counts as a step from the top.
- A cycle of nothing but wrappers can't be written without a name. If it has no public one, exactly one
  of its wrappers keeps a name. Of those that a used definition of yours unfolds to, it's the nearest to
  the top, with ties settled as above. That one is named, ordered and reported like any other shared part,
  and the rest are written in place. So `A = tuple(optional(L), L); L = list(optional(L))`, with A public
  and both labels listed, comes back as given, and a wrapper never gets a made-up name.

## Printing

When a fold or a folded schema is printed whole, a constructor with no arguments gets empty parentheses
if its label prints exactly as a name that the result defines, whether that's yours or made up. So if T1
is a constructor, `L = pair(T1, L)` folds to `T1 where T1 = pair(T1(), T1)`, while `L = pair(L, L)` folds
to `T1 where T1 = pair(T1, T1)`. Two different folds never print the same, so long as names and labels
print as plain words, and different labels print differently.
- Nothing is escaped, so a name or a label that has punctuation or a space in it can still mislead.
- A term or a definition that's printed alone isn't marked, and nor is a list of them. The first fold's
  definition prints as `T1 = pair(T1, T1)`.

## Comparing two folds

To compare two folded results, unfold both and call `equals`. For schemas, do that for each public name.
It compares the trees, and not their names.

Your own `==` on the results can run out of stack, because a fold can turn shallow definitions into one
deep term. In JavaScript or Wasm it does for a chain of 10,000 definitions, each with the next as its
argument. `equals` works at that depth (test/web.sh), and no call of this package limits the depth.

## Cost

Unfolding, equality and folding take about n log n steps for n nodes. That goes for a schema too, however
many of its names are public. On a million nodes, each takes from a fraction of a second to a few seconds
(test/large.stet). Unfolding merges equal subtrees, so unrolling adds nothing to the cost of later calls.

Two things can grow faster than that, and the package puts no limit on either.

### The work of subtyping

Subtyping remembers each pair of subtrees that it meets, and calls your rule once for each direction in
which it meets them. So if the trees have m and n different subtrees, there are at most 2mn calls.
- Its time is all the time that those calls spend in your rule, plus a step for each call and for each
  pairing that it returns. Its memory grows with the number of calls, plus what one call needs.
- A call of `by_position`, `by_field` or `by_case` can take a step for every argument of both heads,
  however few it pairs. The last two also hash each name.
- So with a rule that does no more than that, and short names, the time grows at worst with the product
  of the two trees' *sizes*, where a size counts each different subtree and each of its arguments.

For example, two cycles of about 3,000 parts each, with nothing to merge, can take 2 s and 560 MB.
Comparing 10,000 different one-case unions to one union of 10,000 cases reads 100 million names, which
takes from one to a few seconds, and twice as many take four times as long.

### The size of a fold

Each use of a wrapper gets its own copy, so with `wrappers` a result can be larger than the schema that
you gave, and takes time and memory to match. A thousand nested lists that are used in a thousand places
make a million nodes.

A fold copies the label of a constructor with no arguments to each of its uses. If yours are large,
make them `Frozen`, so that the copies share their memory. A folded schema also copies a name
to each of its uses, and to each entry that's merged into it.

## What's proved

This table is a summary, and the sections below it give the exact statements. Each call that they cover
is also proved to end and not to panic, and so are `head`, `at` and printing a `Term`. The proofs are
checked for Int labels, and you can [ask for them for your own](#where-the-proofs-stop).

| Job | What's proved | What's only tested |
|-|-|-|
| Unfolding | Just the faulty definitions are refused, and the rest give the tree that they describe. | Their order doesn't matter. |
| Comparing | Each verdict is right, and a reported path leads to a real mismatch. | That path is the nearest. |
| Folding a tree | The tree stays the same, no part with arguments is repeated, and no name is spare. | Equal trees fold to the same result. |
| Folding a schema | Public names keep their trees, only wrappers and bare constructors are repeated, and folding again changes nothing. | The names and their order are as described. |
| Printing | Printing a term ends. | The text is as described. |

### Proved of unfolding

- Definitions are refused exactly when a name is undefined, is defined twice, or only names itself,
  directly or through others. The fault that's reported is really there.
- An unfolded tree has, at every path, just the head that replacing names by their definitions gives.
- If you give accepted definitions new names that all differ, or unroll any of their uses, they're
  still accepted, and give the same tree.
- A tree keeps each different subtree only once, however often it was written.

### Proved of comparing

- Two trees are called equal exactly when they have the same head at every path.
- A tree is called a subtype exactly when the rule relates the heads at every path that it leads to.
- Equal trees get the same verdicts, so renaming or unrolling never changes one. For subtyping, what's
  proved is whether the answer is yes. If your rule leads both to a mismatch and to a bad pairing or
  unsound names, whether you get a no or a failure is only tested.
- The path of a difference or a mismatch leads to the two heads that are reported, and those really
  differ or don't relate. `is_subtype_of` only says false if there's such a mismatch, and a
  `BadPairing` is real too.
- `by_position` pairs every argument, `by_field` every field of the supertype, and `by_case` every case
  of the subtype, each with the right partner and variance. Unless they fail, they return none exactly
  when one has no partner.
- `by_field` and `by_case` fail exactly when a side's names aren't sound, and report the first fault.
  They only leave out an argument if it has a name of its own, which the other side doesn't have.
- A comparison never says yes if your rule leads it to unsound names. If it fails with `UnsoundNames`,
  the names at that path, on that side, really have that fault. Both need your rule to pass each
  head's own names to `by_field` or `by_case`, and not to catch their failure.

### Proved of folding a tree

- A fold's definitions are accepted, and unfold to the tree that you gave.
- No two of its parts that have arguments unfold to the same tree.
- Each of its names stands for a part of the tree that has arguments, and is used in at least two places.
  The root term counts as one.

### Proved of folding a schema

These hold with any labels listed as wrappers, or none.
- It's refused exactly when a name is undefined, public or not, is defined twice, or only names itself.
  The fault that's reported is really there.
- The new definitions are accepted. Each name that's public or reported as kept is defined, and unfolds
  to the tree that it had. A name that's reported as merged had the tree of the name that it's merged
  into, which still has that tree.
- The report has an entry for each definition, in order. It says dropped exactly when the definition
  isn't used, and kept exactly when the result defines the name with a constructor at its top.
- No two of the result's parts that have arguments unfold to the same tree, unless they're wrappers. With
  no labels listed, there's no exception.
- A wrapper that has a name, public or not, is only written once.
- A wrapper is written in place unless it has a public name, or its definition is nothing but wrappers
  around its own name, as in `L = list(optional(L))`. So a cycle of wrappers with no public name has just
  one name.
- A wrapper never gets a made-up name. If it has a name, that's one of your used definitions, and it had
  the same tree.
- Each name that isn't public stands for a part of a public tree that has arguments, and is used as an
  argument in at least two places.
- Folding the result again, with the same public names, prefix and labels, gives exactly the same
  definitions.

### Where the proofs stop

The proofs are checked for Int labels and field names, and for any rule. They suppose that memory
doesn't run out, that Stet's own library is right, and that your rule, and any other code that you
supply, returns without panicking. For any label, `fold` also checks on every call that its result
unfolds to the same tree, and panics if it doesn't. `fold_schema` has no such check.

`stet add` doesn't run the proofs, so it reports the package's 4 calls of `panic`, its guards and its
loops as unproved. You can ask for two kinds of proof for your own labels, and slow/importer.sh shows both.
- To prove that the calls end and don't panic, put `must not panic` and `must terminate` in your program.
  That adds a minute or two to its first release, which is why the package leaves the choice to you.
- To prove that an answer is right, such as that a folded schema keeps your trees, claim that on a
  function of yours that makes the call. The two `must` lines don't ask for that.

## What's only tested

These are tested against slow models or other calls, on drawn cases of up to 120 definitions.
- The path that's reported is the nearest, and stays the same after renaming or unrolling.
- Among mismatches, bad pairings and unsound names, the nearest decides, and then the rule's order.
- Equal trees fold to exactly the same result, with names numbered from the top.
- The order of the definitions doesn't change a tree.
- The parts of a folded schema get the names and the order that are described above. So it's only tested
  that a wrapper counts as a step from the top, and that listing no labels changes neither.
- On a cycle of nothing but wrappers, it's the nearest of those with a used definition that keeps a name.
- A used name that isn't kept is reported as merged or as written in place, whichever is right.
- Of several faults in a schema, `fold_schema` reports the one that `unfold_all` does for its public
  names.

Printing is tested by reading back drawn folds and schemas whose labels look like names. That checks
which constructors get empty parentheses, and that different folds print differently. Any other text
that values print as is tested by examples.

The costs aren't proved either. Their bounds are worked out from the code, and a few large cases are timed.
