# unfolding

A Stet package that treats recursive definitions as the infinite trees that they unfold to. It
decides whether two are equal, or one is a subtype of the other, whatever their names and however
far they're unrolled. It also folds a tree back into its smallest finite form.

Add it with `stet add DIR trees/unfolding`, where DIR is this folder.

```stet
import trees/unfolding { Definition, Head, Pairing, Term }

// Your own constructors.
type Kind = int | float | stream | function

// How they relate. None means that they don't, and a list says which arguments to compare next.
fn rule(sub: Head<Kind>, super: Head<Kind>) -> List<Pairing>? {
  match (sub.label, super.label) {
    (:int, :int) | (:int, :float) | (:float, :float) => []
    (:stream, :stream) => unfolding.by_position(sub, super, _ => :covariant)
    (:function, :function) => {
      unfolding.by_position(sub, super, at => if at == 0 { :contravariant } else { :covariant })
    }
    else => none
  }
}

fn stream(item: Kind, rest: Term<Kind>) -> Term<Kind> { :node(:stream, [:node(item, []), rest]) }

fn main() {
  definitions = [
    Definition { name: "Ints", body: stream(:int, :name("Ints")) },
    Definition { name: "Twice", body: stream(:int, stream(:int, :name("Twice"))) },
    Definition { name: "Mixed", body: stream(:int, stream(:float, :name("Mixed"))) },
  ]

  ints = unfolding.unfold(:name("Ints"), definitions)
  twice = unfolding.unfold(:name("Twice"), definitions)
  mixed = unfolding.unfold(:name("Mixed"), definitions)

  Console.print("{ints.equals(twice)}")  // true
  Console.print("{ints.is_subtype_of(mixed, rule)}")  // true
  if mixed.subtype_mismatch(ints, rule) is some(mismatch) {
    Console.print("{mismatch}")  // float isn't a subtype of int, at [1, 0]
  }

  Console.print("{twice.fold()}")  // T1 where T1 = stream(int, T1)
}
```

demo/main.stet is a longer example, which checks new versions of a message against the old one.

## Calls

A label can be of any type that can be a Map's key. A `Head` is a label and its number of arguments.

| Call | What it does |
|-|-|
| `unfold(term, definitions)` | Returns the term's `Tree`. It fails if a name is undefined, is defined twice, or only names itself. |
| `unfold_all(terms, definitions)` | The same for many terms, reading the definitions once. |
| `tree.head()`, `tree.at(path)` | Return the top of a tree, and the subtree at a path of argument positions. |
| `a.equals(b)` | Says whether the heads are `==` at every path. |
| `a.difference(b)` | Returns the nearest path at which they aren't, with both heads, or none. |
| `a.is_subtype_of(b, rule)` | Says whether the rule relates every pair of heads that it leads to. |
| `a.subtype_mismatch(b, rule)` | Returns the nearest path at which it doesn't, with both heads and the direction there, or none. |
| `tree.fold(prefix = "T")` | Returns a root term and definitions in which each different subtree is written once. Equal trees fold to the same result. |

A fold names a part only if it has arguments and is used in more than one place, as a recursive one is.

## Writing a rule

A rule is given the heads of a would-be subtype and supertype. It returns none if they don't relate,
and otherwise a `Pairing` for each two arguments to compare. That's `:covariant` to keep the
direction, `:contravariant` to reverse it, or `:invariant` to need both.

| For | Return |
|-|-|
| Constants, or a top or bottom type | `[]` |
| Lists, tuples and functions | `by_position(sub, super, at => variance)` |
| Records, whose subtypes may have more fields | `by_field(sub_names, super_names)` |
| Unions, whose subtypes may have fewer cases | `by_case(sub_names, super_names)` |
| Anything else | Your own list, such as `[Pairing { sub: 1, super: 0 }]` |

The rule decides everything, so a label only relates to itself if the rule says so. If it pairs an
argument that isn't there, the comparison fails with `BadPairing`.

## Cost

Unfolding is linear, and equality and folding take about n log n steps. On a million nodes, each
takes from a fraction of a second to a few seconds (test/large.stet). Subtyping remembers each pair
of nodes that it meets, so at worst its time and memory grow with the product of the two sizes. If
both sides are heavily unrolled, fold them and unfold the results first. No call limits the depth.

## What's proved

- An unfolded tree has, at every path, the head that replacing names by their definitions gives.
- Definitions that only name themselves or each other, with no constructor in between, are refused.
- Unfolding ends, and so does every comparison, provided that your rule does.
- Two trees are called equal exactly when they have the same head at every path.
- A tree is called a subtype exactly when the rule relates the heads at every path that it leads to.
  So equal trees get the same verdicts, however they were written.
- The path of a difference or a mismatch leads to the two heads that are reported, and those really
  differ or don't relate. A `BadPairing` is real too.

The proofs are checked for Int labels and any rule, and cover the calls that don't panic. That a fold
unfolds to the same tree is checked on every call, which would panic otherwise.

These are only tested, mostly against slow models on random definitions:
- Good definitions are accepted, and a refusal names the right cause.
- Renaming or unrolling a definition gives an equal tree, and the same path to a mismatch.
- The path that's reported is the nearest.
- Folding ends, repeats no part, has no spare name, and gives the same result for equal trees.
- `by_position`, `by_field`, `by_case`, and the text that values print as.
