// Treats recursive definitions as the infinite trees that they unfold to.
//
// A `Label` is your own type of constructor. Nothing here is recursive, so there's no limit on how
// deep a term or a chain of names may be.

pub module

import ./src/classes { Classes }
import ./src/cycles
import ./src/partition
import ./src/trail { Trail }

part src/trees, src/definitions, src/equality, src/subtyping, src/pairings
part src/merging, src/folding, src/forms, src/writing, src/showing
part src/schemas, src/schema_claims, src/schema_reading, src/schema_writing
part src/used_names, src/wrappers

// A lemma's lists can have any size. Code's have at most `Size.max_items()`, and so do those that
// an `every` or an `any` ranges over, so a lemma requires that bound where it needs such a list.
part src/lemmas/trees, src/lemmas/terms, src/lemmas/definitions, src/lemmas/equality
part src/lemmas/subtyping, src/lemmas/merging, src/lemmas/forms, src/lemmas/folding
part src/lemmas/smallest, src/lemmas/used_names, src/lemmas/used_trees, src/lemmas/used_cycles
part src/lemmas/schemas, src/lemmas/wrappers, src/lemmas/refolding
