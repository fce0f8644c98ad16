// Runs each call on graphs of a million nodes, and prints how long it took. Anything that's
// quadratic in the size, or recursive in the depth, wouldn't finish.
import random
import unfolding { Definition, Head, Pairing, ReportEntry, Term, Tree, UnsoundNames }

const size = 1_000_000

// Labels are Ints, since some checks need half a million of them. Those count up from 0, so the
// labels that have names are negative.
const int = -1
const text = -2
const list = -3
const optional = -4
const tuple = -5
const wide_union = -6

// Records or unions, which differ in how `names_of` names their arguments.
const ascending = -7
const descending = -8
const repeating = -9

fn same_heads(sub: Head<Int>, super: Head<Int>) -> List<Pairing>? {
  if sub.label != super.label { return none }
  unfolding.by_position(sub, super, at => if at == 1 { :contravariant } else { :covariant })
}

// Names a head's arguments by number. A `repeating` one repeats a name at the end.
fn names_of(head: Head<Int>) -> List<Int> {
  if head.label == ascending { return List.filled_by(head.arity, at => at) }
  if head.label == descending { return List.filled_by(head.arity, at => head.arity - 1 - at) }
  List.filled_by(head.arity, at => min(at, head.arity - 2))
}

fn as_records(sub: Head<Int>, super: Head<Int>) -> List<Pairing>? {
  unfolding.by_field(sub, super, names_of(sub), names_of(super))
}

fn as_unions(sub: Head<Int>, super: Head<Int>) -> List<Pairing>? {
  unfolding.by_case(sub, super, names_of(sub), names_of(super))
}

fn name(n: Int) -> Term<Int> { :name("N{n}") }

fn schema(count: Int, body_of: fn(Int) -> Term<Int>) -> List<Definition<Int>> {
  List.filled_by(count, n => Definition { name: "N{n}", body: body_of(n) })
}

fn numbered(count: Int, body_of: fn(Int) -> Term<Int>) -> Tree<Int> {
  unfolding.unfold(name(0), schema(count, body_of))
}

// One cycle of lists, whose last node has its own label.
fn ring_schema(count: Int, last: Int) -> List<Definition<Int>> {
  schema(count, n => :node(if n == count - 1 { last } else { list }, [name((n + 1) % count)]))
}

fn ring(count: Int, last: Int) -> Tree<Int> { unfolding.unfold(name(0), ring_schema(count, last)) }

// One node, which is each of its own million arguments.
fn wide_loop(label: Int) -> Tree<Int> { numbered(1, _ => :node(label, List.filled(size, name(0)))) }

// How `inner` prints inside `depth` lists.
fn in_lists(depth: Int, inner: Str) -> Text {
  "{"{list}(".repeat(depth)}{inner}{")".repeat(depth)}"
}

// A ring with a random second edge at each node. Each node is there `copies` times.
fn tangle(count: Int, copies: Int) -> Tree<Int> {
  var rng = random.new(1)
  shapes = List.filled_by(count, _ => (rng.below(2), rng.below(count)))
  numbered(count * copies, n => {
    (label, target) = shapes[n % count]
    :node(label, [name((n + 1) % (count * copies)), name(target + count * rng.below(copies))])
  })
}

data Wrong { check: Text }

fn check<E>(what: Str, holds: fn() -> Bool fails E) {
  start = Clock.monotonic()
  if not holds() { fail Wrong { check: what } }
  Console.print("{what}: {(Clock.monotonic() - start).ms()} ms")
}

fn check_rings() {
  check("unfold a ring", () => ring(size, optional).head().label == list)
  (plain, marked, longer) = (ring(size, list), ring(size, optional), ring(size + 1, list))
  check("equal rings", () => plain.equals(longer))
  check("equal rings that don't merge", () => marked.equals(ring(size, optional)))
  check("an unrolled subtype", () => plain.is_subtype_of(longer, same_heads))
  check("different rings", () => plain.difference(marked)?.path.size == size - 1)
  check("a deep mismatch", () => plain.subtype_mismatch(marked, same_heads)?.path.size == size - 1)
  check("fold a ring to one node", () => "{plain.fold()}" == "T1 where T1 = {list}(T1)")
  check("fold a ring to one deep term", () => {
    "{marked.fold()}" == "T1 where T1 = {in_lists(size - 1, "{optional}(T1)")}"
  })
}

fn check_tangles() {
  (single, double) = (tangle(size / 2, 1), tangle(size / 2, 2))
  check("equal tangles", () => single.equals(double))
  check("a tangled subtype", () => single.is_subtype_of(double, same_heads))
  check("fold tangles", () => "{single.fold()}" == "{double.fold()}")
}

// A tuple of `count` different one-case unions, and a tuple that has one union of all those cases
// `count` times. The rule reads the wide union's names for each, so this alone is quadratic.
fn check_wide_union(count: Int) {
  leaf = Term<Int>.node(int, [])
  narrow = numbered(1, _ => :node(tuple, List.filled_by(count, n => Term<Int>.node(n, [leaf]))))
  wide = numbered(2, n => if n == 0 {
    :node(tuple, List.filled(count, name(1)))
  } else {
    :node(wide_union, List.filled(count, leaf))
  })

  cases = List.filled_by(count, n => n)
  check("{count} unions against one of {count} cases", () => {
    narrow.is_subtype_of(wide, (sub, super) => {
      if super.label == wide_union {
        unfolding.by_case(sub, super, [sub.label], cases)
      } else {
        unfolding.by_position(sub, super, _ => :covariant)
      }
    })
  })
}

fn check_wide_heads() {
  wide = wide_loop(ascending)
  copied = numbered(2, n => :node(ascending, List.filled(size, name(1 - n))))
  check("a million arguments", () => wide.equals(copied) and copied.fold().definitions.size == 1)

  (reordered, with_repeat) = (wide_loop(descending), wide_loop(repeating))
  check("a million fields", () => wide.is_subtype_of(reordered, as_records))
  check("a million cases", () => wide.is_subtype_of(reordered, as_unions))
  check("a repeat in the last of a million names", () => {
    _ = wide.is_subtype_of(with_repeat, as_records) catch UnsoundNames(unsound) {
      return unsound == UnsoundNames { path: [], side: :super, fault: :repeated }
    }

    false
  })

  check_wide_union(5_000)
  check_wide_union(10_000)
}

// Each of `count` public names is tuple(int, the next name), in one cycle.
fn check_public_ring(count: Int) {
  public = List.filled_by(count, n => "N{n}")
  var given = schema(count, n => :node(tuple, [:node(int, []), name((n + 1) % count)]))
  check("{count} equal public names", () => {
    folded = unfolding.fold_schema(given, public)
    first: Term<Int> = :node(tuple, [:node(int, []), name(0)])
    report = List.filled_by(count, n => {
      ReportEntry { name: "N{n}", fate: if n == 0 { :kept } else { :merged_into("N0") } }
    })

    folded.definitions == schema(count, n => if n == 0 { first } else { name(0) })
      and folded.report == report
  })

  given[count - 1].body = :node(tuple, [:node(text, []), name(0)])
  check("{count} different public names", () => {
    folded = unfolding.fold_schema(given, public)
    folded.definitions == given
      and folded.report == public.map(each => ReportEntry { name: each, fate: :kept })
  })
}

fn check_schemas() {
  check_public_ring(100_000)
  check_public_ring(size)
  check("fold a schema to one deep term, and fold that again", () => {
    given = ring_schema(size, optional)
    once = unfolding.fold_schema(given, ["N0"])
    expected = "N0 = {in_lists(size - 1, "{optional}(N0)")}"
    "{once}" == expected and "{unfolding.fold_schema(once.definitions, ["N0"])}" == expected
  })

  check("fold a chain of a million aliases", () => {
    given = schema(size, n => if n == size - 1 { :node(list, [name(0)]) } else { name(n + 1) })
    folded = unfolding.fold_schema(given, ["N0"])
    "{folded}" == "N0 = {list}(N0)"
      and folded.report[1..].all(entry => entry.fate == :merged_into("N0"))
  })

  check("number many parts past many names", () => {
    count = size / 4
    pairs = List.filled_by(2 * count, at => Term<Int>.node(at / 2, [name(0)]))
    given = schema(count, n => :node(tuple, if n == 0 { pairs } else { [] }))
    folded = unfolding.fold_schema(given, ["N0"], "N")
    folded.definitions[1..].map(each => each.name) == List.filled_by(count, n => "N{count + n}")
  })
}

// A is tuple(N0, N0), and each of `count` more names is a list of the next, down to an int.
fn check_deep_lists(count: Int) {
  var given =
    schema(count, n => :node(list, [if n == count - 1 { :node(int, []) } else { name(n + 1) }]))
  given.insert(0, Definition { name: "A", body: :node(tuple, [name(0), name(0)]) })
  check("{count} lists, written twice", () => {
    folded = unfolding.fold_schema(given, ["A"], wrappers: [list])
    lists = in_lists(count, "{int}")
    "{folded}" == "A = {tuple}({lists}, {lists})"
      and folded.report == given.map(each => {
        ReportEntry {
          name: each.name,
          fate: if each.name == "A" { :kept } else { :written_in_place },
        }
      })
  })
}

// A is a tuple of optional(N0) and so on, and each of those names is its own wrapper around that.
fn check_many_cycles(count: Int) {
  entries = List.filled_by(count, n => Term<Int>.node(optional, [name(n)]))
  var given = schema(count, n => :node(n, [entries[n]]))
  given.insert(0, Definition { name: "A", body: :node(tuple, entries) })
  labels = List.filled_by(count, n => n) + [optional]
  check("{count} cycles of wrappers, each entered before its name", () => {
    folded = unfolding.fold_schema(given, ["A"], wrappers: labels)
    folded.definitions == given
      and folded.report.all(entry => entry.fate == :kept)
      and "{folded}" == given.map(each => "{each}").join("; ")
  })
}

fn check_wrappers() {
  check_many_cycles(50_000)
  check_many_cycles(size / 2)
  check_deep_lists(100_000)
  check_deep_lists(size)
  check("a cycle of a million wrappers, entered at two places", () => {
    var given = ring_schema(size, optional)
    given.push(Definition { name: "A", body: :node(tuple, [name(0), name(1)]) })
    rest = in_lists(size - 2, "{optional}(N0)")
    folded = unfolding.fold_schema(given, ["A"], wrappers: [list, optional])
    "{folded}" == "A = {tuple}(N0, {rest}); N0 = {list}({rest})"
  })

  check("half a million labels, each on a wrapper that's written twice", () => {
    given =
      schema(1, _ => :node(tuple, List.filled_by(size, at => Term<Int>.node(at / 2, [name(0)]))))
    labels = List.filled_by(size / 2, n => n) + [tuple]
    unfolding.fold_schema(given, ["N0"], wrappers: labels).definitions == given
  })
}

fn main() {
  check_rings()
  check_tangles()
  check_wide_heads()
  check_schemas()
  check_wrappers()
}
