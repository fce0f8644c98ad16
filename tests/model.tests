// A slow model, which unrolls the terms themselves a level at a time, and assumes nothing.
import unfolding {
  BadPairing, Definition, DefinitionError, Difference, Fate, FoldedSchema, Head, Mismatch,
  NameFault, Pairing, ReportEntry, Side, Step, Term, UnsoundNames,
}
import ./notation { Source }

// Replaces names by their definitions until a constructor is on top.
pub fn expand(given: Source, term: Term<Text>) -> (Head<Text>, List<Term<Text>>) {
  match term {
    :name(name) => expand(given, given.body_of(name))
    :node(label, arguments) => (Head { label, arity: arguments.size }, arguments)
  }
}

// Counts the constructors that are written, which limits how many different subtrees there are.
pub fn written_size(given: Source) -> Int {
  term_size(given.root) + given.definitions.sum(each => term_size(each.body))
}

fn term_size(term: Term<Text>) -> Int {
  if term is :node(_, arguments) { 1 + arguments.sum(each => term_size(each)) } else { 0 }
}

// Every true reason to refuse the source. A cycle is there once for each name that it could start
// at.
pub fn faults(given: Source) -> List<DefinitionError> {
  defined = given.definitions.map(each => each.name)
  var found = List<DefinitionError>()
  for term in given.terms() {
    if term is :name(name) and not defined.has(name) { found.push(:undefined(name)) }
  }

  for name in defined {
    if defined.count(each => each == name) > 1 { found.push(:defined_twice(name)) }
    var chain: List<Text> = [name]
    while defined.has(chain[chain.size - 1])
        and given.body_of(chain[chain.size - 1]) is :name(next) {
      if next == name { found.push(:only_names_itself(chain)) }
      if chain.has(next) { break }
      chain.push(next)
    }
  }

  found
}

// Trees with m and n different subtrees that agree to a depth of m + n are equal.
pub fn difference(left: Source, right: Source) -> Difference<Text>? {
  var level = Map.of_pairs([((left.root, right.root), List<Size>())])
  for _ in 0..=written_size(left) + written_size(right) {
    var below = Map<(Term<Text>, Term<Text>), List<Size>>()
    for (left_term, right_term), path in level {
      (left_head, lefts) = expand(left, left_term)
      (right_head, rights) = expand(right, right_term)
      if left_head != right_head {
        return Difference { path, left: left_head, right: right_head }
      }

      for at in 0..lefts.size {
        _ = below.get_or_insert((lefts[at], rights[at]), path + [at])
      }
    }

    level = below
  }

  none
}

pub data Refusal { side: Side, fault: NameFault }

// Pairs the arguments that have the same name, in the order of the side that `needs` them all.
pub fn by_name(
  sub: Head<Text>,
  super: Head<Text>,
  subs: [Text],
  supers: [Text],
  needs: Side,
) -> List<Pairing>? {
  for (side, names, arity) in [(Side.sub, subs, sub.arity), (Side.super, supers, super.arity)] {
    if names.size != arity { fail Refusal { side, fault: :wrong_number } }
    if names.any(name => names.count(each => each == name) > 1) {
      fail Refusal { side, fault: :repeated }
    }
  }

  var pairings = List<Pairing>()
  for name in if needs == :sub { subs } else { supers } {
    pairings.push(Pairing { sub: try subs.find(name), super: try supers.find(name) })
  }

  pairings
}

// A shortest path to a mismatch needn't meet the same two subtrees twice in the same direction.
pub fn mismatch(
  left: Source,
  right: Source,
  rule: fn(Head<Text>, Head<Text>) -> List<Pairing>? fails Refusal,
) -> Mismatch<Text>? {
  // A key is a subtype, its supertype, and whether the subtype is from the right.
  var level = Map.of_pairs([((left.root, right.root, false), List<Step>())])
  var earlier = List<List<(Term<Text>, Term<Text>, Bool)>>()
  for _ in 0..=2 * written_size(left) * written_size(right) {
    // Once a level repeats an earlier one, so do all those below it.
    if earlier.has(level.keys()) { break }
    earlier.push(level.keys())
    var below = Map<(Term<Text>, Term<Text>, Bool), List<Step>>()
    for (sub_term, super_term, is_reversed), path in level {
      (sub, subs) = expand(if is_reversed { right } else { left }, sub_term)
      (super, supers) = expand(if is_reversed { left } else { right }, super_term)
      answer = rule(sub, super) catch refusal {
        fail UnsoundNames { path, side: refusal.side, fault: refusal.fault }
      }

      pairings = answer else return Mismatch { path, is_reversed, sub, super }
      if pairings.first_where(each => each.sub >= subs.size or each.super >= supers.size)
          is some(pairing) {
        fail BadPairing { path, pairing }
      }

      for pairing in pairings {
        step = match is_reversed {
          false => Step { left: pairing.sub, right: pairing.super, is_reversed }
          true => Step { left: pairing.super, right: pairing.sub, is_reversed }
        }

        (a, b) = (subs[pairing.sub], supers[pairing.super])
        if pairing.variance is :covariant | :invariant {
          _ = below.get_or_insert((a, b, is_reversed), path + [step])
        }

        if pairing.variance is :contravariant | :invariant {
          flipped = Step { ..step, is_reversed: not is_reversed }
          _ = below.get_or_insert((b, a, not is_reversed), path + [flipped])
        }
      }
    }

    level = below
  }

  none
}

// Numbers the source's terms, so that two have one number if they unfold to the same tree. Each
// round tells terms apart by one more level.
fn tree_numbers(given: Source) -> Map<Term<Text>, Int> {
  terms = given.terms()
  var numbers = Map.of(terms, term => (term, 0))
  loop {
    var looks = Map<(Head<Text>, List<Int>), Int>(), finer = Map<Term<Text>, Int>()
    for term in terms {
      (head, arguments) = expand(given, term)
      finer[term] = looks.get_or_insert((head, arguments.map(each => numbers[each])), looks.size)
    }

    if finer == numbers { return numbers }
    numbers = finer
  }
}

// Writes each different subtree once, and names those that have arguments and several uses.
pub fn fold(given: Source) -> Source {
  numbers = tree_numbers(given)
  var parts: List<Term<Text>> = [given.root], uses = Map.of_pairs([(numbers[given.root], 1)])
  var next = 0
  while next < parts.size {
    for argument in expand(given, parts[next]).1 {
      if not uses.has(numbers[argument]) { parts.push(argument) }
      uses.increment(numbers[argument])
    }

    next += 1
  }

  named = parts.filter(part => uses[numbers[part]] > 1 and expand(given, part).0.arity > 0)
  name_of = Map.of(given.terms(), term => {
    (term, named.find_where(part => numbers[part] == numbers[term]).map(at => "T{at + 1}"))
  })

  Source {
    root: use_of(given, given.root, name_of),
    definitions: named.map(part => definition_of(given, part, name_of)),
  }
}

// Adds the names that used definitions mention, until there are no more.
fn used_names(given: Source, public: [Text]) -> Set<Text> {
  var used = Set.of(public), next = 0
  while next < used.size {
    for term in (Source { root: given.body_of(used.key_at(next)), definitions: [] }).terms() {
      if term is :name(name) { used.add(name) }
    }

    next += 1
  }

  used
}

// A depth, the position of a public name, and a path from that name. The least is the nearest.
type Place = (Int, Int, List<Int>)

// Returns a term for each different part of the public trees, nearest first. It improves each
// part's place until none changes, so it doesn't rely on the order of a search.
fn parts_in_order(
  given: Source,
  public: [Text],
  numbers: Map<Term<Text>, Int>,
) -> List<Term<Text>> {
  var best = Map<Int, (Place, Term<Text>)>()
  var offers =
    List<(Place, Term<Text>)>.filled_by(public.size, at => ((0, at, []), :name(public[at])))
  while offers.pop() is some((place, term)) {
    if best.get(numbers[term]) is some((known, _)) and known <= place { continue }
    best[numbers[term]] = (place, term)
    for at, argument in expand(given, term).1 {
      offers.push(((place.0 + 1, place.1, place.2 + [at]), argument))
    }
  }

  best.values().sorted_by(each => each.0).map(each => each.1)
}

// Returns the argument of each wrapper that's written in place, by their numbers. `parts` has those
// that aren't public, with the one that has the best right to a name first.
fn wrappers_in_place(
  given: Source,
  parts: [Term<Text>],
  labels: [Text],
  numbers: Map<Term<Text>, Int>,
) -> Map<Int, Int> {
  var inside = Map<Int, Int>()

  // Each is put in place unless it would then be inside itself, and the first is tried last.
  for part in reverse parts {
    (head, arguments) = expand(given, part)
    if labels.has(head.label)
        and arguments is [argument]
        and unwrapped(numbers[argument], inside) != numbers[part] {
      inside[numbers[part]] = numbers[argument]
    }
  }

  inside
}

fn unwrapped(tree: Int, inside: Map<Int, Int>) -> Int {
  if inside.get(tree) is some(argument) { unwrapped(argument, inside) } else { tree }
}

pub fn fold_schema(
  definitions: [Definition<Text>],
  listed: [Text],
  prefix: Str,
  wrappers: [Text] = [],
) -> FoldedSchema<Text> {
  defined = definitions.map(each => each.name)
  given = Source { root: :node("all", defined.map(name => Term<Text>.name(name))), definitions }
  (public, used, numbers) = (Set.of(listed).keys(), used_names(given, listed), tree_numbers(given))
  shared = shared_parts(given, public, used, wrappers, numbers)
  names = choose_names(given, public, used, shared, prefix, numbers)
  name_of = Map.of(given.terms(), term => (term, names.get(numbers[term]).map(name => "{name}")))
  written = write_definitions(given, public, shared, name_of)
  report = defined.map(name => ReportEntry { name, fate: fate_of(name, used, written, name_of) })
  FoldedSchema { definitions: written, report }
}

// Returns the parts that aren't public but need a name, nearest first.
fn shared_parts(
  given: Source,
  public: [Text],
  used: Set<Text>,
  wrappers: [Text],
  numbers: Map<Term<Text>, Int>,
) -> List<Term<Text>> {
  parts = parts_in_order(given, public, numbers)
  private = parts.filter(part => public.all(name => numbers[:name(name)] != numbers[part]))

  // A cycle's name goes to a part that a used definition unfolds to, and then to the nearest.
  ranked = private.sorted_by(part => not used.any(name => numbers[:name(name)] == numbers[part]))
  inside = wrappers_in_place(given, ranked, wrappers, numbers)

  // Each other part is written once, and uses what's inside the wrappers that are its arguments.
  uses = parts
    .filter(part => not inside.has(numbers[part]))
    .flat_map(part => expand(given, part).1)
    .map(term => unwrapped(numbers[term], inside))

  private.filter(part => {
    expand(given, part).0.arity > 0 and uses.count(each => each == numbers[part]) > 1
  })
}

// Returns the name of each tree that gets one, by its number.
fn choose_names(
  given: Source,
  public: [Text],
  used: Set<Text>,
  shared: [Term<Text>],
  prefix: Str,
  numbers: Map<Term<Text>, Int>,
) -> Map<Int, Text> {
  defined = given.definitions.map(each => each.name)
  var names = Map<Int, Text>(), count = 0
  for name in public {
    if expand(given, :name(name)).0.arity > 0 {
      _ = names.get_or_insert(numbers[:name(name)], name)
    }
  }

  for part in shared {
    tree = numbers[part]
    if defined.first_where(name => used.has(name) and numbers[:name(name)] == tree) is some(first) {
      names[tree] = first
    } else {
      count += 1
      while defined.has("{prefix}{count}") { count += 1 }
      names[tree] = "{prefix}{count}"
    }
  }

  names
}

fn write_definitions(
  given: Source,
  public: [Text],
  shared: [Term<Text>],
  name_of: Map<Term<Text>, Text?>,
) -> List<Definition<Text>> {
  public.map(name => {
    term = Term<Text>.name(name)
    if name_of[term] == name {
      definition_of(given, term, name_of)
    } else {
      Definition { name, body: use_of(given, term, name_of) }
    }
  }) + shared.map(part => definition_of(given, part, name_of))
}

fn fate_of(
  name: Text,
  used: Set<Text>,
  written: [Definition<Text>],
  name_of: Map<Term<Text>, Text?>,
) -> Fate {
  if not used.has(name) {
    :dropped
  } else if written.any(each => each.name == name and each.body is :node(_, _)) {
    :kept
  } else if name_of[:name(name)] is some(other) {
    :merged_into(other)
  } else {
    :written_in_place
  }
}

fn definition_of(
  given: Source,
  part: Term<Text>,
  name_of: Map<Term<Text>, Text?>,
) -> Definition<Text> {
  Definition {
    name: name_of[part] else panic("it's named"),
    body: spelled_out(given, part, name_of),
  }
}

fn use_of(given: Source, term: Term<Text>, name_of: Map<Term<Text>, Text?>) -> Term<Text> {
  if name_of[term] is some(name) { :name(name) } else { spelled_out(given, term, name_of) }
}

fn spelled_out(given: Source, term: Term<Text>, name_of: Map<Term<Text>, Text?>) -> Term<Text> {
  (head, arguments) = expand(given, term)
  :node(head.label, arguments.map(each => use_of(given, each, name_of)))
}
