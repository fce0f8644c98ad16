import unfolding {
  Head, NameRefusal, Pairing, Term, Tree, Variance, by_case, by_field, by_position,
}

type Kind = int | top | function | record(List<Text>) | union(List<Text>)

fn rule(sub: Head<Kind>, super: Head<Kind>) -> List<Pairing>? {
  match (sub.label, super.label) {
    (_, :top) | (:int, :int) => []
    (:function, :function) => {
      by_position(sub, super, at => if at == sub.arity - 1 { :covariant } else { :contravariant })
    }
    (:record(subs), :record(supers)) => by_field(sub, super, subs, supers)
    (:union(subs), :union(supers)) => by_case(sub, super, subs, supers)
    else => none
  }
}

const int: Term<Kind> = :node(:int, [])
const top: Term<Kind> = :node(:top, [])
const itself: Term<Kind> = :name("Self")

fn recursive(kind: Kind, arguments: List<Term<Kind>>) -> Tree<Kind> {
  unfolding.unfold(itself, [unfolding.Definition { name: "Self", body: :node(kind, arguments) }])
}

fn is_strictly_below(sub: Tree<Kind>, super: Tree<Kind>) -> Bool {
  sub.is_subtype_of(super, rule) and not super.is_subtype_of(sub, rule)
}

test "a record with more fields is a subtype, whatever their order" {
  wide = recursive(:record(["id", "note", "next"]), [int, top, itself])
  expect is_strictly_below(wide, recursive(:record(["next", "id"]), [itself, int]))
  expect not wide.is_subtype_of(recursive(:record(["next", "note"]), [itself, int]), rule)
}

test "a union with fewer cases is a subtype, whatever their order" {
  narrow = recursive(:union(["more", "end"]), [itself, int])
  expect is_strictly_below(narrow, recursive(:union(["end", "skip", "more"]), [int, top, itself]))
}

test "a function's parameters reverse the comparison, and their number has to match" {
  general = recursive(:function, [top, itself])
  expect is_strictly_below(general, recursive(:function, [int, itself]))
  expect not general.is_subtype_of(recursive(:function, [top, top, itself]), rule)
}

test "every position is paired, with its own variance" {
  triple = Head<Kind> { label: :function, arity: 3 }
  variances: List<Variance> = [:invariant, :contravariant, :covariant]
  expect by_position(triple, triple, at => variances[at]) == [
    Pairing { sub: 0, super: 0, variance: :invariant },
    Pairing { sub: 1, super: 1, variance: :contravariant },
    Pairing { sub: 2, super: 2, variance: :covariant },
  ]

  expect by_position(triple, Head { ..triple, arity: each(0, 2, 4) }, _ => :covariant) is none
}

type Name = a | b | c | d

fn has_repeat(names: [Name]) -> Bool { names.any(name => names.count(each => each == name) > 1) }

fn head(arity: Size) -> Head<Kind> { Head { label: :top, arity } }

test "fields and cases pair the argument of each name" (sub: List<Name>, super: List<Name>) {
  (sub_head, super_head) = (head(sub.size), head(super.size))
  if has_repeat(sub) or has_repeat(super) {
    expect by_field(sub_head, super_head, sub, super) fails NameRefusal { fault: :repeated, .. }
    expect by_case(sub_head, super_head, sub, super) fails NameRefusal { fault: :repeated, .. }
    return
  }

  fields = by_field(sub_head, super_head, sub, super, :invariant)
  expect (fields is not none) == super.all(name => sub.has(name))
  if fields is some(pairings) {
    expect pairings.size == super.size
    for at, name in super {
      expect pairings[at] == Pairing { sub: try sub.find(name), super: at, variance: :invariant }
    }
  }

  mirrored = by_case(super_head, sub_head, super, sub, :invariant)
  expect mirrored.map(all => all.map(each => Pairing { ..each, sub: each.super, super: each.sub }))
    == fields
}
