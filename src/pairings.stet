// The usual answers for a subtyping rule to give.
part of unfolding

// The would-be subtype or supertype, of the two heads that a rule was given.
pub type Side = sub | super

// Names are sound when there's exactly one for each argument, and none is repeated.
pub type NameFault = wrong_number | repeated

// How `by_field` and `by_case` fail, and nothing else can make one. A rule lets it pass, and the
// comparison then fails with `UnsoundNames`, which adds the path.
pub type NameRefusal { pub readonly side: Side, pub readonly fault: NameFault }

// Pairs the arguments in order, as for a function or a tuple. Returns none if their numbers differ.
pub fn by_position<Label: Key + Copy + Owned>(
  sub: Head<Label>,
  super: Head<Label>,
  variance_at: fn(Size) -> Variance,
) -> List<Pairing>? {
  claim (result is none) == (sub.arity != super.arity)

  // No argument is left out, which would hide a mismatch in it.
  claim if result is some(pairings) {
    pairings.size == sub.arity and every at, pairing in pairings {
      pairing.sub == at and pairing.super == at and pairing.variance == variance_at(at)
    }
  }

  claim never panics
  claim terminates

  if sub.arity != super.arity { return none }
  List.filled_by(sub.arity, at => Pairing { sub: at, super: at, variance: variance_at(at) })
}

// Pairs the fields of two records, given their names in the order of the arguments. The subtype may
// have more fields. Returns none if it lacks one of the supertype's, and fails if either side's
// names aren't sound.
pub fn by_field<Label: Key + Copy + Owned, Name: Key + Copy>(
  sub: Head<Label>,
  super: Head<Label>,
  sub_names: [Name],
  super_names: [Name],
  variance: Variance = :covariant,
) -> List<Pairing>? fails NameRefusal {
  claim succeeds == (are_sound(sub_names, sub.arity) and are_sound(super_names, super.arity))
  claim if fails refusal { is_first_fault(refusal, sub, super, sub_names, super_names) }
  claim if succeeds {
    (result is not none) == every name in super_names { sub_names.has(name) }
  }

  // Each of the supertype's fields is compared, with the subtype's field of that name.
  claim if succeeds and result is some(pairings) {
    pairings.size == super_names.size and every at, pairing in pairings {
      pairing.super == at
        and sub_names.find(super_names[at]) == pairing.sub
        and pairing.variance == variance
    }
  }

  // No argument of the supertype goes uncompared, and one of the subtype only does if it's a
  // field that the supertype doesn't have.
  claim if succeeds and result is some(pairings) {
    (every at in 0..super.arity { pairings.any(each => each.super == at) })
      and every at in 0..sub.arity {
        pairings.any(each => each.sub == at) or is_extra(at, sub_names, super_names)
      }
  }

  claim never panics
  claim terminates

  offered = positions_of(:sub, sub_names, sub.arity)
  _ = positions_of(:super, super_names, super.arity)
  pairs = try find_each(super_names, offered)
  pairs.map(((at, found)) => Pairing { sub: found, super: at, variance })
}

// Pairs the cases of two unions, given their names in the order of the arguments. The supertype may
// have more cases. Returns none if it lacks one of the subtype's, and fails if either side's
// names aren't sound.
pub fn by_case<Label: Key + Copy + Owned, Name: Key + Copy>(
  sub: Head<Label>,
  super: Head<Label>,
  sub_names: [Name],
  super_names: [Name],
  variance: Variance = :covariant,
) -> List<Pairing>? fails NameRefusal {
  claim succeeds == (are_sound(sub_names, sub.arity) and are_sound(super_names, super.arity))
  claim if fails refusal { is_first_fault(refusal, sub, super, sub_names, super_names) }
  claim if succeeds {
    (result is not none) == every name in sub_names { super_names.has(name) }
  }

  // Each of the subtype's cases is compared, with the supertype's case of that name.
  claim if succeeds and result is some(pairings) {
    pairings.size == sub_names.size and every at, pairing in pairings {
      pairing.sub == at
        and super_names.find(sub_names[at]) == pairing.super
        and pairing.variance == variance
    }
  }

  // No argument of the subtype goes uncompared, and one of the supertype only does if it's a
  // case that the subtype doesn't have.
  claim if succeeds and result is some(pairings) {
    (every at in 0..sub.arity { pairings.any(each => each.sub == at) })
      and every at in 0..super.arity {
        pairings.any(each => each.super == at) or is_extra(at, super_names, sub_names)
      }
  }

  claim never panics
  claim terminates

  _ = positions_of(:sub, sub_names, sub.arity)
  offered = positions_of(:super, super_names, super.arity)
  pairs = try find_each(sub_names, offered)
  pairs.map(((at, found)) => Pairing { sub: at, super: found, variance })
}

// Returns the position of each name, or fails if the names aren't sound.
fn positions_of<Name: Key + Copy>(side: Side, names: [Name], arity: Size) -> Map<read Name, Size>
    fails NameRefusal {
  claim succeeds == are_sound(names, arity)
  claim if fails refusal {
    refusal.side == side and has_fault(names, arity, refusal.fault)
  }

  claim if succeeds {
    every name: Name { result.get(name) == names.find(name) }
  }

  if names.size != arity { fail NameRefusal { side, fault: :wrong_number } }
  var positions = Map<read Name, Size>()
  positions.reserve(arity)
  for at, name in names {
    invariant every each: Name { positions.get(each) == names[..at].find(each) }
    invariant names[..at].all_distinct(each => each)

    if positions.get_or_insert(name, at) != at { fail NameRefusal { side, fault: :repeated } }
  }

  positions
}

// Returns the position of each wanted name, and where it is among those offered.
fn find_each<Name: Key + Copy>(
  wanted: [Name],
  offered: Map<read Name, Size>,
) -> List<(Size, Size)>? {
  claim (result is not none) == every name in wanted { offered.has(name) }
  claim if result is some(pairs) {
    pairs.size == wanted.size
      and every at, pair in pairs { pair.0 == at and offered.get(wanted[at]) == pair.1 }
  }

  var found = List<(Size, Size)>()
  for at, name in wanted { found.push((at, try offered.get(name))) }
  found
}

// The argument has a name that it doesn't share, and that the other side doesn't have.
pub spec fn is_extra<Name: Key + Copy>(at: Int, names: [Name], others: [Name]) -> Bool {
  names.get(at) is some(name)
    and not others.has(name)
    and every other in 0..names.size { other == at or names[other] != name }
}

pub spec fn are_sound<Name: Key + Copy>(names: [Name], arity: Int) -> Bool {
  names.size == arity and names.all_distinct(name => name)
}

// A wrong number comes before a repeat.
pub spec fn has_fault<Name: Key + Copy>(names: [Name], arity: Int, fault: NameFault) -> Bool {
  match fault {
    :wrong_number => names.size != arity
    :repeated => names.size == arity and not names.all_distinct(name => name)
  }
}

// The side has that fault, and the supertype is only blamed if the subtype's names are sound.
pub spec fn is_first_fault<Label: Key + Copy + Owned, Name: Key + Copy>(
  refusal: NameRefusal,
  sub: Head<Label>,
  super: Head<Label>,
  sub_names: [Name],
  super_names: [Name],
) -> Bool {
  match refusal.side {
    :sub => has_fault(sub_names, sub.arity, refusal.fault)
    :super => are_sound(sub_names, sub.arity) and has_fault(super_names, super.arity, refusal.fault)
  }
}
