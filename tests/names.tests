// Comparisons of records and unions whose names may not describe their arguments.
import unfolding { Head, Pairing, by_case, by_field, by_position }
import ./notation { split_label, tree }

fn rule(sub: Head<Text>, super: Head<Text>) -> List<Pairing>? {
  (sub_kind, sub_names) = split_label(sub.label)
  (super_kind, super_names) = split_label(super.label)
  match (sub_kind, super_kind) {
    ("int", "int") | ("int", "float") | ("float", "float") | ("text", "text") => []
    ("tuple", "tuple") => by_position(sub, super, _ => :covariant)
    ("function", "function") => {
      by_position(sub, super, at => if at == sub.arity - 1 { :covariant } else { :contravariant })
    }
    ("record", "record") => by_field(sub, super, sub_names, super_names)
    ("union", "union") => by_case(sub, super, sub_names, super_names)
    else => none
  }
}

fn holds(sub: Str, super: Str) -> Bool { tree(sub).is_subtype_of(tree(super), rule) }

test "an argument with no name gets no verdict" {
  kind = each("record", "union")
  expect holds("{kind}<id>(int, int)", "{kind}<id>(int, text)") fails
}
