// Folds a whole schema, and keeps the names that other code refers to.
part of unfolding

pub data FoldedSchema<Label: Key + Copy + Owned> {
  definitions: List<Definition<Label>>,

  // One entry for each definition that was given, in order.
  report: List<ReportEntry>,
}

pub data ReportEntry { name: Text, fate: Fate }

// What became of a definition. It's dropped if it isn't used, kept if the result defines it with a
// constructor at its top, and merged if its tree has arguments and is written under another name.
pub type Fate = dropped | kept | merged_into(Text) | written_in_place

// Returns definitions of the public names, in which each different part with arguments is written
// once. A part has the first public name that unfolds to it. Any other is only named if it would be
// written twice, and then after the first used definition that unfolds to it, or else with the
// prefix and a number. The public names come first, and the rest follow, nearest to the top first.
//
// A wrapper is a part that has one of the labels in `wrappers`, and exactly one argument. It's
// written wherever it's used, unless it's a public tree. On a cycle of nothing but wrappers, none
// of which is public, the nearest that a used definition unfolds to is named like any other part.
pub fn fold_schema<Label: Key + Copy + Owned>(
  definitions: [Definition<Label>],
  public: [Text],
  prefix: Str = "T",
  wrappers: [Label] = [],
) -> FoldedSchema<Label> fails DefinitionError {
  // It's refused if anything is wrong, and only for something that is.
  claim every fault: DefinitionError {
    if is_real(fault, as_terms<Label>(public), definitions) { fails }
  }

  claim if fails fault { is_real(fault, as_terms<Label>(public), definitions) }
  claim if succeeds { result.can_replace(definitions, public) }
  claim if succeeds { result.reports_on(definitions, public) }
  claim if succeeds {
    result.only_repeats_wrappers(public, wrappers) and result.needs_every_name(public)
  }

  claim if succeeds and wrappers.size == 0 { result.repeats_no_part(public) }
  claim if succeeds { result.writes_wrappers_in_place(public, wrappers) }
  claim if succeeds {
    result.makes_up_no_wrapper_name(definitions, public, wrappers)
  }

  // So folding the result again changes nothing, as proved.stet says.
  claim if succeeds { is_folded(result.definitions, public, wrappers) }
  claim if succeeds and is_folded(definitions, public, wrappers) {
    identical(result.definitions, definitions)
  }

  claim never panics
  claim terminates

  schema = Schema.read(definitions, public, wrappers) else {
    prove every name: Text {
      every steps: Steps { not is_within(steps.count, name, definitions, public) }
    }

    report = definitions.map(each => ReportEntry { name: each.name, fate: :dropped })
    return FoldedSchema { definitions: [], report }
  }

  layout = schema.choose_forms(prefix, Set.of(definitions.map(each => each.name)))
  report = definitions.map(each => ReportEntry {
    name: each.name,
    fate: schema.fate_of(each.name, layout.forms),
  })

  folded = FoldedSchema { definitions: schema.write_out(layout), report }

  spec forms = layout.forms
  proof written_schema_can_replace(folded, schema, forms, definitions, public)
  proof written_schema_is_smallest(folded, schema, forms, public, wrappers)
  proof written_wrappers_are_in_place(folded, schema, forms, public, wrappers)
  proof written_wrappers_have_used_names(folded, schema, forms, definitions, public, wrappers)
  prove every each in definitions {
    folded.is_fate_of(schema.fate_of(each.name, forms), each.name, definitions, public)
  } by {
    fate_is_true(each.name, folded, schema, forms, definitions, public)
  }

  prove schema.gives(folded.definitions, forms, public)
  proof folded_schema_is_unchanged(folded.definitions, schema, forms, definitions, public, wrappers)
  folded
}
