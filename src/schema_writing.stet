// Names a schema's parts, writes its definitions, and says what became of each name.
part of unfolding

fn Schema.choose_forms(self, prefix: Str, take taken: Set<Text>) -> Layout<Label> {
  from self
  proved require every name in @used { taken.has(name) }
  claim identical(result.graph, @graph) and @has_forms(result.forms)
  claim every name in old taken {
    if result.forms.has(:named(name)) { @used.has(name) }
  }

  var given = Map<Size, Text>()
  for at, node in @used_nodes {
    invariant every named, name in given {
      @used.position(name) is some(first) and first < at and @used_nodes[first] == named
    }

    invariant every done in 0..at {
      given.get(@used_nodes[done]) is some(name)
        and @used.position(name) is some(first)
        and first <= done
    }

    if not given.has(node) { given[node] = @used.key_at(at) }
  }

  in_place = @wrappers_in_place()
  @graph.choose_forms(prefix, Requests { public_trees: @root_count, in_place, given, taken })
}

fn Schema.write_out(self, layout: Layout<Label>) -> List<Definition<Label>> {
  spec forms = layout.forms
  proved require identical(layout.graph, @graph)
  proved require every root in 0..@root_count { forms[root] is :bare | :named(_) }
  claim if @has_forms(forms) { @is_written_as(result, forms) }

  // Each public name starts as a reference to its tree, and the one that names the tree gets its
  // body.
  var definitions = List.filled_by(@public_count, at => {
    Definition { name: @used.key_at(at), body: layout.word_for(@used_nodes[at]) }
  })

  written = layout.write_out()
  spec all = written.definitions
  for done, each in take written.definitions {
    invariant definitions.size >= @public_count
    invariant if @has_forms(forms) { @is_partly_written_as(definitions, all[..done], forms) }

    if @used.position(each.name) is some(at) and at < @public_count {
      definitions[at] = each
    } else {
      definitions.push(each)
    }
  }

  definitions
}

fn Schema.fate_of(self, name: Text, forms: [Form]) -> Fate {
  proved require forms.size == @graph.nodes.size

  at = @used.position(name) else return :dropped
  match forms[@used_nodes[at]] {
    :named(chosen) => if chosen == name { :kept } else { :merged_into(chosen) }
    :bare | :once | :repeated => if at < @public_count { :kept } else { :written_in_place }
  }
}
