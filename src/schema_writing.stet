// Names a schema's parts, writes its definitions, and says what became of each name.
part of unfolding

fn Schema.choose_names(self, prefix: Str, take taken: Set<Text>) -> List<Text?> {
  proved require every name in @used { taken.has(name) }
  claim @is_named_by(result)
  claim every name in old taken {
    if result.has(name) { @used.has(name) }
  }

  var given = Map<Size, Text>()
  for at, node in @used_nodes {
    invariant every named, name in given {
      @used.position(name) is some(first) and first < at and @used_nodes[first] == named
    }

    invariant every done in 0..at {
      given.get(@used_nodes[done]) is some(name)
        and @used.position(name) is some(first)
        and first <= done
    }

    if not given.has(node) { given[node] = @used.key_at(at) }
  }

  @graph.choose_names(prefix, @repeated, Requests { root_count: @root_count, given, taken })
}

fn Schema.write_out(self, names: [Text?]) -> List<Definition<Label>> {
  proved require @graph.is_named_by(names, @root_count, @repeated)
  claim if @is_named_by(names) { @is_written_as(result, names) }

  // Each public name starts as a reference to its tree, and the one that names the tree gets its
  // body.
  var definitions = List.filled_by(@public_count, at => {
    Definition { name: @used.key_at(at), body: @graph.word_for(@used_nodes[at], names) }
  })

  written = @graph.write_out(names, @repeated)
  spec all = written.definitions
  for done, each in take written.definitions {
    invariant definitions.size >= @public_count
    invariant if @is_named_by(names) { @is_partly_written_as(definitions, all[..done], names) }

    if @used.position(each.name) is some(at) and at < @public_count {
      definitions[at] = each
    } else {
      definitions.push(each)
    }
  }

  definitions
}

fn Schema.fate_of(self, name: Text, names: [Text?]) -> Fate {
  proved require names.size == @graph.nodes.size

  at = @used.position(name) else return :dropped
  match names[@used_nodes[at]] {
    some(chosen) => if chosen == name { :kept } else { :merged_into(chosen) }
    none => if at < @public_count { :kept } else { :written_in_place }
  }
}
