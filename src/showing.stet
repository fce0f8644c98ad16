// Text for people to read, if the labels have some. Nothing is escaped, so it's not a file format.
part of unfolding

// As in "cons(int, L)".
Term<Label: Key + Copy + Owned + Shown> is Shown {
  fn text(self) -> Text {
    claim never panics
    claim terminates

    var text = ""
    add_term(edit text, self, Set())
    text
  }
}

// A constructor with no arguments gets empty parentheses if it would read as one of the names.
fn add_term<Label: Key + Copy + Owned + Shown>(
  edit text: Text,
  whole: Term<Label>,
  names: Set<Str>,
) {
  // `open` has the arguments that are left in each open parenthesis.
  var open = List<[Term<Label>]>(), term: read Term<Label> = whole
  loop {
    decreases term_count(term) + terms_left(open)

    spec before = open
    match term {
      :name(name) => text.add(name)
      :node(label, []) => {
        word = "{label}"
        text.add(word)
        if names.has(word) { text.add("()") }
      }
      :node(label, arguments) => {
        text.add("{label}(")
        open.push(arguments[1..])
        term = arguments[0]
        continue
      }
    }

    while open.last() is some([]) {
      invariant terms_left(open) == terms_left(before)

      text.add(")")
      _ = open.pop()
    }

    rest = open.pop() else return
    text.add(", ")
    open.push(rest[1..])
    term = rest[0]
  }
}

spec fn terms_left<Label: Key + Copy + Owned>(open: [[Term<Label>]]) -> Int {
  claim result >= 0

  open.sum(terms => terms.sum(each => term_count(each)))
}

Definition<Label: Key + Copy + Owned + Shown> is Shown {
  fn text(self) -> Text { "{@name} = {@body}" }
}

DefinitionError is Shown {
  fn text(self) -> Text {
    match self {
      :defined_twice(name) => "{name} is defined twice"
      :undefined(name) => "{name} isn't defined"
      :only_names_itself(names) => {
        chain = (names + names.first_items(1)).join(" = ")
        "a definition only names itself, with no constructor in between: {chain}"
      }
    }
  }
}

// As in "pair(T1, T2) where T1 = list(T1); T2 = set(T2)".
Folded<Label: Key + Copy + Owned + Shown> is Shown {
  fn text(self) -> Text {
    names = names_of(@definitions)
    var text = ""
    add_term(edit text, @root, names)
    if not @definitions.is_empty() { text.add(" where ") }
    add_definitions(edit text, @definitions, names)
    text
  }
}

// As in "User = record(int, T1); T1 = list(User)".
FoldedSchema<Label: Key + Copy + Owned + Shown> is Shown {
  fn text(self) -> Text {
    var text = ""
    add_definitions(edit text, @definitions, names_of(@definitions))
    text
  }
}

fn names_of<Label: Key + Copy + Owned>(definitions: [Definition<Label>]) -> Set<Str> {
  var names = Set<Str>()
  names.reserve(definitions.size)
  for each in definitions { names.add(each.name) }

  names
}

fn add_definitions<Label: Key + Copy + Owned + Shown>(
  edit text: Text,
  definitions: [Definition<Label>],
  names: Set<Str>,
) {
  for at, each in definitions {
    if at > 0 { text.add("; ") }
    text.add("{each.name} = ")
    add_term(edit text, each.body, names)
  }
}

ReportEntry is Shown {
  fn text(self) -> Text {
    match @fate {
      :dropped => "{@name} is dropped"
      :kept => "{@name} is kept"
      :merged_into(other) => "{@name} is merged into {other}"
      :written_in_place => "{@name} is written in place"
    }
  }
}

// As in "tuple/2", or just "int" if there are no arguments.
Head<Label: Key + Copy + Owned + Shown> is Shown {
  fn text(self) -> Text {
    if @arity == 0 { "{@label}" } else { "{@label}/{@arity}" }
  }
}

Difference<Label: Key + Copy + Owned + Shown> is Shown {
  fn text(self) -> Text { "{@left} differs from {@right}, at {@path}" }
}

Mismatch<Label: Key + Copy + Owned + Shown> is Shown {
  fn text(self) -> Text {
    "{@sub} isn't a subtype of {@super}, at {place(@path, @is_reversed)}"
  }
}

BadPairing is Shown {
  fn text(self) -> Text {
    "the rule paired arguments {@pairing.sub} and {@pairing.super}, and one of them isn't there"
  }
}

NameRefusal is Shown {
  fn text(self) -> Text { complaint(@side, @fault) }
}

// As in "the subtype's names are wrong in number, at [0] (reversed)".
UnsoundNames is Shown {
  fn text(self) -> Text {
    is_reversed = @path.last() is some(step) and step.is_reversed
    "{complaint(@side, @fault)}, at {place(@path, is_reversed)}"
  }
}

fn complaint(side: Side, fault: NameFault) -> Text {
  whose = match side {
    :sub => "the subtype"
    :super => "the supertype"
  }

  match fault {
    :wrong_number => "{whose}'s names are wrong in number"
    :repeated => "{whose} repeats a name"
  }
}

fn place(path: [Step], is_reversed: Bool) -> Text {
  (left, right) = (path.map(step => step.left), path.map(step => step.right))
  positions = if left == right { "{left}" } else { "{left} on the left and {right} on the right" }
  if is_reversed { "{positions} (reversed)" } else { positions }
}
