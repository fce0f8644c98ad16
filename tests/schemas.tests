import random
import unfolding { Definition, DefinitionError, ReportEntry, Term, fold_schema }
import ./model
import ./notation { Source, schema }
import ./samples {
  careless_source, disguised, random_source, repetitive_source, some_names, tangled_source,
}
import ./schema_helpers { checked_fold, folded, report }

const forum = "User = record<id posts>(int, list(Post)); "
  + "Post = record<author replies>(User, list(Reply)); "
  + "Reply = record<author replies>(User, list(Post)); "
  + "Audit = record<who>(User)"

test "messages keep their names, and a duplicate is merged" {
  expected = "User = record<id posts>(int, T1); Post = record<author replies>(User, T1); "
    + "T1 = list(Post)"
  expect folded(forum, ["User", "Post"]) == expected
  expect folded(expected, ["User", "Post"]) == expected
  expect report(forum, ["User", "Post"])
    == "User is kept; Post is kept; Reply is merged into Post; Audit is dropped"
  expect report(expected, ["User", "Post"]) == "User is kept; Post is kept; T1 is kept"
}

test "the first of equal public names gets the body, and a name listed twice counts once" {
  public: List<Text> = ["Reply", "User", "Post", "Reply"]
  expect folded(forum, public)
    == "Reply = record<author replies>(User, T1); User = record<id posts>(int, T1); "
      + "Post = Reply; T1 = list(Reply)"
  expect report(forum, public)
    == "User is kept; Post is merged into Reply; Reply is kept; Audit is dropped"
}

test "with no public names, nothing is left" {
  expect fold_schema(schema(forum), []).definitions == []
  expect report(forum, []) == "User is dropped; Post is dropped; Reply is dropped; Audit is dropped"
  expect "{fold_schema(List<Definition<Text>>(), [])}" == ""
}

test "a constructor with no arguments is always written out" {
  given = "Id = int; Count = Id; Word = text; Tags = list(Word); Row = tuple(Id, Count, Word, Tags)"
  public: List<Text> = ["Row", "Id", "Count"]
  expect folded(given, public) == "Row = tuple(int, int, text, list(text)); Id = int; Count = int"
  expect report(given, public)
    == "Id is kept; Count is kept; Word is written in place; Tags is written in place; Row is kept"
}

test "a shared part takes the name of the first used definition that unfolds to it" {
  given = "Old = stream(int, Old); Feed = Twice; Ints = stream(int, Ints); "
    + "Twice = stream(int, stream(int, Twice)); A = list(Ints); B = tuple(Feed, A)"
  expect folded(given, ["A", "B"]) == "A = list(Feed); B = tuple(Feed, A); Feed = stream(int, Feed)"
  expect report(given, ["A", "B"])
    == "Old is dropped; Feed is kept; Ints is merged into Feed; Twice is merged into Feed; "
      + "A is kept; B is kept"
}

test "numbering skips every name that was defined, and uses the prefix" {
  given = "T1 = float; T3 = tuple(list(int), list(int), list(text), list(text))"
  expect folded(given, ["T3"]) == "T3 = tuple(T2, T2, T4, T4); T2 = list(int); T4 = list(text)"
  expect report(given, ["T3"]) == "T1 is dropped; T3 is kept"
  expect "{fold_schema(schema(given), ["T3"], "Part")}"
    == "T3 = tuple(Part1, Part1, Part2, Part2); Part1 = list(int); Part2 = list(text)"
}

test "the prefix may be empty" {
  numbered = fold_schema(schema("A = tuple(list(int), list(int)); B = int"), ["A"], "")
  expect "{numbered}" == "A = tuple(1, 1); 1 = list(int)"
  expect "{numbered.report}" == "[A is kept, B is dropped]"
}

test "the part that's nearest to the top of any public tree comes first" {
  given = "A = tuple(list(list(int)), list(float)); "
    + "B = tuple(list(text), list(text), list(float), stream(list(int), int))"
  expect folded(given, ["A", "B"])
    == "A = tuple(list(T3), T1); B = tuple(T2, T2, T1, stream(T3, int)); "
      + "T1 = list(float); T2 = list(text); T3 = list(int)"
  expect report(given, ["A", "B"]) == "A is kept; B is kept"
}

test "a public tree is referred to by its name, even if it's only used once" {
  expect folded("A = f(g(int)); B = g(int)", ["A", "B"]) == "A = f(B); B = g(int)"
}

test "a program can read the report" {
  expect fold_schema(schema("A = f(B, C); B = A; C = int; D = A"), ["A"]).report == [
    ReportEntry { name: "A", fate: :kept },
    ReportEntry { name: "B", fate: :merged_into("A") },
    ReportEntry { name: "C", fate: :written_in_place },
    ReportEntry { name: "D", fate: :dropped },
  ]
}

test "bad definitions are refused even if they're unused, and so is an undefined public name" {
  expect folded("A = int", ["B"]) fails DefinitionError.undefined("B")
  expect folded("A = int; Loop = Loop", ["A"]) fails DefinitionError.only_names_itself(["Loop"])
  expect folded("A = int; Loop = Loop", []) fails DefinitionError.only_names_itself(["Loop"])
  expect folded("A = int; A = int", ["A"]) fails DefinitionError.defined_twice("A")
  expect folded("A = int; B = list(C)", ["A"]) fails DefinitionError.undefined("C")
}

test "a schema is refused just as unfolding its public names is" (seed: u64) {
  var rng = random.new(seed)
  definitions = careless_source(edit rng).definitions
  public = List.filled_by(rng.below(3), _ => "D{rng.below(6)}")
  _ = unfolding.unfold_all(public.map(name => Term<Text>.name(name)), definitions) catch fault {
    expect fold_schema(definitions, public) fails refusal and refusal == fault
    return
  }

  expect fold_schema(definitions, public) == model.fold_schema(definitions, public, "T")
}

test "a folded schema matches the model's, and folding it again changes nothing" (seed: u64) {
  var rng = random.new(seed)
  small = random_source(edit rng)
  for given in [disguised(edit rng, small), tangled_source(edit rng), repetitive_source(edit rng)] {
    // Numbering with D runs into the names that are defined.
    (public, prefix) = (some_names(edit rng, given), ["T", "D"][rng.below(2)])
    _ = checked_fold(given.definitions, public, prefix)
  }
}

test "every three small definitions fold as the model's do" {
  bodies = ["a", "f(A)", "f(T1)", "f(f(a))", "f(B, f(a))", "f(T1, T1)", "f(f(B), f(B))"]
  publics: List<List<Text>> = [["A"], ["B", "A"], ["A", "T1", "B"]]
  for a in bodies[..] + ["B"] {
    for b in bodies[..] + ["T1"] {
      for c in bodies {
        given = schema("A = {a}; B = {b}; T1 = {c}")
        for public in publics {
          expect fold_schema(given, public) == model.fold_schema(given, public, "T")
        }
      }
    }
  }
}

test "code that follows the report gets the trees that it had" (seed: u64) {
  var rng = random.new(seed)
  plain = random_source(edit rng)
  given = disguised(edit rng, plain)
  public = some_names(edit rng, given)
  after = fold_schema(given.definitions, public)
  for ReportEntry { name, fate } in after.report {
    var new_names = List<Text>()
    if fate == :kept or public.has(name) { new_names.push(name) }
    if fate is :merged_into(other) { new_names.push(other) }
    for new_name in new_names {
      now = Source { root: :name(new_name), definitions: after.definitions }
      expect model.difference(Source { ..given, root: :name(name) }, now) is none
    }
  }
}
