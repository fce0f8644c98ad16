// test/web.sh also runs these as JavaScript and Wasm, where `==` on such terms runs out of stack.
import unfolding { Definition, Term, fold_schema, unfold }

// Each of 10,000 definitions has the next as its argument, so a fold is one deep term.
fn chain(last: Str) -> List<Definition<Text>> {
  List.filled_by(10_000, n => Definition<Text> {
    name: "N{n}",
    body: if n == 9_999 { :node(last, []) } else { :node("list", [:name("N{n + 1}")]) },
  })
}

const top: Term<Text> = :name("N0")

test "deep folds can be compared by unfolding them" {
  [a, same, other] = ["int", "int", "text"].map(last => {
    folded = unfold(top, chain(last)).fold()
    unfold(folded.root, folded.definitions)
  }) else panic("there are three")

  expect a.equals(same) and not a.equals(other)
}

test "so can deep folded schemas" {
  [a, same, other] = ["int", "int", "text"].map(last => {
    unfold(top, fold_schema(chain(last), ["N0"]).definitions)
  }) else panic("there are three")

  expect a.equals(same) and not a.equals(other)
}

test "a deep folded schema is printed" {
  expect "{fold_schema(chain("int"), ["N0"])}"
    == "N0 = {"list(".repeat(9_999)}int{")".repeat(9_999)}"
}
