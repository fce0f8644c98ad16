// Checks whether new versions of a message can be given to code that was written for the old one.
import unfolding { Definition, Head, Pairing, Step, Term, Tree }

// A record's label has its fields' names, in the order of its arguments.
type Kind = int | float | list | function | record(List<Text>)

Kind is Shown {
  fn text(self) -> Text {
    match self {
      :int => "int"
      :float => "float"
      :list => "list"
      :function => "function"
      :record(fields) => "record<{fields.join(" ")}>"
    }
  }
}

// Says when one constructor can stand in for another, and which arguments then have to be compared.
fn rule(sub: Head<Kind>, super: Head<Kind>) -> List<Pairing>? {
  match (sub.label, super.label) {
    (:int, :int) | (:int, :float) | (:float, :float) => []
    (:list, :list) => unfolding.by_position(sub, super, _ => :covariant)
    (:function, :function) => {
      // The last argument is the result, and the others are parameters.
      unfolding.by_position(sub, super, at => if at == sub.arity - 1 {
        :covariant
      } else {
        :contravariant
      })
    }
    (:record(has), :record(needs)) => unfolding.by_field(sub, super, has, needs)
    else => none
  }
}

const int: Term<Kind> = :node(:int, [])
const float: Term<Kind> = :node(:float, [])

// A post has a score, a way to vote on it, and replies.
fn post(name: Str, score: Term<Kind>, vote: Term<Kind>, reply: Str) -> Definition<Kind> {
  fields: List<Term<Kind>> = [
    score,
    :node(:function, [vote, :name(name)]),
    :node(:list, [:name(reply)]),
  ]
  Definition { name, body: :node(:record(["score", "vote", "replies"]), fields) }
}

// Spells a path with the names of the fields that it goes through.
fn spell(tree: Tree<Kind>, path: [Step]) -> Text {
  var text = "", part = tree
  for step in path {
    text.add(
      if part.head().label is :record(fields) { ".{fields[step.left]}" } else { "[{step.left}]" }
    )
    part = part.at([step.left]) else panic("a mismatch's path is in its tree")
  }

  text
}

fn main() {
  definitions = [
    post("Post", float, int, "Post"),
    post("Question", float, int, "Answer"),
    post("Answer", float, int, "Question"),
    post("Rounded", int, float, "Rounded"),
    post("Topic", float, int, "Locked"),
    post("Locked", float, :node(:record([]), []), "Locked"),
  ]

  original = unfolding.unfold(:name("Post"), definitions)
  for name in ["Question", "Rounded", "Topic"] {
    version = unfolding.unfold(:name(name), definitions)
    if version.equals(original) {
      Console.print("{name} is Post by another name.")
    } else if version.subtype_mismatch(original, rule) is some(mismatch) {
      place = spell(version, mismatch.path)
      Console.print(
        "{name} can't stand in for Post: at {name}{place}, {mismatch.sub} isn't a {mismatch.super}."
      )
    } else {
      Console.print("{name} can stand in for Post.")
    }

    Console.print("  It folds to {version.fold()}")
  }

  _ = unfolding.unfold(int, [Definition { name: "Loop", body: :name("Loop") }]) catch refusal {
    Console.print("Refused: {refusal}")
  }
}
