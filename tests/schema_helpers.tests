// What the tests of schemas and of wrappers share.
import unfolding { Definition, FoldedSchema, fold_schema }
import ./model
import ./notation { schema }

pub fn folded(text: Str, public: [Text], wrappers: [Text] = []) -> Text {
  "{fold_schema(schema(text), public, wrappers: wrappers)}"
}

pub fn report(text: Str, public: [Text], wrappers: [Text] = []) -> Text {
  fold_schema(schema(text), public, wrappers: wrappers).report.map(entry => "{entry}").join("; ")
}

// Folds a schema, and expects the result to match the model's, and to fold again unchanged.
pub fn checked_fold(
  definitions: [Definition<Text>],
  public: [Text],
  prefix: Str,
  wrappers: [Text] = [],
) -> FoldedSchema<Text> {
  once = fold_schema(definitions, public, prefix, wrappers)
  expect once == model.fold_schema(definitions, public, prefix, wrappers)
  expect fold_schema(once.definitions, public, prefix, wrappers).definitions == once.definitions
  once
}
