// Carries a value from its own type to JSON, and back. Each of these returns none for a value
// that's nested too deeply for JSON's reader.

import json { Json, Tree }
import ./defaults

// With `json.encode`, a type that contains itself couldn't be measured at all.
pub fn text_of<T: Json>(value: T) -> Text? {
  json.encode_deep(value) catch _ { return none }
}

// The tree has the nones and defaults that the text leaves out.
pub fn tree_of<T: Json>(value: T) -> Tree? {
  defaults.restored<T>(try json.try_decode<Tree>(try text_of(value)))
}

// Also returns none if the type can't hold what the tree says.
pub fn value_of<T: Json + Owned>(tree: Tree) -> T? {
  json.try_decode<T>(try defaults.source<T>(tree))
}
