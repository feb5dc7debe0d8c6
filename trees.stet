// Small helpers for JSON of any shape.

import json { Tree }

// Returns the empty value of the same sort.
pub fn blank_like(value: Tree) -> Tree {
  match value {
    :null => :null
    :bool(_) => :bool(false)
    :number(_) => json.from_int(0)
    :text(_) => :text("")
    :list(_) => :list([])
    :object(_) => json.from_members([])
  }
}

// Returns the field's name that a Map's key is written as.
pub fn key_name(key: Tree) -> Text { key.as_text() else key.json() }

// Adds the fields of `more` that `object` lacks.
pub fn with_fields_of(take object: Tree, more: Tree) -> Tree {
  var all = object
  :object(fields) = more else return all
  for at, name in fields.names {
    if all.get(name) is none { _ = all.put(name, fields.values[at]) }
  }

  all
}
