// The damage that the README's table names, done by hand to every part of an output.

import json { Tree }

// Returns the answers that damage to `part`, or to anything inside it, has to give. The numbers are
// small and whole, and the texts have at most one letter.
pub fn plain_damage(part: Tree) -> List<Tree> {
  if part is :null {
    return [json.from_int(0), :text(""), :bool(false), :list([]), json.from_int(1)]
  }

  changed: List<Tree> = match part {
    :null => []
    :bool(value) => [:bool(not value)]
    :number(_) => {
      n = part.as_int() else panic("the number is whole")
      [0, n + 1, n - 1, -n, n * 10].map(json.from_int)
    }
    :text(text) => [:text(""), :text("{text} "), :text(text.upper_ascii())]
    :list(items) => damaged_lists(items).map(Tree.list)
    :object(fields) => damaged_objects(part, fields.names)
  }

  changed + [Tree.null]
}

fn damaged_lists(items: [Tree]) -> List<List<Tree>> {
  var unused = 1
  while items.has(json.from_int(unused)) { unused += 1 }

  var all: List<List<Tree>> = [[], items.reversed(), items + [json.from_int(unused)]]
  for at, item in items {
    (before, after) = (items[..at], items[at + 1..])
    all.push(before + after)
    all.push(before + [item, item] + after)
    if after.first() is some(next) {
      all.push(before + [item, item] + after[1..])
      all.push(before + [next, item] + after[1..])
    }

    for damaged in plain_damage(item) { all.push(before + [damaged] + after) }
  }

  all
}

fn damaged_objects(object: Tree, names: [Text]) -> List<Tree> {
  var all: List<Tree> = [json.from_members([])]
  if names.is_empty() { all.push(json.from_members([("x", json.from_int(1))])) }
  for at, name in names {
    var without = copy object
    value = without.remove(name) else panic("it's one of the names")
    all.push(without)
    for damaged in plain_damage(value) { all.push(replaced(object, name, damaged)) }

    for later in names[at + 1..] {
      other = object.get(later) else panic("it's one of the names")
      if sort_of(other) == sort_of(value) {
        all.push(replaced(replaced(object, name, other), later, value))
        break
      }
    }
  }

  all
}

fn replaced(take object: Tree, name: Str, value: Tree) -> Tree {
  var changed = object
  _ = changed.put(name, value)
  changed
}

type Sort = null | bool | number | text | list | object

table sort_of(value: Tree) -> Sort {
  :null      => :null
  :bool(_)   => :bool
  :number(_) => :number
  :text(_)   => :text
  :list(_)   => :list
  :object(_) => :object
}
