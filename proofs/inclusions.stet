// Why an assertion passes all that's acceptable if it does so for each part that it's about.

part of inclusions

// The descriptions of what `expected` may hold at a hop.
spec fn held(expected: Expected, hop: Hop) -> [Expected] {
  match (hop, expected) {
    (:every_item, :list(items) | :unordered(items)) => items
    (:only(:item(at)), :list(items)) if at < items.size => [items[at]]
    (:only(:item(at)), :unordered(items)) if at < items.size => items
    (:only(:field(name)), :object(members)) => [members.field(name)]
    else => [Expected.absent]
  }
}

spec fn follows(condition: Condition, path: [Hop], expected: Expected) -> Bool {
  opaque

  every part: Tree? {
    if expected.admits(part) { condition.is_met_along(path, part) }
  }
}

// Whether an acceptable part always has at this hop something that `held` describes.
spec fn is_open(expected: Expected, hop: Hop) -> Bool {
  match expected {
    :anything | :judged(_) | :exactly(:list(_) | :object(_)) => false
    :list(_) | :unordered(_) => true
    else => hop is :only(_)
  }
}

spec fn is_one_hop(parts: [read Expected], hop: Hop, inner: [read Expected]) -> Bool {
  (every part in parts { is_open(part, hop) })
    and identical(inner, parts.flat_map(part => held(part, hop)))
}

proof fn follows_back(
  condition: Condition,
  path: [Hop],
  parts: [read Expected],
  inner: [read Expected],
) {
  require not path.is_empty() and is_one_hop(parts, path[0], inner)
  claim if every each in inner { follows(condition, path[1..], each) } {
    every part in parts { follows(condition, path, part) }
  }

  claim if any each in inner { condition_has_gap(condition, each) } {
    any part in parts { condition_has_gap(condition, part) }
  }

  prove every part in parts {
    if any each in held(part, path[0]) { condition_has_gap(condition, each) } {
      condition_has_gap(condition, part)
    }
  } by {
    held_is_inside(condition, path[0], part)
  }

  prove every part in parts {
    if every each in held(part, path[0]) { follows(condition, path[1..], each) } {
      follows(condition, path, part)
    }
  } by {
    follows_from_held(condition, path, part)
  }
}

proof fn follows_from_held(condition: Condition, path: [Hop], expected: Expected) {
  require not path.is_empty() and is_open(expected, path[0])
  require every each in held(expected, path[0]) { follows(condition, path[1..], each) }
  claim follows(condition, path, expected)

  prove every part: Tree? {
    if expected.admits(part) { condition.is_met_along(path, part) }
  } by {
    match path[0] {
      :only(step) => child_is_held(expected, step, part)
      :every_item => items_are_held(expected, part)
    }
  }
}

proof fn child_is_held(expected: Expected, step: Step, part: Tree?) {
  require is_open(expected, :only(step)) and expected.admits(part)
  claim any each in held(expected, :only(step)) { each.admits(places.child_at(part, step)) }

  if expected is :unordered(_) { items_are_held(expected, part) }
  if expected is :object(members) and step is :field(name) and part is some(object) {
    expectations.admits_by_fields(members, object)
  }
}

proof fn items_are_held(expected: Expected, part: Tree?) {
  require expected is :list(_) | :unordered(_) and expected.admits(part)
  claim part is some(:list(items)) and every item in items {
    any each in held(expected, :every_item) { each.admits(item) }
  }

  if expected is :unordered(wanted) and part is some(:list(items)) {
    pairing.leaves_none_out(wanted, items)
  }
}

proof fn held_is_inside(condition: Condition, hop: Hop, expected: Expected) {
  claim if any each in held(expected, hop) { condition_has_gap(condition, each) } {
    condition_has_gap(condition, expected)
  }
}
