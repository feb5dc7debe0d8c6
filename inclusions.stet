// Tells whether an assertion passes all that's acceptable, by comparing it with the description of
// each part that it's about. Where it can't tell, it says no.

import ./assertions { Assertion, Condition, Hop }
import ./expectations { Expected, Judged, Members }

// Whether the assertion passes every answer that `expected` accepts.
pub fn is_implied(assertion: Assertion, expected: Expected) -> Bool {
  is_implied_along(assertion.condition, assertion.path, expected)
}

// allow(deep-input): each call takes one hop, and a path is only as long as the output is deep.
fn is_implied_along(condition: Condition, path: [Hop], expected: Expected) -> Bool {
  decreases path.size

  [hop, ..] = path else return is_implied_here(condition, expected)
  match (hop, expected) {
    (_, :anything | :judged(_)) => false
    (:every_item, :list(items) | :unordered(items)) =>
      items.all(item => is_implied_along(condition, path[1..], item))
    (:every_item, _) => false
    (:only(:item(at)), :list(items)) if at < items.size =>
      is_implied_along(condition, path[1..], items[at])
    (:only(:item(at)), :unordered(items)) if at < items.size =>
      items.all(item => is_implied_along(condition, path[1..], item))
    (:only(:field(name)), :object(members)) =>
      is_implied_along(condition, path[1..], members.field(name))
    (:only(_), _) => is_implied_along(condition, path[1..], :absent)
  }
}

fn is_implied_here(condition: Condition, expected: Expected) -> Bool {
  match (condition, expected) {
    (:matches(wanted), _) => includes(wanted, expected)
    (:has_size(size), :list(items) | :unordered(items)) => items.size == size
    (:has_at_least(count, wanted), :list(items) | :unordered(items)) =>
      items.count(item => includes(wanted, item)) >= count
    (:is_object, :object(_)) => true
    else => false
  }
}

// Whether `wide` accepts all that `narrow` does.
// allow(deep-input): it walks down `narrow`, which is only as deep as the output.
fn includes(wide: Expected, narrow: Expected) -> Bool {
  if wide is :anything or wide == narrow { return true }
  usual = unjudged(wide)
  match narrow {
    :anything => false
    :absent => wide.accepts(none)

    // A number has many spellings, which a user's function may tell apart.
    :exactly(value) => if value is :number(_) { usual.accepts(value) } else { wide.accepts(value) }
    :near(band) => match usual {
      :near(outer) => outer.includes(band)
      else => band.is_one_number() and usual.accepts(:number(band.center))
    }
    :list(items) => match usual {
      :list(wanted) => includes_in_order(wanted, items)
      :unordered(wanted) => includes_in_some_order(wanted, items)
      else => false
    }
    :unordered(items) => match usual {
      :list(wanted) =>
        wanted.size == items.size and items.all(item => wanted.all(each => includes(each, item)))
      :unordered(wanted) => includes_in_some_order(wanted, items)
      else => false
    }
    :object(members) => usual is :object(wanted) and includes_fields(wanted, members)
    :judged(judged) => includes_judge(wide, judged) and includes(wide, judged.usual)
  }
}

// Returns what a part may hold without the help of any judge.
// allow(deep-input): each call takes off one of the part's allowances.
fn unjudged(expected: Expected) -> read Expected {
  if expected is :judged(judged) { unjudged(judged.usual) } else { expected }
}

// allow(deep-input): as in `unjudged`.
fn includes_judge(wide: Expected, narrow: Judged) -> Bool {
  :judged(outer) = wide else return false
  outer.judge.includes(outer.correct, narrow.judge, narrow.correct)
    or includes_judge(outer.usual, narrow)
}

fn includes_in_order(wanted: [Expected], items: [Expected]) -> Bool {
  if wanted.size != items.size { return false }
  for at, item in items {
    if not includes(wanted[at], item) { return false }
  }

  true
}

// Each item takes the first partner that's free, so this may miss a pairing if they overlap.
fn includes_in_some_order(wanted: [Expected], items: [Expected]) -> Bool {
  var free = copy wanted
  for item in items {
    at = free.find_where(each => includes(each, item)) else return false
    _ = free.remove(at)
  }

  free.is_empty()
}

fn includes_fields(wanted: Members, members: Members) -> Bool {
  members.named.all((name, field) => includes(wanted.field(name), field))
    and wanted.named.all(
      (name, field) => members.named.has(name) or includes(field, members.others)
    )
    and includes(wanted.others, members.others)
}
