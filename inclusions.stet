// Tells whether an assertion passes all that's acceptable, by comparing it with the description of
// each part that it's about. Where it can't tell, it says no.

part proofs/inclusions

import json { Tree }
import ./assertions { Assertion, Condition, Hop }
import ./expectations { Expected, Judged, Members }
import ./pairing
import ./places { Step }

// Whether the assertion passes every answer that `expected` accepts.
pub fn is_implied(assertion: Assertion, expected: Expected) -> Bool {
  claim if result and not is_unlike(assertion.condition, assertion.path, expected) {
    assertion.counts_repeats() or assertion.allows_all(expected)
  }

  var parts: List<read Expected> = [expected]
  for done, hop in assertion.path {
    invariant if every part in parts {
      follows(assertion.condition, assertion.path[done..], part)
    } {
      follows(assertion.condition, assertion.path, expected)
    }

    invariant is_unlike(assertion.condition, assertion.path, expected)
      or not any part in parts { is_unlike(assertion.condition, assertion.path[done..], part) }

    spec outer = parts
    parts = inside_each(parts, hop) else return false
    proof follows_back(assertion.condition, assertion.path[done..], outer, parts)
  }

  parts.all(part => is_implied_here(assertion.condition, part))
}

fn inside_each(take parts: List<read Expected>, hop: Hop) -> List<read Expected>? {
  claim if result is some(inner) { is_one_hop(old parts, hop, inner) }

  var inner = List<read Expected>()
  for part in parts { inner.append(try inside(part, hop)) }

  inner
}

const absent = Expected.absent

// Returns the descriptions of all that a hop may lead to, or none if that isn't known.
fn inside(expected: Expected, hop: Hop) -> List<read Expected>? {
  claim if result is some(inner) {
    is_open(expected, hop) and identical(inner, held(expected, hop))
  }

  match (hop, expected) {
    (_, :anything | :judged(_) | :exactly(:list(_) | :object(_))) => none
    (:every_item, :list(items) | :unordered(items)) => borrowed(items)
    (:every_item, _) => none
    (:only(:item(at)), :list(items)) if at < items.size => [items[at]]
    (:only(:item(at)), :unordered(items)) if at < items.size => borrowed(items)
    (:only(:field(name)), :object(members)) => [members.field(name)]
    (:only(_), _) => [absent]
  }
}

fn borrowed(items: [Expected]) -> List<read Expected> {
  claim identical(result, items)

  var all = List<read Expected>()
  for item in items { all.push(item) }
  all
}

fn is_implied_here(condition: Condition, expected: Expected) -> Bool {
  claim if result and not is_unlike_here(condition, expected) {
    condition.counts_repeats() or every part: Tree? {
      if expected.admits(part) { condition.is_met(part) }
    }
  }

  match (condition, expected) {
    (:matches(wanted), _) => includes(wanted, expected)
    (:has_size(size), :list(items) | :unordered(items)) => items.size == size
    (:has_at_least(count, wanted), :list(items) | :unordered(items)) =>
      items.count(item => includes(wanted, item)) >= count
    (:is_object, :object(_)) => true
    else => false
  }
}

// Whether `wide` accepts all that `narrow` does.
// allow(deep-input): it walks down `narrow`, which is only as deep as the output.
fn includes(wide: Expected, narrow: Expected) -> Bool {
  claim if result and is_simple(narrow) {
    every part: Tree? {
      if narrow.admits(part) { wide.admits(part) }
    }
  }

  if wide is :anything or wide == narrow { return true }
  usual = unjudged(wide)
  match narrow {
    :anything => false
    :absent => wide.accepts(none)

    // A number has many spellings, which a user's function may tell apart.
    :exactly(value) => if value is :number(_) { usual.accepts(value) } else { wide.accepts(value) }
    :near(band) => match usual {
      :near(outer) => outer.includes(band)
      else => band.is_one_number() and usual.accepts(:number(band.center))
    }
    :list(items) => match usual {
      :list(wanted) => includes_items(wanted, items, any_order: false)
      :unordered(wanted) => includes_items(wanted, items, any_order: true)
      else => false
    }
    :unordered(items) => match usual {
      :list(wanted) =>
        wanted.size == items.size and items.all(item => wanted.all(each => includes(each, item)))
      :unordered(wanted) => includes_items(wanted, items, any_order: true)
      else => false
    }
    :object(members) => usual is :object(wanted) and includes_fields(wanted, members)
    :judged(judged) => includes_judge(wide, judged) and includes(wide, judged.usual)
  }
}

// Returns what a part may hold without the help of any judge.
// allow(deep-input): each call takes off one of the part's allowances.
fn unjudged(expected: Expected) -> read Expected {
  if expected is :judged(judged) { unjudged(judged.usual) } else { expected }
}

// allow(deep-input): as in `unjudged`.
fn includes_judge(wide: Expected, narrow: Judged) -> Bool {
  :judged(outer) = wide else return false
  outer.judge.includes(outer.correct, narrow.judge, narrow.correct)
    or includes_judge(outer.usual, narrow)
}

// Each item takes the first partner that's free, so this may miss a pairing if they overlap.
fn includes_items(wanted: [Expected], items: [Expected], any_order: Bool) -> Bool {
  var free = copy wanted
  for item in items {
    choices = if any_order { free.size } else { 1 }
    at = free.first_items(choices).find_where(each => includes(each, item)) else return false
    _ = free.remove(at)
  }

  free.is_empty()
}

fn includes_fields(wanted: Members, members: Members) -> Bool {
  members.named.all((name, field) => includes(wanted.field(name), field))
    and wanted.named.all(
      (name, field) => members.named.has(name) or includes(field, members.others)
    )
    and includes(wanted.others, members.others)
}
