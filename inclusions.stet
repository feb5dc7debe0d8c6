// Tells whether an assertion passes all that's acceptable, by comparing it with the description of
// each part that it's about. Where it can't tell, it says no.

part proofs/inclusions, proofs/containers

import json { Number, Tree }
import ./assertions { Assertion, Condition, Hop }
import ./expectations { Expected, Judged, Members }
import ./judges { Judge }
import ./pairing
import ./places { Step }
import ./pools { condition_has_gap, expected_has_gap, judge_has_gap }

// Whether the assertion passes every answer that `expected` accepts.
pub fn is_implied(assertion: Assertion, expected: Expected) -> Bool {
  claim if result and not condition_has_gap(assertion.condition, expected) {
    assertion.counts_repeats() or assertion.allows_all(expected)
  }

  var parts: List<read Expected> = [expected]
  for done, hop in assertion.path {
    invariant if every part in parts {
      follows(assertion.condition, assertion.path[done..], part)
    } {
      follows(assertion.condition, assertion.path, expected)
    }

    spec outer = parts
    parts = inside_each(parts, hop) else return false
    proof follows_back(assertion.condition, assertion.path[done..], outer, parts)
  }

  parts.all(part => is_implied_here(assertion.condition, part))
}

fn inside_each(take parts: List<read Expected>, hop: Hop) -> List<read Expected>? {
  claim if result is some(inner) { is_one_hop(old parts, hop, inner) }

  var inner = List<read Expected>()
  for part in parts { inner.append(try inside(part, hop)) }

  inner
}

const absent = Expected.absent

// Returns the descriptions of all that a hop may lead to, or none if that isn't known.
fn inside(expected: Expected, hop: Hop) -> List<read Expected>? {
  claim if result is some(inner) {
    is_open(expected, hop) and identical(inner, held(expected, hop))
  }

  match (hop, expected) {
    (_, :anything | :judged(_) | :exactly(:list(_) | :object(_))) => none
    (:every_item, :list(items) | :unordered(items)) => borrowed(items)
    (:every_item, _) => none
    (:only(:item(at)), :list(items)) if at < items.size => [items[at]]
    (:only(:item(at)), :unordered(items)) if at < items.size => borrowed(items)
    (:only(:field(name)), :object(members)) => [members.field(name)]
    (:only(_), _) => [absent]
  }
}

fn borrowed(items: [Expected]) -> List<read Expected> {
  claim identical(result, items)

  var all = List<read Expected>()
  for item in items { all.push(item) }
  all
}

fn is_implied_here(condition: Condition, expected: Expected) -> Bool {
  claim if result and not condition_has_gap(condition, expected) {
    condition.counts_repeats() or every part: Tree? {
      if expected.admits(part) { condition.is_met(part) }
    }
  }

  match (condition, expected) {
    (:matches(wanted), _) => includes(wanted, expected)
    (:has_size(size), :list(items) | :unordered(items)) => items.size == size
    (:has_at_least(count, wanted), :list(items) | :unordered(items)) =>
      items.count(item => includes(wanted, item)) >= count
    (:is_object, :object(_)) => true
    else => false
  }
}

spec fn admits_all(wide: Expected, narrow: Expected) -> Bool {
  every part: Tree? {
    if narrow.admits(part) { wide.admits(part) }
  }
}

// What `includes` means. It takes a pool to have each function that's `==` to its own, so it says
// nothing if a pool has a gap (see ./pools).
spec fn includes_but_for_gaps(wide: Expected, narrow: Expected) -> Bool {
  admits_all(wide, narrow) or expected_has_gap(wide, narrow)
}

// Whether `wide` accepts all that `narrow` does.
// allow(deep-input): it walks down `narrow`, which is only as deep as the output.
fn includes(wide: Expected, narrow: Expected) -> Bool {
  claim if result { includes_but_for_gaps(wide, narrow) }

  if wide is :anything { return true }
  usual = unjudged(wide)
  match narrow {
    :anything => false
    :absent => wide.accepts(none)

    // A number has many spellings, which a user's function may tell apart.
    :exactly(:number(number)) => usual.accepts(:number(number))
    :exactly(value) => wide.accepts(value)
    :near(band) => match usual {
      :near(outer) => outer.includes(band)
      else => band.is_one_number() and usual.accepts(:number(band.center))
    }
    :list(_) | :unordered(_) => includes_list(usual, narrow)
    :object(members) => usual is :object(wanted) and includes_fields(wanted, members)
    :judged(judged) => includes_judge(wide, judged) and includes(wide, judged.usual)
  }
}

// Returns what a part may hold without the help of any judge.
// allow(deep-input): each call takes off one of the part's allowances.
fn unjudged(expected: Expected) -> read Expected {
  claim result is not :judged(_)
  claim every part: Tree? {
    if result.admits(part) { expected.admits(part) }
  }

  claim every judge: Judge {
    if result.has_judge(judge) { expected.has_judge(judge) }
  }

  if expected is :judged(judged) { unjudged(judged.usual) } else { expected }
}

// allow(deep-input): as in `unjudged`.
fn includes_judge(wide: Expected, narrow: Judged) -> Bool {
  claim if result
      and not any judge: Judge { wide.has_judge(judge) and judge_has_gap(judge, narrow.judge) } {
    every part: Tree? {
      if narrow.judge.admits(narrow.correct, part else :null) { wide.admits(part) }
    }
  }

  :judged(outer) = wide else return false
  outer.judge.includes(outer.correct, narrow.judge, narrow.correct)
    or includes_judge(outer.usual, narrow)
}

fn includes_list(wide: Expected, narrow: Expected) -> Bool {
  claim if result { includes_but_for_gaps(wide, narrow) }

  (:list(wanted) | :unordered(wanted), :list(items) | :unordered(items)) =
    (wide, narrow) else return false
  if wanted.size != items.size { return false }
  if wide is :unordered(_) {
    partners = find_partners(wanted, items) else return false
    proof inclusion_by_partners(wide, narrow, partners)
  } else if narrow is :unordered(_) {
    if not includes_every_order(wanted, items) { return false }
    proof inclusion_in_every_order(wide, narrow)
  } else {
    if not includes_in_order(wanted, items) { return false }
    proof inclusion_in_order(wide, narrow)
  }

  true
}

fn includes_in_order(wanted: [Expected], items: [Expected]) -> Bool {
  proved require wanted.size == items.size
  claim if result {
    every at in 0..items.size { includes_but_for_gaps(wanted[at], items[at]) }
  }

  for at, item in items {
    if not includes(wanted[at], item) { return false }
  }

  true
}

fn includes_every_order(wanted: [Expected], items: [Expected]) -> Bool {
  claim if result {
    every item in items {
      every each in wanted { includes_but_for_gaps(each, item) }
    }
  }

  items.all(item => wanted.all(each => includes(each, item)))
}

// Each item takes the first partner that's free, so this may miss a pairing if they overlap.
fn find_partners(wanted: [Expected], items: [Expected]) -> List<Size>? {
  proved require wanted.size == items.size
  claim if result is some(partners) {
    pairing.is_pairing(partners, items.size)
      and every at, item in items { includes_but_for_gaps(wanted[partners[at]], item) }
  }

  var partners = List<Size>(), is_taken = List.filled(wanted.size, false)
  for item in items {
    partner = try first_free(wanted, is_taken, item)
    is_taken[partner] = true
    partners.push(partner)
  }

  partners
}

fn first_free(wanted: [Expected], is_taken: [Bool], item: Expected) -> Size? {
  require wanted.size == is_taken.size
  claim if result is some(at) {
    at < wanted.size and not is_taken[at] and includes_but_for_gaps(wanted[at], item)
  }

  for at, each in wanted {
    if not is_taken[at] and includes(each, item) { return at }
  }

  none
}

fn includes_fields(wanted: Members, members: Members) -> Bool {
  claim if result { includes_but_for_gaps(:object(wanted), :object(members)) }

  for name, field in members.named {
    invariant every done: Text {
      if members.named.has(done) and not _rest.has(done) {
        includes_but_for_gaps(wanted.field(done), members.field(done))
      }
    }

    if not includes(wanted.field(name), field) { return false }
  }

  for name, field in wanted.named {
    invariant every done: Text {
      if wanted.named.has(done) and not _rest.has(done) {
        includes_but_for_gaps(wanted.field(done), members.field(done))
      }
    }

    if not members.named.has(name) and not includes(field, members.others) { return false }
  }

  if not includes(wanted.others, members.others) { return false }
  proof inclusion_by_fields(wanted, members)
  true
}
