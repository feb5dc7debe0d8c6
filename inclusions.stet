// Compares two descriptions of what a part may hold, to see whether one accepts all that the other
// does. Where it can't tell, it says no.

import ./expectations { Expected, Judged, Members }

// Whether `wide` accepts all that `narrow` does.
// allow(deep-input): it walks down `narrow`, which is only as deep as the output.
pub fn includes(wide: Expected, narrow: Expected) -> Bool {
  if wide is :anything or wide == narrow { return true }
  usual = unjudged(wide)
  match narrow {
    :anything => false
    :absent => wide.accepts(none)

    // A number has many spellings, which a user's function may tell apart.
    :exactly(value) => if value is :number(_) { usual.accepts(value) } else { wide.accepts(value) }
    :near(band) => match usual {
      :near(outer) => outer.includes(band)
      else => band.is_one_number() and usual.accepts(:number(band.center))
    }
    :list(items) => match usual {
      :list(wanted) => includes_in_order(wanted, items)
      :unordered(wanted) => includes_in_some_order(wanted, items)
      else => false
    }
    :unordered(items) => match usual {
      :list(wanted) =>
        wanted.size == items.size and items.all(item => wanted.all(each => includes(each, item)))
      :unordered(wanted) => includes_in_some_order(wanted, items)
      else => false
    }
    :object(members) => usual is :object(wanted) and includes_fields(wanted, members)
    :judged(judged) => includes_judge(wide, judged) and includes(wide, judged.usual)
  }
}

// Returns what a part may hold without the help of any judge.
// allow(deep-input): each call takes off one of the part's allowances.
fn unjudged(expected: Expected) -> read Expected {
  if expected is :judged(judged) { unjudged(judged.usual) } else { expected }
}

// allow(deep-input): as in `unjudged`.
fn includes_judge(wide: Expected, narrow: Judged) -> Bool {
  :judged(outer) = wide else return false
  outer.judge.includes(outer.correct, narrow.judge, narrow.correct)
    or includes_judge(outer.usual, narrow)
}

fn includes_in_order(wanted: [Expected], items: [Expected]) -> Bool {
  if wanted.size != items.size { return false }
  for at, item in items {
    if not includes(wanted[at], item) { return false }
  }

  true
}

// Each item takes the first partner that's free, so this may miss a pairing if they overlap.
fn includes_in_some_order(wanted: [Expected], items: [Expected]) -> Bool {
  var free = copy wanted
  for item in items {
    at = free.find_where(each => includes(each, item)) else return false
    _ = free.remove(at)
  }

  free.is_empty()
}

fn includes_fields(wanted: Members, members: Members) -> Bool {
  members.named.all((name, field) => includes(wanted.field(name), field))
    and wanted.named.all(
      (name, field) => members.named.has(name) or includes(field, members.others)
    )
    and includes(wanted.others, members.others)
}
