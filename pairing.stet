// Pairs the items of a list with those that are expected of it, where their order doesn't matter.
// With a tolerance, an item may fit several, so taking the first that fits isn't enough, and
// earlier choices have to be undone. The expected items are called left, and the list's own right.

part proofs/pairing

import json { Tree }
import ./expectations { Expected }

// Whether this gives each of `size` left items a right one of its own.
pub spec fn is_pairing(partners: [Size], size: Int) -> Bool {
  partners.size == size
    and (every left in 0..size { partners[left] < size })
    and every left in 0..size {
      every other in 0..left { partners[other] != partners[left] }
    }
}

// Returns a left item that has to go without a partner, or none if each can have its own.
pub fn find_unpaired(expected: [Expected], items: [Tree]) -> Size? {
  require expected.size == items.size
  claim (result is none) == can_pair(expected, items)
  claim if result is some(left) { left < expected.size }

  // Most damage leaves most items where they were.
  fits_in_place = List.filled_by(items.size, at => expected[at].accepts(items[at]))
  var owners = List<Size?>(), unpaired = List<Size>()
  for at, fits in fits_in_place {
    invariant owners.size == at and every right in 0..at {
      owners[right] is none
        or (owners[right] == some(right) and expected[right].admits(items[right]))
    }

    invariant every j in 0..unpaired.size {
      every i in 0..j { unpaired[i] < unpaired[j] }
    }

    owners.push(if fits { at } else { none })
    if not fits { unpaired.push(at) }
  }

  for done, left in unpaired {
    invariant every other: Size {
      if other < items.size { owners.has(some(other)) == not unpaired[done..].has(other) }
    }

    if not make_room(left, edit owners, fits_in_place, expected, items) { return left }
  }

  proof full_pairing(owners, expected, items)
  none
}

// A right item that's free, or whose owner could move to the opening at the position `next`.
data Opening { right: Size, next: Size = 0 }

// Searches breadth first for a chain of items that can each move to another partner, so that
// `newcomer` gets one too. `owners` has the left partner of each right item. The search starts from
// the free ones, since equal right items fit the same left ones, and only one of them need be
// tried.
fn make_room(
  newcomer: Size,
  edit owners: List<Size?>,
  fits_in_place: [Bool],
  expected: [Expected],
  items: [Tree],
) -> Bool {
  proved require is_partial(owners, expected, items), are_in_place(fits_in_place, expected, items)
  proved require newcomer < items.size and not owners.has(some(newcomer))
  claim is_partial(owners, expected, items)
  claim if result { gains(old owners, owners, newcomer) } else { not can_pair(expected, items) }

  var openings = List<Opening>(), is_open = List.filled(owners.size, false)
  for right in 0..owners.size {
    invariant openings.size + is_open.count(each => not each) == owners.size
    invariant every other in 0..owners.size {
      is_open[other] == (other < right and owners[other] is none)
    }

    if owners[right] is not none { continue }
    if can_take(newcomer, right, fits_in_place, expected, items) {
      owners[right] = newcomer
      return true
    }

    is_open[right] = true
    openings.push(Opening { right })
  }

  // Each right item adds at most one opening.
  var tried = List<Size>()
  for turn in 0..owners.size {
    // Each opening can be freed by moves along a chain, so the search ends if the newcomer fits
    // one.
    invariant is_search(openings, is_open, newcomer, owners, expected, items)
    invariant every right in tried {
      right < items.size and is_exhausted(items[right], is_open, owners, expected)
    }

    invariant every earlier in 0..turn {
      is_exhausted(items[openings[earlier].right], is_open, owners, expected)
    }

    if turn == openings.size { break }
    vacant = openings[turn].right
    if tried.any(right => items[right] == items[vacant]) { continue }
    for right in 0..owners.size {
      invariant is_search(openings, is_open, newcomer, owners, expected, items)
      invariant openings.size + is_open.count(each => not each) == owners.size
      invariant every other in 0..right {
        is_open[other] or not (owners[other] is some(left) and expected[left].admits(items[vacant]))
      }

      owner = owners[right] else continue
      if is_open[right] or not can_take(owner, vacant, fits_in_place, expected, items) { continue }
      is_open[right] = true
      openings.push(Opening { right, next: turn })
      if can_take(newcomer, right, fits_in_place, expected, items) {
        move_in(newcomer, openings, edit owners, expected, items)
        return true
      }
    }

    tried.push(vacant)
  }

  proof too_few_partners(openings, is_open, newcomer, owners, expected, items)
  false
}

// Items that are at the same position have been compared already. Doing that again would double the
// time for each unordered list that they lie in.
fn can_take(
  left: Size,
  right: Size,
  fits_in_place: [Bool],
  expected: [Expected],
  items: [Tree],
) -> Bool {
  proved require are_in_place(fits_in_place, expected, items)
  require left < expected.size, right < items.size
  claim result == expected[left].admits(items[right])

  if left == right { fits_in_place[left] } else { expected[left].accepts(items[right]) }
}

// Gives the last opening to the newcomer. Its owner moves on to the next, and so on to a free one.
fn move_in(
  newcomer: Size,
  openings: [Opening],
  edit owners: List<Size?>,
  expected: [Expected],
  items: [Tree],
) {
  proved require is_partial(owners, expected, items) and is_chain(openings, owners, expected, items)
  proved require newcomer < items.size and not owners.has(some(newcomer))
  proved require openings.last() is some(last) and expected[newcomer].admits(items[last.right])
  claim is_partial(owners, expected, items) and gains(old owners, owners, newcomer)

  var mover = newcomer, next = openings.size - 1
  for at, opening in reverse openings {
    invariant 0 <= next < at and is_partial(owners, expected, items)
    invariant mover < items.size
      and not owners.has(some(mover))
      and expected[mover].admits(items[openings[next].right])
    invariant every left: Size {
      (left == mover or owners.has(some(left)))
        == (left == newcomer or (old owners).has(some(left)))
    }

    invariant every earlier in openings[..at] {
      owners[earlier.right] == (old owners)[earlier.right]
    }

    if at != next { continue }
    mover = replace(edit owners[opening.right], mover) else return
    next = opening.next
  }
}
