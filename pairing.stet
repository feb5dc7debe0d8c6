// Pairs the items of a list with those that are expected of it, where their order doesn't matter.
// With a tolerance, an item may fit several, so taking the first that fits isn't enough, and
// earlier choices have to be undone. The expected items are called left, and the list's own right.

part proofs/pairing

import json { Tree }
import ./expectations { Expected }

// Whether this gives each of `size` left items a right one of its own.
pub spec fn is_pairing(partners: [Size], size: Int) -> Bool {
  partners.size == size
    and (every left in 0..size { partners[left] < size })
    and every left in 0..size {
      every other in 0..left { partners[other] != partners[left] }
    }
}

// Returns a left item that has to go without a partner, or none if each can have its own.
pub fn find_unpaired(expected: [Expected], items: [Tree]) -> Size? {
  require expected.size == items.size
  claim (result is none) == can_pair(expected, items)
  claim if result is some(left) { left < expected.size }

  // Most damage leaves most items where they were.
  fits_in_place = List.filled_by(items.size, at => expected[at].accepts(items[at]))
  var owners = List<Size?>(), unpaired = List<Size>()
  for at, fits in fits_in_place {
    invariant owners.size == at and every right in 0..at {
      owners[right] is none
        or (owners[right] == some(right) and expected[right].admits(items[right]))
    }

    invariant every j in 0..unpaired.size {
      every i in 0..j { unpaired[i] < unpaired[j] }
    }

    owners.push(if fits { at } else { none })
    if not fits { unpaired.push(at) }
  }

  for done, left in unpaired {
    invariant every other: Size {
      if other < items.size { owners.has(some(other)) == not unpaired[done..].has(other) }
    }

    if not make_room(left, edit owners, fits_in_place, expected, items) { return left }
  }

  proof full_pairing(owners, expected, items)
  none
}

// A left item in the search for a free partner. Unless it's the first, it would give up the right
// item that it has to an earlier seeker.
data Seeker { left: Size, gives_up: Handover? }
data Handover { right: Size, to_seeker: Size }

// Searches breadth first for a chain of items that can each move to another partner, so that
// `newcomer` gets one too. `owners` has the left partner of each right item.
fn make_room(
  newcomer: Size,
  edit owners: List<Size?>,
  fits_in_place: [Bool],
  expected: [Expected],
  items: [Tree],
) -> Bool {
  proved require is_partial(owners, expected, items), are_in_place(fits_in_place, expected, items)
  proved require newcomer < items.size and not owners.has(some(newcomer))
  claim is_partial(owners, expected, items)
  claim if result { gains(old owners, owners, newcomer) } else { not can_pair(expected, items) }

  var seekers: List<Seeker> = [Seeker { left: newcomer, gives_up: none }]
  var is_reached = List.filled(owners.size, false)
  free = List.filled_by(owners.size, at => at).filter(at => owners[at] is none)

  // Each right item adds at most one seeker.
  for turn in 0..owners.size + 1 {
    // Each seeker could take a partner from a later one, so a free item for any of them ends the
    // search.
    invariant is_search(seekers, newcomer, owners, expected, items)
    invariant every earlier in 0..turn {
      is_exhausted(seekers[earlier].left, is_reached, expected, items)
    }

    if turn == seekers.size { break }
    left = seekers[turn].left
    for done, right in free {
      invariant every tried in free[..done] { not expected[left].admits(items[tried]) }

      if can_take(left, right, fits_in_place, expected, items) {
        hand_over(Handover { right, to_seeker: turn }, seekers, edit owners, expected, items)
        return true
      }
    }

    for right, owner in owners {
      invariant are_marked(is_reached, seekers, owners)
      invariant seekers.size + is_reached.count(each => not each) == owners.size + 1

      invariant every tried in 0..right {
        is_reached[tried] or not expected[left].admits(items[tried])
      }

      if owner is some(rival)
          and not is_reached[right]
          and can_take(left, right, fits_in_place, expected, items) {
        is_reached[right] = true
        seekers.push(Seeker { left: rival, gives_up: Handover { right, to_seeker: turn } })
      }
    }
  }

  proof too_few_partners(seekers, is_reached, newcomer, owners, expected, items)
  false
}

// Items that are at the same position have been compared already. Doing that again would double the
// time for each unordered list that they lie in.
fn can_take(
  left: Size,
  right: Size,
  fits_in_place: [Bool],
  expected: [Expected],
  items: [Tree],
) -> Bool {
  proved require are_in_place(fits_in_place, expected, items)
  require left < expected.size, right < items.size
  claim result == expected[left].admits(items[right])

  if left == right { fits_in_place[left] } else { expected[left].accepts(items[right]) }
}

// Gives a free item to a seeker, who passes on the one that it had, and so on back to the first.
fn hand_over(
  handover: Handover,
  seekers: [Seeker],
  edit owners: List<Size?>,
  expected: [Expected],
  items: [Tree],
) {
  proved require is_partial(owners, expected, items) and handover.to_seeker < seekers.size
  proved require is_search(seekers, seekers[0].left, owners, expected, items)
  proved require handover.right < items.size and owners[handover.right] is none
  proved require seekers[handover.to_seeker].left < expected.size
    and expected[seekers[handover.to_seeker].left].admits(items[handover.right])
  claim is_partial(owners, expected, items) and gains(old owners, owners, seekers[0].left)

  var next = handover
  for turn in reverse 1..handover.to_seeker + 1 {
    // Each swap moves the free item one step along the chain, and leaves nobody without a partner.
    invariant every left: Size { owners.has(some(left)) == (old owners).has(some(left)) }
    invariant next.right < items.size and owners[next.right] is none
    invariant expected[seekers[next.to_seeker].left].admits(items[next.right])
    invariant every at in 0..=next.to_seeker {
      if seekers[at].gives_up is some(held) { owners[held.right] == some(seekers[at].left) }
    }

    invariant next.to_seeker < turn

    if turn == next.to_seeker and seekers[turn].gives_up is some(given_up) {
      owners.swap(next.right, given_up.right)
      next = given_up
    }
  }

  owners[next.right] = seekers[0].left
}
