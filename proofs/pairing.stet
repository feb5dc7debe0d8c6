// Why the search finds a pairing whenever there is one.

part of pairing

pub spec fn can_pair(expected: [Expected], items: [Tree]) -> Bool {
  expected.size == items.size and any partners: List<Size> {
    is_pairing(partners, expected.size)
      and every left in 0..expected.size { expected[left].admits(items[partners[left]]) }
  }
}

// These say whether each left item fits the right one at its own position.
spec fn are_in_place(fits: [Bool], expected: [Expected], items: [Tree]) -> Bool {
  fits.size == items.size
    and expected.size == items.size
    and every at in 0..items.size { fits[at] == expected[at].admits(items[at]) }
}

// Each right item is free, or belongs to a left one that it fits and that has no other.
spec fn is_partial(owners: [Size?], expected: [Expected], items: [Tree]) -> Bool {
  owners.size == items.size
    and expected.size == items.size
    and (every right in 0..owners.size {
      if owners[right] is some(left) {
        left < expected.size and expected[left].admits(items[right])
      }
    })
    and every right in 0..owners.size {
      every other in 0..owners.size {
        other == right or owners[right] is none or owners[other] != owners[right]
      }
    }
}

// The newcomer is the only left item to have gained a partner, and none has lost one.
spec fn gains(before: [Size?], after: [Size?], newcomer: Size) -> Bool {
  every left: Size {
    after.has(some(left)) == (left == newcomer or before.has(some(left)))
  }
}

// The seekers all differ. The first is the newcomer, and each other has an item that fits an
// earlier one.
spec fn is_search(
  seekers: [Seeker],
  newcomer: Size,
  owners: [Size?],
  expected: [Expected],
  items: [Tree],
) -> Bool {
  owners.size == items.size
    and expected.size == items.size
    and seekers.size > 0
    and seekers[0].left == newcomer
    and seekers[0].gives_up is none
    and not owners.has(some(newcomer))
    and (every at in 0..seekers.size { seekers[at].left < expected.size })
    and (every at in 1..seekers.size {
      seekers[at].gives_up is some(held)
        and held.to_seeker < at
        and held.right < owners.size
        and owners[held.right] == some(seekers[at].left)
        and expected[seekers[held.to_seeker].left].admits(items[held.right])
    })
    and every at in 0..seekers.size {
      every other in 0..at { seekers[other].left != seekers[at].left }
    }
}

// The right items that have been reached are just those whose owners are seekers.
spec fn are_marked(is_reached: [Bool], seekers: [Seeker], owners: [Size?]) -> Bool {
  is_reached.size == owners.size and every right in 0..owners.size {
    is_reached[right] == any at in 1..seekers.size { owners[right] == some(seekers[at].left) }
  }
}

// Every right item that fits this left one has been reached.
spec fn is_exhausted(left: Size, is_reached: [Bool], expected: [Expected], items: [Tree]) -> Bool {
  left < expected.size and is_reached.size == items.size and every right in 0..items.size {
    is_reached[right] or not expected[left].admits(items[right])
  }
}

proof fn full_pairing(owners: [Size?], expected: [Expected], items: [Tree]) {
  require items.size <= Size.max_items(), is_partial(owners, expected, items)
  require every left in 0..items.size { owners.has(some(left)) }
  claim can_pair(expected, items)

  partners = range_list(0, items.size).map(left => Size(owners.find(some(left)) else 0))
  prove every left in 0..items.size {
    partners[left] < items.size and owners[partners[left]] == some(left)
  }

  prove is_pairing(partners, expected.size)
  prove every left in 0..expected.size { expected[left].admits(items[partners[left]]) }
}

// When the search runs out, the items that fit any seeker all belong to seekers, and the newcomer
// has none. So there's one too few to go round.
proof fn too_few_partners(
  seekers: [Seeker],
  is_reached: [Bool],
  newcomer: Size,
  owners: [Size?],
  expected: [Expected],
  items: [Tree],
) {
  require is_partial(owners, expected, items), is_search(seekers, newcomer, owners, expected, items)
  require are_marked(is_reached, seekers, owners)
  require every at in 0..seekers.size {
    is_exhausted(seekers[at].left, is_reached, expected, items)
  }

  claim not can_pair(expected, items)

  prove every partners: List<Size> {
    if is_pairing(partners, expected.size)
        and every left in 0..expected.size { expected[left].admits(items[partners[left]]) } {
      false
    }
  } by {
    lefts = seekers.map(seeker => seeker.left)
    held = seekers[1..].map(seeker => seeker.gives_up?.right else 0)

    // In a pairing, each seeker's partner would be one that a seeker holds now.
    prove every left in lefts { held.has(partners[left]) }
    pigeonhole(lefts, left => partners[left], held)
  }
}

pub proof fn in_order_pairs(expected: [Expected], items: [Tree]) {
  require items.size <= Size.max_items()
  require expected.size == items.size, every at in 0..items.size { expected[at].admits(items[at]) }
  claim can_pair(expected, items)

  partners = range_list(0, items.size).map(at => Size(at))
  prove is_pairing(partners, expected.size)
}

// There are as many right items as left ones, so each of them is some left one's partner.
pub proof fn leaves_none_out(expected: [Expected], items: [Tree]) {
  claim if can_pair(expected, items) {
    every item in items {
      any each in expected { each.admits(item) }
    }
  }

  prove every partners: List<Size> {
    if is_pairing(partners, expected.size) {
      every right in 0..expected.size { partners.has(right) }
    }
  } by {
    pigeonhole_in_range(partners, right => right, 0, expected.size)
  }
}
