// Why the search finds a pairing whenever there is one.

part of pairing

pub spec fn can_pair(expected: [Expected], items: [Tree]) -> Bool {
  expected.size == items.size and any partners: List<Size> {
    is_pairing(partners, expected.size)
      and every left in 0..expected.size { expected[left].admits(items[partners[left]]) }
  }
}

// These say whether each left item fits the right one at its own position.
spec fn are_in_place(fits: [Bool], expected: [Expected], items: [Tree]) -> Bool {
  fits.size == items.size
    and expected.size == items.size
    and every at in 0..items.size { fits[at] == expected[at].admits(items[at]) }
}

// Each right item is free, or belongs to a left one that it fits and that has no other.
spec fn is_partial(owners: [Size?], expected: [Expected], items: [Tree]) -> Bool {
  owners.size == items.size
    and expected.size == items.size
    and (every right in 0..owners.size {
      if owners[right] is some(left) {
        left < expected.size and expected[left].admits(items[right])
      }
    })
    and every right in 0..owners.size {
      every other in 0..owners.size {
        other == right or owners[right] is none or owners[other] != owners[right]
      }
    }
}

// The newcomer is the only left item to have gained a partner, and none has lost one.
spec fn gains(before: [Size?], after: [Size?], newcomer: Size) -> Bool {
  every left: Size {
    after.has(some(left)) == (left == newcomer or before.has(some(left)))
  }
}

// The openings all differ. Each is free, or has an owner who fits an earlier one.
spec fn is_chain(
  openings: [Opening],
  owners: [Size?],
  expected: [Expected],
  items: [Tree],
) -> Bool {
  owners.size == items.size
    and (every opening in openings { opening.right < items.size })
    and (every at, opening in openings {
      if owners[opening.right] is some(left) {
        left < expected.size
          and opening.next < at
          and expected[left].admits(items[openings[opening.next].right])
      }
    })
    and every at in 0..openings.size {
      every other in 0..at { openings[other].right != openings[at].right }
    }
}

// `is_open` marks just the openings, and the newcomer fits none of them.
spec fn is_search(
  openings: [Opening],
  is_open: [Bool],
  newcomer: Size,
  owners: [Size?],
  expected: [Expected],
  items: [Tree],
) -> Bool {
  is_chain(openings, owners, expected, items)
    and is_open.size == items.size
    and newcomer < expected.size
    and (every right in 0..items.size {
      is_open[right] == any opening in openings { opening.right == right }
    })
    and every opening in openings { not expected[newcomer].admits(items[opening.right]) }
}

// Every left item that fits this right one has an opening, or no partner.
spec fn is_exhausted(item: Tree, is_open: [Bool], owners: [Size?], expected: [Expected]) -> Bool {
  is_open.size == owners.size and every right in 0..owners.size {
    is_open[right]
      or not (owners[right] is some(left) and left < expected.size and expected[left].admits(item))
  }
}

proof fn full_pairing(owners: [Size?], expected: [Expected], items: [Tree]) {
  require items.size <= Size.max_items(), is_partial(owners, expected, items)
  require every left in 0..items.size { owners.has(some(left)) }
  claim can_pair(expected, items)

  partners = range_list(0, items.size).map(left => Size(owners.find(some(left)) else 0))
  prove every left in 0..items.size {
    partners[left] < items.size and owners[partners[left]] == some(left)
  }

  prove is_pairing(partners, expected.size)
  prove every left in 0..expected.size { expected[left].admits(items[partners[left]]) }
}

// When the search runs out, neither the newcomer nor the owner of any other item fits an opening.
// So they have only those other items between them, which is one too few.
proof fn too_few_partners(
  openings: [Opening],
  is_open: [Bool],
  newcomer: Size,
  owners: [Size?],
  expected: [Expected],
  items: [Tree],
) {
  require items.size <= Size.max_items()
  require is_partial(owners, expected, items), not owners.has(some(newcomer))
  require is_search(openings, is_open, newcomer, owners, expected, items)
  require every right in 0..owners.size { is_open[right] or owners[right] is not none }
  require every opening in openings {
    is_exhausted(items[opening.right], is_open, owners, expected)
  }

  claim not can_pair(expected, items)

  prove every partners: List<Size> {
    if is_pairing(partners, expected.size)
        and every left in 0..expected.size { expected[left].admits(items[partners[left]]) } {
      false
    }
  } by {
    held = range_list(0, items.size).filter(right => not is_open[right])
    lefts = held.map(right => owners[right] else newcomer) + [newcomer]
    prove every right in 0..items.size { is_open[right] or held.has(right) }
    prove held.all_distinct(right => right)

    pigeonhole(lefts, left => Int(partners[left]), held)
  }
}

pub proof fn in_order_pairs(expected: [Expected], items: [Tree]) {
  require items.size <= Size.max_items()
  require expected.size == items.size, every at in 0..items.size { expected[at].admits(items[at]) }
  claim can_pair(expected, items)

  partners = range_list(0, items.size).map(at => Size(at))
  prove is_pairing(partners, expected.size)
}

// There are as many right items as left ones, so each of them is some left one's partner.
pub proof fn leaves_none_out(expected: [Expected], items: [Tree]) {
  claim if can_pair(expected, items) {
    every item in items {
      any each in expected { each.admits(item) }
    }
  }

  prove every partners: List<Size> {
    if is_pairing(partners, expected.size) {
      every right in 0..expected.size { partners.has(right) }
    }
  } by {
    pigeonhole_in_range(partners, right => right, 0, expected.size)
  }
}
