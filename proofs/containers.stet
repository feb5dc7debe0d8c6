// Why one list or object includes another, if that's so of what's inside them.

part of inclusions

proof fn inclusion_in_order(wide: Expected, narrow: Expected) {
  require wide is :list(wanted)
    and narrow is :list(items)
    and wanted.size == items.size
    and every at in 0..items.size { includes_but_for_gaps(wanted[at], items[at]) }
  claim includes_but_for_gaps(wide, narrow)
}

proof fn inclusion_in_every_order(wide: Expected, narrow: Expected) {
  require wide is :list(wanted)
    and narrow is :unordered(items)
    and wanted.size == items.size
    and every item in items {
      every each in wanted { includes_but_for_gaps(each, item) }
    }

  claim includes_but_for_gaps(wide, narrow)

  if expected_has_gap(wide, narrow) { return }

  prove every part: Tree? {
    if narrow.admits(part) { wide.admits(part) }
  } by {
    items_are_held(narrow, part)
  }
}

proof fn inclusion_by_partners(wide: Expected, narrow: Expected, partners: [Size]) {
  require wide is :unordered(wanted)
    and narrow is :list(items) | :unordered(items)
    and wanted.size == items.size
    and pairing.is_pairing(partners, items.size)
    and every at, item in items { includes_but_for_gaps(wanted[partners[at]], item) }
  claim includes_but_for_gaps(wide, narrow)

  if expected_has_gap(wide, narrow) { return }
  (:unordered(wanted), :list(items) | :unordered(items)) = (wide, narrow) else return
  prove every part: Tree? {
    if narrow.admits(part) { wide.admits(part) }
  } by {
    if part is some(:list(given)) {
      if narrow is :list(_) { pairing.in_order_pairs(items, given) }
      pairs_through(wanted, items, given, partners)
    }
  }
}

// Each of `wanted` takes what its own item is paired with.
proof fn pairs_through(wanted: [Expected], items: [Expected], given: [Tree], partners: [Size]) {
  require wanted.size == items.size,
    items.size <= Size.max_items(),
    pairing.is_pairing(partners, items.size)
  require every at, item in items { admits_all(wanted[partners[at]], item) }
  claim if pairing.can_pair(items, given) { pairing.can_pair(wanted, given) }

  pigeonhole_in_range(partners, at => at, 0, items.size)
  owners = range_list(0, items.size).map(at => Size(partners.find(Size(at)) else 0))
  prove every at in 0..items.size { owners[at] < items.size and partners[owners[at]] == at }
  prove every moves: List<Size> {
    if given.size == items.size
        and pairing.is_pairing(moves, items.size)
        and every at in 0..items.size { items[at].admits(given[moves[at]]) } {
      pairing.can_pair(wanted, given)
    }
  } by {
    joined = owners.map(owner => moves.get(owner) else 0)
    prove pairing.is_pairing(joined, items.size)
  }
}

proof fn inclusion_by_fields(wanted: Members, members: Members) {
  require every name: Text {
    includes_but_for_gaps(wanted.field(name), members.field(name))
  }

  claim includes_but_for_gaps(:object(wanted), :object(members))

  if expected_has_gap(:object(wanted), :object(members)) { return }

  prove every part: Tree? {
    if Expected.object(members).admits(part) { Expected.object(wanted).admits(part) }
  } by {
    if part is some(object) { expectations.admits_by_fields(members, object) }
  }
}
