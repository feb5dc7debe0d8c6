// Why one description accepts all that another does, if that's so of what's inside them.

part of inclusions

spec fn are_mixed_up(wide: Expected, narrow: Expected) -> Bool {
  any judge: Judge {
    any other: Judge {
      wide.has_judge(judge) and narrow.has_judge(other) and judge.is_mistaken_for(other)
    }
  }
}

spec fn admits_all(wide: Expected, narrow: Expected) -> Bool {
  every part: Tree? {
    if narrow.admits(part) { wide.admits(part) }
  }
}

// What `includes` means.
spec fn covers(wide: Expected, narrow: Expected) -> Bool {
  admits_all(wide, narrow) or are_mixed_up(wide, narrow)
}

proof fn covers_in_order(wide: Expected, narrow: Expected) {
  require wide is :list(wanted)
    and narrow is :list(items)
    and wanted.size == items.size
    and every at in 0..items.size { covers(wanted[at], items[at]) }
  claim covers(wide, narrow)
}

proof fn covers_every_order(wide: Expected, narrow: Expected) {
  require wide is :list(wanted)
    and narrow is :unordered(items)
    and wanted.size == items.size
    and every item in items {
      every each in wanted { covers(each, item) }
    }

  claim covers(wide, narrow)

  if are_mixed_up(wide, narrow) { return }

  prove every part: Tree? {
    if narrow.admits(part) { wide.admits(part) }
  } by {
    items_are_held(narrow, part)
  }
}

proof fn covers_by_partners(wide: Expected, narrow: Expected, partners: [Size]) {
  require wide is :unordered(wanted)
    and narrow is :list(items) | :unordered(items)
    and wanted.size == items.size
    and pairing.is_pairing(partners, items.size)
    and every at, item in items { covers(wanted[partners[at]], item) }
  claim covers(wide, narrow)

  if are_mixed_up(wide, narrow) { return }
  (:unordered(wanted), :list(items) | :unordered(items)) = (wide, narrow) else return
  prove every part: Tree? {
    if narrow.admits(part) { wide.admits(part) }
  } by {
    if part is some(:list(given)) {
      if narrow is :list(_) { pairing.in_order_pairs(items, given) }
      pairs_through(wanted, items, given, partners)
    }
  }
}

// Each of `wanted` takes what its own item is paired with.
proof fn pairs_through(wanted: [Expected], items: [Expected], given: [Tree], partners: [Size]) {
  require wanted.size == items.size,
    items.size <= Size.max_items(),
    pairing.is_pairing(partners, items.size)
  require every at, item in items { admits_all(wanted[partners[at]], item) }
  claim if pairing.can_pair(items, given) { pairing.can_pair(wanted, given) }

  pigeonhole_in_range(partners, at => at, 0, items.size)
  owners = range_list(0, items.size).map(at => Size(partners.find(Size(at)) else 0))
  prove every at in 0..items.size { owners[at] < items.size and partners[owners[at]] == at }
  prove every moves: List<Size> {
    if given.size == items.size
        and pairing.is_pairing(moves, items.size)
        and every at in 0..items.size { items[at].admits(given[moves[at]]) } {
      pairing.can_pair(wanted, given)
    }
  } by {
    joined = owners.map(owner => moves.get(owner) else 0)
    prove pairing.is_pairing(joined, items.size)
  }
}

proof fn covers_by_fields(wanted: Members, members: Members) {
  require every name: Text { covers(wanted.field(name), members.field(name)) }
  claim covers(:object(wanted), :object(members))

  if are_mixed_up(:object(wanted), :object(members)) { return }

  prove every part: Tree? {
    if Expected.object(members).admits(part) { Expected.object(wanted).admits(part) }
  } by {
    if part is some(object) { expectations.admits_by_fields(members, object) }
  }
}
