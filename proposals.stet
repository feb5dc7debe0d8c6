// Lists the ways that a part of an output could plausibly go wrong.

import json { Json }
import ./damages { Change, Damage }
import ./disguises
import ./fills { OwnFill }
import ./keys
import ./natures { Nature }
import ./nudges
import ./numbers { Exact }
import ./sites { Site }
import ./trees { blank_like }
import ./variants

// Returns all of a part's damage, in the order that a report has it. Some may change nothing, as a
// swap of equal items does, or not fit the output's type.
pub fn propose<T: Json + Equal + Owned>(
  site: Site<T>,
  tolerance: Exact?,
  own_fills: [OwnFill],
) -> List<Damage> {
  // Having a claim keeps the searches of other proofs out of this function, which matters in a
  // user's program.
  claim every damage in result { damage.place == site.place }

  nature = natures.of(site)
  var changes = field_drop(site)
  changes.append(item_changes(site))
  changes.append(field_swaps(site))
  changes.append(blanks(site, nature))
  changes.append(near_misses(site, tolerance))
  changes.append(disguises.changes(site, nature, tolerance))
  changes.append(variants.changes(site))
  changes.append(fills.changes(site))
  changes.append(keys.changes(site))
  changes.append(fills.new_own_changes(site, own_fills, changes))
  changes.map(change => Damage { place: site.place, change })
}

fn field_drop<T: Json + Equal + Owned>(site: Site<T>) -> List<Change> {
  if site.place.steps.last() is some(:field(_)) { [:drop_field] } else { [] }
}

fn item_changes<T: Json + Equal + Owned>(site: Site<T>) -> List<Change> {
  some(:list(items)) = site.part() else return []
  var changes = List<Change>()
  for index in 0..items.size { changes.push(:drop_item(index)) }
  for index in 0..items.size { changes.push(:repeat_item(index)) }
  for index in 0..items.size - 1 { changes.push(:copy_over_next(index)) }
  for index in 0..items.size - 1 { changes.push(:swap_with_next(index)) }
  if items.size > 2 { changes.push(:reverse_items) }
  changes
}

// Pairs each field with the next that holds the same sort of value, as code that mixes up a width
// and a height would.
fn field_swaps<T: Json + Equal + Owned>(site: Site<T>) -> List<Change> {
  some(:object(fields)) = site.part() else return []
  var changes = List<Change>()
  for index, name in fields.names {
    blank = blank_like(fields.values[index])
    if fields.values[index + 1..].find_where(value => blank_like(value) == blank) is some(offset) {
      changes.push(:swap_fields(name, fields.names[index + 1 + offset]))
    }
  }

  changes
}

// A none is blank already, so it gets the blanks that might be mistaken for it.
fn blanks<T: Json + Equal + Owned>(site: Site<T>, nature: Nature) -> List<Change> {
  var changes: List<Change> = match site.part() {
    none | some(:null) => [
      :blank(json.from_int(0)),
      :blank(:text("")),
      :blank(:bool(false)),
      :blank(:list([])),
    ]
    some(part) => [:blank(blank_like(part)), :blank(:null)]
  }

  if nature.time is some(time) { changes.push(:blank(time.blank())) }
  changes
}

// These go by the part's JSON alone, so a date gets a typo as any text does.
fn near_misses<T: Json + Equal + Owned>(site: Site<T>, tolerance: Exact?) -> List<Change> {
  part = site.part() else return []
  var changes = List<Change>()
  for value in nudges.near_misses(part, tolerance) { changes.push(:nudge(value)) }
  changes
}
