// Proposes the damage that adds something: a value for a none, or one more item for a collection.

import json { Json, Tree }
import ./allowances { BadAllowance }
import ./damages { Change }
import ./natures { Room }
import ./numbers
import ./patterns { Pattern }
import ./probes
import ./samples
import ./shapes { layout_of }
import ./sites { Site }
import ./trees

// A value of the user's own, to try in place of each part that the pattern names.
pub data Sample { pattern: Text, value: Tree }

// A sample whose pattern has been parsed.
pub data OwnFill { source: Text, pattern: Pattern, value: Tree }

pub fn parse(sample: Sample) -> OwnFill fails BadAllowance {
  pattern = Pattern.parse(sample.pattern) else fail :pattern(sample.pattern)
  OwnFill { source: sample.pattern, pattern, value: sample.value }
}

// Returns the user's own fills for the part.
pub fn own_changes<T: Json + Equal + Owned>(site: Site<T>, own_fills: [OwnFill]) -> List<Change> {
  own_fills.filter(own => own.pattern.names(site.place)).map(own => Change.fill(own.value))
}

// Leaves out those whose answers the part has already got. Scoring tells answers apart by their
// JSON, which isn't enough here, since a user may write a Set in any order.
pub fn new_own_changes<T: Json + Equal + Owned>(
  site: Site<T>,
  own_fills: [OwnFill],
  earlier: [Change],
) -> List<Change> {
  var kept = List<(Change, T?)>()
  for change in own_changes(site, own_fills) {
    answer = probes.other_answer(site, change)
    if answer is none or not kept.any(each => each.1 == answer) { kept.push((change, answer)) }
  }

  for change in earlier {
    if kept.is_empty() { break }
    answer = probes.other_answer(site, change)
    if answer is not none { kept.retain(each => each.1 != answer) }
  }

  kept.map(each => each.0)
}

// Returns the package's one fill, unless the part has no room or there's nothing to put there.
pub fn changes<T: Json + Equal + Owned>(site: Site<T>) -> List<Change> {
  if choose_fill(site) is some(fill) { [fill] } else { [] }
}

fn choose_fill<T: Json + Equal + Owned>(site: Site<T>) -> Change? {
  room = try natures.room(site)
  part = site.part() else :null
  first = try samples.of(layout_of<T>, room.sampled).first()
  plain = try put_in<T>(room, part, first)
  if room.filling is :value { return plain }
  if not is_taken(room, part, first) and probes.growth(site, plain) is not :repeats { return plain }

  // One more than the items would be enough, but some may not fit, or be equal to each other.
  for sample in samples.of(layout_of<T>, room.sampled, 2 * room.taken.size + 10) {
    if is_taken(room, part, sample) { continue }
    varied = try put_in<T>(room, part, sample)
    if probes.growth(site, varied) is :adds { return varied }
  }

  // A key that's taken would replace an entry.
  if room.filling is :entry(_) { none } else { plain }
}

fn is_taken(room: Room, part: Tree, sample: Tree) -> Bool {
  wanted = as_written(part, sample)
  room.taken.any(each => match (each, wanted) {
    (:number(a), :number(b)) => numbers.are_equal(a, b)
    else => each == wanted
  })
}

fn put_in<T: Json>(room: Room, part: Tree, sample: Tree) -> Change? {
  match room.filling {
    :value => Change.fill(sample)
    :item => Change.add_item(sample)
    :entry(value) =>
      Change.add_entry(as_written(part, sample), try samples.of(layout_of<T>, value).first())
    :byte => Change.add_byte(u8(try sample.as_int()))
    :letter => Change.add_letter(try sample.as_text())
  }
}

// An object's key is in quotes, even if it's a number.
fn as_written(part: Tree, sample: Tree) -> Tree {
  if part is :object(_) { :text(trees.key_name(sample)) } else { sample }
}
