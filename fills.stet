// Proposes the damage that adds something: a value for a none, or one more item for a collection.

import codec
import format { Written }
import json { Json, Tree }
import ./allowances { BadAllowance }
import ./damages { Change }
import ./numbers
import ./patterns { Pattern }
import ./places
import ./probes
import ./samples
import ./shapes { layout_of }
import ./sites { Site }
import ./trees

// A value of the user's own, to try in place of each part that the pattern names.
pub data Sample { pattern: Text, value: Tree }

// A sample whose pattern has been parsed.
pub data OwnFill { source: Text, pattern: Pattern, value: Tree }

pub fn parse(sample: Sample) -> OwnFill fails BadAllowance {
  pattern = Pattern.parse(sample.pattern) else fail :pattern(sample.pattern)
  OwnFill { source: sample.pattern, pattern, value: sample.value }
}

// How a part is filled. An entry's value is always the first sample of its type.
type Filling = value | item | entry(Written) | byte | letter

// `sampled` is the type of the value, the item or the key, and `taken` has those that aren't new.
data Room { filling: Filling, sampled: Written, taken: List<Tree> = [] }

// Whether the part is a none or a collection.
pub fn has_room<T: Json + Equal + Owned>(site: Site<T>) -> Bool { room_at(site) is not none }

// Returns none unless the part is a none or a collection.
fn room_at<T: Json + Equal + Owned>(site: Site<T>) -> Room? {
  layout = layout_of<T>
  declared = site.declared()
  part = site.part() else :null
  if part is :null { return Room { filling: :value, sampled: declared } }

  written = shapes.resolved(layout, declared, part)
  if shapes.is_untyped(layout, written) {
    return match part {
      :list(items) => Room { filling: :item, sampled: :anything, taken: items }
      :object(fields) if fields.names.is_empty() => for_entry(:text, :anything, [])
      else => for_byte(try probes.bytes(site))
    }
  }

  match (written, part) {
    (:list(item, _) | :slice(item, _) | :set(item), :list(items)) => Room {
      filling: :item,
      sampled: item,
      taken: items,
    }
    (:map(key, value, _, _), :list(pairs)) => {
      keys = pairs.filter_map(pair => copy try places.child_of(pair, :item(0)))
      Room { filling: :entry(value), sampled: key, taken: keys }
    }
    (:map(key, value, _, _), :object(fields)) => for_entry(key, value, fields.names)
    (:bytes | :byte_borrow, :text(text)) => for_byte(try codec.from_base64(text))
    (:ascii, :text(text)) => {
      letters = Set.of(text.char_list()).map(letter => Tree.text("{letter}"))
      Room { filling: :letter, sampled: :char, taken: letters }
    }
    (:named(_), :object(fields)) => {
      contents = shapes.contents_of(layout, written, part)
      :map(key, value, _, _) = try contents.rest else return none
      for_entry(key, value, fields.names + contents.members.map(((_, member)) => member.name))
    }
    else => none
  }
}

fn for_entry(key: Written, value: Written, names: [Text]) -> Room {
  Room { filling: :entry(value), sampled: key, taken: names.map(Tree.text) }
}

fn for_byte(bytes: [u8]) -> Room {
  taken = Set.of(bytes).map(byte => json.from_int(byte))
  Room { filling: :byte, sampled: samples.byte, taken }
}

// Returns none if the part has no room, or if there's nothing to put there.
pub fn change<T: Json + Equal + Owned>(site: Site<T>) -> Change? {
  room = try room_at(site)
  part = site.part() else :null
  first = try samples.of(layout_of<T>, room.sampled).first()
  plain = try room.change<T>(part, first)
  if room.filling is :value { return plain }
  if not room.has(part, first) and probes.growth(site, plain) is not :repeats { return plain }

  // One more than the items would be enough, but some may not fit, or be equal to each other.
  for sample in samples.of(layout_of<T>, room.sampled, 2 * room.taken.size + 10) {
    if room.has(part, sample) { continue }
    varied = try room.change<T>(part, sample)
    if probes.growth(site, varied) is :adds { return varied }
  }

  // A key that's taken would replace an entry.
  if room.filling is :entry(_) { none } else { plain }
}

fn Room.has(self, part: Tree, sample: Tree) -> Bool {
  wanted = as_written(part, sample)
  @taken.any(each => match (each, wanted) {
    (:number(a), :number(b)) => numbers.are_equal(a, b)
    else => each == wanted
  })
}

fn Room.change<T: Json>(self, part: Tree, sample: Tree) -> Change? {
  match @filling {
    :value => Change.fill(sample)
    :item => Change.add_item(sample)
    :entry(value) =>
      Change.add_entry(as_written(part, sample), try samples.of(layout_of<T>, value).first())
    :byte => Change.add_byte(u8(try sample.as_int()))
    :letter => Change.add_letter(try sample.as_text())
  }
}

// An object's key is in quotes, even if it's a number.
fn as_written(part: Tree, sample: Tree) -> Tree {
  if part is :object(_) { :text(trees.key_name(sample)) } else { sample }
}
