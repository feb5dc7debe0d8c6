// Says what a part really is, where its JSON doesn't show that. A text may be a number, bytes or a
// time, a list may be a Set, and an object may be a Map. The type's layout tells some of this. For
// the rest, and inside a type that writes its JSON by hand, ./probes asks the type's reader. Asking
// is slow, so a caller that needs just one fact has a function for it.

import codec
import format { Written }
import json { Json, Number, Tree }
import ./places
import ./probes
import ./samples
import ./shapes { Contents, layout_of }
import ./sites { Site }
import ./times { Time }

// What a text really is. A plain text has none of these, and nor has any other part.
pub data Nature { number: Number? = none, bytes: List<u8>? = none, time: Time? = none }

pub fn of<T: Json + Equal + Owned>(site: Site<T>) -> Nature {
  some(:text(text)) = site.part() else return Nature {}
  number = quoted_number(site)
  Nature {
    bytes: if number is none { bytes(site) } else { none },
    time: time_in<T>(site.written(), text, other => probes.fits(site, :text(other))),
    number,
  }
}

// A key is always in quotes, so only its type can say that it's a number.
fn of_key<T: Json + Equal + Owned>(site: Site<T>, written: Written, name: Str) -> Nature {
  Nature {
    number: if shapes.is_quoted_number(layout_of<T>, written) { Number.of(name) } else { none },
    time: time_in<T>(written, name, other => probes.fits_key(site, name, other)),
  }
}

// Returns the number that a text really is, as an i128's or a QuotedInt's is.
pub fn quoted_number<T: Json + Equal + Owned>(site: Site<T>) -> Number? {
  some(:text(text)) = site.part() else return none
  number = try Number.of(text)
  written = site.written()
  if shapes.is_quoted_number(layout_of<T>, written) { return number }
  if probes.means_the_same(site, :number(number)) { return number }
  if not shapes.is_untyped(layout_of<T>, written) { return none }

  // An untagged variant needs the quotes. So with no type to go by, it's a number if another
  // spelling in quotes is read as the same.
  padded = if text.strip_prefix("-") is some(digits) { "-0{digits}" } else { "0{text}" }
  if probes.means_the_same(site, :text(padded)) { number } else { none }
}

// Returns the bytes that a text really is. They're a list, or else the reader asks for base64, as
// it does for an array of them, or inside a type that writes its JSON by hand.
pub fn bytes<T: Json + Equal + Owned>(site: Site<T>) -> List<u8>? {
  some(:text(text)) = site.part() else return none
  decoded = try codec.from_base64(text)
  if is_byte_list(site.written()) { return decoded }
  reason = try probes.complaint(site, :nudge(:text("?")))
  if reason.ends_with("base64") { decoded } else { none }
}

fn is_byte_list(written: Written) -> Bool { written is :bytes | :byte_borrow }

// Returns the date or the time that a text really is. `written` is its type, and `fits` says
// whether another text can take its place.
fn time_in<T: Json>(written: Written, text: Str, fits: fn(Str) -> Bool) -> Time? {
  if Time.by_type(layout_of<T>, written, text) is some(time) { return time }
  is_parsed = shapes.laid_out(layout_of<T>, written) is some(:text(_))
  if not is_parsed and not shapes.is_untyped(layout_of<T>, written) { return none }
  guess = try Time.by_spelling(text)

  // What only looks like a time could also be 9999-99-99.
  nines = text.char_list().map(each => if each.is_digit() { "9" } else { "{each}" }).join("")
  if fits(nines) { none } else { guess }
}

// Whether a list is really a Set, or a Map whose keys aren't text. It finds out by swapping two
// unequal items. Equal ones may be written differently, as 0 and -0 are, so it first sees whether
// one can stand in for the other.
pub fn ignores_order<T: Json + Equal + Owned>(site: Site<T>) -> Bool {
  some(:list(items)) = site.part() else return false
  for at in 0..items.size - 1 {
    if items[at] != items[at + 1] and not probes.changes_nothing(site, :copy_over_next(at)) {
      return probes.changes_nothing(site, :swap_with_next(at))
    }
  }

  false
}

// The field names of an object that are really a Map's keys. `written` is their type, which is
// `:anything` if there's none to go by, and then they may be a record's names after all. A
// flattened Map shares its object with the `reserved` names, even those that are left out.
pub data Keys { written: Written, natures: List<(Text, Nature)>, reserved: List<Text> }

pub fn keys<T: Json + Equal + Owned>(site: Site<T>) -> Keys? {
  object = try site.part()
  :object(fields) = object else return none
  layout = layout_of<T>
  written = site.written()
  contents = if written is :named(_) {
    shapes.contents_of(layout, written, object)
  } else {
    Contents { leading: [], rest: written }
  }

  key: Written = match contents.rest {
    some(:map(declared, _, _, _)) => shapes.beneath(layout, declared)
    _ if shapes.is_untyped(layout, written) => :anything
    else => return none
  }

  natures = fields.names
    .filter(name => not contents.has(name))
    .map(name => (copy name, of_key(site, key, name)))
  Keys { written: key, natures, reserved: contents.names() }
}

// How a part is filled. An entry's value is always the first sample of its type.
pub type Filling = value | item | entry(Written) | byte | letter

// What a none or a collection has room for. `sampled` is the type of the value, the item or the
// key, and `taken` has those that aren't new.
pub data Room { filling: Filling, sampled: Written, taken: List<Tree> = [] }

// Returns none unless the part is a none or a collection.
pub fn room<T: Json + Equal + Owned>(site: Site<T>) -> Room? {
  layout = layout_of<T>
  declared = site.declared()
  part = site.part() else :null
  if part is :null { return Room { filling: :value, sampled: declared } }

  written = shapes.resolved(layout, declared, part)
  if shapes.is_untyped(layout, written) {
    return match part {
      :list(items) => Room { filling: :item, sampled: :anything, taken: items }
      :object(fields) if fields.names.is_empty() => for_entry(:text, :anything, [])
      else => for_byte(try bytes(site))
    }
  }

  match (written, part) {
    (:list(item, _) | :slice(item, _) | :set(item), :list(items)) => Room {
      filling: :item,
      sampled: item,
      taken: items,
    }
    (:map(key, value, _, _), :list(pairs)) => {
      keys = pairs.filter_map(pair => copy try places.child_of(pair, :item(0)))
      Room { filling: :entry(value), sampled: key, taken: keys }
    }
    (:map(key, value, _, _), :object(fields)) => for_entry(key, value, fields.names)
    _ if is_byte_list(written) => for_byte(try bytes(site))
    (:ascii, :text(text)) => {
      letters = Set.of(text.char_list()).map(letter => Tree.text("{letter}"))
      Room { filling: :letter, sampled: :char, taken: letters }
    }
    (:named(_), :object(fields)) => {
      contents = shapes.contents_of(layout, written, part)
      :map(key, value, _, _) = try contents.rest else return none
      for_entry(key, value, fields.names + contents.members.map(((_, member)) => member.name))
    }
    else => none
  }
}

fn for_entry(key: Written, value: Written, names: [Text]) -> Room {
  Room { filling: :entry(value), sampled: key, taken: names.map(Tree.text) }
}

fn for_byte(held: [u8]) -> Room {
  taken = Set.of(held).map(byte => json.from_int(byte))
  Room { filling: :byte, sampled: samples.byte, taken }
}
