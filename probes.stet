// Finds out what an output's JSON doesn't show about its type, by changing a part and seeing what
// the type's reader makes of that.

import codec
import format { Layout, Written }
import json { Json, Number, Tree }
import ./conversions
import ./damages { Change, Damage }
import ./defaults
import ./shapes { layout_of }
import ./sites { Site }
import ./times { Time }

fn changed<T: Json + Equal + Owned>(site: Site<T>, change: Change) -> T? {
  conversions.value_of<T>(damages.apply(Damage { place: site.place, change }, site.tree))
}

// Returns the reason that the reader gives for refusing a change, or none if it doesn't.
fn complaint<T: Json + Equal + Owned>(site: Site<T>, change: Change) -> Text? {
  damaged = damages.apply(Damage { place: site.place, change }, site.tree)
  _ = json.decode<T>(try defaults.source<T>(damaged)) catch error { return "{error.reason}" }
  none
}

// Whether a list is really a Set, or a Map whose keys aren't text. It finds out by swapping two
// unequal items. Equal ones may be written differently, as 0 and -0 are, so it first sees whether
// one can stand in for the other.
pub fn ignores_order<T: Json + Equal + Owned>(site: Site<T>) -> Bool {
  some(:list(items)) = site.part() else return false
  for at in 0..items.size - 1 {
    if items[at] != items[at + 1] and changed(site, :copy_over_next(at)) != some(site.output) {
      return changed(site, :swap_with_next(at)) == some(site.output)
    }
  }

  false
}

// Returns the number that a text really is, as an i128's or a QuotedInt's is.
pub fn quoted_number<T: Json + Equal + Owned>(site: Site<T>) -> Number? {
  some(:text(text)) = site.part() else return none
  number = try Number.of(text)
  written = site.written()

  // With no type to go by, it's a number if another spelling is read as the same. An untagged
  // variant needs the quotes.
  padded = if text.strip_prefix("-") is some(digits) { "-0{digits}" } else { "0{text}" }
  is_number = shapes.is_quoted_number(layout_of<T>, written)
    or means_the_same(site, :number(number))
    or (shapes.is_untyped(layout_of<T>, written) and means_the_same(site, :text(padded)))
  if is_number { number } else { none }
}

// Whether this value is read as the one that's there already.
pub fn means_the_same<T: Json + Equal + Owned>(site: Site<T>, value: Tree) -> Bool {
  changed(site, :nudge(value)) == some(site.output)
}

// Returns the list of bytes that a text really is.
pub fn bytes<T: Json + Equal + Owned>(site: Site<T>) -> List<u8>? {
  some(:text(text)) = site.part() else return none
  decoded = try codec.from_base64(text)
  reason = try complaint(site, :nudge(:text("?")))
  if reason.ends_with("base64") { decoded } else { none }
}

// Returns the date or the time that a text really is.
pub fn time<T: Json + Equal + Owned>(site: Site<T>) -> Time? {
  some(:text(text)) = site.part() else return none
  time_in(layout_of<T>, site.written(), text, other => fits(site, :text(other)))
}

// `written` is the text's type, and `fits` says whether another text can take its place.
pub fn time_in(layout: Layout, written: Written, text: Str, fits: fn(Str) -> Bool) -> Time? {
  if Time.by_type(layout, written, text) is some(time) { return time }
  is_parsed = shapes.laid_out(layout, written) is some(:text(_))
  if not is_parsed and not shapes.is_untyped(layout, written) { return none }
  guess = try Time.by_spelling(text)

  // What only looks like a time could also be 9999-99-99.
  nines = text.char_list().map(each => if each.is_digit() { "9" } else { "{each}" }).join("")
  if fits(nines) { none } else { guess }
}

// Whether a field is left out of the JSON when it holds one of these values, as its default may be.
pub fn omits_any<T: Json + Equal + Owned>(site: Site<T>, values: [Tree]) -> Bool {
  if site.place.steps.last() is not some(:field(_)) { return false }
  dropped = changed(site, :drop_field) else return false
  values.any(value => changed(site, :nudge(value)) == some(dropped))
    and conversions.tree_of(dropped) is some(written)
    and site.place.find(written) is none
}

// Whether the type can hold this value at the place.
pub fn fits<T: Json + Equal + Owned>(site: Site<T>, value: Tree) -> Bool {
  changed(site, :nudge(value)) is not none
}

// Whether the Map at the place can have another key in place of this one.
pub fn fits_key<T: Json + Equal + Owned>(site: Site<T>, key: Str, other: Str) -> Bool {
  changed(site, :nudge_key(key, other)) is not none
}

// Whether a change gives a Map or a Set one of its keys twice.
pub fn repeats_a_key<T: Json + Equal + Owned>(site: Site<T>, change: Change) -> Bool {
  complaint(site, change) == format.ReadError.duplicate.describe()
}

pub type Growth = adds | repeats | fails_to_fit

// Whether a change that adds to a collection gives it something that it didn't have. A sample's
// JSON doesn't show that, since it may leave out defaults, or be written otherwise once it's been
// read.
pub fn growth<T: Json + Equal + Owned>(site: Site<T>, change: Change) -> Growth {
  answer = changed(site, change)
    else return if repeats_a_key(site, change) { :repeats } else { :fails_to_fit }

  if answer == site.output { return :repeats }
  some(:list(before)) = site.part() else return :adds
  grown = conversions.tree_of(answer) else return :fails_to_fit
  some(:list(after)) = site.place.find(grown) else return :adds
  known = Set.of(before.map(item => item.json()))
  if after.all(item => known.has(item.json())) { :repeats } else { :adds }
}

// Where a layout doesn't show a variant, only the reader knows its other cases, and it lists them
// when it's given a wrong one. These are only guesses, since a message of the user's own may look
// like that list.
pub fn other_cases<T: Json + Equal + Owned>(site: Site<T>) -> List<Text> {
  current: Text = match site.part() {
    some(:text(name)) => name
    some(:object(fields)) if fields.names is [name] => name
    else => return []
  }

  reason = complaint(site, :nudge(:text("{current} "))) else return []
  names = names_in(reason.strip_prefix("must be ") else return [])
  is_cut_short = reason.ends_with(" others")
  if names.has(current) or is_cut_short { names.filter(name => name != current) } else { [] }
}

// Reads a list such as `paid, "due soon" or late`.
fn names_in(list: Str) -> List<Text> {
  var names = List<Text>()
  for at, stretch in list.split('"').list() {
    if at % 2 == 1 {
      names.push(stretch)
      continue
    }

    plain = stretch.replace(" or ", ", ")
    for name in plain.split_text(", ") {
      if not name.is_empty() { names.push(name) }
    }
  }

  names
}
