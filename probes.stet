// Tries a change to one part, and sees what the reader of the output's type makes of it. Each try
// reads the whole output again.

import format
import json { Json, Tree }
import ./conversions
import ./damages { Change, Damage }
import ./defaults
import ./sites { Site }

// Returns the changed output, or none if its type can't hold that.
fn changed<T: Json + Equal + Owned>(site: Site<T>, change: Change) -> T? {
  conversions.value_of<T>(damages.apply(Damage { place: site.place, change }, site.tree))
}

// Returns the reason that the reader gives for refusing a change, or none if it doesn't.
pub fn complaint<T: Json + Equal + Owned>(site: Site<T>, change: Change) -> Text? {
  damaged = damages.apply(Damage { place: site.place, change }, site.tree)
  _ = json.decode<T>(try defaults.source<T>(damaged)) catch error { return "{error.reason}" }
  none
}

// Returns none if the change is impossible, or leaves the output as it was.
pub fn other_answer<T: Json + Equal + Owned>(site: Site<T>, change: Change) -> T? {
  answer = try changed(site, change)
  if answer == site.output { none } else { answer }
}

pub fn changes_nothing<T: Json + Equal + Owned>(site: Site<T>, change: Change) -> Bool {
  changed(site, change) == some(site.output)
}

// Whether this value is read as the one that's there already.
pub fn means_the_same<T: Json + Equal + Owned>(site: Site<T>, value: Tree) -> Bool {
  changes_nothing(site, :nudge(value))
}

// Whether a field is left out of the JSON when it holds one of these values, as its default may be.
pub fn omits_any<T: Json + Equal + Owned>(site: Site<T>, values: [Tree]) -> Bool {
  if site.place.steps.last() is not some(:field(_)) { return false }
  dropped = changed(site, :drop_field) else return false
  values.any(value => changed(site, :nudge(value)) == some(dropped))
    and conversions.tree_of(dropped) is some(written)
    and site.place.find(written) is none
}

// Whether the type can hold this value at the place.
pub fn fits<T: Json + Equal + Owned>(site: Site<T>, value: Tree) -> Bool {
  changed(site, :nudge(value)) is not none
}

// Whether the Map at the place can have another key in place of this one.
pub fn fits_key<T: Json + Equal + Owned>(site: Site<T>, key: Str, other: Str) -> Bool {
  changed(site, :nudge_key(key, other)) is not none
}

// Whether a change gives a Map or a Set one of its keys twice.
pub fn repeats_a_key<T: Json + Equal + Owned>(site: Site<T>, change: Change) -> Bool {
  complaint(site, change) == format.ReadError.duplicate.describe()
}

pub type Growth = adds | repeats | fails_to_fit

// Whether a change that adds to a collection gives it something that it didn't have. A sample's
// JSON doesn't show that, since it may leave out defaults, or be written otherwise once it's been
// read.
pub fn growth<T: Json + Equal + Owned>(site: Site<T>, change: Change) -> Growth {
  answer = changed(site, change)
    else return if repeats_a_key(site, change) { :repeats } else { :fails_to_fit }

  if answer == site.output { return :repeats }
  some(:list(before)) = site.part() else return :adds
  grown = conversions.tree_of(answer) else return :fails_to_fit
  some(:list(after)) = site.place.find(grown) else return :adds
  known = Set.of(before.map(item => item.json()))
  if after.all(item => known.has(item.json())) { :repeats } else { :adds }
}

// Where a layout doesn't show a variant, only the reader knows its other cases, and it lists them
// when it's given a wrong one. These are only guesses, since a message of the user's own may look
// like that list.
pub fn listed_cases<T: Json + Equal + Owned>(site: Site<T>) -> List<Text> {
  current: Text = match site.part() {
    some(:text(name)) => name
    some(:object(fields)) if fields.names is [name] => name
    else => return []
  }

  reason = complaint(site, :nudge(:text("{current} "))) else return []
  names = names_in(reason.strip_prefix("must be ") else return [])
  is_cut_short = reason.ends_with(" others")
  if names.has(current) or is_cut_short { names.filter(name => name != current) } else { [] }
}

// Reads a list such as `paid, "due soon" or late`.
fn names_in(list: Str) -> List<Text> {
  var names = List<Text>()
  for at, stretch in list.split('"').list() {
    if at % 2 == 1 {
      names.push(stretch)
      continue
    }

    plain = stretch.replace(" or ", ", ")
    for name in plain.split_text(", ") {
      if not name.is_empty() { names.push(name) }
    }
  }

  names
}
