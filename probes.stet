// Finds out what an output's JSON doesn't show about its type, by changing a part and seeing what
// the type's reader makes of that.

import codec
import json { Json, Number, Tree }
import ./damages { Change, Damage }
import ./places { Place }
import ./subjects

fn changed<T: Json + Owned>(tree: Tree, place: Place, change: Change) -> T? {
  subjects.value_of<T>(damages.apply(Damage { place, change }, tree))
}

// Returns the reason that the reader gives for refusing a change, or none if it doesn't.
fn complaint<T: Json + Owned>(tree: Tree, place: Place, change: Change) -> Text? {
  damaged = damages.apply(Damage { place, change }, tree)
  _ = json.decode<T>(damaged.json()) catch error { return "{error.reason}" }
  none
}

// Whether a list is really a Set, or a Map whose keys aren't text. It finds out by swapping two
// unequal items. Equal ones may be written differently, as 0 and -0 are, so it first sees whether
// one can stand in for the other.
pub fn ignores_order<T: Json + Equal + Owned>(output: T, tree: Tree, place: Place) -> Bool {
  some(:list(items)) = place.find(tree) else return false
  for at in 0..items.size - 1 {
    if items[at] != items[at + 1] and changed<T>(tree, place, :copy_over_next(at)) != some(output) {
      return changed<T>(tree, place, :swap_with_next(at)) == some(output)
    }
  }

  false
}

// Returns the number that a text really is. An i128 or a QuotedInt is also read without its quotes.
pub fn quoted_number<T: Json + Equal + Owned>(output: T, tree: Tree, place: Place) -> Number? {
  some(:text(text)) = place.find(tree) else return none
  number = try Number.of(text)
  if changed<T>(tree, place, :nudge(:number(number))) == some(output) { number } else { none }
}

// Returns the list of bytes that a text really is.
pub fn bytes<T: Json + Owned>(tree: Tree, place: Place) -> List<u8>? {
  some(:text(text)) = place.find(tree) else return none
  decoded = try codec.from_base64(text)
  reason = try complaint<T>(tree, place, :nudge(:text("?")))
  if reason.ends_with("base64") { decoded } else { none }
}

// Whether a field is left out of the JSON when it holds one of these values, as its default may be.
pub fn omits_any<T: Json + Equal + Owned>(tree: Tree, place: Place, values: [Tree]) -> Bool {
  if place.steps.last() is not some(:field(_)) { return false }
  dropped = changed<T>(tree, place, :drop_field) else return false
  values.any(value => changed<T>(tree, place, :nudge(value)) == some(dropped))
    and subjects.tree_of(dropped) is some(written)
    and place.find(written) is none
}

// Whether any of these numbers is read as the one that's there already.
pub fn rounds_away_any<T: Json + Equal + Owned>(
  output: T,
  tree: Tree,
  place: Place,
  values: [Tree],
) -> Bool {
  values.any(value => changed<T>(tree, place, :nudge(value)) == some(output))
}

// A variant's case is written as its name, which no typo turns into another. Only the reader knows
// the others, and it lists them when it's given a wrong one, as in "must be paid, open or late".
// These are only guesses, and one that isn't a case is screened out as impossible.
pub fn other_cases<T: Json + Owned>(tree: Tree, place: Place) -> List<Text> {
  some(:text(current)) = place.find(tree) else return []
  reason = complaint<T>(tree, place, :nudge(:text("{current} "))) else return []
  listed = (reason.strip_prefix("must be ") else return []).replace(" or ", ", ")
  names: List<Text> = listed.split_text(", ").map(name => copy name)
  if names.has(current) { names.filter(name => name != current) } else { [] }
}
