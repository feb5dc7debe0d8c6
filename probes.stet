// Finds out what an output's JSON doesn't show about its type, by changing a part and seeing what
// the type's reader makes of that.

import json { Json, Tree }
import ./damages { Change, Damage }
import ./places { Place }
import ./subjects

fn changed<T: Json + Owned>(tree: Tree, place: Place, change: Change) -> T? {
  subjects.value_of<T>(damages.apply(Damage { place, change }, tree))
}

// Whether a list is really a Set, or a Map whose keys aren't text. It finds out by swapping two
// unequal items. Equal ones may be written differently, as 0 and -0 are, so it first sees whether
// one can stand in for the other.
pub fn ignores_order<T: Json + Equal + Owned>(output: T, tree: Tree, place: Place) -> Bool {
  some(:list(items)) = place.find(tree) else return false
  for at in 0..items.size - 1 {
    if items[at] != items[at + 1] and changed<T>(tree, place, :copy_over_next(at)) != some(output) {
      return changed<T>(tree, place, :swap_with_next(at)) == some(output)
    }
  }

  false
}

// A variant's case is written as its name, which no typo turns into another. Only the reader knows
// the others, and it lists them when it's given a wrong one, as in "must be paid, open or late".
// These are only guesses, and one that isn't a case is screened out as impossible.
pub fn other_cases<T: Json + Owned>(tree: Tree, place: Place) -> List<Text> {
  some(:text(current)) = place.find(tree) else return []
  misspelled = damages.apply(Damage { place, change: :nudge(:text("{current} ")) }, tree)
  _ = json.decode<T>(misspelled.json()) catch error {
    reason = "{error.reason}"
    listed = (reason.strip_prefix("must be ") else return []).replace(" or ", ", ")
    names: List<Text> = listed.split_text(", ").map(name => copy name)
    return if names.has(current) { names.filter(name => name != current) } else { [] }
  }

  []
}
