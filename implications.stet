// Rules that follow from an output's type, which a user shouldn't have to declare.

import json { Json, Tree }
import ./allowances { Rule }
import ./patterns { Pattern }
import ./places
import ./probes

// A Set, or a Map whose keys aren't text, is written as a list. It's given any order, so that no
// suggestion names a position in it.
pub fn rules_for<T: Json + Equal + Owned>(output: T, tree: Tree) -> List<Rule> {
  places.all_in(tree)
    .filter(place => probes.ignores_order(output, tree, place))
    .map(place => Rule { source: "{place}", pattern: Pattern.only(place), leeway: :any_order })
}
