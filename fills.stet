// Proposes the damage that adds something, by giving a none a value.

import json { Json, Tree }
import ./damages { Change }
import ./places { Place }
import ./samples
import ./shapes { layout_of }

// Returns none if the part has no room, or if there's nothing to put there.
pub fn change<T: Json + Equal + Owned>(tree: Tree, place: Place) -> Change? {
  if (place.find(tree) else :null) is not :null { return none }
  written = shapes.declared_at(layout_of<T>, tree, place)
  Change.fill(try samples.of(layout_of<T>, written).first())
}
