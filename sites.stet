// One part of a correct output, along with the whole output that it lies in. A part can't be
// understood or changed alone, since only the whole has a type that reads it.

import format { Written }
import json { Json, Tree }
import ./places { Place }
import ./shapes { layout_of }

// `tree` is the JSON of `output`.
pub data Site<T: Json + Equal + Owned> { output: read T, tree: read Tree, place: read Place }

// Returns none for a none that the tree leaves out.
pub fn Site.part(self) -> read Tree? { @place.find(@tree) }

// Returns the part's type, as it's declared.
pub fn Site.declared(self) -> Written { shapes.declared_at(layout_of<T>, @tree, @place) }

// Returns the type that the part is written as.
pub fn Site.written(self) -> Written { shapes.resolved_at(layout_of<T>, @tree, @place) }
