// Nudges the keys of a Map that's written as an object. They aren't parts, so nothing else would.

import format { Written }
import json { Json, Number, Tree }
import ./damages { Change }
import ./nudges
import ./probes
import ./shapes { Contents, layout_of }
import ./sites { Site }
import ./trees

pub fn changes<T: Json + Equal + Owned>(site: Site<T>) -> List<Change> {
  object = site.part() else return []
  :object(fields) = object else return []
  layout = layout_of<T>
  written = site.written()

  // A flattened Map shares its object with fields, some of which may be left out.
  contents = if written is :named(_) {
    shapes.contents_of(layout, written, object)
  } else {
    Contents { leading: [], rest: written }
  }

  key: Written = match contents.rest {
    some(:map(declared, _, _, _)) => shapes.beneath(layout, declared)
    _ if shapes.is_untyped(layout, written) => :anything
    else => return []
  }

  fields.names.filter(name => not contents.has(name)).flat_map(name => {
    near_keys(site, key, name)
      .filter(other => object.get(other) is none and not contents.has(other))
      .map(other => Change.nudge_key(name, other))
      // Any other key than a text may have several spellings.
      .filter(change => key is :text or not probes.repeats_a_key(site, change))
  })
}

// With no type to go by, a name may be a record's, unless it's found to be a time.
fn near_keys<T: Json + Equal + Owned>(site: Site<T>, key: Written, name: Str) -> List<Text> {
  var near = List<Tree>()
  if key is not :anything { near.append(nudges.near_misses(:text(name))) }
  if shapes.is_quoted_number(layout_of<T>, key) and Number.of(name) is some(number) {
    near.append(nudges.near_misses(:number(number)))
  }

  found = probes.time_in(layout_of<T>, key, name, other => probes.fits_key(site, name, other))
  if found is some(time) { near.append(time.near_misses()) }
  near.map(trees.key_name)
}
