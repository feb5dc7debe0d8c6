// Nudges the keys of a Map that's written as an object. They aren't parts, so nothing else would.

import json { Json, Tree }
import ./damages { Change }
import ./natures { Keys, Nature }
import ./nudges
import ./probes
import ./sites { Site }
import ./trees

pub fn changes<T: Json + Equal + Owned>(site: Site<T>) -> List<Change> {
  object = site.part() else return []
  keys = natures.keys(site) else return []
  keys.natures.flat_map(((name, nature)) => {
    near_names(keys, name, nature)
      .filter(other => object.get(other) is none and not keys.reserved.has(other))
      .map(other => Change.nudge_key(name, other))
      // Any other key than a text may have several spellings.
      .filter(change => keys.written is :text or not probes.repeats_a_key(site, change))
  })
}

// With no type to go by, a name may be a record's, so it's only nudged if it's a time.
fn near_names(keys: Keys, name: Str, nature: Nature) -> List<Text> {
  var near = List<Tree>()
  if keys.written is not :anything { near.append(nudges.near_misses(:text(name))) }
  if nature.number is some(number) { near.append(nudges.near_misses(:number(number))) }
  if nature.time is some(time) { near.append(time.near_misses()) }
  near.map(trees.key_name)
}
