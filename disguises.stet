// Proposes the damage that a part's JSON gives no hint of, because its type disguises it.

import codec
import json { Json, Number, Tree }
import ./damages { Change }
import ./natures { Nature }
import ./nudges
import ./numbers { Exact }
import ./probes
import ./sites { Site }

pub fn changes<T: Json + Equal + Owned>(
  site: Site<T>,
  nature: Nature,
  tolerance: Exact?,
) -> List<Change> {
  var all = List<Change>()
  if nature.time is some(time) { all.append(time.near_misses().map(Change.nudge)) }
  if nature.number is some(number) { all.append(quoted_changes(site, number, tolerance)) }
  if nature.bytes is some(bytes) {
    all.append(damaged_bytes(bytes).map(each => Change.nudge(:text(codec.base64(each)))))
  }

  all + coarse_nudges(site)
}

// Returns the blank and the nudges that the number would get without its quotes.
fn quoted_changes<T: Json + Equal + Owned>(
  site: Site<T>,
  number: Number,
  tolerance: Exact?,
) -> List<Change> {
  // In an untagged variant, a number without its quotes would be another case.
  needs_quotes = not probes.means_the_same(site, :number(number))
  values = ([json.from_int(0)] + nudges.near_misses(:number(number), tolerance)).map(
    value => if needs_quotes { Tree.text(value.json()) } else { copy value }
  )

  [Change.blank(values[0])] + values[1..].map(Change.nudge)
}

// Bytes are one part, however many there are, so each kind of damage is tried in just a few places.
fn damaged_bytes(bytes: [u8]) -> List<List<u8>> {
  if bytes.is_empty() { return [] }
  last = bytes.size - 1
  var all: List<List<u8>> = [bytes[1..], bytes[..last], bytes[..1] + bytes, bytes + bytes[last..]]
  if bytes.find_where(byte => byte != bytes[0]) is some(at) {
    var swapped = copy bytes
    swapped.swap(at - 1, at)
    all.push(swapped)
  }

  for step in [1, -1] {
    if u8.of(Int(bytes[last]) + step) is some(nudged) { all.push(bytes[..last] + [nudged]) }
  }

  all
}

// A large float is written with more digits than it holds, so a small step may be rounded away.
fn coarse_nudges<T: Json + Equal + Owned>(site: Site<T>) -> List<Change> {
  some(:number(number)) = site.part() else return []
  near = nudges.neighbors(number) else return []
  if not near.fine.any(value => probes.means_the_same(site, value)) { return [] }
  near.coarse.map(Change.nudge)
}
