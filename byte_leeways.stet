// What a tolerance or a freedom of order allows of a list of bytes, which JSON writes as one text.

part proofs/byte_leeways

import codec
import json { Number, Tree }
import ./numbers { Exact }

// `reach` is how far the tolerance lets a byte move.
pub type ByteLeeway { any_order: Bool, tolerance: Exact?, reach: u8 }

pub fn ByteLeeway.new(any_order: Bool, tolerance: Exact?) -> ByteLeeway {
  ByteLeeway { any_order, tolerance, reach: reach_of(tolerance else numbers.zero()) }
}

// No two bytes are over 255 apart.
fn reach_of(tolerance: Exact) -> u8 { u8(min(tolerance.floor() else 255, 255)) }

// What `accepts` means.
pub spec fn ByteLeeway.admits(self, correct: Tree, other: Tree) -> Bool {
  decoded(correct) is some(wanted)
    and decoded(other) is some(given)
    and can_match(wanted, given, @any_order, @reach)
}

// They all have one reach, so if any pairing will do, the sorted one will.
spec fn can_match(wanted: List<u8>, given: List<u8>, any_order: Bool, reach: Int) -> Bool {
  if max(wanted.size, given.size) > Size.max_items() { return false }  // No real list is.
  if any_order {
    are_near(wanted.sorted(), given.sorted(), reach)
  } else {
    are_near(wanted, given, reach)
  }
}

spec fn are_near(wanted: [u8], given: [u8], reach: Int) -> Bool {
  wanted.size == given.size
    and every at in 0..given.size { (Int(given[at]) - wanted[at]).abs() <= reach }
}

pub fn ByteLeeway.accepts(self, correct: Tree, other: Tree) -> Bool {
  claim result == @admits(correct, other)

  are_within(@any_order, @reach, correct, other)
}

fn are_within(any_order: Bool, reach: u8, correct: Tree, other: Tree) -> Bool {
  claim result
    == (decoded(correct) is some(a)
      and decoded(other) is some(b)
      and can_match(a, b, any_order, reach))

  var wanted = decoded(correct) else return false
  var given = decoded(other) else return false
  if any_order {
    wanted = wanted.sorted()
    given = given.sorted()
  }

  if wanted.size != given.size { return false }
  for at, byte in given {
    if (Int(byte) - wanted[at]).abs() > reach { return false }
  }

  true
}

fn decoded(part: Tree) -> List<u8>? { codec.from_base64(try part.as_text()) }

// Whether this accepts for `correct` all that `other` does for `its_correct`.
pub fn ByteLeeway.includes(self, correct: Tree, other: ByteLeeway, its_correct: Tree) -> Bool {
  claim if result {
    every part: Tree {
      if other.admits(its_correct, part) { @admits(correct, part) }
    }
  }

  (wide, narrow) = (@tolerance else numbers.zero(), other.tolerance else numbers.zero())
  if not narrow.is_at_most(wide) or (other.any_order and not @any_order) { return false }

  // The two correct values may be as far apart as the wide tolerance has to spare.
  spare = reach_of(wide.plus(narrow.times(-1)))
  if min(Int(spare) + other.reach, 255) > @reach { panic("rounding down keeps a sum in its bound") }
  if not are_within(@any_order, spare, correct, its_correct) { return false }

  prove every part: Tree {
    if other.admits(its_correct, part) { @admits(correct, part) }
  } by {
    if decoded(correct) is some(a)
        and decoded(its_correct) is some(b)
        and decoded(part) is some(c) {
      reaches_add_up(a, b, c, self, spare, other)
    }
  }

  true
}

pub fn ByteLeeway.describe(self, correct: Tree) -> Text {
  bytes = (decoded(correct) else panic("they're bytes")).map(byte => {
    @tolerance?.around(Number.from_int(byte)) else "{byte}"
  })

  "[{bytes.join(", ")}]{if @any_order { " in any order" } else { "" }}"
}
