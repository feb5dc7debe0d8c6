// The ways that a part may differ which can't be told from its JSON alone. The package's own are
// cases and not functions, so that a suggestion can say what each accepts.

part proofs/judges

import codec
import json { Number, Tree }
import ./allowances { Rule }
import ./numbers { Band, Exact }

pub type Judge =
  // The user's function, from a `:when`.
  | declared(fn(Tree, Tree) -> Bool)
  // One of those, and then each that's `==` to it. See `Judge.pooled`.
  | pool(List<Judge>)
  // An integer in quotes may be any that's in the band.
  | quoted(Band)
  | bytes(ByteLeeway)
  // A field may be missing, since that stands for a default that's acceptable.
  | left_out

// `reach` is how far the tolerance lets a byte move.
pub type ByteLeeway { any_order: Bool, tolerance: Exact?, reach: u8 }

pub fn ByteLeeway.new(any_order: Bool, tolerance: Exact?) -> ByteLeeway {
  ByteLeeway { any_order, tolerance, reach: reach_of(tolerance else numbers.zero()) }
}

// No two bytes are over 255 apart.
fn reach_of(tolerance: Exact) -> u8 { u8(min(tolerance.floor() else 255, 255)) }

// What `accepts` means.
pub spec fn Judge.admits(self, correct: Tree, other: Tree) -> Bool {
  opaque

  match self {
    :declared(_) => @verdict(correct, other) == true
    :pool(equals) => any each in equals { each.verdict(correct, other) == true }
    :quoted(band) => unquoted(other) is some(number) and band.has(number)
    :bytes(leeway) => decoded(correct) is some(wanted)
      and decoded(other) is some(given)
      and can_pair(wanted, given, leeway.any_order, leeway.reach)
    :left_out => other is :null
  }
}

// To a proof, this is none if the user's function doesn't return.
fn Judge.verdict(self, correct: Tree, other: Tree) -> Bool? {
  :declared(is_acceptable) = self else return none
  is_acceptable(correct, other)
}

// `other` is null if it's missing.
pub fn Judge.accepts(self, correct: Tree, other: Tree) -> Bool {
  claim result == @admits(correct, other)

  match self {
    :declared(is_acceptable) => is_acceptable(correct, other)
    :pool(equals) => equals.any(each => each.verdict(correct, other) == true)
    :quoted(band) => unquoted(other) is some(number) and band.has(number)
    :bytes(leeway) => accepts_bytes(leeway.any_order, leeway.reach, correct, other)
    :left_out => other is :null
  }
}

// Functions that are `==` may not act alike, since one may be bound to 0.0 and another to -0.0. So
// to stand for other parts than its own, a judge has to ask each that's equal to its function.
pub fn Judge.pooled(self, rules: [Rule]) -> Judge {
  claim result.knows(rules)
  claim every correct: Tree {
    if @admits(correct, :null) { result.admits(correct, :null) }
  }

  known: List<Judge> = match self {
    :declared(_) => [self]
    :pool(equals) => equals
    :quoted(_) | :bytes(_) | :left_out => return self
  }

  var equals = copy known
  for rule in rules {
    if rule.leeway is :when(judge) and is_pool_for(equals, judge) { equals.push(judge) }
  }

  :pool(equals)
}

fn is_pool_for(equals: [Judge], judge: Judge) -> Bool {
  judge is :declared(_) and equals.first() is some(first) and first == judge
}

pub spec fn Judge.knows(self, rules: [Rule]) -> Bool {
  every rule in rules {
    if rule.leeway is :when(judge) { not @is_mistaken_for(judge) }
  }
}

// Whether this is a pool that lacks the other judge, though that's `==` to its own.
pub spec fn Judge.is_mistaken_for(self, other: Judge) -> Bool {
  self is :pool(equals)
    and other is :declared(_)
    and equals.first() is some(first)
    and first == other
    and not any each in equals { identical(each, other) }
}

// Whether this accepts for `correct` all that `other` does for `its_correct`. A user's function
// can't be looked into, so it's only known to be included by a pool of its equals.
pub fn Judge.includes(self, correct: Tree, other: Judge, its_correct: Tree) -> Bool {
  claim if result and not @is_mistaken_for(other) {
    every part: Tree {
      if other.admits(its_correct, part) { @admits(correct, part) }
    }
  }

  match (self, other) {
    (:quoted(wide), :quoted(narrow)) => wide.includes(narrow)
    (:bytes(wide), :bytes(narrow)) => wide.includes(correct, narrow, its_correct)
    (:pool(equals), _) => is_pool_for(equals, other) and correct == its_correct
    (:left_out, :left_out) => correct == its_correct
    else => false
  }
}

fn ByteLeeway.includes(self, correct: Tree, other: ByteLeeway, its_correct: Tree) -> Bool {
  claim if result {
    every part: Tree {
      if Judge.bytes(other).admits(its_correct, part) { Judge.bytes(self).admits(correct, part) }
    }
  }

  (wide, narrow) = (@tolerance else numbers.zero(), other.tolerance else numbers.zero())
  if not narrow.is_at_most(wide) or (other.any_order and not @any_order) { return false }

  // The two correct values may be as far apart as the wide tolerance has to spare.
  spare = reach_of(wide.plus(narrow.times(-1)))
  if min(Int(spare) + other.reach, 255) > @reach { panic("rounding down keeps a sum in its bound") }
  if not accepts_bytes(@any_order, spare, correct, its_correct) { return false }

  prove every part: Tree {
    if Judge.bytes(other).admits(its_correct, part) { Judge.bytes(self).admits(correct, part) }
  } by {
    if decoded(correct) is some(a)
        and decoded(its_correct) is some(b)
        and decoded(part) is some(c) {
      reaches_add_up(a, b, c, self, spare, other)
    }
  }

  true
}

// They all have one reach, so if any pairing will do, the sorted one will.
spec fn can_pair(wanted: List<u8>, given: List<u8>, any_order: Bool, reach: Int) -> Bool {
  if max(wanted.size, given.size) > Size.max_items() { return false }  // No real list is.
  if any_order {
    are_near(wanted.sorted(), given.sorted(), reach)
  } else {
    are_near(wanted, given, reach)
  }
}

spec fn are_near(wanted: [u8], given: [u8], reach: Int) -> Bool {
  wanted.size == given.size
    and every at in 0..given.size { (Int(given[at]) - wanted[at]).abs() <= reach }
}

fn accepts_bytes(any_order: Bool, reach: u8, correct: Tree, other: Tree) -> Bool {
  claim result
    == (decoded(correct) is some(a)
      and decoded(other) is some(b)
      and can_pair(a, b, any_order, reach))

  var wanted = decoded(correct) else return false
  var given = decoded(other) else return false
  if any_order {
    wanted = wanted.sorted()
    given = given.sorted()
  }

  if wanted.size != given.size { return false }
  for at, byte in given {
    if (Int(byte) - wanted[at]).abs() > reach { return false }
  }

  true
}

fn unquoted(part: Tree) -> Number? { Number.of(try part.as_text()) }

fn decoded(part: Tree) -> List<u8>? { codec.from_base64(try part.as_text()) }

// `usual` describes what the part may be without this judge. For a number in quotes or for bytes,
// that's only the correct value, which the description already covers.
pub fn Judge.describe(self, correct: Tree, usual: Str) -> Text {
  match self {
    :declared(is_acceptable) => "({usual}, or what {is_acceptable} accepts for it)"
    :pool(equals) => equals[0].describe(correct, usual)
    :quoted(band) => band.tolerance.around(band.center)
    :bytes(ByteLeeway { any_order, tolerance, .. }) => {
      bytes = (decoded(correct) else panic("they're bytes")).map(byte => {
        tolerance?.around(Number.from_int(byte)) else "{byte}"
      })

      "[{bytes.join(", ")}]{if any_order { " in any order" } else { "" }}"
    }
    :left_out => "({usual}, or absent)"
  }
}
