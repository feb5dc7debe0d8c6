// The ways that a part may differ which can't be told from its JSON alone. The package's own are
// cases and not functions, so that a suggestion can say what each accepts.

import codec
import json { Number, Tree }
import ./numbers { Band, Exact }

pub type Judge =
  // The user's function, from a `:when`.
  | declared(fn(Tree, Tree) -> Bool)
  // An integer in quotes may be off by this much.
  | quoted(Exact)
  | bytes(any_order: Bool, tolerance: Exact?)
  // A field may be missing, since that stands for a default that's acceptable.
  | left_out

// `other` is null if it's missing.
pub fn Judge.accepts(self, correct: Tree, other: Tree) -> Bool {
  match self {
    :declared(is_acceptable) => is_acceptable(correct, other)
    :quoted(tolerance) => accepts_quoted(tolerance, correct, other)
    :bytes(any_order, tolerance) => accepts_bytes(any_order, tolerance, correct, other)
    :left_out => other is :null
  }
}

// Whether this accepts for `correct` all that `other` does for `its_correct`. A user's function
// can't be looked into, so it's only known to include itself.
pub fn Judge.includes(self, correct: Tree, other: Judge, its_correct: Tree) -> Bool {
  match (self, other) {
    (:quoted(wide), :quoted(narrow)) =>
      slack(wide, narrow) is some(spare) and accepts_quoted(spare, correct, its_correct)
    (:bytes(any_order, wide), :bytes(is_unordered, narrow)) => (any_order or not is_unordered)
      and slack(wide else numbers.zero(), narrow else numbers.zero()) is some(spare)
      and accepts_bytes(any_order, spare, correct, its_correct)
    else => self == other and correct == its_correct
  }
}

// Returns how far apart two numbers may be, if the narrow tolerance around one is to lie inside the
// wide one around the other.
fn slack(wide: Exact, narrow: Exact) -> Exact? {
  if narrow.is_at_most(wide) { wide.plus(narrow.times(-1)) } else { none }
}

fn accepts_quoted(tolerance: Exact, correct: Tree, other: Tree) -> Bool {
  (some(center), some(number)) = (unquoted(correct), unquoted(other)) else return false
  is_within(tolerance, center, number)
}

fn accepts_bytes(any_order: Bool, tolerance: Exact?, correct: Tree, other: Tree) -> Bool {
  var wanted = decoded(correct) else return false
  var given = decoded(other) else return false
  if wanted.size != given.size { return false }

  // They all have one tolerance, so if any pairing will do, the sorted one will.
  if any_order {
    wanted.sort()
    given.sort()
  }

  for at, byte in given {
    if byte == wanted[at] { continue }
    amount = tolerance else return false
    if not is_within(amount, Number.from_int(wanted[at]), Number.from_int(byte)) { return false }
  }

  true
}

fn unquoted(part: Tree) -> Number? { Number.of(try part.as_text()) }

fn decoded(part: Tree) -> List<u8>? { codec.from_base64(try part.as_text()) }

fn is_within(tolerance: Exact, center: Number, number: Number) -> Bool {
  Band.around(center, tolerance) is some(band) and band.has(number)
}

// `usual` describes what the part may be without this judge. For a number in quotes or for bytes,
// that's only the correct value, which the description already covers.
pub fn Judge.describe(self, correct: Tree, usual: Str) -> Text {
  match self {
    :declared(is_acceptable) => "({usual}, or what {is_acceptable} accepts for it)"
    :quoted(tolerance) => tolerance.around(unquoted(correct) else panic("it's a number in quotes"))
    :bytes(any_order, tolerance) => {
      bytes = (decoded(correct) else panic("they're bytes")).map(byte => {
        tolerance?.around(Number.from_int(byte)) else "{byte}"
      })

      "[{bytes.join(", ")}]{if any_order { " in any order" } else { "" }}"
    }
    :left_out => "({usual}, or absent)"
  }
}
