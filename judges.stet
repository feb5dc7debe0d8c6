// The ways that a part may differ which can't be told from its JSON alone. The package's own are
// cases and not functions, so that a suggestion can say what each accepts.

import json { Number, Tree }
import ./byte_leeways { ByteLeeway }
import ./numbers { Band }
import ./pools

pub type Judge =
  // The user's function, from a `:when`.
  | declared(fn(Tree, Tree) -> Bool)
  // One of those, and then each that's `==` to it. See ./pools.
  | pool(List<Judge>)
  // An integer in quotes may be any that's in the band.
  | quoted(Band)
  // Bytes may each be near the correct one, or come in any order.
  | bytes(ByteLeeway)
  // A field may be missing, since that stands for a default that's acceptable.
  | left_out

// What `accepts` means.
pub spec fn Judge.admits(self, correct: Tree, other: Tree) -> Bool {
  opaque

  match self {
    :declared(_) => @verdict(correct, other) == true
    :pool(equals) => any each in equals { each.verdict(correct, other) == true }
    :quoted(band) => unquoted(other) is some(number) and band.has(number)
    :bytes(leeway) => leeway.admits(correct, other)
    :left_out => other is :null
  }
}

// To a proof, this is none if the user's function doesn't return.
fn Judge.verdict(self, correct: Tree, other: Tree) -> Bool? {
  :declared(is_acceptable) = self else return none
  is_acceptable(correct, other)
}

// `other` is null if it's missing.
pub fn Judge.accepts(self, correct: Tree, other: Tree) -> Bool {
  claim result == @admits(correct, other)

  match self {
    :declared(is_acceptable) => is_acceptable(correct, other)
    :pool(equals) => equals.any(each => each.verdict(correct, other) == true)
    :quoted(band) => unquoted(other) is some(number) and band.has(number)
    :bytes(leeway) => leeway.accepts(correct, other)
    :left_out => other is :null
  }
}

// Whether this accepts for `correct` all that `other` does for `its_correct`. A user's function
// can't be looked into, so it's only known to be included by a pool of its equals.
pub fn Judge.includes(self, correct: Tree, other: Judge, its_correct: Tree) -> Bool {
  claim if result and not pools.judge_has_gap(self, other) {
    every part: Tree {
      if other.admits(its_correct, part) { @admits(correct, part) }
    }
  }

  match (self, other) {
    (:quoted(wide), :quoted(narrow)) => wide.includes(narrow)
    (:bytes(wide), :bytes(narrow)) => wide.includes(correct, narrow, its_correct)
    (:pool(equals), _) => pools.belongs_in(other, equals) and correct == its_correct
    (:left_out, :left_out) => correct == its_correct
    else => false
  }
}

fn unquoted(part: Tree) -> Number? { Number.of(try part.as_text()) }

// `usual` describes what the part may be without this judge. For a number in quotes or for bytes,
// that's only the correct value, which the description already covers.
pub fn Judge.describe(self, correct: Tree, usual: Str) -> Text {
  match self {
    :declared(is_acceptable) => "({usual}, or what {is_acceptable} accepts for it)"
    :pool(equals) => equals[0].describe(correct, usual)
    :quoted(band) => band.tolerance.around(band.center)
    :bytes(leeway) => leeway.describe(correct)
    :left_out => "({usual}, or absent)"
  }
}
