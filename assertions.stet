// Small assertions about one part of an output. Each is a piece of what's expected of the whole, so
// it passes on every acceptable answer.

import json { Tree }
import ./expectations { Expected, Members }
import ./pairing
import ./places { Place }

pub type Condition = matches(Expected) | has_size(Size) | has_at_least(Size, Expected) | is_object

pub data Assertion { place: Place, condition: Condition }

pub fn Assertion.holds(self, whole: Tree) -> Bool {
  part = @place.find(whole)
  match @condition {
    :matches(expected) => expected.accepts(part)
    :has_size(size) => part is some(:list(items)) and items.size == size
    :has_at_least(count, expected) =>
      part is some(:list(items)) and items.count(item => expected.accepts(item)) >= count
    :is_object => part is some(:object(_))
  }
}

// Returns a small assertion that rejects `answer`.
pub fn against(expected: Expected, answer: Tree) -> Assertion {
  require not expected.accepts(answer)

  narrow(expected, answer, Place {})
}

fn narrow(expected: Expected, part: read Tree?, place: Place) -> Assertion {
  match expected {
    :list(wanted) | :unordered(wanted) => {
      some(:list(items)) = part else return Assertion { place, condition: :has_size(wanted.size) }
      if items.size != wanted.size {
        return Assertion { place, condition: :has_size(wanted.size) }
      }

      if expected is :unordered(_) {
        return Assertion { place, condition: shortage(wanted, items) }
      }

      at = expectations.find_mismatch(wanted, items) else panic("some item is wrong")
      narrow(wanted[at], items[at], place.child(:item(at)))
    }
    :object(members) => narrow_object(members, part else :null, place)
    :anything | :absent | :exactly(_) | :near(_) | :judged(_) => Assertion {
      place,
      condition: :matches(expected),
    }
  }
}

// If the whole object is gone, this still asserts one of its fields. That field often needs the
// same assertion, which then serves for both.
fn narrow_object(members: Members, object: Tree, place: Place) -> Assertion {
  name = members.first_wrong(object) else return Assertion { place, condition: :is_object }
  narrow(members.named.get(name) else members.others, object.get(name), place.child(:field(name)))
}

// Names the item that an unordered list lacks. If tolerances overlap, it may not lack any one.
fn shortage(wanted: [Expected], items: [Tree]) -> Condition {
  lacking = wanted[pairing.find_unpaired(wanted, items) else panic("some item is left over")]
  count = wanted.count(each => each == lacking)
  if items.count(item => lacking.accepts(item)) < count { return :has_at_least(count, lacking) }
  :matches(:unordered(wanted))
}

Assertion is Shown {
  fn text(self) -> Text {
    match @condition {
      :matches(:absent) => "{@place} is absent"
      :matches(:exactly(value)) => "{@place} == {value.json()}"
      :matches(expected) => "{@place} is {describe(expected)}"
      :has_size(size) => "{@place} has {size.with_noun("item", "items")}"
      :has_at_least(1, expected) => "{@place} contains {describe(expected)}"
      :has_at_least(count, expected) =>
        "{@place} contains {describe(expected)} at least {count} times"
      :is_object => "{@place} is an object"
    }
  }
}

fn describe(expected: Expected) -> Text {
  match expected {
    :anything => "anything"
    :absent => "absent"
    :exactly(value) => value.json()
    :near(band) => "{band.center.source} ± {band.tolerance.number().source}"
    :list(items) => "[{items.map(describe).join(", ")}]"
    :unordered(items) => "[{items.map(describe).join(", ")}] in any order"
    :object(members) => {
      var fields = members.named.map((name, field) => "{json.quote(name)}: {describe(field)}")
      if members.others is not :absent { fields.push("any other: {describe(members.others)}") }
      "\{{fields.join(", ")}}"
    }
    :judged(judged) => "({describe(judged.usual)}, or what {judged.is_acceptable} accepts for it)"
  }
}
