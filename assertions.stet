// Small assertions about one part of an output, or about that part of each item in a list. One
// that `against` makes is a piece of what's expected of the whole, so it passes on every acceptable
// answer.

must only panic explicitly

part proofs/assertions

import json { Tree }
import ./expectations { Expected, Members }
import ./pairing
import ./places { Place, Step }
import ./unreachable { unreachable }

pub type Condition = matches(Expected) | has_size(Size) | has_at_least(Size, Expected) | is_object

pub type Hop = only(Step) | every_item

pub data Assertion { path: List<Hop>, condition: Condition }

// What `holds` means. `part` is none if it's missing.
pub spec fn Condition.is_met(self, part: Tree?) -> Bool {
  match self {
    :matches(expected) => expected.admits(part)
    :has_size(size) => part is some(:list(items)) and items.size == size
    :has_at_least(count, expected) =>
      part is some(:list(items)) and items.count(item => expected.admits(item)) >= count
    :is_object => part is some(:object(_))
  }
}

// Nothing is inside a part that's missing.
pub spec fn Condition.is_met_along(self, path: [Hop], part: Tree?) -> Bool {
  [hop, ..] = path else return @is_met(part)
  match hop {
    :only(step) => @is_met_along(path[1..], places.child_at(part, step))
    :every_item => part is some(:list(items))
      and every item in items { @is_met_along(path[1..], item) }
  }
}

pub spec fn Assertion.is_met(self, part: Tree?) -> Bool { @condition.is_met_along(@path, part) }

// Whether this fails, and not because a list is too short for an index. Then [*] would fail too.
pub spec fn Assertion.finds_fault(self, part: Tree?) -> Bool {
  claim if result { not @is_met(part) }

  @condition.finds_fault_along(@path, part)
}

// Whether this passes every answer that's acceptable.
pub spec fn Assertion.allows_all(self, expected: Expected) -> Bool {
  every part: Tree? {
    if expected.admits(part) { @is_met(part) }
  }
}

pub fn Assertion.holds(self, whole: Tree) -> Bool {
  claim result == @is_met(whole)

  @condition.holds_along(@path, whole)
}

// allow(deep-input): each call takes one hop, and a path is only as long as the output is deep.
fn Condition.holds_along(self, path: [Hop], part: read Tree?) -> Bool {
  claim result == @is_met_along(path, part)
  decreases path.size

  [hop, ..] = path else return @holds(part)
  match hop {
    :only(step) => {
      outer = part else return @holds_along(path[1..], none)
      @holds_along(path[1..], places.child_of(outer, step))
    }
    :every_item => part is some(:list(items)) and items.all(item => @holds_along(path[1..], item))
  }
}

fn Condition.holds(self, part: read Tree?) -> Bool {
  claim result == @is_met(part)

  match self {
    :matches(expected) => expected.accepts(part)
    :has_size(size) => part is some(:list(items)) and items.size == size
    :has_at_least(count, expected) =>
      part is some(:list(items)) and count_accepted(expected, items) >= count
    :is_object => part is some(:object(_))
  }
}

fn count_accepted(expected: Expected, items: [Tree]) -> Int {
  claim result == items.count(item => expected.admits(item))

  items.count(item => expected.accepts(item))
}

// Whether this asks for several of one item. ./pools says why the proofs leave that out.
pub fn Condition.counts_repeats(self) -> Bool { self is :has_at_least(count, _) and count > 1 }

pub fn Assertion.counts_repeats(self) -> Bool { @condition.counts_repeats() }

// Whether this has no function, float or Map in it, so that one that's `==` is the very same.
pub fn Condition.is_plain(self) -> Bool {
  self is :has_size(_) | :is_object | :matches(:absent | :exactly(_))
}

// Whether the two say the same, and differ only in the index that they have at this depth.
pub fn Assertion.is_twin(self, other: Assertion, depth: Size) -> Bool {
  (some(:only(:item(index))), some(:only(:item(its_index)))) =
    (@path.get(depth), other.path.get(depth)) else return false

  index != its_index
    and @path[depth + 1..] == other.path[depth + 1..]
    and @condition == other.condition
    and @path[..depth] == other.path[..depth]
}

// Returns this with [*] for its index at this depth, or none if it has no index there.
pub fn Assertion.widened(self, depth: Size) -> Assertion? {
  claim if result is some(wide) {
    identical(wide.condition, @condition) and every part: Tree? {
      if @finds_fault(part) { wide.finds_fault(part) }
    }
  }

  if @path.get(depth) is not some(:only(:item(_))) { return none }
  var wide = self
  wide.path[depth] = :every_item
  prove every part: Tree? {
    if @finds_fault(part) { wide.finds_fault(part) }
  } by {
    widening_keeps_fault(@condition, @path, wide.path, part)
  }

  wide
}

// Returns the place that the path leads to before its first [*].
pub fn Assertion.outermost_list(self) -> Place {
  var steps = List<Step>()
  for hop in @path {
    :only(step) = hop else break
    steps.push(step)
  }

  Place { steps }
}

// Returns a small assertion that tells `answer` from `correct`.
internal fn against(expected: Expected, correct: Tree, answer: Tree) -> Assertion {
  proved require expected.admits(correct) and not expected.admits(answer)
  claim result.is_met(correct) and result.finds_fault(answer)
  claim result.counts_repeats() or result.allows_all(expected)

  small = narrow(expected, answer)
  if small.counts_repeats() and not small.holds(correct) { return of_whole(:matches(expected)) }
  small
}

fn of_whole(take condition: Condition) -> Assertion {
  claim every part: Tree? {
    result.is_met(part) == (old condition).is_met(part)
      and result.finds_fault(part) != result.is_met(part)
  }

  Assertion { path: [], condition }
}

// Turns an assertion about a part into the same one about the list or object that holds it.
fn Assertion.inside(take self, step: Step) -> Assertion {
  claim every part: Tree? {
    result.is_met(part) == (old self).is_met(places.child_at(part, step))
  }

  claim every part: Tree? {
    if (old self).finds_fault(places.child_at(part, step))
        and (step is :field(_) or places.child_at(part, step) is not none) {
      result.finds_fault(part)
    }
  }

  claim result.counts_repeats() == (old self).counts_repeats()

  Assertion { path: [Hop.only(step)] + @path, condition: take @condition }
}

// The assertion's path starts at `part`.
fn narrow(expected: Expected, part: read Tree?) -> Assertion {
  proved require not expected.admits(part)
  claim result.finds_fault(part)
  claim result.counts_repeats() or result.allows_all(expected)

  match expected {
    :list(wanted) | :unordered(wanted) => {
      some(:list(items)) = part else return of_whole(:has_size(wanted.size))
      if items.size != wanted.size { return of_whole(:has_size(wanted.size)) }
      if expected is :unordered(_) { return of_whole(shortage(wanted, items)) }

      at = expectations.find_mismatch(wanted, items) else unreachable()
      narrow(wanted.get(at) else unreachable(), items.get(at)).inside(:item(at))
    }
    :object(members) => narrow_object(members, part)
    :anything | :absent | :exactly(_) | :near(_) | :judged(_) => of_whole(:matches(expected))
  }
}

// If the whole object is gone, this still asserts one of its fields. That field often needs the
// same assertion, which then serves for both.
fn narrow_object(members: Members, part: read Tree?) -> Assertion {
  proved require not Expected.object(members).admits(part)
  claim result.finds_fault(part)
  claim result.counts_repeats() or result.allows_all(:object(members))

  object = part else :null
  proof expectations.admits_by_fields(members, object)
  name = members.first_wrong(object) else return of_whole(:is_object)
  narrow_field(members, name, object)
}

fn narrow_field(members: Members, name: Str, object: Tree) -> Assertion {
  proved require not members.admits_field(name, object)
  claim result.finds_fault(object)
  claim if object is :null { result.finds_fault(none) }
  claim result.counts_repeats() or result.allows_all(:object(members))

  field = members.field(name)
  part = object.get(name)

  // The proof of the call below needs this step, and the two names above.
  prove not members.field(name).admits(object.get(name))
  narrow(field, part).inside(:field(name))
}

// Names the item that an unordered list lacks. If tolerances overlap, it may not lack any one.
fn shortage(wanted: [Expected], items: [Tree]) -> Condition {
  require wanted.size == items.size
  proved require not pairing.can_pair(wanted, items)
  claim every part: Tree? {
    if part is some(:list(given)) and identical(given, items) { not result.is_met(part) }
  }

  claim (result is :has_at_least(count, _) and count > 1) or every part: Tree? {
    if part is some(:list(others)) and pairing.can_pair(wanted, others) { result.is_met(part) }
  }

  at = pairing.find_unpaired(wanted, items) else unreachable()
  lacking = wanted.get(at) else unreachable()
  count = wanted.count(each => each == lacking)
  if count_accepted(lacking, items) < count { return :has_at_least(count, lacking) }
  :matches(:unordered(wanted))
}

Assertion is Shown {
  fn text(self) -> Text {
    path = "$" + @path.map(hop_text).join("")
    match @condition {
      :matches(:absent) => "{path} is absent"
      :matches(:exactly(value)) => "{path} == {value.json()}"
      :matches(expected) => "{path} is {describe(expected)}"
      :has_size(size) => "{path} has {size.with_noun("item", "items")}"
      :has_at_least(1, expected) => "{path} contains {describe(expected)}"
      :has_at_least(count, expected) =>
        "{path} contains {describe(expected)} at least {count} times"
      :is_object => "{path} is an object"
    }
  }
}

fn hop_text(hop: Hop) -> Text {
  match hop {
    :only(step) => places.step_text(step)
    :every_item => "[*]"
  }
}

fn describe(expected: Expected) -> Text {
  match expected {
    :anything => "anything"
    :absent => "absent"
    :exactly(value) => value.json()
    :near(band) => band.tolerance.around(band.center)
    :list(items) => "[{items.map(describe).join(", ")}]"
    :unordered(items) => "[{items.map(describe).join(", ")}] in any order"
    :object(members) => {
      var fields = members.named.map((name, field) => "{json.quote(name)}: {describe(field)}")
      if members.others is not :absent { fields.push("any other: {describe(members.others)}") }
      "\{{fields.join(", ")}}"
    }
    :judged(judged) => judged.judge.describe(judged.correct, describe(judged.usual))
  }
}
