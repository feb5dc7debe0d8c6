// Carries damage between a correct output's own type and the tree that it's done to.

import json { Json, Tree }
import ./acceptable
import ./allowances { Rule }
import ./conversions { text_of, tree_of, value_of }
import ./damages { Change, Damage }
import ./defaults
import ./expectations { Expected }
import ./fills { OwnFill }
import ./implications
import ./natures
import ./numbers { Exact }
import ./places { Place }
import ./probes
import ./proposals
import ./sites { Site }

// A correct output. Its tree is known to read back as that output, so whatever differs after some
// damage is due to the damage.
pub type Subject<T: Json + Equal + Owned> {
  pub readonly output: T,
  pub readonly tree: Tree,
  pub readonly parts: List<Place>,  // These include the nones that the tree leaves out.
  text: Text,
  pub readonly rules: List<Rule>,
  pub readonly own_fills: List<OwnFill>,
  implied: List<Rule>,  // These follow from the output's type, as a Set's freedom of order does.
  pub readonly expected: Expected,
}
  claim identical(tree_of(@output), some(@tree))
  claim value_of<T>(@tree) == some(@output)
  claim @expected.admits(@tree)
  claim @expected.has_judges_of(@implied + @rules)
  claim every other: Tree? {
    @expected.admits(other) == acceptable.is_acceptable(@tree, other, [], @implied + @rules)
  }

// Returns none if the output doesn't read back from its JSON as an equal value.
pub fn Subject.of<T: Json + Equal + Copy + Owned>(
  output: T,
  rules: [Rule],
  own_fills: [OwnFill] = [],
) -> Subject<T>? {
  claim if result is some(subject) {
    identical(subject.output, output) and identical(subject.rules, rules)
  }

  text = try text_of(output)
  tree = try tree_of(output)
  if value_of<T>(tree) != some(output) { return none }
  parts = places.all_in(try defaults.outline<T>(tree))
  implied = implications.rules_for(output, tree, rules)

  // The implied rules come first, since a suggestion describes a `:when` in addition to those.
  expected = expectations.from_output(tree, implied + rules)
  Subject { output, tree, parts, text, rules, own_fills, implied, expected }
}

// Returns the rules that were declared, after those that are implied.
pub fn Subject.all_rules(self) -> List<Rule> {
  claim @expected.has_judges_of(result)

  @implied + @rules
}

pub fn Subject.site(self, place: Place) -> Site<T> { Site { output: @output, tree: @tree, place } }

// Returns the first number that a tolerance covers, but that's too long to get one.
pub fn Subject.find_too_long(self) -> Place? {
  for place in places.all_in(@tree) {
    if allowances.tolerance_at(@rules, place) is none { continue }
    number = match place.find(@tree) {
      some(:number(plain)) => plain
      else => natures.quoted_number(@site(place)) else continue
    }

    if Exact.read(number) is none { return place }
  }

  none
}

// Returns the damaged output, or none if its type can't hold that.
pub fn Subject.damaged(self, damage: Damage) -> T? { value_of<T>(damages.apply(damage, @tree)) }

// Returns the damaged output as an assertion sees it.
pub fn Subject.damaged_tree(self, damage: Damage) -> Tree? {
  claim identical(result, @tree_after(damage))
  claim if @is_wrong(damage) { result is some(tree) and not @expected.admits(tree) }

  tree_of(try @damaged(damage))
}

pub spec fn Subject.tree_after(self, damage: Damage) -> Tree? {
  opaque

  tree_of(try @damaged(damage))
}

pub fn Subject.propose(self, place: Place) -> List<Damage> {
  // The map counts this damage toward its part. Having a claim also keeps the searches of other
  // proofs out of this function.
  claim every damage in result { damage.place == place }

  proposals.propose(@site(place), allowances.tolerance_at(@rules, place), @own_fills)
}

// Returns the nones and collections that no fill fits, unless they may be anything.
pub fn Subject.unfilled(self) -> List<Place> {
  claim every place in @parts { result.has(place) == @is_left_unfilled(place) }

  @parts.filter(place => @lacks_fill(place))
}

fn Subject.lacks_fill(self, place: Place) -> Bool {
  claim result == @is_left_unfilled(place)

  natures.room(@site(place)) is not none and not @is_excused(place) and not @takes_fill(place)
}

fn Subject.is_excused(self, place: Place) -> Bool {
  claim result == @may_be_anything(place)

  @rules.any(rule => rule.leeway is :anything and rule.pattern.covers(place))
}

fn Subject.takes_fill(self, place: Place) -> Bool {
  claim result == @is_filled(place)

  for change in @fills_at(place) {
    answer = probes.other_answer(@site(place), change) else continue
    if tree_of(answer) is not none { return true }
  }

  false
}

pub spec fn Subject.is_left_unfilled(self, place: Place) -> Bool {
  opaque

  natures.room(@site(place)) is not none and not @may_be_anything(place) and not @is_filled(place)
}

// Whether the part is at or inside one that was declared as anything.
spec fn Subject.may_be_anything(self, place: Place) -> Bool {
  any rule in @rules {
    rule.leeway is :anything
      and rule.pattern.selectors.size <= place.steps.size
      and acceptable.picks(rule.pattern.selectors, place.steps[..rule.pattern.selectors.size])
  }
}

// Whether some fill for the part gives another answer, which is either wrong or acceptable.
spec fn Subject.is_filled(self, place: Place) -> Bool {
  any change in @fills_at(place) {
    @damaged(Damage { place, change }) is some(answer)
      and answer != @output
      and tree_of(answer) is not none
  }
}

fn Subject.fills_at(self, place: Place) -> List<Change> {
  fills.own_changes(@site(place), @own_fills) + fills.changes(@site(place))
}

pub type Screening<T: Owned> = impossible | unchanged | allowed | wrong(T)

// Whether the user has declared this answer acceptable, in the words of ./acceptable.
pub spec fn Subject.allows(self, answer: T) -> Bool {
  tree_of(answer) is some(tree) and acceptable.is_acceptable(@tree, tree, [], @implied + @rules)
}

// Whether the damage gives an answer that's neither the correct output nor acceptable.
pub spec fn Subject.is_wrong(self, damage: Damage) -> Bool {
  @damaged(damage) is some(answer)
    and answer != @output
    and tree_of(answer) is some(tree)
    and not @expected.admits(tree)
}

// Returns the JSON of the answer that some damage gives.
pub spec fn Subject.json_after(self, damage: Damage) -> [u8] {
  if @damaged(damage) is some(answer) and text_of(answer) is some(text) { text.bytes } else { [] }
}

// Whether the damage gives a wrong answer, of which `passes` says `verdict`.
pub spec fn Subject.gets_verdict(
  self,
  damage: Damage,
  passes: fn(T) -> Bool,
  verdict: Bool,
) -> Bool {
  @is_wrong(damage) and @damaged(damage) is some(answer) and passes(answer) == verdict
}

// Whether the answer with this JSON is either listed, or was rejected by `passes`.
pub spec fn Subject.is_settled(
  self,
  answer: [u8],
  listed: [Damage],
  passes: fn(T) -> Bool,
) -> Bool {
  any damage: Damage {
    @is_wrong(damage)
      and @json_after(damage) == answer
      and (listed.has(damage) or @gets_verdict(damage, passes, false))
  }
}

// Whether that's true of each wrong answer that this damage gives.
pub spec fn Subject.are_settled(
  self,
  proposed: [Damage],
  listed: [Damage],
  passes: fn(T) -> Bool,
) -> Bool {
  every damage in proposed {
    if @is_wrong(damage) { @is_settled(@json_after(damage), listed, passes) }
  }
}

// Decides whether some damage gives a wrong answer, which is all that a test is scored on.
pub fn Subject.screen(self, damage: Damage) -> Screening<T> {
  // Nothing that equals the correct output, or is acceptable, is called wrong, and all else is.
  claim (result is :wrong(_)) == @is_wrong(damage)
  claim if result is :wrong(answer) { answer != @output and not @allows(answer) }
  claim if result is :wrong(answer) { identical(@damaged(damage), some(answer)) }

  damaged = @damaged(damage) else return :impossible

  // The trees can't decide this, since reading fills in defaults, and a Set has no order.
  if damaged == @output { return :unchanged }
  tree = tree_of(damaged) else return :impossible
  if @expected.accepts(tree) { :allowed } else { :wrong(damaged) }
}

// Tells answers apart by the stretch of their JSON that differs from the correct output's, which is
// usually short however long they are.
pub data Fingerprint { start: Size, middle: List<u8>, shared_end: Size }

// Returns the JSON that a fingerprint was taken from.
pub spec fn Subject.restored(self, print: Fingerprint) -> [u8] {
  if print.start + print.shared_end > @text.size { return [] }
  @text.bytes[..print.start] + print.middle + @text.bytes[@text.size - print.shared_end..]
}

pub fn Subject.fingerprint(self, answer: T) -> Fingerprint {
  // Nothing is lost, so two answers can't be taken for one.
  claim text_of(answer) is some(text) and text.bytes == @restored(result)

  text = text_of(answer) else panic("a wrong answer has been written before")
  shorter = min(text.size, @text.size)
  var start = 0, shared_end = 0
  while start < shorter and text[start] == @text[start] { start += 1 }
  while start + shared_end < shorter
      and text[text.size - 1 - shared_end] == @text[@text.size - 1 - shared_end] {
    shared_end += 1
  }

  Fingerprint { start, middle: copy text.bytes[start..text.size - shared_end], shared_end }
}
