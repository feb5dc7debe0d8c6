// A correct output that's ready to be damaged, with all that's known of it.

part screening

import json { Json, Tree }
import ./acceptable
import ./allowances { Rule }
import ./conversions { text_of, tree_of, value_of }
import ./damages { Damage }
import ./defaults
import ./expectations { Expected }
import ./fills { OwnFill }
import ./implications
import ./natures
import ./numbers { Exact }
import ./places { Place }
import ./proposals
import ./sites { Site }

// The tree is known to read back as the output, so whatever differs after some damage is due to the
// damage.
pub type Subject<T: Json + Equal + Owned> {
  pub readonly output: T,
  pub readonly tree: Tree,
  pub readonly parts: List<Place>,  // These include the nones that the tree leaves out.
  pub readonly text: Text,
  pub readonly rules: List<Rule>,
  pub readonly own_fills: List<OwnFill>,
  implied: List<Rule>,  // These follow from the output's type, as a Set's freedom of order does.
  pub readonly expected: Expected,
}
  claim identical(tree_of(@output), some(@tree))
  claim value_of<T>(@tree) == some(@output)
  claim @expected.admits(@tree)
  claim @expected.has_judges_of(@implied + @rules)
  claim every other: Tree? {
    @expected.admits(other) == acceptable.is_acceptable(@tree, other, [], @implied + @rules)
  }

// Returns none if the output doesn't read back from its JSON as an equal value.
pub fn Subject.of<T: Json + Equal + Copy + Owned>(
  output: T,
  rules: [Rule],
  own_fills: [OwnFill] = [],
) -> Subject<T>? {
  claim if result is some(subject) {
    identical(subject.output, output) and identical(subject.rules, rules)
  }

  text = try text_of(output)
  tree = try tree_of(output)
  if value_of<T>(tree) != some(output) { return none }
  parts = places.all_in(try defaults.outline<T>(tree))
  implied = implications.rules_for(output, tree, rules)

  // The implied rules come first, since a suggestion describes a `:when` in addition to those.
  expected = expectations.from_output(tree, implied + rules)
  Subject { output, tree, parts, text, rules, own_fills, implied, expected }
}

// Returns the rules that were declared, after those that are implied.
pub fn Subject.all_rules(self) -> List<Rule> {
  claim @expected.has_judges_of(result)

  @implied + @rules
}

pub fn Subject.site(self, place: Place) -> Site<T> { Site { output: @output, tree: @tree, place } }

// Returns the first number that a tolerance covers, but that's too long to get one.
pub fn Subject.find_too_long(self) -> Place? {
  for place in places.all_in(@tree) {
    if allowances.tolerance_at(@rules, place) is none { continue }
    number = match place.find(@tree) {
      some(:number(plain)) => plain
      else => natures.quoted_number(@site(place)) else continue
    }

    if Exact.read(number) is none { return place }
  }

  none
}

// Returns the damaged output, or none if its type can't hold that.
pub fn Subject.damaged(self, damage: Damage) -> T? { value_of<T>(damages.apply(damage, @tree)) }

// Returns the damaged output as an assertion sees it.
pub fn Subject.damaged_tree(self, damage: Damage) -> Tree? {
  claim identical(result, @tree_after(damage))
  claim if @is_wrong(damage) { result is some(tree) and not @expected.admits(tree) }

  tree_of(try @damaged(damage))
}

pub spec fn Subject.tree_after(self, damage: Damage) -> Tree? {
  opaque

  tree_of(try @damaged(damage))
}

pub fn Subject.propose(self, place: Place) -> List<Damage> {
  // The map counts this damage toward its part.
  claim every damage in result { damage.place == place }

  proposals.propose(@site(place), allowances.tolerance_at(@rules, place), @own_fills)
}
