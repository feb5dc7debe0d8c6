// Describes all the answers that are as good as a correct output, once its allowances are applied.
// Both scoring and suggesting read this one description, so they agree on what's acceptable.

import json { Fields, Number, Tree }
import ./allowances { Rule }
import ./numbers { Band }
import ./pairing
import ./places { Place }

// What one part may hold.
pub type Expected =
  | anything
  | absent
  | exactly(Tree)  // This is never a list or an object.
  | near(Band)
  | list(List<Expected>)
  | unordered(List<Expected>)
  | object(Members)
  | judged(Judged)

// `others` is for any field that isn't named.
pub data Members { named: Map<Text, Expected>, others: Box<Expected> }

// A part that may either meet `usual`, or be accepted by the user's function.
pub data Judged { usual: Box<Expected>, correct: Tree, is_acceptable: fn(Tree, Tree) -> Bool }

pub fn from_output(whole: Tree, rules: [Rule]) -> Expected { for_part(whole, Place {}, rules) }

// allow(may-not-terminate): it walks down the output, which is only as deep as JSON's reader allows.
fn for_part(part: read Tree?, place: Place, rules: [Rule]) -> Expected {
  here = rules.filter(rule => rule.pattern.names(place))
  correct = part else return loosened(:absent, :null, here)
  usual: Expected = match correct {
    :number(number)
      if allowances.tolerance_at(rules, place) is some(amount)
        and Band.around(number, amount) is some(band) => :near(band)
    :null | :bool(_) | :number(_) | :text(_) => :exactly(correct)
    :list(items) => {
      expected =
        List.filled_by(items.size, at => for_part(items[at], place.child(:item(at)), rules))
      if here.any(rule => rule.leeway is :any_order) {
        :unordered(expected)
      } else {
        :list(expected)
      }
    }
    :object(fields) => :object(members(correct, fields.names, place, rules))
  }

  loosened(usual, correct, here)
}

// A rule may be about a field that the correct output lacks, as it does an optional that's none.
fn members(object: Tree, present: [Text], place: Place, rules: [Rule]) -> Members {
  var names = Set.of(present), for_every_field = List<Rule>()
  for rule in rules {
    match rule.pattern.selector_inside(place) else continue {
      :only(:field(name)) => _ = names.add(name)
      :every_field => for_every_field.push(rule)
      :only(:item(_)) | :every_item => {}
    }
  }

  var named = Map<Text, Expected>()
  for name in names {
    named[name] = for_part(object.get(name), place.child(:field(name)), rules)
  }

  Members { named, others: Box.of(loosened(:absent, :null, for_every_field)) }
}

fn loosened(take usual: Expected, correct: Tree, rules: [Rule]) -> Expected {
  var expected = usual
  for rule in rules {
    match rule.leeway {
      :anything => return :anything
      :when(is_acceptable) =>
        expected = :judged(Judged { usual: Box.of(expected), correct, is_acceptable })
      :any_order | :within(_) => {}
    }
  }

  expected
}

// `part` is none if it's missing.
pub fn Expected.accepts(self, part: read Tree?) -> Bool {
  match self {
    :anything => true
    :absent => part is none
    :exactly(:number(correct)) =>
      part is some(:number(number)) and numbers.are_equal(correct, number)
    :exactly(correct) => part is some(value) and value == correct
    :near(band) => part is some(:number(number)) and band.has(number)
    :list(expected) => part is some(:list(items))
      and expected.size == items.size
      and find_mismatch(expected, items) is none
    :unordered(expected) => part is some(:list(items))
      and expected.size == items.size
      and find_unpaired(expected, items) is none
    :object(expected) =>
      part is some(object) and object is :object(_) and expected.first_wrong(object) is none
    :judged(judged) =>
      judged.usual.accepts(part) or judged.is_acceptable(judged.correct, part else :null)
  }
}

// Returns the index of the first item that isn't as expected.
pub fn find_mismatch(expected: [Expected], items: [Tree]) -> Size? {
  require expected.size == items.size

  for index, item in items {
    if not expected[index].accepts(item) { return index }
  }

  none
}

// Returns the index of an expected item that's left over when they're paired with `items`.
pub fn find_unpaired(expected: [Expected], items: [Tree]) -> Size? {
  require expected.size == items.size

  pairing.find_unpaired(items.size, (left, right) => expected[left].accepts(items[right]))
}

// Returns the name of a field that's wrong, missing or unwanted. Any other value than an object is
// taken to have no fields.
pub fn Members.first_wrong(self, object: Tree) -> Text? {
  for name, expected in @named {
    if not expected.accepts(object.get(name)) { return name }
  }

  :object(fields) = object else return none
  fields.names.first_where(name => not @named.has(name) and not @others.accepts(object.get(name)))
}
