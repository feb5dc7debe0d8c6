// Describes all the answers that are as good as a correct output, once its allowances are applied.
// Both scoring and suggesting read this one description, so they agree on what's acceptable.

part proofs/expectations

import json { Fields, Number, Tree }
import ./acceptable { excuses, is_acceptable, is_alike, is_excused, picks }
import ./allowances { Rule }
import ./judges { Judge }
import ./numbers { Band }
import ./pairing
import ./places { Place, Step }
import ./pools

// What one part may hold.
pub type Expected =
  | anything
  | absent
  | exactly(Tree)  // This is never a list or an object.
  | near(Band)
  | list(List<Expected>)
  | unordered(List<Expected>)
  | object(Members)
  | judged(Judged)

// `others` is for any field that isn't named, and never insists on one.
pub type Members { pub readonly named: Map<Text, Expected>, pub readonly others: Box<Expected> }
  claim @others.admits(none)

// A part that may either meet `usual`, or be accepted by `judge`.
pub data Judged { usual: Box<Expected>, correct: Tree, judge: Judge }

// Whether `expected` admits just what's acceptable in place of `correct`.
spec fn stands_for(expected: Expected, correct: Tree?, steps: [Step], rules: [Rule]) -> Bool {
  every other: Tree? {
    expected.admits(other) == is_acceptable(correct, other, steps, rules)
  }
}

pub fn from_output(whole: Tree, rules: [Rule]) -> Expected {
  claim result.admits(whole)
  claim every other: Tree? {
    result.admits(other) == is_acceptable(whole, other, [], rules)
  }

  claim result.has_judges_of(rules)

  for_part(whole, Place {}, rules)
}

// allow(may-not-terminate): it walks down the output, which is only as deep as JSON's reader allows.
fn for_part(part: read Tree?, place: Place, rules: [Rule]) -> Expected {
  claim result.admits(part)
  claim stands_for(result, part, place.steps, rules)
  claim result.has_judges_of(rules)
  decreases (if part is some(tree) { tree.weight() } else { 0 }, 1)

  here = rules.filter(rule => rule.pattern.names(place))
  prove every other: Tree? {
    (any rule in here { excuses(rule, part else :null, other) })
      == is_excused(part else :null, other, place.steps, rules)
  }

  prove here.any(rule => rule.leeway is :any_order) == acceptable.has_any_order(place.steps, rules)

  // This step and the last keep the search short in a user's program.
  prove if part is none {
    every other: Tree? {
      is_acceptable(part, other, place.steps, rules)
        == (other is none or is_excused(:null, other, place.steps, rules))
    }
  }

  correct = part else return loosened(:absent, :null, here)
  usual: Expected = match correct {
    :number(number)
      if allowances.tolerance_at(rules, place) is some(amount)
        and Band.around(number, amount) is some(band) => :near(band)
    :null | :bool(_) | :number(_) | :text(_) => :exactly(correct)
    :list(items) => {
      var expected = List<Expected>()
      for at, item in items {
        invariant expected.size == at and every done in 0..at { expected[done].admits(items[done]) }
        invariant every done in 0..at {
          stands_for(expected[done], items[done], place.steps + [Step.item(done)], rules)
        }

        expected.push(for_part(item, place.child(:item(at)), rules))
      }

      proof pairing.in_order_pairs(expected, items)
      proof list_is_like(expected, correct, place.steps, rules)
      if here.any(rule => rule.leeway is :any_order) {
        :unordered(expected)
      } else {
        :list(expected)
      }
    }
    :object(fields) => {
      inside = members(correct, fields.names, place, rules)
      proof admits_by_fields(inside, correct)
      proof object_is_like(inside, correct, place.steps, rules)
      :object(inside)
    }
  }

  prove is_like(usual, correct, place.steps, rules)
  whole = loosened(usual, correct, here)

  // This is the claim, with `stands_for` written out.
  prove every other: Tree? {
    whole.admits(other) == is_acceptable(part, other, place.steps, rules)
  } by {
    unfold is_acceptable(part, other, place.steps, rules)
  }

  whole
}

// A rule may be about a field that the correct output lacks, as a Map lacks most keys.
fn members(object: Tree, present: [Text], place: Place, rules: [Rule]) -> Members {
  proved require object is :object(fields) and present == fields.names
  claim every name: Text { result.admits_field(name, object) }
  claim every name: Text {
    stands_for(result.field(name), object.get(name), place.steps + [Step.field(name)], rules)
  }

  claim Expected.object(result).has_judges_of(rules)
  decreases (object.weight(), 0)

  var names = Set.of(present), for_every_field = List<Rule>()
  for done, rule in rules {
    invariant every name in present { names.has(name) }
    invariant every name: Text {
      names.has(name) or every other: Tree? {
        (any each in for_every_field { excuses(each, :null, other) })
          == is_excused(:null, other, place.steps + [Step.field(name)], rules[..done])
      }
    }

    match rule.pattern.selector_inside(place) else continue {
      :only(:field(name)) => _ = names.add(name)
      :every_field => for_every_field.push(rule)
      :only(:item(_)) | :every_item => {}
    }
  }

  var named = Map<Text, Expected>()
  for name in names {
    invariant every each in names { _rest.has(each) or named.has(each) }
    invariant every each, field in named { field.admits(object.get(each)) }
    invariant every each, field in named {
      stands_for(field, object.get(each), place.steps + [Step.field(each)], rules)
    }

    named[name] = for_part(object.get(name), place.child(:field(name)), rules)
  }

  all = Members { named, others: Box.of(loosened(:absent, :null, for_every_field)) }

  // These keep the search short in a user's program.
  prove every name: Text { all.named.has(name) or object.get(name) is none }
  prove every name: Text { all.field(name).admits(object.get(name)) }
  all
}

fn loosened(take usual: Expected, correct: Tree, rules: [Rule]) -> Expected {
  claim every part: Tree? {
    result.admits(part)
      == ((old usual).admits(part) or any rule in rules { excuses(rule, correct, part) })
  }

  claim every judge: Judge {
    if result.has_judge(judge) { (old usual).has_judge(judge) or is_given(judge, rules) }
  }

  var expected = usual
  for rule in rules {
    match rule.leeway {
      :anything => return :anything
      :when(judge) => expected = :judged(Judged { usual: Box.of(expected), correct, judge })
      :any_order | :within(_) => {}
    }
  }

  expected
}

// Returns this with a pool for each of its functions. It's here and not in ./pools, which explains
// them, because only this module can make a Members.
pub fn Expected.pooled(self, rules: [Rule]) -> Expected {
  claim every judge: Judge {
    if result.has_judge(judge) { pools.judge_is_gapless(judge, rules) }
  }

  claim if @admits(none) { result.admits(none) }
  claim if result is :absent | :exactly(_) { identical(result, self) }

  match self {
    :anything | :absent | :exactly(_) | :near(_) => self
    :list(items) => :list(items.map(item => item.pooled(rules)))
    :unordered(items) => :unordered(items.map(item => item.pooled(rules)))
    :object(inside) => {
      var named = Map<Text, Expected>()
      for name, field in inside.named { named[name] = field.pooled(rules) }
      :object(Members { named, others: Box.of(inside.others.pooled(rules)) })
    }
    :judged(judged) => :judged(Judged {
      usual: Box.of(judged.usual.pooled(rules)),
      correct: judged.correct,
      judge: pools.pooled_judge(judged.judge, rules),
    })
  }
}

// What `accepts` means, with no search. `part` is none if it's missing.
pub spec fn Expected.admits(self, part: Tree?) -> Bool {
  match self {
    :anything => true
    :absent => part is none
    :exactly(:number(correct)) =>
      part is some(:number(number)) and numbers.are_equal(correct, number)
    :exactly(correct) => part is some(value) and value == correct
    :near(band) => part is some(:number(number)) and band.has(number)
    :list(expected) => part is some(:list(items))
      and expected.size == items.size
      and every at in 0..expected.size { expected[at].admits(items[at]) }
    :unordered(expected) => part is some(:list(items))
      and expected.size == items.size
      and any partners: List<Size> {
        pairing.is_pairing(partners, expected.size)
          and every at in 0..expected.size { expected[at].admits(items[partners[at]]) }
      }
    :object(expected) => part is some(object)
      and object is :object(_)
      and (every name, field in expected.named { field.admits(object.get(name)) })
      and every name: Text {
        expected.named.has(name) or expected.others.admits(object.get(name))
      }
    :judged(judged) =>
      judged.usual.admits(part) or judged.judge.admits(judged.correct, part else :null)
  }
}

// `part` is none if it's missing.
pub fn Expected.accepts(self, part: read Tree?) -> Bool {
  claim result == @admits(part)

  match self {
    :anything => true
    :absent => part is none
    :exactly(:number(correct)) =>
      part is some(:number(number)) and numbers.are_equal(correct, number)
    :exactly(correct) => part is some(value) and value == correct
    :near(band) => part is some(:number(number)) and band.has(number)
    :list(expected) => part is some(:list(items))
      and expected.size == items.size
      and find_mismatch(expected, items) is none
    :unordered(expected) => part is some(:list(items))
      and expected.size == items.size
      and pairing.find_unpaired(expected, items) is none
    :object(expected) => {
      object = part else return false
      proof object_admits_by_fields(self, part)
      wrong = expected.first_wrong(object)
      object is :object(_) and wrong is none
    }
    :judged(judged) =>
      judged.usual.accepts(part) or judged.judge.accepts(judged.correct, part else :null)
  }
}

// Returns the index of the first item that isn't as expected.
pub fn find_mismatch(expected: [Expected], items: [Tree]) -> Size? {
  require expected.size == items.size
  claim match result {
    some(at) => at < items.size and not expected[at].admits(items[at])
    none => every at in 0..items.size { expected[at].admits(items[at]) }
  }

  for index, item in items {
    if not expected[index].accepts(item) { return index }
  }

  none
}

// Returns the name of a field that's wrong, missing or unwanted. Any other value than an object is
// taken to have no fields.
pub fn Members.first_wrong(self, object: Tree) -> Text? {
  claim if result is some(name) { not @admits_field(name, object) }
  claim if result is none {
    every name: Text { @admits_field(name, object) }
  }

  for name, expected in @named {
    invariant every done: Text {
      if @named.has(done) and not _rest.has(done) { @admits_field(done, object) }
    }

    if not @accepts_field(name, expected, object) { return name }
  }

  :object(fields) = object else return none
  for at, name in fields.names {
    invariant every done in fields.names[..at] { @admits_field(done, object) }

    if not @named.has(name) and not @accepts_field(name, @others, object) { return name }
  }

  none
}

// The caller has looked `expected` up already.
fn Members.accepts_field(self, name: Str, expected: Expected, object: Tree) -> Bool {
  proved require identical(expected, @field(name))
  claim result == @admits_field(name, object)

  expected.accepts(object.get(name))
}

// What's expected of the field with this name.
pub fn Members.field(self, name: Str) -> read Expected { @named.get(name) else @others }

pub spec fn Members.admits_field(self, name: Str, object: Tree) -> Bool {
  opaque

  @field(name).admits(object.get(name))
}
