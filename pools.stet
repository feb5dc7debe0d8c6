// Two `:when` functions that are `==` may not act alike, since one may be bound to 0.0 and the
// other to -0.0. That's rare, but it means that no proof can take one for the other.
//
// A joined assertion stands for several items, whose functions it can only compare with its own by
// `==`. So before it's joined, each of its functions becomes a *pool*, which asks every one of the
// user's functions that's `==` to it. A pool that lacks such a function has a *gap*. The claims in
// ./inclusions hold but for gaps, and pooling leaves none, so those in ./joins hold outright.
//
// For the same reason, two assertions that are `==` are only taken to reject the same answers if
// they're plain (`Condition.is_plain`). Any other is run on each wrong answer that it's to catch.
// One that counts equal items (`Condition.counts_repeats`) has no such remedy, and is the exception
// to the claim that a suggestion passes every acceptable answer.

import json { Tree }
import ./allowances { Rule }
import ./assertions { Assertion, Condition }
import ./expectations { Expected }
import ./judges { Judge }

// Returns the assertion with a pool for each of its functions.
pub fn pooled_assertion(assertion: Assertion, rules: [Rule]) -> Assertion {
  claim condition_is_gapless(result.condition, rules)
  claim if result.condition.is_plain() { identical(result, assertion) }

  condition: Condition = match assertion.condition {
    :has_size(_) | :is_object => assertion.condition
    :matches(expected) => :matches(expected.pooled(rules))
    :has_at_least(count, expected) => :has_at_least(count, expected.pooled(rules))
  }

  Assertion { path: assertion.path, condition }
}

pub fn pooled_judge(judge: Judge, rules: [Rule]) -> Judge {
  claim judge_is_gapless(result, rules)
  claim every correct: Tree {
    if judge.admits(correct, :null) { result.admits(correct, :null) }
  }

  known: List<Judge> = match judge {
    :declared(_) => [judge]
    :pool(equals) => equals
    :quoted(_) | :bytes(_) | :left_out => return judge
  }

  var equals = copy known
  for rule in rules {
    if rule.leeway is :when(other) and belongs_in(other, equals) { equals.push(other) }
  }

  :pool(equals)
}

// Whether the judge is a user's function that's `==` to those of this pool.
pub fn belongs_in(judge: Judge, equals: [Judge]) -> Bool {
  judge is :declared(_) and equals.first() is some(first) and first == judge
}

// Whether `judge` is a pool that lacks `other`, though that belongs in it.
pub spec fn judge_has_gap(judge: Judge, other: Judge) -> Bool {
  judge is :pool(equals)
    and other is :declared(_)
    and equals.first() is some(first)
    and first == other
    and not any each in equals { identical(each, other) }
}

// Whether some pool in `wide` has a gap for a function in `narrow`.
pub spec fn expected_has_gap(wide: Expected, narrow: Expected) -> Bool {
  any judge: Judge {
    any other: Judge {
      wide.has_judge(judge) and narrow.has_judge(other) and judge_has_gap(judge, other)
    }
  }
}

// Whether some pool in the condition has a gap for a function in `expected`.
pub spec fn condition_has_gap(condition: Condition, expected: Expected) -> Bool {
  match condition {
    :matches(wanted) | :has_at_least(_, wanted) => expected_has_gap(wanted, expected)
    :has_size(_) | :is_object => false
  }
}

// Whether the judge has no gap for any function in the rules.
pub spec fn judge_is_gapless(judge: Judge, rules: [Rule]) -> Bool {
  every rule in rules {
    if rule.leeway is :when(other) { not judge_has_gap(judge, other) }
  }
}

// Whether that's true of each judge in the condition.
pub spec fn condition_is_gapless(condition: Condition, rules: [Rule]) -> Bool {
  (:matches(expected) | :has_at_least(_, expected)) = condition else return true
  every judge: Judge {
    if expected.has_judge(judge) { judge_is_gapless(judge, rules) }
  }
}

// Each function in an output's description comes from a rule, so the pools have them all.
pub proof fn pooling_leaves_no_gap(condition: Condition, expected: Expected, rules: [Rule]) {
  require condition_is_gapless(condition, rules), expected.has_judges_of(rules)
  claim not condition_has_gap(condition, expected)
}
