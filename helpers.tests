// What the tests of many features share.

import json { Json, Tree }
import ./strength { Allowance, Report }

pub fn tree(source: Str) -> Tree { json.decode<Tree>(source) }

// These two are functions for `:when`.
pub fn is_text(_correct: Tree, other: Tree) -> Bool { other is :text(_) }

pub fn same_but_for_case(correct: Tree, other: Tree) -> Bool {
  correct.as_text()?.lower_ascii() == other.as_text()?.lower_ascii()
}

// Returns the score, as in "3 of 5".
pub fn caught<T: Json + Equal + Owned>(report: Report<T>) -> Text {
  "{report.caught()} of {report.caught() + report.accepted.size}"
}

pub fn statuses<T: Json + Equal + Owned>(report: Report<T>) -> List<Text> {
  report.parts.map(part => "{part.place} {part.status()}")
}

pub fn accepted<T: Json + Equal + Owned>(report: Report<T>) -> List<Text> {
  report.accepted.map(damage => "{damage}")
}

pub fn suggested<T: Json + Equal + Owned>(report: Report<T>) -> List<Text> {
  report.suggestions.map(each => "{each}")
}

// Returns the wrong answers that were accepted.
pub fn wrong_answers<T: Json + Equal + Owned>(report: Report<T>) -> List<T> {
  report.accepted.map(damage => report.wrong_answer(damage))
}

// Returns every wrong answer that an output gets, by measuring it with no assertions.
pub fn all_wrong_answers<T: Json + Equal + Copy + Owned>(
  output: T,
  allowed: [Allowance] = [],
) -> List<T> {
  wrong_answers(strength.measure(output, allowed, _ => {}))
}

// Returns the wrong answers that fills give.
pub fn filled<T: Json + Equal + Copy + Owned>(output: T) -> List<T> {
  report = strength.measure(output, _ => {})
  report.accepted.filter(damage => damage.kind() == :fill).map(each => report.wrong_answer(each))
}

// Rule 3, and that each accepted damage is under exactly one suggestion, as rule 6 says.
pub fn expect_sound_suggestions<T: Json + Equal + Owned>(report: Report<T>, correct: T) {
  for suggestion in report.suggestions {
    expect suggestion.holds(correct) and not suggestion.catches.is_empty()
    expect suggestion.catches.all(damage => not suggestion.holds(report.wrong_answer(damage)))
    expect suggestion.catches == report.accepted.filter(damage => suggestion.catches.has(damage))
  }

  for damage in report.accepted {
    expect report.suggestions.count(suggestion => suggestion.catches.has(damage)) == 1
  }
}
