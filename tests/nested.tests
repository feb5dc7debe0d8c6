// Tries the rules in NOTES.md on nested outputs with any mix of allowances, against ./model.

import json { Tree }
import random
import strength { Report, check }
import ../helpers { expect_sound_suggestions, wrong_answers }
import ./by_hand { plain_damage }
import ./cases { Case }

// Measures the cases' outputs together, under assertions that pass a wrong answer by chance, so
// that they may even answer differently when they see it again. Each case has to have the same
// leaves.
fn expect_faithful_reports(together: [Case], seed: u64) {
  var rng = random.new(seed), asked = List<Question>()
  outputs = together.map(case => case.correct)
  reports = strength.measure_all(outputs, together[0].allowances(), (output, answer) => {
    passed = asked.size < outputs.size or rng.chance(0.5)
    asked.push(Question { output, answer, passed })
    check("passes", passed)
  })

  expect asked[..outputs.size].map(question => question.answer) == outputs
  expect reports.size == outputs.size
  for index, case in together {
    scored = asked[outputs.size..].filter(question => question.output == index)
    expect_just_wrong_answers(case, scored.map(question => question.answer))
    expect_report_of(reports[index], scored)
    expect_sound_suggestions(reports[index], case.correct)
  }
}

data Question { output: Size, answer: Tree, passed: Bool }

// Rules 1 and 2, and that no damage is left untried.
fn expect_just_wrong_answers(case: Case, scored: [Tree]) {
  expect scored.filter(answer => answer == case.correct or case.accepts(answer)) == []

  tried = Set.of(scored.map(answer => answer.json()))
  expect plain_damage(case.correct)
      .filter(answer => not tried.has(answer.json()) and not case.accepts(answer))
    == []
}

// Rule 6.
fn expect_report_of(report: Report<Tree>, scored: [Question]) {
  expect wrong_answers(report)
    == scored.filter(question => question.passed).map(question => question.answer)
  expect report.caught() == scored.count(question => not question.passed)
}

test "each of several outputs is scored on just its wrong answers, and on all of them" (seed: u64) {
  var rng = random.new(seed)
  first = Case.draw(edit rng)
  second = cases.draw_tree(edit rng, 8)
  leaves = first.leaves + cases.draw_leaves(edit rng, second)
  outputs = [first.correct, second, first.correct]
  expect_faithful_reports(outputs.map(correct => Case { correct, leaves }), seed)
}

// Drawn outputs are small, so these are written by hand.
test "no part is too deep, and no item or field too late, to be damaged" {
  var deep = json.from_int(1), wide = json.from_members([])
  for level in 0..100 {
    deep = if level % 2 == 0 { :list([deep]) } else { json.from_members([("a", deep)]) }
  }

  for at in 0..70 { _ = wide.put("field_{at}", json.from_int(at)) }
  long = Tree.list(List.filled_by(70, at => json.from_int(at)))
  expect_faithful_reports([Case { correct: each(deep, wide, long), leaves: [] }], 1)
}

test "no suggestion rejects an acceptable answer" (seed: u64) {
  var rng = random.new(seed)
  case = Case.draw(edit rng)
  report = strength.measure(case.correct, case.allowances(), _ => {})
  for _ in 0..10 {
    answer = case.draw_answer(edit rng)
    expect case.accepts(answer)
    expect report.suggestions.all(suggestion => suggestion.holds(answer))
  }
}
