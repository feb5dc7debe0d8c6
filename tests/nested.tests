// Tries the rules in NOTES.md on nested outputs with any mix of allowances, against ./model.

import random
import strength
import ./cases { Case }

test "no suggestion rejects an acceptable answer" (seed: u64) {
  var rng = random.new(seed)
  case = Case.draw(edit rng)
  report = strength.measure(case.correct, case.allowances(), _ => {})
  for _ in 0..10 {
    answer = case.draw_answer(edit rng)
    expect case.accepts(answer)
    expect report.suggestions.all(suggestion => suggestion.holds(answer))
  }
}
