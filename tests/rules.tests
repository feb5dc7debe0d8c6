// Tries the rules in NOTES.md on generated outputs, against a plain model of what's acceptable that
// uses none of the package's code.

import json { Json, Sample, Tree }
import strength { Allowance, check }
import ../helpers { expect_sound_suggestions, wrong_answers }

// There are few values, so that rows are often equal or within a tolerance of each other.
type Small = Int where -1 <= it <= 2
type Tolerance = Int where 0 <= it <= 2
data Seed { id: Small, weight: Small, is_urgent: Bool }
type Seeds = List<Seed> where it.size <= 4

data Row is Json { id: Int, weight: Int, is_urgent: Bool = false }
data Leeway { any_id: Bool, any_order: Bool, may_be_urgent: Bool, tolerance: Tolerance }

fn rows_of(seeds: [Seed]) -> List<Row> {
  seeds.map(seed => Row { id: seed.id, weight: seed.weight, is_urgent: seed.is_urgent })
}

fn is_true(_correct: Tree, other: Tree) -> Bool { other == :bool(true) }

fn Leeway.allowances(self) -> List<Allowance> {
  var allowed: List<Allowance> = [:within("$[*].weight", F64(@tolerance))]
  if @any_id { allowed.push(:anything("$[*].id")) }
  if @any_order { allowed.push(:any_order("$")) }
  if @may_be_urgent { allowed.push(:when("$[*].is_urgent", is_true)) }
  allowed
}

fn Leeway.accepts_row(self, correct: Row, other: Row) -> Bool {
  (@any_id or other.id == correct.id)
    and (other.weight - correct.weight).abs() <= @tolerance
    and (other.is_urgent == correct.is_urgent or (@may_be_urgent and other.is_urgent))
}

fn Leeway.accepts(self, correct: [Row], other: [Row]) -> Bool {
  [first, ..] = correct else return other.is_empty()
  for at, row in other.first_items(if @any_order { other.size } else { 1 }) {
    if @accepts_row(first, row) and @accepts(correct[1..], other[..at] + other[at + 1..]) {
      return true
    }
  }

  false
}

// The damage that the spec names, done by hand.
fn plain_damage(rows: [Row]) -> List<List<Row>> {
  var all: List<List<Row>> = [[]]
  for at, row in rows {
    (before, after) = (rows[..at], rows[at + 1..])
    all.push(before + after)
    all.push(before + [row, row] + after)
    if after.first() is some(next) { all.push(before + [next, row] + after[1..]) }
    all.push(before + [Row { ..row, id: row.weight, weight: row.id }] + after)
    all.push(before + [Row { ..row, id: 0 }] + after)
    all.push(before + [Row { ..row, weight: row.weight + 1 }] + after)
    all.push(before + [Row { ..row, weight: row.weight - 1 }] + after)
    all.push(before + [Row { ..row, is_urgent: not row.is_urgent }] + after)
  }

  all
}

// Stands for assertions of any strength. A modulus of 1 accepts everything.
type Modulus = Int where 1 <= it <= 3

fn passes(correct: [Row], answer: [Row], modulus: Modulus) -> Bool {
  (answer.sum(row => row.id + row.weight) - correct.sum(row => row.id + row.weight)) % modulus == 0
}

test "just the wrong answers are scored, and just those that pass are reported" (
  seeds: Seeds,
  leeway: Leeway,
  modulus: Modulus,
) {
  correct = rows_of(seeds)
  var seen = List<List<Row>>()
  report = strength.measure(correct, leeway.allowances(), answer => {
    seen.push(answer)
    check("passes", passes(correct, answer, modulus))
  })

  scored = seen[1..]
  expect seen[0] == correct
  expect scored.all(answer => answer != correct and not leeway.accepts(correct, answer))
  expect plain_damage(correct).all(answer => leeway.accepts(correct, answer) or scored.has(answer))

  expect wrong_answers(report) == scored.filter(answer => passes(correct, answer, modulus))
  expect report.caught() == scored.count(answer => not passes(correct, answer, modulus))
  expect report.parts.all(
    part => part.tally.accepted == report.accepted.count(damage => damage.place == part.place)
  )
  expect_sound_suggestions(report, correct)
}

test "no suggestion rejects an acceptable answer" (seeds: Seeds, leeway: Leeway, shifts: Seeds) {
  correct = rows_of(seeds)
  var other = copy correct
  for at, shift in shifts.first_items(other.size) {
    if leeway.any_id { other[at].id += shift.id }
    if leeway.may_be_urgent and shift.is_urgent { other[at].is_urgent = true }
    other[at].weight += shift.weight.clamp(-leeway.tolerance, leeway.tolerance)
  }

  if leeway.any_order { other.reverse() }
  expect leeway.accepts(correct, other)

  report = strength.measure(correct, leeway.allowances(), _ => {})
  expect report.suggestions.all(suggestion => suggestion.holds(other))
}

test "the rules hold for JSON of any shape" (
  sample: Sample,
  any_order: Bool,
  tolerance: Tolerance,
) {
  correct = sample.tree()
  var allowed: List<Allowance> = [:within("$", F64(tolerance) / 8.0), :anything("$.*.*")]
  if any_order {
    allowed.extend([Allowance.any_order("$"), :any_order("$[*]")])
  }

  report = strength.measure(correct, allowed, _ => {})
  expect not report.accepted.is_empty()
  expect report.accepted.all(
    damage => not report.wrong_answer(damage).root().equals(correct.root())
  )
  expect_sound_suggestions(report, correct)
}
