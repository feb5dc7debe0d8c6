// An answer within a tolerance is acceptable, however its number is written and wherever it lies.

import big { Integer }
import json { Json, QuotedInt }
import strength { Allowance, Report, check, measure }
import u128 { U128 }
import ../helpers { accepted, same_but_for_case, suggested, wrong_answers }
import ./everywhere { Everywhere }

type Long = short(Int) | long(i128)
Long is Json { tag = :untagged }

fn measure_long(low: i128, high: i128) -> Report<Long> {
  measure(Long.long(100), [:within("$", 5.0)], answer => {
    check("is near", answer is :long(number) and low <= number <= high)
  })
}

test "a tolerance covers an i128 in an untagged variant" {
  expect measure_long(95, 105).score() == 1.0

  loose = measure_long(92, 108)
  expect accepted(loose) == [`nudge $ to "106"`, `nudge $ to "94"`]
  expect suggested(loose) == ["$ is 100 ± 5"]
  expect loose.suggestions[0].holds(Long.long(each(95, 101, 105)))
  expect not loose.suggestions[0].holds(each(Long.long(106), :long(94), :short(100)))
}

type Center = Int where 20 <= it <= 1_000_000_000_000
type Reach = Int where 0 <= it <= 9

fn expect_tolerance_everywhere<T: Json + Key + Copy + Owned>(center: Center, reach: Reach) {
  report = measure(Everywhere.new(number<T>(center)), [:within("$", F64(reach))], _ => {})
  wrong_values = everywhere.wrong_values(report)
  for offset in -reach..=reach {
    near = number<T>(center + offset)
    expect wrong_values.all(wrong => not wrong.has(near))
    expect report.suggestions.all(suggestion => suggestion.holds(Everywhere.new(near)))
  }

  // Nothing more is let off than was declared.
  for past in [center - reach - 1, center + reach + 1] {
    expect wrong_values.all(wrong => wrong.has(number<T>(past)))
  }
}

fn number<T: Json + Owned>(value: Int) -> T { json.decode<T>("{value}") }

type Positive = i128 where it > 0

test "every sort of integer has its tolerance, wherever it lies" (center: Center, reach: Reach) {
  expect_tolerance_everywhere<Int>(center, reach)
  expect_tolerance_everywhere<QuotedInt>(center, reach)
  expect_tolerance_everywhere<i128>(center, reach)
  expect_tolerance_everywhere<Positive>(center, reach)
  expect_tolerance_everywhere<U128>(center, reach)
  expect_tolerance_everywhere<Integer>(center, reach)
}

test "so have bytes" (drawn: Center, reach: Reach) {
  center = 20 + drawn % 200
  report = measure(Everywhere<List<u8>>.new([u8(center)]), [:within("$", F64(reach))], _ => {})
  for offset in -reach..=reach {
    near: List<u8> = [u8(center + offset)]
    expect everywhere.wrong_values(report).all(wrong => not wrong.has(near))
    expect report.suggestions.all(suggestion => suggestion.holds(Everywhere.new(near)))
  }
}

test "a text that spells a number has no tolerance, wherever it lies" (center: Center) {
  output = Everywhere<Text>.new("{center}")
  expect accepted(measure(output, [:within("$", 9.0)], _ => {}))
    == accepted(measure(output, _ => {}))
}

test "a tolerance covers an integer that JSON writes in quotes" {
  report = measure<i128>(123, [:within("$", 5.0)], total => check("is close", 118 <= total <= 128))
  expect wrong_answers(report) == []
}

data Address is Json { zip: Text, floor: Int }

test "a tolerance does nothing to a text that spells a number" {
  report = measure(Address { zip: "10115", floor: 3 }, [:within("$", 1.0)], _ => {})
  expect wrong_answers(report).has(Address { zip: "10116", floor: 3 })
}

test "a suggestion gives an integer in quotes its tolerance, as it does an Int" {
  expect suggested(measure<i128>(100, [:within("$", 5.0)], _ => {})) == ["$ is 100 ± 5"]

  allowed: List<Allowance> = [:when("$", same_but_for_case), :within("$", 5.0)]
  expect suggested(measure<i128>(100, allowed, _ => {}))
    == ["$ is (100 ± 5, or what same_but_for_case accepts for it)"]
}

test "a test of an integer in quotes that's looser than its tolerance is found out" {
  report = measure<i128>(100, [:within("$", 5.0)], total => check("is close", 92 <= total <= 108))
  expect report.caught() == 6 and wrong_answers(report) == [106, 94]
  expect suggested(report) == ["$ is 100 ± 5"]
}
