// An answer within a tolerance is acceptable, however its number is written and wherever it lies.

import json { Json }
import strength { Report, check, measure }
import ./fills { accepted, suggested }

type Long = short(Int) | long(i128)
Long is Json { tag = :untagged }

fn measure_long(low: i128, high: i128) -> Report<Long> {
  measure(Long.long(100), [:within("$", 5.0)], answer => {
    check("is near", answer is :long(number) and low <= number <= high)
  })
}

test "a tolerance covers an i128 in an untagged variant" {
  expect measure_long(95, 105).score() == 1.0

  loose = measure_long(92, 108)
  expect accepted(loose) == [`nudge $ to "106"`, `nudge $ to "94"`]
  expect suggested(loose) == ["$ is 100 ± 5"]
  expect loose.suggestions[0].holds(Long.long(each(95, 101, 105)))
  expect not loose.suggestions[0].holds(each(Long.long(106), :long(94), :short(100)))
}
