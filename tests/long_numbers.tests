// Arithmetic on a number of over 5,000 digits, or with an exponent beyond 5,000, isn't attempted.

import json { Json, Tree }
import strength { Allowance }
import ../helpers { tree }

// Returns the message that the call fails with, or none if it doesn't.
fn refusal<T: Json + Equal + Copy + Owned>(output: T, allowed: [Allowance]) -> Text? {
  var runs = 0
  _ = strength.measure(output, allowed, _ => runs += 1) catch problem {
    expect runs <= 1  // Only the correct output may have been tried.
    return "{problem}"
  }

  none
}

test "a tolerance on a number that's too long for one is refused" {
  expect refusal(tree(`{"a":1e-6000,"b":2}`), [:within("$", 1.0)]) is some(message)
    and message.contains("$.a")
}

test "a long number that no tolerance covers is measured" {
  report = strength.measure(tree(`{"a":1e-6000,"b":2}`), [:within("$.b", 1.0)], _ => {})
  expect report.caught() == 0 and report.accepted.size == 12
}
