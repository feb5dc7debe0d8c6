// Arithmetic on a number of over 5,000 digits, or with an exponent beyond 5,000, isn't attempted.

import json { Json, Tree }
import random
import strength { Allowance }
import ../helpers { all_wrong_answers, tree }
import ./cases { Case }
import ./model

// Returns the message that the call fails with, or none if it doesn't.
fn refusal<T: Json + Equal + Copy + Owned>(output: T, allowed: [Allowance]) -> Text? {
  var runs = 0
  _ = strength.measure(output, allowed, _ => runs += 1) catch problem {
    expect runs <= 1  // Only the correct output may have been tried.
    return "{problem}"
  }

  none
}

test "a tolerance on a number that's too long for one is refused" {
  expect refusal(tree(`{"a":1e-6000,"b":2}`), [:within("$", 1.0)]) is some(message)
    and message.contains("$.a")
}

test "a long number that no tolerance covers is measured" {
  report = strength.measure(tree(`{"a":1e-6000,"b":2}`), [:within("$.b", 1.0)], _ => {})
  expect report.caught() == 0 and report.accepted.size == 12
}

test "a long number is refused just if a tolerance reaches it, wherever it lies" (seed: u64) {
  var rng = random.new(seed)
  case = Case.draw(edit rng)
  parts = strength.measure(case.correct, _ => {}).parts
  place = parts[rng.below(parts.size)].place
  var leaves = copy case.leaves, path = List<Text>()
  for step in place.steps {
    (selector, name) = match step {
      :field(name) => (model.Selector.field(name), name)
      :item(index) => (model.Selector.item(index), "{index}")
    }

    leaves = model.inside(leaves, selector)
    path.push(name)
  }

  long = rng.choice<Text>(["1e-5001", "-1e5001", "7".repeat(5001)]) else panic("there are three")
  var output = copy case.correct
  _ = output.edit_at(path.map(name => name[..]), (edit part) => part = tree(long))
  message = refusal(output, case.allowances())
  if model.leeways_here(leaves).any(leeway => leeway is :within(_)) {
    expect message is some(text) and text.contains(" {place} ")
  } else {
    expect message is none
  }
}

// JSON writes this in quotes, as it does an i128, but it may be of any length.
type Digits { digits: Text }

Digits is Shown, FromText {
  is_number = true
  fn text(self) -> Text { copy @digits }
  fn read(text: Str) -> Digits? { Digits { digits: text } }
}

test "a long number in quotes is refused too, and a text that spells one isn't" {
  digits = "7".repeat(5001)
  expect refusal([Digits { digits }], [:within("$", 1.0)]) is some(text) and text.contains("$[0]")
  expect refusal([digits], [:within("$", 1.0)]) is none
}

test "no output is scored if a later one is refused" {
  var runs = 0
  outputs = [tree("1"), tree("1e-6000")]
  expect strength.measure_all(
    outputs,
    [:within("$", 1.0)],
    (_, _) => runs += 1,
  ) fails :too_long_for_tolerance(1, _)
  expect runs == outputs.size
}

test "a number that damage makes too long is still within its tolerance" {
  expect not all_wrong_answers(tree("9".repeat(5000)), [:within("$", 1.0)])
    .has(tree("1" + "0".repeat(5000)))

  expect not all_wrong_answers(tree("[1,1e-6000]"), [:within("$[0]", 1.0), :anything("$[1]")])
    .has(tree("[1e-6000,1]"))
}
