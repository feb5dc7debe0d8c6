// A field that's left out because it holds its default is measured as if it were written.

import json { Json }
import strength { Allowance, check }
import ../helpers { suggested, wrong_answers }
import ./sealed { Sealed }

data Job { retries: Int = 50 }
Job is Json { omits_defaults = true }

data Point { x: Int = 0, y: Int = 0 }
Point is Json { omits_defaults = true }

data User { name: Text, is_admin: Bool = false }
User is Json { omits_defaults = true }

test "a default that's within a tolerance doesn't count against a test" {
  report = strength.measure(Job { retries: 47 }, [:within("$.retries", 5.0)], job => {
    check("is close", (job.retries - 47).abs() <= 5)
  })

  expect report.caught() == 7 and report.accepted.is_empty() and report.suggestions.is_empty()
}

test "a default that's outside a tolerance does" {
  report = strength.measure(Job { retries: 44 }, [:within("$.retries", 5.0)], _ => {})
  expect report.caught() == 0 and report.accepted.size == 8
  expect report.accepted.any(damage => "{damage}" == "drop $.retries")
}

test "a suggestion accepts a default that's within its tolerance" {
  report = strength.measure(Job { retries: 47 }, [:within("$.retries", 5.0)], _ => {})
  expect suggested(report) == ["$.retries is 47 ± 5"] and report.suggestions[0].holds(Job {})
}

fn check_points(correct: [Point], answer: [Point]) {
  check("has two points", answer.size == 2)
  for at, point in answer {
    check("is close", (point.x - correct[at].x).abs() <= 1 and (point.y - correct[at].y).abs() <= 1)
  }
}

test "a field that's left out is a part" {
  points = [Point { x: 0, y: 5 }, Point { x: 1, y: 5 }]
  report = strength.measure(points, [:within("$", 1.0)], answer => check_points(points, answer))
  expect report.caught() == 19 and report.accepted.is_empty()
  expect report.parts.any(part => "{part.place}" == "$[0].x")

  // Unlike an array, a List can also lose or repeat either point, be empty, or get a third.
  listed = strength.measure<List<Point>>(
    points,
    [:within("$", 1.0)],
    answer => check_points(points, answer),
  )
  expect listed.caught() == 19 + 6 and listed.accepted.is_empty()
}

test "a suggestion gives a left-out field its tolerance" {
  far = Point { x: 7, y: 9 }
  allowed: List<Allowance> = [:within("$", 1.0), :any_order("$")]
  report = strength.measure<List<Point>>([Point { x: 0, y: 5 }, far], allowed, _ => {})
  expect report.suggestions.all(each => each.holds([far, Point { x: 1, y: 5 }]))
  expect report.suggestions.any(each => {
    "{each}" == `$ contains {"x": 0 ± 1, "y": 5 ± 1}`
      and not each.holds([Point { x: 2, y: 5 }, far])
  })
}

test "a test that never checks a left-out field doesn't get a perfect score" {
  report = strength.measure(User { name: "a" }, user => check("has its name", user.name == "a"))
  expect report.caught() == 4
  expect report.accepted.map(damage => "{damage}") == ["nudge $.is_admin to true"]
  expect suggested(report) == ["$.is_admin == false"]
}

fn is_greater(correct: json.Tree, other: json.Tree) -> Bool {
  correct.as_int() is some(a) and other.as_int() is some(b) and b > a
}

test "a pattern names a left-out field, and a function is given its value" {
  report =
    strength.measure(Job { retries: each(47, 50) }, [:when("$.retries", is_greater)], _ => {})
  expect report.unused_patterns().is_empty() and not report.accepted.is_empty()
  expect report.accepted.all(
    damage => report.wrong_answer(damage).retries < report.output().retries
  )
}

data Folder<omits> { folders: List<Folder<omits>> = [] }
Folder<omits> is Json { omits_defaults = omits == 1 }

fn nested<omits>(depth: Int) -> Folder<omits> {
  var folder = Folder<omits> {}
  for _ in 1..depth { folder = Folder<omits> { folders: [folder] } }
  folder
}

fn expect_depth_limit<omits>() {
  report = strength.measure(nested<omits>(50), _ => {})
  expect report.parts.size == 100
  expect strength.measure([nested<omits>(50)], _ => {}) fails :unsupported_output(0)
}

test "an empty list that's left out counts toward the limit of 100 levels" {
  expect_depth_limit<0>()
  expect_depth_limit<1>()
}

test "where a type can't say what it left out, a default that's among the nudges is still allowed" {
  expect strength.measure(Sealed { held: Job {} }, _ => {}).parts.size == 1

  report = strength.measure(Sealed { held: Job { retries: 49 } }, [:within("$", 1.0)], _ => {})
  expect not report.accepted.any(damage => report.wrong_answer(damage).held.retries == 50)
  expect report.suggestions.all(each => each.holds(Sealed { held: Job {} }))
  expect suggested(report) == ["$.retries is (49 ± 1, or absent)"]
}

data Queue { waiting: Int = 0 }
Queue is Json { omits_defaults = true }

test "a tolerance covers a field's default, which JSON may leave out" {
  report = strength.measure(Queue { waiting: 1 }, [:within("$", 1.0)], answer => {
    check("is close", 0 <= answer.waiting <= 2)
  })

  expect wrong_answers(report) == []
}

data Retry is Json { attempts: Int = 3 }

test "a suggestion rejects what the assertions saw, with its defaults filled in" {
  report = strength.measure(
    Retry { attempts: 9 },
    answer => check("isn't the default", answer.attempts == 9 or answer.attempts == 3),
  )
  expect wrong_answers(report) == [Retry {}, Retry {}]
  expect suggested(report) == ["$.attempts == 9"] and not report.suggestions[0].holds(Retry {})
}
