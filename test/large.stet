// Measures large outputs, and prints how long each takes. An argument sets the number of rows.

import json { Json }
import strength { Allowance }

data Row is Json { id: Int, name: Text, weight: F64, is_urgent: Bool }

fn row(id: Int) -> Row {
  Row { id, name: "row {id}", weight: F64(id) + 0.25, is_urgent: id % 2 == 0 }
}

data Sparse { id: Int, name: Text = "row", weight: F64 = 0.25, is_urgent: Bool = false }
Sparse is Json { omits_defaults = true }

data Hollow is Json { id: Int, note: Text?, limit: Int?, tags: List<Text> = [] }

// With no assertions, every wrong answer needs a suggestion, which is the most work.
fn time<T: Json + Equal + Copy + Owned>(title: Str, rows: List<T>, allowed: [Allowance]) {
  start = Clock.monotonic()
  report = strength.measure(rows, allowed, _ => {})
  if report.score() != 0.0 or not report.suggestions.all(suggestion => suggestion.holds(rows)) {
    panic("the report is wrong")
  }

  Console.print(
    "{title}: {report.parts.size} parts, {report.accepted.size} wrong answers, {Clock.monotonic() - start}"
  )
}

fn main() {
  size = match Env.args() {
    [count] => count.to_int() else panic("the argument is a number of rows")
    else => 100
  }

  rows = List.filled_by(size, row)
  time("in order", rows, [])
  time("defaults left out", List.filled_by(size, id => Sparse { id }), [])
  time(
    "nones and empty lists",
    List.filled_by(size, id => Hollow { id, note: none, limit: none }),
    [],
  )
  time("any order, with a tolerance", rows, [:any_order("$"), :within("$", 1.0)])
  time("any order, all alike", List.filled(size, row(1)), [:any_order("$")])
  time("all alike, with a tolerance", List.filled(size, row(1)), [:within("$", 1.0)])
  time("twins that can't be joined", List.filled_by(5 * size, at => at / 2), [])
  time("overlapping tolerances", List.filled_by(size, at => at), [
    :any_order("$"),
    :within("$", 1.0),
  ])
}
