// An unordered list of equal items takes about as long as one of different items. An argument sets
// the number of items, which has to be even.

import strength

// Takes the best of three runs, since other work may share the machine.
fn time(title: Str, items: List<Int>, accepted: Int, suggestions: Int) -> Duration {
  times = List.filled_by(3, _ => {
    start = Clock.monotonic()
    report = strength.measure(items, [:any_order("$")], _ => {})
    if report.accepted.size != accepted or report.suggestions.size != suggestions {
      panic("the report is wrong")
    }

    Clock.monotonic() - start
  })

  best = times.min() else panic("there are three")
  Console.print("{title}: {best}")
  best
}

fn main() {
  size = match Env.args() {
    [count] => count.to_int() else panic("the argument is a number of items")
    else => 1000
  }

  different = time("different items", List.filled_by(size, at => at), 8 * size - 3, size + 1)
  alternating = time("0, 1, 0, 1, …", List.filled_by(size, at => at % 2), 6 * size + 1, 3)
  sevens = time("sevens", List.filled(size, 7), 5 * size + 4, 2)
  if max(alternating, sevens) > different * 2 { panic("equal items took over twice as long") }
}
