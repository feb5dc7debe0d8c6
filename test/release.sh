#!/bin/sh
# A program that calls the meter is proved and released, and prints the right report.

. test/helpers/projects.sh

readme_example() {
  awk -v wanted="$1" '/^```/ { inside = ($0 == "```stet" && ++seen == wanted); next } inside' \
    "$package/README.md"
}

new_project first_example <<END
$(readme_example 1)
END
expect_released
expect_output "Caught 9 of 27 wrong answers (33%)."

new_project order <<'END'
import json { Json }
import you/strength

data Line { sku: Text, qty: Int, note: Text? }
data Order is Json { id: Int, lines: List<Line>, tags: Set<Text> }

fn main() {
  order = Order { id: 7, lines: [Line { sku: "a", qty: 2, note: none }], tags: Set.of(["x", "y"]) }
  report = strength.measure(order, answer => strength.check("has its id", answer.id == 7))
  Console.print("{report}")
}
END
expect_released
expect_output "Caught 5 of 30 wrong answers (16%)."

new_project folder <<'END'
import json { Json }
import you/strength

data Folder is Json { name: Text, folders: List<Folder> }

fn main() {
  folder = Folder { name: "a", folders: [Folder { name: "b", folders: [] }] }
  report = strength.measure(folder, answer => strength.check("has its name", answer.name == "a"))
  Console.print("{report}")
}
END
expect_released
expect_output "Caught 4 of 12 wrong answers (33%)."

new_project trees <<'END'
import json { Tree }
import you/strength

fn main() {
  trees = [json.decode<Tree>("[1.5,2]"), json.decode<Tree>("[]")]
  reports = strength.measure_all(trees, [:any_order("$"), :within("$", 0.25)], (_, _) => {})
  for index, report in reports {
    all_pass = report.suggestions.all(suggestion => suggestion.holds(trees[index]))
    Console.print("{report.caught()} of {report.caught() + report.accepted.size}, {all_pass}")
  }
}
END
expect_released
expect_output "0 of 24, true" "0 of 2, true"

new_project only_in_tests <<'END'
fn main() { Console.print("word") }
END
readme_example 2 > src/main.tests
expect_released
expect_output "word"
run stet test
grep -q "1 test passed" "$projects/log" || fail "the README's test should run"
