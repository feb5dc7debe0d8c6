#!/bin/sh
# A program that calls the meter is proved and released, and prints the right report.

. test/helpers/projects.sh

# Prints the README's block number $2 of the language $1.
readme_block() {
  awk -v fence="\`\`\`$1" -v wanted="$2" \
    '/^```/ { inside = ($0 == fence && ++seen == wanted); next } inside' \
    "$package/README.md"
}

new_project first_example <<END
$(readme_block stet 1)
END
expect_released
expect_output "Caught 9 of 27 wrong answers (33%)."
run stet run
[ "$(cat "$projects/log")" = "$(readme_block text 1)" ] || fail "it should print the README's report"
readme_block stet 2 > src/main.tests
run stet test
grep -q "1 test passed" "$projects/log" || fail "the README's adopted suggestions should pass"

# The README warns of this.
sed 's/strength.check("is in order", \(.*\))$/expect \1/' src/main.tests > src/expect.tests
! stet test src/expect.tests > "$projects/log" 2>&1 || fail "an expect should fail the whole test"
grep -q '| expect numbers.is_sorted()' "$projects/log" || fail "it should be the expect that fails"

new_project order <<'END'
import json { Json }
import you/strength

data Line { sku: Text, qty: Int, note: Text? }
data Order is Json { id: Int, lines: List<Line>, tags: Set<Text> }

fn main() {
  order = Order { id: 7, lines: [Line { sku: "a", qty: 2, note: none }], tags: Set.of(["x", "y"]) }
  report = strength.measure(order, answer => strength.check("has its id", answer.id == 7))
  Console.print("{report}")
}
END
expect_released
expect_output "Caught 5 of 30 wrong answers (16%)."

new_project folder <<'END'
import json { Json }
import you/strength

data Folder is Json { name: Text, folders: List<Folder> }

fn main() {
  folder = Folder { name: "a", folders: [Folder { name: "b", folders: [] }] }
  report = strength.measure(folder, answer => strength.check("has its name", answer.name == "a"))
  Console.print("{report}")
}
END
expect_released
expect_output "Caught 4 of 12 wrong answers (33%)."

new_project trees <<'END'
import json { Tree }
import you/strength

fn main() {
  trees = [json.decode<Tree>("[1.5,2]"), json.decode<Tree>("[]")]
  reports = strength.measure_all(trees, [:any_order("$"), :within("$", 0.25)], (_, _) => {})
  for index, report in reports {
    all_pass = report.suggestions.all(suggestion => suggestion.holds(trees[index]))
    Console.print("{report.caught()} of {report.caught() + report.accepted.size}, {all_pass}")
  }
}
END
expect_released
expect_output "0 of 24, true" "0 of 2, true"

new_project only_in_tests <<'END'
fn main() { Console.print("word") }
END
readme_block stet 3 > src/main.tests
expect_released
expect_output "word"
run stet test
grep -q "1 test passed" "$projects/log" || fail "the README's test should run"
