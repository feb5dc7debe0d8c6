# Writes a user's program that calls all that the package offers.

# One output of each sort that the README permits, each on a line of its own.
every_sort='Order { payment: :late(2), lines: [Line { sku: "a", note: none }], bins: Map() }
List.filled(2, Job { retries: 47 })
Sum.plus(:number(1), :number(2))
json.decode<Tree>("[1.5,null]")
7
2.5
some(true)
(1, Set.of([1, 2]))
Map.of_pairs([(Text("a"), List.filled(2, 1.0))])'

# $1 is a claim for the function that measures, or is empty, and $2 has the outputs.
every_use() {
  claim=$1
  cat <<END
import json { Json, Tree }
import you/strength { Allowance, Report }

type Payment = paid | open | late(Int)
type Sum is Json = number(Int) | plus(Sum, Sum)
data Line { sku: Text, qty: u8 = 1, weight: F64 = 0.5, note: Text? }
data Order is Json { payment: Payment, lines: List<Line>, bins: Map<Int, Set<Text>> }
data Job { retries: Int = 50, total: i128 = 0, steps: List<Job> = [] }
Job is Json { omits_defaults = true }

fn is_text(_correct: Tree, other: Tree) -> Bool { other is :text(_) }

// The assertions have effects and failures of their own.
fn measured<T: Json + Equal + Copy + Owned>(output: T) -> Report<T> {
  $claim

  allowed: List<Allowance> = [
    :anything("\$.id"),
    :any_order("\$"),
    :within("\$", 0.5),
    :when("\$.*", is_text),
  ]

  var runs = 0
  report = strength.measure(output, allowed, answer => {
    runs += 1
    if answer != output { Console.print("run {runs}") }
    _ = json.decode<Bool>("true")
    strength.check("is early", runs < 3)
  })

  samples = [strength.Sample { pattern: "\$.*", value: json.from_int(3) }]
  again = strength.measure_all([output], allowed, samples, (_, answer) => {
    for suggestion in report.suggestions { strength.check("{suggestion}", suggestion.holds(answer)) }
  })

  for each in again { Console.print("{each} {each.score() else 0.0} {each.unused_patterns()} {each.unfilled}") }
  for part in report.unguarded() { Console.print("{part.place} {part.status()}") }
  for damage in report.accepted {
    Console.print("{damage} {damage.kind()} {report.wrong_answer(damage) == report.output()}")
  }

  report
}

fn main() {
  Console.print("measuring")
$(printf '%s\n' "$2" | sed 's/.*/  _ = measured(&)/')
}
END
}

# With a claim of its own, a program has to prove many of the package's again, for its own types and
# without proofs/found/. One that takes a long search there might be lost in the next program.
expect_released_with_claims() {
  new_project with_claims <<END
must terminate

$(every_use 'claim if succeeds { identical(result.output(), output) }' "$1")
END
  export STET_CACHE="$projects/cache"  # A user's cache has none of these proofs either.
  run stet prove
  [ ! -e proofs/found ] || fail "these proofs took a long search: $(ls proofs/found)"
  expect_released
  expect_output "measuring"
}
