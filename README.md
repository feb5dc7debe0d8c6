# strength
An assertion strength meter, for Stet programs. It damages a correct output in plausible ways, hands each wrong answer to your test's assertions, and tells you which ones they accept. The code that made the output is never run or changed.

Add it with `stet add DIR you/strength`, where DIR is this folder.

```stet
import you/strength

fn main() {
  sorted: List<Int> = [1, 2, 3]
  report = strength.measure(sorted, numbers => {
    strength.check("is in order", numbers.is_sorted())
  })

  Console.print(report.summary(max_rows: 1))
}
```
```text
Caught 9 of 26 wrong answers (34%).
Not counted: 0 unchanged, 0 allowed, 4 impossible for the type.

Unguarded parts:
  $  accepts 9 of 12
  and 3 more

Suggested assertions:
  $ has 3 items
    catches: drop $[0], giving [2,3] (and 2 more)
    catches: duplicate $[0], giving [1,1,2,3] (and 2 more)
    catches: blank $ to [], giving []
  and 3 more
```
demo/main.stet does the same for an invoice, and then adopts the suggestions.

## Outputs and assertions
An output is a value of any type that has `==` and is `Json`, or a `json.Tree`. Its parts are named as in its JSON, with `$` for the whole. `measure_all(outputs, (index, answer) => …)` returns a report for each of several.

Assertions reject an answer by failing, through `check` or in any other way. If they reject a correct output, the call fails and nothing is scored.

**An assertion mustn't panic,** and it will be given empty lists. So check a list's size before you index it, or use `get`. If you can't, wrap it in `tasks.isolated`, which turns a panic into a failure (in a test, call `sim.allow_panics` too).

| Damage | What's tried |
|-|-|
| Drop | Each item, and each field |
| Duplicate | Each item, beside itself and over the next |
| Swap | Neighboring items, a whole list's order, and fields of the same sort |
| Blank | 0, "", false, [], {} and null |
| Nudge | Numbers by a small step, a sign or a factor of ten. Texts by a character or its case. Bools, and a variant's other cases |

## Allowed differences
```stet
import json { Json, Tree }
import you/strength

data Reading is Json { id: Text, city: Text, degrees: F64, sensors: List<Int> }

fn same_but_for_case(correct: Tree, other: Tree) -> Bool {
  correct.as_text()?.lower_ascii() == other.as_text()?.lower_ascii()
}

test "the assertions leave nothing unguarded" {
  reading = Reading { id: "r-17", city: "Oslo", degrees: 3.5, sensors: [4, 9] }
  allowed: List<strength.Allowance> = [
    :anything("$.id"),
    :when("$.city", same_but_for_case),
    :within("$.degrees", 0.25),
    :any_order("$.sensors"),
  ]

  report = strength.measure(reading, allowed, answer => {
    strength.check("is Oslo", answer.city.lower_ascii() == "oslo")
    strength.check("is about 3.5", (answer.degrees - 3.5).abs() <= 0.25)
    strength.check("has both sensors", answer.sensors.sorted() == [4, 9])
  })

  expect report.unguarded().is_empty()
}
```
A pattern may have `[2]`, `[*]` for every item, `.*` for every field, and `["odd name"]`. `:within` covers every number inside its part. The function for `:when` may be given any JSON, and gets null for a missing field.

## The report
| | |
|-|-|
| `parts`, `unguarded()` | The map. Each part has a `place`, a `tally` and a `status()` |
| `accepted` | All the damage that passed. `wrong_answer(damage)` returns the output that it gave |
| `suggestions` | Each prints as an assertion, lists the damage that it `catches`, and is run by `holds(answer)` |
| `score()` | The share of wrong answers that were caught, or none if there were none |
| `unused_patterns()` | The allowances that name no part of this output |

Each part gets about four wrong answers, and each is a whole copy, so the time grows with the square of the output's size. An optimized build takes about 0.4 s for 500 parts, and 30 s for 5,000. An unordered list with tolerances takes a few times as long, and more if many of its numbers are within reach of each other.

## What's proved
The proofs are checked for lists of Ints and for the types in the demo and test/large.stet, with their assertions.
- No damage that a report lists as accepted equals the correct output, or is one that the allowances accept. Which answers they accept is only tested.
- Each accepted damage is named by a suggestion, and the map's counts of accepted damage add up to the list of it.
- If `check` rejects a correct output, the call fails and nothing is scored. This is proved for the first example's assertion, on any lists.

**Checked on every call:** each suggestion passes on the correct output, and rejects all the damage that it names. It's proved that no report skips this check.

**Only tested,** on examples and against a plain model in tests/rules.tests: what damage is tried, that just the damage which passed is listed, the counts of the rest, that no suggestion rejects an allowed difference, and the report's text.
