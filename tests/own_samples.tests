// A user's own sample is tried in place of each part that its pattern names.

import json { Json, Tree }
import random
import strength { BadAllowance, Sample, check }
import ../helpers { accepted, caught, tree, wrong_answers }
import ./cases { Case }
import ./contacts { Email, check_name, contact, sample }

test "my own sample fills a none that the package's doesn't fit" {
  expect caught(strength.measure(contact, check_name)) == "4 of 4"

  report = strength.measure(contact, samples: [sample("$.backup", `"a@b.c"`)], check_name)
  expect caught(report) == "4 of 5" and accepted(report) == [`fill $.backup with "a@b.c"`]

  unfit = strength.measure(contact, samples: [sample("$.backup", `"nope"`)], check_name)
  expect caught(unfit) == "4 of 4"
}

test "a sample may be unchanged, allowed or an answer that the part already got" {
  samples = ["3", "3.05", "3.2", "3.5"].map(source => sample("$", source)) + [sample("$.nope", "1")]
  report = strength.measure(3.0, [:within("$", 0.1)], samples, number => {
    check("is close", (number - 3.0).abs() < 0.9)
  })

  expect caught(report) == "5 of 8" and report.unused_patterns() == ["$.nope"]
  expect wrong_answers(report) == [3.2, 2.8, 3.5]
  expect report.parts[0].tally.unchanged == 1 and report.parts[0].tally.allowed == 1
  expect "{report}".ends_with("name no part:\n  $.nope")
}

test "an answer counts once, even if a sample writes it another way" {
  output = Set<Int>.of([1, 2, 3])
  samples = ["[3,2]", "[4,3,2,1]", "[7,8]", "[8,7]"].map(source => sample("$", source))
  plain = accepted(strength.measure(output, _ => {}))
  expect accepted(strength.measure(output, [], samples, _ => {}))
      .filter(damage => not plain.has(damage))
    == ["fill $ with [7,8]"]
}

test "a sample with a malformed pattern is refused" {
  expect strength.measure(3.0, samples: [sample("$[", "1")], _ => {}) fails BadAllowance.pattern(
    "$["
  )
}

test "every output gets the samples" {
  outputs: List<List<Email?>> = [[none], [], [none, "b@c"]]
  reports = strength.measure_all(outputs, samples: [sample("$[*]", `"a@b"`)], (_, _) => {})
  expect reports.map(report => accepted(report).filter(damage => damage.starts_with("fill")))
    == [[`fill $[0] with "a@b"`], [], [`fill $[0] with "a@b"`, `fill $[1] with "a@b"`]]
  expect reports.map(report => report.unused_patterns().size) == [0, 1, 0]
}

data Strict { next: List<Strict>, pair: (Int, Int)?, limit: Int? }
Strict is Json { null_is_none = false }

test "a sample of the wrong shape, or one that's too deep, is just impossible" {
  var deep = tree(`{"next":[]}`)
  for _ in 0..300 { deep = json.from_members([("next", Tree.list([deep]))]) }
  output = Strict { next: [], pair: none, limit: none }
  samples = [Sample { pattern: "$", value: deep }, sample("$.pair", "[1]"), sample("$.next", "[7]")]
  (plain, sampled) =
    (strength.measure(output, _ => {}), strength.measure(output, [], samples, _ => {}))
  expect sampled.accepted == plain.accepted
  expect sampled.parts.sum(part => part.tally.impossible)
    == plain.parts.sum(part => part.tally.impossible) + 3
}

test "a drawn sample counts just if it's a wrong answer, and only once" (seed: u64) {
  var rng = random.new(seed)
  case = Case.draw(edit rng)
  plain = strength.measure(case.correct, case.allowances(), _ => {})
  answer = case.draw_answer(edit rng, slip: 0.1)
  own = Sample { pattern: "$", value: answer }
  report = strength.measure(case.correct, case.allowances(), [own, own], _ => {})

  is_known = plain.accepted.any(
    damage => damage.place.steps.is_empty() and plain.wrong_answer(damage) == answer
  )
  extra = report.accepted.filter(damage => not plain.accepted.has(damage))
  expect extra.map(damage => report.wrong_answer(damage))
    == if is_known or case.accepts(answer) { [] } else { [answer] }
}

data Counted is Json { counts: Map<Text, Int> }

test "my own sample comes after all of a map's other damage" {
  output = Counted { counts: Map.of_pairs([("a", 1), ("c", 2)]) }
  report = strength.measure(output, samples: [sample("$.counts", `{"z":9}`)], _ => {})
  expect report.accepted.size == 23
  expect report.accepted.filter(each => "{each.place}" == "$.counts").map(each => "{each}") == [
    "swap $.counts.a and $.counts.c",
    `blank $.counts to {}`,
    `add "x": 1 to $.counts`,
    `nudge key "a" of $.counts to "a "`,
    `nudge key "a" of $.counts to ""`,
    `nudge key "a" of $.counts to "A"`,
    `nudge key "a" of $.counts to "b"`,
    `nudge key "c" of $.counts to "c "`,
    `nudge key "c" of $.counts to ""`,
    `nudge key "c" of $.counts to "C"`,
    `nudge key "c" of $.counts to "d"`,
    `fill $.counts with {"z":9}`,
  ]
}
