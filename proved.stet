// This file is only here for its proofs. The other claims are about the package's insides, and
// these say the same of what a user is given. That needs a particular type of output, which is a
// list of Ints, and particular assertions.

import ./allowances
import ./conversions { text_of }
import ./scoring
import ./strength { Allowance, Damage, Report }
import ./subjects { Subject }

// Measures one output, with the assertion of the README's first example.
pub fn measure_one(output: List<Int>, allowed: [Allowance]) -> Report<List<Int>> {
  claim if succeeds {
    every damage in result.accepted { result.wrong_answer(damage) != output }
  }

  // `measure` passes on the output, all of the allowances and the assertions.
  claim if succeeds { result.output() == output }
  claim if succeeds {
    result.subject.rules.size == allowed.size and every at, allowance in allowed {
      identical(result.subject.rules[at], allowances.parse(allowance))
    }
  }

  claim if succeeds {
    every damage in result.accepted { result.wrong_answer(damage).is_sorted() }
  }

  claim if succeeds {
    every place in result.subject.parts {
      result.subject.are_settled(
        result.subject.propose(place),
        result.accepted,
        numbers => numbers.is_sorted(),
      )
    }
  }

  // Running a suggestion on the correct output gives an answer, and that's a pass.
  claim if succeeds {
    every suggestion in result.suggestions {
      suggestion.holds(output) returns _ and suggestion.holds(output)
    }
  }

  claim if succeeds {
    every suggestion in result.suggestions {
      every damage in suggestion.catches { not suggestion.holds(result.wrong_answer(damage)) }
    }
  }

  strength.measure(output, allowed, numbers => strength.check("in order", numbers.is_sorted()))
}

// Stands for any assertions at all on lists of Ints, by listing the answers that they reject for
// each output.
pub fn measure_against(
  outputs: [List<Int>],
  allowed: [Allowance],
  rejected: [(Size, List<Int>)],
) -> List<Report<List<Int>>> {
  // The assertions are blamed just when they reject a correct output, and then nothing is scored.
  spec is_false_alarm = any index, output in outputs { rejected.has((index, output)) }

  claim (fails strength.Refusal.rejects_original(_)) == is_false_alarm
  claim if is_false_alarm { scoring.score never called }

  claim if succeeds { result.map(report => report.output()) == outputs }

  // Nothing that was declared acceptable is reported, or rejected by a suggestion.
  // - That leaves out a suggestion that asks for several of one item.
  claim if succeeds {
    every report in result {
      every damage in report.accepted { not report.subject.allows(report.wrong_answer(damage)) }
    }
  }

  claim if succeeds {
    every report in result {
      every suggestion in report.suggestions {
        every answer: List<Int> {
          if report.subject.allows(answer) and suggestion.holds(answer) returns passes {
            passes or suggestion.counts_repeats()
          }
        }
      }
    }
  }

  // Nothing that they reject is reported.
  claim if succeeds {
    every index, report in result {
      every damage in report.accepted { not rejected.has((index, report.wrong_answer(damage))) }
    }
  }

  // Every wrong answer that's proposed is reported, unless they reject it.
  claim if succeeds {
    every index, report in result {
      every place in report.subject.parts {
        every damage in report.subject.propose(place) {
          is_reported_or_rejected(report, damage, index, rejected)
        }
      }
    }
  }

  reports = strength.measure_all(outputs, allowed, (index, answer) => {
    strength.check("isn't rejected", not rejected.has((index, copy answer)))
  })

  prove every index, report in reports {
    every place in report.subject.parts {
      every damage in report.subject.propose(place) {
        is_reported_or_rejected(report, damage, index, rejected)
      }
    }
  } by {
    settled_by_value(report, damage, index, rejected)
  }

  reports
}

spec fn is_reported_or_rejected(
  report: Report<List<Int>>,
  damage: Damage,
  index: Size,
  rejected: [(Size, List<Int>)],
) -> Bool {
  opaque

  if report.subject.is_wrong(damage) and report.subject.damaged(damage) is some(answer) {
    rejected.has((index, answer))
      or any listed in report.accepted { report.subject.damaged(listed) == answer }
  } else {
    true
  }
}

// Scoring tells answers apart by their JSON, and no two lists of Ints share that.
proof fn settled_by_value(
  report: Report<List<Int>>,
  damage: Damage,
  index: Size,
  rejected: [(Size, List<Int>)],
) {
  spec subject = report.subject

  require not subject.is_wrong(damage)
    or subject.is_settled(
      subject.json_after(damage),
      report.accepted,
      answer => not rejected.has((index, answer)),
    )

  claim is_reported_or_rejected(report, damage, index, rejected)

  prove every twin: Damage {
    if subject.is_wrong(damage)
        and subject.is_wrong(twin)
        and subject.json_after(twin) == subject.json_after(damage) {
      subject.damaged(twin) == subject.damaged(damage)
    }
  } by {
    same_json_is_same_answer(subject, twin, damage)
  }
}

proof fn same_json_is_same_answer(subject: Subject<List<Int>>, twin: Damage, damage: Damage) {
  require subject.is_wrong(twin), subject.is_wrong(damage)
  require subject.json_after(twin) == subject.json_after(damage)
  claim subject.damaged(twin) == subject.damaged(damage)

  if subject.damaged(twin) is some(a) and subject.damaged(damage) is some(b) {
    // A wrong answer has been written as JSON, so these aren't the empty stand-ins.
    if text_of(a) is some(first) and text_of(b) is some(second) {
      prove first.bytes == second.bytes
      json_tells_apart(a, b)
      prove a == b
    } else {
      prove false
    }
  }
}

proof fn json_tells_apart(a: List<Int>, b: List<Int>) {
  claim if text_of(a) is some(first)
      and text_of(b) is some(second)
      and first.bytes == second.bytes {
    a == b
  }
}
