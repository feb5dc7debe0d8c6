// Measures how strong a test's assertions are, by damaging a correct output and seeing which of the
// wrong answers they accept.
//
//     report = strength.measure(sorted, numbers => strength.check("in order", numbers.is_sorted()))

pub module

import json { Json }
import ./allowances { Rule }
import ./damages
import ./fills { OwnFill }
import ./places
import ./reports
import ./scoring
import ./subjects { Subject }
import ./suggestions

pub type Allowance = allowances.Allowance
pub type BadAllowance = allowances.BadAllowance
pub type Sample = fills.Sample
pub type Report<T: Json + Equal + Owned> = reports.Report<T>
pub type Suggestion = suggestions.Suggestion
pub type Part = reports.Part
pub type Status = reports.Status
pub type Tally = reports.Tally
pub type Place = places.Place
pub type Step = places.Step
pub type Damage = damages.Damage
pub type Change = damages.Change
pub type Kind = damages.Kind

// What `check` fails with.
pub data Rejected { assertion: Text }

Rejected is Shown {
  fn text(self) -> Text { "the assertion {json.quote(@assertion)} doesn't hold" }
}

// Makes one assertion. Like a failed `expect`, one that doesn't hold skips those after it, so check
// a list's size before you index it.
pub fn check(assertion: Str, holds: Bool) fails Rejected {
  if not holds { fail Rejected { assertion } }
}

// The first assertion that rejected a correct output, with that output's index.
pub data FalseAlarm { output: Size, assertion: Text }

// Why nothing was scored.
pub type Refusal =
  | rejects_original(List<FalseAlarm>)
  | unsupported_output(Size)
  | too_long_for_tolerance(output: Size, place: Place)

Refusal is Shown {
  fn text(self) -> Text {
    match self {
      :rejects_original(alarms) => alarms
        .map(alarm => "{json.quote(alarm.assertion)} rejects correct output {alarm.output}")
        .join(", and ")
      :unsupported_output(index) =>
        "output {index} doesn't read back from its JSON as an equal value. It may have a skipped "
          + "field, a NaN or raw JSON with needless spaces or escapes, or be nested too deeply"
      :too_long_for_tolerance(index, place) =>
        "the number at {place} in output {index} has too many digits, or too large an exponent, "
          + "for a tolerance. Narrow the tolerance's pattern so that it doesn't cover that part"
    }
  }
}

// Damages `output` in every way that this package knows, and runs `assertions` on each wrong
// answer. They reject one by failing, with `check` or in any other way. If they fail in another way
// on `output` itself, that failure is passed on. Each of `samples` is tried as an extra fill.
pub fn measure<T: Json + Equal + Copy + Owned, E>(
  output: T,
  allowed: [Allowance] = [],
  samples: [Sample] = [],
  assertions: fn(T) fails Rejected | E,
) -> Report<T> fails Refusal | BadAllowance | E {
  // Without this, a user's own claim about the output takes a long search if that's a Map.
  claim if succeeds { identical(result.output(), output) }

  var only = measure_all([output], allowed, samples, (_, answer) => assertions(answer))
  only.remove(0)
}

// Does what `measure` does for each of several outputs, and scores none unless all of them pass.
// The assertions are also given the output's index, so that they can look up the input it came
// from.
pub fn measure_all<T: Json + Equal + Copy + Owned, E>(
  outputs: [T],
  allowed: [Allowance] = [],
  samples: [Sample] = [],
  assertions: fn(Size, T) fails Rejected | E,
) -> List<Report<T>> fails Refusal | BadAllowance | E {
  claim if succeeds { result.size == outputs.size }
  claim if succeeds {
    every index, report in result { identical(report.output(), outputs[index]) }
  }

  // Every output is measured under all of the allowances.
  claim if succeeds {
    every report in result {
      report.subject.rules.size == allowed.size and every at, allowance in allowed {
        identical(report.subject.rules[at], allowances.parse(allowance))
      }
    }
  }

  // A report lists nothing that the assertions reject, and leaves out no wrong answer that they
  // pass.
  claim if succeeds {
    every index, report in result {
      every damage in report.accepted {
        report.subject.gets_verdict(damage, answer => passes(index, answer, assertions), true)
      }
    }
  }

  claim if succeeds {
    every index, report in result {
      every place in report.subject.parts {
        report.subject.are_settled(
          report.subject.propose(place),
          report.accepted,
          answer => passes(index, answer, assertions),
        )
      }
    }
  }

  alarms = false_alarms(outputs, assertions)
  if not alarms.is_empty() { fail Refusal.rejects_original(alarms) }

  rules = allowed.map(allowances.parse)
  prove rules.size == allowed.size
    and every at, allowance in allowed { identical(rules[at], allowances.parse(allowance)) }

  subjects = subjects_of(outputs, rules, samples.map(fills.parse))
  var scored = List<Report<T>>()
  for index, subject in subjects {
    invariant scored.size == index
      and every at, report in scored { identical(report.subject, subjects[at]) }

    // A user's program may prove this function for its own types, and these keep that search short.
    invariant every at, report in scored {
      every damage in report.accepted {
        report.subject.gets_verdict(damage, answer => passes(at, answer, assertions), true)
      }
    }

    invariant every at, report in scored {
      every place in report.subject.parts {
        report.subject.are_settled(
          report.subject.propose(place),
          report.accepted,
          answer => passes(at, answer, assertions),
        )
      }
    }

    scored.push(scoring.score(subject, answer => passes(index, answer, assertions)))
  }

  prove every report in scored { identical(report.subject.rules, rules) }
  scored
}

fn subjects_of<T: Json + Equal + Copy + Owned>(
  outputs: [T],
  rules: [Rule],
  own_fills: [OwnFill],
) -> List<Subject<T>> fails Refusal {
  claim never fails Refusal.rejects_original(_)
  claim if succeeds { result.size == outputs.size }
  claim if succeeds {
    every at, subject in result {
      identical(subject.output, outputs[at]) and identical(subject.rules, rules)
    }
  }

  var subjects = List<Subject<T>>()
  for index, output in outputs {
    subject = Subject.of(output, rules, own_fills) else fail Refusal.unsupported_output(index)
    if subject.find_too_long() is some(place) { fail Refusal.too_long_for_tolerance(index, place) }
    subjects.push(subject)
  }

  subjects
}

fn false_alarms<T, E>(outputs: [T], assertions: fn(Size, T) fails Rejected | E) -> List<FalseAlarm>
    fails E {
  claim if succeeds {
    result.is_empty() == every index, output in outputs { passes(index, output, assertions) }
  }

  var alarms = List<FalseAlarm>()
  for index, output in outputs {
    assertions(index, output) catch Rejected { assertion } {
      alarms.push(FalseAlarm { output: index, assertion })
    }
  }

  alarms
}

fn passes<T, E>(index: Size, answer: T, assertions: fn(Size, T) fails Rejected | E) -> Bool {
  assertions(index, answer) catch _ { return false }
  true
}
