// Hands each wrong answer to a test's assertions, and counts what they catch.

import json { Json }
import ./damages { Damage }
import ./fingerprints { Fingerprint }
import ./reports { Part, Report, Tally }
import ./subjects { Subject }

pub fn score<T: Json + Equal + Copy + Owned>(
  subject: Subject<T>,
  passes: fn(T) -> Bool,
) -> Report<T> {
  claim identical(result.subject, subject)
  claim every damage in result.accepted { subject.gets_verdict(damage, passes, true) }
  claim every place in subject.parts {
    subject.are_settled(subject.propose(place), result.accepted, passes)
  }

  var parts = List<Part>(), accepted = List<Damage>()
  for done, place in subject.parts {
    invariant every damage in accepted { subject.gets_verdict(damage, passes, true) }
    invariant every earlier in subject.parts[..done] {
      subject.are_settled(subject.propose(earlier), accepted, passes)
    }

    (tally, passed) = score_part(subject, subject.propose(place), passes)
    parts.push(Part { place, tally })
    accepted.append(passed)
  }

  Report.new(subject, parts, accepted)
}

// Returns the counts for one part's damage, and the damage that passed.
fn score_part<T: Json + Equal + Copy + Owned>(
  subject: Subject<T>,
  proposed: [Damage],
  passes: fn(T) -> Bool,
) -> (Tally, List<Damage>) {
  claim result.0.accepted == result.1.size
  claim every damage in result.1 { subject.is_wrong(damage) }
  claim every damage in result.1 { subject.gets_verdict(damage, passes, true) }
  claim subject.are_settled(proposed, result.1, passes)

  var tally = Tally {}, accepted = List<Damage>(), seen = Set<Fingerprint>()
  for done, damage in proposed {
    invariant every print in seen {
      subject.is_settled(print.whole_json(subject.text), accepted, passes)
    }

    invariant subject.are_settled(proposed[..done], accepted, passes)

    match subject.screen(damage) {
      :impossible => tally.impossible += 1
      :unchanged => tally.unchanged += 1
      :allowed => tally.allowed += 1
      :wrong(answer) => {
        // Dropping either item of [1, 1] gives the same answer, which should only count once.
        if not seen.add(fingerprints.of(answer, subject.text)) { continue }

        if passes(answer) {
          tally.accepted += 1
          accepted.push(damage)
        } else {
          tally.caught += 1
        }
      }
    }
  }

  (tally, accepted)
}
