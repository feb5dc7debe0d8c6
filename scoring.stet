// Hands each wrong answer to a test's assertions, and counts what they catch.

import json { Json }
import ./damages { Damage }
import ./places { Place }
import ./reports { Part, Report, Tally }
import ./subjects { Fingerprint, Subject }

pub fn score<T: Json + Equal + Copy + Owned>(
  subject: Subject<T>,
  passes: fn(T) -> Bool,
) -> Report<T> {
  claim identical(result.output(), subject.output)

  var parts = List<Part>(), accepted = List<Damage>()
  for place in places.all_in(subject.tree) {
    parts.push(Part { place, tally: score_part(subject, place, edit accepted, passes) })
  }

  Report.new(subject, parts, accepted)
}

fn score_part<T: Json + Equal + Copy + Owned>(
  subject: Subject<T>,
  place: Place,
  edit accepted: List<Damage>,
  passes: fn(T) -> Bool,
) -> Tally {
  claim accepted.size == (old accepted).size + result.accepted
  claim every damage in accepted { (old accepted).has(damage) or subject.is_wrong(damage) }

  var tally = Tally {}, seen = Set<Fingerprint>()
  for damage in subject.propose(place) {
    match subject.screen(damage) {
      :impossible => tally.impossible += 1
      :unchanged => tally.unchanged += 1
      :allowed => tally.allowed += 1
      :wrong(answer) => {
        // Dropping either item of [1, 1] gives the same answer, which should only count once.
        if not seen.add(subject.fingerprint(answer)) { continue }

        if passes(answer) {
          tally.accepted += 1
          accepted.push(damage)
        } else {
          tally.caught += 1
        }
      }
    }
  }

  tally
}
