// What a measurement found.

part summaries

import json { Json }
import ./conversions
import ./damages { Damage, Kind }
import ./patterns { Pattern }
import ./places { Place }
import ./subjects { Subject }
import ./suggestions { Suggestion }
import ./unfilled { is_left_unfilled }

// Counts damage by what became of it. Only `caught` and `accepted` bear on a test's score.
pub data Tally {
  caught: Size = 0,
  accepted: Size = 0,
  unchanged: Size = 0,   // It equals the correct output.
  allowed: Size = 0,     // It was declared acceptable.
  impossible: Size = 0,  // The output's type can't hold it.
}

pub data Part { place: Place, tally: Tally }

// If no damage to a part gave a wrong answer, it's exempt if some was allowed, and else untested.
pub type Status = unguarded | partly_guarded | guarded | exempt | untested

pub fn Part.status(self) -> Status {
  if @tally.accepted > 0 {
    return if @tally.caught > 0 { :partly_guarded } else { :unguarded }
  }

  if @tally.caught > 0 { :guarded } else if @tally.allowed > 0 { :exempt } else { :untested }
}

pub type Report<T: Json + Equal + Owned> {
  internal readonly subject: Subject<T>,
  pub readonly parts: List<Part>,  // Every part of the output, in the order that it's written.
  pub readonly accepted: List<Damage>,  // All the wrong answers that passed the assertions.
  pub readonly suggestions: List<Suggestion>,  // Between them, these catch all of those.
  pub readonly unfilled: List<Place>,  // The nones and collections that no fill fitted, in order.
}
  claim every damage in @accepted { @subject.is_wrong(damage) }
  claim every damage in @accepted {
    @subject.damaged(damage) is some(answer) and not @subject.allows(answer)
  }
  claim @accepted.size == @parts.sum(part => part.tally.accepted)
  claim every suggestion in @suggestions { suggestion.is_sound(@subject) }
  claim every suggestion in @suggestions { suggestion.gives_answer(@subject.tree) }
  claim every suggestion in @suggestions { suggestion.is_fair(@subject.expected) }
  claim every suggestion in @suggestions {
    every damage in suggestion.catches { @accepted.has(damage) }
  }
  claim every damage in @accepted {
    suggestions.times_listed(damage, @suggestions) == @accepted.count(each => each == damage)
  }
  // The count above implies this. It's kept so that a user's own proof, which can't name
  // `times_listed`, needn't work it out from a sum.
  claim every damage in @accepted {
    @suggestions.any(suggestion => suggestion.catches.has(damage))
  }
  claim every place in @subject.parts { @unfilled.has(place) == is_left_unfilled(@subject, place) }

internal fn Report.new(
  take subject: Subject<T>,
  take parts: List<Part>,
  take accepted: List<Damage>,
) -> Report<T> {
  proved require every damage in accepted { subject.is_wrong(damage) }
  proved require accepted.size == parts.sum(part => part.tally.accepted)

  Report {
    suggestions: suggestions.suggest(subject, accepted),
    unfilled: unfilled.find_all(subject),
    subject,
    parts,
    accepted,
  }
}

// Returns the correct output that was measured.
pub fn Report.output(self) -> read T { @subject.output }

// Returns how many wrong answers the assertions rejected.
pub fn Report.caught(self) -> Int { @parts.sum(part => part.tally.caught) }

// Returns the share of wrong answers that were caught, from 0 to 1, or none if there were none.
pub fn Report.score(self) -> F64? {
  wrong = @caught() + @accepted.size
  if wrong == 0 { none } else { F64(@caught()) / F64(wrong) }
}

// Returns the parts where some wrong answer was accepted.
pub fn Report.unguarded(self) -> List<Part> { @parts.filter(part => part.tally.accepted > 0) }

// Returns the patterns of the allowances and samples that name no part of this output. Each is
// either misspelled or meant for an output with more in it.
pub fn Report.unused_patterns(self) -> List<Text> {
  @subject.rules.filter(rule => not @has_part(rule.pattern)).map(rule => rule.source)
    + @subject.own_fills.filter(own => not @has_part(own.pattern)).map(own => own.source)
}

fn Report.has_part(self, pattern: Pattern) -> Bool { @parts.any(part => pattern.names(part.place)) }

// Returns the whole output as the assertions saw it. A report holds only the changes, since a copy
// for each would be far larger.
pub fn Report.wrong_answer(self, damage: Damage) -> T {
  require @accepted.has(damage)

  @subject.damaged(damage) else panic("accepted damage fits the output's type")
}
