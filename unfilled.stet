// Finds the nones and collections that no fill fits, since a score says nothing about those.

import json { Json }
import ./acceptable
import ./conversions { tree_of }
import ./damages { Change, Damage }
import ./fills
import ./natures
import ./places { Place }
import ./probes
import ./subjects { Subject }

// Returns them in the order of the parts, apart from those that may be anything.
pub fn find_all<T: Json + Equal + Owned>(subject: Subject<T>) -> List<Place> {
  claim every place in subject.parts { result.has(place) == is_left_unfilled(subject, place) }

  subject.parts.filter(place => lacks_fill(subject, place))
}

fn lacks_fill<T: Json + Equal + Owned>(subject: Subject<T>, place: Place) -> Bool {
  claim result == is_left_unfilled(subject, place)

  has_room(subject, place) and not is_excused(subject, place) and not takes_fill(subject, place)
}

fn has_room<T: Json + Equal + Owned>(subject: Subject<T>, place: Place) -> Bool {
  natures.room(subject.site(place)) is not none
}

fn is_excused<T: Json + Equal + Owned>(subject: Subject<T>, place: Place) -> Bool {
  claim result == may_be_anything(subject, place)

  subject.rules.any(rule => rule.leeway is :anything and rule.pattern.covers(place))
}

fn takes_fill<T: Json + Equal + Owned>(subject: Subject<T>, place: Place) -> Bool {
  claim result == is_filled(subject, place)

  for change in fills_at(subject, place) {
    answer = probes.other_answer(subject.site(place), change) else continue
    if tree_of(answer) is not none { return true }
  }

  false
}

fn fills_at<T: Json + Equal + Owned>(subject: Subject<T>, place: Place) -> List<Change> {
  site = subject.site(place)
  fills.own_changes(site, subject.own_fills) + fills.changes(site)
}

pub spec fn is_left_unfilled<T: Json + Equal + Owned>(subject: Subject<T>, place: Place) -> Bool {
  opaque

  has_room(subject, place) and not may_be_anything(subject, place) and not is_filled(subject, place)
}

// Whether the part is at or inside one that was declared as anything.
spec fn may_be_anything<T: Json + Equal + Owned>(subject: Subject<T>, place: Place) -> Bool {
  any rule in subject.rules {
    rule.leeway is :anything
      and rule.pattern.selectors.size <= place.steps.size
      and acceptable.picks(rule.pattern.selectors, place.steps[..rule.pattern.selectors.size])
  }
}

// Whether some fill for the part gives another answer, which is either wrong or acceptable.
spec fn is_filled<T: Json + Equal + Owned>(subject: Subject<T>, place: Place) -> Bool {
  any change in fills_at(subject, place) {
    subject.damaged(Damage { place, change }) is some(answer)
      and answer != subject.output
      and tree_of(answer) is not none
  }
}
