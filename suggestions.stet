// Suggests assertions that would catch the damage that a test accepted.

must only panic explicitly

import json { Json, Tree }
import ./assertions { Assertion }
import ./damages { Damage }
import ./expectations { Expected }
import ./joins { Draft }
import ./subjects { Subject }
import ./unreachable { unreachable }

pub type Suggestion { assertion: Assertion, pub readonly catches: List<Damage> }

Suggestion is Shown {
  fn text(self) -> Text { "{@assertion}" }
}

// Runs the suggested assertion. An answer that's nested too deeply to be measured doesn't pass.
pub fn Suggestion.holds<T: Json>(self, answer: T) -> Bool {
  subjects.tree_of(answer) is some(tree) and @assertion.holds(tree)
}

// It passes on the correct output, and rejects all the damage that it names.
internal spec fn Suggestion.is_sound<T: Json + Equal + Owned>(self, subject: Subject<T>) -> Bool {
  @assertion.is_met(subject.tree)
    and every damage in @catches { rejects(@assertion, subject, damage) }
}

// Running it on the correct output neither panics nor goes on forever.
internal spec fn Suggestion.gives_answer(self, correct: Tree) -> Bool {
  @assertion.holds(correct) returns _
}

// It passes every answer that's acceptable. That isn't proved if it asks for several of one item.
internal spec fn Suggestion.is_fair(self, expected: Expected) -> Bool {
  @counts_repeats() or @assertion.allows_all(expected)
}

internal spec fn Suggestion.counts_repeats(self) -> Bool { @assertion.counts_repeats() }

spec fn rejects<T: Json + Equal + Owned>(
  assertion: Assertion,
  subject: Subject<T>,
  damage: Damage,
) -> Bool {
  subject.damaged(damage) is some(answer)
    and subjects.tree_of(answer) is some(tree)
    and not assertion.is_met(tree)
}

// Lists each of the wrong answers under one suggestion, in the order that they're given.
internal fn suggest<T: Json + Equal + Owned>(
  subject: Subject<T>,
  accepted: [Damage],
) -> List<Suggestion> {
  proved require every damage in accepted { subject.is_wrong(damage) }
  claim every suggestion in result { suggestion.is_sound(subject) }
  claim every suggestion in result { suggestion.gives_answer(subject.tree) }
  claim every suggestion in result { suggestion.is_fair(subject.expected) }
  claim every damage in accepted { result.any(suggestion => suggestion.catches.has(damage)) }
  claim every suggestion in result {
    every damage in suggestion.catches { accepted.has(damage) }
  }

  drafts = joins.join(subject, accepted, draft(subject, accepted))
  var suggestions = drafts.map(each => Suggestion { assertion: each.assertion, catches: [] })
  for position, damage in accepted {
    at = drafts.find_where(each => each.catches.has(position)) else unreachable()
    suggestions[at].catches.push(damage)
  }

  suggestions
}

// Returns an assertion about one part for each wrong answer. Those that need the same one share it.
fn draft<T: Json + Equal + Owned>(subject: Subject<T>, accepted: [Damage]) -> List<Draft> {
  proved require every damage in accepted { subject.is_wrong(damage) }

  var drafts = List<Draft>()
  for position, damage in accepted {
    answer = subjects.tree_of(subject.damaged(damage) else unreachable()) else unreachable()
    needed = assertions.against(subject.expected, subject.tree, answer)

    // Equal assertions may not behave alike, for the reason that `counts_repeats` gives.
    at = drafts.find_where(
      each => each.assertion == needed and not each.assertion.holds(answer)
    ) else {
      // It's proved to pass if it returns, but it may give a `:when` function values that no damage
      // did. Running it here shows that it returns, so it can't panic later in the user's test.
      if not needed.holds(subject.tree) { unreachable() }
      drafts.push(Draft { assertion: needed, catches: [] })
      drafts.size - 1
    }

    drafts[at].catches.push(position)
  }

  drafts
}
