// Suggests assertions that would catch the damage that a test accepted.

import json { Json, Tree }
import ./assertions { Assertion }
import ./damages { Damage }
import ./subjects { Subject }

pub type Suggestion { assertion: Assertion, pub readonly catches: List<Damage> }

Suggestion is Shown {
  fn text(self) -> Text { "{@assertion}" }
}

// Runs the suggested assertion. An answer that's nested too deeply to be measured doesn't pass.
pub fn Suggestion.holds<T: Json>(self, answer: T) -> Bool {
  subjects.tree_of(answer) is some(tree) and @assertion.holds(tree)
}

// It passes on the correct output, and rejects all the damage that it names.
internal spec fn Suggestion.is_sound<T: Json + Equal + Owned>(self, subject: Subject<T>) -> Bool {
  @assertion.holds(subject.tree)
    and every damage in @catches { rejects(@assertion, subject, damage) }
}

spec fn rejects<T: Json + Equal + Owned>(
  assertion: Assertion,
  subject: Subject<T>,
  damage: Damage,
) -> Bool {
  subject.damaged(damage) is some(answer)
    and subjects.tree_of(answer) is some(tree)
    and not assertion.holds(tree)
}

// Returns a suggestion for each of the wrong answers. Those that need the same one share it.
pub fn suggest<T: Json + Equal + Owned>(
  subject: Subject<T>,
  accepted: [Damage],
) -> List<Suggestion> {
  claim every suggestion in result { suggestion.is_sound(subject) }
  claim every damage in accepted { result.any(suggestion => suggestion.catches.has(damage)) }
  claim every suggestion in result {
    every damage in suggestion.catches { accepted.has(damage) }
  }

  var suggestions = List<Suggestion>()
  for damage in accepted {
    invariant every suggestion in suggestions { suggestion.is_sound(subject) }

    answer = answer_tree(subject, damage)
    needed = assertions.against(subject.expected, answer)
    at = suggestions.find_where(each => each.assertion == needed) else {
      suggestions.push(Suggestion { assertion: needed, catches: [] })
      suggestions.size - 1
    }

    assertion = suggestions[at].assertion
    if assertion.holds(answer) or not assertion.holds(subject.tree) {
      panic("a suggestion doesn't tell the damage from the correct output")
    }

    suggestions[at].catches.push(damage)
  }

  suggestions
}

fn answer_tree<T: Json + Equal + Owned>(subject: Subject<T>, damage: Damage) -> Tree {
  answer = subject.damaged(damage) else panic("accepted damage fits the output's type")
  subjects.tree_of(answer) else panic("accepted damage has been read as a tree before")
}
