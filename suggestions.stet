// Suggests assertions that would catch the damage that a test accepted.

import json { Json }
import ./assertions { Assertion }
import ./damages { Damage }
import ./subjects { Subject }

pub type Suggestion { assertion: Assertion, pub readonly catches: List<Damage> }

Suggestion is Shown {
  fn text(self) -> Text { "{@assertion}" }
}

// Runs the suggested assertion. An answer that's nested too deeply to be measured doesn't pass.
pub fn Suggestion.holds<T: Json>(self, answer: T) -> Bool {
  subjects.tree_of(answer) is some(tree) and @assertion.holds(tree)
}

// Returns a suggestion for each of the wrong answers. Those that need the same one share it.
pub fn suggest<T: Json + Owned>(subject: Subject<T>, accepted: [Damage]) -> List<Suggestion> {
  var suggestions = List<Suggestion>()
  for damage in accepted {
    assertion = assertion_against(subject, damage)
    if suggestions.find_where(each => each.assertion == assertion) is some(at) {
      suggestions[at].catches.push(damage)
    } else {
      suggestions.push(Suggestion { assertion, catches: [damage] })
    }
  }

  suggestions
}

fn assertion_against<T: Json + Owned>(subject: Subject<T>, damage: Damage) -> Assertion {
  answer = subject.damaged(damage) else panic("accepted damage fits the output's type")
  tree = subjects.tree_of(answer) else panic("accepted damage has been read as a tree before")
  assertion = assertions.against(subject.expected, tree)
  if assertion.holds(tree) or not assertion.holds(subject.tree) {
    panic("a suggestion doesn't tell the damage from the correct output")
  }

  assertion
}
