// Suggests assertions that would catch the damage that a test accepted.

must only panic explicitly

part proofs/suggestions

import json { Json, Tree }
import ./assertions { Assertion }
import ./conversions
import ./damages { Damage }
import ./expectations { Expected }
import ./joins { Draft }
import ./subjects { Subject }
import ./unreachable { unreachable }

pub type Suggestion { assertion: Assertion, pub readonly catches: List<Damage> }

Suggestion is Shown {
  fn text(self) -> Text { "{@assertion}" }
}

// Runs the suggested assertion. An answer that's nested too deeply to be measured doesn't pass.
pub fn Suggestion.holds<T: Json>(self, answer: T) -> Bool {
  conversions.tree_of(answer) is some(tree) and @assertion.holds(tree)
}

// It passes on the correct output, and rejects all the damage that it names.
internal spec fn Suggestion.is_sound<T: Json + Equal + Owned>(self, subject: Subject<T>) -> Bool {
  @assertion.is_met(subject.tree)
    and every damage in @catches { rejects(@assertion, subject, damage) }
}

// Running it on the correct output neither panics nor goes on forever.
internal spec fn Suggestion.gives_answer(self, correct: Tree) -> Bool {
  @assertion.holds(correct) returns _
}

// It passes every answer that's acceptable, unless it counts repeats, for which that's only tested.
internal spec fn Suggestion.is_fair(self, expected: Expected) -> Bool {
  @counts_repeats() or @assertion.allows_all(expected)
}

internal spec fn Suggestion.counts_repeats(self) -> Bool { @assertion.counts_repeats() }

// How often some damage is listed, under all of the suggestions together.
internal spec fn times_listed(damage: Damage, suggestions: [Suggestion]) -> Int {
  suggestions.sum(suggestion => suggestion.catches.count(each => each == damage))
}

spec fn rejects<T: Json + Equal + Owned>(
  assertion: Assertion,
  subject: Subject<T>,
  damage: Damage,
) -> Bool {
  subject.damaged(damage) is some(answer)
    and conversions.tree_of(answer) is some(tree)
    and not assertion.is_met(tree)
}

// Lists each of the wrong answers under one suggestion, in the order that they're given.
internal fn suggest<T: Json + Equal + Owned>(
  subject: Subject<T>,
  accepted: [Damage],
) -> List<Suggestion> {
  proved require every damage in accepted { subject.is_wrong(damage) }
  claim every suggestion in result { suggestion.is_sound(subject) }
  claim every suggestion in result { suggestion.gives_answer(subject.tree) }
  claim every suggestion in result { suggestion.is_fair(subject.expected) }
  claim every suggestion in result {
    every damage in suggestion.catches { accepted.has(damage) }
  }

  claim every damage: Damage {
    times_listed(damage, result) == accepted.count(each => each == damage)
  }

  // The count above implies this. But a user's program proves `Report.new` for its own types, and
  // without this that takes a long search.
  claim every damage in accepted { result.any(suggestion => suggestion.catches.has(damage)) }

  drafts = joins.join(subject, accepted, draft(subject, accepted))
  suggestions = finish(drafts, accepted)
  prove every at, suggestion in suggestions {
    suggestion.is_sound(subject)
      and suggestion.gives_answer(subject.tree)
      and suggestion.is_fair(subject.expected)
  } by {
    keeps_soundness(suggestion, drafts[at], subject, accepted)
  }

  suggestions
}

// Gives each draft its damage, which puts that of a joined one back in order.
fn finish(drafts: [Draft], accepted: [Damage]) -> List<Suggestion> {
  proved require every at in 0..accepted.size { joins.is_caught(at, drafts) }
  claim result.size == drafts.size
    and every at, each in result { each.is_from(drafts[at], accepted) }
  claim every damage: Damage {
    times_listed(damage, result) == accepted.count(each => each == damage)
  }

  var suggestions = drafts.map(each => Suggestion { assertion: each.assertion, catches: [] })
  for position, damage in accepted {
    invariant every other: Damage {
      times_listed(other, suggestions) == accepted[..position].count(each => each == other)
    }

    at = drafts.find_where(each => each.catches.has(position)) else unreachable()
    suggestions[at].catches.push(damage)
  }

  suggestions
}

// Returns an assertion about one part for each wrong answer. Those that need the same one share it.
fn draft<T: Json + Equal + Owned>(subject: Subject<T>, accepted: [Damage]) -> List<Draft> {
  proved require every damage in accepted { subject.is_wrong(damage) }
  claim every each in result { each.is_sound(subject, accepted) }
  claim every at in 0..accepted.size { joins.is_caught(at, result) }

  var drafts = List<Draft>()
  for position, damage in accepted {
    // A user's program may prove this function for its own types, and these keep that search short.
    invariant every each in drafts { each.is_sound(subject, accepted) }
    invariant every earlier in 0..position { joins.is_caught(earlier, drafts) }

    answer = subject.damaged_tree(damage) else unreachable()
    at = draft_for(answer, subject.tree, subject.expected, edit drafts)
    edit needed = drafts.get(at) else unreachable()
    needed.catches.push(position)
  }

  drafts
}

// Returns the position of the draft that a wrong answer needs, which is added if it's new.
fn draft_for(answer: Tree, correct: Tree, expected: Expected, edit drafts: List<Draft>) -> Size {
  proved require expected.admits(correct) and not expected.admits(answer)
  claim result < drafts.size and joins.refutes(drafts[result].assertion, answer)
  claim identical(drafts, old drafts)
    or (identical(drafts, old drafts + [drafts[result]])
      and drafts[result].catches.is_empty()
      and joins.is_safe(drafts[result].assertion, correct, expected))

  needed = assertions.against(expected, correct, answer)

  // Equal assertions may not behave alike, as ./pools explains.
  drafts.find_where(each => each.assertion == needed and not each.assertion.holds(answer)) else {
    // It's proved to pass if it returns, but it may give a `:when` function values that no damage
    // did. Running it here shows that it returns, so it can't panic later in the user's test.
    if not needed.holds(correct) { unreachable() }
    drafts.push(Draft { assertion: needed, catches: [] })
    drafts.size - 1
  }
}
