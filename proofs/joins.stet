// What holds of every draft, before and after it's joined.

part of joins

pub spec fn Draft.is_sound<T: Json + Equal + Owned>(
  self,
  subject: Subject<T>,
  accepted: [Damage],
) -> Bool {
  is_safe(@assertion, subject.tree, subject.expected) and every at in @catches {
    at < accepted.size and refutes(@assertion, subject.tree_after(accepted[at]))
  }
}

// It passes on the correct output, and on all that's acceptable unless it counts repeats.
pub spec fn is_safe(assertion: Assertion, correct: Tree, expected: Expected) -> Bool {
  opaque

  assertion.is_met(correct)
    and assertion.holds(correct) returns _
    and (assertion.allows_all(expected) or assertion.counts_repeats())
}

// It rejects the answer, and if it's plain, it would with [*] for an index too.
pub spec fn refutes(assertion: Assertion, answer: Tree?) -> Bool {
  opaque

  answer is not none
    and not assertion.is_met(answer)
    and (assertion.finds_fault(answer) or not assertion.condition.is_plain())
}

pub spec fn is_caught(at: Size, drafts: [Draft]) -> Bool {
  drafts.any(draft => draft.catches.has(at))
}

spec fn keeps_faults(wide: Assertion, small: Assertion) -> Bool {
  opaque

  not wide.condition.is_plain() or every answer: Tree? {
    if refutes(small, answer) { refutes(wide, answer) }
  }
}

proof fn equal_keeps_faults(equal: Assertion, wide: Assertion, small: Assertion) {
  require equal == wide, keeps_faults(wide, small)
  claim keeps_faults(equal, small)
}
