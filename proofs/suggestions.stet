// Why a suggestion is sound if its draft is.

part of suggestions

// Whether this has the draft's assertion, and only damage that the draft names.
spec fn Suggestion.is_from(self, draft: Draft, accepted: [Damage]) -> Bool {
  identical(@assertion, draft.assertion) and every damage in @catches {
    any at in draft.catches { at < accepted.size and accepted[at] == damage }
  }
}

proof fn keeps_soundness<T: Json + Equal + Owned>(
  suggestion: Suggestion,
  draft: Draft,
  subject: Subject<T>,
  accepted: [Damage],
) {
  require suggestion.is_from(draft, accepted), draft.is_sound(subject, accepted)
  claim suggestion.is_sound(subject),
    suggestion.gives_answer(subject.tree),
    suggestion.is_fair(subject.expected)
}
