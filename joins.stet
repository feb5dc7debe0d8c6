// Joins twins, which are assertions that say the same and differ only in the index of one list.

must only panic explicitly

part proofs/joins

import json { Json, Tree }
import ./assertions { Assertion }
import ./damages { Damage }
import ./expectations { Expected }
import ./inclusions
import ./pools
import ./shapes { layout_of }
import ./subjects { Subject }

// A suggestion in the making. It names the accepted damage that it catches by position.
pub data Draft { assertion: Assertion, catches: List<Size> }

// Joins on the innermost index first, and then works outward.
internal fn join<T: Json + Equal + Owned>(
  subject: Subject<T>,
  accepted: [Damage],
  take drafts: List<Draft>,
) -> List<Draft> {
  proved require every draft in drafts { draft.is_sound(subject, accepted) }
  claim every draft in result { draft.is_sound(subject, accepted) }
  claim every at: Size {
    if is_caught(at, old drafts) { is_caught(at, result) }
  }

  var joined = drafts
  longest = joined.map(draft => Size(draft.assertion.path.size)).max() else 0
  for depth in reverse 0..longest { joined = join_at(subject, accepted, joined, depth) }
  joined
}

// A joined draft takes the place of the first twin, and then takes in the others.
fn join_at<T: Json + Equal + Owned>(
  subject: Subject<T>,
  accepted: [Damage],
  drafts: [Draft],
  depth: Size,
) -> List<Draft> {
  proved require every draft in drafts { draft.is_sound(subject, accepted) }
  claim every draft in result { draft.is_sound(subject, accepted) }
  claim every at: Size {
    if is_caught(at, drafts) { is_caught(at, result) }
  }

  rules = subject.all_rules()
  var joined = List<Draft>()
  for at, draft in drafts {
    // A user's program may prove this function for its own types, and these keep that search short.
    invariant every each in joined { each.is_sound(subject, accepted) }
    invariant every position: Size {
      if is_caught(position, drafts[..at]) { is_caught(position, joined) }
    }

    widened = draft.assertion.widened(depth) else {
      joined.push(draft)
      continue
    }

    wide = pools.pooled_assertion(widened, rules)

    // So the exception for gaps, in the claims of ./inclusions, doesn't apply.
    proof pools.pooling_leaves_no_gap(wide.condition, subject.expected, rules)
    prove keeps_faults(wide, draft.assertion)
    prove every each in joined {
      if each.assertion == wide { keeps_faults(each.assertion, draft.assertion) }
    } by {
      equal_keeps_faults(each.assertion, wide, draft.assertion)
    }

    if joined.find_where(each => each.assertion == wide) is some(earlier)
        and can_replace(subject, accepted, joined[earlier].assertion, draft) {
      joined[earlier].catches.extend(draft.catches)
    } else if is_first_twin(drafts, at, depth)
        and not shapes.is_entry(layout_of<T>, subject.tree, wide.outermost_list())
        and passes_right_answers(wide, subject.tree, subject.expected)
        and can_replace(subject, accepted, wide, draft) {
      joined.push(Draft { assertion: wide, catches: draft.catches })
    } else {
      joined.push(draft)
    }
  }

  joined
}

fn is_first_twin(drafts: [Draft], at: Size, depth: Size) -> Bool {
  require at < drafts.size

  drafts.find_where(other => other.assertion.is_twin(drafts[at].assertion, depth)) is some(other)
    and other > at
}

// The other items may differ from the twins, or be allowed more.
fn passes_right_answers(wide: Assertion, correct: Tree, expected: Expected) -> Bool {
  proved require not pools.condition_has_gap(wide.condition, expected)
  claim if result { is_safe(wide, correct, expected) }

  // Running it shows that it returns, as in ./suggestions.
  inclusions.is_implied(wide, expected) and wide.holds(correct)
}

// Whether `wide` rejects all of the draft's damage. Unless it's plain, it's run on each wrong
// answer, as ./pools explains.
fn can_replace<T: Json + Equal + Owned>(
  subject: Subject<T>,
  accepted: [Damage],
  wide: Assertion,
  draft: Draft,
) -> Bool {
  proved require draft.is_sound(subject, accepted), keeps_faults(wide, draft.assertion)
  claim if result {
    every at in draft.catches { refutes(wide, subject.tree_after(accepted[at])) }
  }

  wide.condition.is_plain() or draft.catches.all(at => {
    accepted.get(at) is some(damage)
      and subject.damaged_tree(damage) is some(answer)
      and not wide.holds(answer)
  })
}
