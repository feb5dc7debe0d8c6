// Joins twins, which are assertions that say the same and differ only in the index of one list.

must only panic explicitly

import json { Json }
import ./assertions { Assertion }
import ./damages { Damage }
import ./inclusions
import ./shapes { layout_of }
import ./subjects { Subject }

// A suggestion in the making. It names the accepted damage that it catches by position.
pub data Draft { assertion: Assertion, catches: List<Size> }

// Joins on the innermost index first, and then works outward.
internal fn join<T: Json + Equal + Owned>(
  subject: Subject<T>,
  accepted: [Damage],
  take drafts: List<Draft>,
) -> List<Draft> {
  var joined = drafts
  longest = joined.map(draft => draft.assertion.path.size).max() else 0
  for depth in reverse 0..longest { joined = join_at(subject, accepted, joined, depth) }
  joined
}

// A joined draft takes the place of the first twin, and then takes in the others.
fn join_at<T: Json + Equal + Owned>(
  subject: Subject<T>,
  accepted: [Damage],
  drafts: [Draft],
  depth: Size,
) -> List<Draft> {
  var joined = List<Draft>()
  for at, draft in drafts {
    wide = draft.assertion.widened(depth) else {
      joined.push(draft)
      continue
    }

    if joined.find_where(each => each.assertion == wide) is some(earlier)
        and can_replace(subject, accepted, joined[earlier].assertion, draft) {
      joined[earlier].catches.extend(draft.catches)
    } else if is_first_twin(drafts, at, depth)
        and not shapes.is_entry(layout_of<T>, subject.tree, wide.outermost_list())
        and inclusions.is_implied(wide, subject.expected)
        and wide.holds(subject.tree)  // As in ./suggestions, this shows that it returns.
        and can_replace(subject, accepted, wide, draft) {
      joined.push(Draft { assertion: wide, catches: draft.catches })
    } else {
      joined.push(draft)
    }
  }

  joined
}

fn is_first_twin(drafts: [Draft], at: Size, depth: Size) -> Bool {
  require at < drafts.size

  drafts.find_where(other => other.assertion.is_twin(drafts[at].assertion, depth)) is some(other)
    and other > at
}

// Whether `wide` rejects all of the draft's damage. Conditions that are `==` may not behave alike
// unless they're plain, so then it's run on each wrong answer.
fn can_replace<T: Json + Equal + Owned>(
  subject: Subject<T>,
  accepted: [Damage],
  wide: Assertion,
  draft: Draft,
) -> Bool {
  wide.condition.is_plain() or draft.catches.all(at => {
    accepted.get(at) is some(damage)
      and subject.damaged(damage) is some(answer)
      and subjects.tree_of(answer) is some(tree)
      and not wide.holds(tree)
  })
}
