// Why an assertion still rejects its damage once it has [*] for an index.

part of assertions

spec fn Condition.finds_fault_along(self, path: [Hop], part: Tree?) -> Bool {
  claim if result { not @is_met_along(path, part) }

  [hop, ..] = path else return not @is_met(part)
  match hop {
    :only(step) => (step is :field(_) or places.child_at(part, step) is not none)
      and @finds_fault_along(path[1..], places.child_at(part, step))
    :every_item => part is some(:list(items))
      and any item in items { @finds_fault_along(path[1..], item) }
  }
}

proof fn widening_keeps_fault(condition: Condition, path: [Hop], wide: [Hop], part: Tree?) {
  require wide.size == path.size,
    every at in 0..path.size {
      wide[at] == path[at] or (path[at] is :only(:item(_)) and wide[at] is :every_item)
    }

  claim if condition.finds_fault_along(path, part) { condition.finds_fault_along(wide, part) }
  decreases path.size

  if path.is_empty() { return }
  if path[0] is :only(step) {
    widening_keeps_fault(condition, path[1..], wide[1..], places.child_at(part, step))
  } else if part is some(:list(items)) {
    prove every item in items {
      if condition.finds_fault_along(path[1..], item) {
        condition.finds_fault_along(wide[1..], item)
      }
    } by {
      widening_keeps_fault(condition, path[1..], wide[1..], item)
    }
  }
}
