// Pairs the items of two lists whose order doesn't matter. With a tolerance, an item may fit
// several others, so taking the first that fits isn't enough, and earlier choices have to be
// undone.

// Returns a left item that has to go without a partner, or none if each can have its own. Both
// sides have `size` items.
pub fn find_unpaired(size: Size, fits: fn(Size, Size) -> Bool) -> Size? {
  // Most damage leaves most items where they were.
  var owners: List<Size?> = List.filled_by(size, at => if fits(at, at) { some(at) } else { none })
  unpaired = List.filled_by(size, at => at).filter(at => owners[at] is none)
  for left in unpaired {
    if not make_room(left, edit owners, fits) { return left }
  }

  none
}

// A left item in the search for a free partner. Unless it's the first, it would give up the right
// item that it has to an earlier seeker.
data Seeker { left: Size, gives_up: Handover? }
data Handover { right: Size, to_seeker: Size }

// Searches breadth first for a chain of items that can each move to another partner, so that
// `newcomer` gets one too. `owners` has the left partner of each right item.
fn make_room(newcomer: Size, edit owners: List<Size?>, fits: fn(Size, Size) -> Bool) -> Bool {
  var seekers: List<Seeker> = [Seeker { left: newcomer, gives_up: none }]
  var is_reached = List.filled(owners.size, false)
  free = List.filled_by(owners.size, at => at).filter(at => owners[at] is none)

  // Each right item adds at most one seeker.
  for turn in 0..=owners.size {
    left = seekers.get(turn)?.left else break
    if free.first_where(right => fits(left, right)) is some(right) {
      hand_over(Handover { right, to_seeker: turn }, seekers, edit owners)
      return true
    }

    for right, owner in owners {
      if owner is some(rival) and not is_reached[right] and fits(left, right) {
        is_reached[right] = true
        seekers.push(Seeker { left: rival, gives_up: Handover { right, to_seeker: turn } })
      }
    }
  }

  false
}

fn hand_over(handover: Handover, seekers: [Seeker], edit owners: List<Size?>) {
  var next = some(handover)
  for turn in reverse 0..=handover.to_seeker {
    if next is some(Handover { right, to_seeker }) and to_seeker == turn {
      owners[right] = seekers[turn].left
      next = seekers[turn].gives_up
    }
  }
}
