// Tries every way to give the left items from `left` on a partner that isn't taken.
fn can_pair(size: Size, left: Size, taken: [Size], fits: fn(Size, Size) -> Bool) -> Bool {
  if left == size { return true }
  for right in 0..size {
    if not taken.has(right)
        and fits(left, right)
        and can_pair(size, left + 1, taken + [right], fits) {
      return true
    }
  }

  false
}

test "it agrees with trying every order, for all lists of up to four items" {
  for size in 0..=4 {
    for bits in 0..1 << (size * size) {
      found = find_unpaired(size, (left, right) => has_bit(bits, left * size + right))
      expect (found is none)
        == can_pair(size, 0, [], (left, right) => has_bit(bits, left * size + right))
    }
  }
}

fn has_bit(bits: Int, at: Int) -> Bool { ((bits >> at) & 1) == 1 }

test "a long chain of items moves over to make room" {
  last = 499
  expect find_unpaired(last + 1, (left, right) => {
    if left == last { right == 0 } else { left <= right <= left + 1 }
  }) is none
}
