import ./expectations { Judged }

// Pairs `size` items, where `fits` is given a left index and a right one.
fn unpaired(size: Size, take fits: fn(Tree, Tree) -> Bool) -> Size? {
  items = List.filled_by(size, at => json.from_int(at))
  expected = items.map(correct => {
    Expected.judged(Judged { usual: Box.of(Expected.absent), correct, judge: :declared(copy fits) })
  })

  find_unpaired(expected, items)
}

fn index(tree: Tree) -> Int { tree.as_int() else panic("it's an index") }

// Tries every way to give the left items from `left` on a partner that isn't taken.
fn has_pairing(size: Size, left: Size, taken: [Size], fits: fn(Size, Size) -> Bool) -> Bool {
  if left == size { return true }
  for right in 0..size {
    if not taken.has(right)
        and fits(left, right)
        and has_pairing(size, left + 1, taken + [right], fits) {
      return true
    }
  }

  false
}

test "it agrees with trying every order, for all lists of up to four items" {
  for size in 0..=4 {
    for bits in 0..1 << (size * size) {
      found = unpaired(size, fits_by_bits(bits, size, _, _))
      expect (found is none)
        == has_pairing(size, 0, [], (left, right) => has_bit(bits, left * size + right))
    }
  }
}

fn has_bit(bits: Int, at: Int) -> Bool { ((bits >> at) & 1) == 1 }

fn fits_by_bits(bits: Int, size: Int, left: Tree, right: Tree) -> Bool {
  has_bit(bits, index(left) * size + index(right))
}

fn fits_in_chain(last: Int, left: Tree, right: Tree) -> Bool {
  if index(left) == last {
    index(right) == 0
  } else {
    index(left) <= index(right) <= index(left) + 1
  }
}

test "a long chain of items moves over to make room" {
  expect unpaired(500, fits_in_chain(499, _, _)) is none
}
