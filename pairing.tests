import ./allowances { Allowance }
import ./expectations { Judged }

// Pairs `size` items, where `fits` is given a left index and a right one.
fn unpaired(size: Size, take fits: fn(Tree, Tree) -> Bool) -> Size? {
  items = List.filled_by(size, at => json.from_int(at))
  expected = items.map(correct => {
    Expected.judged(Judged { usual: Box.of(Expected.absent), correct, judge: :declared(copy fits) })
  })

  find_unpaired(expected, items)
}

fn index(tree: Tree) -> Int { tree.as_int() else panic("it's an index") }

// Tries every way to give the left items from `left` on a partner that isn't taken.
fn has_pairing(size: Size, left: Size, taken: [Size], fits: fn(Size, Size) -> Bool) -> Bool {
  if left == size { return true }
  for right in 0..size {
    if not taken.has(right)
        and fits(left, right)
        and has_pairing(size, left + 1, taken + [right], fits) {
      return true
    }
  }

  false
}

test "it agrees with trying every order, for all lists of up to four items" {
  for size in 0..=4 {
    for bits in 0..1 << (size * size) {
      found = unpaired(size, fits_by_bits(bits, size, _, _))
      expect (found is none)
        == has_pairing(size, 0, [], (left, right) => has_bit(bits, left * size + right))
    }
  }
}

fn has_bit(bits: Int, at: Int) -> Bool { ((bits >> at) & 1) == 1 }

fn fits_by_bits(bits: Int, size: Int, left: Tree, right: Tree) -> Bool {
  has_bit(bits, index(left) * size + index(right))
}

fn fits_in_chain(last: Int, left: Tree, right: Tree) -> Bool {
  if index(left) == last {
    index(right) == 0
  } else {
    index(left) <= index(right) <= index(left) + 1
  }
}

test "a long chain of items moves over to make room" {
  expect unpaired(500, fits_in_chain(499, _, _)) is none
}

type Value = Int where 0 <= it <= 3
type Values = List<Value> where 1 <= it.size <= 5

fn is_null(_correct: Tree, other: Tree) -> Bool { other is :null }

// A search whose time grew with the square of the size would run out of steps.
test "one wrong item among many equal ones is found in a few passes" (
  values: Values,
  wrong: Value,
) {
  leeway = each(Allowance.within("$", 0.25), :when("$[*]", is_null), :anything("$.unused"))
  var items = List.filled_by(20_000, at => json.from_int(values[at % values.size]))
  :list(expected) =
    expectations.from_output(:list(items), [allowances.parse(leeway)]) else panic("it's a list")

  items[0] = json.from_int(wrong)
  expect find_unpaired(expected, items) == if wrong == values[0] { none } else { some(0) }
}

fn fits_by_value(bits: Int, left: Tree, right: Tree) -> Bool {
  has_bit(bits, index(left) * 4 + index(right))
}

// A suggestion names that item, so it mustn't depend on how the search goes.
test "the item that goes without is the first that can't join those before it" (
  rights: Values,
  bits: u32,
) {
  size = rights.size
  fits = fits_by_value(Int(bits), _, _)
  expected = List.filled_by(size, at => {
    correct = json.from_int(at)
    Expected.judged(Judged { usual: Box.of(Expected.absent), correct, judge: :declared(copy fits) })
  })

  all = List.filled_by(size, at => Size(at))
  in_place = all.filter(at => has_bit(Int(bits), at * 4 + rights[at]))
  first = all.first_where(newcomer => {
    not has_pairing(size, 0, [], (left, right) => {
      is_asked = left <= newcomer or in_place.has(left)
      not is_asked or has_bit(Int(bits), left * 4 + rights[right])
    })
  })

  expect find_unpaired(expected, rights.map(value => json.from_int(value))) == first
}
