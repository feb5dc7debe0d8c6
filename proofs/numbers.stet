// Why a band has all that lies between its ends.

part of numbers

proof fn has_is_between(band: Band, number: Number) {
  claim band.has(number) == is_between(band.low, number, band.high)
}

proof fn wider_has(wide: Band, narrow: Band, number: Number) {
  require wide.low.compare(narrow.low) <= 0 and narrow.high.compare(wide.high) <= 0
  claim if narrow.has(number) { wide.has(number) }

  has_is_between(narrow, number)
}

proof fn only_end_is_between(only: Unbounded, number: Number) {
  claim if is_between(only, number, only) { unbounded(number) == only }

  if unbounded(number) is some(value) { ties_are_equal(value, only) }
}

proof fn ties_are_equal(a: Unbounded, b: Unbounded) {
  claim if a.compare(b) <= 0 and b.compare(a) <= 0 { a == b }
}
