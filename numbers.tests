fn number(source: Str) -> Number { Number.of(source) else panic("it's a number") }

fn is_within(center: Str, tolerance: Str, other: Str) -> Bool {
  amount = Exact.read(number(tolerance)) else panic("it's a short number")
  band = Band.around(number(center), amount) else panic("it's a short number")
  band.has(number(other))
}

test "a band agrees with integer arithmetic, even where floats can't tell numbers apart" (
  center: Int,
  tolerance: u8,
  offset: i8,
) {
  scale = each("", "e-2", "e-400", "e400")
  expect is_within("{center}{scale}", "{tolerance}{scale}", "{i128(center) + offset}{scale}")
    == (Int(offset).abs() <= tolerance)
}

test "a number of any length is on the right side of a band's end" (center: i8, tolerance: u8) {
  (low, high) = (Int(center) - tolerance, Int(center) + tolerance)
  (zeros, nines) = ("0".repeat(6000), "9".repeat(6000))
  end = each(low, high)
  sign = if end < 0 or (end == 0 and each(false, true)) { -1 } else { 1 }
  minus = if sign < 0 { "-" } else { "" }
  expect is_within("{center}", "{tolerance}", "{end}.{zeros}")

  // Each of these is a hair's breadth from the end, so it's inside just if the next integer is.
  further = if end == 0 { each("1e-6000", "1e-{nines[..30]}") } else { "{end.abs()}.{zeros}1" }
  expect is_within("{center}", "{tolerance}", minus + further) == (low <= end + sign <= high)
  if end != 0 {
    nearer = "{end.abs() - 1}.{nines}"
    expect is_within("{center}", "{tolerance}", minus + nearer) == (low <= end - sign <= high)
  }
}

test "numbers are equal just when their values are, however long their exponents" {
  expect are_equal(number("10"), number(each("1e1", "10.0", "100e-00000000000000000001")))
  expect are_equal(number("0"), number(each("-0", "0e99999999999999999999")))
  expect not are_equal(number("1e99999999999999999998"), number("1e99999999999999999999"))
  expect not are_equal(number("1e-99999999999999999998"), number("1e-99999999999999999999"))
}
