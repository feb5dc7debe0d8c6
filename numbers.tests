fn number(source: Str) -> Number { Number.of(source) else panic("it's a number") }

fn is_within(center: Str, tolerance: Str, other: Str) -> Bool {
  amount = Exact.read(number(tolerance)) else panic("it's a short number")
  band = Band.around(number(center), amount) else panic("it's a short number")
  band.has(number(other))
}

test "a band agrees with integer arithmetic, even where floats can't tell numbers apart" (
  center: Int,
  tolerance: u8,
  offset: i8,
) {
  scale = each("", "e-2", "e-400", "e400")
  expect is_within("{center}{scale}", "{tolerance}{scale}", "{i128(center) + offset}{scale}")
    == (Int(offset).abs() <= tolerance)
}
