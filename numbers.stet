// Exact arithmetic on JSON's numbers, so that an id past 2^53 can be nudged by one, and 0.31 is
// within 0.01 of 0.3.

import big { Integer }
import decimal { Unbounded }
import json { Number }

// This is `units` times ten to the power of `scale`.
pub type Exact { units: Integer, pub readonly scale: Int }

// Returns none if the digits or the exponent are beyond what the big library reads, since adding 1
// to 1e999999999 would take gigabytes. Every integer and float is well within that.
pub fn Exact.read(number: Number) -> Exact? {
  written = try decimal.split(number.source)
  if written.scale().abs() > big.max_decimal_digits { return none }
  magnitude = try Integer.parse_decimal(written.digits())
  Exact {
    units: if written.is_negative { magnitude.neg() } else { magnitude },
    scale: written.scale(),
  }
}

pub fn zero() -> Exact { Exact { units: Integer.from_int(0), scale: 0 } }

pub fn power_of_ten(scale: Int) -> Exact { Exact { units: Integer.from_int(1), scale } }

// Returns the power of ten that the first digit stands for.
pub fn Exact.leading_scale(self) -> Int { @scale + @units.abs().decimal().size - 1 }

pub fn Exact.times(self, factor: Int) -> Exact { Exact { ..self, units: @units.mul_int(factor) } }

pub fn Exact.plus(self, other: Exact) -> Exact {
  scale = min(@scale, other.scale)
  Exact { units: @units_at(scale).add(other.units_at(scale)), scale }
}

pub fn Exact.is_at_most(self, other: Exact) -> Bool { not other.plus(@times(-1)).units.negative }

// Returns the least multiple of ten to the power of `scale` that's greater than this number.
pub fn Exact.next_above(self, scale: Int) -> Exact {
  finer = min(@scale, scale)
  division = @units_at(finer).div_rem_floor(power_of_ten(scale).units_at(finer))
    else panic("a power of ten isn't zero")

  Exact { units: division.quotient.add_int(1), scale }
}

fn Exact.units_at(self, scale: Int) -> Integer {
  @units.mul(Integer.from_int(10).pow(@scale - scale))
}

pub fn Exact.number(self) -> Number {
  digits = @units.abs().decimal()
  sign = if @units.negative { "-" } else { "" }
  if @scale > 0 or @scale < -20 { return parsed("{sign}{digits}e{@scale}") }
  if @scale == 0 { return parsed("{sign}{digits}") }

  padded = digits.pad_start(1 - @scale, '0')
  point = padded.size + @scale
  parsed("{sign}{padded[..point]}.{padded[point..]}")
}

// Writes this as the tolerance of a number, as in "100 ± 5".
pub fn Exact.around(self, center: Number) -> Text { "{center.source} ± {@number().source}" }

fn parsed(source: Str) -> Number {
  Number.of(source) else panic("it's written as JSON writes it")
}

// 1 equals 1.0, and 0 equals -0.
pub fn are_equal(a: Number, b: Number) -> Bool { a == b or a.compare(b) == 0 }

// The numbers that are within a tolerance of a center.
pub type Band { pub readonly center: Number, pub readonly tolerance: Exact, low: End, high: End }

type End { exact: Unbounded, rounded: F64 }

fn End.new(number: Number) -> End { End { exact: unbounded(number), rounded: rounded(number) } }

// Returns none if Exact can't read the center.
pub fn Band.around(center: Number, tolerance: Exact) -> Band? {
  value = try Exact.read(center)
  low = End(value.plus(tolerance.times(-1)).number())
  Band { center, tolerance, low, high: End(value.plus(tolerance).number()) }
}

// What `has` answers, for a proof, to which `verdict` is none if the arithmetic doesn't return.
pub spec fn Band.holds(self, number: Number) -> Bool {
  number == @center or @verdict(number) == true
}

fn Band.verdict(self, number: Number) -> Bool? { @has(number) }

pub fn Band.has(self, number: Number) -> Bool {
  if number == @center { return true }

  // Pairing an unordered list asks this very often. Rounding keeps numbers in order, so floats
  // settle it unless the number rounds to one of the ends.
  value = rounded(number)
  if value != @low.rounded and value != @high.rounded {
    return @low.rounded < value < @high.rounded
  }

  exact = unbounded(number)
  @low.exact.compare(exact) <= 0 and exact.compare(@high.exact) <= 0
}

pub fn Band.includes(self, other: Band) -> Bool {
  @low.exact.compare(other.low.exact) <= 0 and other.high.exact.compare(@high.exact) <= 0
}

pub fn Band.is_one_number(self) -> Bool { @low.exact == @high.exact }

// Unlike an Exact, this holds a number of any length, since it's only compared.
fn unbounded(number: Number) -> Unbounded {
  Unbounded.read(number.source) else panic("it's written as JSON writes it")
}

fn rounded(number: Number) -> F64 {
  number.float() else if number.source.starts_with("-") { -F64.infinity() } else { F64.infinity() }
}
