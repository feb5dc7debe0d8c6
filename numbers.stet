// Exact arithmetic on JSON's numbers, so that an id past 2^53 can be nudged by one, and 0.31 is
// within 0.01 of 0.3.

part proofs/numbers

import big { Integer }
import decimal { Unbounded }
import json { Number }

// This is `units` times ten to the power of `scale`.
pub type Exact { units: Integer, pub readonly scale: Int }

// Returns none if the digits or the exponent are beyond what the big library reads, since adding 1
// to 1e999999999 would take gigabytes. Every integer and float is well within that.
pub fn Exact.read(number: Number) -> Exact? {
  written = try decimal.split(number.source)
  if written.scale().abs() > big.max_decimal_digits { return none }
  magnitude = try Integer.parse_decimal(written.digits())
  Exact {
    units: if written.is_negative { magnitude.neg() } else { magnitude },
    scale: written.scale(),
  }
}

pub fn zero() -> Exact { Exact { units: Integer.from_int(0), scale: 0 } }

pub fn power_of_ten(scale: Int) -> Exact { Exact { units: Integer.from_int(1), scale } }

// Returns the power of ten that the first digit stands for.
pub fn Exact.leading_scale(self) -> Int { @scale + @units.abs().decimal().size - 1 }

pub fn Exact.times(self, factor: Int) -> Exact { Exact { ..self, units: @units.mul_int(factor) } }

pub fn Exact.plus(self, other: Exact) -> Exact {
  scale = min(@scale, other.scale)
  Exact { units: @units_at(scale).add(other.units_at(scale)), scale }
}

pub fn Exact.is_at_most(self, other: Exact) -> Bool { not other.plus(@times(-1)).units.negative }

// Returns the least multiple of ten to the power of `scale` that's greater than this number.
pub fn Exact.next_above(self, scale: Int) -> Exact {
  finer = min(@scale, scale)
  division = @units_at(finer).div_rem_floor(power_of_ten(scale).units_at(finer))
    else panic("a power of ten isn't zero")

  Exact { units: division.quotient.add_int(1), scale }
}

// Returns none if that's too large for an Int.
pub fn Exact.floor(self) -> Int? { @next_above(0).units.sub_int(1).to_int() }

fn Exact.units_at(self, scale: Int) -> Integer {
  @units.mul(Integer.from_int(10).pow(@scale - scale))
}

pub fn Exact.number(self) -> Number {
  digits = @units.abs().decimal()
  sign = if @units.negative { "-" } else { "" }
  if @scale > 0 or @scale < -20 { return parsed("{sign}{digits}e{@scale}") }
  if @scale == 0 { return parsed("{sign}{digits}") }

  padded = digits.pad_start(1 - @scale, '0')
  point = padded.size + @scale
  parsed("{sign}{padded[..point]}.{padded[point..]}")
}

// Writes this as the tolerance of a number, as in "100 ± 5".
pub fn Exact.around(self, center: Number) -> Text { "{center.source} ± {@number().source}" }

fn parsed(source: Str) -> Number {
  Number.of(source) else panic("it's written as JSON writes it")
}

// 1 equals 1.0, and 0 equals -0.
pub fn are_equal(a: Number, b: Number) -> Bool {
  a == b or (unbounded(a) is some(value) and unbounded(b) == value and not may_be_clamped(value))
}

// Unlike an Exact, this holds a number of any length, since it's only compared. It reads all that
// JSON writes.
fn unbounded(number: Number) -> Unbounded? { Unbounded.read(number.source) }

// Exponents beyond 2^56 are all read as that one.
fn may_be_clamped(value: Unbounded) -> Bool {
  (before_point, after_point) = value.size()
  max(before_point, after_point) > 1 << 55
}

// The numbers that are within a tolerance of a center.
pub type Band {
  pub readonly center: Number,
  pub readonly tolerance: Exact,
  low: Unbounded,
  high: Unbounded,
} where is_between(low, center, high)

// Returns none if Exact can't read the center.
pub fn Band.around(center: Number, tolerance: Exact) -> Band? {
  claim if result is some(band) { band.center == center }

  value = try Exact.read(center)
  Band {
    center,
    tolerance,
    low: end(value.plus(tolerance.times(-1))),
    high: end(value.plus(tolerance)),
  }
}

fn end(value: Exact) -> Unbounded {
  unbounded(value.number()) else panic("it's written as JSON writes it")
}

pub fn Band.has(self, number: Number) -> Bool {
  number == @center or is_between(@low, number, @high)
}

fn is_between(low: Unbounded, number: Number, high: Unbounded) -> Bool {
  unbounded(number) is some(value) and low.compare(value) <= 0 and value.compare(high) <= 0
}

pub fn Band.includes(self, other: Band) -> Bool {
  claim if result {
    every number: Number {
      if other.has(number) { @has(number) }
    }
  } by {
    prove every number: Number {
      if other.has(number) { @has(number) }
    } by {
      wider_has(self, other, number)
    }
  }

  @low.compare(other.low) <= 0 and other.high.compare(@high) <= 0
}

pub fn Band.is_one_number(self) -> Bool {
  claim if result {
    every number: Number {
      if @has(number) { are_equal(@center, number) }
    }
  }

  prove every number: Number {
    if @low == @high and @has(number) { unbounded(number) == @low and unbounded(@center) == @low }
  } by {
    has_is_between(self, number)
    only_end_is_between(@low, number)
    only_end_is_between(@low, @center)
  }

  @low == @high and not may_be_clamped(@low)
}
