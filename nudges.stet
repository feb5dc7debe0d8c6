// Finds the values that are nearly right.

import json { Number, Tree }
import unicode
import ./numbers { Exact }

pub fn near_misses(part: Tree, tolerance: Exact? = none) -> List<Tree> {
  match part {
    :bool(value) => [:bool(not value)]
    :number(number) => near_numbers(number, tolerance).map(Tree.number)
    :text(text) => near_texts(text).map(Tree.text)
    :null | :list(_) | :object(_) => []
  }
}

// These are off by a small step, have the wrong sign, or have a misplaced decimal point. A
// tolerance may excuse the small step, so then there are steps just past it too, which show whether
// a test is looser than it was declared to be.
fn near_numbers(number: Number, tolerance: Exact?) -> List<Number> {
  value = Exact.read(number) else return []
  scale = step_scale(number, value)
  var steps: List<Exact> = [numbers.power_of_ten(scale)]
  if tolerance is some(amount) { steps.extend([amount.next_above(scale), amount.times(2)]) }

  var near = List<Number>()
  for step in steps {
    near.push_unique(value.plus(step).number())
    near.push_unique(value.plus(step.times(-1)).number())
  }

  near + [value.times(-1).number(), value.times(10).number()]
}

// The step is one in the last digit. But a float's last digits are rounding noise, so it goes no
// further than the sixth significant digit, or the hundredths if those come later.
fn step_scale(number: Number, value: Exact) -> Int {
  has_exponent = number.source.lower_ascii().has('e')
  max(value.scale, if has_exponent { sixth_digit(value) } else { min(sixth_digit(value), -2) })
}

fn sixth_digit(value: Exact) -> Int { value.leading_scale() - 5 }

// The numbers that are off by the small step, and those that are off by one in the sixth digit.
pub data Neighbors { fine: List<Tree>, coarse: List<Tree> }

// Returns none unless the sixth digit is the larger step.
pub fn neighbors(number: Number) -> Neighbors? {
  value = try Exact.read(number)
  (fine, coarse) = (step_scale(number, value), sixth_digit(value))
  if coarse <= fine { return none }
  Neighbors { fine: either_side(value, fine), coarse: either_side(value, coarse) }
}

fn either_side(value: Exact, scale: Int) -> List<Tree> {
  step = numbers.power_of_ten(scale)
  [:number(value.plus(step).number()), :number(value.plus(step.times(-1)).number())]
}

// These have lost their end, gained a space, changed case or got a typo.
fn near_texts(text: Str) -> List<Text> {
  var texts: List<Text> = ["{text} "]
  var shortened = copy text
  last = shortened.pop() else return texts
  texts.push(copy shortened)
  if with_flipped_case(text) is some(flipped) { texts.push(flipped) }
  texts.push(with_ascii_typo(text) else "{shortened}{next_to(last)}")
  texts
}

// Flips the first ASCII letter, or if there's none, the first letter that has another case.
fn with_flipped_case(text: Str) -> Text? {
  start = text.bytes.find_where(byte => byte.is_letter()) else 0
  for (offset, letter) in unicode.char_indices(text[start..]) {
    lower = unicode.lower_char(letter)
    flipped = if lower == letter { unicode.upper_char(letter) } else { lower }
    if flipped != letter and unicode.is_letter(letter) {
      at = start + offset
      return "{text[..at]}{flipped}{text[at + letter.utf8_size()..]}"
    }
  }

  none
}

// A digit stays a digit, so that a date or an id usually keeps its form.
fn with_ascii_typo(text: Str) -> Text? {
  at = text.bytes.find_last_where(byte => byte.is_digit())
    else try text.bytes.find_last_where(byte => byte.is_letter())
  "{text[..at]}{Char(neighbor(text[at]))}{text[at + 1..]}"
}

fn neighbor(byte: u8) -> u8 {
  if byte is '9' | 'z' | 'Z' { byte - 1 } else { byte + 1 }
}

fn next_to(character: Char) -> Char {
  code = u32(Int(character))
  Char.of(code + 1) else Char.of(code - 1) else panic("no character stands alone")
}
