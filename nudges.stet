// Finds the values that are nearly right.

import json { Number, Tree }
import ./numbers { Exact }

pub fn near_misses(part: Tree, tolerance: Exact? = none) -> List<Tree> {
  match part {
    :bool(value) => [:bool(not value)]
    :number(number) => near_numbers(number, tolerance).map(Tree.number)
    :text(text) => near_texts(text).map(Tree.text)
    :null | :list(_) | :object(_) => []
  }
}

// These are off by a small step, have the wrong sign, or have a misplaced decimal point. A
// tolerance may excuse the small step, so then there are steps just past it too, which show whether
// a test is looser than it was declared to be.
fn near_numbers(number: Number, tolerance: Exact?) -> List<Number> {
  value = Exact.read(number) else return []
  scale = step_scale(number, value)
  var steps: List<Exact> = [numbers.power_of_ten(scale)]
  if tolerance is some(amount) { steps.extend([amount.next_above(scale), amount.times(2)]) }

  var near = List<Number>()
  for step in steps {
    near.push_unique(value.plus(step).number())
    near.push_unique(value.plus(step.times(-1)).number())
  }

  near + [value.times(-1).number(), value.times(10).number()]
}

// The step is one in the last digit. But a float's last digits are rounding noise, so it goes no
// further than the sixth significant digit, or the hundredths if those come later.
fn step_scale(number: Number, value: Exact) -> Int {
  has_exponent = number.source.lower_ascii().has('e')
  max(value.scale, if has_exponent { sixth_digit(value) } else { min(sixth_digit(value), -2) })
}

fn sixth_digit(value: Exact) -> Int { value.leading_scale() - 5 }

// The numbers that are off by the small step, and those that are off by one in the sixth digit.
pub data Neighbors { fine: List<Tree>, coarse: List<Tree> }

// Returns none unless the sixth digit is the larger step.
pub fn neighbors(number: Number) -> Neighbors? {
  value = try Exact.read(number)
  (fine, coarse) = (step_scale(number, value), sixth_digit(value))
  if coarse <= fine { return none }
  Neighbors { fine: either_side(value, fine), coarse: either_side(value, coarse) }
}

fn either_side(value: Exact, scale: Int) -> List<Tree> {
  step = numbers.power_of_ten(scale)
  [:number(value.plus(step).number()), :number(value.plus(step.times(-1)).number())]
}

// These have lost their end, gained a space, changed case or got a typo. A typo keeps a digit a
// digit, so that a date or an id usually keeps its form.
fn near_texts(text: Str) -> List<Text> {
  var texts: List<Text> = ["{text} "]
  if text.is_empty() { return texts }

  var shortened = copy text
  _ = shortened.pop()
  texts.push(shortened)

  if text.bytes.find_where(byte => byte.is_letter()) is some(at) {
    letter = text[at..at + 1]
    flipped = if letter == letter.lower_ascii() {
      letter.upper_ascii()
    } else {
      letter.lower_ascii()
    }

    texts.push("{text[..at]}{flipped}{text[at + 1..]}")
  }

  last_digit = text.bytes.find_last_where(byte => byte.is_digit())
  if (last_digit else text.bytes.find_last_where(byte => byte.is_letter())) is some(at) {
    texts.push("{text[..at]}{Char(neighbor(text[at]))}{text[at + 1..]}")
  }

  texts
}

fn neighbor(byte: u8) -> u8 {
  if byte is '9' | 'z' | 'Z' { byte - 1 } else { byte + 1 }
}
