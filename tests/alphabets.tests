// A text gets a change of case and a typo, whatever its script.

import strength { Report, check, measure }
import unicode
import ../helpers { all_wrong_answers, caught, wrong_answers }

fn measure_length(text: Text) -> Report<Text> {
  measure(text, answer => check("has its length", answer.char_count() == text.char_count()))
}

test "a test of only the length is found to accept a typo, and another case" {
  report = measure_length("Москва")
  expect caught(report) == "3 of 5" and wrong_answers(report) == ["москва", "Москвб"]
  expect caught(measure_length("東京")) == "3 of 4"
    and wrong_answers(measure_length("東京")) == ["東亭"]

  lowered = measure<Text>("Москва", answer => check("is it", unicode.lower(answer) == "москва"))
  expect caught(lowered) == "4 of 5"
}

fn damaged(text: Text) -> List<Text> { all_wrong_answers(text) }

test damaged {
  "Москва 1"   => ["", "Москва 1 ", "Москва ", "москва 1", "Москва 2"]
  "+"          => ["", "+ ", ","]
  "Moscow"     => ["", "Moscow ", "Mosco", "moscow", "Moscox"]
  "Éa"         => ["", "Éa ", "É", "ÉA", "Éb"]
  "«ßж»"       => ["", "«ßж» ", "«ßж", "«ßЖ»", "«ßж¼"]
  "\u{D7FF}"   => ["", "\u{D7FF} ", "\u{D7FE}"]
  "\u{10FFFF}" => ["", "\u{10FFFF} ", "\u{10FFFE}"]
}

// Returns the pairs of characters that differ in each wrong answer that has just one such pair.
fn slips(text: Str) -> List<(Char, Char)> {
  right = text.char_list()
  damaged(text).filter_map(answer => {
    given = answer.char_list()
    if given.size != right.size { return none }
    pairs = List.filled_by(right.size, at => (right[at], given[at])).filter(((a, b)) => a != b)
    if pairs is [only] { only } else { none }
  })
}

fn flips_of(letter: Char) -> List<Char> {
  if not unicode.is_letter(letter) { return [] }
  [unicode.lower_char(letter), unicode.upper_char(letter)].filter(other => other != letter)
}

test "every text gets a typo, and a change of case if it has a letter with one" (
  drawn: List<Char>,
) {
  letters = each(drawn, drawn.filter(letter => Int(letter) > 127), drawn + ['ж'])
  found = slips(letters.map(letter => "{letter}").join(""))
  expect found.any(((a, b)) => (Int(a) - Int(b)).abs() == 1) == not letters.is_empty()
  expect found.any(((a, b)) => flips_of(a).has(b))
    == letters.any(letter => not flips_of(letter).is_empty())
}

test "every letter that has another case is changed to it" {
  for code in 0..0x20000 {
    letter = Char.of(u32(code)) else continue
    cases = flips_of(letter)
    if not cases.is_empty() { expect slips("{letter}!").any(((_, b)) => cases.has(b)) }
  }
}
