// A text gets a change of case and a typo, whatever its script.

import strength { Report, check, measure }
import unicode
import ./fills { caught }

fn wrong(report: Report<Text>) -> List<Text> {
  report.accepted.map(damage => report.wrong_answer(damage))
}

fn measure_length(text: Text) -> Report<Text> {
  measure(text, answer => check("has its length", answer.char_count() == text.char_count()))
}

test "a test of only the length is found to accept a typo, and another case" {
  report = measure_length("Москва")
  expect caught(report) == "3 of 5" and wrong(report) == ["москва", "Москвб"]
  expect caught(measure_length("東京")) == "3 of 4" and wrong(measure_length("東京")) == ["東亭"]

  lowered = measure<Text>("Москва", answer => check("is it", unicode.lower(answer) == "москва"))
  expect caught(lowered) == "4 of 5"
}

fn damaged(text: Text) -> List<Text> {
  wrong(measure(text, _ => {}))
}

test damaged {
  "Москва 1"   => ["", "Москва 1 ", "Москва ", "москва 1", "Москва 2"]
  "+"          => ["", "+ ", ","]
  "Moscow"     => ["", "Moscow ", "Mosco", "moscow", "Moscox"]
  "Éa"         => ["", "Éa ", "É", "ÉA", "Éb"]
  "«ßж»"       => ["", "«ßж» ", "«ßж", "«ßЖ»", "«ßж¼"]
  "\u{D7FF}"   => ["", "\u{D7FF} ", "\u{D7FE}"]
  "\u{10FFFF}" => ["", "\u{10FFFF} ", "\u{10FFFE}"]
}
