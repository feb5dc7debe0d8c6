// A Map's key that's written as a field's name is nudged as it would be as a value.

import format { Flat }
import json { Json, Tree }
import strength { Allowance, Report, check, measure }
import time { Date, Timestamp }
import ../helpers { tree }
import ./fills { accepted, caught, suggested }

fn word_counts() -> Map<Text, Int> { Map.of_pairs([("apple", 3), ("pear", 5)]) }

fn measure_values<K: Json + Key + Copy + Owned>(
  counts: Map<K, Int>,
  allowed: [Allowance] = [],
) -> Report<Map<K, Int>> {
  measure(counts, allowed, answer => check("has its values", answer.values() == counts.values()))
}

test "a test of only the values is found to accept other keys" {
  report = measure_values(word_counts())
  expect caught(report) == "15 of 23" and report.parts[0].status() == :partly_guarded
  expect suggested(report) == ["$.apple == 3", "$.pear == 5"]
  expect accepted(report)[2] == `nudge key "apple" of $ to "Apple"`
  expect report.accepted.all(damage => damage.kind() == :nudge)
  expect report.accepted.map(damage => report.wrong_answer(damage).keys().join("|")) == [
    "apple |pear",
    "appl|pear",
    "Apple|pear",
    "applf|pear",
    "apple|pear ",
    "apple|pea",
    "apple|Pear",
    "apple|peas",
  ]
}

test "so is a test that's exact but for their case" {
  report = measure(word_counts(), answer => {
    lowered = answer.map((word, count) => (word.lower_ascii(), count))
    check("has its counts", lowered == [("apple", 3), ("pear", 5)])
  })

  expect caught(report) == "21 of 23"
}

test "to the allowances, one field is missing and another has appeared" {
  expect measure_values(word_counts(), [:anything("$.*")]).score() is none

  old_name = Allowance.anything("$.apple")
  expect suggested(measure_values(word_counts(), [old_name])).has("$.Apple is absent")
  expect caught(measure_values(word_counts(), [old_name])) == "9 of 17"
  expect caught(measure_values(word_counts(), [old_name, :anything("$.Apple")])) == "9 of 16"
}

test "a key isn't nudged to another of the map's keys" {
  expect caught(measure_values(Map<Text, Int>.of_pairs([("ab", 1), ("ac", 2)]))) == "14 of 21"

  // The first would be nudged to the second, though it would be spelled with .100.
  moments = `{"2027-01-09T12:00:00.101Z":1,"2027-01-09T12:00:00.1Z":2}`
  apart = moments.replace(".1Z", ".3Z")
  (near, far) = (json.decode<Map<Timestamp, Int>>(moments), json.decode<Map<Timestamp, Int>>(apart))
  expect measure_values(near).parts[0].tally.impossible
    == measure_values(far).parts[0].tally.impossible
}

test "a date is nudged both ways as a key, and isn't blanked" {
  report = measure_values(json.decode<Map<Date, Int>>(`{"2027-01-09":3}`))
  expect caught(report) == "8 of 10"
  expect accepted(report) == [
    `nudge key "2027-01-09" of $ to "2027-01-08"`,
    `nudge key "2027-01-09" of $ to "2027-01-10"`,
  ]
}

fn key_nudges<T: Json + Equal + Copy + Owned>(output: T) -> List<Text> {
  accepted(measure(output, _ => {})).filter(damage => damage.starts_with("nudge key"))
}

data Fruit is Json { apple: Int, pear: Int? }
data Open is Json { a: Int, ac: Tree?, rest: Flat<Map<Text, Int>> }

test "the field names of records and of untyped JSON stay as they are" {
  expect key_nudges(tree(`{"apple":3,"pear":5,"2027-01-09":1}`)) == []
  expect key_nudges(Fruit { apple: 3, pear: 5 }) == []

  // A flattened key can't take the name of a field either, even of one that's left out.
  expect key_nudges(json.decode<Open>(`{"a":1,"ab":2}`))
    == [`nudge key "ab" of $ to "ab "`, `nudge key "ab" of $ to "Ab"`]
}
