// A Map's key that's written as a field's name is nudged as it would be as a value.

import format { Flat }
import json { Json, Tree }
import strength { Allowance, Report, check, measure }
import time { Date, Timestamp }
import uuid
import ../helpers { accepted, caught, suggested, tree }
import ./sealed { Sealed }

fn word_counts() -> Map<Text, Int> { Map.of_pairs([("apple", 3), ("pear", 5)]) }

fn measure_values<K: Json + Key + Copy + Owned>(
  counts: Map<K, Int>,
  allowed: [Allowance] = [],
) -> Report<Map<K, Int>> {
  measure(counts, allowed, answer => check("has its values", answer.values() == counts.values()))
}

test "a test of only the values is found to accept other keys" {
  report = measure_values(word_counts())
  expect caught(report) == "15 of 23" and report.parts[0].status() == :partly_guarded
  expect suggested(report) == ["$.apple == 3", "$.pear == 5"]
  expect accepted(report)[2] == `nudge key "apple" of $ to "Apple"`
  expect report.accepted.all(damage => damage.kind() == :nudge)
  expect report.accepted.map(damage => report.wrong_answer(damage).keys().join("|")) == [
    "apple |pear",
    "appl|pear",
    "Apple|pear",
    "applf|pear",
    "apple|pear ",
    "apple|pea",
    "apple|Pear",
    "apple|peas",
  ]
}

test "so is a test that's exact but for their case" {
  report = measure(word_counts(), answer => {
    lowered = answer.map((word, count) => (word.lower_ascii(), count))
    check("has its counts", lowered == [("apple", 3), ("pear", 5)])
  })

  expect caught(report) == "21 of 23"
}

test "to the allowances, one field is missing and another has appeared" {
  expect measure_values(word_counts(), [:anything("$.*")]).score() is none

  old_name = Allowance.anything("$.apple")
  expect suggested(measure_values(word_counts(), [old_name])).has("$.Apple is absent")
  expect caught(measure_values(word_counts(), [old_name])) == "9 of 17"
  expect caught(measure_values(word_counts(), [old_name, :anything("$.Apple")])) == "9 of 16"
}

test "a tolerance doesn't reach a number that's written as a field's name" {
  report = measure_values(Map<i128, Int>.of_pairs([(10, 3)]), [:within("$", 5.0)])
  expect caught(report) == "8 of 13" and suggested(report) == ["$.10 is 3 ± 5"]
  expect accepted(report)
    == ["1", "11", "9", "-10", "100"].map(key => "nudge key \"10\" of $ to \"{key}\"")
}

test "a key isn't nudged to another of the map's keys" {
  expect caught(measure_values(Map<Text, Int>.of_pairs([("ab", 1), ("ac", 2)]))) == "14 of 21"

  // The first would be nudged to the second, though it would be spelled with .100.
  moments = `{"2027-01-09T12:00:00.101Z":1,"2027-01-09T12:00:00.1Z":2}`
  apart = moments.replace(".1Z", ".3Z")
  (near, far) = (json.decode<Map<Timestamp, Int>>(moments), json.decode<Map<Timestamp, Int>>(apart))
  expect measure_values(near).parts[0].tally.impossible
    == measure_values(far).parts[0].tally.impossible
}

test "a date is nudged both ways as a key, and isn't blanked" {
  report = measure_values(json.decode<Map<Date, Int>>(`{"2027-01-09":3}`))
  expect caught(report) == "8 of 10"
  expect accepted(report) == [
    `nudge key "2027-01-09" of $ to "2027-01-08"`,
    `nudge key "2027-01-09" of $ to "2027-01-10"`,
  ]
}

fn key_nudges<T: Json + Equal + Copy + Owned>(output: T) -> List<Text> {
  accepted(measure(output, _ => {})).filter(damage => damage.starts_with("nudge key"))
}

data Fruit is Json { apple: Int, pear: Int? }
data Open is Json { a: Int, ac: Tree?, rest: Flat<Map<Text, Int>> }

test "the field names of records and of untyped JSON stay as they are" {
  expect key_nudges(tree(`{"apple":3,"pear":5,"2027-01-09":1}`)) == []
  expect key_nudges(Fruit { apple: 3, pear: 5 }) == []

  // A flattened key can't take the name of a field either, even of one that's left out.
  expect key_nudges(json.decode<Open>(`{"a":1,"ab":2}`))
    == [`nudge key "ab" of $ to "ab "`, `nudge key "ab" of $ to "Ab"`]
}

// Expects each key to get the nudges that it gets as a value, and nothing that it doesn't get as
// one. The two differ by the blank, which a nudge may also give.
fn expect_keys_as_values<K: Json + Key + Copy + Owned>(drawn: [K]) {
  keys = Set.of(drawn.first_items(3)).keys()
  var nudged = List<List<K>>(), blanked = List<List<K>>()
  for at, key in keys {
    alone = measure(key, _ => {})
    for damage in alone.accepted {
      other = alone.wrong_answer(damage)
      if keys.has(other) { continue }
      edit sort = if damage.kind() == :nudge { nudged } else { blanked }
      sort.push(keys[..at] + [other] + keys[at + 1..])
    }
  }

  report = measure_values(Map.of_pairs(List.filled_by(keys.size, at => (keys[at], at + 7))))
  given = report.accepted.map(damage => report.wrong_answer(damage).keys())
  expect nudged.filter(each => not given.has(each)) == []
  expect given.filter(each => not nudged.has(each) and not blanked.has(each)) == []
}

type Word = distinct Text
Word is Json

test "every text gets the same nudges as a key that it gets as a value" (texts: List<Text>) {
  expect_keys_as_values(texts)
  expect_keys_as_values(texts.map(text => Word(text)))
  expect_keys_as_values(texts.flat_map(text => [copy text, "{text} "]))
}

test "so does every time" (moments: List<Moment>) {
  expect_keys_as_values(moments.map(time.date))
  expect_keys_as_values(moments.map(moment => time.date(moment).year_month()))
  expect_keys_as_values(moments.map(time.time_of_day))
  expect_keys_as_values(moments.map(Timestamp.of))
}

test "so does every id" (numbers: List<i128>, bytes: List<[u8; 16]>) {
  expect_keys_as_values(numbers)
  expect_keys_as_values(bytes.map(each => uuid.v4(each)))
}

type Days = Map<Date, Int>
type Named = nothing | holding(Days)
data Entries { days: Flat<Days> }
type Tagged = nothing | holding(Entries)
Tagged is Json { tag = :member("type") }
type Untagged = flag(Bool) | holding(Days)
Untagged is Json { tag = :untagged }

data Diary is Json {
  optional: Days?,
  list: List<Days>,
  nested: Map<Int, Days>,
  named: Named,
  tagged: Tagged,
  untagged: Untagged,
  sealed: Sealed<Days>,
  rest: Flat<Days>,
}

test "a date that's a key is tried earlier and later, wherever its map lies" (date: Date) {
  days: Days = Map.of_pairs([(date, 1)])
  diary = Diary {
    optional: days,
    list: [days],
    nested: Map.of_pairs([(1, days)]),
    named: :holding(days),
    tagged: :holding(Entries { days: Flat(days) }),
    untagged: :holding(days),
    sealed: Sealed { held: days },
    rest: Flat(days),
  }

  other = date.plus_days(each(-1, 1)) else return
  places = [
    "", ".optional", ".list[0]", ".nested[0][1]", ".named.holding", ".tagged", ".untagged",
    ".sealed",
  ]
  nudges = key_nudges(diary)
  expect places.filter(place => not nudges.has("nudge key \"{date}\" of ${place} to \"{other}\""))
    == []
}
