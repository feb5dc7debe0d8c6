// Every none and every collection is filled, declared as anything, or listed.

import json { Json, Tree }
import strength { Allowance, Report, Sample }
import ../helpers { tree }
import ./contacts { Email, check_name, contact, sample }

fn unfilled<T: Json + Equal + Owned>(report: Report<T>) -> List<Text> {
  report.unfilled.map(place => "{place}")
}

fn unfilled_in_contact(allowed: [Allowance], samples: [Sample]) -> List<Text> {
  unfilled(strength.measure(contact, allowed, samples, check_name))
}

test "a none that no fill fits is listed, unless it may be anything" {
  expect unfilled_in_contact([], []) == ["$.backup"]
  expect unfilled_in_contact([], [sample("$.backup", `"a@b.c"`)]) == []
  expect unfilled_in_contact([], [sample("$.backup", each(`"nope"`, "null"))]) == ["$.backup"]
  expect unfilled_in_contact([:anything(each("$.backup", "$.*", "$"))], []) == []
  expect unfilled_in_contact([:anything("$.name"), :within("$", 1.0)], []) == ["$.backup"]
}

fn is_anything(_correct: Tree, _other: Tree) -> Bool { true }

test "a fill that's allowed has still fitted" {
  allowed: List<Allowance> = [:when("$.backup", is_anything)]
  expect unfilled_in_contact(allowed, [sample("$.backup", `"a@b.c"`)]) == []
  expect unfilled_in_contact(allowed, []) == ["$.backup"]
}

test "untyped JSON can be filled, unless that would make it too deep" {
  expect unfilled(strength.measure(tree(`{"a":[],"b":{}}`), _ => {})) == []

  var chain = Chain { next: none }
  for _ in 1..100 { chain = Chain { next: Box.of(chain) } }
  expect unfilled(strength.measure(chain, _ => {})) == ["$" + ".next".repeat(100)]
}

data Chain is Json { next: Box<Chain>? }
type Nothing = nothing
data Mailing is Json { to: List<Email>, kind: Nothing, reply_to: Email?, flags: Set<Nothing> }

test "the summary lists them once, within its limit of rows" {
  mailing = Mailing { to: [], kind: :nothing, reply_to: none, flags: Set.of([Nothing.nothing]) }
  report = strength.measure(mailing, answer => strength.check("exact", answer == mailing))
  expect report.score() == 1.0 and unfilled(report) == ["$.to", "$.reply_to", "$.flags"]
  expect report.summary(max_rows: 2).ends_with("""
    impossible for the type.

    Parts that couldn't be filled:
      $.to
      $.reply_to
      and 1 more

    Values that couldn't be damaged:
      $.kind
      $.flags[0]
    """)
}

type Few<T> = List<T> where it.size <= 2
type Short = List<u8> where it.size <= 1
type Large = Int where it >= 10

data Row is Json {
  count: Int?,
  large: Large?,
  patch: Large??,
  few: Few<Bool>,
  flags: Set<Bool>,
  by_flag: Map<Bool, Large?>,
  short: Short,
  fixed: (Bool, [Bool; 1]),
}

// Returns the row's nones and collections, by hand, and whether the package's sample fits each.
fn rooms_in(row: Row) -> List<(Text, Bool)> {
  var rooms = List<(Text, Bool)>()
  if row.count is none { rooms.push((".count", true)) }
  if row.large is none { rooms.push((".large", false)) }
  if row.patch is none | some(none) { rooms.push((".patch", false)) }
  rooms.push((".few", row.few.size < 2))
  rooms.push((".flags", row.flags.size < 2))
  rooms.push((".by_flag", false))
  for at, value in row.by_flag.values() {
    if value is none { rooms.push((".by_flag[{at}][1]", false)) }
  }

  rooms.push((".short", row.short.is_empty()))
  rooms
}

test "each none and each collection is filled, declared as anything or listed" (
  rows: Few<Row>,
  excuses_first: Bool,
) {
  // A sample row's map holds a 1, which isn't Large.
  var rooms: List<(Text, Bool)> = [("$", false)]
  for at, row in rows {
    for (path, fits) in rooms_in(row) { rooms.push(("$[{at}]{path}", fits)) }
  }

  allowed: List<Allowance> = if excuses_first { [:anything("$[0]")] } else { [] }
  rooms.retain(((place, _)) => not (excuses_first and place.starts_with("$[0]")))
  report = strength.measure<List<Row>>(rows, allowed, _ => {})
  expect unfilled(report) == rooms.filter(room => not room.1).map(room => room.0)

  expect report.accepted.filter(damage => damage.kind() == :fill).map(damage => "{damage.place}")
    == rooms.filter(room => room.1).map(room => room.0)
}

data Outcome { n: Int, warnings: List<Text> = [], error: Text? = none }

Outcome is Json {
  skip warnings
  skip error
}

test "a skipped field isn't a part, so it's neither filled nor listed" {
  report = strength.measure(Outcome { n: 1 }, answer => strength.check("is 1", answer.n == 1))
  expect report.caught() == 4 and report.accepted.is_empty() and report.unfilled.is_empty()
  expect report.parts.map(part => "{part.place}") == ["$", "$.n"]
}
