// A date or a time is blanked to the start of 1970, and nudged both earlier and later.

import json { Json, Tree }
import strength { check, measure }
import time { Date, TimeOfDay, Timestamp, YearMonth }
import ../helpers { accepted, caught, suggested }
import ./everywhere { Everywhere }

data Post is Json { id: Int, at: Moment }

fn post() -> Post {
  json.decode<Post>(`{"id":7,"at":"2027-01-09T12:00:00.000Z"}`)
}

test "a test that a post isn't from the future is found to accept earlier ones" {
  report = measure(post(), answer => check("is past", answer.id == 7 and answer.at <= post().at))
  expect caught(report) == "8 of 12"
  expect accepted(report) == [
    `blank $.at to "1970-01-01T00:00:00.000Z"`,
    `nudge $.at to "2027-01-09T11:59:59.999Z"`,
    `nudge $.at to "2027-01-09T11:00:00.000Z"`,
    `nudge $.at to "2027-01-08T12:00:00.000Z"`,
  ]
}

fn is_within_a_second(correct: Tree, other: Tree) -> Bool {
  wanted = json.try_decode<Moment>(correct.json()) else return false
  given = json.try_decode<Moment>(other.json()) else return false
  wanted - 1s <= given <= wanted + 1s
}

test "a second's slack doesn't excuse a test from checking the moment" {
  report = measure(post(), [:when("$.at", is_within_a_second)], answer => {
    check("has its id", answer.id == 7)
  })

  expect caught(report) == "5 of 10" and report.parts[2].status() == :unguarded
}

data Invoice is Json { total: Int, due: Date? }

test "a date at the end of a month is changed to others" {
  report = measure(Invoice { total: 5, due: Date.of(2027, 1, 31) }, answer => {
    check("is due", answer.total == 5 and answer.due is not none)
  })

  expect caught(report) == "6 of 9" and suggested(report) == [`$.due == "2027-01-31"`]
  expect report.accepted.map(damage => report.wrong_answer(damage).due)
    == [Date.of(1970, 1, 1), Date.of(2027, 1, 30), Date.of(2027, 2, 1)]
}

fn changed<T: Json + Equal + Copy + Owned>(text: Str) -> List<Text> {
  report = measure(json.decode<T>(json.quote(text)), _ => {})
  report.accepted.filter_map(damage => json.unquote(json.encode(report.wrong_answer(damage))))
}

test "a month crosses the year's end, and a time of day wraps at midnight" {
  expect changed<YearMonth>("2027-12") == ["1970-01", "2027-11", "2028-01"]
  expect changed<TimeOfDay>("23:59:59") == ["00:00:00", "23:59:58", "22:59:59", "00:59:59"]
}

test "a timestamp keeps its nanoseconds" {
  expect changed<Timestamp>("2027-01-09T00:00:00.000000005Z") == [
    "1970-01-01T00:00:00Z",
    "2027-01-09T00:00:00.000000006Z",
    "2027-01-08T23:59:59.999000005Z",
    "2027-01-09T00:00:00.001000005Z",
    "2027-01-08T23:00:00.000000005Z",
    "2027-01-09T01:00:00.000000005Z",
    "2027-01-08T00:00:00.000000005Z",
    "2027-01-10T00:00:00.000000005Z",
  ]
}

type Code = Text where it.starts_with("20")

test "a plain text stays a text, whatever it spells" {
  texts: List<Text> = ["2027-01-31 ", "2027-01-3", "2027-01-32"]
  expect changed<Code>("2027-01-31") == texts
  expect changed<Text>("2027-01-31") == [Text("")] + texts
  expect changed<Tree>("2027-01-31") == [Text("")] + texts
}

// `others` has none for a value that the type can't hold.
fn expect_everywhere<T: Json + Key + Copy + Owned>(value: T, others: [T?]) {
  wanted = others.filter_map(other => copy other).filter(other => other != value)
  for wrong in everywhere.wrong_values(measure(Everywhere.new(value), _ => {})) {
    expect wanted.filter(other => not wrong.has(other)) == []
  }
}

test "every date and month is tried earlier, later and blank, wherever it lies" (drawn: Date) {
  date = each(drawn, Date { year: 0, month: 1, day: 1 }, Date { year: 9999, month: 12, day: 31 })
  expect_everywhere(date, [Date.of(1970, 1, 1), date.plus_days(-1), date.plus_days(1)])

  month = date.year_month()
  first = YearMonth { year: 1970, month: 1 }
  expect_everywhere(month, [first, month.plus_months(-1), month.plus_months(1)])
}

const steps: List<Duration> = [-24h, -1h, -1ms, 1ms, 1h, 24h]

test "so is every moment, even one outside the years 0 to 9999" (drawn: Moment) {
  moment = each(drawn, Moment.from_ms(time.max_millis), Moment.from_ms(time.min_millis))
  expect_everywhere(moment, [some(Moment.epoch())] + steps.map(step => some(moment + step)))
}

type Millis = Int where time.min_millis <= it <= time.max_millis

test "so is every timestamp" (drawn: Millis) {
  moment = Moment.from_ms(each(drawn, time.max_millis, time.min_millis))
  near = ([Moment.epoch()] + steps.map(step => moment + step)).filter(
    other => time.min_millis <= other.ms() <= time.max_millis
  )
  expect_everywhere(Timestamp.of(moment), near.map(other => some(Timestamp.of(other))))
}

test "so is every time of day" (clock: TimeOfDay) {
  near = [-1h, -1s, 1s, 1h].map(step => some(clock.plus(step)))
  expect_everywhere(clock, [TimeOfDay.of(0, 0, 0)] + near)
}

// It's a date to its user, though the package only sees a type that's read from a text.
data Birthday { date: Date }

Birthday is Shown, FromText {
  fn text(self) -> Text { "{@date}" }
  fn read(text: Str) -> Birthday? { Birthday { date: try Date.parse(text) } }
}

test "so is a type of the user's that's written as a date" (date: Date) {
  near = [Date.of(1970, 1, 1), date.plus_days(-1), date.plus_days(1)]
  expect_everywhere(Birthday { date }, near.map(other => other.map(day => Birthday { date: day })))
}

test "a text that spells a date gets just what one that doesn't gets, wherever it lies" (
  date: Date,
) {
  spelled = everywhere.wrong_values(measure(Everywhere<Text>.new("{date}"), _ => {}))
  plain = everywhere.wrong_values(measure(Everywhere<Text>.new("{date}-1"), _ => {}))
  expect spelled.map(wrong => wrong.size) == plain.map(wrong => wrong.size)
}

data Plans is Json { month: YearMonth?, date: Date?, clock: TimeOfDay?, moment: Moment? }

test "a none is filled with a small time, unless it's a month" {
  report = measure(Plans { month: none, date: none, clock: none, moment: none }, _ => {})
  expect accepted(report) == [
    `fill $.date with "1970-01-02"`,
    `fill $.clock with "00:00:01"`,
    `fill $.moment with "1970-01-01T00:00:01.000Z"`,
  ]

  expect report.unfilled.map(place => "{place}") == ["$.month"]
}

test "a tolerance does nothing to a moment, and its pattern isn't called unused" {
  report = measure(post(), [:within("$.at", 1000.0)], answer => check("has its id", answer.id == 7))
  expect caught(report) == "5 of 12" and report.unused_patterns().is_empty()
  expect suggested(report) == [`$.at == "2027-01-09T12:00:00.000Z"`]
}

test "a Unix time gets just the damage of a number" {
  report = measure(json.decode<time.UnixSeconds>("1800000000"), _ => {})
  expect report.accepted.map(damage => json.encode(report.wrong_answer(damage)))
    == ["0", "1800000001", "1799999999", "-1800000000", "18000000000"]
}
