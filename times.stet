// All that the package knows of dates and times, which JSON writes as texts: how each is spelled,
// its wrong values and its samples.

import format { Layout, Written }
import json { Json, Tree }
import time { Date, TimeOfDay, Timestamp, YearMonth }

pub type Time =
  | date(Date)
  | month(YearMonth)
  | time_of_day(TimeOfDay)
  | moment(Moment)
  | timestamp(Timestamp)

const timestamp_name = "std/time.Timestamp"

// Reads the text if its type is a Moment or a Timestamp. The two may be spelled alike, so only the
// type tells them apart.
pub fn Time.by_type(layout: Layout, written: Written, text: Str) -> Time? {
  match written {
    :moment => spelled<Moment>(text).map(Time.moment)
    :named(at) if layout.types[at].full_name == timestamp_name =>
      spelled<Timestamp>(text).map(Time.timestamp)
    else => none
  }
}

// Reads the text as the first sort of time that's spelled that way.
pub fn Time.by_spelling(text: Str) -> Time? {
  spelled<Date>(text).map(Time.date)
    else spelled<YearMonth>(text).map(Time.month)
    else spelled<TimeOfDay>(text).map(Time.time_of_day)
    else spelled<Moment>(text).map(Time.moment)
    else spelled<Timestamp>(text).map(Time.timestamp)
}

// Returns the value that's written as just this text.
fn spelled<T: Json + Owned>(text: Str) -> T? {
  source = json.quote(text)
  value = try json.try_decode<T>(source)
  if json.encode(value) == source { value } else { none }
}

fn spelling<T: Json>(value: T) -> Text {
  json.unquote(json.encode(value)) else panic("a time is written as a text")
}

// Returns the start of 1970, as the same sort of time.
pub fn Time.blank(self) -> Tree {
  start = Moment.epoch()
  Tree.text(match self {
    :date(_) => spelling(time.date(start))
    :month(_) => spelling(time.date(start).year_month())
    :time_of_day(_) => spelling(time.time_of_day(start))
    :moment(_) => spelling(start)
    :timestamp(_) => spelling(Timestamp.of(start))
  })
}

const moment_steps: List<Duration> = [-1ms, 1ms, -1h, 1h, -24h, 24h]
const clock_steps: List<Duration> = [-1s, 1s, -1h, 1h]

// Returns times on both sides of this one.
pub fn Time.near_misses(self) -> List<Tree> {
  match self {
    :date(date) => as_trees([-1, 1].filter_map(days => date.plus_days(days)))
    :month(month) => as_trees([-1, 1].filter_map(months => month.plus_months(months)))
    :time_of_day(clock) => as_trees(clock_steps.map(step => clock.plus(step)))
    :moment(moment) => as_trees(moment_steps.map(step => moment + step))
    :timestamp(timestamp) => as_trees(moment_steps.filter_map(step => moved(timestamp, step)))
  }
}

fn as_trees<T: Json>(values: [T]) -> List<Tree> { values.map(value => Tree.text(spelling(value))) }

const billion = 1_000_000_000

// Going by way of a Moment would lose the nanoseconds.
fn moved(timestamp: Timestamp, step: Duration) -> Timestamp? {
  (seconds, nanos) = timestamp.to_parts()
  total = nanos + step.micros() * 1000
  Timestamp.from_stand_in((seconds + total.floor_div(billion), total.floor_mod(billion)))
}

// Returns the nth sample of a Moment, counting from 1.
pub fn moment_sample(n: Size) -> Text { spelling(Moment.epoch() + 1s * n) }

// Returns the nth sample of the type with this name, if it's a time or a duration that's written as
// its text. A month has none.
pub fn sample(full_name: Str, n: Size) -> Text? {
  if full_name == timestamp_name { return moment_sample(n) }
  match full_name {
    "std/time.Date" => spelling(Moment.epoch() + 24h * n).first_bytes("1970-01-01".size)
    "std/time.TimeOfDay" => moment_sample(n).cut('.').0.last_bytes("00:00:00".size)
    "std/time.NanoDuration" => "{n}s"
    "std/system.FileTime" => "{n}"
    else => none
  }
}
