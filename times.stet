// Finds the wrong values for a date or a time, which JSON writes as a text.

import format { Layout, Written }
import json { Json, Tree }
import time { Date, TimeOfDay, Timestamp, YearMonth }
import ./shapes

// `near` has times on both sides of the right one.
pub data WrongTimes { blank: Tree, near: List<Tree> }

const moment_steps: List<Duration> = [-1ms, 1ms, -1h, 1h, -24h, 24h]
const clock_steps: List<Duration> = [-1s, 1s, -1h, 1h]

// Returns none unless `text` is a time. `written` is its type, and `fits` says whether another text
// can take its place.
pub fn around(layout: Layout, written: Written, text: Str, fits: fn(Str) -> Bool) -> WrongTimes? {
  if written is :moment { return around_moment(text) }
  if written is :named(at) and layout.types[at].full_name == "std/time.Timestamp" {
    return around_timestamp(text)
  }

  is_parsed = shapes.laid_out(layout, written) is some(:text(_))
  if not is_parsed and not shapes.is_untyped(layout, written) { return none }
  wrong = around_date(text)
    else around_month(text)
    else around_time_of_day(text)
    else around_moment(text)
    else try around_timestamp(text)

  // What only looks like a time could also be 9999-99-99.
  nines = text.char_list().map(each => if each.is_digit() { "9" } else { "{each}" }).join("")
  if fits(nines) { none } else { wrong }
}

fn around_date(text: Str) -> WrongTimes? {
  date = try spelled<Date>(text)
  WrongTimes(time.date(Moment.epoch()), [-1, 1].filter_map(days => date.plus_days(days)))
}

fn around_month(text: Str) -> WrongTimes? {
  month = try spelled<YearMonth>(text)
  near = [-1, 1].filter_map(months => month.plus_months(months))
  WrongTimes(time.date(Moment.epoch()).year_month(), near)
}

fn around_time_of_day(text: Str) -> WrongTimes? {
  clock = try spelled<TimeOfDay>(text)
  WrongTimes(time.time_of_day(Moment.epoch()), clock_steps.map(step => clock.plus(step)))
}

fn around_moment(text: Str) -> WrongTimes? {
  moment = try spelled<Moment>(text)
  WrongTimes(Moment.epoch(), moment_steps.map(step => moment + step))
}

// Going by way of a Moment would lose the nanoseconds.
fn around_timestamp(text: Str) -> WrongTimes? {
  (seconds, nanos) = (try spelled<Timestamp>(text)).to_parts()
  near = moment_steps.filter_map(step => {
    moved = nanos + step.micros() * 1000
    Timestamp.from_stand_in((seconds + moved.floor_div(billion), moved.floor_mod(billion)))
  })

  WrongTimes(Timestamp.of(Moment.epoch()), near)
}

const billion = 1_000_000_000

// Returns the value that's written as just this text.
fn spelled<T: Json + Owned>(text: Str) -> T? {
  source = json.quote(text)
  value = try json.try_decode<T>(source)
  if json.encode(value) == source { value } else { none }
}

fn WrongTimes.new<T: Json>(blank: T, near: [T]) -> WrongTimes {
  WrongTimes { blank: tree_of(blank), near: near.map(each => tree_of(each)) }
}

fn tree_of<T: Json>(value: T) -> Tree {
  :text(json.unquote(json.encode(value)) else panic("a time is written as a text"))
}
