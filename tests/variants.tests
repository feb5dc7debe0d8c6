// A variant is nudged from each of its cases to each other one, however they're written.

import format { Flat }
import json { Json }
import strength { check }
import ../helpers { accepted, caught, statuses, wrong_answers }

type Payment = paid | open | late
type Month = jan | feb | mar | apr | may | jun | jul | aug | sep | oct | nov | dec
data Bill is Json { payment: Payment, due: Month? }

test "a variant is nudged to each of its other cases" {
  bill = Bill { payment: :open, due: :may }
  report = strength.measure(bill, answer => check("isn't paid", answer.payment != :paid))
  answers = wrong_answers(report)
  expect statuses(report) == ["$ untested", "$.payment partly_guarded", "$.due unguarded"]
  expect answers.has(Bill { ..bill, payment: :late })
  expect Month.all.all(due => due == :may or answers.has(Bill { ..bill, due }))
}

type Delivery is Json = arrived | delayed(Int)

test "a test that only looks inside one case is found to accept another" {
  report = strength.measure(Delivery.delayed(2), answer => {
    if answer is :delayed(days) { check("is two days late", days == 2) }
  })

  expect wrong_answers(report) == [:arrived]
}

test "a variant deep inside an output is nudged to its other cases too" {
  bill = Bill { payment: :open, due: none }
  report = strength.measure<List<List<List<Bill>>>>([[[bill]]], _ => {})
  expect wrong_answers(report).has([[[Bill { ..bill, payment: each(Payment.paid, :late) }]]])
}

fn expect_nudges<T: Json + Equal + Copy + Owned>(from: T, to: T, name_of: fn(T) -> Text) {
  if name_of(from) == name_of(to) { return }
  report = strength.measure<List<T?>>([from], _ => {})
  expect report.accepted.any(damage => {
    report.wrong_answer(damage) is [some(answer)] and name_of(answer) == name_of(to)
  })
}

data Options { is_quiet: Bool = false }

type Event is Json =
  | idle
  | done
  | count(Int)
  | note(Text)
  | flag(Bool)
  | batch(List<Int>)
  | start(Options)

test "cases may hold any sort of value that has a blank" (from: Event, to: Event) {
  expect_nudges(from, to, event => copy "{event}".cut('(').0)
}

type Move is Json = by(Int, Int) | to(Int, Int)

test "cases that hold the same sorts of value keep them" (from: Move, to: Move) {
  expect_nudges(from, to, move => if move is :by(_, _) { "by" } else { "to" })
}

type Reply = yes | maybe | later | no | nothing

Reply is Json {
  yes as "sí"
  maybe as "yes or no"
  later as "well, later"
  nothing as ""
}

test "a case may have any name" (from: Reply, to: Reply) {
  expect_nudges(from, to, reply => copy reply.name)
}

type Letter is Json = a | b | c | d | e | f | g | h | i | j | k | l | m | n | o | p

test "each of many cases is nudged to all the others" (from: Letter) {
  for to in Letter.all { expect_nudges(from, to, letter => copy letter.name) }
}

type Outcome = done | failed(Text, Int)
type Fourteen = a | b | c | d | e | f | g | h | i | j | k | l | m | n
data Job<T> { outcome: T }
Job<T: Json> is Json

Outcome is Json
Fourteen is Json

test "a case whose values have no blank gets samples, and no case is too late" {
  report = strength.measure(Job { outcome: Outcome.done }, _ => {})
  expect caught(report) == "0 of 1"
  expect accepted(report) == [`nudge $.outcome to {"failed":["x",1]}`]
  expect caught(strength.measure(Job { outcome: Fourteen.a }, _ => {})) == "0 of 13"
}

fn nudges<T: Json + Equal + Copy + Owned>(source: Str) -> List<Text> {
  accepted(strength.measure(json.decode<T>(source), _ => {}))
    .filter(damage => damage.starts_with("nudge $ to") or damage.starts_with("nudge $.type to"))
}

data Circle { radius: Int }
data Label { radius: Text = "none", text: Text }
type Shape = circle(Circle) | ring(Circle) | label(Label) | dot
Shape is Json { tag = :member("type") }
data Placed is Json { id: Int, shape: Flat<Shape>, rest: Flat<Map<Text, Int>> }

test "a tag is nudged alone where that fits, and otherwise its case's fields are replaced" {
  expect nudges<Shape>(`{"type":"circle","radius":2}`) == [
    `nudge $ to {"type":"label","radius":"none","text":"x"}`,
    `nudge $.type to "ring"`,
    `nudge $.type to "dot"`,
  ]

  expect nudges<Placed>(`{"type":"circle","id":7,"radius":2,"more":3}`)
    .has(`nudge $ to {"type":"label","radius":"none","text":"x","id":7,"more":3}`)
}

type Id = number(Int) | name(Text) | pair(Pair) | flag(Bool) | circle(Circle)
Id is Json { tag = :untagged }
type Pair = distinct (Int, Text)

test "an untagged case gets a blank, or else a sample" {
  expect nudges<Id>("false") == [
    "nudge $ to true",
    "nudge $ to 0",
    `nudge $ to ""`,
    `nudge $ to [1,"x"]`,
    `nudge $ to {"radius":1}`,
  ]
}

fn case_of<T: Shown>(value: T) -> Text { copy "{value}".cut('(').0 }

type Sum is Json = plus(Sum, Sum) | number(Int) | at(Moment) | nothing
type Long = short(Int) | long(i128) | shape(Shape)
Long is Json { tag = :untagged }

table Status | code: Int {
  ok         | 200
  missing    | 404
  broken     | 500
}

Status is Json {
  fn written_as(self) -> Int { @code }
}

test "every case reaches every other, however they're tagged" {
  sums: List<Sum> = [:plus(:nothing, :nothing), :number(2), :at(Moment.epoch()), :nothing]
  expect_nudges(each(sums), each(sums), sum => case_of(sum))
  longs: List<Long> = [:short(2), :long(2), :shape(:dot)]
  expect_nudges(each(longs), each(longs), long => case_of(long))
  expect_nudges(each(Status.all), each(Status.all), status => copy status.name)
}

test "so does every drawn case" (shapes: (Shape, Shape), ids: (Id, Id)) {
  expect_nudges(shapes.0, shapes.1, shape => case_of(shape))
  expect_nudges(
    Long.shape(shapes.0),
    Long.shape(shapes.1),
    long => case_of("{long}".cut('(').1 else ""),
  )
  expect_nudges(ids.0, ids.1, id => case_of(id))
}

type Blob = bytes(List<u8>) | flag(Bool)
Blob is Json { tag = :untagged }
type Count = quoted(json.QuotedInt) | flag(Bool)
Count is Json { tag = :untagged }
type Ratio = float(F64) | flag(Bool)
Ratio is Json { tag = :untagged }

test "an untagged case that its JSON disguises is nudged to the others too" {
  expect nudges<Blob>(`"AQ=="`).has("nudge $ to false")
  expect nudges<Count>(`"5"`).has("nudge $ to false")
  expect nudges<Ratio>(`"Infinity"`) == ["nudge $ to false"]
}

type Open is Json = idle | count(Int) | other(json.Unknown)
type Message = ping | shape(Inner) | circle(Circle) | other(json.Unknown)
Message is Json { tag = :member("kind") }
type Inner = circle(Circle) | label(Label)
Inner is Json { tag = :member("type") }

fn open_case(open: Open) -> Text {
  match open {
    :idle => "idle"
    :count(_) => "count"
    :other(_) => "other"
  }
}

fn message_case(message: Message) -> Text {
  match message {
    :ping => "ping"
    :shape(_) => "shape"
    :circle(_) => "circle"
    :other(_) => "other"
  }
}

test "a case that keeps unknown names is reached, and hides no other" {
  opens = json.decode<List<Open>>(`["idle",{"count":2},"new",{"new":2}]`)
  expect_nudges(each(opens), each(opens), open_case)

  nested = `{"kind":"shape","type":"circle","radius":2}`
  messages = json.decode<List<Message>>(
    `[{"kind":"ping"},{"kind":"circle","radius":2},{"kind":"new","radius":"a"},` + nested + "]"
  )
  expect_nudges(each(messages), each(messages), message_case)
  expect nudges<Message>(nested)
    == [`nudge $ to {"type":"label","radius":"none","text":"x","kind":"shape"}`]
}
