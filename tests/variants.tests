// A variant is nudged from each of its cases to each other one, however they're written.

import json { Json }
import strength

fn expect_nudges<T: Json + Equal + Copy + Owned>(from: T, to: T, name_of: fn(T) -> Text) {
  if name_of(from) == name_of(to) { return }
  report = strength.measure<List<T?>>([from], _ => {})
  expect report.accepted.any(damage => {
    report.wrong_answer(damage) is [some(answer)] and name_of(answer) == name_of(to)
  })
}

data Options { is_quiet: Bool = false }

type Event is Json =
  | idle
  | done
  | count(Int)
  | note(Text)
  | flag(Bool)
  | batch(List<Int>)
  | start(Options)

test "cases may hold any sort of value that has a blank" (from: Event, to: Event) {
  expect_nudges(from, to, event => copy "{event}".cut('(').0)
}

type Move is Json = by(Int, Int) | to(Int, Int)

test "cases that hold the same sorts of value keep them" (from: Move, to: Move) {
  expect_nudges(from, to, move => if move is :by(_, _) { "by" } else { "to" })
}

type Reply = yes | maybe | later | no | nothing

Reply is Json {
  yes as "sí"
  maybe as "yes or no"
  later as "well, later"
  nothing as ""
}

test "a case may have any name" (from: Reply, to: Reply) {
  expect_nudges(from, to, reply => copy reply.name)
}

type Letter is Json = a | b | c | d | e | f | g | h | i | j | k | l | m | n | o | p

// The reader's message lists no more than these.
test "each of many cases is nudged to the first eleven" (from: Letter) {
  for to in Letter.all[..11] { expect_nudges(from, to, letter => copy letter.name) }
}
