// A none is given a sample of its type.

import json { Json, Tree }
import strength { check }
import ../helpers { accepted, caught, filled, suggested, tree }

data Reply is Json { total: Int, error: Text? }
data Page is Json { total: Int, limit: Int? }

test "a test that never checks that there's no error doesn't get a perfect score" {
  reply = Reply { total: 2, error: none }
  report = strength.measure(reply, answer => check("has its total", answer.total == 2))
  expect caught(report) == "5 of 7" and suggested(report) == ["$.error == null"]
  expect accepted(report) == [`blank $.error to ""`, `fill $.error with "x"`]
  expect "{report}".contains(`catches: fill $.error with "x", giving {"total":2,"error":"x"}`)

  excused = strength.measure(reply, [:anything("$.error")], answer => {
    check("has its total", answer.total == 2)
  })

  expect caught(excused) == "5 of 5" and excused.unused_patterns().is_empty()
}

test "a tolerance doesn't excuse a number in place of a none" {
  report = strength.measure(Page { total: 2, limit: none }, [:within("$.limit", 5.0)], answer => {
    check("has its total", answer.total == 2)
  })

  expect caught(report) == "5 of 7"
  expect accepted(report) == ["blank $.limit to 0", "fill $.limit with 1"]
}

data Parcel { code: Text, weight: Int = 5, fragile: Bool, note: Text? }
data Order is Json { parcel: Parcel?, sent_at: Moment? }
data Node is Json { value: Int, next: Box<Node>? }

test "a none is filled with a record, a moment or a type that contains itself" {
  [with_parcel, sent] = filled(Order { parcel: none, sent_at: none }) else panic("there are two")
  expect with_parcel.parcel == Parcel { code: "x", weight: 5, fragile: true, note: none }
  expect sent.sent_at is not none

  node = Node { value: 2, next: none }
  expect caught(strength.measure(node, answer => check("is 2", answer.value == 2))) == "5 of 6"
}

data Patch is Json { limit: Int??, body: Tree? }

test "a none is filled wherever it lies" {
  expect filled<Bool?>(none) == [some(true)]
  expect filled<(Int, Text?)>((1, none)) == [(1, "x")]
  expect filled(tree(`{"a":null}`)) == [tree(`{"a":1}`)]
  expect filled(Patch { limit: none, body: none })
    == [Patch { limit: some(some(1)), body: none }, Patch { limit: none, body: tree("1") }]
}
