import format { Flat }
import json { Json }
import system
import time
import ./conversions

fn sampled<T: Json>(count: Size = 1) -> Text {
  layout = shapes.layout_of<T>
  of(layout, layout.root, count).map(sample => sample.json()).join(" ")
}

type Shade is Json = dark | pale | mixed(Text, Int)
data Parcel is Json { code: Text, weight: Int = 5, fragile: Bool, note: Text? }

test "a sample is the plainest value of its type, and its variations count up from there" {
  expect sampled<Int>(3) == "1 2 3" and sampled<F64>() == "1" and sampled<i128>() == "1"
  expect sampled<Text>(3) == `"x" "xx" "xxx"` and sampled<Char>(2) == `"x" "y"`
  expect sampled<Bool?>(9) == "true false null"
  expect sampled<Shade>(4) == `"dark" "pale" {"mixed":["x",1]} {"mixed":["xx",1]}`
  expect sampled<Parcel>() == `{"code":"x","weight":5,"fragile":true,"note":null}`
  expect sampled<List<Bool>>(4) == "[true] [false] [] [true,false]"
  expect sampled<Map<Text, Int>>() == `{"x":1}` and sampled<Map<Int, Text>>() == `[[1,"x"]]`
  expect sampled<List<u8>>(2) == `"AQ==" "Ag=="` and sampled<[u8; 2]>() == `"AQE="`
  expect sampled<(Bool, Bool)>(9) == "[true,true] [false,true] [true,false] [false,false]"
  expect sampled<Tree>(2) == "1 2"
}

// Every one of them fits, and no two are equal.
fn expect_distinct<T: Json + Equal + Copy + Owned>(count: Size = 30) {
  layout = shapes.layout_of<T>
  values = of(layout, layout.root, count).filter_map(sample => conversions.value_of<T>(sample))
  expect values.size == count and values.all(value => values.count(each => each == value) == 1)
}

test "times have samples" {
  expect_distinct<Moment>()
  expect_distinct<time.Seconds>()
  expect_distinct<time.Milliseconds>()
  expect_distinct<time.UnixSeconds>()
  expect_distinct<time.Timestamp>()
  expect_distinct<time.Date>()
  expect_distinct<time.TimeOfDay>()
  expect_distinct<time.NanoDuration>()
  expect_distinct<system.FileTime>()
}

type Sum is Json = plus(Sum, Sum) | number(Int)
type Natural is Json = next(Natural) | zero
type Endless is Json = left(Endless) | right(Endless)
type Nest is Json = distinct List<Nest>
data Folder is Json { name: Text, folders: List<Folder>, parent: Box<Folder>? }
data Shelf is Json { folders: List<Folder> }

test "a type that contains itself has small samples, if it has any values" {
  expect sampled<Sum>() == `{"number":1}` and sampled<Endless>(3) == ""
  expect sampled<Shelf>() == `{"folders":[{"name":"x","folders":[],"parent":null}]}`
  expect_distinct<Sum>()
  expect_distinct<Natural>()
  expect_distinct<Nest>()
  expect_distinct<Folder>()
}

type Level = Int where 1 <= it <= 2
type Letter = Text where it.size <= 1
type Body = nothing | parcel(Parcel) | other(json.Unknown)
Body is Json { tag = :member("type") }
data Event is Json { body: Flat<Body>, level: Level, letter: Letter }
type Untagged = long(i128) | short(Int)
Untagged is Json { tag = :untagged }
type Open is Json = x | other(json.Unknown)

table Pause | length: time.Seconds {
  short     | time.Seconds(1.5s)
  long      | time.Seconds(1m)
}

Pause is Json {
  fn written_as(self) -> time.Seconds { @length }
}

data Strict { limit: Int?, body: Tree?, unit: () }
Strict is Json { null_is_none = false }
data Saved { count: Int }

Saved is Json {
  is_saved = true
  version = 2
  fn upgrade(take _old: Parcel) -> Saved { Saved { count: 0 } }
}

test "samples fit however a type is written" {
  expect_distinct<Event>()
  expect_distinct<Open>()
  expect_distinct<Pause>(2)
  expect_distinct<Strict>()
  expect_distinct<Saved>()
  expect_distinct<Deque<[Parcel; 2]>>()
  expect_distinct<Map<i128, Set<u8>>>()
  expect_distinct<List<List<Bool>>>()
  expect sampled<Untagged>() == `"1"`
}
