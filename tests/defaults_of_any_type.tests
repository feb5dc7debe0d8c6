// Whether a type omits its defaults makes no difference, whatever they are and wherever they lie.
// Each type here omits them if `omits` is 1, and writes them if it's 0.

import big
import format { Flat }
import json { Json }
import time
import ./omissions { expect_same_reports }

type Usd = Decimal(2)
type Id = distinct Int
type Names = distinct List<Text>
type Shade = dark_red | pale_green
Shade is Json { casing = :kebab }

table Pause | length: time.Seconds {
  short     | time.Seconds(1.5s)
  long      | time.Seconds(1m)
}

Pause is Json {
  fn written_as(self) -> time.Seconds { @length }
}

data Numbers<omits> {
  int: Int = 50,
  byte: u8 = 3,
  unsigned: u64 = 18_446_744_073_709_551_615,
  id: Id = Id(-7),
  long: i128 = 12,
  huge: big.Integer = big.Integer.from_int(4),
  double: F64 = 3.0e30,
  minus_zero: F64 = -0.0,
  endless: F64 = F64.infinity(),
  single: F32 = 0.1,
  price: Usd = 1.50,
  seconds: time.Seconds = time.Seconds(1.5s),
  milliseconds: time.Milliseconds = time.Milliseconds(2500us),
}

Numbers<omits> is Json { omits_defaults = omits == 1 }

data Others<omits> {
  is_on: Bool = true,
  text: Text = "\"a\"\n",
  empty_text: Text = "",
  letter: Char = 'é',
  moment: Moment = Moment.from_ms(5),
  shade: Shade = :dark_red,
  pause: Pause = :short,
  note: Text? = none,
  limit: Int? = 5,
  list: List<Int> = [],
  filled: List<Int> = [1],
  names: Names = Names([]),
  bytes: List<u8> = [],
  ascii: List<Ascii> = [],
  set: Set<Int> = Set(),
  by_name: Map<Text, Int> = Map(),
  by_number: Map<Int, Int> = Map(),
}

Others<omits> is Json {
  omits_defaults = omits == 1
  casing = :camel
  is_on as "on?"
}

data Pair<omits> { a: Int = 1, b: Int = 2 }
Pair<omits> is Json { omits_defaults = omits == 1 }

type Named<omits> is Json = nothing | one(Pair<omits>) | two(Int, Pair<omits>)
type Untagged<omits> = number(Int) | one(Pair<omits>) | many(List<Pair<omits>>)
Untagged<omits> is Json { tag = :untagged }
type Table<omits> = rows(List<List<Middle<omits>>>) | by_name(Map<Text, Pair<omits>>)
Table<omits> is Json { tag = :untagged }
type Keyed<omits> = pairs(Map<Int, Pair<omits>>) | one(Open<omits>)
Keyed<omits> is Json { tag = :untagged }

// It doesn't omit anything itself.
data Holders<omits> is Json {
  maybe: Pair<omits>? = none,
  boxed: Box<Pair<omits>> = Box.of(Pair<omits> {}),
  frozen: Frozen<Pair<omits>> = Frozen.of(Pair<omits> {}),
  array: [Pair<omits>; 1] = [Pair<omits> {}],
  tuple: (Int, Pair<omits>) = (0, Pair<omits> {}),
  set: Set<Pair<omits>> = Set(),
  queue: Deque<Pair<omits>> = Deque(),
  by_name: Map<Text, Pair<omits>> = Map(),
  by_pair: Map<Pair<omits>, Pair<omits>> = Map(),
  named: List<Named<omits>> = [],
  inside: List<Holders<omits>> = [],
}

type Tagged<omits> = one(Pair<omits>) | nested(Inner<omits>) | nothing | other(json.Unknown)
Tagged<omits> is Json { tag = :member("type") }
type Inner<omits> = one(Pair<omits>) | nothing
Inner<omits> is Json { tag = :member("sort") }

data Middle<omits> { c: Int = 3, d: Int = 4 }
Middle<omits> is Json { omits_defaults = omits == 1 }

data Event<omits> {
  first: Int = 5,
  body: Flat<Tagged<omits>>,
  middle: Flat<Middle<omits>>,
  last: Int = 6,
}

Event<omits> is Json { omits_defaults = omits == 1 }

data Open<omits> { rest: Flat<Map<Text, Pair<omits>>>, a: Int = 1, pair: Pair<omits>? = none }
Open<omits> is Json { omits_defaults = omits == 1 }

data Saved<omits> { a: Int = 1, rest: json.Unknown, b: Int = 2 }

Saved<omits> is Json {
  omits_defaults = omits == 1
  is_saved = true
  version = 2
  fn upgrade(take _old: Pair<0>) -> Saved<omits> { Saved<omits> { rest: json.Unknown.empty() } }
}

test "a default may be any sort of number" (seed: u64) {
  expect_same_reports<Numbers<0>, Numbers<1>>(
    """
      \{"int":49,"byte":4,"unsigned":1,"id":-8,"long":"11","huge":"5","double":3e31,"minus_zero":0,
      "endless":1,"single":0.2,"price":1.49,"seconds":2,"milliseconds":2}
      """,
    seed,
  )
}

test "a default may be any other single value, or empty" (seed: u64) {
  expect_same_reports<Others<0>, Others<1>>(
    """
      \{"on?":false,"text":"","emptyText":"b","letter":"e","moment":"2020-01-01T00:00:00Z",
      "shade":"pale-green","pause":60,"note":"n","limit":null,"list":[1],"filled":[],"names":["a"],
      "bytes":"AQ==","ascii":"a","set":[1],"byName":\{"a":1},"byNumber":[[1,2]]}
      """,
    seed,
  )
}

test "a record that omits its defaults may lie inside anything" (seed: u64) {
  pair = `{"a":2,"b":1}`
  expect_same_reports<Holders<0>, Holders<1>>(
    """
      \{"maybe":{pair},"boxed":{pair},"frozen":{pair},"array":[{pair}],"tuple":[1,{pair}],
      "set":[{pair}],"queue":[{pair}],"by_name":\{"a":{pair}},"by_pair":[[{pair},{pair}]],
      "named":["nothing",\{"one":{pair}},\{"two":[1,{pair}]}],
      "inside":[\{"maybe":{pair}}]}
      """,
    seed,
  )
}

test "it may lie inside a case that's only known by its sort of value" (seed: u64) {
  pair = `{"a":2,"b":1}`
  expect_same_reports<List<Untagged<0>>, List<Untagged<1>>>("[1,{pair},[{pair}]]", seed)
  expect_same_reports<List<Table<0>>, List<Table<1>>>(`[[[{"c":4}]],{"x":{"a":2}}]`, seed)
  expect_same_reports<List<Keyed<0>>, List<Keyed<1>>>(`[[[1,{"a":2}]],{"a":2,"x":{}}]`, seed)
}

test "it may share its object with tags, other records and unknown fields" (seed: u64) {
  expect_same_reports<List<Event<0>>, List<Event<1>>>(
    """
      [\{"type":"one","first":6,"a":2,"b":1,"c":4,"d":3,"last":5},\{"type":"new","a":2,"last":5},
      \{"type":"nested","sort":"one","a":2,"b":1,"c":4},\{"type":"nothing","first":6}]
      """,
    seed,
  )
  expect_same_reports<Open<0>, Open<1>>(`{"x":{"a":2},"a":2,"pair":{"b":1},"y":{"b":1}}`, seed)
  expect_same_reports<Saved<0>, Saved<1>>(`{"stet_version":2,"a":2,"new":{},"b":1}`, seed)
}
