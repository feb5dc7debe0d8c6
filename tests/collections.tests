// A list, a set, a map or some bytes get one more item, which is new if it can be.

import format { Flat }
import json { Json, QuotedInt, Tree }
import strength { Allowance, check }
import ../helpers { accepted, caught, filled, suggested, tree }

data Found is Json { ids: List<Int>, total: Int }

test "a test that never checks an empty list doesn't get a perfect score" {
  loose: List<Allowance> = [:any_order("$.ids"), :anything("$.ids[*]")]
  report = strength.measure(Found { ids: [], total: 0 }, each([], loose), answer => {
    check("has its total", answer.total == 0)
  })

  expect caught(report) == "2 of 3" and accepted(report) == ["add 1 to $.ids"]
  expect suggested(report) == ["$.ids has 0 items"]
}

test "a sorted list gets the next number" {
  report = strength.measure<List<Int>>([1, 2, 3], all => check("in order", all.is_sorted()))
  expect caught(report) == "9 of 27" and accepted(report).has("add 4 to $")
}

test "a test that a set has two rights is found to accept a third" {
  report = strength.measure(Set<Text>.of(["read", "write"]), rights => {
    check("has both", rights.has("read") and rights.has("write"))
  })

  expect caught(report) == "13 of 14" and accepted(report) == [`add "x" to $`]
  expect suggested(report) == ["$ has 2 items"]
}

test "a map gets a new key, unless any key is allowed" {
  counts = Map<Text, Int>.of_pairs([("x", 3)])
  report = strength.measure(counts, answer => check("has x", answer.get("x") == 3))
  expect caught(report) == "11 of 12" and accepted(report) == [`add "xx": 1 to $`]

  excused = strength.measure(counts, [:anything("$.*")], _ => {})

  // So are a blank, and the key's four nudges.
  expect excused.parts[0].tally.allowed == 6 and excused.accepted.is_empty()
}

test "untyped JSON gets a 1 in each list, and in each object that's empty" {
  expect caught(strength.measure(tree(`{"a":[],"b":{}}`), _ => {})) == "0 of 8"
  expect filled(tree(`{"a":[],"b":{}}`)) == [tree(`{"a":[1],"b":{}}`), tree(`{"a":[],"b":{"x":1}}`)]
  expect filled(tree(`[1.0,"2"]`)) == [tree(`[1.0,"2",2]`)]
}

fn added<T: Json + Equal + Copy + Owned>(source: Str) -> List<Text> {
  accepted(strength.measure(json.decode<T>(source), _ => {}))
    .filter(each => each.starts_with("add"))
}

data Open is Json { x: Tree?, xx: Int, rest: Flat<Map<Text, Bool>> }

test "any sort of collection grows, and a tuple or an array doesn't" {
  expect added<List<u8>>(`""`) == ["add 1 to $"] and added<List<u8>>(`"AQM="`) == ["add 2 to $"]
  expect filled<List<u8>>([1, 3]) == [[1, 3, 2]]
  expect added<List<Ascii>>(`"ax"`) == [`add "y" to $`]
  expect added<Deque<Int>>("[1]") == ["add 2 to $"]
  expect added<Map<Int, Text>>(`[[1,"a"]]`) == [`add 2: "x" to $`]
  expect added<Map<i128, Bool>>(`{"1":false}`) == [`add "2": true to $`]
  expect added<Open>(`{"xx":1}`) == [`add "xxx": true to $`]
  expect added<([Int; 2], [u8; 1], Map<Int, Int>)>(`[[1,2],"AQ==",[[2,2]]]`) == ["add 1: 1 to $[2]"]
}

type Odd = Int where it % 2 == 1
type Level = Int where 1 <= it <= 3

test "a variation that doesn't fit is passed over, and a list repeats an item if it has to" {
  expect added<Set<Odd>>("[1,3]") == ["add 5 to $"]
  expect added<List<Level>>("[1,2,3]") == ["add 1 to $"]
  expect added<List<Bool>>("[true,false]") == ["add true to $"]
  expect added<Set<Bool>>("[true,false]") == []
    and added<Map<Bool, Int>>("[[true,1],[false,1]]") == []
  expect added<Set<List<Int>>>("[[],[1]]") == ["add [2] to $", "add 2 to $[0]", "add 2 to $[1]"]
}

// Each fill is added to the output that the next is made for, so they all have to be different.
fn expect_to_grow<Item: Json + Key + Copy + Owned>(size: Size = 9) {
  var list = List<Item>(), set = Set<Item>(), map = Map<Item, Int>()
  for _ in 0..size {
    list = filled(list)[0]
    set = filled(set)[0]
    map = filled(map)[0]
  }

  expect list.size == size and set.keys() == list and map.keys() == list
}

type Usd = Decimal(2)
type Shade is Json = dark | pale | mixed(Bool, Level)
data Flags is Json { is_on: Bool = true, is_new: Bool = false, shade: Shade? }
data Labels is Json { names: List<Text> = ["x"], limit: Level? = 1 }

test "an item is new, however it's written" {
  expect_to_grow<Usd>()
  expect_to_grow<i128>()
  expect_to_grow<QuotedInt>()
  expect_to_grow<Char>()
  expect_to_grow<Moment>()
  expect_to_grow<Shade>(8)
  expect_to_grow<(Bool, Bool, Bool)>(8)
  expect_to_grow<Flags>()
  expect_to_grow<Labels>()
  expect_to_grow<List<Bool>>()
}

test "a list of numbers gets the least that it lacks, from 1 up" (numbers: List<u8>) {
  small = numbers.first_items(8).map(number => Int(number % 8))
  lacking = List.filled_by(9, at => at + 1).first_where(number => not small.has(number))
    else panic("eight numbers can't be nine")
  expect filled(small) == [small + [lacking]]
}
