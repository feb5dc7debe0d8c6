import json { Json, Tree }
import ./allowances { Allowance }
import ./helpers { is_text, tree }
import ./subjects { Subject }

fn is_whole(_correct: Tree, other: Tree) -> Bool { other.as_int() is not none }

// Whether the first of two items may be all that the second may.
fn first_includes<T: Json + Equal + Copy + Owned>(pair: T, allowed: [Allowance] = []) -> Bool {
  subject = Subject.of(pair, allowed.map(allowances.parse)) else panic("it reads back")
  :list([first, second]) = subject.expected else panic("it has two items")
  includes(first.pooled(subject.rules), second)
}

test "a value includes only itself, however a number is spelled" {
  expect first_includes(tree(each("[1,1]", "[1,1.0]", "[null,null]", "[[0],[-0]]")))
  expect not first_includes(tree(each("[1,2]", `[1,"1"]`, "[null,false]", "[[],\{}]", "[[1],[]]")))
}

test "anything includes every part, and nothing else includes it" {
  expect first_includes(tree("[1,[2]]"), [:anything("$[0]")])
  expect not first_includes(tree("[1,1]"), [:anything("$[1]")])
  expect not first_includes(tree("[1,1]"), [:anything("$[1]"), :when("$[0]", is_whole)])
}

test "a tolerance includes what lies between its ends" {
  wide = Allowance.within("$[0]", 1.0)
  expect first_includes(tree(each("[5,4]", "[5,6]")), [wide])
  expect not first_includes(tree(each("[5,3.9]", "[5,6.1]")), [wide])
  expect first_includes(tree(each("[5,4.5]", "[5,5.5]")), [wide, :within("$[1]", 0.5)])
  expect not first_includes(tree(each("[5,4.4]", "[5,5.6]")), [wide, :within("$[1]", 0.5)])

  expect first_includes(tree("[5,5]"), [:within("$[1]", 0.0)])
  expect not first_includes(tree("[5,6]"), [:within("$[1]", 0.0)])
  expect not first_includes(tree("[5,5]"), [:within("$[1]", 0.01)])
}

test "so does a tolerance on an integer in quotes" {
  allowed: List<Allowance> = [:within("$[0]", 3.0), :within("$[1]", 1.0)]
  expect first_includes<List<i128>>([5, each(3, 5, 7)], allowed)
  expect not first_includes<List<i128>>([5, each(2, 8)], allowed)
  expect not first_includes<List<i128>>([5, 5], [:within("$[0]", 1.0), :within("$[1]", 3.0)])
}

test "bytes include those that have no more freedom" {
  same: List<List<u8>> = [[1, 5], [1, 5]]
  swapped: List<List<u8>> = [[1, 5], [5, 1]]
  expect first_includes(swapped, [:any_order(each("$[0]", "$[*]"))])
  expect first_includes(same, [:within("$[0]", 2.0), :within("$[1]", 1.0)])
  expect not first_includes(same, [:within("$[0]", 1.0), :within("$[1]", 2.0)])
  expect not first_includes(same, [:within("$", 1.0), :any_order("$[1]")])
  expect not first_includes(same, [:any_order("$[*]"), :within("$[1]", 1.0)])
  expect not first_includes(swapped, [:within("$", 1.0)])
}

test "bytes may be as far apart as the wider tolerance has to spare" {
  apart: List<List<u8>> = [[10], [11]]
  expect first_includes(apart, [:within("$[0]", 1.5), :within("$[1]", 0.5)])
  expect not first_includes(apart, [:within("$[0]", 1.0), :within("$[1]", 0.5)])
  expect first_includes(apart, [:within("$[0]", each(301.0, 1e300)), :within("$[1]", 300.0)])
}

test "a function includes a value that it accepts, and itself for the same value" {
  expect first_includes(tree(`["a","b"]`), [:when("$[0]", is_text)])
  expect not first_includes(tree(`["a",null]`), [:when("$[0]", is_text)])
  expect first_includes(tree(`["a","a"]`), [:when("$[*]", is_text), :when("$[0]", is_whole)])
  expect not first_includes(tree(`["a","a"]`), [:when("$[*]", is_text), :when("$[1]", is_whole)])
  expect not first_includes(tree(`["a","b"]`), [:when("$[*]", is_text)])

  // The second may be written as 2.5e1.
  expect not first_includes(tree("[1,25]"), [:when("$[0]", is_whole)])
  expect first_includes(tree("[25,25]"), [:when("$[0]", is_whole)])
}

test "an unordered list includes its items in any order, and an ordered one doesn't" {
  expect first_includes(tree("[[1,2],[2,1]]"), [:any_order(each("$[0]", "$[*]"))])
  expect not first_includes(tree(each("[[1,1,2],[1,2,2]]", "[[1,2],[1]]", "[[1],[1,1]]")), [
    :any_order("$[*]"),
  ])
  expect not first_includes(tree("[[1,2],[2,1]]"))
  expect not first_includes(tree("[[1,2],[1,2]]"), [:any_order("$[1]")])
  expect first_includes(tree("[[1,1],[1,1]]"), [:any_order("$[1]")])
}

test "an object includes one whose fields it all includes, present or not" {
  expect first_includes(tree(`[{"a":1,"b":2},{"b":2.0,"a":1}]`))
  expect not first_includes(tree(each(`[{"a":1},{}]`, `[{},{"a":1}]`)))
  expect first_includes(tree(each(`[{"a":1},{}]`, `[{},{"a":1}]`)), [:anything("$[0].a")])
  expect not first_includes(tree(`[{},{}]`), [:anything("$[0].a"), :anything("$[1].*")])
}

fn implies(correct: Str, allowed: [Allowance], path: [Hop], condition: Condition) -> Bool {
  expected = expectations.from_output(tree(correct), allowed.map(allowances.parse))
  is_implied(Assertion { path, condition }, expected)
}

fn equals(source: Str) -> Condition { :matches(:exactly(tree(source))) }

test "an assertion about every item is implied only if each item has to meet it" {
  path: List<Hop> = [:every_item, :only(:field("a"))]
  same = `[{"a":1,"b":2},{"a":1,"b":3}]`
  expect implies(same, [:any_order("$"), :anything("$[*].b")], path, equals("1"))
  expect implies("[]", [], path, equals("1"))
  expect not implies(each(`[{"a":1},{"a":2}]`, `[{"a":1},{}]`, `{"a":1}`), [], path, equals("1"))
  expect not implies(same, [:anything(each("$", "$[1]", "$[1].a"))], path, equals("1"))
  expect not implies(same, [:when(each("$", "$[1]", "$[1].a"), is_text)], path, equals("1"))
}

test "any item of an unordered list may be at an index" {
  path: List<Hop> = [:every_item, :only(:item(0))]
  expect implies("[[1,2],[1,3]]", [], path, equals("1"))
  expect implies("[[1,2],[1,1]]", [:any_order("$[1]")], path, equals("1"))
  expect not implies("[[1,2],[1,3]]", [:any_order("$[1]")], path, equals("1"))
  expect not implies("[[1,2],[]]", [:any_order("$[1]")], path, equals("1"))
}

test "nothing is inside a part that's missing or of another sort" {
  path: List<Hop> = [:every_item, :only(:item(0)), :only(:field("a"))]
  expect implies(`[[{}],[],[7],null]`, [], path, :matches(:absent))
  expect not implies(`[[{}]]`, [:anything("$[0][0].*")], path, :matches(:absent))
}

test "a size, an object or an item that's contained is implied by each item's own description" {
  expect implies("[[1],[2]]", [:anything("$[1][0]")], [:every_item], :has_size(1))
  expect not implies(each("[[1],[]]", "[[1],1]"), [], [:every_item], :has_size(1))
  expect implies(`[{},{"a":1}]`, [], [:every_item], :is_object)
  expect not implies(`[{},[]]`, [], [:every_item], :is_object)

  two_ones = Condition.has_at_least(2, :exactly(tree("1")))
  expect implies("[[1,1],[1,2,1]]", [:any_order("$[0]")], [:every_item], two_ones)
  expect not implies("[[1,1],[1,2,2]]", [], [:every_item], two_ones)
  expect not implies("[[1,1],[1,1]]", [:within("$[1][0]", 1.0)], [:every_item], two_ones)
}
