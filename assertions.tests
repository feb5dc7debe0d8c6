import ./allowances { Allowance }
import ./helpers { is_text, tree }

// Returns the text of the assertion that tells the two apart, and expects it to do so.
fn checked_assertion(correct: Str, allowed: [Allowance], answer: Str) -> Text {
  expected = expectations.from_output(tree(correct), allowed.map(allowances.parse))
  assertion = against(expected, tree(correct), tree(answer))
  expect assertion.holds(tree(correct)) and not assertion.holds(tree(answer))
  "{assertion}"
}

test "an assertion is about the first small thing that's wrong" {
  expect checked_assertion("[1,2]", [], "[]") == "$ has 2 items"
  expect checked_assertion("[1]", [], "null") == "$ has 1 item"
  expect checked_assertion(`[1,{"a":"x"}]`, [], `[1,{"a":""}]`) == `$[1].a == "x"`
  expect checked_assertion(`{"to":{"city":"Oslo"}}`, [], "\{}") == `$.to.city == "Oslo"`
  expect checked_assertion(`{"to":{}}`, [], "\{}") == "$.to is an object"
  expect checked_assertion("\{}", [], `{"a":1}`) == "$.a is absent"
}

test "an assertion leaves room for what's allowed" {
  expect checked_assertion("2.5", [:within("$", 0.01)], "2.6") == "$ is 2.5 ± 0.01"
  expect checked_assertion(`{"id":1,"n":2}`, [:anything("$.id")], "null") == "$.n == 2"
  expect checked_assertion(`"a"`, [:when("$", is_text)], "null")
    == `$ is ("a", or what is_text accepts for it)`
}

test "an assertion about an unordered list names no position" {
  unordered = Allowance.any_order("$")
  expect checked_assertion("[1,2]", [unordered], "[2,3]") == "$ contains 1"
  expect checked_assertion("[1,1,2]", [unordered], "[1,2,2]") == "$ contains 1 at least 2 times"
  expect checked_assertion(`[{"id":1,"n":[2]}]`, [unordered, :anything("$[*].id")], "[0]")
    == `$ contains {"id": anything, "n": [2]}`

  expect checked_assertion("[1,2]", [unordered, :within("$", 1.0)], "[1,9]")
    == "$ is [1 ± 1, 2 ± 1] in any order"
}

test "an assertion about every item checks all that the list has, and needs a list" {
  sevens = Assertion {
    path: [:only(:field("a")), :every_item],
    condition: :matches(:exactly(tree("7"))),
  }

  expect "{sevens}" == "$.a[*] == 7"
  expect sevens.holds(tree(each(`{"a":[]}`, `{"a":[7]}`, `{"a":[7,7,7.0]}`)))
  expect not sevens.holds(tree(each(`{"a":[8,7]}`, `{"a":[7,7,8]}`)))
  expect not sevens.holds(tree(each("\{}", "[]", `{"a":7}`, `{"a":null}`, `{"a":{"b":7}}`)))
}

test "an assertion about the items of items needs a list in each" {
  pairs = Assertion {
    path: [:every_item, :only(:field("a b")), :every_item],
    condition: :has_size(2),
  }

  expect "{pairs}" == `$[*]["a b"][*] has 2 items`
  expect pairs.holds(tree(`[{"a b":[]},{"a b":[[1,2],[3,4]]}]`))
  expect not pairs.holds(tree(each(`[{"a b":[]},{}]`, `[{"a b":[[1,2],[3]]}]`)))
}
