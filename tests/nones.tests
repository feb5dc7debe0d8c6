// A none that's left out of the JSON is measured as one that's written as null.

import json { Json, Tree }
import strength { check }
import ../helpers { accepted, suggested }
import ./omissions { expect_same_reports }

data Reply is Json { error: Text?, total: Int }

test "a none that's left out is a part, in its field's position" {
  reply = Reply { error: none, total: 2 }
  report = strength.measure(reply, answer => check("has its total", answer.total == 2))
  expect report.parts.map(part => "{part.place}") == ["$", "$.error", "$.total"]
  expect accepted(report).has(`blank $.error to ""`) and suggested(report) == ["$.error == null"]
}

// With 0 it writes its nones as null, with 1 it leaves them out, and with 2 it refuses a null too.
data Form<style> {
  first: Int?,
  id: Int,
  hash: List<u8>?,
  inner: List<(Int, Form<style>)> = [],
  by_name: Map<Text, Form<style>> = Map(),
  choice: Choice<style>?,
  last: Text?,
}

Form<style> is Json {
  writes_null = style == 0
  null_is_none = style != 2
}

type Choice<style> = plain | two(Int, Form<style>)

const filled_form = """
  \{"first":1,"id":1,"hash":"AQ==","inner":[[1,\{"id":2,"last":"b"}]],
  "by_name":\{"a":\{"first":2,"id":3}},"choice":\{"two":[1,\{"id":4}]},"last":"a"}
  """

test "how a type writes its nones makes no difference" (seed: u64) {
  expect_same_reports<Form<1>, Form<0>>(filled_form, seed)
  expect_same_reports<Form<1>, Form<2>>(filled_form, seed)
}

data Patch is Json { limit: Int??, body: Tree?, id: Int }

test "a none is told from a null where they're different values" {
  patch = Patch { limit: none, body: none, id: 1 }
  nulls = Patch { limit: some(none), body: Tree.null, id: 1 }
  report = strength.measure(patch, [:anything("$.id")], _ => {})
  expect report.parts.map(part => "{part.place}") == ["$", "$.limit", "$.body", "$.id"]
  expect accepted(report).has(each("blank $.limit to 0", "blank $.body to false"))
  expect suggested(report) == ["$.limit is absent", "$.body is absent"]
  expect report.suggestions.all(each => each.holds(patch) and not each.holds(nulls))
  expect accepted(strength.measure(nulls, _ => {})).has("drop $.limit")
}

test "a pattern names such a none too" {
  patch = Patch { limit: none, body: none, id: 1 }
  report = strength.measure(patch, [:anything("$.limit"), :anything("$.body")], _ => {})
  expect report.unused_patterns().is_empty() and suggested(report) == ["$.id == 1"]
}
