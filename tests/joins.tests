// Suggestions that differ only in the index of one list are joined.

import json { Json, Tree }
import strength { Allowance, Report, check, measure }
import ../helpers { expect_sound_suggestions, is_text, suggested, tree }

// Returns the text of each suggestion, and expects them all to be sound.
fn checked_suggestions<T: Json + Equal + Owned>(report: Report<T>) -> List<Text> {
  expect_sound_suggestions(report, report.output())
  suggested(report)
}

fn catch_counts<T: Json + Equal + Owned>(report: Report<T>) -> List<Int> {
  report.suggestions.map(each => each.catches.size)
}

data User { id: Int, role: Text, deleted_at: Text? }
data Page is Json { users: List<User> }

fn page_of(size: Size) -> Page {
  Page { users: List.filled_by(size, at => User { id: at + 1, role: "member", deleted_at: none }) }
}

// The test checks the ids, and that this many of the first users aren't deleted.
fn measure_page(undeleted: Size) -> Report<Page> {
  measure(page_of(3), page => {
    check("has its ids", page.users.map(user => user.id) == [1, 2, 3])
    check("isn't deleted", page.users[..undeleted].all(user => user.deleted_at is none))
  })
}

test "one suggestion stands for all the items of a list" {
  report = measure_page(0)
  expect report.caught() == 27 and report.accepted.size == 21
  expect checked_suggestions(report)
    == [`$.users[*].role == "member"`, "$.users[*].deleted_at == null"]
  expect catch_counts(report) == [15, 6]
}

test "two twins are enough, and a suggestion with none keeps its index" {
  expect checked_suggestions(measure_page(1)) == checked_suggestions(measure_page(0))
  expect catch_counts(measure_page(1)) == [15, 4]
  expect checked_suggestions(measure_page(2))
    == [`$.users[*].role == "member"`, "$.users[2].deleted_at == null"]
  expect catch_counts(measure_page(2)) == [15, 2]
}

test "a joined suggestion checks every item that the answer has" {
  undeleted = measure_page(0).suggestions[1]
  var five = page_of(5)
  expect undeleted.holds(five) and undeleted.holds(page_of(0))

  five.users[4].deleted_at = "today"
  expect not undeleted.holds(five)
}

test "a joined suggestion fails without its list" {
  report = measure(tree(`{"a":[7,7]}`), _ => {})
  expect checked_suggestions(report) == ["$.a has 2 items", "$.a[*] == 7"]
  expect not report.suggestions[1].holds(tree(each("\{}", `{"a":7}`)))
}

fn measure_rows(rows: List<List<Int>>) -> Report<List<List<Int>>> {
  measure(rows, _ => {})
}

test "lists inside lists are joined from the innermost outward" {
  zeros = measure_rows([[0, 0], [0, 0]])
  expect checked_suggestions(zeros) == ["$ has 2 items", "$[*] has 2 items", "$[*][*] == 0"]
  expect catch_counts(zeros)[1..] == [8, 8]
  expect checked_suggestions(measure_rows([[0, 1], [0, 1]]))
    == ["$ has 2 items", "$[*] has 2 items", "$[*][1] == 1", "$[*][0] == 0"]
  expect checked_suggestions(measure_rows([[0, 0], [1, 1]]))
    == ["$ has 2 items", "$[1][*] == 1", "$[0][*] == 0", "$[*] has 2 items"]
}

test "a joined suggestion keeps its tolerance" {
  report = measure<List<F64>>([20.0, 20.0], [:within("$", 0.5)], answer => {
    check("has two", answer.size == 2)
  })

  expect checked_suggestions(report) == ["$[*] is 20 ± 0.5"] and catch_counts(report) == [10]
  expect report.suggestions[0].holds<List<F64>>([20.5, 19.5])
  expect not report.suggestions[0].holds<List<F64>>([20.0, 21.0])
}

test "fields, a map's keys and items that differ aren't joined" {
  expect checked_suggestions(measure(tree(`{"a":[1,1],"b":[1,1],"c":1,"d":1}`), _ => {}))
    == ["$.a has 2 items", "$.a[*] == 1", "$.b has 2 items", "$.b[*] == 1", "$.c == 1", "$.d == 1"]

  counts = Map.of_pairs([(Text("a"), 1), ("b", 1)])
  expect checked_suggestions(measure(counts, _ => {})) == ["$.a == 1", "$.x is absent", "$.b == 1"]

  sorted = measure<List<Int>>([1, 2, 3], numbers => check("in order", numbers.is_sorted()))
  expect checked_suggestions(sorted) == ["$ has 3 items", "$[1] == 2", "$[2] == 3", "$[0] == 1"]
}

// JSON writes such a Map as a list of pairs, and with one entry, it shows no freedom of order.
test "a map's key isn't joined with its value" {
  expect checked_suggestions(measure(Map.of_pairs([(1, 1)]), _ => {}))
    == ["$ has 1 item", "$[0][0] == 1", "$[0][1] == 1"]

  lists: Map<Int, List<Int>> = Map.of_pairs([(1, [1, 1])])
  expect checked_suggestions(measure(lists, _ => {})).has("$[0][1][*] == 1")
  expect checked_suggestions(measure<List<(Int, Int)>>([(1, 1)], _ => {})).has("$[0][*] == 1")
}

// Returns the checked suggestions for a list whose test looks only at its size.
fn for_items(source: Str, allowed: [Allowance] = []) -> List<Text> {
  size = size_of(tree(source))
  checked_suggestions(
    measure(tree(source), allowed, answer => check("size", size_of(answer) == size))
  )
}

fn size_of(list: Tree) -> Size? {
  if list is :list(items) { items.size } else { none }
}

test "suggestions of every form are joined" {
  expect for_items("[\{},\{}]") == ["$[*] is an object", "$[*].x is absent"]
  expect for_items(`["a","a"]`, [:when("$[*]", is_text)])
    == [`$[*] is ("a", or what is_text accepts for it)`]
  expect for_items("[[1,1,2],[2,1,1]]", [:any_order("$[*]")])
    == ["$[*] has 3 items", "$[*] contains 2", "$[*] contains 1 at least 2 times"]
  expect for_items("[[1,2],[1,2]]", [:any_order("$[*]"), :within("$", 1.0)])
    .has("$[*] is [1 ± 1, 2 ± 1] in any order")
}

test "twins aren't joined if that would reject the correct output" {
  expect for_items("[1,1,2]") == ["$[2] == 2", "$[1] == 1", "$[0] == 1"]
  expect for_items("[[],[],7]").all(suggestion => not suggestion.contains("*"))
}

test "twins aren't joined if that would reject an acceptable answer" {
  looser = each(Allowance.anything("$[2]"), :within("$[2]", 0.5), :when("$[2]", is_text))
  expect for_items("[1,1,1]", [looser]).first_items(2) == ["$[0] == 1", "$[1] == 1"]
}

test "an item that has to meet the joined suggestion anyway doesn't stop it" {
  expect for_items("[1,1,1.5]", [:within("$[0]", 1.0), :within("$[1]", 1.0)])
    == ["$[2] == 1.5", "$[*] is 1 ± 1"]
}

fn has_sign_of(zero: F64, _correct: Tree, other: Tree) -> Bool {
  other.as_int() is some(number) and (number > 0) == (1.0 / zero > 0.0)
}

test "twins are joined if they have the same function from different allowances" {
  expect for_items(`["a","a"]`, [:when("$[0]", is_text), :when("$[1]", is_text)])
    == [`$[*] is ("a", or what is_text accepts for it)`]
}

test "a joined suggestion is sound, even if equal functions don't behave alike" {
  allowed: List<Allowance> = [
    :when("$[0]", has_sign_of(0.0, _, _)),
    :when("$[1]", has_sign_of(-0.0, _, _)),
  ]

  expect for_items("[0,0]", allowed).size == 2
  report = measure(tree("[0,0]"), allowed, _ => {})
  expect report.suggestions.all(suggestion => suggestion.holds(tree("[5,-5]")))
}
