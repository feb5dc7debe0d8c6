import json { Tree }
import sim
import tasks
import ./helpers { same_but_for_case, statuses, suggested, tree, wrong_answers }

const one_two_three: List<Int> = [1, 2, 3]

test "a test that only checks the order accepts an empty list" {
  report = measure(one_two_three, numbers => check("in order", numbers.is_sorted()))
  answers = wrong_answers(report)
  expect answers.has([]) and answers.has([1, 3]) and answers.has([1, 2, 2, 3])
  expect answers.all(answer => answer.is_sorted())
  expect report.parts[0].tally == Tally { caught: 3, accepted: 10, impossible: 1 }
}

test "an exact comparison catches everything, and no assertion catches nothing" {
  exact = measure(one_two_three, numbers => check("exact", numbers == one_two_three))
  expect exact.score() == 1.0 and exact.accepted.is_empty() and exact.unguarded().is_empty()

  careless = measure(one_two_three, _ => {})
  expect careless.score() == 0.0 and careless.accepted.size == exact.caught()
}

type Nothing is Json = nothing
data Parcel is Json { grams: Int, is_fragile: Bool, sender: Text, contents: Nothing }

test "the map tells guarded parts from unguarded ones" {
  parcel = Parcel { grams: 40, is_fragile: true, sender: "Ann", contents: :nothing }
  report = measure(parcel, answer => {
    check("has a weight", answer.grams > 0)
    check("is fragile", answer.is_fragile)
  })

  expect statuses(report) == [
    "$ untested",
    "$.grams partly_guarded",
    "$.is_fragile guarded",
    "$.sender unguarded",
    "$.contents untested",
  ]

  expect report.unguarded().map(part => "{part.place}") == ["$.grams", "$.sender"]
}

test "an output that can't go wrong has no score" {
  expect measure(Nothing.nothing, _ => {}).score() is none
}

data Stock is Json { count: Int = 5, bins: Set<Int>, prices: Map<Int, Int>, history: List<Int> }

test "damage that equals the original never reaches the assertions" {
  stock = Stock { bins: Set.of([1, 2]), prices: Map.of_pairs([(1, 5), (2, 5)]), history: [0, 0] }
  var runs_on_original = 0
  report = measure(stock, answer => if answer == stock { runs_on_original += 1 })
  expect runs_on_original == 1
  expect not wrong_answers(report).has(stock)
}

test "one wrong answer counts once for its part" {
  report = measure<List<Bool>>([true, true], _ => {})
  expect report.accepted.filter(damage => damage.place == Place {}).map(damage => "{damage}")
    == ["drop $[0]", "duplicate $[0]", "blank $ to []", "add false to $"]
}

test "assertions that reject correct outputs are reported before anything is scored" {
  var seen = List<Int>()
  expect measure_all([4, -2, 3], (_, number) => {
    seen.push(number)
    check("is positive", number > 0)
    check("is even", number % 2 == 0)
  }) fails :rejects_original([
    FalseAlarm { output: 1, assertion: "is positive" },
    FalseAlarm { output: 2, assertion: "is even" },
  ])

  expect seen == [4, -2, 3]
}

test "only the first assertion that rejects an output is named" {
  expect measure(-3, number => {
    check("is positive", number > 0)
    check("is even", number % 2 == 0)
  }) fails :rejects_original([FalseAlarm { output: 0, assertion: "is positive" }])
}

test "every output that's rejected is named, however late it comes" (verdicts: List<Bool>) {
  outputs = verdicts + List.filled(20, true) + [false]
  var runs = 0, named = List<Int>()
  _ = measure_all(outputs, (_, passes) => {
    runs += 1
    check("passes", passes)
  }) catch Refusal.rejects_original(alarms) {
    named = alarms.map(alarm => Int(alarm.output))
    []
  }

  expect named == List.filled_by(outputs.size, at => Int(at)).filter(at => not outputs[at])
  expect runs == outputs.size
}

test "each output is judged by its own index" {
  inputs = [2, 3]
  found =
    measure_all([4, 9], (index, square) => check("is large enough", square >= inputs[index].pow(2)))
  expect found.map(wrong_answers) == [[5, 40], [10, 90]]
}

test "a failure of the user's own catches damage, and is passed on for the original" {
  report = measure(tree(`{"id":7}`), answer => { _ = answer.at("id").int() })
  expect wrong_answers(report).map(answer => answer.json())
    == [`{"id":0}`, `{"id":8}`, `{"id":6}`, `{"id":-7}`, `{"id":70}`]

  expect measure(tree("7"), answer => { _ = answer.root().text() }) fails json.Error { .. }
}

test "a panic catches damage if the assertion is isolated" {
  sim.allow_panics(1)
  report = measure(one_two_three, numbers => { _ = tasks.isolated(() => numbers[0]) })
  expect report.caught() == 1 and not wrong_answers(report).has([])
}

test "a panic in an assertion ends the measurement" {
  sim.allow_panics(1)
  expect tasks.isolated(
    () => measure(one_two_three, numbers => { _ = numbers[0] }).caught()
  ) fails _
}

data Cached { name: Text, hits: Int = 0 }
Cached is Json { skip hits }

test "an output that JSON can't carry is refused" {
  outputs = [Cached { name: "a" }, Cached { name: "b", hits: 1 }]
  expect measure_all(outputs, (_, _) => {}) fails :unsupported_output(1)
  expect measure(F64.infinity() * 0.0, _ => {}) fails :unsupported_output(0)

  var deep = tree("[".repeat(100) + "]".repeat(100))
  expect measure(deep, answer => check("exact", answer == deep)).score() == 1.0
  deep = :list([deep])
  expect measure(deep, _ => {}) fails :unsupported_output(0)
}

data Envelope is Json { id: Int, body: json.RawJson }
data Letter is Json { id: Int, rest: json.Unknown }

// Every damaged copy would respell it, so a check of that part alone would seem to guard the id
// too.
test "an output is refused if it keeps JSON in a spelling that damage would lose" {
  envelope = json.decode<Envelope>(`{"id":1,"body":"caf\u00e9"}`)
  expect measure(
    envelope,
    answer => check("has its body", answer.body == envelope.body),
  ) fails :unsupported_output(0)

  letter = json.decode<Letter>(`{"id":1,"to":{"city": "Oslo"}}`)
  expect measure(
    letter,
    answer => check("has the rest", answer.rest == letter.rest),
  ) fails :unsupported_output(0)
}

test "JSON that's kept as it was written is measured, once a Tree has respelled it" {
  envelope = json.decode<Envelope>(tree(`{"id":1,"body":["caf\u00e9", 1.50]}`).json())
  report = measure(envelope, answer => check("has its body", answer.body == envelope.body))
  expect statuses(report).has("$.id unguarded") and suggested(report) == ["$.id == 1"]
}

test "a suggestion rejects an answer that's over 100 levels deep, even where anything goes" {
  report = measure(tree("[0]"), [:anything("$[0]")], _ => {})
  deepest = tree("[".repeat(100) + "]".repeat(100))
  expect suggested(report) == ["$ has 1 item"]
  expect report.suggestions[0].holds(deepest)
  expect not report.suggestions[0].holds(Tree.list([deepest]))
}

type Sum is Json = number(Int) | plus(Sum, Sum)

test "a type that contains itself is measured, unless the value is too deep" {
  var sum = Sum.plus(:number(1), :number(2))
  report = measure(sum, _ => {})
  expect wrong_answers(report).has(:plus(:number(2), :number(1)))
  expect "{report}".contains("swap $.plus[0] and $.plus[1]")

  for _ in 0..200 { sum = :plus(sum, :number(0)) }
  expect measure(sum, _ => {}) fails :unsupported_output(0)
  expect not report.suggestions[0].holds(sum)
}

data Reading is Json { id: Text, place: Text, degrees: F64, note: Text? = none }

const reading = Reading { id: "r-17", place: "Oslo", degrees: 0.3 }

test "allowed damage never reaches the assertions" {
  allowed: List<Allowance> = [
    :anything("$.id"),
    :within("$", 0.1),
    :when("$.place", same_but_for_case),
  ]
  var runs = 0
  report = measure(reading, allowed, answer => {
    runs += 1
    check("place", answer.place.lower_ascii() == "oslo")
    check("degrees", 0.2 <= answer.degrees <= 0.4)
    check("note", answer.note is none)
  })

  expect report.score() == 1.0 and runs == report.caught() + 1
  expect statuses(report)
    == ["$ guarded", "$.id exempt", "$.place guarded", "$.degrees guarded", "$.note guarded"]
  expect report.parts.map(part => part.tally.allowed) == [0, 5, 1, 2, 0]
}

test "the allowances apply to every output" {
  found = measure_all([10, 20, 30], [:within("$", 1.0)], (_, _) => {})
  expect found.map(wrong_answers)
    == [[0, 12, 8, -10, 100], [0, 22, 18, -20, 200], [0, 32, 28, -30, 300]]
}

test "a pattern that names nothing is pointed out" {
  report = measure(reading, [:anything("$.id"), :anything("$.di")], _ => {})
  expect report.unused_patterns() == ["$.di"]
}

test "a pattern is unused just if it names no part, at any depth" {
  patterns = ["$.a[0].b[*]", "$.a[0].c", "$.a[1]", "$.*[*].*[0]", "$.a[0].b[0].*"]
  allowed = patterns.map(pattern => Allowance.any_order(pattern))
  expect measure(tree(`{"a":[{"b":[1]}]}`), allowed, _ => {}).unused_patterns()
    == ["$.a[0].c", "$.a[1]", "$.a[0].b[0].*"]
}

test "a malformed allowance is refused" {
  expect measure(reading, [:anything("id")], _ => {}) fails BadAllowance.pattern("id")

  amount = each(-0.1, F64.infinity(), F64.infinity() * 0.0)
  expect measure(reading, [:within("$", amount)], _ => {}) fails BadAllowance.tolerance("$")
}

test "a malformed allowance is refused with no outputs too, but a false alarm comes first" {
  expect measure_all(List<Int>(), (_, _) => {}).is_empty()

  malformed: List<Allowance> = [:anything("id")]
  expect measure_all(List<Int>(), malformed, (_, _) => {}) fails BadAllowance.pattern("id")
  expect measure(1, malformed, number => check("is even", number % 2 == 0)) fails :rejects_original(
    [FalseAlarm { output: 0, assertion: "is even" }]
  )
}

test "a test that's looser than the declared tolerance is found out" {
  report = measure(100, [:within("$", 3.0)], number => check("is close", 95 <= number <= 105))
  expect wrong_answers(report) == [104, 96]
}

test "a number deep inside a tolerance is nudged just past it too" {
  allowed: List<Allowance> = [:within(each("$", "$.a[*]", "$.a[0].b[0]"), 3.0)]
  report = measure(tree(`{"a":[{"b":[100]}]}`), allowed, _ => {})
  expect wrong_answers(report).has(tree(each(`{"a":[{"b":[104]}]}`, `{"a":[{"b":[96]}]}`)))
}

test "a swap doesn't count where any order is allowed" {
  report = measure(one_two_three, [:any_order("$")], _ => {})
  expect report.parts[0].tally.allowed == 3
  expect not report.accepted.any(damage => damage.kind() == :swap)
}

test "a test that adopts the suggestions catches everything" {
  report = measure(one_two_three, numbers => check("in order", numbers.is_sorted()))
  expect suggested(report) == ["$ has 3 items", "$[1] == 2", "$[2] == 3", "$[0] == 1"]
  expect report.suggestions[0].catches.size == 8

  again = measure(one_two_three, numbers => {
    check("in order", numbers.is_sorted())
    for suggestion in report.suggestions { check("{suggestion}", suggestion.holds(numbers)) }
  })

  expect again.score() == 1.0 and again.suggestions.is_empty()
}

fn is_not_number(_correct: Tree, other: Tree) -> Bool { other is not :number(_) }

fn panics_on_lists(correct: Tree, other: Tree) -> Bool {
  if other is :list(_) { panic("this isn't meant for lists") }
  is_not_number(correct, other)
}

// No damage compares "x" with [7]. Only the suggestion does, as it looks for "x" in the whole list.
test "a report never has a suggestion that panics on the correct output" {
  output = tree(`{"a":["x","y",[7],"z"],"b":[1,2,3,4]}`)
  report = measure(output, [:any_order("$.a"), :when("$.a[0]", is_not_number)], _ => {})
  expect suggested(report).has(`$.a contains ("x", or what is_not_number accepts for it)`)
  expect report.suggestions.all(suggestion => suggestion.holds(output))

  // So with a function that panics there, it's the measurement that ends.
  sim.allow_panics(1)
  risky: List<Allowance> = [:any_order("$.a"), :when("$.a[0]", panics_on_lists)]
  expect tasks.isolated(() => measure(output, risky, _ => {}).accepted.size) fails _
}

test "no suggestion depends on the order of a Set or a Map" {
  stock = Stock { bins: Set.of([1, 2]), prices: Map.of_pairs([(1, 5), (2, 6)]), history: [7, 8] }
  reordered = Stock { ..stock, bins: Set.of([2, 1]), prices: Map.of_pairs([(2, 6), (1, 5)]) }
  report = measure(stock, _ => {})
  expect report.suggestions.all(suggestion => suggestion.holds(reordered))
  expect suggested(report)
    .has(each("$.bins contains 2", "$.prices contains [1, 5]", "$.history[0] == 7"))
}

test "a list keeps its order, even if it begins with equal items that are written differently" {
  expect wrong_answers(measure<List<F64>>([0.0, -0.0, 1.0], _ => {})).has([0.0, 1.0, 0.0])

  (up, down, other) = (Set.of([1, 2]), Set.of([2, 1]), Set.of([3]))
  report = measure<List<Set<Int>>>([up, down, other], _ => {})
  expect wrong_answers(report).has([up, other, down])
  expect report.parts.all(part => part.tally.allowed == 0)
}

test "a report is written with its map, its suggestions and their examples" {
  report = measure(one_two_three, numbers => check("in order", numbers.is_sorted()))
  expect report.summary(max_rows: 2) == """
    Caught 9 of 27 wrong answers (33%).
    Not counted: 0 unchanged, 0 allowed, 4 impossible for the type.

    Unguarded parts:
      $     accepts 10 of 13
      $[0]  accepts 3 of 4
      and 2 more

    Suggested assertions:
      $ has 3 items
        catches: drop $[0], giving [2,3] (and 2 more)
        catches: duplicate $[0], giving [1,1,2,3] (and 2 more)
        catches: blank $ to [], giving []
        catches: add 4 to $, giving [1,2,3,4]
      $[1] == 2
        catches: duplicate $[0] over $[1], giving [1,1,3]
        catches: nudge $[1] to 3, giving [1,3,3] (and 1 more)
      and 2 more
    """
}

test "a summary with no rows still counts what each section has" {
  expect measure(true, _ => {}).summary(max_rows: 0) == """
    Caught 0 of 1 wrong answer (0%).
    Not counted: 0 unchanged, 0 allowed, 1 impossible for the type.

    Unguarded parts:
      and 1 more

    Suggested assertions:
      and 1 more
    """
}

test "a report says what it couldn't measure" {
  expect "{measure<[Int; 0]>([], [:anything("$[*].id")], _ => {})}" == """
    No damage gave a wrong answer.
    Not counted: 1 unchanged, 0 allowed, 1 impossible for the type.

    Values that couldn't be damaged:
      $

    Allowances that name no part:
      $[*].id
    """
}

test "a refusal names each assertion and its output" {
  alarms: List<FalseAlarm> = [
    FalseAlarm { output: 0, assertion: "a" },
    FalseAlarm { output: 2, assertion: "b" },
  ]
  expect "{Refusal.rejects_original(alarms)}"
    == `"a" rejects correct output 0, and "b" rejects correct output 2`
}

test "a long example is cut off between characters" {
  lines = "{measure("é".repeat(100), _ => {})}".lines().map(line => copy line)
  expect lines.has(`    catches: nudge $ to "` + "é".repeat(54) + "… (and 3 more)")
}

test "a failure says what to mend" {
  expect "{Rejected { assertion: "is even" }}" == `the assertion "is even" doesn't hold`
  expect "{BadAllowance.pattern("id")}" == `"id" isn't a pattern such as $.lines[*].id`
  expect "{BadAllowance.tolerance("$")}".starts_with("the tolerance for $ has to be finite")
  expect "{Refusal.unsupported_output(2)}".starts_with("output 2 doesn't read back")
}
