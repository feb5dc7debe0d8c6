import json { Sample }
import random { Rng }
import ./allowances { Allowance }
import ./helpers { is_text, tree }
import ./tests/cases { Case }

fn accepts(correct: Str, allowed: [Allowance], other: Str) -> Bool {
  from_output(tree(correct), allowed.map(allowances.parse)).accepts(tree(other))
}

fn is_short(_correct: Tree, other: Tree) -> Bool { other.json().size <= 4 }

test "a correct output is always accepted" (sample: Sample) {
  expect from_output(sample.tree(), []).accepts(sample.tree())
}

test "with no allowances, only spelling and the order of fields may differ" {
  expect accepts(`{"a":1,"b":[0]}`, [], `{"b":[-0.0],"a":1.0}`)

  other = each(`{"a":1}`, `{"a":1,"b":[0],"c":0}`, `{"a":1,"b":[0,0]}`, `{"a":"1","b":[0]}`, "[]")
  expect not accepts(`{"a":1,"b":[0]}`, [], other)
}

test "a field that may be anything may also come and go, but an item may not" {
  expect accepts(`{"id":1}`, [:anything("$.id")], "\{}")
  expect accepts("\{}", [:anything("$.id")], `{"id":1}`)
  expect accepts(`{"a":1}`, [:anything("$.*")], `{"b":2}`)
  expect not accepts(`{"a":1}`, [:anything("$.*")], "[]")
  expect accepts("[1,2]", [:anything("$[*]")], "[null,5]")
  expect not accepts("[1,2]", [:anything("$[*]")], "[1]")
}

test "a tolerance is exact, and the widest one applies" {
  expect accepts("0.3", [:within("$", 0.01)], each("0.31", "0.29"))
  expect not accepts("0.3", [:within("$", 0.01)], each("0.3100000000000000001", "0.289", "null"))

  allowed: List<Allowance> = [:within("$[1]", 5.0), :within("$", 1.0)]
  expect accepts("[0,0]", allowed, "[1,-5]") and not accepts("[0,0]", allowed, "[2,0]")
  expect accepts("[1e999999999]", allowed, "[1e999999999]")
}

test "a function adds to what's acceptable, and sees a missing field as null" {
  allowed: List<Allowance> = [:when("$.a", is_short), :within("$", 1.0)]
  expect accepts(`{"a":12345}`, allowed, each(`{"a":12346}`, `{"a":7}`, "\{}"))
  expect not accepts(`{"a":12345}`, allowed, `{"a":12347}`)
}

test "two functions at one part each add to what's acceptable" {
  var allowed: List<Allowance> = [:when("$.*", is_short), :when(each("$.a", "$.*"), is_text)]
  if each(false, true) { allowed.reverse() }

  correct = each(`{"a":12345}`, "\{}")
  expect accepts(correct, allowed, `{"a":7}`) and accepts(correct, allowed, `{"a":"a long text"}`)
  expect not accepts(correct, allowed, `{"a":12346}`)
}

test "any order still counts each item, and doesn't reach the lists inside" {
  allowed: List<Allowance> = [:any_order("$")]
  expect accepts("[1,1,[2,3]]", allowed, "[[2,3],1,1]")
  expect not accepts("[1,1,[2,3]]", allowed, each("[1,[2,3],[2,3]]", "[1,[2,3]]", "[1,1,[3,2]]"))
}

test "an item takes its allowances with it when it moves" {
  allowed: List<Allowance> = [:any_order("$"), :within("$[0]", 1.0)]
  expect accepts("[1,2]", allowed, "[2,0]")
  expect not accepts("[1,2]", allowed, "[3,1]")
}

test "an answer is acceptable just when the model says so" (seed: u64) {
  var rng = random.new(seed)
  for _ in 0..5 {
    case = Case.draw(edit rng)
    expected = from_output(case.correct, case.allowances().map(allowances.parse))
    for _ in 0..10 {
      answer = case.draw_answer(edit rng, slip: 0.05)
      expect expected.accepts(answer) == case.accepts(answer)
    }
  }
}

// Puts a value at a drawn position among a few small numbers.
fn among_numbers(edit rng: Rng, take value: Tree) -> List<Tree> {
  var items = List.filled_by(rng.below(4), _ => json.from_int(rng.below(3)))
  items.insert(rng.below(items.size + 1), value)
  items
}

// A search that compares any part twice at each level wouldn't end.
test "unordered lists are judged at any depth, however their items move" (
  seed: u64,
  is_acceptable: Bool,
  is_shuffled: Bool,
) {
  var rng = random.new(seed), allowed: List<Allowance> = [:within("$", 1.0)]
  var correct = tree(`"a"`), other = tree(if is_acceptable { `"a"` } else { `"b"` })
  for depth in 0..100 {
    allowed.push(:any_order("$" + "[*]".repeat(depth)))
    var items = among_numbers(edit rng, correct)
    correct = :list(copy items)
    items = items.map(item => if item is :number(_) { copy item } else { copy other })
    if is_shuffled { rng.shuffle(edit items) }
    other = :list(items)
  }

  expect from_output(correct, allowed.map(allowances.parse)).accepts(other) == is_acceptable
}
