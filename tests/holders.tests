// The same few numbers, in each sort of type that can hold them. JSON writes some of these as
// texts, and leaves some out, but a user who measures one only sees the numbers.

import codec
import json { Json, QuotedInt, Tree }
import random
import strength { Allowance, check }
import ../helpers { all_wrong_answers, suggested, wrong_answers }
import ./model { Leave }

type Small = Int where 0 <= it <= 4
type Few = List<Small> where it.size <= 3
type Halves = Int where 0 <= it <= 4
data Trial { correct: Few, any_order: Bool, halves: Halves?, seed: u64 }

fn Trial.leaves(self) -> List<Leave> {
  var leaves = List<Leave>()
  if @any_order { leaves.push(Leave { path: [], leeway: :any_order }) }
  if @halves is some(halves) {
    leaves.push(Leave { path: [], leeway: :within(F64(halves) / 2.0) })
  }

  leaves
}

fn Trial.accepts(self, other: [F64]) -> Bool {
  correct = Tree.list(@correct.map(number => json.from_int(number)))
  model.is_acceptable(correct, Tree.list(other.map(json.from_float)), @leaves())
}

fn is_about_size(suggestion: Str) -> Bool { suggestion.starts_with("$ has ") }

fn Trial.expect_allowances_to_hold<T: Json + Equal + Copy + Owned>(
  self,
  hold: fn([Small]) -> T,
  numbers: fn(T) -> List<F64>,
) {
  output = hold(@correct)
  report = strength.measure(output, @leaves().map(leave => leave.allowance()), _ => {})
  wrong = report.accepted.map(damage => numbers(report.wrong_answer(damage)))
  expect wrong.filter(answer => @accepts(answer)) == []

  // No function was declared, so a suggestion names none. One about a number shows its tolerance.
  for suggestion in report.suggestions {
    text = "{suggestion}"
    expect not text.contains("accepts")
    if @halves is some(halves) and not @correct.is_empty() and not is_about_size(text) {
      expect text.contains(" ± {F64(halves) / 2.0}")
    }
  }

  // Nothing more is let off than was declared.
  strict = strength.measure(output, _ => {})
  expect strict.accepted
      .map(damage => numbers(strict.wrong_answer(damage)))
      .filter(answer => not @accepts(answer) and not wrong.has(answer))
    == []

  var rng = random.new(@seed)
  for _ in 0..10 {
    var other: List<Small> =
      @correct.map(number => Small((number + rng.between(-2, 2)).clamp(0, 4)))
    rng.shuffle(edit other)
    if @accepts(other.map(number => F64(number))) {
      expect report.suggestions.all(suggestion => suggestion.holds(hold(other)))
    }
  }
}

test "allowances hold for plain numbers" (trial: Trial) {
  trial.expect_allowances_to_hold<List<Int>>(
    all => all.map(n => Int(n)),
    all => all.map(n => F64(n)),
  )
  trial.expect_allowances_to_hold<List<F32>>(
    all => all.map(n => F32(n)),
    all => all.map(n => F64(n)),
  )
}

test "allowances hold for integers in quotes" (trial: Trial) {
  trial.expect_allowances_to_hold<List<i128>>(
    all => all.map(n => i128(n)),
    all => all.map(n => F64(Int(n))),
  )
  trial.expect_allowances_to_hold<List<QuotedInt>>(
    all => all.map(n => QuotedInt(n)),
    all => all.map(n => F64(Int(n))),
  )
}

test "allowances hold for bytes" (trial: Trial) {
  trial.expect_allowances_to_hold<List<u8>>(all => all.map(n => u8(n)), all => all.map(n => F64(n)))
}

data Count { value: Int = 0 }
Count is Json { omits_defaults = true }

test "allowances hold for a field that's left out when it's zero" (trial: Trial) {
  trial.expect_allowances_to_hold<List<Count>>(
    all => all.map(value => Count { value }),
    all => all.map(count => F64(count.value)),
  )
}

test "an integer in quotes gets all the damage that a plain one does" (number: Int) {
  long = all_wrong_answers(i128(number))
  quoted = all_wrong_answers(QuotedInt(number))
  expect all_wrong_answers(number)
    .all(wrong => long.has(i128(wrong)) and quoted.has(QuotedInt(wrong)))
}

test "an integer in quotes is nudged to the first one past each end of its tolerance" (
  number: Int,
  halves: u8,
) {
  allowed: List<Allowance> = [:within("$", F64(halves) / 2.0)]
  step = each(1, -1) * (Int(halves) / 2 + 1)
  expect all_wrong_answers(i128(number), allowed).has(i128(number) + step)
  if number.checked_add(step) is some(past) {
    expect all_wrong_answers(QuotedInt(number), allowed).has(QuotedInt(past))
  }
}

test "allowances for numbers do nothing to a text, whatever it spells" (trial: Trial, number: Int) {
  text = each("{number}", "{number}.5", codec.base64(trial.correct.map(each => u8(each))))
  expect all_wrong_answers(text, trial.leaves().map(leave => leave.allowance()))
    == all_wrong_answers(text)
}

data Neighbors is Json {
  plain: List<Int>,
  quoted: List<i128>,
  bytes: List<u8>,
  more_bytes: List<u8>,
}

test "allowances do nothing outside the part that they name" (trial: Trial) {
  bytes = trial.correct.map(number => u8(number))
  output = Neighbors {
    plain: trial.correct.map(number => Int(number)),
    quoted: trial.correct.map(number => i128(number)),
    bytes,
    more_bytes: bytes,
  }

  name = each("plain", "quoted", "bytes")
  allowed = trial.leaves().map(leave => leave.leeway.at("$.{name}"))
  expect damage_beside(name, output, allowed) == damage_beside(name, output, [])
}

// Returns what's wrong for the other fields than the one with this name.
fn damage_beside(name: Str, output: Neighbors, allowed: [Allowance]) -> List<strength.Damage> {
  strength.measure(output, allowed, _ => {}).accepted.filter(damage => {
    damage.place.steps.first() is some(:field(field)) and field != name
  })
}

test "bytes are dropped, duplicated, swapped, blanked and nudged" (bytes: List<u8>) {
  if bytes.is_empty() { return }
  wrong = all_wrong_answers(bytes)
  last = bytes.size - 1
  expect wrong.has([]) and wrong.has(bytes[1..]) and wrong.has(bytes[..last])
  expect wrong.has(bytes[..1] + bytes) and wrong.has(bytes + bytes[last..])
  expect wrong.any(each => each.sorted() == bytes.sorted()) == bytes.any(byte => byte != bytes[0])
  expect wrong.any(each => {
    each.size == bytes.size
      and each[..last] == bytes[..last]
      and (Int(each[last]) - bytes[last]).abs() == 1
  })
}

type Digits = Int where 1 <= it <= 99_999_999

// One in the last digit is under a tenth of the whole, unless it's the only digit, as in 5e+24.
fn expect_near_misses(value: F64, written: Str, wrong: [F64]) {
  (digits, _) = written.cut('e')
  is_one_digit = digits.skip(0, ascii_set("0.")) == digits.size - 1
  reach = if is_one_digit { value } else { value / 10.0 }
  expect wrong.any(each => value < each <= value + reach)
  expect wrong.any(each => value - reach <= each < value)
}

test "a float of any size is nudged a little each way" (digits: Digits) {
  for exponent in -25..=25 {
    source = "{digits}1e{exponent}"
    double = source.to_float() else panic("it's a number")
    single = source.to_f32() else panic("it's a number")
    expect_near_misses(double, json.encode(double), all_wrong_answers(double))
    expect_near_misses(
      single,
      json.encode(single),
      all_wrong_answers(single).map(each => F64(each)),
    )
  }
}

test "a test that takes any small i128 doesn't get a perfect score" {
  report = strength.measure<i128>(5, total => check("isn't too large", total <= 5))
  expect wrong_answers(report) == [0, 4, -5]
}

test "a test that lets a large float be a third off doesn't get a perfect score" {
  report = strength.measure(F32(3.0e9), size => check("is close", 2.0e9 <= size <= 4.0e9))
  expect wrong_answers(report) == [3.00001e9, 2.99999e9]
}

test "allowances cover a list of bytes, which JSON writes as one text" {
  pixel: [u8; 3] = [1, 2, 3]
  expect not wrong_answers(strength.measure(pixel, [:within("$", 1.0)], _ => {})).has([1, 2, 4])

  report = strength.measure(pixel, [:any_order("$")], _ => {})
  expect report.suggestions.all(suggestion => suggestion.holds<[u8; 3]>([3, 1, 2]))
}

data Upload is Json { tags: List<Int>, hash: List<u8> }

test "freeing the order of one list doesn't free another of bytes" {
  report = strength.measure(Upload { tags: [1, 2], hash: [1, 2] }, [:any_order("$.tags")], _ => {})
  expect wrong_answers(report).has(Upload { tags: [1, 2], hash: [2, 1] })
}

test "a test of sorted bytes is found to accept a list that has lost its end" {
  report = strength.measure<List<u8>>([1, 2], bytes => {
    check("begins with 1, and is in order", bytes.first() == 1 and bytes.is_sorted())
  })

  expect wrong_answers(report).has([1])
}

test "a suggestion gives bytes the tolerance and the freedom of order that were declared" {
  (near, unordered) = (Allowance.within("$", 1.0), Allowance.any_order("$"))
  expect suggested(strength.measure<List<u8>>([9, 2], [near], _ => {})) == ["$ is [9 ± 1, 2 ± 1]"]
  expect suggested(strength.measure<List<u8>>([9, 2], [unordered], _ => {}))
    == ["$ is [9, 2] in any order"]
  expect suggested(strength.measure<List<u8>>([9, 2], [near, unordered], _ => {}))
    == ["$ is [9 ± 1, 2 ± 1] in any order"]
}
