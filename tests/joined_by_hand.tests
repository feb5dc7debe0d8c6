// Compares joining with a plain model that's written from the rules, on drawn outputs whose items
// are much alike.

import json { Tree }
import random { Rng }
import strength { Report, check }
import ../helpers { expect_sound_suggestions, suggested, wrong_answers }
import ./cases { Case }
import ./model { Leave, Selector }

// Returns lists of near copies, nested this deep. Each item is a stranger with the chance `slip`.
fn draw_alike(edit rng: Rng, depth: Int, slip: F64) -> Tree {
  if depth == 0 { return cases.draw_tree(edit rng, rng.between(1, 3)) }
  usual = draw_alike(edit rng, depth - 1, slip)
  list = Tree.list(List.filled_by(rng.between(2, 3), _ => {
    if rng.chance(slip) { draw_alike(edit rng, rng.below(depth), slip) } else { usual }
  }))

  if rng.chance(0.2) { json.from_members([("a", list)]) } else { list }
}

// A suggestion, with the positions of the accepted damage that it catches.
data Line { path: List<Selector>, says: Text, catches: List<Int> = [] }

// What a suggestion would say of this very part.
fn description(part: read Tree?) -> Text {
  match part {
    none => "is absent"
    some(:list(items)) => "has {items.size.with_noun("item", "items")}"
    some(:object(_)) => "is an object"
    some(value) => "== {value.json()}"
  }
}

// Returns the suggestion about the first thing that's wrong, where nothing is allowed.
fn first_fault(correct: read Tree?, answer: read Tree?, path: [Selector]) -> Line {
  if correct is some(:list(items)) and answer is some(:list(given)) and items.size == given.size {
    for at, item in items {
      if not model.is_acceptable(item, given[at], []) {
        return first_fault(item, given[at], path + [Selector.item(at)])
      }
    }
  }

  if correct is some(:object(fields)) {
    extra = if answer is some(:object(given)) { given.names } else { [] }
    for name in fields.names + extra {
      if not model.is_acceptable(correct?.get(name), answer?.get(name), []) {
        return first_fault(correct?.get(name), answer?.get(name), path + [Selector.field(name)])
      }
    }
  }

  Line { path, says: description(correct) }
}

fn is_true_of(part: read Tree?, path: [Selector], says: Str) -> Bool {
  items = if part is some(:list(list)) { some(list) } else { none }
  match path.first() {
    none => description(part) == says
    some(:field(name)) => is_true_of(part?.get(name), path[1..], says)
    some(:item(at)) => is_true_of(items?.get(at), path[1..], says)
    else => items is some(all) and all.all(item => is_true_of(item, path[1..], says))
  }
}

fn starred(line: Line, depth: Int) -> Line? {
  if line.path.get(depth) is not some(:item(_)) { return none }
  var wide = Line { path: line.path, says: line.says }
  wide.path[depth] = :every_item
  wide
}

// Puts equal lines together, in the place of the first.
fn merged(lines: [Line]) -> List<Line> {
  var kept = List<Line>()
  for line in lines {
    match kept.find_where(each => each.path == line.path and each.says == line.says) {
      some(at) => kept[at].catches = (kept[at].catches + line.catches).sorted()
      none => kept.push(line)
    }
  }

  kept
}

fn by_hand(correct: Tree, answers: [Tree]) -> List<Line> {
  var lines = merged(List.filled_by(answers.size, at => {
    Line { ..first_fault(correct, answers[at], []), catches: [at] }
  }))

  for depth in reverse 0..(lines.map(line => line.path.size).max() else 0) {
    lines = merged(lines.map(line => {
      wide = starred(line, depth) else return line
      has_twin = lines.count(other => starred(other, depth) == wide) > 1
      if not has_twin or not is_true_of(correct, wide.path, wide.says) { return line }
      Line { ..wide, catches: line.catches }
    }))
  }

  lines
}

// Wrong answers pass by chance, so some items get no suggestion.
fn measure_by_chance(edit rng: Rng, case: Case) -> Report<Tree> {
  chance = [0.1, 0.3, 1.0][rng.below(3)]
  strength.measure(case.correct, case.allowances(), answer => {
    check("passes", answer == case.correct or rng.chance(chance))
  })
}

test "just the twins that are true of the whole list are joined, with all their damage" (
  seed: u64,
) {
  var rng = random.new(seed)
  correct = draw_alike(edit rng, rng.between(1, 3), 0.15)
  report = measure_by_chance(edit rng, Case { correct, leaves: [] })
  lines = by_hand(correct, wrong_answers(report))
  expect suggested(report) == lines.map(line => "{model.path_text(line.path)} {line.says}")
  expect report.suggestions.map(each => each.catches)
    == lines.map(line => line.catches.map(at => report.accepted[at]))
}

test "no joined suggestion rejects an acceptable answer, or misses its damage" (seed: u64) {
  var rng = random.new(seed)
  correct = draw_alike(edit rng, rng.between(1, 2), 0.15)
  case = Case { correct, leaves: cases.draw_leaves(edit rng, correct) }
  report = measure_by_chance(edit rng, case)
  expect_sound_suggestions(report, correct)
  for _ in 0..20 {
    answer = case.draw_answer(edit rng)
    expect case.accepts(answer)
    expect report.suggestions.all(suggestion => suggestion.holds(answer))
  }
}

test "equal items with the same allowances share all of their suggestions" (seed: u64) {
  var rng = random.new(seed)
  item = cases.draw_tree(edit rng, rng.between(1, 8))
  leaves = cases.draw_leaves(edit rng, item)
    .map(leave => Leave { path: [Selector.every_item] + leave.path, leeway: leave.leeway })
  case = Case { correct: :list([item, item, item]), leaves }
  report = strength.measure(case.correct, case.allowances(), _ => {})
  expect report.suggestions[1..].all(suggestion => "{suggestion}".starts_with("$[*]"))
}
