// A plain model of which answers a user has declared acceptable, for JSON of any shape. It's
// written from NOTES.md, and uses none of the package's code.

import json { Tree }
import strength { Allowance }

pub type Selector = field(Text) | item(Int) | every_field | every_item

// The functions that are given to `:when`. Each accepts something that the others don't.
pub type Judge = is_greater | is_null | is_empty | is_flipped

pub type Leeway = anything | any_order | within(F64) | when(Judge)

// An allowance, with the part of its pattern that's still to be followed.
pub data Leave { path: List<Selector>, leeway: Leeway }

pub fn Leave.allowance(self) -> Allowance { @leeway.at(path_text(@path)) }

pub fn path_text(path: [Selector]) -> Text { "$" + path.map(selector_text).join("") }

pub fn Leeway.at(self, pattern: Str) -> Allowance {
  match self {
    :anything => :anything(pattern)
    :any_order => :any_order(pattern)
    :within(amount) => :within(pattern, amount)
    :when(judge) => :when(pattern, approves(judge, _, _))
  }
}

fn selector_text(selector: Selector) -> Text {
  match selector {
    :field(name) => if name.contains(" ") { "[\"{name}\"]" } else { ".{name}" }
    :item(index) => "[{index}]"
    :every_field => ".*"
    :every_item => "[*]"
  }
}

pub fn approves(judge: Judge, correct: Tree, other: Tree) -> Bool {
  match judge {
    :is_greater => correct.as_float() is some(a) and other.as_float() is some(b) and b > a
    :is_null => other is :null
    :is_empty => other.json() is "\"\"" | "[]" | "\{}"
    :is_flipped => correct is :bool(a) and other is :bool(b) and a != b
  }
}

// Returns the leaves that go on into a field or an item. A tolerance reaches all the way in.
pub fn inside(leaves: [Leave], step: Selector) -> List<Leave> {
  wildcard = if step is :field(_) { Selector.every_field } else { Selector.every_item }
  leaves.filter_map(leave => {
    [first, ..] = leave.path else return if leave.leeway is :within(_) { some(leave) } else { none }
    if first != step and first != wildcard { return none }
    Leave { path: leave.path[1..], leeway: leave.leeway }
  })
}

pub fn leeways_here(leaves: [Leave]) -> List<Leeway> {
  leaves.filter(leave => leave.path.is_empty()).map(leave => leave.leeway)
}

// Either part is none if it's a field that's missing.
pub fn is_acceptable(correct: read Tree?, other: read Tree?, leaves: [Leave]) -> Bool {
  here = leeways_here(leaves)
  if here.has(:anything) { return true }
  if here.any(
    each => each is :when(judge) and approves(judge, correct else :null, other else :null)
  ) {
    return true
  }

  (some(wanted), some(given)) = (correct, other) else return correct is none and other is none
  match wanted {
    :number(_) => {
      (some(a), some(b)) = (wanted.as_float(), given.as_float()) else return false
      a == b or here.any(each => each is :within(amount) and (a - b).abs() <= amount)
    }
    :list(items) => given is :list(others) and can_pair(items, 0, others, leaves)
    :object(fields) => given is :object(others)
      and Set.of(fields.names + others.names).all(name => {
        is_acceptable(wanted.get(name), given.get(name), inside(leaves, :field(name)))
      })
    :null | :bool(_) | :text(_) => given == wanted
  }
}

// Tries every way that's allowed to give the correct items from `at` on one of the others each.
fn can_pair(correct: [Tree], at: Int, others: [Tree], leaves: [Leave]) -> Bool {
  if at == correct.size { return others.is_empty() }
  choices = if leeways_here(leaves).has(:any_order) { others.size } else { 1 }
  for index, other in others.first_items(choices) {
    if is_acceptable(correct[at], other, inside(leaves, :item(at)))
        and can_pair(correct, at + 1, others[..index] + others[index + 1..], leaves) {
      return true
    }
  }

  false
}
