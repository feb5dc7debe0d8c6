// Draws nested outputs, allowances that name their parts, and answers that use those allowances. A
// generated pattern would seldom name a part of a generated output, so these are drawn together.

import json { Tree }
import random { Rng }
import strength { Allowance }
import ./model { Judge, Leave, Leeway, Selector }

// There are few values and names, so that parts are often equal or within a tolerance of each
// other. The numbers and tolerances are ones that the model's floats hold exactly.
const names: List<Text> = ["a", "b", "c d"]
const texts: List<Text> = ["", "a", "b"]
const tolerances: List<F64> = [0.0, 0.5, 1.0, 2.0]

pub data Case { correct: Tree, leaves: List<Leave> }

pub fn Case.draw(edit rng: Rng) -> Case {
  correct = draw_tree(edit rng, rng.between(1, 20))
  Case { leaves: draw_leaves(edit rng, correct), correct }
}

pub fn Case.allowances(self) -> List<Allowance> { @leaves.map(leave => leave.allowance()) }

pub fn Case.accepts(self, other: Tree) -> Bool { model.is_acceptable(@correct, other, @leaves) }

fn pick<T: Copy>(edit rng: Rng, choices: [T]) -> T { choices[rng.below(choices.size)] }

// Returns a value with about this many parts.
pub fn draw_tree(edit rng: Rng, parts: Int) -> Tree {
  if parts <= 1 {
    return match rng.below(10) {
      0 => :null
      1 => :bool(rng.chance(0.5))
      2 | 3 => :text(pick(edit rng, texts))
      4 => if rng.chance(0.5) { :list([]) } else { json.from_members([]) }
      else => json.from_int(rng.between(-1, 2))
    }
  }

  if rng.chance(0.5) {
    size = rng.between(1, min(parts - 1, 4))
    return :list(List.filled_by(size, _ => draw_tree(edit rng, (parts - 1) / size)))
  }

  var object = json.from_members([])
  chosen = rng.sample(names, rng.between(1, min(parts - 1, names.size)))
  for name in chosen {
    _ = object.put(name, draw_tree(edit rng, (parts - 1) / chosen.size))
  }

  object
}

// Several leaves often share a pattern, since allowances have to add up.
pub fn draw_leaves(edit rng: Rng, correct: Tree) -> List<Leave> {
  var leaves = List<Leave>()
  for _ in 0..rng.between(0, 6) {
    path = draw_path(edit rng, correct)
    for _ in 0..rng.between(1, 3) {
      leaves.push(Leave { path: copy path, leeway: draw_leeway(edit rng) })
    }
  }

  rng.shuffle(edit leaves)
  leaves
}

pub fn draw_leeway(edit rng: Rng) -> Leeway {
  match rng.below(12) {
    0 => :anything
    1..=5 => :any_order
    6 | 7 => :within(pick(edit rng, tolerances))
    else => :when(pick(edit rng, Judge.all))
  }
}

// Walks down from `part`, and may end at a field or an item that isn't there.
fn draw_path(edit rng: Rng, part: read Tree?) -> List<Selector> {
  if rng.chance(0.2) { return [] }
  is_wild = rng.chance(0.4)
  match part {
    some(:list(items)) => {
      at = if rng.chance(0.1) { items.size } else { rng.below(max(items.size, 1)) }
      first: Selector = if is_wild { :every_item } else { :item(at) }
      [first] + draw_path(edit rng, items.get(at))
    }
    some(:object(_)) => {
      name = pick(edit rng, names)
      first: Selector = if is_wild { :every_field } else { :field(name) }
      [first] + draw_path(edit rng, part?.get(name))
    }
    else => if rng.chance(0.1) { [pick(edit rng, [Selector.every_item, :every_field])] } else { [] }
  }
}

// Returns an answer that uses many of the allowances at once. Each part may also be changed at
// random, with the chance `slip`, so that the answer may be wrong.
pub fn Case.draw_answer(self, edit rng: Rng, slip: F64 = 0.0) -> Tree {
  vary(edit rng, @correct, @leaves, slip) else @correct
}

fn vary(edit rng: Rng, correct: read Tree?, leaves: [Leave], slip: F64) -> Tree? {
  stranger = if rng.chance(0.2) { none } else { some(draw_tree(edit rng, rng.between(1, 2))) }
  if rng.chance(slip) or (rng.chance(0.7) and model.is_acceptable(correct, stranger, leaves)) {
    return stranger
  }

  part = try correct
  match part {
    :list(items) => {
      var varied = List.filled_by(items.size, at => {
        vary(edit rng, items[at], model.inside(leaves, :item(at)), slip) else items[at]
      })

      if model.leeways_here(leaves).has(:any_order) or rng.chance(slip) { rng.shuffle(edit varied) }
      Tree.list(varied)
    }
    :object(_) => {
      var object = json.from_members([])
      for name in rng.sample(names, names.size) {
        field =
          vary(edit rng, part.get(name), model.inside(leaves, :field(name)), slip) else continue
        _ = object.put(name, field)
      }

      object
    }
    :number(number) => {
      shifted =
        json.from_float((number.float() else panic("it's small")) + F64(rng.between(-4, 4)) / 2.0)
      if model.is_acceptable(part, shifted, leaves) { shifted } else { part }
    }
    :null | :bool(_) | :text(_) => part
  }
}
