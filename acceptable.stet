// Says which answers a user has declared acceptable, straight from the rules in NOTES.md and
// README.md. Only claims use this, and it stays apart from the code that it judges. But it does
// rest on three things that the code uses too, so a mistake in one would change both:
// - the arithmetic in ./numbers
// - the choice of a tolerance, by `allowances.tolerance_at`
// - what a judge accepts, by `Judge.admits` in ./judges. Besides a user's functions, that covers
//   bytes, integers in quotes and fields that are left out.

import json { Number, Tree }
import ./allowances { Rule }
import ./numbers { Band }
import ./pairing
import ./patterns { Selector }
import ./places { Place, Step }

// Whether `other` will do in place of `correct`, which `steps` lead to. Either is none if it's a
// field that's missing.
pub spec fn is_acceptable(correct: Tree?, other: Tree?, steps: [Step], rules: [Rule]) -> Bool {
  decreases (if correct is some(tree) { tree.weight() } else { 0 }, 1)

  if is_excused(correct else :null, other, steps, rules) { return true }
  (some(wanted), some(given)) = (correct, other) else return correct is none and other is none
  is_alike(wanted, given, steps, rules)
}

// Whether the two are the same sort of value, and all that's in `given` is acceptable.
pub spec fn is_alike(wanted: Tree, given: Tree, steps: [Step], rules: [Rule]) -> Bool {
  decreases (wanted.weight(), 0)

  match wanted {
    :null | :bool(_) | :text(_) => given == wanted
    :number(center) => given is :number(number) and is_close(center, number, steps, rules)
    :list(items) => given is :list(others)
      and others.size == items.size
      and if has_any_order(steps, rules) {
        any partners: List<Size> {
          pairing.is_pairing(partners, items.size) and every at in 0..items.size {
            is_acceptable(items[at], others[partners[at]], steps + [Step.item(at)], rules)
          }
        }
      } else {
        every at in 0..items.size {
          is_acceptable(items[at], others[at], steps + [Step.item(at)], rules)
        }
      }
    :object(_) => given is :object(_) and every name: Text {
      is_acceptable(wanted.get(name), given.get(name), steps + [Step.field(name)], rules)
    }
  }
}

// Whether any `:anything` or `:when` that names the part lets it differ.
pub spec fn is_excused(correct: Tree, other: Tree?, steps: [Step], rules: [Rule]) -> Bool {
  any rule in rules {
    picks(rule.pattern.selectors, steps) and excuses(rule, correct, other)
  }
}

pub spec fn excuses(rule: Rule, correct: Tree, other: Tree?) -> Bool {
  match rule.leeway {
    :anything => true
    :when(judge) => judge.admits(correct, other else :null)
    :any_order | :within(_) => false
  }
}

pub spec fn has_any_order(steps: [Step], rules: [Rule]) -> Bool {
  any rule in rules {
    picks(rule.pattern.selectors, steps) and rule.leeway is :any_order
  }
}

// A list in a claim may be of any length, but `tolerance_at` is ordinary code, and can only be
// given one that would fit in a program. So the two limits leave out no real case.
pub spec fn is_close(center: Number, number: Number, steps: [Step], rules: [Rule]) -> Bool {
  if steps.size <= Size.max_items()
      and rules.size <= Size.max_items()
      and allowances.tolerance_at(rules, Place { steps }) is some(amount)
      and Band.around(center, amount) is some(band) {
    band.has(number)
  } else {
    numbers.are_equal(center, number)
  }
}

pub spec fn picks(selectors: [Selector], steps: [Step]) -> Bool {
  selectors.size == steps.size and every at in 0..steps.size {
    match selectors[at] {
      :only(step) => steps[at] == step
      :every_item => steps[at] is :item(_)
      :every_field => steps[at] is :field(_)
    }
  }
}
