// The differences from a correct output that a user declares acceptable.

import json { Tree }
import ./judges { Judge }
import ./numbers { Exact }
import ./patterns { Pattern }
import ./places { Place }

// Each case begins with a pattern, such as "$.lines[*].id". An index in a pattern refers to the
// correct output.
pub type Allowance =
  // The part may hold anything, and if it's a field, it may be missing.
  | anything(Text)
  // The part is a list whose items may come in any order.
  | any_order(Text)
  // Each number at or inside the part may be off by this much.
  | within(Text, F64)
  // The part may differ if the function accepts it. That's given the correct value and then the
  // other, with null for a field that's missing.
  | when(Text, fn(Tree, Tree) -> Bool)

pub type BadAllowance = pattern(Text) | tolerance(Text)

BadAllowance is Shown {
  fn text(self) -> Text {
    match self {
      :pattern(source) => "{json.quote(source)} isn't a pattern such as $.lines[*].id"
      :tolerance(source) => "the tolerance for {source} has to be finite, and not negative"
    }
  }
}

pub type Leeway = anything | any_order | within(Exact) | when(Judge)

// An allowance that has been parsed.
pub data Rule { source: Text, pattern: Pattern, leeway: Leeway }

pub fn parse(allowance: Allowance) -> Rule fails BadAllowance {
  // The other claims take a rule for what the user declared, so it has to be of the same sort.
  claim if succeeds {
    match allowance {
      :anything(_) => result.leeway is :anything
      :any_order(_) => result.leeway is :any_order
      :within(_, _) => result.leeway is :within(_)
      :when(_, is_acceptable) => identical(result.leeway, :when(:declared(is_acceptable)))
    }
  }

  match allowance {
    :anything(source) => rule(source, :anything)
    :any_order(source) => rule(source, :any_order)
    :within(source, amount) => rule(source, :within(tolerance(amount) else fail :tolerance(source)))
    :when(source, is_acceptable) => rule(source, :when(:declared(is_acceptable)))
  }
}

fn rule(source: Str, take leeway: Leeway) -> Rule fails BadAllowance {
  Rule { source, pattern: Pattern.parse(source) else fail :pattern(source), leeway }
}

// A tolerance is taken as it's printed, so 0.01 is exactly a hundredth.
fn tolerance(amount: F64) -> Exact? {
  :number(number) = json.from_float(amount) else return none
  if amount < 0.0 { none } else { Exact.read(number) }
}

// Returns the widest tolerance that applies at a place.
pub fn tolerance_at(rules: [Rule], place: Place) -> Exact? {
  // There's one just if some `:within` covers the place, and it's one of those.
  // - That it's the widest is only tested.
  claim (result is none)
    == not rules.any(each => each.leeway is :within(_) and each.pattern.covers(place))
  claim if result is some(amount) {
    any each in rules {
      identical(each.leeway, :within(amount)) and each.pattern.covers(place)
    }
  }

  var widest: Exact? = none
  for each_rule in rules {
    :within(amount) = each_rule.leeway else continue
    is_wider = widest.map(so_far => not amount.is_at_most(so_far)) else true
    if is_wider and each_rule.pattern.covers(place) { widest = amount }
  }

  widest
}
