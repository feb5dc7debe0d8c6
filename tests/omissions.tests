// Compares the reports for two types that differ only in what they leave out of their JSON.

import json { Json }
import random { Rng }
import strength { Allowance }
import ../helpers { tree }
import ./cases

// Drops some of the fields that a T can do without, so that they hold their defaults.
fn thinned<T: Json + Owned>(edit rng: Rng, source: Str) -> Text {
  var kept = tree(source)
  chance = rng.float()
  for part in strength.measure(kept, _ => {}).parts {
    if part.place.steps.last() is not some(:field(_)) or not rng.chance(chance) { continue }
    var thinner = copy kept
    _ = thinner.remove_at(
      part.place.steps
        .map(step => match step {
          :field(name) => name
          :item(index) => "{index}"
        })
        .map(step => step[..])
    )
    if json.try_decode<T>(thinner.json()) is not none { kept = thinner }
  }

  kept.json()
}

// The patterns name the parts of the type that writes everything.
fn draw_allowances(edit rng: Rng, parts: [strength.Part]) -> List<Allowance> {
  List.filled_by(rng.below(5), _ => {
    place = if rng.chance(0.3) { "$" } else { "{parts[rng.below(parts.size)].place}" }
    cases.draw_leeway(edit rng).at(place)
  })
}

// `source` is the JSON of either type, with values that aren't the defaults.
pub fn expect_same_reports<Written: Json + Equal + Copy + Owned, Omitted: Json + Equal + Copy + Owned>(
  source: Str,
  seed: u64,
) {
  var rng = random.new(seed)
  output = thinned<Written>(edit rng, source)
  strict = strength.measure(json.decode<Written>(output), _ => {})
  allowed = draw_allowances(edit rng, strict.parts)
  written = strength.measure(json.decode<Written>(output), allowed, _ => {})
  omitted = strength.measure(json.decode<Omitted>(output), allowed, _ => {})
  expect omitted.summary(max_rows: 1000) == written.summary(max_rows: 1000)
  expect omitted.parts == written.parts and omitted.accepted == written.accepted

  for damage in rng.sample(strict.accepted, min(strict.accepted.size, 5)) {
    answer = strict.wrong_answer(damage)
    counterpart = json.decode<Omitted>(json.encode_deep(answer))
    expect omitted.suggestions.map(each => each.holds(counterpart))
      == written.suggestions.map(each => each.holds(answer))
  }
}
