// Rules that follow from an output's type. Answers are judged by their JSON, so these make up for
// what that hides.

import json { Json, Number, Tree }
import ./allowances { Leeway, Rule }
import ./byte_leeways { ByteLeeway }
import ./natures
import ./nudges
import ./numbers { Band, Exact }
import ./patterns { Pattern }
import ./places
import ./probes
import ./sites { Site }

pub fn rules_for<T: Json + Equal + Owned>(output: T, tree: Tree, declared: [Rule]) -> List<Rule> {
  places.all_in(tree).flat_map(place => {
    leeways_at(Site { output, tree, place }, declared)
      .map(leeway => Rule { source: "{place}", pattern: Pattern.only(place), leeway })
  })
}

fn leeways_at<T: Json + Equal + Owned>(site: Site<T>, declared: [Rule]) -> List<Leeway> {
  // No suggestion may name a position in a Set.
  if natures.ignores_order(site) { return [:any_order] }

  tolerance = allowances.tolerance_at(declared, site.place)
  any_order = declared.any(rule => rule.leeway is :any_order and rule.pattern.names(site.place))
  if (any_order or tolerance is not none) and natures.bytes(site) is not none {
    return [:when(:bytes(ByteLeeway(any_order, tolerance)))]
  }

  amount = tolerance else return []
  if site.part() is some(:number(number)) { return for_default(site, number, amount) }

  number = natures.quoted_number(site) else return []
  band = Band.around(number, amount) else return []
  [Leeway.when(:quoted(band))] + for_default(site, number, amount)
}

// A field may be missing if that stands for a default that's within its tolerance. That only
// happens where ./defaults can't see, so the default has to be guessed, from the numbers that
// damage will try.
fn for_default<T: Json + Equal + Owned>(
  site: Site<T>,
  number: Number,
  tolerance: Exact,
) -> List<Leeway> {
  band = Band.around(number, tolerance) else return []
  guesses = [json.from_int(0)] + nudges.near_misses(:number(number), tolerance)
  allowed = guesses.filter(guess => guess is :number(near) and band.has(near))
  if probes.omits_any(site, allowed) { [:when(:left_out)] } else { [] }
}
