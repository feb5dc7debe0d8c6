// Rules that follow from an output's type. Answers are judged by their JSON, so these make up for
// what that hides.

import codec
import json { Json, Number, Tree }
import ./allowances { Leeway, Rule }
import ./nudges
import ./numbers { Band, Exact }
import ./patterns { Pattern }
import ./places { Place }
import ./probes

pub fn rules_for<T: Json + Equal + Owned>(output: T, tree: Tree, declared: [Rule]) -> List<Rule> {
  places.all_in(tree).flat_map(place => {
    leeways_at(output, tree, place, declared)
      .map(leeway => Rule { source: "{place}", pattern: Pattern.only(place), leeway })
  })
}

fn leeways_at<T: Json + Equal + Owned>(
  output: T,
  tree: Tree,
  place: Place,
  declared: [Rule],
) -> List<Leeway> {
  // No suggestion may name a position in a Set.
  if probes.ignores_order(output, tree, place) { return [:any_order] }

  tolerance = allowances.tolerance_at(declared, place)
  any_order = declared.any(rule => rule.leeway is :any_order and rule.pattern.names(place))
  if (any_order or tolerance is not none) and probes.bytes<T>(tree, place) is not none {
    return [:when(allowed_bytes(any_order, tolerance, _, _))]
  }

  amount = tolerance else return []
  if place.find(tree) is some(:number(number)) {
    return for_default<T>(tree, place, number, amount)
  }

  number = probes.quoted_number(output, tree, place) else return []
  [Leeway.when(within_tolerance(amount, _, _))] + for_default<T>(tree, place, number, amount)
}

// A field may be missing if that stands for a default that's within its tolerance. That only
// happens where ./defaults can't see, so the default has to be guessed, from the numbers that
// damage will try.
fn for_default<T: Json + Equal + Owned>(
  tree: Tree,
  place: Place,
  number: Number,
  tolerance: Exact,
) -> List<Leeway> {
  band = Band.around(number, tolerance) else return []
  guesses = [json.from_int(0)] + nudges.near_misses(:number(number), tolerance)
  allowed = guesses.filter(guess => guess is :number(near) and band.has(near))
  if probes.omits_any<T>(tree, place, allowed) { [:when(left_as_default)] } else { [] }
}

// A suggestion's text has the names of the next three functions.

fn left_as_default(_correct: Tree, other: Tree) -> Bool { other is :null }

fn within_tolerance(tolerance: Exact, correct: Tree, other: Tree) -> Bool {
  (some(center), some(number)) = (unquoted(correct), unquoted(other)) else return false
  is_within(tolerance, center, number)
}

fn allowed_bytes(any_order: Bool, tolerance: Exact?, correct: Tree, other: Tree) -> Bool {
  var wanted = decoded(correct) else return false
  var given = decoded(other) else return false
  if wanted.size != given.size { return false }

  // They all have one tolerance, so if any pairing will do, the sorted one will.
  if any_order {
    wanted.sort()
    given.sort()
  }

  for at, byte in given {
    if byte == wanted[at] { continue }
    amount = tolerance else return false
    if not is_within(amount, Number.from_int(wanted[at]), Number.from_int(byte)) { return false }
  }

  true
}

fn unquoted(part: Tree) -> Number? { Number.of(try part.as_text()) }

fn decoded(part: Tree) -> List<u8>? { codec.from_base64(try part.as_text()) }

fn is_within(tolerance: Exact, center: Number, number: Number) -> Bool {
  Band.around(center, tolerance) is some(band) and band.has(number)
}
