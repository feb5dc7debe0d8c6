// Patterns that pick out parts of an output. One is written as a place is, but may have [*] for
// every item of a list and .* for every field of an object.

import json
import ./acceptable { picks }
import ./places { Place, Step }

pub type Selector = only(Step) | every_item | every_field

pub data Pattern { selectors: List<Selector> }

pub fn Pattern.parse(source: Str) -> Pattern? {
  var rest = try source.strip_prefix("$"), selectors = List<Selector>()
  while not rest.is_empty() {
    decreases rest.size

    (selector, after) = try first_selector(rest)
    selectors.push(selector)
    rest = after
  }

  Pattern { selectors }
}

pub fn Pattern.only(place: Place) -> Pattern {
  Pattern { selectors: place.steps.map(Selector.only) }
}

// Returns the selector that `source` begins with, and the text after it.
fn first_selector(source: Str) -> (Selector, Str)? {
  if source.strip_prefix("[*]") is some(rest) { return (:every_item, rest) }
  if source.strip_prefix(".*") is some(rest) { return (:every_field, rest) }
  if source.strip_prefix(".") is some(rest) {
    end = rest.skip(0, places.name_characters)
    return if end == 0 { none } else { (:only(:field(rest[..end])), rest[end..]) }
  }

  inside = try source.strip_prefix("[")
  if inside.starts_with(`"`) {
    end = try quoted_size(inside)
    return (:only(:field(try json.unquote(inside[..end]))), try inside[end..].strip_prefix("]"))
  }

  (digits, rest) = inside.cut(']')
  (:only(:item(try Size.of(try digits.to_int()))), try rest)
}

// Returns the size of the JSON string that `source` begins with, including both of its quotes.
fn quoted_size(source: Str) -> Int? {
  var at = 1
  while at < source.size {
    if source[at] == '"' { return at + 1 }
    at += if source[at] == '\\' { 2 } else { 1 }
  }

  none
}

pub fn Pattern.names(self, place: Place) -> Bool {
  claim result == picks(@selectors, place.steps)

  selects_all(@selectors, place.steps)
}

// Whether this names the place, or a part that the place is inside.
pub fn Pattern.covers(self, place: Place) -> Bool {
  claim result
    == (@selectors.size <= place.steps.size and picks(@selectors, place.steps[..@selectors.size]))

  selects_all(@selectors, place.steps.first_items(@selectors.size))
}

// Returns the last selector, if this names parts that are directly inside the place.
pub fn Pattern.selector_inside(self, place: Place) -> Selector? {
  claim every name: Text {
    picks(@selectors, place.steps + [Step.field(name)])
      == (result is some(:every_field) or result == some(Selector.only(:field(name))))
  }

  last = try @selectors.last()
  if selects_all(@selectors[..@selectors.size - 1], place.steps) { last } else { none }
}

fn selects_all(selectors: [Selector], steps: [Step]) -> Bool {
  claim result == picks(selectors, steps)

  if selectors.size != steps.size { return false }
  for index, step in steps {
    if not selects(selectors[index], step) { return false }
  }

  true
}

fn selects(selector: Selector, step: Step) -> Bool {
  match selector {
    :only(wanted) => step == wanted
    :every_item => step is :item(_)
    :every_field => step is :field(_)
  }
}
