import ./helpers { tree }

fn named(source: Str) -> Text {
  pattern = Pattern.parse(source) else return "malformed"
  places.all_in(tree(`{"rows":[{"id":1,"a.b":2},{"id":3}],"*":4}`))
    .filter(place => pattern.names(place))
    .map(place => "{place}")
    .join(" ")
}

test named {
  "$"                => "$"
  "$.rows[1]"        => "$.rows[1]"
  "$.rows[*].id"     => "$.rows[0].id $.rows[1].id"
  "$.*"              => `$.rows $["*"]`
  `$["*"]`           => `$["*"]`
  `$.rows[*]["a.b"]` => `$.rows[0]["a.b"]`
  "$[*]"             => ""
  "$.rows.*"         => ""
}

test "a malformed pattern is rejected" {
  source = each("", "rows", "$.", "$..a", "$[", "$[]", "$[-1]", "$[1", `$["a]`, `$["a"`, "$.a b")
  expect Pattern.parse(source) is none
}

test "a place from a report can be used as a pattern" (place: Place) {
  expect Pattern.parse("{place}") == Pattern.only(place)
}

test "a pattern covers what's inside the parts that it names" {
  pattern = Pattern.parse("$[*]") else panic("it's well formed")
  row = Place {}.child(:item(2))
  expect pattern.covers(row) and pattern.covers(row.child(:field("id")))
  expect not pattern.covers(Place {})
  expect pattern.selector_inside(Place {}) == Selector.every_item
  expect pattern.selector_inside(row) is none
}
