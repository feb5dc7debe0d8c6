import json { Sample }
import ./helpers { tree }

test "every part is listed, with odd names in quotes" {
  whole = tree(`{"lines":[{"unit price":5}],"":null}`)
  expect all_in(whole).map(place => "{place}")
    == ["$", "$.lines", "$.lines[0]", `$.lines[0]["unit price"]`, `$[""]`]
}

test "a part that isn't there isn't found" {
  whole = tree(`{"a":[1]}`)
  list = Place {}.child(:field("a"))
  expect list.child(:item(0)).find(whole) == tree("1")
  expect list.child(:item(1)).find(whole) is none
  expect list.child(:field("0")).find(whole) is none
  expect Place {}.child(:item(0)).find(whole) is none
}

test "a part is changed where it's found" (sample: Sample) {
  whole = sample.tree()
  for place in all_in(whole) {
    var changed = copy whole
    place.change(edit changed, (edit part) => part = :text("changed"))
    expect place.find(changed) == Tree.text("changed")

    before = place.find(whole) else panic("a listed place exists")
    place.change(edit changed, (edit part) => part = before)
    expect changed == whole
  }
}
