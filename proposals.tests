import json { Sample, Tree }
import ./damages { apply }
import ./helpers { tree }
import ./places { Place }

// Leaves out the fills, which have tests of their own.
fn proposed_for(whole: Tree, place: Place) -> List<Damage> {
  propose(Site { output: whole, tree: whole, place }, none, [])
    .filter(damage => damage.kind() != :fill)
}

// Describes each damage to the part whose place is written as `wanted`, with its result.
fn results(source: Str, wanted: Str) -> List<Text> {
  whole = tree(source)
  place = places.all_in(whole).first_where(each => "{each}" == wanted) else panic("no such part")
  proposed_for(whole, place)
    .map(damage => "{damage.kind()}: {damage}: {apply(damage, whole).json()}")
}

test "a list's items are dropped, duplicated and swapped" {
  expect results("[1,2,3]", "$") == [
    "drop: drop $[0]: [2,3]",
    "drop: drop $[1]: [1,3]",
    "drop: drop $[2]: [1,2]",
    "duplicate: duplicate $[0]: [1,1,2,3]",
    "duplicate: duplicate $[1]: [1,2,2,3]",
    "duplicate: duplicate $[2]: [1,2,3,3]",
    "duplicate: duplicate $[0] over $[1]: [1,1,3]",
    "duplicate: duplicate $[1] over $[2]: [1,2,2]",
    "swap: swap $[0] and $[1]: [2,1,3]",
    "swap: swap $[1] and $[2]: [1,3,2]",
    "swap: reverse $: [3,2,1]",
    "blank: blank $ to []: []",
    "blank: blank $ to null: null",
  ]
}

test "fields of the same sort are swapped" {
  expect results(`{"width":1,"unit":"m","height":2}`, "$") == [
    `swap: swap $.width and $.height: {"width":2,"unit":"m","height":1}`,
    `blank: blank $ to {}: {}`,
    "blank: blank $ to null: null",
  ]
}

test "a nested field is dropped and blanked" {
  expect results(`[{"tags":[],"id":1}]`, "$[0].tags") == [
    `drop: drop $[0].tags: [{"id":1}]`,
    `blank: blank $[0].tags to []: [{"tags":[],"id":1}]`,
    `blank: blank $[0].tags to null: [{"tags":null,"id":1}]`,
  ]
}

test "a value is nudged where it stands" {
  expect results("[0,true]", "$[1]").has("nudge: nudge $[1] to false: [0,false]")
}

test "a null is replaced by other blanks" {
  expect results("null", "$") == [
    "blank: blank $ to 0: 0",
    `blank: blank $ to "": ""`,
    "blank: blank $ to false: false",
    "blank: blank $ to []: []",
  ]
}

test "every part gets some damage that changes it, and none reaches outside it" (sample: Sample) {
  whole = sample.tree()
  for place in places.all_in(whole) {
    proposed = proposed_for(whole, place)
    expect proposed.any(damage => apply(damage, whole) != whole)

    before = place.find(whole) else panic("a listed place exists")
    for damage in proposed.filter(each => each.change != :drop_field) {
      var mended = apply(damage, whole)
      place.change(edit mended, (edit part) => part = before)
      expect mended == whole
    }
  }
}
