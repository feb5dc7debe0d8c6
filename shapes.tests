import format { Flat }
import ./helpers { tree }

data Pair { flag: Bool, letter: Char? }
type Named = one(Char) | two(Bool, Char) | other(json.Unknown)
type Untagged = number(Int) | pair(Pair) | letters(List<Char>) | named(Plain)
Untagged is Json { tag = :untagged }
type Plain = plain
type Tagged = pair(Pair) | nothing
Tagged is Json { tag = :member("type") }

data Everything is Json {
  pairs: Map<Int, Char>,
  named: List<Named>,
  untagged: List<Untagged>,
  tagged: Flat<Tagged>,
  rest: Flat<Map<Text, Char>>,
  raw: Tree,
}

const everything = """
  \{"type":"pair","pairs":[[1,"c"]],"named":[\{"one":"c"},\{"two":[true,"c"]},\{"new":"c"}],
  "untagged":[1,\{"flag":true,"letter":"c"},["c"],"plain"],"raw":["c"],"flag":true,"letter":null,
  "more":"c"}
  """

fn places_of(is_wanted: fn(Written) -> Bool) -> List<Text> {
  whole = tree(everything)
  layout = layout_of<Everything>
  places.all_in(whole)
    .filter(place => is_wanted(beneath(layout, declared_at(layout, whole, place))))
    .map(place => "{place}")
}

test "a part's type is found inside anything that has one" {
  expect places_of(written => written is :char) == [
    "$.pairs[0][1]",
    "$.named[0].one",
    "$.named[1].two[1]",
    "$.untagged[1].letter",
    "$.untagged[2][0]",
    "$.letter",
    "$.more",
  ]

  expect places_of(written => is_untyped(layout_of<Everything>, written))
    == ["$.type", "$.named[2].new", "$.raw", "$.raw[0]"]
}
