// A Set, or a Map whose keys aren't text, may come in any order wherever it lies. A list may not.

import json { Json }
import strength

type Small = Int where 0 <= it <= 2
type Few<T> = List<T> where it.size <= 3
data Seed { tags: Few<Small>, bins: Few<(Small, Few<Small>)>, rounds: Few<Few<Small>> }

data Row { tags: Set<Int>, bins: Map<Int, Set<Int>>, rounds: List<Set<Int>> }
data Sheet is Json { rows: List<Row> }

fn set_of(items: [Small], is_reversed: Bool) -> Set<Int> {
  var distinct = Set.of(items).keys().map(item => Int(item))
  if is_reversed { distinct.reverse() }
  Set.of(distinct)
}

// Both orders give an equal Sheet.
fn sheet_of(seeds: [Seed], is_reversed: Bool) -> Sheet {
  Sheet {
    rows: seeds.map(seed => {
      var bins = Map.of_pairs(seed.bins).map((key, items) => (Int(key), set_of(items, is_reversed)))
      if is_reversed { bins.reverse() }
      Row {
        tags: set_of(seed.tags, is_reversed),
        bins: Map.of_pairs(bins),
        rounds: seed.rounds.map(items => set_of(items, is_reversed)),
      }
    }),
  }
}

test "no suggestion rejects an equal output, and only equal ones go unscored" (seeds: Few<Seed>) {
  (sheet, reordered) = (sheet_of(seeds, false), sheet_of(seeds, true))
  expect sheet == reordered

  report = strength.measure(sheet, _ => {})
  expect report.suggestions.all(suggestion => suggestion.holds(reordered))
  expect report.accepted.all(damage => report.wrong_answer(damage) != sheet)
  expect report.parts.all(part => part.tally.allowed == 0)
}

data Folder is Json { tags: Set<Int> = Set(), folders: List<Folder> = [] }

fn buried(tags: [Int], depth: Int) -> Folder {
  var folder = Folder { tags: Set.of(tags) }
  for _ in 0..depth { folder = Folder { folders: [folder] } }
  folder
}

test "a Set keeps its freedom of order however deep it lies" {
  depth = each(0, 1, 2, 20)
  report = strength.measure(buried([1, 2], depth), _ => {})
  expect report.suggestions.all(suggestion => suggestion.holds(buried([2, 1], depth)))
  expect report.suggestions.any(
    suggestion => "{suggestion}" == "${".folders[0]".repeat(depth)}.tags contains 2"
  )
}

data Trie is Json { next: Map<u8, Trie> = Map() }

test "a Map that's nested 30 deep is measured, and not searched for hours" {
  var trie = Trie {}
  for _ in 0..30 {
    trie = Trie { next: Map.of_pairs([(u8(1), trie), (u8(2), Trie {})]) }
  }

  expect strength.measure(trie, answer => strength.check("exact", answer == trie)).score() == 1.0
}
