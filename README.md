# strength
This package finds the wrong answers that a Stet test would accept. For example, a test that only checks that a sorted list is in order also passes if the list comes back empty.

You give the package a correct output and your test's assertions. It makes many slightly wrong copies of the output, and runs your assertions on each. Then it tells you which ones passed, and suggests assertions that would catch them. The code that made the output is never run or changed.

## Measure a test
These commands make a project and add the package to it. DIR is the folder that this file is in.
```sh
stet new shop tool empty
cd shop
stet add DIR you/strength
```
Put this in src/main.stet. It gives `measure` a correct output, and a function that makes the assertions.
```stet
import you/strength

fn main() {
  sorted: List<Int> = [1, 2, 3]
  report = strength.measure(sorted, numbers => {
    strength.check("is in order", numbers.is_sorted())
  })

  Console.print(report.summary(max_rows: 1))
}
```
Then `stet run` prints this report.
```text
Caught 9 of 27 wrong answers (33%).
Not counted: 0 unchanged, 0 allowed, 4 impossible for the type.

Unguarded parts:
  $  accepts 10 of 13
  and 3 more

Suggested assertions:
  $ has 3 items
    catches: drop $[0], giving [2,3] (and 2 more)
    catches: duplicate $[0], giving [1,1,2,3] (and 2 more)
    catches: blank $ to [], giving []
    catches: add 4 to $, giving [1,2,3,4]
  and 3 more
```
The output can be of any type that has `==` and is `Json`, or it can be a `json.Tree`. To get a report for each of several outputs, call `measure_all(outputs, (index, answer) => …)`.

**Write your assertions with `check`, and not with `expect`.** An `expect` inside the assertions fails your whole test at the first wrong answer that it rejects, so you get no report. A `check` only rejects that one answer, and so does any other failure. If your assertions reject the correct output, `measure` fails and nothing is scored.

**An assertion mustn't panic,** since that ends the measurement. It will be given empty lists, so check a list's size before you index it, or use `get`. If you can't, wrap the assertion in `tasks.isolated`, which turns a panic into a failure. In a test, call `sim.allow_panics` too.

## Read the report
A *part* is the whole output, or any field or item inside it. Parts are named as they lie in the output's JSON, so `$` is the whole, `$[0]` is its first item and `$.total` is a field. *Damage* is one change to one part, such as dropping an item or nudging a number by one.

- The first line is the score. Here the test rejected 9 wrong answers, and accepted the other 18.
- The second line counts the damage that gave no wrong answer. It left the output unchanged, or you declared it acceptable (see "Allow some differences"), or the output's type can't hold it, as a list of Ints can't hold a null. None of that affects the score.
- An *unguarded* part is one where your test accepted some damage.
- Each suggested assertion passes on your output, and rejects the damage that's listed under it.

A report may also list parts that the package couldn't change, so that you know what the score leaves out. Your own code can read all of this too.

| In a report | What it has |
|-|-|
| `score()` | The share of wrong answers that were caught, or none if there were none |
| `parts`, `unguarded()` | All the parts, or the unguarded ones. Each has a `place`, a `tally` and a `status()` |
| `accepted` | All the damage that passed. `wrong_answer(damage)` returns the output that it gave |
| `suggestions` | The suggested assertions. Each lists the damage that it `catches`, and `holds(answer)` runs it |

## Adopt a suggestion
A suggestion is written for you to read, and isn't Stet code. To adopt one, write a `check` that says the same. So `$ has 3 items` becomes `numbers.size == 3`. Put this in src/main.tests, and run `stet test`.
```stet
import you/strength

test "the assertions catch every wrong answer" {
  sorted: List<Int> = [1, 2, 3]
  report = strength.measure(sorted, numbers => {
    strength.check("is in order", numbers.is_sorted())

    // These are the report's four suggestions.
    strength.check("has 3 items", numbers.size == 3)
    strength.check("begins with 1", numbers[0] == 1)
    strength.check("goes on with 2", numbers[1] == 2)
    strength.check("ends with 3", numbers[2] == 3)
  })

  expect report.score() == 1.0
}
```
A `check` that fails skips those after it, so the indexes here are safe. The `expect` is fine too, because it's outside the assertions.

You can also run a suggestion as it is, with `strength.check("{suggestion}", suggestion.holds(answer))`. demo/main.stet does that for an invoice. To see it, run `stet run demo/main.stet` in this folder.

Suggestions that differ only in the index of one list are *joined* into one, with `[*]` for that index. So a page of 20 users gets `$.users[*].deleted_at == null` in place of 20 lines. It checks every item that the answer has, so an empty list passes. It fails if the list is missing, or isn't a list.

## Allow some differences
Some differences aren't wrong, such as a new id or a rounding error. An *allowance* tells the package about one. Damage that you allow never counts against your test, and the suggestions leave room for it.

| Allowance | What it allows |
|-|-|
| `:anything(pattern)` | The part may hold anything. If it's a field, it may also be missing or appear |
| `:any_order(pattern)` | The list's items may come in any order |
| `:within(pattern, tolerance)` | Each number at or inside the part may be off by that much, even an i128 or a byte |
| `:when(pattern, function)` | The part may differ if your function accepts it |

A *pattern* is written like a part's name. It may have `[2]` for one item, `[*]` for every item, `.*` for every field, and `["odd name"]` for a field that needs quotes. `report.unused_patterns()` lists the patterns that name no part of the output.

The function for `:when` is given the correct value and then the other. That may be any JSON, and is null for a missing field. Like an assertion, the function ends the measurement if it panics.
```stet
import json { Json, Tree }
import you/strength

data Reading is Json { id: Text, city: Text, degrees: F64, sensors: List<Int> }

fn same_but_for_case(correct: Tree, other: Tree) -> Bool {
  correct.as_text()?.lower_ascii() == other.as_text()?.lower_ascii()
}

test "the assertions leave nothing unguarded" {
  reading = Reading { id: "r-17", city: "Oslo", degrees: 3.5, sensors: [4, 9] }
  allowed: List<strength.Allowance> = [
    :anything("$.id"),
    :when("$.city", same_but_for_case),
    :within("$.degrees", 0.25),
    :any_order("$.sensors"),
  ]

  report = strength.measure(reading, allowed, answer => {
    strength.check("is Oslo", answer.city.lower_ascii() == "oslo")
    strength.check("is about 3.5", (answer.degrees - 3.5).abs() <= 0.25)
    strength.check("has both sensors", answer.sensors.sorted() == [4, 9])
  })

  expect report.unguarded().is_empty()
}
```

## The damage that's tried
There are six kinds of damage. NOTES.md has the finer rules for each.

| Damage | What it does |
|-|-|
| Drop | Removes an item or a field |
| Duplicate | Repeats an item, beside itself or over the next |
| Swap | Exchanges neighboring items or two fields of the same sort, or reverses a list |
| Blank | Puts in 0, "", false, [], {} or null. A date or a time becomes the start of 1970, and a time of day becomes midnight |
| Nudge | Changes a number by a small step, its sign or a factor of ten, and a text by a character or its case, in any script. It also flips a Bool, moves a date or a time earlier and later, gives a variant each of its other cases, and changes a Map's keys |
| Fill | Puts a value in place of a none, or adds one more item to a collection |

A field that the JSON leaves out, because it's none or its type says `omits_defaults`, is measured just as if it were written. It's a part, a pattern can name it, a `:when` function gets its value, and `holds` reads an answer in the same way.

### Fills and samples
A fill needs a made-up value of the right type, which is called a *sample*. A none gets one, as in `fill $.error with "x"`. A list, a set, a map or a list of bytes gets one at its end, as in `add 4 to $.ids`. That item or key is varied until it's new, if it can be.

| Type | Its sample |
|-|-|
| A number, a text, a Bool | 1, "x" and true. They vary to 2, "xx", false and so on |
| A variant | Its first case |
| A collection | One that holds a sample |
| A record | Its defaults, none for its other optional fields, and samples for the rest |
| A date, a time of day, a moment, a timestamp, a duration | A small value, which is the same on every run |
| A month (`time.YearMonth`) | It has no sample, so a month that's none isn't filled |
| A type that contains itself | A small value |

`report.unfilled` lists each none and collection that no fill changed, in the order of the parts, unless it's at or inside a part that you declared `:anything`. Those don't change the score, so look at them before you trust it.

The package can't guess a value that a `where` will take, such as an email address. So you can give your own samples to `measure` or `measure_all`. Each is tried as an extra fill, in place of the whole of each part that its pattern names.
```stet fragment
samples = [strength.Sample { pattern: "$.backup", value: :text("a@b.c") }]
report = strength.measure(contact, allowed, samples, check_contact)
```
If you have no allowances, write `samples: samples`. A malformed pattern fails with `BadAllowance.pattern`.

## Limits
The package sees an output through its JSON, and most limits come from that. Some of them mention these ways to write a type.
- A `FromText` type is written as its text, as a Uuid is.
- A type with a *stand-in* is written as a simpler value, by way of Stet's `StandIn` trait.
- A type that *writes its JSON by hand* has its own `put_to`, or a stand-in that's a Tree or raw JSON. The package can't see the types inside it, just as it can't in *untyped JSON*, such as a `json.Tree`.

### Outputs that are refused
- An output is refused if it doesn't read back from its JSON as an equal value. That happens if it holds a NaN, is over 100 levels deep, or has a field that's marked `skip` and doesn't hold its default.
- It also happens if a `json.RawJson` or a `json.Unknown` keeps needless spaces or escapes. Read such an output from `json.decode<Tree>(source).json()`.
- A number is too long for a tolerance if it has over 5,000 digits, or an exponent beyond 5,000. If a tolerance covers one in a correct output, the call fails and names that part.

### Damage that isn't tried
With each of these, a weak test can score 100% with no warning.
- A field that's marked `skip` isn't a part, so it's neither damaged, filled nor listed in `unfilled`.
- A whole float's smallest step is 1. So for 20.0, a test that rounds its answer catches everything, and so does one that allows 0.99 where you declared 0.5.
- A list of bytes is only damaged at its ends, and by one swap. So a test of its size and its two ends may catch everything.
- Bytes get no step just past their tolerance, so a test that's far looser than you declared isn't found out.
- Some types of time, such as `zone.LocalTime` and `time.UnixSeconds`, are written in other forms, and only get the damage of a text or a number. A plain text only gets a text's damage, even if it spells a date.
- A variant that's `FromText` or has a stand-in only gets the damage of the value that it's written as, which seldom gives another case. In any variant, a case is left out if no values are found that fit it.
- The field names of records and of untyped JSON aren't changed.

### Fills that are missed
- A part gets only one of the package's samples, so a test that rejects `"x"` may still accept another text. Nothing inside a sample is damaged in turn.
- A sample that a `where` refuses isn't replaced by one that fits, and one such field keeps its whole record from fitting. The same goes for a `FromText` type whose text has a form of its own, such as a Uuid or a month.
- A tuple or an array of fixed size doesn't grow, and a set or a map that already has every key can't.
- The none of a `T??` never becomes `some(none)`, so a test that can't tell those apart can score 100%.
- In untyped JSON the sample is 1, and an object gets a field only if it's empty. One that has fields isn't listed in `unfilled`, so a test that would miss a leaked field can score 100%.

### Inside a type that writes its JSON by hand
- Fills work as they do in untyped JSON.
- A none or a default that's left out isn't a part, so it's neither filled nor listed in `unfilled`. A tolerance may miss such a default, so use `:when` for that field.
- A variant's other cases may be missed, and a Map's key is only nudged if it's a date or a time.

### Tolerances
- A tolerance does nothing to a date or a Moment, and isn't among `unused_patterns()` there. Use `:when` to give a time some slack.
- It also loosens what only JSON writes as a number, such as a variant that's `written_as` 1, 2 or 3, so a test that ignores one can score 100%.
- It loosens a Map's Int keys, but not a key that's written as a field's name, as an i128 is.
- It doesn't excuse a number in place of a none.
- It's measured between floats as they're printed. So for the F32 90595096 with a tolerance of 25, an answer that's really 24 away counts against your test.

### Suggestions
- A suggestion rejects any answer that's over 100 levels deep, even if the deep part was declared `:anything`. It may also reject an acceptable answer that holds a number that's too long for a tolerance.
- One that says "at least 2 times" or more takes two `:when` functions that are `==` to accept the same. They may not, if one is bound to 0.0 and the other to -0.0.
- The suggestion for a map that gains a key names only that key, as in `$.x is absent`. A test that adopts it still accepts any other extra key.
- Suggestions aren't joined if `[*]` would reject a right answer. So [1, 1, 2] keeps `$[0] == 1` and `$[1] == 1`, and so does [1, 1, 1] if you declared `:anything("$[2]")`. One odd item is enough: if one of 20 users is deleted, the other 19 each keep a line.
- They also stay apart where the package can't tell, as when another item has a `:when` that they don't, or if they only become alike once an outer index is joined. Fields and a map's keys are never joined.

### Speed
- Most parts get about four wrong answers, and each is a whole copy, so the time grows with the square of the output's size. An optimized build takes about 0.4 s for 500 parts, and 30 s for 5,000.
- A type that omits its defaults takes about twice as long, and so do times and a map's keys.
- A variant gets a wrong answer for each of its cases, so 1,000 rows that each name one of 250 countries take about four minutes.
- An unordered list takes a few times as long, whether its items are equal or not. It takes longer still if many different items could replace each other, as when they're within a tolerance, or differ only in an id that may be anything.

### Releasing a program that measures
You can measure in your tests or in the program itself, and it takes no proofs of yours to release it.
- If one of your own claims is about code that measures, or you say `must terminate`, then `stet prove` checks some of the package's claims again for your types. That takes about half a minute the first time.
- Code that says `must not panic` can't call the package, which walks its trees by recursion.

## What's proved
These rules are proved for lists of Ints, and for the types in the demo and test/large.stet. They hold for any allowances, in any call that returns. Your assertions are taken to give the same verdict whenever they get the same answer.
- **No damage that's listed as accepted equals your output, or is one that you declared acceptable.** That includes fills, unordered lists and parts at any depth. Every output gets all of your allowances, which for `measure` is proved on lists of Ints.
- **The JSON that's damaged reads back as your output.** That's checked on every call, and any other output is refused.
- **A report agrees with your assertions.** `accepted` has nothing that they reject, and has every wrong answer that the package proposes and they pass. The parts' counts of accepted damage add up to that list. The other counts are only tested, and so the score is too.
- **A none or a collection is in `unfilled` exactly when no fill changes it and you didn't declare it `:anything`.** Finding the nones and collections, and the order of the list, are only tested.
- **Each accepted damage is listed under a suggestion that rejects it. Joining loses and repeats nothing.** For a joined suggestion with a tolerance, a `:when` or an unordered list, the rejection is checked on every call. Which suggestions are joined, their order and that of their damage are only tested.
- **Every suggestion passes on your output.** That running it there gives an answer at all is checked on every call, and so is the pass of a joined one.
- **No suggestion rejects an answer that you declared acceptable,** apart from the very deep answers and very long numbers under "Limits". That includes joined ones, however their items differ. It's only tested for one that says "at least 2 times" or more. Where a join compares two tolerances on bytes, their rounding to whole numbers is checked on every call.
- **The call fails with `:rejects_original` exactly when `check` rejects a correct output,** and then nothing is scored. This is proved for lists of Ints, with assertions that fail only through `check`. Which outputs and assertions it names is only tested.

## What's only tested
The proved rules all rest on two jobs that are only tested.
- **Choosing the damage.** That's which parts get which changes and fills, including times, keys and your own samples, and that each change touches only its own part. So no proof says that a test which scores 100% rejects every wrong answer.
- **Working out what you declared acceptable.** acceptable.stet says what each allowance accepts, and the proofs start from there. They don't cover reading a pattern or a tolerance, working out a tolerance's ends, comparing numbers, picking the widest tolerance, or refusing a number that's too long for one. Nor do they cover what JSON hides: which lists are Sets, the nones and defaults that are left out, and allowances on bytes and on integers in quotes.

These are only tested too.
- A measurement ends, it never panics, and it doesn't refuse a valid output.
- Reports and suggestions are worded correctly. The proofs are about what `holds` does, and not about a suggestion's text.
- A program that uses the package can be proved and released. Scripts try that with outputs of many types.
