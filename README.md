# strength
An assertion strength meter, for Stet programs. It damages a correct output in plausible ways, hands each wrong answer to your test's assertions, and tells you which ones they accept. The code that made the output is never run or changed.

Add it with `stet add DIR you/strength`, where DIR is this folder.

```stet
import you/strength

fn main() {
  sorted: List<Int> = [1, 2, 3]
  report = strength.measure(sorted, numbers => {
    strength.check("is in order", numbers.is_sorted())
  })

  Console.print(report.summary(max_rows: 1))
}
```
```text
Caught 9 of 27 wrong answers (33%).
Not counted: 0 unchanged, 0 allowed, 4 impossible for the type.

Unguarded parts:
  $  accepts 10 of 13
  and 3 more

Suggested assertions:
  $ has 3 items
    catches: drop $[0], giving [2,3] (and 2 more)
    catches: duplicate $[0], giving [1,1,2,3] (and 2 more)
    catches: blank $ to [], giving []
    catches: add 4 to $, giving [1,2,3,4]
  and 3 more
```
demo/main.stet does the same for an invoice, and then adopts the suggestions.

## Outputs and assertions
An output is a value of any type that has `==` and is `Json`, or a `json.Tree`. Its parts are named as in its JSON, with `$` for the whole. `measure_all(outputs, (index, answer) => …)` returns a report for each of several.

A field that's marked `skip` isn't a part, so it's neither damaged, filled nor listed in `unfilled`. If it doesn't hold its default, the output is refused.

A field that `omits_defaults` leaves out is measured just as if it were written. It's a part, a pattern can name it, a `:when` function gets its value, and `holds` reads an answer in the same way. The exception is a type that can't say what it left out, because it has its own `put_to` or its stand-in is a Tree or raw JSON. Inside one, a left-out field isn't a part, and a tolerance may miss its default, so use `:when` for such a field.

An output is refused if it doesn't read back from its JSON as an equal value. A `json.RawJson` or `json.Unknown` that keeps needless spaces or escapes doesn't, so read such an output from `json.decode<Tree>(source).json()`.

Assertions reject an answer by failing, through `check` or in any other way. If they reject a correct output, the call fails and nothing is scored.

**An assertion mustn't panic,** and it will be given empty lists. So check a list's size before you index it, or use `get`. If you can't, wrap it in `tasks.isolated`, which turns a panic into a failure (in a test, call `sim.allow_panics` too).

| Damage | What's tried |
|-|-|
| Drop | Each item, and each field |
| Duplicate | Each item, beside itself and over the next |
| Swap | Neighboring items, a whole list's order, and fields of the same sort |
| Blank | 0, "", false, [], {} and null. A date or a time becomes the start of 1970, and a time of day becomes midnight |
| Nudge | Numbers by a small step, a sign or a factor of ten. Texts by a character or its case, in any script. Dates and times, earlier and later. Bools, and a variant's other cases |
| Fill | A sample in place of each none, and one more item in each collection |

A `Date` is nudged by a day, and a `YearMonth` by a month. A `Moment` or a `Timestamp` is nudged by a millisecond, an hour and a day, and a `TimeOfDay` by a second and an hour, wrapping at midnight. A plain text stays a text, whatever it spells. A time that's written in another form, such as a `zone.LocalTime` or a `time.UnixSeconds`, only gets the damage of a text or a number.

A Map's key that JSON writes as a field's name gets the nudges that it would get as a value, as in `nudge key "apple" of $ to "Apple"`. Its entry keeps its value and its position, and it isn't nudged to another of the keys. That counts toward the map. To your allowances, one field is missing and another has appeared, so a tolerance doesn't reach such a key. The field names of records and of untyped JSON aren't changed. Inside a type that writes its JSON by hand, a key is only nudged if it's a date or a time.

A variant is nudged to each of its other cases, however its JSON is tagged, unless it's `FromText` or has a stand-in. A case that holds values gets the current ones, a blank or samples, whichever fits first, and is left out if none does.

**The damage has limits,** and with each of these a weak test can score 100%, with no warning.
- A whole float's smallest step is 1. So for 20.0, a test that rounds its answer catches everything, and so does one that allows 0.99 where you declared 0.5.
- A list of bytes is only damaged at its ends, and by one swap. So a test of its size and its two ends may catch everything.
- Bytes get no step just past their tolerance, so a test that's far looser than you declared isn't found out.
- A variant that's `FromText` or has a stand-in only gets the damage of the value that it's written as, which seldom gives another case.

## Fills
A none is a part, even if the JSON leaves it out, unless its field is skipped. Besides its blanks it gets a sample of its type, as in `fill $.error with "x"`. A list, a set, a map or a list of bytes gets one more item at its end, as in `add 4 to $.ids` or `add "x": 1 to $.counts`. That item or key is varied until it's new, if it can be. A tuple or an array of fixed size doesn't grow.

| Type | Its sample |
|-|-|
| A number, a text, a Bool | 1, "x" and true. They vary to 2, "xx", false and so on |
| A variant | Its first case |
| A collection | It holds one sample |
| A record | Its defaults, none for its other optional fields, and samples for the rest |
| A time, a duration, a type that contains itself | A small value, which is the same on every run |

A tolerance doesn't excuse a number in place of a none, and no allowance on a list's items or order lets it grow.

The package can't guess a value that a `where` will take, such as an email address. So you can give your own samples, to `measure` or `measure_all`. Each is tried as an extra fill, in place of the whole of each part that its pattern names.
```stet fragment
samples = [strength.Sample { pattern: "$.backup", value: :text("a@b.c") }]
report = strength.measure(contact, allowed, samples, check_contact)
```
With no allowances, write `samples: samples`. A malformed pattern fails with `BadAllowance.pattern`.

**Fills have limits,** so look at `report.unfilled` before you trust a score. It lists each none and collection that no fill changed, unless it's at or inside a part that you declared `:anything`. It also leaves out a skipped field, and the two cases in the last item below.
- A part gets only one of the package's samples, so a test that rejects `"x"` may still accept another text. Nothing inside a sample is damaged in turn.
- A sample that a `where` refuses isn't replaced by one that fits. One such field keeps its whole record from fitting. The same goes for a type that's read from a text of its own form, such as a Uuid.
- A set or a map that already has every key can't grow.
- The none of a `T??` never becomes `some(none)`, so a test that can't tell those apart can score 100%.
- The suggestion for a map that gains a key names only that key, as in `$.x is absent`. A test that adopts it still accepts any other extra key.
- Untyped JSON has no type to go by, and nor has the inside of a type that writes its JSON by hand. There the sample is 1, and an object gets a field only if it's empty. One that has fields isn't listed, so a test that would miss a leaked field can score 100%. Inside a type that writes its JSON by hand, a none that's left out isn't a part, so it's neither filled nor listed, and a variant's other cases may be missed.

## Allowed differences
```stet
import json { Json, Tree }
import you/strength

data Reading is Json { id: Text, city: Text, degrees: F64, sensors: List<Int> }

fn same_but_for_case(correct: Tree, other: Tree) -> Bool {
  correct.as_text()?.lower_ascii() == other.as_text()?.lower_ascii()
}

test "the assertions leave nothing unguarded" {
  reading = Reading { id: "r-17", city: "Oslo", degrees: 3.5, sensors: [4, 9] }
  allowed: List<strength.Allowance> = [
    :anything("$.id"),
    :when("$.city", same_but_for_case),
    :within("$.degrees", 0.25),
    :any_order("$.sensors"),
  ]

  report = strength.measure(reading, allowed, answer => {
    strength.check("is Oslo", answer.city.lower_ascii() == "oslo")
    strength.check("is about 3.5", (answer.degrees - 3.5).abs() <= 0.25)
    strength.check("has both sensors", answer.sensors.sorted() == [4, 9])
  })

  expect report.unguarded().is_empty()
}
```
A pattern may have `[2]`, `[*]` for every item, `.*` for every field, and `["odd name"]`. `:within` covers every number inside its part, even an i128 or a byte, except a key that's written as a field's name. But a number of over 5,000 digits, or with an exponent beyond 5,000, is too long for a tolerance. If one in a correct output is covered, the call fails and names that part. The function for `:when` may be given any JSON, and gets null for a missing field. It mustn't panic either.

**A tolerance goes by the JSON.**
- It does nothing to a date or a Moment, and isn't among `unused_patterns()` there. Use `:when` to give a time some slack.
- It also loosens what only JSON writes as a number, such as a variant that's `written_as` 1, 2 or 3, so a test that ignores one can score 100%. It loosens a Map's Int keys too, but not its i128 keys.
- It's measured between floats as they're printed. So for the F32 90595096 with a tolerance of 25, an answer that's really 24 away counts against your test.

## The report
| | |
|-|-|
| `parts`, `unguarded()` | The map. Each part has a `place`, a `tally` and a `status()` |
| `accepted` | All the damage that passed. `wrong_answer(damage)` returns the output that it gave |
| `suggestions` | Each prints as an assertion, lists the damage that it `catches`, and is run by `holds(answer)` |
| `score()` | The share of wrong answers that were caught, or none if there were none |
| `unfilled` | The nones and collections that couldn't be filled, in the order of the parts. They don't change the score |
| `unused_patterns()` | The allowances and samples that name no part of this output |

A suggestion rejects any answer that's over 100 levels deep, even if the deep part was declared `:anything`. It may also reject an acceptable answer that holds a number that's too long for a tolerance. One that says "at least 2 times" or more takes two `:when` functions that are `==` to accept the same, which they may not if one is bound to 0.0 and the other to -0.0.

Most parts get about four wrong answers, and each is a whole copy, so the time grows with the square of the output's size. An optimized build takes about 0.4 s for 500 parts, and 30 s for 5,000. A type that omits its defaults takes about twice as long, and so do times and a map's keys. A variant gets a wrong answer for each of its cases, so 1,000 rows that each name one of 250 countries take about four minutes. An unordered list takes a few times as long, whether its items are equal or not. It takes longer still if many that differ could stand in for each other, as when they're within a tolerance or differ only in an id that may be anything.

## Joined suggestions
Two or more suggestions that say the same, and differ only in the index of one list, are joined into one that has `[*]` for that index. So a page of 20 users gets `$.users[*].deleted_at == null` in place of 20 lines. Every form can be joined, as in `$.rows[*] has 2 items`.
- Running it checks every item that the answer's list has, however many, so an empty list passes. It fails if the list is missing, or isn't a list.
- It takes the place of the first that it replaces, and catches all of their damage, in the order of `accepted`.
- Lists inside lists are joined on the innermost index first, and then outward, in one pass. So [[0, 0], [0, 0]] gets `$[*][*] == 0`, and [[0, 0], [1, 1]] gets `$[0][*] == 0` and `$[1][*] == 1`. Two that only become twins once an outer index is joined stay apart.
- A suggestion that has no twin keeps its index. Fields and a map's keys are never joined.

**Twins keep their indexes if `[*]` would reject a right answer.** So [1, 1, 2] keeps `$[0] == 1` and `$[1] == 1`, and so does [1, 1, 1] if you declared `:anything("$[2]")`. One odd item is enough: if one of 20 users is deleted, the other 19 each keep a line. Twins also stay apart where the package can't tell, as when another item has a `:when` that they don't.

## Releasing a program that measures
You can measure in your tests or in the program itself, and it takes no proofs of yours to release it. If one of your own claims is about code that measures, or you say `must terminate`, then `stet prove` checks some of the package's claims again for your types. That takes about half a minute the first time. Code that says `must not panic` can't call the meter, which walks its trees by recursion.

## What's proved
These rules are proved for lists of Ints, and for the types in the demo and test/large.stet. They hold for any allowances, in any call that returns. Your assertions are taken to give the same verdict whenever they get the same answer.
- **No damage that's listed as accepted equals your output, or is one that you declared acceptable.** That includes fills, unordered lists and parts at any depth. Every output gets all of your allowances, which for `measure` is proved on lists of Ints.
- **The JSON that's damaged reads back as your output.** That's checked on every call, and any other output is refused.
- **A report agrees with your assertions.** `accepted` has nothing that they reject, and has every wrong answer that the package proposes and they pass. The map's counts of accepted damage add up to that list. The other counts are only tested, and so the score is too.
- **A none or a collection is in `unfilled` exactly when no fill changes it and you didn't declare it `:anything`.** Finding the nones and collections, and the order of the list, are only tested.
- **Each accepted damage is listed under a suggestion that rejects it. Joining loses and repeats nothing.** For a joined suggestion with a tolerance, a `:when` or an unordered list, the rejection is checked on every call. Which suggestions are joined, their order and that of their damage are only tested.
- **Every suggestion passes on your output.** That running it there gives an answer at all is checked on every call, and so is the pass of a joined one.
- **No suggestion rejects an answer that you declared acceptable,** apart from the very deep answers and very long numbers under "The report". That includes joined ones, however their items differ. It's only tested for one that says "at least 2 times" or more. Where a join compares two tolerances on bytes, their rounding to whole numbers is checked on every call.
- **The call fails with `:rejects_original` exactly when `check` rejects a correct output,** and then nothing is scored. This is proved for lists of Ints, with assertions that fail only through `check`. Which outputs and assertions it names is only tested.

These rules all rest on two jobs that are **only tested**:
- **Choosing the damage.** That's which parts get which changes and fills, times, keys and your own samples included, and that each changes only its own part. So no proof says that a test which scores 100% rejects every wrong answer.
- **Working out what you declared acceptable.** acceptable.stet says what each allowance accepts, and the proofs start from there. They don't cover reading a pattern or a tolerance, working out a tolerance's ends, comparing numbers, picking the widest tolerance, or refusing a number that's too long for one. Nor do they cover what JSON hides: which lists are Sets, the nones and defaults that are left out, and allowances on bytes and on integers in quotes.

It's also only tested that a measurement ends, that it never panics, and that a valid output isn't refused. So is the text of reports and suggestions: the proofs are about what `holds` does. And so is releasing: the scripts in test/ and slow/ add the package to new projects, with outputs of many types, and prove and release them.

The tests compare the package with plain models that share none of its code. tests/model.tests says what's acceptable, and tests/by_hand.tests what damage has to be tried. Both run on drawn outputs with nested lists, missing fields and every kind of allowance, and on a very deep, a wide and a long one. tests/holders.tests and tests/variants.tests do the same for types that their JSON disguises, and tests/twins.tests measures each of many types with and without `omits_defaults`. tests/unfilled.tests finds the nones and collections of drawn outputs by hand, and checks that each is filled, excused or listed. tests/joined_by_hand.tests joins the suggestions for drawn lists of near copies by hand, and tries the package's on acceptable answers. tests/times.tests and tests/tolerances.tests put drawn times and integers in twelve sorts of position, and tests/keys.tests compares each key's nudges with those that it gets as a value. test/equal_items.stet times equal items against different ones.
