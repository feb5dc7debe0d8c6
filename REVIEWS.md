# Reviews

## 2027-01-09, of e5d64d5
I called the package from a program outside it, built with `stet build`. I tried about 50 small outputs (dates, times, ids, decimals, large floats, bytes, Sets, Maps, nested optionals, versioned records and unknown fields), texts in other scripts, and lists, Maps, grids and trees of 500 to 5,000 parts, with and without ties. I also drew 24,000 lists of three near copies, where one item's value or allowances may differ. None of their 35,000 joined suggestions rejected an acceptable answer or missed its damage. I found no bug in joining, and four elsewhere.

### Bugs, worst first
1. **A date at the end of a month is never changed to another, so a test that ignores its value scores 100%.**
   - Input: `data Invoice is Json { total: Int, due: time.Date? }` with a total of 5 and 2027-01-31. The test checks `total == 5` and `due is not none`.
   - Right answer: `$.due` accepts a wrong date, since the test passes any date and SPEC.md says that parts are nudged. With 2027-01-30 the report says so: 6 of 7, and `$.due == "2027-01-30"`.
   - It gave: "Caught 6 of 6 wrong answers (100%)", with `$.due` `guarded` and no warning. So do 2027-04-30 and 2027-02-28. If the field isn't optional, and the test never reads it, the score is still 100% and `unguarded()` is empty, though the summary does list it under "Values that couldn't be damaged".
2. **An unordered list with many equal items takes minutes, with no tolerance.**
   - Input: the 1,000 Ints 0, 1, 0, 1, …, with `:any_order("$")` and no assertions.
   - Right answer: a few seconds. README.md says that time grows with the square of the size, gives 30 s for 5,000 parts, and warns only of unordered lists with tolerances. The same list takes 0.8 s in order, and 1,000 different Ints take 2.9 s in any order.
   - It took: 165 s, and 19 s for 500, so it grows with the cube. 3,000 sevens took 213 s, against 8 s in order. 1,000 texts that are "ok" or, one in ten, "failed" took 13 s, against 1.3 s.
3. **A text with no ASCII letter or digit gets no typo and no change of case.**
   - Input: the Text "Москва". One test checks only `char_count() == 6`. Another compares the two by `unicode.lower`.
   - Right answer: each accepts a wrong answer, such as "москва". README.md says that texts are nudged "by a character or its case", and for "Moscow" these tests get 3 of 5 and 4 of 5.
   - It gave: 3 of 3 (100%) and `guarded` for both, with no warning. A test of only the length of "東京" also gets 100%.
4. **Bytes get no step just past their tolerance, so a far looser test scores 100%.**
   - Input: the `List<u8>` [100, 100, 100] with `:within("$", 5.0)`. The test checks the size, and that each byte is within 50 of 100.
   - Right answer: an answer such as [100, 100, 106] is accepted. NOTES.md says that a tolerance brings "steps just past that", and that bytes are numbers to `:within`. As a `List<u16>` it gets 10 of 22, and `$[*] is 100 ± 5`.
   - It gave: 5 of 5 (100%) and `guarded`. So does a test of just the size and the first byte, to within 50.

### Known gaps, for the owner to decide
README.md or NOTES.md names each of these, and I saw each happen. The first three give 100% with no warning.
- A whole float's smallest step is 1. For 20.0, `answer.round() == 20.0` catches 5 of 5. So does a test that allows 0.99 either way, where 0.5 was declared.
- The middle of a list of bytes isn't damaged. For [10, 20, 30, 40, 50, 60], a test of the size and the two ends catches 10 of 10.
- An untyped object that has fields never gains one, and isn't in `unfilled`. For `{"name":"a"}`, a test that would miss a leaked field catches 8 of 8.
- `:within` on a Moment does nothing, and isn't among `unused_patterns()`. With `:within("$.at", 1000.0)`, a change of 1 ms counts against the test, and the suggestion is the exact time. Only NOTES.md says so.
- One odd item stops a join. If the last of 20 users is deleted, the other 19 each keep a line of `deleted_at == null`. This is NOTES.md's first open question.
- Joining reaches rule 4's limit on `:when` functions that are `==`. For [0, 0], with one function bound to 0.0 at `$[0]` and to -0.0 at `$[1]`, the joined suggestion rejects an answer that they accept. That takes a contrived function.

## 2027-01-09, second review, of 8fd76ef
The code is as it was, so the four bugs above are still open. I looked where that review didn't, again from a program outside the package. I tried about 70 small outputs: Maps with many sorts of key, byte arrays, big integers, untagged variants, stand-ins, types that are read from text, skipped and flattened fields, more sorts of left-out default, huge exponents and odd field names. For most of them I then measured each wrong answer as a correct output. I also drew 40,000 floats with tolerances, each as an F32 and an F64, timed 16 shapes at two sizes, measured inside a user's `stet test`, and released a caller. Nothing panicked, no valid output was refused, and no time grew faster than the square. I found five bugs.

### Bugs, worst first
1. **A Map's text keys are never changed, so a test that ignores them scores 100%.**
   - Input: the `Map<Text, Int>` {"apple": 3, "pear": 5}. One test checks only `values() == [3, 5]`. Another compares the keys without regard to case.
   - Right answer: each accepts a wrong answer, such as {"Apple": 3, "pear": 5}. A key is data, as in a word count, and README.md says that texts are nudged by a character or its case. With the Int keys 10 and 20, the first test gets 18 of 28, and both keys are `unguarded`.
   - It gave: 15 of 15 (100%) for both, with every part `guarded` and no warning. Keys that are dates or Uuids aren't changed either.
2. **A time or a date gets just one wrong value, a tick away, so a test that checks one side of it, or nothing, scores 100%.** This happens on ordinary days, unlike the first review's bug 1.
   - Input: `data Post is Json { id: Int, at: Moment }` with the id 7 and 2027-01-09T12:00:00.000Z. The test checks the id, and that `at <=` that time, as in "it isn't in the future". A second test checks only the id, and has a `:when` on `$.at` that allows a second either way.
   - Right answer: both accept a wrong answer, since both pass a post from 1970. SPEC.md says that parts are blanked and nudged. If the field is a `time.UnixMilliseconds`, the tests get 8 of 11 and 6 of 9, and `$.at` is reported.
   - It gave: 6 of 6 with `$.at` `guarded`, and 5 of 5 with `$.at` `exempt`, and no warning. A `time.Date` of 2027-01-15 that's tested by `<=` gets 6 of 6 too. Since `:within` does nothing to a Moment, `:when` is the only way to give one some slack.
3. **A tolerance is ignored for an i128 in an untagged variant, so an acceptable answer counts against the test.**
   - Input: `type Long = short(Int) | long(i128)` with `tag = :untagged`, as in tests/variants.tests. The output is `:long(100)`, with `:within("$", 5.0)`. The test checks that it's a `:long` from 95 to 105.
   - Right answer: 100%. SPEC.md and rules 2 and 4 say that acceptable damage never counts and is never rejected, and README.md says that `:within` covers "even an i128". Without the `tag` option it gets 9 of 9.
   - It gave: 2 of 3 (66%), listing `nudge $ to "101"` as a wrong answer. It suggests `$ == "100"`, whose `holds` rejects `:long(101)`. The pattern isn't listed as unused.
4. **A skipped field that's none or empty is neither filled nor listed.**
   - Input: `data Outcome { n: Int, warnings: List<Text> = [], error: Text? = none }`, whose Json line says `skip warnings; skip error`. The output is `Outcome { n: 1 }`, and the test checks only `n == 1`.
   - Right answer: the two fields are listed as unfilled, or the output is refused. Rule 9 covers every none and collection, and its one accepted limit is a type that writes its JSON by hand. NOTES.md gives a skipped field as a reason to refuse, but that only happens if the field doesn't hold its default.
   - It gave: 4 of 4 (100%), an empty `unfilled`, and no mention of either field.
5. **A variant that's FromText, or has a stand-in, isn't nudged to its other cases.**
   - Input: `type Level = low | high | urgent`, which is `Shown, FromText` by its cases' names, and `data Ticket is Json { level: Level? }` at `:low`. The test checks only `level is not none`.
   - Right answer: it accepts `:high` and `:urgent`. README.md says that a variant is nudged to each of its other cases. Without the FromText line the JSON is the same, and the test gets 2 of 4.
   - It gave: 2 of 2 (100%), with `$.level` `guarded` and no warning. A variant whose stand-in is the Int 200, 404 or 500 gets no other case either. If the field isn't optional, the summary does list it under "Values that couldn't be damaged".

### Known gaps, for the owner to decide
Each of these follows from a rule in README.md or NOTES.md, and I saw each happen. The first three give 100% with no warning.
- `:within` also loosens what only JSON writes as a number. For a priority that's `written_as` 1, 2 or 3, beside a float, `:within("$", 1.0)` makes the priority `exempt` at 2, and a test that ignores it catches 7 of 7. It loosens a Map's Int keys too, as in `$ contains [2020 ± 1, 1.5 ± 1]`, but not its i128 keys.
- The none of a `T??` is never changed to `some(none)`. So a test that can't tell "leave this field alone" from "clear it" catches 2 of 2.
- The suggestion for a Map that gains a key names just the sample, as in `$.x is absent`. A test that adopts it catches 15 of 15, and still accepts any other extra key.
- A tolerance is measured between floats as they're printed. For the F32 90595096 with a tolerance of 25, an answer that's really 24 away counts against the test. That happened for 45 of the 40,000 F32s, and for no F64.
- A variant with many cases is far slower than README.md's timings, since each case is a wrong answer. 1,000 rows of an id and one of 250 countries took 249 s, against 8 s for as many parts that are Ints.
