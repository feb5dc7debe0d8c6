# Reviews

## 2027-01-09, of e5d64d5
I called the package from a program outside it, built with `stet build`. I tried about 50 small outputs (dates, times, ids, decimals, large floats, bytes, Sets, Maps, nested optionals, versioned records and unknown fields), texts in other scripts, and lists, Maps, grids and trees of 500 to 5,000 parts, with and without ties. I also drew 24,000 lists of three near copies, where one item's value or allowances may differ. None of their 35,000 joined suggestions rejected an acceptable answer or missed its damage. I found no bug in joining, and four elsewhere.

### Bugs, worst first
1. **A date at the end of a month is never changed to another, so a test that ignores its value scores 100%.**
   - Input: `data Invoice is Json { total: Int, due: time.Date? }` with a total of 5 and 2027-01-31. The test checks `total == 5` and `due is not none`.
   - Right answer: `$.due` accepts a wrong date, since the test passes any date and SPEC.md says that parts are nudged. With 2027-01-30 the report says so: 6 of 7, and `$.due == "2027-01-30"`.
   - It gave: "Caught 6 of 6 wrong answers (100%)", with `$.due` `guarded` and no warning. So do 2027-04-30 and 2027-02-28. If the field isn't optional, and the test never reads it, the score is still 100% and `unguarded()` is empty, though the summary does list it under "Values that couldn't be damaged".
2. **An unordered list with many equal items takes minutes, with no tolerance.**
   - Input: the 1,000 Ints 0, 1, 0, 1, …, with `:any_order("$")` and no assertions.
   - Right answer: a few seconds. README.md says that time grows with the square of the size, gives 30 s for 5,000 parts, and warns only of unordered lists with tolerances. The same list takes 0.8 s in order, and 1,000 different Ints take 2.9 s in any order.
   - It took: 165 s, and 19 s for 500, so it grows with the cube. 3,000 sevens took 213 s, against 8 s in order. 1,000 texts that are "ok" or, one in ten, "failed" took 13 s, against 1.3 s.
3. **A text with no ASCII letter or digit gets no typo and no change of case.**
   - Input: the Text "Москва". One test checks only `char_count() == 6`. Another compares the two by `unicode.lower`.
   - Right answer: each accepts a wrong answer, such as "москва". README.md says that texts are nudged "by a character or its case", and for "Moscow" these tests get 3 of 5 and 4 of 5.
   - It gave: 3 of 3 (100%) and `guarded` for both, with no warning. A test of only the length of "東京" also gets 100%.
4. **Bytes get no step just past their tolerance, so a far looser test scores 100%.**
   - Input: the `List<u8>` [100, 100, 100] with `:within("$", 5.0)`. The test checks the size, and that each byte is within 50 of 100.
   - Right answer: an answer such as [100, 100, 106] is accepted. NOTES.md says that a tolerance brings "steps just past that", and that bytes are numbers to `:within`. As a `List<u16>` it gets 10 of 22, and `$[*] is 100 ± 5`.
   - It gave: 5 of 5 (100%) and `guarded`. So does a test of just the size and the first byte, to within 50.

### Known gaps, for the owner to decide
README.md or NOTES.md names each of these, and I saw each happen. The first three give 100% with no warning.
- A whole float's smallest step is 1. For 20.0, `answer.round() == 20.0` catches 5 of 5. So does a test that allows 0.99 either way, where 0.5 was declared.
- The middle of a list of bytes isn't damaged. For [10, 20, 30, 40, 50, 60], a test of the size and the two ends catches 10 of 10.
- An untyped object that has fields never gains one, and isn't in `unfilled`. For `{"name":"a"}`, a test that would miss a leaked field catches 8 of 8.
- `:within` on a Moment does nothing, and isn't among `unused_patterns()`. With `:within("$.at", 1000.0)`, a change of 1 ms counts against the test, and the suggestion is the exact time. Only NOTES.md says so.
- One odd item stops a join. If the last of 20 users is deleted, the other 19 each keep a line of `deleted_at == null`. This is NOTES.md's first open question.
- Joining reaches rule 4's limit on `:when` functions that are `==`. For [0, 0], with one function bound to 0.0 at `$[0]` and to -0.0 at `$[1]`, the joined suggestion rejects an answer that they accept. That takes a contrived function.
