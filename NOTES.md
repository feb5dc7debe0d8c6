# Notes

## Rules that must always hold
1. Damage that equals my correct output never counts against my test. That includes a fill.
2. Damage that I declared acceptable never counts against my test. That includes a fill, and an answer within my tolerance. The accepted limits are that a tolerance is measured between floats as they're printed, and the limit of rule 8.
3. Running a suggestion on my correct output always gives an answer, and that answer is a pass. It rejects all the damage that it names.
4. No suggested assertion rejects a difference that I declared acceptable, such as one within my tolerance. This has the accepted limits of rule 2, and three of its own:
   - A suggestion rejects any answer that's over 100 levels deep, even if the deep part was declared `:anything`.
   - It may reject one that holds a number that's too long for a tolerance.
   - A suggestion that counts repeats takes two `:when` functions that are `==` to accept the same, though one that's bound to 0.0 could differ from one that's bound to -0.0.
5. If one of my assertions rejects a correct output, I'm told so, and nothing is scored.
6. Every wrong answer that my assertions accepted is reported, and nothing that they rejected is. Each is listed under exactly one suggestion, which catches it, so joining loses nothing.
7. Calling the package never stops my program from being proved or released. The accepted limit is that code which says `must not panic` can't call the meter.
8. Whether my type omits its defaults makes no difference to what counts against my test, or to what a suggestion accepts. The accepted limit is a type that can't say what it left out, as README.md describes.
9. Every none and every collection in my output is either filled, or declared as anything, or listed as one that couldn't be filled. The accepted limits are a field that's skipped, a none that's left out by a type that writes its JSON by hand, and an untyped object that has fields.
10. Each date and moment is tried both earlier and later, wherever it lies, if its type can hold that.

## Other rules
These are the ones that neither SPEC.md nor README.md gives.

### Calls that fail
- Only the first assertion that rejects each correct output is named.
- A failure that isn't from `check`, on a correct output, is passed on as it is.
- An empty list or Map that's left out as a default counts toward the limit of 100 levels.
- A malformed pattern in an allowance, or a tolerance that's negative or not finite, is refused.
- A tolerance on a number that's too long for one is refused even if it's 0, or the part is also `:anything`. Only the first such part is named.

### What counts, and toward which part
- Damage equals the original if the type's `==` says so. If it only respells a number in a Tree, as 0 for 0.0, it's counted as allowed.
- Damage is the same on every run. Two changes to one part that give the same answer count once.
- Dropping, duplicating, swapping or adding items counts toward their list, swapping fields toward their object, and nudging a key toward its Map. A flattened Map's new entry and nudged keys count toward the object that it's flattened into.
- If a field names a variant's case, and changing just that field fits, the nudge counts toward that field. Otherwise it counts toward the whole object.
- A text is one part, however long, and so is a list of bytes.
- A none that's left out of the JSON is measured as a null, even if the type's reader refuses nulls. But in a `T??`, a `Tree?` or a `RawJson?`, null is another value. Such a none gets the same damage, and its suggestion says that it `is absent`.

### Nudges
- A number's small step is one in its last digit, but no finer than its sixth significant digit, or its hundredths if those come later. A float that's too large to feel that step also gets one in its sixth digit. With a tolerance, there are also steps just past that.
- A number that's too long for a tolerance isn't nudged.
- A text's change of case flips its first ASCII letter, or if it has none, its first letter whose other case is one character, which "ß" isn't. Its typo changes its last ASCII digit, or else its last ASCII letter. With neither, its last character becomes the next code in Unicode, assigned or not. U+D7FF and U+10FFFF have no next, and become the one before.
- A `Date` is nudged by a day, and a `YearMonth` by a month. A `Moment` or a `Timestamp` is nudged by a millisecond, an hour and a day, and a `TimeOfDay` by a second and an hour, wrapping at midnight.
- A type that's read from a text, or is inside one that writes its JSON by hand, counts as a date or a time if it's written just as one of those is, and refuses the same text with a 9 for each digit. A time gets a text's damage too.
- A Map's key that JSON writes as a field's name gets the nudges that it would get as a value, after the Map gets its new entry. The key's entry keeps its value and its position. It isn't nudged to another of the keys, nor in a flattened Map to the name of a field, even one that's left out. To the allowances, one field is missing and another has appeared.
- A variant is nudged to its other cases however its JSON is tagged. A case that holds values gets the current ones, a blank or samples, whichever fits first, and an untagged one gets a blank or a sample. A json.Unknown case is reached by a typo in the name, or by "x" from a case that's written as `{"name": values}`.
- Inside a type that writes its JSON by hand, a variant's other cases are taken from the JSON reader's error message. That lists only the first 11 if there are over 12, and none if there's a json.Unknown case.

### Fills
- A sample of an optional is a sample of what it holds, except in a record's field. A type that's written as its text, and isn't one of the times that have a sample, gets "x", or 1 if it says that it's a number.
- An item that's added is the first sample if that's new, whether or not it fits, so an empty list of `Int where it >= 10` isn't filled. Otherwise it's the first variation that's new and fits, among twice as many as the collection has items, and ten more. If there's none, a list gets the first sample again, and a set or a map isn't filled.
- My own samples are tried after a part's other damage. One that changes nothing doesn't fill its part, which is still listed.

### Allowances
- Allowances add up: an answer is acceptable if any of those at a part accepts it, and the widest tolerance applies. A tolerance includes its ends, in the exact decimals that JSON writes.
- `:any_order` doesn't reach the lists inside its list, and no allowance on a list's items or order lets it change its size.
- A Set, or a Map whose keys aren't text, may come in any order without being declared so, wherever it lies.
- Any integer that JSON writes in quotes is a number to `:within`. A list of bytes is a list of numbers to `:within` and `:any_order`, but no pattern names a single byte. Those two allowances do nothing to any other text.
- A tolerance doesn't let a variant change its case, so `short` 100 is wrong in place of `long` 100, even if it's untagged.

### Joining
- Suggestions that say the same, and differ only in the index of one list, are twins. Two are enough to be joined, and one with no twin keeps its index. Every form can be joined, as in `$.rows[*] has 2 items`.
- A joined suggestion takes the place of the first that it replaces, and lists their damage in the order of `accepted`.
- Lists inside lists are joined on the innermost index first, and then outward, in one pass. So [[0, 0], [0, 0]] gets `$[*][*] == 0`, and [[0, 0], [1, 1]] gets `$[0][*] == 0` and `$[1][*] == 1`.
- Twins are joined all together or not at all. An item that has no such suggestion doesn't stop them, so long as all that's acceptable for it would pass.
- A `:when` function on such an item stops them, unless the twins have an equal function for the same value. A number there has to pass without the help of the twins' function. The items of two unordered lists are matched first come, first served.
- A joined suggestion with a `:when` accepts what any function that's `==` to its own does, though it names only one.
- Twins have to write their values alike, so `== 1` and `== 1.0` aren't twins. Anything that JSON writes as a list can be joined, such as a tuple, except a Map's key with its value.

### How a report is written
- A change to a list of bytes is called a nudge, and shown in base64. A byte that's added is shown as a number.
- An entry that's added to a Map is shown as `key: value`, even if JSON writes the Map as a list of pairs.
- A default that's left out is shown in a report's examples as if it were written. But a record's sample is shown without any default that isn't a single value, though the answer has it.
- A suggestion shows what's allowed for an integer in quotes, or for bytes, as it would for plain numbers, as in `100 ± 5` or `[9, 2] in any order`.
- `unused_patterns()` has the patterns of my samples too, after those of the allowances.
