# Notes

## Open questions about the spec
None.

## Rules that must always hold
1. Damage that equals my correct output never counts against my test. That includes a fill.
2. Damage that I declared acceptable never counts against my test. That includes a fill.
3. Running a suggestion on my correct output always gives an answer, and that answer is a pass. It rejects all the damage that it names.
4. No suggested assertion rejects a difference that I declared acceptable. This has three accepted limits. A suggestion rejects any answer that's over 100 levels deep, even if the deep part was declared `:anything`. It may reject one that holds a number that's too long for a tolerance. And a suggestion that counts repeats takes two `:when` functions that are `==` to accept the same, though one that's bound to 0.0 could differ from one that's bound to -0.0.
5. If one of my assertions rejects a correct output, I'm told so, and nothing is scored.
6. Every wrong answer that my assertions accepted is reported, with a suggestion that catches it, and nothing that they rejected is.
7. Calling the package never stops my program from being proved or released. The accepted limit is that code which says `must not panic` can't call the meter.
8. Whether my type omits its defaults makes no difference to what counts against my test, or to what a suggestion accepts. The accepted limit is a type that can't say what it left out, as README.md describes.
9. Every none and every collection in my output is either filled, or declared as anything, or listed as one that couldn't be filled. The accepted limits are a field that's skipped, a none that's left out by a type that writes its JSON by hand, and an untyped object that has fields.
10. Joining loses nothing: each accepted damage is listed under exactly one suggestion.
11. Each date and moment is tried both earlier and later, wherever it lies, if its type can hold that.
12. An answer within my tolerance never counts against my test, and no suggestion rejects it. The accepted limits are those of rules 4 and 8, and that a tolerance is measured between floats as they're printed.

## Other rules
- An assertion that panics ends the measurement, and so does a `:when` function that panics.
- Damage that the output's type can't hold counts for nothing.
- Only the first assertion that rejects each correct output is named.
- A failure that isn't from `check`, on a correct output, is passed on as it is.
- An output is refused if it doesn't read back from its JSON as an equal value, as with a skipped field that doesn't hold its default, a NaN, a Tree over 100 levels deep, or a RawJson or json.Unknown that isn't spelled as a Tree would write it. The assertions would otherwise be given differences that no damage made.
- Damage equals the original if the type's `==` says so. If it only respells a number in a Tree, as 0 for 0.0, it's counted as allowed.
- Damage changes one part at a time, and is the same on every run. Two changes to one part that give the same answer count once.
- Dropping, duplicating, swapping or adding items counts toward their list, and swapping fields toward their object.
- A text is one part, however long, and so is a list of bytes. Bytes are dropped and duplicated only at the ends, and swapped and nudged in a place or two. A report calls those changes nudges, and shows them in base64. A byte that's added is shown as a number.
- A none that's left out of the JSON is measured as a null, even if the type's reader refuses nulls. But in a `T??`, a `Tree?` or a `RawJson?`, null is another value. Such a none gets the same damage, and its suggestion says that it `is absent`.
- A first sample that doesn't fit isn't varied until it does. So a none or an empty list of `Int where it >= 10` is listed as a part that couldn't be filled.
- A sample of mine that changes nothing doesn't fill its part, which is still listed.
- An untagged case that holds a value gets a blank if that fits, and otherwise a sample, as a named case does.
- An item that's added is the first sample if that's new, whether or not it fits. Otherwise it's the first variation that's new and fits, among twice as many as the collection has items, and ten more. If there's none, a list gets the first sample again, and a set or a map isn't filled.
- An entry that's added to a Map is shown as `key: value`, even if JSON writes the Map as a list of pairs. A flattened Map's entry counts toward the object that it's flattened into.
- A sample of an optional is a sample of what it holds, except in a record's field. A date, a time of day and a timestamp get small values, as a moment does. Any other type that's written as its text gets "x", or 1 if it says that it's a number.
- A record's sample is shown without any default that isn't a single value, though the answer has it.
- My own samples are tried after a part's other damage. Their patterns that name no part are listed after those of the allowances, in the same list.
- A default that's left out is shown in a report's examples as if it were written. If it's an empty list or Map, it counts toward the limit of 100 levels.
- A number's small step is one in its last digit, but no finer than its sixth significant digit, or its hundredths if those come later. A float that's too large to feel that step also gets one in its sixth digit. With a tolerance, there are also steps just past that, except for bytes.
- A type that's read from a text, or is inside one that writes its JSON by hand, counts as a date or a time if it's written just as one of those is, and refuses the same text with a 9 for each digit. A time gets a text's damage too.
- A Map's keys are nudged after it gets its new entry. A flattened Map's key isn't nudged to the name of a field, even one that's left out, and its nudges count toward the object that it's flattened into.
- A text's change of case flips its first ASCII letter, or if it has none, its first letter whose other case is one character, which "ß" isn't. Its typo changes its last ASCII digit, or else its last ASCII letter. With neither, its last character becomes the next code in Unicode, assigned or not. U+D7FF and U+10FFFF have no next, and become the one before.
- A number of over 5,000 digits, or with an exponent beyond 5,000, isn't nudged. If a tolerance covers one in a correct output, the call is refused, even if the tolerance is 0 or the part is also `:anything`. Only the first such part is named.
- If a field names a variant's case, and changing just that field fits, the nudge counts toward that field. Otherwise it counts toward the whole object. A json.Unknown case is reached by a typo in the name, or by "x" from a case that's written as `{"name": values}`.
- Inside a type that writes its JSON by hand, a variant's other cases are taken from the JSON reader's error message. That lists only the first 11 if there are over 12, and none if there's a json.Unknown case.
- Allowances add up: an answer is acceptable if any of those at a part accepts it, and the widest tolerance applies. A tolerance includes its ends, in the exact decimals that JSON writes.
- `:anything` lets a field be missing or appear, but doesn't let a list change its size. `:any_order` doesn't reach the lists inside its list.
- A Set, or a Map whose keys aren't text, may come in any order without being declared so, wherever it lies.
- An integer that JSON writes in quotes, as it does an i128, is a number to `:within`. A list of bytes is a list of numbers to `:within` and `:any_order`, but no pattern names a single byte. A suggestion shows what they allow as it would for plain numbers, as in `100 ± 5` or `[9, 2] in any order`. Those two allowances do nothing to any other text, such as a Moment. A tolerance doesn't let a variant change its case, so `short` 100 is wrong in place of `long` 100, even if it's untagged.
- Twins are joined all together or not at all. An item that has no such suggestion doesn't stop them, so long as all that's acceptable for it would pass.
- Where the package can't tell that it would, the twins stay apart. A `:when` function can't be looked into, so one on such an item stops them, unless the twins have an equal function for the same value. A number there has to pass without the help of the twins' function. The items of two unordered lists are matched first come, first served.
- A joined suggestion with a `:when` accepts what any function that's `==` to its own does, though it names only one.
- Twins have to write their values alike, so `== 1` and `== 1.0` aren't twins. Anything that JSON writes as a list can be joined, such as a tuple, except a Map's key with its value.
- A malformed pattern, in an allowance or a sample, or a tolerance that's negative or not finite, is refused. A pattern that names no part is only pointed out, since one list of allowances may serve many outputs.
