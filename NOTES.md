# Notes

## Open questions about the spec
- **Should an assertion that panics count as catching the damage?** In a real test it would. But a package can't contain a panic in a test without that test's consent, so here it ends the measurement. An assertion that fails does count.
- **Is a wrong answer that the output's type can't hold worth counting?** No code could return it, so it's taken to count neither for nor against the test.

## Rules that must always hold
1. Damage that equals my correct output never counts against my test.
2. Damage that I declared acceptable never counts against my test.
3. Every suggested assertion passes on my correct output, and rejects all the damage that it names.
4. No suggested assertion rejects a difference that I declared acceptable.
5. If one of my assertions rejects a correct output, I'm told so, and nothing is scored.
6. Every wrong answer that my assertions accepted is reported, with a suggestion that catches it, and nothing that they rejected is.
