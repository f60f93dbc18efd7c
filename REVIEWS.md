# Reviews

## 2027-01-07, at 562adde
**No bug found.**

### What was tried
All of it went through a separate, optimized program that added the package with `stet add`.
- 3,000 random histories (68,178 assignments) against a model in exact fractions, written for this review. They had every kind of call, refused ones too, run-ins, stages, ties, both measures, extreme weights and biases, odd names, and draws on and beside each boundary. Scores, odds, groups, tallies, `is_balancing` and which calls were refused all agreed.
- Their logs still replayed after Python, jq and Node had rewritten them. The builds from before amendments and before run-ins wrote back, byte for byte, each log that they should be able to read, and refused the rest.
- 8,790 logs with one decision falsified or repeated, each of which failed at that entry. A log cut at every byte, a log given twice, some 50 odd or hostile spellings, and 100,000 random corruptions caused no panic. No hostile name reached a message unescaped.
- Odd text and floats as draws, the README's examples and the demo.
- Large trials: 500,000 subjects, 100,000 corrections and withdrawals, 30,000 groups, 40,000 levels, 2,000 amendments and 10,000 stages. Each was run, saved and replayed in under 10 seconds.

### Known gaps, for the owner to decide
README.md or NOTES.md gives each of these, so none is counted as a bug. Each was seen, and the likeliest to hurt come first. Unless it says otherwise, a case has groups a and b, one trait, a bias of 0.8, and subjects who are all alike.

1. **A new stage silently ends the run-in.** With a run-in of 20, add a group c before anyone arrives. The call is accepted, and the second subject has odds of 10%, 45% and 45%. TICKET.md asks for even odds until 20 are assigned, so a protocol's run-in can be lost whole. This is the open question in NOTES.md. Should such an amendment be refused, or the run-in carry on?
2. **Closing groups can silently stop the balancing.** With four groups and a bias of 0.5, close two. Scores of 100 and 64 then get even odds. Only a caller who asks `is_balancing()` finds out.
3. **A short draw doesn't have the recorded odds.** With three groups and a bias of 0.99, a newcomer's odds were recorded as 99%, 0.5% and 0.5%. Of the draws from 0.00 to 0.99, 99 gave a, one gave b and none gave c. The same happens with any prepared list of two places, and the log still replays.
4. **One person can get another draw under a look-alike id.** After "Zoé" was assigned and withdrawn, "Zoé " with a space, and "Zoé" with a combining accent, were both accepted. So was an empty id.
5. **A replay passes some rewritten logs.** It passed one with its last entry cut, one with the last draw and group changed to match, and one with two ids swapped. It also passed a log of two subjects whose run-in was changed from 20 to 2 and whose bias from 0.8 to 0.99, so a trial that resumed from it would follow another design.
6. **A hostile log can hold up an auditor.** One of 9.6 MB, with 200,000 traits and a single entry, took 80 seconds to refuse. No real trial is like that.
7. **`chance_of` trusts a log that hasn't been replayed.** With every group's tickets changed to 0, it gives NaN.
