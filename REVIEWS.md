# Reviews
Each review describes the package as it was then. Since the second, gaps 1 and 11 have been closed, and so has gap 4 for empty and padded ids. The owner kept the rules behind gap 8 and the rest of gap 4, and README.md now warns of both.

## 2027-01-07, at 562adde
**No bug found.**

### What was tried
All of it went through a separate, optimized program that added the package with `stet add`.
- 3,000 random histories (68,178 assignments) against a model in exact fractions, written for this review. They had every kind of call, refused ones too, run-ins, stages, ties, both measures, extreme weights and biases, odd names, and draws on and beside each boundary. Scores, odds, groups, tallies, `is_balancing` and which calls were refused all agreed.
- Their logs still replayed after Python, jq and Node had rewritten them. The builds from before amendments and before run-ins wrote back, byte for byte, each log that they should be able to read, and refused the rest.
- 8,790 logs with one decision falsified or repeated, each of which failed at that entry. A log cut at every byte, a log given twice, some 50 odd or hostile spellings, and 100,000 random corruptions caused no panic. No hostile name reached a message unescaped.
- Odd text and floats as draws, the README's examples and the demo.
- Large trials: 500,000 subjects, 100,000 corrections and withdrawals, 30,000 groups, 40,000 levels, 2,000 amendments and 10,000 stages. Each was run, saved and replayed in under 10 seconds.

### Known gaps, for the owner to decide
README.md or NOTES.md gives each of these, so none is counted as a bug. Each was seen, and the likeliest to hurt come first. Unless it says otherwise, a case has groups a and b, one trait, a bias of 0.8, and subjects who are all alike.

1. **A new stage silently ends the run-in.** With a run-in of 20, add a group c before anyone arrives. The call is accepted, and the second subject has odds of 10%, 45% and 45%. TICKET.md asks for even odds until 20 are assigned, so a protocol's run-in can be lost whole. This is the open question in NOTES.md. Should such an amendment be refused, or the run-in carry on?
2. **Closing groups can silently stop the balancing.** With four groups and a bias of 0.5, close two. Scores of 100 and 64 then get even odds. Only a caller who asks `is_balancing()` finds out.
3. **A short draw doesn't have the recorded odds.** With three groups and a bias of 0.99, a newcomer's odds were recorded as 99%, 0.5% and 0.5%. Of the draws from 0.00 to 0.99, 99 gave a, one gave b and none gave c. The same happens with any prepared list of two places, and the log still replays.
4. **One person can get another draw under a look-alike id.** After "Zoé" was assigned and withdrawn, "Zoé " with a space, and "Zoé" with a combining accent, were both accepted. So was an empty id.
5. **A replay passes some rewritten logs.** It passed one with its last entry cut, one with the last draw and group changed to match, and one with two ids swapped. It also passed a log of two subjects whose run-in was changed from 20 to 2 and whose bias from 0.8 to 0.99, so a trial that resumed from it would follow another design.
6. **A hostile log can hold up an auditor.** One of 9.6 MB, with 200,000 traits and a single entry, took 80 seconds to refuse. No real trial is like that.
7. **`chance_of` trusts a log that hasn't been replayed.** With every group's tickets changed to 0, it gives NaN.

## 2027-01-07, second review, at 808b55a
**No bug found.** The code is the same as above, so this review looked where that one didn't.

### What was tried
All of it went through separate programs that added the package with `stet add`.
- Passing a trial its own ids, traits, log entries and designs, and replaying its log over itself. The answers held, and the time stayed in proportion up to 120,000 subjects. Also 2,000 tasks that enrolled 1,000 ids twice through a shared port, where each id was taken once, and a log inside another log or a caller's own JSON.
- Native, JavaScript and WebAssembly builds, which wrote the same logs, byte for byte. Their scores, some beyond 64 bits, matched a recount in Python. The README's first example passed `stet release`, and ran.
- Some 2,900 changes to the structure of the two sample logs, with each value dropped, repeated, moved, retyped or raised by 2³², 2⁶⁴ or 2¹²⁸, and each name escaped or repeated. Those that replayed were the same log respelled, or another valid history (gap 5 above). Also a byte-order mark, wrong encodings, and long names in messages.
- 600,000 floats and 137,000 short texts as draws, against exact fractions, and texts with huge exponents or millions of digits. None gave a wrong draw. An exponent of four or more digits is refused, even on 0.
- 120,000 trials of 30 subjects, with 2, 3 or 5 groups, both measures and a run-in. Groups were drawn as often as their recorded odds said, and no place in the design's order was favored, to within chance.
- The README's advice to give a replay a time limit. A limit of one second stopped a log like gap 6's on time.

### More known gaps, for the owner to decide
These go on from the list above, with the same defaults. README.md or NOTES.md gives the rule behind each, so none is counted as a bug.

8. **An amendment that leaves out a weight or the measure silently resets it.** A trial had a weight of 5 for site, 1 for age, and `:range`. To add a site, its design was written out again without those. That was accepted, the trial went to weights of 1 and `:variance`, and the next newcomer's odds went from 20% and 80% to even. The README's example avoids this by copying `trial.design`, but only NOTES.md warns of it, and only for JSON.
9. **Two copies of a trial can put one person in two groups.** One saved log was resumed twice, and s2 was assigned in each, with draws of 0.1 and 0.9. They went to a and to b, and both logs replay. Whichever is saved last wins, and nothing in it shows the other draw.
10. **A reopened group is easy to guess for a long time.** With three groups, c was closed for 100 subjects and then reopened with no new stage. It had odds of 80% for each of the next 50, and took 39 of them. Adding a group is refused for this very reason unless it begins a stage, but reopening one isn't.
11. **A withdrawal made by mistake can't be undone.** Correcting the subject leaves them withdrawn, and assigning them again is refused. So someone who is still in the study is missing from the tallies for good.
12. **A log inside a caller's own JSON is read less strictly.** Read by `json.decode` as a field of another record, a decision with a made-up `"chance":0.99` was accepted, and replayed. Only `AuditLog.from_json` is said to refuse unknown fields. Repeated fields were still refused.
