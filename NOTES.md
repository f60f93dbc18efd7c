# Notes

## Open questions about the spec
None.

## Rules that must always hold
1. Groups with equal scores get equal odds, and a worse score never gets better odds.
2. Every open group keeps some chance, and nobody is placed in a closed one.
3. In the run-in, a newcomer is as likely to join one open group as another, whatever their traits. After it, the group that best evens out the traits is favored with the probability that the experimenter chose. The recorded odds are always the ones that the draw really had.
4. Tallies always equal a recount of the active subjects. So do each stage's, and those add up to the whole trial's.
5. Nobody's group, stage or recorded odds ever change, whatever is corrected, reinstated or amended later, and nobody is assigned twice.
6. A newcomer's odds never depend on anyone assigned in an earlier stage, whatever is corrected, withdrawn or reinstated later.
7. A call that's refused changes nothing.
8. No call can cut the run-in short, or assign anyone under an empty or padded id.
9. The log only grows. Replaying it gives the same trial, which places the next newcomer alike. A replay catches a decision that the method wouldn't have made, and any entry that would have been refused, except under rule 8, which earlier versions didn't have.
10. Every log that an earlier version replayed still replays, to a trial that places the next newcomer alike. A trial that uses only what an earlier version had (amendments, run-ins and reinstatements each came later) decides each call that it accepts as that version did, and writes the same log, byte for byte.

## Other rules
- A group is open until the caller closes it, and the package has no capacities of its own. An amendment's new groups start open, and closed ones stay closed.
- A closed group keeps its members and its tallies. Once reopened, it's scored by its tallies in the current stage.
- If only one group is open, it's certain. If none is, newcomers are refused.
- The names of groups, traits and levels are compared exactly, as ids are.
- No call trims an id. A subject who's logged with an empty or padded one can be read, corrected, withdrawn and reinstated under that exact id.
- `draw_from_text` and `draw_from_float` give none for a number that's out of range, and so does text that needs more than 15 places.
- A newcomer or a correction has to give a listed level for every trait, and no other trait. To allow for a missing answer, list a level such as "unknown".
- A trait with a single level balances the groups' sizes.
- A run-in is a whole number of subjects, and is 0 if it's left out. Every assignment counts toward it, even if only one group was open or the subject is later withdrawn. A refused call or a reinstatement doesn't.
- A decision in the run-in records the usual scores, with one ticket for each open group.
- A newcomer with several faults is refused for the first of these: an empty or padded id (even if an older log has assigned it), an id that's already assigned, bad traits, and no open group.
- An amendment with several faults is refused for the first of these: something that it drops or moves or a trait that it adds, a changed run-in, an unsound design, a missing new stage, and a stage during the run-in.
- An amendment has to be a design that a new trial would accept, so its bias is checked against all of the groups, closed ones too. It has to give the same run-in even once that's over.
- Stages count from 1, and only an amendment begins one, even if the last had no subjects.
- A correction may use any level now in force. It changes the tallies of the subject's own stage, and so does a withdrawal or a reinstatement.
- A reinstated subject comes back with their latest traits, even to a closed group, and can be withdrawn again. The withdrawal stays in the log.
- A group or a level that was added later has a tally of 0 in an earlier stage. A tally is none for a name that the design in force doesn't have, or a stage that the trial hasn't had. `tally` adds up the stages' tallies, so its time grows with their number.
- `group_of` and `stage_of` are none for an unknown id, and `chance_of` is 0 for a group that wasn't open.
- A withdrawn subject's id can't be assigned again. Their traits can still be corrected, which leaves them withdrawn.
- Withdrawing twice, reinstating an active subject, closing a closed group and reopening an open one are refused. A correction or an amendment that changes nothing is accepted, and logged.
- In an error's message, a name is quoted and escaped unless it's a plain word, and is cut at 1,000 bytes. The error itself holds the exact name.
- In JSON a score is a whole number in quotes, since it may not fit in 64 bits.
- In JSON, tickets, weights and the run-in have to be plain whole numbers, so 400000.0 and 4e+05 are refused. A weight, a measure or a run-in that's left out takes its default, in an amendment too. A run-in of 0 can be read, but is never written. An amendment has to say whether it begins a stage.
- Only `AuditLog.from_json` refuses unknown fields. A log that's read by `json.decode`, as part of a caller's own record, can have them.
- A replay compares tickets exactly, so a log that has the right odds in other numbers, such as 4 and 1 for 800,000 and 200,000, doesn't replay.
