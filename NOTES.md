# Notes

## Open questions about the spec
None.

## Rules that must always hold
1. Groups with equal scores get equal odds, and a worse score never gets better odds.
2. Every open group keeps some chance, and nobody is placed in a closed one.
3. Outside the run-in, the group that best evens out the traits is favored with the probability that I chose. The recorded odds are always the ones that the draw really had.
4. Tallies always equal a recount of the active subjects. So do each stage's, and those add up to the whole trial's.
5. Nobody's group, stage or recorded odds ever change, whatever is corrected, reinstated or amended later, and nobody is assigned twice.
6. The log only grows. Replaying it gives the same trial, amended or not, and in its run-in or not, which places the next newcomer alike. A decision that the method wouldn't have made is caught, and so is an amendment or a reinstatement that would have been refused, except as rule 13 allows.
7. A call that's refused changes nothing.
8. A newcomer's odds never depend on anyone assigned in an earlier stage, whatever is corrected, withdrawn or reinstated later.
9. Logs that were saved before there were amendments still replay, and a trial that's never amended writes just such a log, unless it has a run-in or reinstates someone.
10. A newcomer in the run-in is as likely to join one open group as another, whatever their traits.
11. A trial with no run-in and no reinstatement decides and logs each call that it accepts exactly as it did before there were run-ins, and its saved logs still replay.
12. No call can cut the run-in short, or assign anyone under an empty or padded id.
13. Every log that an earlier version replayed still replays, to a trial that places the next newcomer alike. So rule 12 governs new calls only, and a replay doesn't apply it.
14. A trial that reinstates nobody writes its log just as it did before there were reinstatements.

## Other rules
- A group is open until the caller closes it, and the package has no capacities of its own. A subject is active from being assigned or reinstated until being withdrawn.
- Ids and the names of groups, traits and levels are compared exactly, so "Ann" and "ann" are two subjects.
- An empty or padded id is reported before anything else that's wrong with a newcomer, even if an older log has already assigned it.
- A newcomer or a correction has to give a listed level for every trait, and no other trait. To allow for a missing answer, list a level such as "unknown".
- A design needs at least one trait. A trait with a single level balances the groups' sizes.
- A run-in is a whole number of subjects, and is 0 if it's left out. It lasts until the trial has assigned that many, and never comes back. A stage can't begin during it, but one that a log has there ends it. Every assignment counts, even if only one group was open or the subject is later withdrawn.
- A decision in the run-in records the usual scores, with one ticket for each open group. Its subject counts in the tallies like any other.
- An amendment is a whole design that a new trial would accept. It keeps every group, trait and level in its place, adds no trait, and keeps the run-in, even once that's over. It may add groups and levels after the old ones, and change the bias, the weights and the measure. If it adds a group, it has to begin a stage.
- An amendment governs later calls only. New groups start open, and closed ones stay closed. Its bias is checked against all of the groups, closed ones too.
- An amendment with several faults is refused for one of them. Something that it drops or moves, or a trait that it adds, comes first, then a changed run-in, then an unsound design, then a missing new stage, and a stage during the run-in comes last.
- Stages count from 1, and only an amendment begins one, even if the last had no subjects. Scores count only the current stage's active subjects.
- A correction may use any level now in force, and changes the tallies of the subject's own stage. So does a withdrawal or a reinstatement.
- Tallies go by the names now in force, so a group or a level that was added later counts 0 in an earlier stage. A stage that the trial hasn't had has no tally.
- A withdrawn subject's id can't be assigned again. Their traits can still be corrected, which leaves them withdrawn.
- Withdrawing twice, closing a closed group and reopening an open one are refused. A correction or an amendment that changes nothing is accepted, and logged.
- A closed group keeps its members and its tallies, but is left out of the scores. Once reopened, it's scored by its tallies in the current stage, so it's favored while it's behind there.
- If only one group is open, it's certain. If none is, newcomers are refused.
- The bias is never scaled when groups close. The coin is balancing exactly when the next newcomer isn't in the run-in, two or more groups are open, and the bias is above an even share among them. Otherwise the open groups get even odds.
- An error's message is one line that's safe to print. A name in it is quoted and escaped unless it's a plain word, and is cut at 1,000 bytes. The error itself holds the exact name.
- In JSON a score is a whole number in quotes, since it may not fit in 64 bits.
- In JSON, tickets, weights and the run-in have to be plain whole numbers, so 400000.0 and 4e+05 are refused. A weight, a measure or a run-in that's left out takes its default, in an amendment too. A run-in of 0 can be read, but is never written. An amendment has to say whether it begins a stage.
- A replay compares tickets exactly, so a log that has the right odds in other numbers, such as 4 and 1 for 800,000 and 200,000, doesn't replay.
