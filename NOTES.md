# Notes

## Open questions about the spec
- **What if several groups tie for best?** It's as if one of them were picked at random to be the favorite, as in Pocock and Simon's method. Having the tied groups split the chosen probability instead would break a rule: at 0.6, two best groups would get 0.3 each and a worse one 0.4.
- **What makes a group open?** Every group starts open, and the caller closes and reopens it. The package has no capacities of its own.
- **What makes a subject active?** Being assigned and not withdrawn.
- **Should groups be able to differ in size, as in 2:1?** They can't. The spec gives equal scores equal odds, and that only suits groups that are meant to be the same size.
- **Should the bias rise when groups close?** It doesn't, so closing groups can turn the balancing off, with no warning. A bias of 0.5 favors the best of four groups, but is a fair coin between two. It could be scaled to the open groups instead, but then it wouldn't be the probability that was chosen, and saved logs with a closing wouldn't replay.
- **Should checking a log show that nobody rewrote it?** It only shows that the log is consistent. One that's cut short, or has a subject renamed throughout, still replays. Catching that would take a signature, or a digest that's kept somewhere else.

## Rules that must always hold
1. Groups with equal scores get equal odds, and a worse score never gets better odds.
2. Every open group keeps some chance, and nobody is placed in a closed one.
3. The group that best evens out the traits is favored with the probability that I chose, and the recorded odds are the ones that the draw really had.
4. Tallies always equal a recount of the active subjects.
5. Nobody's assignment ever changes, whatever is corrected later, and nobody is assigned twice.
6. The log only grows. Replaying it gives the same trial, and a decision that the method wouldn't have made is caught.
7. A call that's refused changes nothing.

## Other rules
- Ids and the names of groups, traits and levels are compared exactly, so "Ann" and "ann" are two subjects.
- A newcomer or a correction has to give a listed level for every trait, and no other trait. To allow for a missing answer, list a level such as "unknown".
- A design needs at least one trait, and can't change once the trial has started. A trait with a single level balances the groups' sizes.
- A withdrawal is final, and the id can't be assigned again. A withdrawn subject's traits can still be corrected.
- Withdrawing twice, closing a closed group and reopening an open one are refused. A correction that changes nothing is accepted, and logged.
- A closed group keeps its members and its tallies, but is left out of the scores. Once reopened, it's scored by those tallies, so it's favored while it's behind.
- If only one group is open, it's certain. If none is, newcomers are refused.
- If so many groups are closed that the bias is below an even share, the open groups get even odds.
- An error's message is one line that's safe to print. A name in it is quoted and escaped unless it's a plain word, and is cut at 1,000 bytes. The error itself holds the exact name.
- In JSON a score is a whole number in quotes, since it may not fit in 64 bits.
- In JSON, tickets and weights have to be plain whole numbers, so 400000.0 and 4e+05 are refused. A weight or a measure that's left out takes its default.
- A replay compares tickets exactly, so a log that has the right odds in other numbers, such as 4 and 1 for 800,000 and 200,000, doesn't replay.
