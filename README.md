# minimization
A Stet package that assigns the subjects of an experiment to groups. It uses a biased coin that favors whichever group best evens out many traits at once, and records the odds of every decision.

A small experiment can't balance every combination of age, location and experience, because most combinations occur only once. Minimization keeps a separate tally for each trait in each group, and balances those.

## Using it
Add this folder to your project with `stet add DIR lab/minimization`.

```stet
import lab/minimization { AuditLog, Design, Draw, Trait, Traits, Trial, draw_count }

fn main() {
  var trial = Trial.new(Design {
    groups: ["video", "tutor"],
    traits: [
      Trait { name: "age", levels: ["under 40", "40 or over"] },
      Trait { name: "location", levels: ["city", "country"], weight: 2 },
    ],
    bias: 0.8,  // The best group's chance.
  })

  for name in ["Ada", "Ben"] {
    traits: Traits = Map.of_pairs([("age", "under 40"), ("location", "city")])
    decision = trial.assign(name, traits, Draw.units(Random.below(draw_count)))
    Console.print("{name} is in {decision.group}, by a chance of {decision.chance_of(decision.group)}")
  }

  saved = trial.log.to_json()

  // Later, this checks every decision, and gives back a trial that can carry on.
  resumed = Trial.replay(AuditLog.from_json(saved))
  Console.print("{resumed.subjects().size} assignments check out")
}
```

demo/main.stet is a longer example, with a correction, a withdrawal and an audit. Build it with `stet build demo/main.stet -o tmp/demo`, and run `tmp/demo`.

| Call | What it does |
|-|-|
| `Trial.new(design)` | Starts a trial, with every group open. |
| `assign(id, traits, draw)` | Places a newcomer. It returns their `group`, and each open group's score and `odds`. |
| `correct(id, traits)` | Replaces a subject's traits. They stay in their group. |
| `withdraw(id)` | Takes a subject out of the tallies. Their assignment stays on record. |
| `reinstate(id)` | Undoes a withdrawal. |
| `close(group)`, `reopen(group)` | Stops or resumes placing newcomers in a group. |
| `amend(design, begins_stage)` | Puts a revised design in force for later calls. |
| `design`, `stage()`, `open_groups()`, `is_open(group)` | Read what's in force now. |
| `subjects()`, `group_of(id)`, `stage_of(id)` | Read the subjects. An unknown id gives none. |
| `tally(group, trait_name, level)` | Counts active subjects over the whole trial. It's none for a name that the design in force doesn't have. |
| `stage_tally(stage, group, trait_name, level)` | Counts one stage's. It's also none for a stage that the trial hasn't had. |
| `is_balancing()` | Whether any run-in is over, two or more groups are open, and the bias is above an even share among them. |
| `log` | The original design and every change so far. It has `to_json()`, and `AuditLog.from_json` reads that. |
| `Trial.replay(log)` | Rebuilds a trial, or fails at the first entry that no version of this package would have written. |

An id can't be empty or *padded*, which means that it begins or ends with white space as Unicode defines it, such as a tab, a line feed or a no-break space. `assign` refuses those with `empty_id` or `padded_id`, and never trims or changes an id. Otherwise ids are compared exactly, so **other look-alikes count as different people,** and each gets a draw. That includes a different case, another way of writing an accent, and a character that can't be seen but isn't white space, such as a zero-width space. Use ids that a program issues, or put them in one form before you pass them in.

A draw is an exact decimal, at least 0 and below 1, with 15 places. Write `Draw.units(Random.below(draw_count))` for a fresh one, `draw_from_text(text)` for one from a prepared list, or `draw_from_float(number)` for another generator's. The last two return none if the number is out of range, and so does text that needs more than 15 places. A list with only two places gives chances in whole percents, so a group with a smaller one may never be drawn.

The package has no randomness or storage of its own, so three things are up to you:
- **Use draws that nobody can predict,** or whoever enrolls subjects can choose their groups.
- **Save the log before you tell anyone their group,** and assign from only one copy of the trial.
- **Keep the log where it can't be rewritten.** A replay shows that a log is consistent. It can't notice missing entries at the end, or an edit that leaves every decision valid, such as a new draw with the group to match, or two subjects' ids swapped.

## Undoing a withdrawal
`trial.reinstate(id)` makes a withdrawn subject active again, in their own group and stage and with their latest traits, even if that group is closed. It takes no draw, and doesn't count toward the run-in. It's refused for an unknown id or an active subject, and the subject can be withdrawn again.

It adds an entry to the log, where the withdrawal stays, and so do the odds of any decisions made in between. Earlier versions of this package can't read a log that has a reinstatement. With none, the log is just as it was.

## Amending a running trial
Give `amend` the whole revised design, and say whether it begins a new stage. To go on with the trial above:

```stet
// A site joins. The balance so far is kept.
var revised = copy trial.design
revised.traits[1].levels.push("suburb")
trial.amend(revised, begins_stage: false)

// A treatment is added. All three groups start level, in stage 2.
revised.groups.push("book")
trial.amend(revised, begins_stage: true)
```

**An amendment is a whole design, and whatever it leaves out takes its default,** not its current value. If you write the design out again without its weights or its measure, the trial goes to weights of 1 and `:variance`, with no warning. To avoid that, start from `copy trial.design`, as above, and change only what you mean to. Don't start from `trial.log.design`, which is the original, and would undo earlier changes to the bias, the weights or the measure. If they've been reset, amend the trial again to put them back. Decisions made in between stand.

An amendment may add groups, add levels to a trait, and change the bias, the weights and the measure. It has to be a design that a new trial would accept, and to keep every group, trait and level in its order, with new ones after the old. It can't add a trait or change the run-in. Anything else is refused with `bad_amendment`, which says what's at fault. New groups start open, and closed ones stay closed.

A trial starts in stage 1, and a subject belongs for good to the stage in which they were assigned. Scores count only the current stage's active subjects. Earlier ones can still be corrected, to any level now in force, withdrawn or reinstated. That changes their own stage's tallies and the whole trial's, but no newcomer's odds.

**When to begin a stage**
- **When you add a group, you have to.** Otherwise it would take most arrivals until it caught up, so it would be easy to guess and have few controls from its own time.
- **When you reopen a group that has fallen far behind,** for the same reason. Closing and reopening begin no stage, so call `trial.amend(trial.design, begins_stage: true)`.
- **Not just to add a level, or to change the bias, the weights or the measure.** A new stage never makes up for the imbalance that earlier ones left, so many short stages balance the whole trial less well.
- **Never during a run-in.** It's refused until the run-in is over.

To drop a group, close it, and then check `is_balancing()`. The bias is never scaled, so 0.5 favors the best of four groups but is a fair coin between two. Amend the bias if that happens.

Each amendment is an entry in the log, and a replay checks every entry against the design and the stage of its time. Logs from before there were amendments still replay, and can then be amended. Earlier versions of this package can't read a log that has an amendment.

## Starting with a run-in
While a trial is small, someone who tracks its assignments can often guess the next one. To place the first subjects by a fair coin, give the design a `run_in`, which is 0 if it's left out:

```stet
var trial = Trial.new(Design {
  groups: ["video", "tutor", "book"],
  traits: [Trait { name: "age", levels: ["under 40", "40 or over"] }],
  bias: 0.8,
  run_in: 20,  // The bias applies from the 21st subject on.
})
```

In the run-in, each open group has one ticket, so the odds are exactly even, and `is_balancing()` is false. Scores are recorded as usual, and the subjects count in the tallies, so the coin works against their imbalance afterward.

- **Every assignment counts,** even if only one group was open or the subject later withdraws. A refused call doesn't.
- **It happens once, and can't be amended.** A revised design has to give the same `run_in`, even after it's over.
- **No call can cut it short.** While the next newcomer falls in it, an amendment that begins a stage is refused with `run_in_not_over`, unless it has another fault to report. So a group can only be added afterward. Other amendments leave it running.

The log has the run-in in its design, and a replay checks each decision against it. Earlier versions of this package can't read such a log. With no run-in, the log is just as it was.

## Logs from earlier versions
A saved log is a record of what happened, so every log that replayed before still does. Earlier versions accepted a new stage during the run-in, and an empty or padded id. Those are refused in new calls only, and a replay doesn't refuse them in any log.

- A logged stage that began during a run-in still ends it.
- A subject who's logged with an empty or padded id can still be read, corrected, withdrawn and reinstated, under that exact id. If that's `"s1 "`, then `"s1"` is somebody else.

## How a newcomer is placed
This is Pocock and Simon's method, for groups of equal size.

1. **Scores.** Suppose that the newcomer joins some open group. For each trait, count the current stage's active subjects at the newcomer's level in every open group, and measure how uneven those counts are. That group's score is the sum over the traits, each times its `weight`. The design's `measure` is `:variance`, the default, which is their variance times the square of the number of open groups, or `:range`, which is the largest count minus the smallest.
2. **Odds.** The lowest score gets the `bias`, and the other groups split the rest evenly. Groups that tie for lowest pool their shares, and split them evenly. With three groups and a bias of 0.8, that's 80%, 10% and 10%, or 45%, 45% and 10% if two tie. Odds are recorded exactly, as whole numbers of `tickets`. In the run-in, each open group gets one ticket instead.
3. **The draw.** The open groups divide the line from 0 to 1 by their odds, in the design's order. The newcomer joins the one that the draw lands on. With a uniform draw, each chance matches the recorded odds to within 10⁻¹⁵.

The bias has up to six places. It's below 1, and at least 1 divided by the number of groups. A design has from 2 to 30,000 groups, since with many more, the odds would be finer than a draw.

## What's proved
An *even share* is 1 divided by the number of groups: all of them for a design, and the open ones for a decision. A *best* group is one with the lowest score.

**Designs**
- `Trial.new` accepts a design exactly when it has from 2 to 30,000 groups, a bias of at least an even share, and at least one trait, each with at least one level, and it lists no group, trait or level of a trait twice.
- `amend` accepts a design exactly when `Trial.new` would, it keeps every group, trait and level in its place, it adds no trait, it keeps the run-in, it begins a stage if it adds a group, and it begins none during the run-in.
- When either refuses, its error names a fault that's really there. `run_in_not_over` is only given for an amendment that has no other fault.

**Decisions**
- The recorded scores and odds are exactly those of steps 1 and 2 above, for the design in force and a recount of the current stage's active subjects. But if so many groups are closed that the bias is below an even share, the odds are even.
- Groups with equal scores get equal odds, and a worse score never gets better odds.
- `is_balancing` is true exactly when the next newcomer isn't in the run-in, two or more groups are open, and the bias is above an even share. Then a best group is likelier than a worse one, and the best groups together have at least the bias. Otherwise the odds are even.
- No call ends the run-in before `run_in` subjects have been assigned. It ends then, or at a stage that a replayed log begins sooner, and never comes back. In it, each open group has one ticket, and a draw gives the same group whatever the newcomer's traits.
- If in the current stage one open group has no more active subjects than another at each of the newcomer's levels, its odds are at least as good.
- Earlier stages never affect a newcomer's odds. If two trials have the same design, open groups, stage number and subjects in that stage, and both accept a newcomer, then the same draw gives the same decision. Correcting, withdrawing or reinstating someone from an earlier stage doesn't change the next decision.
- A newcomer who arrives straight after a stage begins has even odds.
- The group is the one that the draw lands on. If all 10¹⁵ draws are equally likely, each group's real chance is within 10⁻¹⁵ of its recorded odds. `Draw.units` turns the numbers from 0 to `draw_count - 1` into just those draws.
- `draw_from_text` gives a draw exactly when Stet's decimal reader takes the text as a number that's at least 0 and below 1. The draw is that number.
- For every open group there's a draw that places the newcomer there. Nobody is placed in a closed group.
- For a decision that `assign` made, `chance_of` is a group's tickets divided by all the tickets, as a float. That's above 0 for a group that was open, and 0 for any other name.

**Changes**
- Tallies always equal a recount of the active subjects. So do each stage's, and those add up to the whole trial's.
- An amendment puts its design in force, moves to the next stage just if it's asked to, and leaves every subject alone. New groups are open, and the others stay as they were. No other call changes the design or the stage.
- Nobody's group or stage ever changes, and no id is assigned twice. `group_of` and `stage_of` are none for anyone who hasn't been assigned. A correction changes only that subject's traits.
- No call assigns anyone under an id that's empty, or that Stet's `unicode.trim` would change. Any other id is recorded exactly as it's given.
- `reinstate` accepts exactly the withdrawn subjects. It makes that subject active, and changes nothing else about them or anyone else. A withdrawal can always be undone straight away, and a newcomer who's accepted next then gets the same decision as if it had never happened, even in the run-in.
- Each change adds its entry to the log, and leaves the original design and the earlier entries alone, with their recorded odds.
- A valid call is never refused. One that's refused changes nothing, and gives a true reason.

**Audits**
- A log replays exactly when `Trial.new` accepts its design, and a trial could have written each entry after the ones before it, if it allowed an empty or padded id, and a stage during the run-in. So each decision has the right scores, the very tickets that `assign` would have dealt, and the group that its draw lands on. Each reinstatement is of a withdrawn subject, and each amendment is one that `amend` accepts, or refuses only with `run_in_not_over`. core/history.stet has the rule.
- When a replay fails at an entry, that's the first wrong one. The error is either `refused`, with a true reason, or `wrong_decision`, with the right decision for the recorded subject, traits and draw.
- No log can make `Trial.replay` panic, except while it works out scores or adds up tickets. This doesn't cover reading the log with `from_json`.
- Every log that a trial wrote replays, amended or not, and in its run-in or not. The rebuilt trial has the same subjects in the same order, with the same groups, stages, traits and withdrawals, and the same design, stage, open groups and tallies. It places the next newcomer just as the original would.
- A log reads back from its JSON unchanged, and rebuilds the same trial then too.

**Where the proofs stop**
- Apart from the one on a replay's panics, they say what happens if a call doesn't panic, and none is about memory or time. An index or a sum that isn't proved safe is checked at run time, and panics if it's out of range. A score couldn't overflow until subjects times traits came to about a trillion.
- They don't show that your draws are fair. With draws of only a few places, the real chances can differ from the recorded odds, and an open group may have none.
- They don't show that a log is authentic. Even its bias or its run-in can be changed unnoticed, if no decision so far would differ. A replay can't tell which version wrote a log, so it also passes a new one that's been edited to have a padded id, or a stage that ends the run-in. See the three things that are up to you, above.
- `AuditLog.from_json` doesn't check a log's decisions, so replay a log before you rely on its odds or on `chance_of`.
- They assume that Stet's standard library does what it claims, and that two Maps with the same entries in the same order behave alike.

## What's only tested
- The wording of every error, and that it's one line that's safe to print, whatever names a log holds.
- Making a draw from a float.
- That the white space which makes an id padded is just what Unicode lists, and that an empty or padded id is reported before a newcomer's other faults.
- That a log from before there were amendments or run-ins still replays, and that a trial that has neither still writes it, byte for byte.
- That a log which an earlier version wrote, with a stage in its run-in and with empty and padded ids, still replays and is written back byte for byte.
- The layout of the JSON, that a log still replays after another program has respelled its decimals or reordered its traits, and that `from_json` refuses an unknown or repeated field, or a number out of range, without a panic.
- That scoring a made-up log doesn't panic, and that a replay's memory is in proportion to its log.
- That whole trials come out better balanced than by a fair coin.

The tests also compare random histories with a slow, plain version of the method. test/large.stet assigns 50,000 subjects with five traits, and then saves and replays their log, in under a second when optimized, and in about a second with 10,000 stages. `tally` adds up the stages' tallies, so its time grows with their number. An entry's time grows faster than the design's size, so one newcomer takes seconds with 30,000 groups and thousands of traits, or with 60,000 traits. Give `Trial.replay` a time limit if strangers can send it logs.
