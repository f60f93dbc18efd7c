# minimization
This Stet package assigns the subjects of an experiment to groups, and keeps the groups alike in traits such as age and location.

A small experiment can't balance every combination of traits, because most combinations occur only once. So the package keeps a separate tally for each trait in each group, a method called minimization. It places each newcomer with a biased coin that favors the group that best evens out those tallies. Every decision goes in a log with its odds, so that anyone can check it later.

## Running a trial
This program starts a trial, assigns two people, saves the log, and resumes from it to assign a third.

```stet
import io
import lab/minimization { AuditLog, Design, Draw, Trait, Traits, Trial, draw_count }

fn enroll(edit trial: Trial, id: Str, age: Str, location: Str) {
  traits: Traits = Map.of_pairs([("age", age), ("location", location)])
  decision = trial.assign(id, traits, Draw.units(Random.below(draw_count)))
  io.save("trial.json", trial.log.to_json())  // Save before anyone learns their group.
  Console.print("{id} is in {decision.group}, by a chance of {decision.chance_of(decision.group)}")
}

fn main() {
  var trial = Trial.new(Design {
    groups: ["video", "tutor"],
    traits: [
      Trait { name: "age", levels: ["under 40", "40 or over"] },
      Trait { name: "location", levels: ["city", "country"], weight: 2 },
    ],
    bias: 0.8,  // The best group's chance.
  })

  enroll(edit trial, "Ada", "under 40", "city")
  enroll(edit trial, "Ben", "under 40", "city")

  // On another day, this checks every saved decision, and gives back a trial that can carry on.
  var resumed = Trial.replay(AuditLog.from_json(io.read("trial.json")))
  Console.print("Resumed with {resumed.subjects().size} subjects")
  enroll(edit resumed, "Cleo", "40 or over", "country")
}
```

To run it, make a project as below, where DIR is this package's folder, and put the program in its src/main.stet.

```sh
stet new study tool empty
cd study
stet add DIR lab/minimization
# Write src/main.stet now. The next line allows it to write trial.json.
stet needs src/main.stet --fix
stet run
```

Each run starts a new trial, and replaces trial.json. The draws are random, so the groups vary. One run printed this:

```text
Ada is in video, by a chance of 0.5
Ben is in tutor, by a chance of 0.8
Resumed with 2 subjects
Cleo is in video, by a chance of 0.5
```

Ada and Cleo are unlike anyone before them, so their odds are always even. Ben is just like Ada, so he joins the other group by a chance of 0.8, or hers by a chance of 0.2. demo/main.stet is a longer example, with a correction, a withdrawal and an audit, which you can run here with `stet run demo/main.stet`.

### What's up to you
The package has no randomness or storage of its own, and can't tell who a subject really is.

- **Use draws that nobody can predict,** or whoever enrolls subjects can choose their groups. A draw is an exact decimal with 15 places, at least 0 and below 1. The example makes fresh ones. `draw_from_text` reads one from a prepared list, and `draw_from_float` takes another generator's. A list with only two places gives chances in whole percents, so a group with a smaller chance may never be drawn.
- **Save the log before you tell anyone their group,** and assign from only one copy of the trial.
- **Keep the log where it can't be rewritten.** A replay shows that a log is consistent. It can't notice missing entries at the end, or an edit that leaves every decision valid, such as a new draw with the group to match, or two subjects' ids swapped.
- **Give each person one id, spelled one way.** An id is refused if it's empty or *padded*, which means that it begins or ends with white space as Unicode defines it. Otherwise ids are compared exactly, so look-alikes count as different people, and each gets a draw. They may differ in case, in how an accent is written, or by a zero-width space. Use ids that a program issues, or put them in one form first.

## How a newcomer is placed
This is Pocock and Simon's method, for groups of equal size. It compares the groups that are open, and counts the subjects who are *active*, or not withdrawn, in the current *stage*. A trial has just one stage unless you begin another.

1. **Each group gets a score.** Suppose that the newcomer joins it. For each trait, count the subjects at the newcomer's level in every group, and measure how uneven those counts are. The score is the sum over the traits, each times its `weight`. The default `measure` is `:variance`, which is the counts' variance times the square of the number of groups. `:range` is the largest count minus the smallest.
2. **The scores set the odds.** The best group, which has the lowest score, gets the `bias`, and the others split the rest evenly. Groups that tie for best pool their shares. With three groups and a bias of 0.8, that's 80%, 10% and 10%, or 45%, 45% and 10% if two tie. The log records the odds exactly, as whole numbers of `tickets`.
3. **The draw picks the group.** The groups divide the line from 0 to 1 by their odds, in the design's order, and the newcomer joins the one that the draw lands on.

A design needs from 2 to 30,000 groups and at least one trait, each with at least one level, and can't repeat a group, a trait, or a level within a trait. Its bias has up to six places. It's below 1, and at least an *even share*, which is 1 divided by the number of groups.

While a trial is small, someone who tracks it can often guess the next group. So you can give the design a *run-in*, such as `run_in: 20`. The first 20 subjects then get even odds, and the coin works against their imbalance afterward. A run-in happens once, and can't be amended or cut short.

## Changing and reading a trial
| Call | What it does |
|-|-|
| `correct(id, traits)` | Replaces a subject's traits. They stay in their group. |
| `withdraw(id)`, `reinstate(id)` | Takes a subject out of the tallies, or puts them back. Their assignment stays on record. |
| `close(group)`, `reopen(group)` | Stops or resumes placing newcomers in a group. |
| `amend(design, begins_stage)` | Puts a revised design in force for later calls. |
| `design`, `stage()`, `open_groups()`, `is_open(group)` | Tell you what's in force now. |
| `subjects()`, `group_of(id)`, `stage_of(id)` | Tell you about the subjects. |
| `tally(group, trait_name, level)` | Counts active subjects over the whole trial. `stage_tally` takes a stage first, and counts just that one's. |
| `is_balancing()` | Tells you whether the coin favors the best group. It does if any run-in is over, two or more groups are open, and the bias is above an even share among them. Otherwise the odds are even. |

After you close a group, check `is_balancing()`. The bias is never scaled, so 0.5 favors the best of four groups but is a fair coin between two. Amend the bias if that happens.

### Amending the design
An amendment may add groups and levels after the old ones, and change the bias, the weights and the measure. It can't add a trait, drop or move anything, or change the run-in.

```stet
// A new location is allowed. The balance so far is kept.
var revised = copy resumed.design
revised.traits[1].levels.push("suburb")
resumed.amend(revised, begins_stage: false)

// A treatment is added. All three groups start level, in stage 2.
revised.groups.push("book")
resumed.amend(revised, begins_stage: true)
```

**An amendment is a whole design, and whatever it leaves out takes its default,** not its current value. If you write the design out again without its weights or its measure, they become 1 and `:variance`, with no warning. So start from a copy of the trial's `design`, as above. Don't start from `log.design`, which is the original. If they've been reset, amend the trial again. Decisions made in between stand.

A new stage starts the balancing afresh, since scores count only its own subjects.

- **You have to begin a stage when you add a group.** Otherwise the group would take most arrivals until it caught up, so it would be easy to guess and have few controls from its own time.
- **Begin one when you reopen a group that has fallen far behind,** for the same reason. Call `trial.amend(trial.design, begins_stage: true)`.
- **Don't begin one for any other amendment.** A new stage never makes up for the imbalance that earlier ones left, so many short stages balance the whole trial less well.
- **You can't begin one during a run-in,** so a group can only be added afterward.

### Logs from earlier versions
Every log that an earlier version replayed still replays. Some of those have an empty or padded id, or a stage that ended the run-in early, so a replay allows both in any log. A log that has an amendment, a run-in or a reinstatement can't be read by a version from before that feature.

## What's proved
Stet's prover checks these for every design and every sequence of calls.

- **Newcomers are placed as described above.** The recorded scores and odds are those of the method, and the group is the one that the draw lands on. If every draw is equally likely, each group's real chance is within 10⁻¹⁵ of its recorded odds. `chance_of` and `is_balancing` tell the truth about those odds, and `draw_from_text` keeps the number that Stet reads.
- **The odds follow the scores.** Equal scores get equal odds, and a worse score never gets better odds. A group that has no more of the stage's active subjects than another at each of the newcomer's levels never has worse odds. Every open group can be drawn, and a closed one can't.
- **The run-in is left to chance.** Its odds are even, whatever the newcomer's traits. No call ends it early or brings it back.
- **A stage starts with even odds,** and nobody from an earlier stage affects its odds, even if they're corrected, withdrawn or reinstated.
- **Tallies always equal a recount** of the active subjects. So do each stage's, and those add up to the whole trial's.
- **An assignment is for good.** Nobody's group, stage or recorded odds ever change. No id is assigned twice, and no call assigns an empty or padded one.
- **A call changes only what it says,** and adds one entry to the log. If a withdrawal is undone straight away, the next newcomer is placed as if it had never happened.
- **Valid designs and calls are accepted, and the rest are refused.** A refusal changes nothing, and names a fault that's really there.
- **You can always resume.** Every log that a trial wrote reads back from its JSON and replays. That rebuilds the same trial, which places the next newcomer just as the original would.
- **A replay catches the first entry that breaks the method,** and gives a true reason or the right decision. It excuses only what earlier versions allowed, as above.

### Where the proofs stop
- They don't show that your draws are fair. With draws of only a few places, the real chances can differ from the recorded odds, and an open group may have none.
- They don't show that a log is authentic. Even its bias or its run-in can be changed unnoticed, if no decision so far would differ. A new log that's edited to have a padded id, or a stage in its run-in, can replay too.
- `AuditLog.from_json` doesn't check a log's decisions, so replay a log before you rely on its odds or on `chance_of`.
- They say what happens if a call doesn't panic. An index or a sum that isn't proved safe is checked at run time, and panics if it's out of range. `Trial.replay` is proved not to panic on any log, except while it works out scores or adds up tickets. A score couldn't overflow until subjects times traits came to about a trillion.
- They say nothing about time or memory. One newcomer takes seconds with 30,000 groups and thousands of traits, or with 60,000 traits, so give `Trial.replay` a time limit if strangers can send it logs.
- They assume that Stet's standard library does what it claims, and that two Maps with the same entries in the same order behave alike.

## What's only tested
- Whole trials come out better balanced than they would by a fair coin.
- Each error has the right wording, and is one line that's safe to print. A call with several faults is refused for the one that NOTES.md gives.
- `draw_from_float` cuts a float to 15 places.
- The white space that makes an id padded is just what Unicode lists.
- Logs from earlier versions replay, and are written back unchanged.
- The JSON keeps its layout, and still replays after another program has respelled its decimals or reordered its traits. `from_json` refuses an unknown or repeated field, or a number out of range, without a panic.
- Scoring a made-up log doesn't panic, and a replay's memory is in proportion to its log.

The tests also compare random histories with a slow, plain version of the method. test/large.stet assigns 50,000 subjects with five traits, and saves and replays their log, in under a second when optimized.

To check all of this, run `stet prove` and `stet test --scripts`. NOTES.md has the finer rules.
