# minimization
A Stet package that assigns the subjects of an experiment to groups. It uses a biased coin that favors whichever group best evens out many traits at once, and records the odds of every decision.

A small experiment can't balance every combination of age, location and experience, because most combinations occur only once. Minimization keeps a separate tally for each trait in each group, and balances those.

## Using it
Add this folder to your project with `stet add DIR lab/minimization`.

```stet
import lab/minimization { AuditLog, Design, Draw, Trait, Traits, Trial, draw_count }

fn main() {
  var trial = Trial.new(Design {
    groups: ["video", "tutor"],
    traits: [
      Trait { name: "age", levels: ["under 40", "40 or over"] },
      Trait { name: "location", levels: ["city", "country"], weight: 2 },
    ],
    bias: 0.8,  // The best group's chance.
  })

  for name in ["Ada", "Ben"] {
    traits: Traits = Map.of_pairs([("age", "under 40"), ("location", "city")])
    decision = trial.assign(name, traits, Draw.units(Random.below(draw_count)))
    Console.print("{name} is in {decision.group}, by a chance of {decision.chance_of(decision.group)}")
  }

  saved = trial.log.to_json()

  // Later, this checks every decision, and gives back a trial that can carry on.
  resumed = Trial.replay(AuditLog.from_json(saved))
  Console.print("{resumed.subjects().size} assignments check out")
}
```

demo/main.stet is a longer example, with a correction, a withdrawal and an audit. Build it with `stet build demo/main.stet -o tmp/demo`, and run `tmp/demo`.

| Call | What it does |
|-|-|
| `Trial.new(design)` | Starts a trial, with every group open. |
| `assign(id, traits, draw)` | Places a newcomer. It returns their `group`, and each open group's score and `odds`. |
| `correct(id, traits)` | Replaces a subject's traits. They stay in their group. |
| `withdraw(id)` | Takes a subject out of the tallies. Their assignment stays on record. |
| `close(group)`, `reopen(group)` | Stops or resumes placing newcomers in a group. |
| `group_of(id)`, `subjects()`, `tally(group, trait_name, level)`, `open_groups()`, `is_open(group)` | Read the trial. |
| `log` | The design and every change so far. It has `to_json()`, and `AuditLog.from_json` reads that. |
| `Trial.replay(log)` | Rebuilds a trial, or fails at the first entry that it wouldn't have written. |

A draw is an exact decimal, at least 0 and below 1, with 15 places. Write `Draw.units(Random.below(draw_count))` for a fresh one, `draw_from_text(text)` for one from a prepared list, or `draw_from_float(number)` for another generator's. The last two return none if the number is out of range.

The package has no randomness or storage of its own, so three things are up to you:
- **Use draws that nobody can predict,** or whoever enrolls subjects can choose their groups.
- **Save the log before you tell anyone their group,** and assign from only one copy of the trial.
- **Keep the log where it can't be rewritten.** A replay shows that a log is consistent. It can't notice missing entries at the end, or an edit that leaves every decision valid, such as a new draw with the group to match.

## How a newcomer is placed
This is Pocock and Simon's method, for groups of equal size.

1. **Scores.** Suppose that the newcomer joins some open group. For each trait, count the active subjects at the newcomer's level in every open group, and measure how uneven those counts are. That group's score is the sum over the traits, each times its `weight`. The design's `measure` is `:variance`, the default, which is their variance times the square of the number of open groups, or `:range`, which is the largest count minus the smallest.
2. **Odds.** The lowest score gets the `bias`, and the other groups split the rest evenly. Groups that tie for lowest pool their shares, and split them evenly. With three groups and a bias of 0.8, that's 80%, 10% and 10%, or 45%, 45% and 10% if two tie. Odds are recorded exactly, as whole numbers of `tickets`.
3. **The draw.** The open groups divide the line from 0 to 1 by their odds, in the design's order. The newcomer joins the one that the draw lands on. With a uniform draw, each chance matches the recorded odds to within 10⁻¹⁵.

The bias has up to six places. It's below 1, and at least 1 divided by the number of groups. A design has from 2 to 30,000 groups, since with many more, the odds would be finer than a draw.

## What's proved
- Groups with equal scores get equal odds, and a worse score never gets better odds. A group that's best by itself gets exactly the bias, if that's at least an even share among the open groups.
- The recorded scores are those of step 1, for a recount of the active subjects. The group is the one that the draw lands on at the recorded odds.
- If one group has no more subjects than another at each of the newcomer's levels, its odds are at least as good.
- For every open group there's a draw that places the newcomer there. Nobody is placed in a closed group.
- Tallies always equal a recount of the active subjects.
- Nobody's group ever changes, and no id is assigned twice. A correction changes only that subject's traits.
- Each change adds its entry to the log, and leaves the earlier ones alone. A call that's refused changes nothing, and a valid call on a trial is never refused.
- A log that replays has fair odds for its recorded scores, and the groups that its draws land on. A log reads back from its JSON unchanged.

## What's only tested
- The exact odds when groups tie for best, or when the bias is below an even share, and `chance_of`.
- That a replay accepts every real log, rebuilds the same trial, and catches changed scores or odds.
- Which designs are refused, which reason a refusal gives, and making a draw from text or a float.
- That whole trials come out better balanced than by a fair coin.

The tests compare random histories with a slow, plain version of the method. Indexes and sums that the compiler hasn't proved safe are checked at run time. test/large.stet assigns 50,000 subjects with five traits, and then saves and replays their log, in under a second when optimized.
