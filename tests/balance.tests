// Runs whole trials with seeded draws, to see that the method does its job.
import minimization { Bias, Design, Draw, Measure, Trait, Trial, draw_count }
import random

const groups: List<Text> = ["a", "b"]
const trait_names: List<Text> = ["age", "site", "experience", "language"]
const levels: List<Text> = ["low", "middle", "high"]

// With 81 combinations of traits among 60 subjects, most combinations occur once at most.
fn simulated_trial(seed: Int, bias: Bias, measure: Measure) -> Trial {
  var rng = random.new(seed)
  var trial = Trial.new(Design {
    groups,
    traits: trait_names.map(name => Trait { name, levels }),
    bias,
    measure,
  })

  for number in 0..60 {
    traits = Map.of(trait_names, name => (name, levels[rng.below(levels.size)]))
    _ = trial.assign("{number}", traits, Draw.units(rng.below(draw_count)))
  }

  trial
}

// The differences between the two groups, added up over every level of every trait.
fn total_gap(trial: Trial) -> Int {
  trait_names.sum(name => levels.sum(level => {
    in_a = trial.tally("a", name, level) else panic("that's in the design")
    in_b = trial.tally("b", name, level) else panic("that's in the design")
    (in_a - in_b).abs()
  }))
}

test "it leaves less than half the imbalance that a fair coin does" {
  measure = each(Measure.all)
  var minimized = 0, fair = 0
  for seed in 0..30 {
    minimized += total_gap(simulated_trial(seed, 0.85, measure))
    fair += total_gap(simulated_trial(seed, 0.5, measure))
  }

  expect minimized * 2 < fair
}

test "the best group wins about as often as the bias says" {
  var contested = 0, won = 0
  for seed in 0..30 {
    for entry in simulated_trial(seed, 0.75, :variance).log.entries {
      :assigned(made) = entry else continue
      (a, b) = (made.odds[0], made.odds[1])
      if a.score == b.score { continue }
      contested += 1
      if (made.group == "a") == (a.score < b.score) { won += 1 }
    }
  }

  // Over this many decisions, the share has a standard deviation of about 0.011.
  expect contested > 1500
  expect (F64(won) / F64(contested) - 0.75).abs() < 0.035
}
