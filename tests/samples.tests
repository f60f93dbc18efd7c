// The designs, subjects and trials that the other tests start from, and the steps that they share.
import minimization {
  Amendment, AuditLog, Bias, Decision, Design, Draw, RunIn, Trait, Traits, Trial,
}

// A design whose only trait is the site. It suits tests that spell out scores and odds.
pub fn site_design(
  take groups: List<Text> = ["a", "b"],
  take sites: List<Text> = ["north", "south"],
  bias: Bias = 0.8,
) -> Design {
  Design { groups, traits: [Trait { name: "site", levels: sites }], bias }
}

// A design with three groups and two traits.
pub fn sample_design() -> Design {
  Design {
    groups: ["a", "b", "c"],
    traits: [
      Trait { name: "age", levels: ["young", "old"] },
      Trait { name: "site", levels: ["north", "south"] },
    ],
    bias: 0.8,
  }
}

// The sample design, with a change to all that an amendment can change.
pub fn revised_design() -> Design {
  Design {
    groups: ["a", "b", "c", "d"],
    traits: [
      Trait { name: "age", levels: ["young", "old"], weight: 2 },
      Trait { name: "site", levels: ["north", "south", "east"] },
    ],
    bias: 0.7,
    measure: :range,
  }
}

// A subject's traits. Leave out the age for a `site_design`.
pub fn person(age: Str? = none, site: Str = "north") -> Traits {
  var traits = Map<Text, Text>()
  if age is some(level) { traits["age"] = level }
  traits["site"] = site
  traits
}

pub fn trial_with(run_in: RunIn) -> Trial { Trial.new(Design { ..site_design(), run_in }) }

// Ann, who is old and from the north, is in group a.
pub fn trial_with_ann() -> Trial {
  var trial = Trial.new(sample_design())
  _ = trial.assign("ann", person("old", "north"), 0)
  trial
}

// Its log has every kind of entry but an amendment or a reinstatement. Bo is assigned in entry 1,
// and Cy in entry 5.
pub fn busy_trial() -> Trial {
  var trial = trial_with_ann()
  _ = trial.assign("bo", person("young", "north"), 0.25)
  trial.correct("ann", person("young", "north"))
  trial.close("c")
  trial.withdraw("bo")
  _ = trial.assign("cy", person("young", "south"), 0.123456789012345)
  trial.reopen("c")
  trial
}

// Assigns a newcomer to a trial that has a `site_design`, and describes the decision.
pub fn place(edit trial: Trial, id: Str, draw: Draw, site: Str = "north") -> Text {
  told(trial.assign(id, person(site: site), draw))
}

// A decision as one line, such as "scores 4 0, odds 20% 80%, to b". The scores and the odds are in
// the open groups' order.
pub fn told(decision: Decision) -> Text {
  scores = decision.odds.map(odds => "{odds.score}")
  chances = decision.odds.map(odds => "{(decision.chance_of(odds.group) * 100.0).to_fixed(0)}%")
  "scores {scores.join(" ")}, odds {chances.join(" ")}, to {decision.group}"
}

pub fn replay_json(saved: Str) -> Trial { Trial.replay(AuditLog.from_json(saved)) }

// The trial, as it resumes from its saved log.
pub fn save_and_replay(trial: Trial) -> Trial { replay_json(trial.log.to_json()) }

// The trial, as it resumes from a log that goes on to begin a stage. Earlier versions could log
// that even in the run-in.
pub fn with_logged_stage(trial: Trial) -> Trial {
  var log = copy trial.log
  log.entries.push(:amended(Amendment { design: trial.design, begins_stage: true }))
  Trial.replay(log)
}
