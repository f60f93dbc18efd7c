// A small trial for the other tests to start from.
import minimization {
  Amendment, AuditLog, Decision, Design, Draw, Entry, RunIn, Trait, Traits, Trial,
}

pub fn sample_design() -> Design {
  Design {
    groups: ["a", "b", "c"],
    traits: [
      Trait { name: "age", levels: ["young", "old"] },
      Trait { name: "site", levels: ["north", "south"] },
    ],
    bias: 0.8,
  }
}

pub fn person(age: Str, site: Str) -> Traits { Map.of_pairs([("age", age), ("site", site)]) }

// Ann, who is old and from the north, is in group a.
pub fn trial_with_ann() -> Trial {
  var trial = Trial.new(sample_design())
  _ = trial.assign("ann", person("old", "north"), 0)
  trial
}

// Its log has every kind of entry but an amendment or a reinstatement. Bo is assigned in entry 1,
// and Cy in entry 5.
pub fn busy_trial() -> Trial {
  var trial = trial_with_ann()
  _ = trial.assign("bo", person("young", "north"), 0.25)
  trial.correct("ann", person("young", "north"))
  trial.close("c")
  trial.withdraw("bo")
  _ = trial.assign("cy", person("young", "south"), 0.123456789012345)
  trial.reopen("c")
  trial
}

// It changes all that an amendment can.
pub fn revised_design() -> Design {
  Design {
    groups: ["a", "b", "c", "d"],
    traits: [
      Trait { name: "age", levels: ["young", "old"], weight: 2 },
      Trait { name: "site", levels: ["north", "south", "east"] },
    ],
    bias: 0.7,
    measure: :range,
  }
}

// The design that the owner's cases start from.
pub fn plain_design() -> Design {
  Design {
    groups: ["a", "b"],
    traits: [Trait { name: "site", levels: ["north", "south"] }],
    bias: 0.8,
  }
}

pub fn trial_with(run_in: RunIn) -> Trial { Trial.new(Design { ..plain_design(), run_in }) }

pub fn north() -> Traits { Map.of_pairs([("site", "north")]) }

pub fn place(edit trial: Trial, id: Str, draw: Draw) -> Text {
  told(trial.assign(id, north(), draw))
}

// The trial, as it resumes from a log with one more entry.
pub fn with_entry(trial: Trial, entry: Entry) -> Trial {
  Trial.replay(AuditLog { ..trial.log, entries: trial.log.entries + [entry] })
}

// Earlier versions could log this even in the run-in.
pub fn with_logged_stage(trial: Trial) -> Trial {
  with_entry(trial, :amended(Amendment { design: trial.design, begins_stage: true }))
}

// A decision in the words of the owner's cases.
pub fn told(decision: Decision) -> Text {
  scores = decision.odds.map(odds => "{odds.score}")
  chances = decision.odds.map(odds => "{(decision.chance_of(odds.group) * 100.0).to_fixed(0)}%")
  "scores {scores.join(" ")}, odds {chances.join(" ")}, to {decision.group}"
}
