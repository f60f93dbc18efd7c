// Runs trials that are far larger than a real one, through assigning, saving and replaying.
import minimization { AuditLog, Design, Draw, RunIn, Trait, Trial, draw_count }
import random

fn names(prefix: Str, count: Size) -> List<Text> { List.filled_by(count, at => "{prefix} {at}") }

fn run_trial(
  groups: Size,
  traits: Size,
  levels: Size,
  subjects: Size,
  stages: Size = 1,
  run_in: RunIn = 0,
  reinstates: Bool = false,
) {
  design = Design {
    groups: names("group", groups),
    traits: names("trait", traits)
      .map(name => Trait { name, levels: names("level", levels), weight: 0xffff_ffff }),
    bias: 0.999999,
    run_in,
  }

  started = Clock.monotonic()
  var trial = Trial.new(design), rng = random.new(1)
  for at, id in names("subject", subjects) {
    if at * stages >= trial.stage() * subjects { trial.amend(design, begins_stage: true) }
    drawn = Map.of(design.traits, each => (each.name, each.levels[rng.below(levels)]))
    _ = trial.assign(id, drawn, Draw.units(rng.below(draw_count)))
    if reinstates {
      mistaken = "subject {rng.below(at + 1)}"
      trial.withdraw(mistaken)
      trial.reinstate(mistaken)
    }
  }

  assigned = Clock.monotonic()
  replayed = Trial.replay(AuditLog.from_json(trial.log.to_json()))
  if replayed.subjects() != trial.subjects() { panic("the replay has different subjects") }
  if replayed.stage() != stages { panic("the replay is in another stage") }
  if replayed.is_balancing() != (run_in <= subjects) { panic("the replay has another run-in") }
  Console.print(
    "{groups} groups, {traits} traits of {levels} levels, {subjects} subjects, {stages.with_noun("stage", "stages")}, a run-in of {run_in}:"
  )
  if reinstates {
    Console.print("  with a withdrawal and a reinstatement after each arrival,")
  }

  Console.print(
    "  assigned in {assigned - started}, saved and replayed in {Clock.monotonic() - assigned}"
  )
}

fn main() {
  run_trial(groups: 3, traits: 5, levels: 4, subjects: 50_000)
  run_trial(groups: 30_000, traits: 2, levels: 2, subjects: 10)
  run_trial(groups: 2, traits: 200, levels: 200, subjects: 500)
  run_trial(groups: 3, traits: 5, levels: 4, subjects: 50_000, stages: 10_000)
  run_trial(groups: 30_000, traits: 2, levels: 2, subjects: 10, stages: 10)
  run_trial(groups: 2, traits: 200, levels: 200, subjects: 500, stages: 10)
  run_trial(groups: 3, traits: 5, levels: 4, subjects: 50_000, run_in: 25_000)
  run_trial(groups: 30_000, traits: 2, levels: 2, subjects: 10, run_in: Int.max_value())
  run_trial(groups: 3, traits: 5, levels: 4, subjects: 50_000, stages: 10_000, reinstates: true)
}
