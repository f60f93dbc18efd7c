// Undoing a withdrawal.
import minimization { RunIn, Subject, Trial }
import ./samples { person, place, replay_json, told, trial_with }

fn with_s1_withdrawn(run_in: RunIn = 0) -> Trial {
  var trial = trial_with(run_in)
  expect trial.assign("s1", person(), 0.1).group == "a"
  trial.withdraw("s1")
  trial
}

fn withdrawn_twice() -> Trial {
  var trial = with_s1_withdrawn()
  expect trial.tally("a", "site", "north") == 0
  trial.reinstate("s1")
  expect trial.tally("a", "site", "north") == 1
  expect place(edit trial, "s2", 0.3) == "scores 4 0, odds 20% 80%, to b"

  expect trial.reinstate("s1") fails :already_active("s1")
  expect trial.reinstate("s9") fails :unknown_subject("s9")
  trial.withdraw("s1")
  trial
}

test "a withdrawal is undone by a new entry, and the subject can be withdrawn again" {
  trial = withdrawn_twice()
  expect trial.tally("a", "site", "north") == 0
  expect trial.log.entries.size == 5
  expect trial.log.entries[..3] == with_s1_withdrawn().log.entries + [:reinstated("s1")]
}

test "a subject comes back with their latest traits, even to a closed group" {
  var trial = with_s1_withdrawn()
  south = person(site: "south")
  trial.correct("s1", south)
  trial.close("a")
  trial.reinstate("s1")
  expect trial.subjects()["s1"] == Subject { group: "a", traits: south } and not trial.is_open("a")
  expect trial.tally("a", "site", "south") == 1 and trial.tally("a", "site", "north") == 0
}

test "a subject comes back to their own stage" {
  var trial = with_s1_withdrawn()
  trial.amend(trial.design, begins_stage: true)
  trial.reinstate("s1")
  expect trial.stage_tally(1, "a", "site", "north") == 1
  expect trial.stage_tally(2, "a", "site", "north") == 0
  expect place(edit trial, "s2", 0.3) == "scores 1 1, odds 50% 50%, to a"
}

test "a reinstatement doesn't count toward the run-in" {
  var trial = with_s1_withdrawn(run_in: 2)
  trial.reinstate("s1")
  expect place(edit trial, "s2", 0.3) == "scores 4 0, odds 50% 50%, to a"
  expect place(edit trial, "s3", 0.3) == "scores 9 1, odds 20% 80%, to b"
}

test "a reinstatement is saved like a withdrawal, and replays" {
  saved = withdrawn_twice().log.to_json()
  expect saved.contains(`{"withdrawn":"s1"},{"reinstated":"s1"},`)
  replayed = replay_json(saved)
  expect not replayed.subjects()["s1"].is_active and replayed.subjects()["s2"].is_active
}

test "a replay fails at a reinstatement that would have been refused" {
  var log = copy withdrawn_twice().log
  _ = log.entries.remove(1)
  expect Trial.replay(log) fails :refused(1, :already_active("s1"))
  log.entries[1] = :reinstated("s2")
  expect Trial.replay(log) fails :refused(1, :unknown_subject("s2"))
}

test "a decision between a withdrawal and its undoing stands" {
  var trial = with_s1_withdrawn()
  expect place(edit trial, "s2", 0.3) == "scores 1 1, odds 50% 50%, to a"
  trial.reinstate("s1")
  expect place(edit trial, "s3", 0.3) == "scores 9 1, odds 20% 80%, to b"

  var log = copy trial.log
  expect log.entries[2] is :assigned(made) and told(made) == "scores 1 1, odds 50% 50%, to a"
  expect Trial.replay(log).log == log
  log.entries.swap(2, 3)
  expect Trial.replay(log) fails :wrong_decision(3, _)
}
