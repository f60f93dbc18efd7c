// A run-in, and how it meets amendments and stages.
import json
import minimization { AuditLog, Design, Draw, RunIn, Trial }
import ./samples { person, place, save_and_replay, site_design, told, trial_with }

// Checks that the newcomer is in the run-in, where each open group has just one ticket.
fn place_evenly(edit trial: Trial, id: Str, draw: Draw) -> Text {
  expect not trial.is_balancing()
  decision = trial.assign(id, person(), draw)
  expect decision.odds.all(odds => odds.tickets == 1)
  told(decision)
}

fn trial_after_s2() -> Trial {
  var trial = trial_with(run_in: 3)
  expect place_evenly(edit trial, "s1", 0.1) == "scores 1 1, odds 50% 50%, to a"
  expect place_evenly(edit trial, "s2", 0.3) == "scores 4 0, odds 50% 50%, to a"
  trial
}

fn finish_run_in(edit trial: Trial) {
  expect place_evenly(edit trial, "s3", 0.4) == "scores 9 1, odds 50% 50%, to a"
  expect trial.is_balancing()
  expect place(edit trial, "s4", 0.3) == "scores 16 4, odds 20% 80%, to b"
}

fn trial_after_s4() -> Trial {
  var trial = trial_after_s2()
  finish_run_in(edit trial)
  trial
}

test "the run-in ends, and its subjects count in the tallies" {
  trial = trial_after_s4()
  expect trial.tally("a", "site", "north") == 3 and trial.tally("b", "site", "north") == 1
}

test "three groups have exactly even odds" {
  var trial = Trial.new(Design { ..site_design(["a", "b", "c"]), run_in: 2 })
  expect place_evenly(edit trial, "s1", 0.1) == "scores 2 2 2, odds 33% 33% 33%, to a"
  expect place_evenly(edit trial, "s2", 0.3) == "scores 8 2 2, odds 33% 33% 33%, to a"
  expect place(edit trial, "s3", 0.3) == "scores 18 6 6, odds 10% 45% 45%, to b"
}

test "a withdrawn subject counts toward the run-in, and a refused call doesn't" {
  var trial = trial_after_s2()
  trial.withdraw("s2")
  expect trial.assign("s1", person(), 0.3) fails :already_assigned("s1")
  expect place_evenly(edit trial, "s3", 0.3) == "scores 4 0, odds 50% 50%, to a"
  expect place(edit trial, "s4", 0.3) == "scores 9 1, odds 20% 80%, to b"
}

test "an assignment counts even if only one group was open" {
  var trial = trial_with(run_in: 3)
  trial.close("b")
  expect place_evenly(edit trial, "s1", 0.9) == "scores 0, odds 100%, to a"
  trial.reopen("b")
  expect place_evenly(edit trial, "s2", 0.3) == "scores 4 0, odds 50% 50%, to a"
  expect place_evenly(edit trial, "s3", 0.7) == "scores 9 1, odds 50% 50%, to b"
  expect place(edit trial, "s4", 0.3) == "scores 4 0, odds 20% 80%, to b"
}

test "an amendment can't change the run-in, and its new bias waits for the end of it" {
  var trial = trial_with(run_in: 2)
  expect trial.assign("s1", person(), 0.1).group == "a"

  before = copy trial.log
  run_in: RunIn = each(3, 1, 0)
  revised = Design { ..trial.design, run_in }
  expect trial.amend(revised, each(false, true)) fails :bad_amendment(:changed_run_in(2, run_in))
  expect trial.log == before

  trial.amend(Design { ..trial.design, bias: 0.9 }, begins_stage: false)
  expect place_evenly(edit trial, "s2", 0.3) == "scores 4 0, odds 50% 50%, to a"
  expect place(edit trial, "s3", 0.15) == "scores 9 1, odds 10% 90%, to b"

  var log = copy save_and_replay(trial).log
  expect log == trial.log
  if edit log.entries[1] is :amended(amendment) { amendment.design.run_in = run_in }
  expect Trial.replay(log) fails :refused(1, :bad_amendment(:changed_run_in(2, run_in)))
}

fn begin_stage(edit trial: Trial, take groups: List<Text>) {
  trial.amend(Design { ..trial.design, groups }, begins_stage: true)
}

test "a new stage has no run-in of its own" {
  var trial = trial_after_s4()
  begin_stage(edit trial, ["a", "b", "c"])
  expect place(edit trial, "s5", 0.1) == "scores 2 2 2, odds 33% 33% 33%, to a"
  expect place(edit trial, "s6", 0.3) == "scores 8 2 2, odds 10% 45% 45%, to b"
}

test "a stage has to wait for the end of the run-in" {
  var trial = trial_with(run_in: 3)
  expect begin_stage(edit trial, ["a", "b", "c"]) fails :run_in_not_over
  expect place_evenly(edit trial, "s1", 0.1) == "scores 1 1, odds 50% 50%, to a"
  expect place_evenly(edit trial, "s2", 0.3) == "scores 4 0, odds 50% 50%, to a"
  expect begin_stage(edit trial, ["a", "b"]) fails :run_in_not_over
  expect trial.log.entries.size == 2
  expect place_evenly(edit trial, "s3", 0.4) == "scores 9 1, odds 50% 50%, to a"

  begin_stage(edit trial, ["a", "b", "c"])
  expect place(edit trial, "s4", 0.1) == "scores 2 2 2, odds 33% 33% 33%, to a"
  expect place(edit trial, "s5", 0.3) == "scores 8 2 2, odds 10% 45% 45%, to b"
}

test "a run-in ends even if everyone in it leaves" {
  var trial = trial_with(run_in: 2)
  expect trial.assign("s1", person(), 0.1).group == "a"
  trial.withdraw("s1")

  var revised = copy trial.design
  revised.traits[0].levels.push("east")
  trial.amend(revised, begins_stage: false)
  expect trial.amend(revised, begins_stage: true) fails :run_in_not_over

  expect place(edit trial, "s2", 0.6, "east") == "scores 1 1, odds 50% 50%, to b"
  trial.withdraw("s2")
  trial.amend(revised, begins_stage: true)
  expect trial.stage() == 2
}

test "any other fault in an amendment is told before the run-in" {
  var trial = trial_after_s2()
  expect begin_stage(edit trial, ["a"]) fails :bad_amendment(:dropped_group("b"))
  expect begin_stage(edit trial, ["a", "b", "b"]) fails :bad_amendment(
    :bad_design(:repeated_group("b"))
  )
  expect trial.amend(
    Design { ..trial.design, groups: ["a", "b", "c"] },
    false,
  ) fails :bad_amendment(:needs_new_stage("c"))
}

test "a trial that's resumed in its run-in still makes a stage wait" {
  var resumed = save_and_replay(trial_after_s2())
  expect begin_stage(edit resumed, ["a", "b"]) fails :run_in_not_over
}

test "a trial that's saved in its run-in goes on as the original would" {
  var resumed = save_and_replay(trial_after_s2())
  finish_run_in(edit resumed)
  expect resumed.log == trial_after_s4().log
}

test "a log whose run-in is altered fails at the first decision that it changes" {
  saved = trial_after_s4().log.to_json()
  (altered, at) = each((`,"run_in":2`, 2), (`,"run_in":4`, 3), ("", 1))
  log = AuditLog.from_json(saved.replace(`,"run_in":3`, altered))
  expect Trial.replay(log) fails :wrong_decision(at, _)
  expect AuditLog.from_json(saved.replace(`"run_in":3`, `"run_in":-1`)) fails json.Error { .. }
}
