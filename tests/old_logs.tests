// Logs from earlier versions. A saved log is a record of what happened, so each of these has to
// replay in every later version. Don't rewrite their files.
import json
import minimization { Trial }
import ./samples {
  busy_trial, person, place, replay_json, revised_design, save_and_replay, site_design, trial_with,
  with_logged_stage,
}

// It has no amendment, run-in or reinstatement. Its scores and odds were worked out by hand.
const before_amendments: Str = embed "busy_trial.json"

test "a trial that's never amended writes its log as it did before there were amendments" {
  expect json.pretty(busy_trial().log.to_json()) == json.pretty(before_amendments)
}

test "a log from before there were amendments replays" {
  expect replay_json(before_amendments).subjects() == busy_trial().subjects()
}

test "a log from before there were amendments can be amended, and replays then too" {
  var trial = replay_json(before_amendments)
  trial.amend(revised_design(), begins_stage: true)
  _ = trial.assign("di", person("old", "east"), 0.9)

  replayed = save_and_replay(trial)
  expect replayed.log.entries[..7] == busy_trial().log.entries
  expect replayed.stage_of("cy") == 1 and replayed.stage_of("di") == 2
}

// The last version without run-ins wrote this.
const before_run_ins: Str = embed "no_run_in.json"

test "with no run-in, a trial decides and logs as it always has" {
  var trial = each(Trial.new(site_design()), trial_with(run_in: 0))
  expect place(edit trial, "s1", 0.1) == "scores 1 1, odds 50% 50%, to a"
  expect place(edit trial, "s2", 0.3) == "scores 4 0, odds 20% 80%, to b"
  expect trial.log.to_json() + "\n" == before_run_ins
  expect replay_json(before_run_ins).log == trial.log
}

// An earlier version wrote this, with slips that a new call is refused for. It begins a stage in a
// run-in of 20, and then assigns "s1 " to a and the empty id to b.
const with_slips: Str = embed "old_slips.json"

test "a log with slips replays, and is written back byte for byte" {
  expect replay_json(with_slips).log.to_json() + "\n" == with_slips
}

test "an old log's stage ended the run-in, so the coin balances and another stage can begin" {
  var trial = replay_json(with_slips)
  expect trial.is_balancing()
  expect place(edit trial, "s3", 0.3) == "scores 6 6 0, odds 10% 10% 80%, to c"
  trial.amend(trial.design, begins_stage: true)
  expect trial.stage() == 3
}

test "an old log's empty and padded ids are still refused for a newcomer" {
  var trial = replay_json(with_slips)
  expect trial.assign("s1 ", person(), 0.3) fails :padded_id("s1 ")
  expect trial.assign("", person(), 0.3) fails :empty_id
}

test "an old log's subjects can be read, corrected, withdrawn and reinstated, by their exact ids" {
  var trial = replay_json(with_slips)
  (id, group) = each(("s1 ", "a"), ("", "b"))
  expect trial.group_of(id) == group and trial.stage_of(id) == 2 and trial.group_of("s1") is none

  trial.correct(id, person(site: "south"))
  expect trial.tally(group, "site", "south") == 1
  trial.withdraw(id)
  expect trial.tally(group, "site", "south") == 0
  trial.reinstate(id)
  expect trial.tally(group, "site", "south") == 1

  expect save_and_replay(trial).subjects() == trial.subjects()
}

test "an old log's padded id is another person than the same id unpadded" {
  var trial = replay_json(with_slips)
  expect place(edit trial, "s1", 0.3) == "scores 6 6 0, odds 10% 10% 80%, to c"
}

test "an old log is excused only its own slips" {
  reordered = with_slips.replace(`["a","b","c"]`, `["b","a","c"]`)
  expect replay_json(reordered) fails :refused(0, :bad_amendment(:moved_group("a")))

  repeated = with_slips.replace(`"subject":""`, `"subject":"s1 "`)
  expect replay_json(repeated) fails :refused(2, :already_assigned("s1 "))
}

test "a logged stage ends the run-in, so its odds don't depend on how many came before" {
  var trial = trial_with(run_in: 3)
  for number in 0..each(0..5) { _ = trial.assign("earlier {number}", person(), 0.1) }
  trial = with_logged_stage(trial)
  expect trial.is_balancing()
  expect place(edit trial, "s1", 0.1) == "scores 1 1, odds 50% 50%, to a"
  expect place(edit trial, "s2", 0.3) == "scores 4 0, odds 20% 80%, to b"
}
