// A saved log is a record of what happened, so it stays usable even if it has slips in it.
import ./samples { person, place, replay_json, save_and_replay }

// An earlier version wrote this. It begins a stage in a run-in of 20, and then assigns "s1 " to a
// and the empty id to b.
const saved: Str = embed "old_slips.json"

test "the log replays, and is written back byte for byte" {
  expect replay_json(saved).log.to_json() + "\n" == saved
}

test "its stage ended the run-in, so the coin balances and another stage can begin" {
  var trial = replay_json(saved)
  expect trial.is_balancing()
  expect place(edit trial, "s3", 0.3) == "scores 6 6 0, odds 10% 10% 80%, to c"
  trial.amend(trial.design, begins_stage: true)
  expect trial.stage() == 3
}

test "its ids are still refused for a newcomer" {
  var trial = replay_json(saved)
  expect trial.assign("s1 ", person(), 0.3) fails :padded_id("s1 ")
  expect trial.assign("", person(), 0.3) fails :empty_id
}

test "its subjects can be read, corrected, withdrawn and reinstated, under their exact ids" {
  var trial = replay_json(saved)
  (id, group) = each(("s1 ", "a"), ("", "b"))
  expect trial.group_of(id) == group and trial.stage_of(id) == 2 and trial.group_of("s1") is none

  trial.correct(id, person(site: "south"))
  expect trial.tally(group, "site", "south") == 1
  trial.withdraw(id)
  expect trial.tally(group, "site", "south") == 0
  trial.reinstate(id)
  expect trial.tally(group, "site", "south") == 1

  expect save_and_replay(trial).subjects() == trial.subjects()
}

test "its padded id is another person than the same id unpadded" {
  var trial = replay_json(saved)
  expect place(edit trial, "s1", 0.3) == "scores 6 6 0, odds 10% 10% 80%, to c"
}

test "it's excused only its own slips" {
  reordered = saved.replace(`["a","b","c"]`, `["b","a","c"]`)
  expect replay_json(reordered) fails :refused(0, :bad_amendment(:moved_group("a")))

  repeated = saved.replace(`"subject":""`, `"subject":"s1 "`)
  expect replay_json(repeated) fails :refused(2, :already_assigned("s1 "))
}
