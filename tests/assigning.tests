import minimization { Design, Trial }
import ./samples { person, sample_design, trial_with_ann }

test "a trial needs a sound design" {
  expect Trial.new(Design { ..sample_design(), groups: ["a"] }) fails :too_few_groups
}

test "the first arrival has even odds, and is tallied and logged" {
  var trial = Trial.new(sample_design())
  decision = trial.assign("ann", person("old", "north"), 0.5)
  expect decision.odds.map(odds => odds.tickets) == [1, 1, 1]
  expect decision.group == "b" and trial.group_of("ann") == "b" and trial.group_of("bo") is none
  expect trial.tally("b", "age", "old") == 1 and trial.tally("a", "age", "old") == 0
  expect trial.log.entries == [:assigned(decision)]
}

test "sharing one trait is enough to steer a newcomer away from a group" {
  var trial = trial_with_ann()
  decision = trial.assign("bo", person("young", "north"), 0.5)
  expect ["a", "b", "c"].map(group => decision.chance_of(group)) == [0.1, 0.45, 0.45]
}

test "the worst group can still be drawn" {
  var trial = trial_with_ann()
  expect trial.assign("bo", person("old", "north"), 0.099).group == "a"
}

test "nobody gets a second draw, and bad traits change nothing" {
  var trial = trial_with_ann()
  expect trial.assign("ann", person("old", "north"), 0.9) fails :already_assigned("ann")
  expect trial.assign("bo", person("old", "east"), 0.9) fails :bad_traits(
    :unknown_level("site", "east")
  )
  expect trial.log == trial_with_ann().log and trial.subjects() == trial_with_ann().subjects()
}

test "a misspelled name has no tally" {
  trial = trial_with_ann()
  expect trial.tally("A", "age", "old") is none
  expect trial.tally("a", "Age", "old") is none
  expect trial.tally("a", "age", "north") is none
}

test "a trial starts in stage 1, and has no tally for any other" {
  trial = trial_with_ann()
  expect trial.stage() == 1 and trial.stage_of("ann") == 1 and trial.stage_of("bo") is none
  expect trial.stage_tally(1, "a", "age", "old") == 1
  expect trial.stage_tally(1, "a", "age", "north") is none
  expect trial.stage_tally(1, "A", "age", "old") is none
  expect trial.stage_tally(each(Int.min_value(), -1, 0, 2), "a", "age", "old") is none
}
