import minimization { Design, Draw, Trial }
import ./samples { person, place, sample_design, site_design, trial_with_ann }

test "a trial needs a sound design" {
  expect Trial.new(Design { ..sample_design(), groups: ["a"] }) fails :too_few_groups
}

test "the first arrival has even odds, and is tallied and logged" {
  var trial = Trial.new(sample_design())
  decision = trial.assign("ann", person("old", "north"), 0.5)
  expect decision.odds.map(odds => odds.tickets) == [1, 1, 1]
  expect decision.group == "b" and trial.group_of("ann") == "b" and trial.group_of("bo") is none
  expect trial.tally("b", "age", "old") == 1 and trial.tally("a", "age", "old") == 0
  expect trial.log.entries == [:assigned(decision)]
}

test "sharing one trait is enough to steer a newcomer away from a group" {
  var trial = trial_with_ann()
  decision = trial.assign("bo", person("young", "north"), 0.5)
  expect ["a", "b", "c"].map(group => decision.chance_of(group)) == [0.1, 0.45, 0.45]
}

test "the worst group can still be drawn" {
  var trial = trial_with_ann()
  expect trial.assign("bo", person("old", "north"), 0.099).group == "a"
}

test "nobody gets a second draw, and bad traits change nothing" {
  var trial = trial_with_ann()
  expect trial.assign("ann", person("old", "north"), 0.9) fails :already_assigned("ann")
  expect trial.assign("bo", person("old", "east"), 0.9) fails :bad_traits(
    :unknown_level("site", "east")
  )
  expect trial.log == trial_with_ann().log and trial.subjects() == trial_with_ann().subjects()
}

test "a newcomer's id is checked before their traits, and those before the open groups" {
  var trial = Trial.new(site_design())
  expect trial.assign("s1", person(), 0.1).group == "a"
  for group in ["a", "b"] { trial.close(group) }

  east = person(site: "east")
  expect trial.assign("s1", east, 0.1) fails :already_assigned("s1")
  expect trial.assign("s2", east, 0.1) fails :bad_traits(:unknown_level("site", "east"))
  expect trial.assign("s2", person(), 0.1) fails :no_open_group
}

test "a draw on the edge between two groups goes to the later one, in a tie by range" {
  var design = Design { ..site_design(["a", "b", "c"]), measure: :range }
  design.traits[0].weight = 2
  var trial = Trial.new(design)
  expect trial.assign("s1", person(), 0.1).group == "a"
  expect place(edit trial, "s2", 0.05) == "scores 4 2 2, odds 10% 45% 45%, to a"

  (draw, group): (Draw, Str) =
    each((0.099999999999999, "a"), (0.1, "b"), (0.549999999999999, "b"), (0.55, "c"))
  expect place(edit trial, "s3", draw) == "scores 6 4 4, odds 10% 45% 45%, to {group}"
}

test "a misspelled name has no tally" {
  trial = trial_with_ann()
  expect trial.tally("A", "age", "old") is none
  expect trial.tally("a", "Age", "old") is none
  expect trial.tally("a", "age", "north") is none
}

test "a trial starts in stage 1, and has no tally for any other" {
  trial = trial_with_ann()
  expect trial.stage() == 1 and trial.stage_of("ann") == 1 and trial.stage_of("bo") is none
  expect trial.stage_tally(1, "a", "age", "old") == 1
  expect trial.stage_tally(1, "a", "age", "north") is none
  expect trial.stage_tally(1, "A", "age", "old") is none
  expect trial.stage_tally(each(Int.min_value(), -1, 0, 2), "a", "age", "old") is none
}
