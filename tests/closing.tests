import minimization { Bias, Design, Trial }
import ./samples { person, sample_design, trial_with_ann }

test "a closed group gets no odds, and isn't compared with the others" {
  var trial = trial_with_ann()
  trial.close("c")
  decision = trial.assign("bo", person("old", "north"), 0.999999999999999)
  expect decision.odds.map(odds => (odds.group, odds.score)) == [("a", 8), ("b", 0)]
  expect decision.group == "b" and decision.chance_of("b") == 0.8
}

test "a closed group keeps its members, who can still be corrected" {
  var trial = trial_with_ann()
  trial.close("a")
  trial.correct("ann", person("young", "north"))
  expect trial.group_of("ann") == "a" and trial.tally("a", "age", "young") == 1
}

test "the last open group is certain, and with none, nobody is placed" {
  var trial = trial_with_ann()
  trial.close("b")
  trial.close("c")
  expect trial.assign("bo", person("old", "north"), 0.9).chance_of("a") == 1.0
  trial.close("a")
  expect trial.assign("cy", person("old", "north"), 0.9) fails :no_open_group
  expect trial.group_of("cy") is none
}

test "a reopened group takes its old place in the order" {
  var trial = trial_with_ann()
  trial.close("a")
  expect trial.open_groups() == ["b", "c"] and not trial.is_open("a")
  trial.reopen("a")
  expect trial.open_groups() == ["a", "b", "c"] and trial.is_open("a")
  expect trial.log.entries[1..] == [:closed("a"), :reopened("a")]
}

test "closing groups can't turn a weak bias against the best group" {
  var trial = Trial.new(Design { ..sample_design(), bias: 0.4 })
  _ = trial.assign("ann", person("old", "north"), 0)
  trial.close("c")
  decision = trial.assign("bo", person("old", "north"), 0)
  expect decision.chance_of("a") == 0.5 and decision.chance_of("b") == 0.5
}

fn is_balancing_of_three(bias: Bias, closed: Size) -> Bool {
  var trial = Trial.new(Design { ..sample_design(), bias })
  for group in sample_design().groups[..closed] { trial.close(group) }
  trial.is_balancing()
}

test is_balancing_of_three {
  0.333334, 0 => true
  0.499999, 1 => false
  0.5, 1      => false
  0.500001, 1 => true
  0.999999, 2 => false
  0.999999, 3 => false
}

test "a group has to exist, and to be in the other state" {
  var trial = trial_with_ann()
  expect trial.close("d") fails :unknown_group("d")
  expect trial.reopen("d") fails :unknown_group("d")
  expect trial.reopen("a") fails :already_open("a")
  trial.close("a")
  expect trial.close("a") fails :already_closed("a")
  expect not trial.is_open("d")
}
