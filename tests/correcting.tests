import minimization { Correction, Subject }
import ./samples { person, trial_with_ann }

test "a correction moves the tallies, and leaves the assignment and its record alone" {
  var trial = trial_with_ann()
  trial.correct("ann", person("young", "north"))
  expect trial.group_of("ann") == "a"
  expect trial.tally("a", "age", "old") == 0 and trial.tally("a", "age", "young") == 1
  expect trial.tally("a", "site", "north") == 1
  expect trial.log.entries
    == trial_with_ann().log.entries
      + [:corrected(Correction { subject: "ann", traits: person("young", "north") })]
}

test "later decisions go by the corrected traits" {
  var trial = trial_with_ann()
  trial.correct("ann", person("young", "south"))
  expect trial.assign("bo", person("old", "north"), 0).odds.all(odds => odds.tickets == 1)
}

test "a correction needs a known subject and good traits" {
  var trial = trial_with_ann()
  expect trial.correct("bo", person("old", "north")) fails :unknown_subject("bo")
  expect trial.correct("ann", Map.of_pairs([("age", "young")])) fails :bad_traits(
    :missing_trait("site")
  )
  expect trial.log == trial_with_ann().log and trial.tally("a", "age", "old") == 1
}

test "a withdrawn subject leaves the tallies once, and can't enroll again" {
  var trial = trial_with_ann()
  trial.withdraw("ann")
  expect trial.withdraw("ann") fails :already_withdrawn("ann")
  expect trial.withdraw("bo") fails :unknown_subject("bo")
  expect trial.assign("ann", person("old", "north"), 0.9) fails :already_assigned("ann")
  expect trial.group_of("ann") == "a" and trial.tally("a", "age", "old") == 0
  expect trial.log.entries[1..] == [:withdrawn("ann")]
}

test "correcting a withdrawn subject doesn't bring them back" {
  var trial = trial_with_ann()
  trial.withdraw("ann")
  trial.correct("ann", person("young", "south"))
  expect trial.subjects()["ann"]
    == Subject { group: "a", traits: person("young", "south"), is_active: false }
  expect trial.tally("a", "age", "old") == 0 and trial.tally("a", "age", "young") == 0
}
