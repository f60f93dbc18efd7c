import minimization { AuditLog, Decision, Draw, Entry, Odds, Trial }
import ./samples { busy_trial, person }

test "a replayed trial carries on just as the original does" {
  var original = busy_trial()
  var replayed = Trial.replay(original.log)
  expect replayed.log == original.log and replayed.subjects() == original.subjects()
  expect replayed.assign("di", person("young", "north"), 0.5)
    == original.assign("di", person("young", "north"), 0.5)
}

fn with_cy_changed(change: fn(edit Decision)) -> AuditLog {
  var log = copy busy_trial().log
  if edit log.entries[5] is :assigned(made) { change(edit made) }
  log
}

test "a changed group is caught, and the error has the true decision" {
  :assigned(real) = busy_trial().log.entries[5] else panic("entry 5 assigns Cy")
  expect real.group == "a"
  expect Trial.replay(with_cy_changed((edit made) => made.group = "b")) fails :wrong_decision(
    5,
    real,
  )
}

test "changed odds, or inputs that don't lead to them, are caught" {
  log = each(
    with_cy_changed((edit made) => made.odds[0].tickets += 1),
    with_cy_changed((edit made) => made.odds[1].score += 1),
    with_cy_changed((edit made) => made.odds.reverse()),
    with_cy_changed((edit made) => made.odds.clear()),
    with_cy_changed((edit made) => made.draw = 0.9),
    with_cy_changed((edit made) => made.traits = person("old", "south")),
  )

  expect Trial.replay(log) fails :wrong_decision(5, _)
}

test "made-up scores are caught, even with the odds and the group that they'd give" {
  shifted = with_cy_changed((edit made) => {
    for edit odds in made.odds { odds.score += 1 }
  })

  swapped = with_cy_changed((edit made) => {
    made.odds.reverse()
    made.odds[0].group = "a"
    made.odds[1].group = "b"
  })

  expect Trial.replay(each(shifted, swapped)) fails :wrong_decision(5, _)
}

test "dropping a correction, a closing or a withdrawal shows in the next decision" {
  var log = copy busy_trial().log
  _ = log.entries.remove(each(2, 3, 4))
  expect Trial.replay(log) fails :wrong_decision(4, _)
}

test "an entry that a trial would refuse is caught" {
  expect Trial.replay(with_cy_changed((edit made) => made.subject = "bo")) fails :refused(
    5,
    :already_assigned("bo"),
  )
}

test "of two wrong entries, the first is reported" {
  var log = with_cy_changed((edit made) => made.group = "b")
  log.entries.push(:withdrawn("nobody"))
  expect Trial.replay(log) fails :wrong_decision(5, _)
  log.entries[3] = :reopened("c")
  expect Trial.replay(log) fails :refused(3, :already_open("c"))
}

test "a changed design is caught" {
  var log = copy busy_trial().log
  log.design.bias = 0.7
  expect Trial.replay(log) fails :wrong_decision(1, _)
  log.design.groups = []
  expect Trial.replay(log) fails :bad_design(:too_few_groups)
}

test "a log that's cut short is an earlier state of the trial" {
  var log = copy busy_trial().log
  log.entries.truncate(each(0..7))
  expect Trial.replay(log).log == log
}

// The proof that a replay never panics leaves out its scoring, and an auditor can be handed
// anything.
test "any entries at all after a real log are refused or replayed, with no panic" (
  more: List<Entry>,
) {
  real = busy_trial().log
  log = AuditLog { ..real, entries: real.entries + more }
  replayed = Trial.replay(log) catch error {
    expect (error is :refused(at, _) | :wrong_decision(at, _)) and at >= real.entries.size
    return
  }

  expect replayed.log == log
}

test "a valid arrival with made-up odds is caught, with no panic" (odds: List<Odds>, draw: Draw) {
  var trial = busy_trial(), log = copy busy_trial().log
  real = trial.assign("di", person("old", "north"), draw)
  if odds == real.odds { return }
  log.entries.push(:assigned(Decision { ..real, odds }))
  expect Trial.replay(log) fails :wrong_decision(7, real)
}
