// An auditor can be handed any log, so a replay's memory has to stay in proportion to its size.
import minimization { AuditLog, Decision, Design, ReplayError, Trait, Trial }
import tasks
import ./samples { person, sample_design }

fn names(count: Size) -> List<Text> { List.filled_by(count, at => "{at}") }

// The log's one arrival is valid but has no odds, so a replay places them before it finds the
// fault.
fn forged_log(design: Design) -> AuditLog {
  traits = Map.of(design.traits, each => (each.name, each.levels[0]))
  made = Decision { subject: "ann", traits, odds: [], draw: 0, group: "" }
  AuditLog { design, entries: [:assigned(made)] }
}

// A test that calls this fails if the replay holds more bytes than `memory`.
fn replay_within(memory: Int, log: AuditLog) {
  tasks.isolated(limits: tasks.Limits { memory }, () => { _ = Trial.replay(log) })
}

test "a log of 70 KB, with 2,000 groups and 1,000 traits, is checked in 8 MB" {
  traits = names(1000).map(name => Trait { name, levels: ["any"] })
  log = forged_log(Design { groups: names(2000), traits, bias: 0.8 })
  expect log.to_json().size < 70 << 10
  expect replay_within(8 << 20, log) fails ReplayError.wrong_decision(0, _)
}

type Part = groups | traits | levels | group_name | trait_name | level_name

// Adds to one part of a design, and leaves the others as they are.
fn enlarge(edit design: Design, part: Part) {
  long_name = "x".repeat(30_000)
  match part {
    :groups => design.groups += names(1000)
    :traits => design.traits += names(1000).map(name => Trait { name, levels: ["any"] })
    :levels => design.traits[0].levels += names(1000)
    :group_name => design.groups[0] = long_name
    :trait_name => design.traits[0].name = long_name
    :level_name => design.traits[0].levels[0] = long_name
  }
}

test "memory is in proportion to the log, whichever two parts of its design are large" {
  (first, second) = (each(Part.all), each(Part.all))
  if Int(first) >= Int(second) { return }

  var design = sample_design()
  enlarge(edit design, first)
  enlarge(edit design, second)
  log = forged_log(design)
  memory = (1 << 20) + 30 * log.to_json().size
  expect replay_within(memory, log) fails ReplayError.wrong_decision(0, _)
}

test "memory is in proportion to the log, however many stages it has" {
  var trial = Trial.new(sample_design())
  for id in names(1000) {
    _ = trial.assign(id, person("old", "north"), 0)
    trial.amend(trial.design, begins_stage: true)
  }

  // Tallies that made room for every name in every stage would now be huge.
  trial.amend(
    Design { ..trial.design, groups: trial.design.groups + names(5000) },
    begins_stage: true,
  )
  expect replay_within((1 << 20) + 30 * trial.log.to_json().size, trial.log) succeeds
}
