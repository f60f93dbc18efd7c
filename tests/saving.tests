// How a log is laid out in JSON, and which other spellings are read or refused.
import json
import minimization { AuditLog, Design, RunIn, Trial }
import ./samples {
  busy_trial, person, replay_json, revised_design, sample_design, save_and_replay, trial_with_ann,
}

// The log of `busy_trial`, as old_logs.tests checks.
const saved: Str = embed "busy_trial.json"

test "a log still replays after another program respells its decimals and reorders its traits" {
  respelled = saved
    .replace("0.800000", "0.8")
    .replace("0.250000000000000", "2.5e-1")
    .replace(`"age": "old", "site": "north"`, `"site": "north", "age": "old"`)

  expect replay_json(respelled).log == busy_trial().log
}

test "a whole number can't be respelled with a point or an exponent" {
  expect AuditLog.from_json(saved.replace("400000", each("400000.0", "4e+05"))) fails json.Error {
    ..,
  }
}

test "a weight that's left out is 1" {
  expect AuditLog.from_json(saved.replace(`, "weight": 1`, "")) == busy_trial().log
}

test "a subject's id survives saving, whatever characters it has" (id: Text) {
  // The id comes in by a log, which may have an empty or padded one.
  var log = copy trial_with_ann().log
  if edit log.entries[0] is :assigned(made) { made.subject = id }
  var trial = Trial.replay(log)
  trial.withdraw(id)
  expect save_and_replay(trial).subjects() == trial.subjects()
}

test "a number out of range, or a field that wouldn't be checked, is refused" {
  (good, bad) = each(
    ("0.250000000000000", "1"),
    ("0.250000000000000", "-0.25"),
    ("0.800000", "1"),
    (`"weight": 1`, `"weight": 0`),
    (`"subject": "cy"`, `"subject": "cy", "group": "b"`),
    (`"subject": "cy"`, `"subject": "cy", "chance": 0.5`),
    (`"age": "old"`, `"age": "young", "age": "old"`),
    ("0.250000000000000", "0.2500000000000001"),
    ("0.800000", "0.8000001"),
  )

  expect AuditLog.from_json(saved.replace(good, bad)) fails json.Error { .. }
}

// This was written by hand.
const saved_amended: Str = embed "amended_trial.json"

test "an amendment is written as its sample is, which replays" {
  var trial = Trial.new(sample_design())
  trial.close("c")
  trial.amend(revised_design(), begins_stage: true)
  _ = trial.assign("di", person("old", "east"), 0.9)
  expect json.pretty(trial.log.to_json()) == json.pretty(saved_amended)
  expect replay_json(saved_amended).log == trial.log
}

test "an amendment has to say whether it begins a stage" {
  unsaid = saved_amended.replace(",\n      \"begins_stage\": true", "")
  expect AuditLog.from_json(unsaid) fails json.Error { .. }
}

fn with_run_in(written: Str) -> Text {
  saved.replace(`"variance"`, `"variance", "run_in": ` + written)
}

test "a run-in is written last in the design, unless it's 0" (run_in: RunIn) {
  log = AuditLog { ..busy_trial().log, design: Design { ..sample_design(), run_in } }
  expected = if run_in == 0 { Text(saved) } else { with_run_in("{run_in}") }
  expect json.pretty(log.to_json()) == json.pretty(expected)
  expect AuditLog.from_json(with_run_in("{run_in}")) == log
}

test "a run-in that isn't a plain whole number, 0 or more, is refused" {
  written = each("-1", "2.5", "3.0", `"3"`, "null", `3, "run_in": 3`, "9223372036854775808")
  expect AuditLog.from_json(with_run_in(written)) fails json.Error { .. }
}

test "a measure that's left out is variance" {
  unsaid = saved.replace(",\n    \"measure\": \"variance\"", "")
  expect unsaid != saved and AuditLog.from_json(unsaid) == busy_trial().log
}
