// The refusals that a replay skips. In all else, it checks an entry as it would a new call.
//
// Earlier versions accepted an empty or padded id, and a stage during the run-in. A saved log is a
// record of what happened, so one that has those has to replay. A log doesn't say which version
// wrote it, so every log is excused them.
import unicode
import ./refusal { Refusal }

// Where a change to a trial comes from.
pub type Origin = new_call | logged

// Whether a new call may give a newcomer this id.
pub spec fn is_fit_id(id: Str) -> Bool { not id.is_empty() and unicode.trim(id) == id }

// Ids are compared exactly, so a stray space would give someone a second draw.
pub fn Origin.check_id(self, id: Str) fails Refusal {
  if self is :logged { return }
  if id.is_empty() { fail :empty_id }
  if unicode.trim(id) != id { fail :padded_id(id) }
}

// A new stage ends the run-in, so it would cut one short.
pub fn Origin.check_stage(self, begins_stage: Bool, is_run_in: Bool) fails Refusal {
  if self is :logged { return }
  if begins_stage and is_run_in { fail :run_in_not_over }
}
