// Rebuilds a trial from its log, and checks each entry on the way.
part of trial

// Why a log doesn't replay. `at` is a position in its entries, from 0, and `expected` is what the
// method decides there for the recorded subject, traits and draw.
pub type ReplayError =
  | bad_design(DesignError)
  | refused(at: Size, refusal: Refusal)
  | wrong_decision(at: Size, expected: Decision)

pub ReplayError is Shown {
  fn text(self) -> LogLine {
    match self {
      :bad_design(error) => "the log's design is unsound: {error}"
      :refused(at, refusal) => "entry {at} couldn't have happened: {refusal}"
      :wrong_decision(at, expected) =>
        "entry {at} doesn't have the odds and the group that the method gives {expected.subject}"
    }
  }
}

// Checks a log by making each of its decisions again, and returns the trial that it describes,
// ready to carry on. It fails at the first entry that no version of a trial would have written.
pub fn Trial.replay(log: AuditLog) -> Trial fails ReplayError {
  claim succeeds == (log.design.is_sound() and follows_method(log.design, log.entries))
  claim if succeeds { identical(result.log, log) }

  // An error points at the first thing that's wrong.
  claim if fails error { error.is_first_fault_of(log) }

  // An auditor can be handed any log. The exceptions add up tickets or work out scores, which could
  // overflow in a log that records a trillion traits.
  claim never panics except [
    scoring.score_groups,
    scoring.weighted_imbalances,
    imbalance.variances,
    prelude.Slice.sum,
  ]

  var trial = Trial.new(log.design) catch error { fail :bad_design(error) }
  for at, entry in log.entries {
    invariant identical(trial.log.entries, log.entries[..at])

    trial.redo(entry) catch refusal { fail :refused(at, refusal) }
    if trial.log.entries[at] is :assigned(expected) and entry != :assigned(expected) {
      fail :wrong_decision(at, expected)
    }
  }

  trial
}

// Makes the change that an entry records. It doesn't look at a decision's scores, odds or group.
// origin.stet has the refusals that it skips.
fn Trial.redo(edit self, entry: Entry) fails Refusal {
  claim if may_follow(@log.design, old @log.entries, entry) {
    succeeds and @has_logged(old self, entry)
  }

  claim if fails refusal { refusal.is_true_of(@log.design, old @log.entries, entry) }

  // It logs the same entry, except that a decision has the odds and the group that it should.
  claim if succeeds {
    if entry is :assigned(made) {
      @log.entries.last() is some(:assigned(again))
        and @has_logged(old self, :assigned(again))
        and identical(again, Decision { ..made, odds: again.odds, group: again.group })
    } else {
      @has_logged(old self, entry)
    }
  }

  match entry {
    :assigned(made) => {
      spec earlier = @log.entries
      again = @enroll(made.subject, made.traits, made.draw, :logged)
      prove if may_follow(@log.design, earlier, entry) { identical(again, made) } by {
        is_run_in = is_run_in_after(@log.design, earlier)
        only_one_decision_is_right(standing_after(@log.design, earlier), is_run_in, again, made)
      }
    }
    :corrected(correction) => @correct(correction.subject, correction.traits)
    :withdrawn(id) => @withdraw(id)
    :reinstated(id) => @reinstate(id)
    :closed(group) => @close(group)
    :reopened(group) => @reopen(group)
    :amended(amendment) => @put_in_force(amendment, :logged)
  }
}

// Whether the error is about something that's wrong in the log, and all is well before that.
spec fn ReplayError.is_first_fault_of(self, log: AuditLog) -> Bool {
  match self {
    :bad_design(error) => log.design.has_fault(error)
    :refused(at, refusal) => is_first_wrong_entry(log, at)
      and refusal.is_true_of(log.design, log.entries[..at], log.entries[at])
    :wrong_decision(at, expected) => is_first_wrong_entry(log, at)
      and may_follow(log.design, log.entries[..at], :assigned(expected))
      and log.entries[at] is :assigned(made)
      and expected == Decision { ..made, odds: expected.odds, group: expected.group }
  }
}

spec fn is_first_wrong_entry(log: AuditLog, at: Size) -> Bool {
  at < log.entries.size
    and follows_method(log.design, log.entries[..at])
    and not may_follow(log.design, log.entries[..at], log.entries[at])
}
