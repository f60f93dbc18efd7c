// A running trial, and the calls that read and change it.
part replay

import unicode
import ./amendment { Amendment }
import ./audit { AuditLog, Correction, Entry }
import ./coin { Draw }
import ./decision { Decision, decide, only_one_decision_is_right }
import ./design { Design, DesignError, Traits, has_no_repeats }
import ./history {
  assignment_count, design_after, follows_method, is_closed_after, is_run_in_after, may_follow,
  open_after, stage_after, standing_after, subjects_after,
}
import ./imbalance
import ./origin { Origin, is_fit_id }
import ./refusal { Refusal }
import ./roster { Roster, Subject, TraitLevel, recount, stage_recount }
import ./scoring { Standing }

// `design` is the one in force, and `log.design` is the one that the trial started with.
pub type Trial {
  pub readonly log: AuditLog,
  pub readonly design: Design,
  roster: Roster,
  closed: Set<Text>,
}
  claim @log.design.is_sound() and @design.is_sound()
  claim @design.run_in == @log.design.run_in
  claim every group in @closed { @design.groups.has(group) }

  // The log tells the whole story: the design, the stage, the subjects and the closed groups are
  // just what it says.
  claim identical(@design, design_after(@log.design, @log.entries))
  claim @roster.stage() == stage_after(@log.entries)
  claim identical(SpecMap.of(@roster.subjects), subjects_after(@log.entries))
  claim @roster.subjects.size == assignment_count(@log.entries)
  claim every group: Text { @closed.has(group) == is_closed_after(@log.entries, group) }

  // Every entry is one that the method allows after those before it.
  claim follows_method(@log.design, @log.entries)

  // Every decision in the log had fair odds for the run-in or the bias of its time. Its subject is
  // still in the group that it drew, and in the stage that it was made in.
  claim every at, entry in @log.entries {
    if entry is :assigned(made) {
      made.follows_coin(
        design_after(@log.design, @log.entries[..at]).bias,
        is_run_in_after(@log.design, @log.entries[..at]),
      )
        and @roster.subjects.get(made.subject)?.group == made.group
        and @roster.subjects.get(made.subject)?.stage == stage_after(@log.entries[..at])
    }
  }

  // The log only grows, and nobody's group or stage ever changes.
  claim every pub method {
    identical(@log.design, old @log.design)
      and (old @log.entries).is_prefix_of(@log.entries)
      and every id, subject in old @roster.subjects {
        @group_of(id) == subject.group and @stage_of(id) == subject.stage
      }
  }

  // No call brings anyone in under an empty or padded id. Only a replay can.
  claim every pub method {
    every id, _ in @roster.subjects { (old self).subjects().has(id) or is_fit_id(id) }
  }

  // No call cuts the run-in short. It only ends when the trial has all of the run-in's subjects.
  claim every pub method {
    if (old self).is_run_in() { @is_run_in() or @subjects().size == @design.run_in }
  }

  // Once the run-in is over, no call brings it back.
  claim every pub method { (old self).is_run_in() or not @is_run_in() }

pub fn Trial.new(take design: Design) -> Trial fails DesignError {
  claim succeeds == (old design).is_sound()
  claim if fails error { (old design).has_fault(error) }
  claim if succeeds {
    identical(result.log.design, old design)
      and identical(result.design, old design)
      and result.stage() == 1
      and result.log.entries.is_empty()
      and result.subjects().is_empty()
      and every group in result.log.design.groups { result.is_open(group) }
  }

  design.check()
  Trial { log: AuditLog { design, entries: [] }, design, roster: Roster.new(), closed: Set() }
}

// Everyone who has been assigned, by id, in order of arrival.
pub fn Trial.subjects(self) -> read Map<Text, Subject> { @roster.subjects }

pub fn Trial.group_of(self, id: Str) -> Str? {
  claim result == @subjects().get(id)?.group

  (try @roster.subjects.get(id)).group
}

// The number of the current stage. A trial starts in stage 1.
pub fn Trial.stage(self) -> Int { @roster.stage() }

// The stage in which a subject was assigned, and to which they belong for good.
pub fn Trial.stage_of(self, id: Str) -> Int? {
  claim result == @subjects().get(id)?.stage

  (try @roster.subjects.get(id)).stage
}

pub fn Trial.is_open(self, group: Str) -> Bool {
  @design.groups.has(group) and not @closed.has(group)
}

// The groups that can take a newcomer, in the design's order.
pub fn Trial.open_groups(self) -> List<Text> {
  claim every group: Text { result.has(group) == @is_open(group) }
  claim has_no_repeats(result)
  claim result == open_after(@log.design, @log.entries)

  @design.groups.filter(group => not @closed.has(group))
}

// Whether the next newcomer falls in the run-in. No call begins a stage during it, but a log may.
// That ends it, or else that stage's odds would depend on how many were assigned before.
fn Trial.is_run_in(self) -> Bool {
  claim result == is_run_in_after(@log.design, @log.entries)

  @stage() == 1 and @roster.subjects.size < @design.run_in
}

// Whether the coin favors a group that scores better. It doesn't in the run-in. Closing groups can
// turn it off too, since a bias of 0.5 favors the best of four, but is a fair coin between two.
pub fn Trial.is_balancing(self) -> Bool {
  claim result
    == ((@stage() > 1 or @subjects().size >= @design.run_in)
      and @open_groups().size >= 2
      and @design.bias.units * @open_groups().size > 1_000_000)

  open = @open_groups().size
  not @is_run_in() and open >= 2 and coin.is_above_even(@design.bias, open)
}

// The number of active subjects in a group who have this level of a trait, over all stages. It's
// none if the design doesn't have one of these names, so that a misspelling doesn't pass for a
// count of 0.
pub fn Trial.tally(self, group: Str, trait_name: Str, level: Str) -> Int? {
  claim if result is some(count) {
    count == recount(SpecMap.of(@subjects()), group, TraitLevel { trait_name, level })
  }

  claim (result is not none)
    == (@design.groups.has(group)
      and @design.traits.any(each => each.name == trait_name and each.levels.has(level)))

  if not @design.has_tally(group, trait_name, level) { return none }
  @roster.tally(group, TraitLevel { trait_name, level })
}

// The same for one stage's subjects. It's also none for a stage that the trial hasn't had.
pub fn Trial.stage_tally(self, stage: Int, group: Str, trait_name: Str, level: Str) -> Int? {
  claim if result is some(count) {
    count == stage_recount(SpecMap.of(@subjects()), stage, group, TraitLevel { trait_name, level })
  }

  claim (result is not none)
    == (1 <= stage <= @stage()
      and @design.groups.has(group)
      and @design.traits.any(each => each.name == trait_name and each.levels.has(level)))

  if not 1 <= stage <= @stage() or not @design.has_tally(group, trait_name, level) { return none }

  @roster.stage_tally(stage, group, TraitLevel { trait_name, level })
}

// Places a newcomer, and returns their group along with the odds that each group had. The draw
// should be uniformly random, and unknown to whoever decides who arrives next. The id can't be
// empty, or begin or end with white space.
pub fn Trial.assign(edit self, id: Str, traits: Traits, draw: Draw) -> Decision fails Refusal {
  claim succeeds
    == (is_fit_id(id)
      and not (old self).subjects().has(id)
      and @design.describes(traits)
      and not (old self).open_groups().is_empty())
  claim if fails { identical(self, old self) }
  claim if fails refusal {
    match refusal {
      :empty_id => id.is_empty()
      :padded_id(name) => name == id and unicode.trim(id) != id
      :already_assigned(name) => name == id and @subjects().has(id)
      :bad_traits(error) => error.is_true_of(@design, traits)
      :no_open_group => @open_groups().is_empty()
      else => false
    }
  }

  claim if succeeds {
    result.subject == id
      and identical(result.traits, traits)
      and result.draw == draw
      and result.is_scored_from(standing_of(old self))
      and result.follows_coin(@design.bias, is_run_in_after(@log.design, old @log.entries))
  }

  // Nobody is placed in a closed group, and no open group is left without a chance.
  claim if succeeds {
    (old self).is_open(result.group) and every group: Text {
      if (old self).is_open(group) {
        result.odds.any(odds => odds.group == group and odds.tickets > 0)
      }
    }
  }

  claim if succeeds {
    @has_logged(old self, :assigned(result))
      and @has_changed_only(old self, id, Subject { group: result.group, traits, stage: @stage() })
  }

  @enroll(id, traits, draw, :new_call)
}

// The work of `assign`, which a replay shares. It's inline because a large trial was 6% slower
// without that, from extra copies of the traits.
inline fn Trial.enroll(edit self, id: Str, traits: Traits, draw: Draw, origin: Origin) -> Decision
    fails Refusal {
  origin.check_id(id)
  if @roster.subjects.has(id) { fail :already_assigned(id) }
  @design.check_traits(traits) catch error { fail :bad_traits(error) }
  open = @open_groups()
  if open.is_empty() { fail :no_open_group }

  made = decide(@design, @roster, open, id, traits, draw, @is_run_in())
  @roster.put(id, Subject { group: made.group, traits, stage: @stage() })
  @log.entries.push(:assigned(made))
  made
}

// Replaces all of a subject's traits. They stay in their group, and their stage's tallies count
// them by the new traits. A withdrawn subject can be corrected too, and stays withdrawn.
pub fn Trial.correct(edit self, id: Str, traits: Traits) fails Refusal {
  claim succeeds == ((old self).subjects().has(id) and @design.describes(traits))
  claim if fails { identical(self, old self) }
  claim if fails refusal {
    match refusal {
      :unknown_subject(name) => name == id and not @subjects().has(id)
      :bad_traits(error) => error.is_true_of(@design, traits)
      else => false
    }
  }

  claim if succeeds {
    @has_logged(old self, :corrected(Correction { subject: id, traits }))
      and @has_changed_only(old self, id, Subject { ..(old self).subjects()[id], traits })
  }

  subject = @roster.subjects.get(id) else fail :unknown_subject(id)
  @design.check_traits(traits) catch error { fail :bad_traits(error) }

  @roster.put(id, Subject { ..subject, traits })
  @log.entries.push(:corrected(Correction { subject: id, traits }))
}

// Takes a subject out of the tallies. Their assignment stays on record, and their id stays in use,
// so that nobody can withdraw and enroll again for another draw.
pub fn Trial.withdraw(edit self, id: Str) fails Refusal {
  claim succeeds == ((old self).subjects().get(id) is some(subject) and subject.is_active)
  claim if fails { identical(self, old self) }
  claim if fails refusal {
    refusal == if @subjects().has(id) { :already_withdrawn(id) } else { :unknown_subject(id) }
  }

  claim if succeeds {
    @has_logged(old self, :withdrawn(id))
      and @has_changed_only(old self, id, Subject { ..(old self).subjects()[id], is_active: false })
  }

  subject = @roster.subjects.get(id) else fail :unknown_subject(id)
  if not subject.is_active { fail :already_withdrawn(id) }

  @roster.put(id, Subject { ..subject, is_active: false })
  @log.entries.push(:withdrawn(id))
}

// Undoes a withdrawal, which stays in the log. The subject counts again in their own group and
// stage, by their latest traits, even if that group is closed.
pub fn Trial.reinstate(edit self, id: Str) fails Refusal {
  claim succeeds == ((old self).subjects().get(id) is some(subject) and not subject.is_active)
  claim if fails { identical(self, old self) }
  claim if fails refusal {
    refusal == if @subjects().has(id) { :already_active(id) } else { :unknown_subject(id) }
  }

  claim if succeeds {
    @has_logged(old self, :reinstated(id))
      and @has_changed_only(old self, id, Subject { ..(old self).subjects()[id], is_active: true })
  }

  subject = @roster.subjects.get(id) else fail :unknown_subject(id)
  if subject.is_active { fail :already_active(id) }

  @roster.put(id, Subject { ..subject, is_active: true })
  @log.entries.push(:reinstated(id))
}

// Stops placing newcomers in a group, as when it's full. Its members stay in it and in its tallies,
// but scores only compare the groups that are open.
pub fn Trial.close(edit self, group: Str) fails Refusal {
  claim succeeds == (old self).is_open(group)
  claim if fails { identical(self, old self) }
  claim if fails refusal {
    refusal
      == if @design.groups.has(group) { :already_closed(group) } else { :unknown_group(group) }
  }

  claim if succeeds {
    @has_logged(old self, :closed(group)) and @has_switched_only(old self, group)
  }

  if not @design.groups.has(group) { fail :unknown_group(group) }
  if @closed.has(group) { fail :already_closed(group) }

  @closed.add(group)
  @log.entries.push(:closed(group))
}

// Lets a closed group take newcomers again. If it has fallen behind in this stage, it's favored
// until it catches up.
pub fn Trial.reopen(edit self, group: Str) fails Refusal {
  claim succeeds == (@design.groups.has(group) and not (old self).is_open(group))
  claim if fails { identical(self, old self) }
  claim if fails refusal {
    refusal == if @design.groups.has(group) { :already_open(group) } else { :unknown_group(group) }
  }

  claim if succeeds {
    @has_logged(old self, :reopened(group)) and @has_switched_only(old self, group)
  }

  if not @design.groups.has(group) { fail :unknown_group(group) }
  if not @closed.has(group) { fail :already_open(group) }

  @closed.swap_remove(group)
  @log.entries.push(:reopened(group))
}

// Puts a whole revised design in force for later calls. It may add groups and levels after the old
// ones, and change the bias, the weights and the measure. A new stage starts level, since scores
// count only its own subjects, and adding a group needs one. It can't begin during the run-in.
//
// A weight or a measure that the design leaves out takes its default, so start from a copy of
// `trial.design`.
pub fn Trial.amend(edit self, revised: Design, begins_stage: Bool) fails Refusal {
  spec asked = Amendment { design: revised, begins_stage }
  spec is_too_soon = begins_stage and (old self).is_run_in()

  claim succeeds == (asked.may_revise(old @design) and not is_too_soon)
  claim if fails { identical(self, old self) }
  claim if fails refusal {
    match refusal {
      :bad_amendment(error) => error.is_true_of(@design, asked)
      :run_in_not_over => is_too_soon and asked.may_revise(@design)
      else => false
    }
  }

  claim if succeeds {
    @has_logged(old self, :amended(asked))
      and identical(@design, revised)
      and @stage() == (old self).stage() + Int(begins_stage)
      and identical(@subjects(), (old self).subjects())
  }

  // New groups start open, and the others stay as they were.
  claim if succeeds {
    every group in revised.groups {
      @is_open(group) == ((old self).is_open(group) or not (old @design).groups.has(group))
    }
  }

  @put_in_force(Amendment { design: revised, begins_stage }, :new_call)
}

// The work of `amend`, which a replay shares.
fn Trial.put_in_force(edit self, take amendment: Amendment, origin: Origin) fails Refusal {
  amendment.check(@design) catch error { fail :bad_amendment(error) }
  origin.check_stage(amendment.begins_stage, @is_run_in())

  @design = amendment.design
  if amendment.begins_stage { @roster.begin_stage() }
  @log.entries.push(:amended(amendment))
}

// How the trial stands for its next newcomer.
pub spec fn standing_of(trial: Trial) -> Standing {
  Standing {
    design: trial.design,
    subjects: SpecMap.of(trial.subjects()),
    stage: trial.stage(),
    open: trial.open_groups(),
  }
}

// Whether the log is an earlier trial's, with one more entry.
spec fn Trial.has_logged(self, earlier: Trial, entry: Entry) -> Bool {
  identical(@log.entries, earlier.log.entries + [entry])
}

// Whether all but the log is as in an earlier trial, except that this id is now this subject.
spec fn Trial.has_changed_only(self, earlier: Trial, id: Str, subject: Subject) -> Bool {
  identical(@design, earlier.design)
    and @stage() == earlier.stage()
    and identical(@closed, earlier.closed)
    and identical(@roster.subjects.get(id), some(subject))
    and every other: Text {
      other == id or identical(@roster.subjects.get(other), earlier.roster.subjects.get(other))
    }
}

// Whether all but the log is as in an earlier trial, except that this group opened or closed.
spec fn Trial.has_switched_only(self, earlier: Trial, group: Str) -> Bool {
  identical(@design, earlier.design)
    and identical(@roster, earlier.roster)
    and every name: Text { (@is_open(name) != earlier.is_open(name)) == (name == group) }
}
