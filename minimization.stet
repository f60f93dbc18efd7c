// Assigns the subjects of an experiment to groups by minimization: a biased coin that favors
// whichever group best evens out many traits at once.
//
//     var trial = Trial.new(design)
//     decision = trial.assign("ann", traits, Draw.units(Random.below(draw_count)))
//
// A call that's refused changes nothing, and every other change is added to the trial's log.

pub module

import unicode
import ./core/amendment as amendments
import ./core/audit
import ./core/coin
import ./core/decision { decide, only_one_decision_is_right }
import ./core/design as designs { has_no_repeats }
import ./core/history {
  assignment_count, design_after, follows_method, is_closed_after, is_run_in_after, may_follow,
  open_after, stage_after, subjects_after,
}
import ./core/imbalance
import ./core/roster { Cell, Roster, TraitLevel, recount, stage_recount }

// Setting up a trial.
pub type Design = designs.Design
pub type Trait = designs.Trait
pub type Weight = designs.Weight
pub type RunIn = designs.RunIn
pub type Measure = imbalance.Measure
pub type Probability = coin.Probability
pub type Bias = coin.Bias
pub type DesignError = designs.DesignError

// Assigning a subject.
pub type Traits = designs.Traits
pub type Fraction = coin.Fraction
pub type Draw = coin.Draw
pub type Decision = decision.Decision
pub type Odds = decision.Odds
pub type TraitError = designs.TraitError

// Changing a running trial.
pub type Amendment = amendments.Amendment
pub type AmendmentError = amendments.AmendmentError

// Looking back.
pub type Subject = roster.Subject
pub type AuditLog = audit.AuditLog
pub type Entry = audit.Entry
pub type Correction = audit.Correction

// How many different draws there are.
pub const draw_count = coin.draw_count

// The coin and its claims both go by that count, so it has to be the true one. Then each number
// from `Random.below(draw_count)` makes a draw, and no draw is left out.
claim draw_count == 1_000_000_000_000_000

claim every units: Int {
  (Draw.of(Fraction.units(units)) is not none) == (0 <= units < draw_count)
}

// Reads a draw such as "0.37". It's none unless that's at least 0, below 1, and exact in 15 places.
pub fn draw_from_text(text: Str) -> Draw? {
  claim (result is not none) == (Fraction.read(text) is some(number) and 0 <= number < 1)
  claim if result is some(draw) { Fraction.read(text) == Fraction.units(draw.units) }

  Draw.of(try Fraction.read(text))
}

// Keeps the first 15 places of a random float. It's none unless that's at least 0 and below 1.
pub fn draw_from_float(number: F64) -> Draw? {
  if number < 0.0 { return none }  // Rounding would turn a tiny negative number into 0.
  Draw.of(try Fraction.from_float(number, :down))
}

// Why a trial refused a call.
pub type Refusal =
  | already_assigned(Text)
  | unknown_subject(Text)
  | already_withdrawn(Text)
  | bad_traits(TraitError)
  | no_open_group
  | unknown_group(Text)
  | already_closed(Text)
  | already_open(Text)
  | bad_amendment(AmendmentError)
  | run_in_not_over
  | empty_id
  | padded_id(Text)
  | already_active(Text)

pub Refusal is Shown {
  fn text(self) -> LogLine {
    match self {
      :already_assigned(id) => "the subject {id} has already been assigned"
      :unknown_subject(id) => "no subject {id} has been assigned"
      :already_withdrawn(id) => "the subject {id} has already been withdrawn"
      :bad_traits(error) => "{error}"
      :no_open_group => "every group is closed"
      :unknown_group(name) => "the design has no group {name}"
      :already_closed(name) => "the group {name} is already closed"
      :already_open(name) => "the group {name} is already open"
      :bad_amendment(error) => "{error}"
      :run_in_not_over => "a new stage can't begin until the run-in is over"
      :empty_id => "an id can't be empty"
      :padded_id(id) => "the id {id} begins or ends with white space"
      :already_active(id) => "the subject {id} is already active"
    }
  }
}

// Why a log doesn't replay. `at` is a position in its entries, from 0, and `expected` is what the
// method decides there for the recorded subject, traits and draw.
pub type ReplayError =
  | bad_design(DesignError)
  | refused(at: Size, refusal: Refusal)
  | wrong_decision(at: Size, expected: Decision)

pub ReplayError is Shown {
  fn text(self) -> LogLine {
    match self {
      :bad_design(error) => "the log's design is unsound: {error}"
      :refused(at, refusal) => "entry {at} couldn't have happened: {refusal}"
      :wrong_decision(at, expected) =>
        "entry {at} doesn't have the odds and the group that the method gives {expected.subject}"
    }
  }
}

// `design` is the one in force, and `log.design` is the one that the trial started with.
pub type Trial {
  pub readonly log: AuditLog,
  pub readonly design: Design,
  roster: Roster,
  closed: Set<Text>,
}
  claim @log.design.is_sound() and @design.is_sound()
  claim @design.run_in == @log.design.run_in
  claim every group in @closed { @design.groups.has(group) }

  // The log tells the whole story: the design, the stage, the subjects and the closed groups are
  // just what it says.
  claim identical(@design, design_after(@log.design, @log.entries))
  claim @roster.stage() == stage_after(@log.entries)
  claim identical(SpecMap.of(@roster.subjects), subjects_after(@log.entries))
  claim @roster.subjects.size == assignment_count(@log.entries)
  claim every group: Text { @closed.has(group) == is_closed_after(@log.entries, group) }

  // Every entry is one that the method allows after those before it.
  claim follows_method(@log.design, @log.entries)

  // Every decision in the log had fair odds for the run-in or the bias of its time. Its subject is
  // still in the group that it drew, and in the stage that it was made in.
  claim every at, entry in @log.entries {
    if entry is :assigned(made) {
      made.follows_coin(
        design_after(@log.design, @log.entries[..at]).bias,
        is_run_in_after(@log.design, @log.entries[..at]),
      )
        and @roster.subjects.get(made.subject)?.group == made.group
        and @roster.subjects.get(made.subject)?.stage == stage_after(@log.entries[..at])
    }
  }

  // The log only grows, and nobody's group or stage ever changes.
  claim every pub method {
    identical(@log.design, old @log.design)
      and (old @log.entries).is_prefix_of(@log.entries)
      and every id, subject in old @roster.subjects {
        @group_of(id) == subject.group and @stage_of(id) == subject.stage
      }
  }

  // No call brings anyone in under an empty or padded id. Only an older log can have one.
  claim every pub method {
    every id, _ in @roster.subjects { (old self).subjects().has(id) or is_fit_id(id) }
  }

  // No call cuts the run-in short. It only ends when the trial has all of the run-in's subjects.
  claim every pub method {
    if (old self).is_run_in() { @is_run_in() or @subjects().size == @design.run_in }
  }

  // Once the run-in is over, no call brings it back.
  claim every pub method { (old self).is_run_in() or not @is_run_in() }

pub fn Trial.new(take design: Design) -> Trial fails DesignError {
  claim succeeds == (old design).is_sound()
  claim if fails error { (old design).has_fault(error) }
  claim if succeeds {
    identical(result.log.design, old design)
      and identical(result.design, old design)
      and result.stage() == 1
      and result.log.entries.is_empty()
      and result.subjects().is_empty()
      and every group in result.log.design.groups { result.is_open(group) }
  }

  design.check()
  Trial { log: AuditLog { design, entries: [] }, design, roster: Roster.new(), closed: Set() }
}

// Everyone who has been assigned, by id, in order of arrival.
pub fn Trial.subjects(self) -> read Map<Text, Subject> { @roster.subjects }

pub fn Trial.group_of(self, id: Str) -> Str? {
  claim result == @subjects().get(id)?.group

  (try @roster.subjects.get(id)).group
}

// The number of the current stage. A trial starts in stage 1.
pub fn Trial.stage(self) -> Int { @roster.stage() }

// The stage in which a subject was assigned, and to which they belong for good.
pub fn Trial.stage_of(self, id: Str) -> Int? {
  claim result == @subjects().get(id)?.stage

  (try @roster.subjects.get(id)).stage
}

pub fn Trial.is_open(self, group: Str) -> Bool {
  @design.groups.has(group) and not @closed.has(group)
}

// The groups that can take a newcomer, in the design's order.
pub fn Trial.open_groups(self) -> List<Text> {
  claim every group: Text { result.has(group) == @is_open(group) }
  claim has_no_repeats(result)
  claim result == open_after(@log.design, @log.entries)

  @design.groups.filter(group => not @closed.has(group))
}

// Whether the next newcomer falls in the run-in. No call begins a stage during it, but an older log
// may. That ends it, or else the odds there would depend on how many were assigned before.
fn Trial.is_run_in(self) -> Bool {
  claim result == is_run_in_after(@log.design, @log.entries)

  @stage() == 1 and @roster.subjects.size < @design.run_in
}

// Whether the coin favors a group that scores better. It doesn't in the run-in. Closing groups can
// turn it off too, since a bias of 0.5 favors the best of four, but is a fair coin between two.
pub fn Trial.is_balancing(self) -> Bool {
  claim result
    == ((@stage() > 1 or @subjects().size >= @design.run_in)
      and @open_groups().size >= 2
      and @design.bias.units * @open_groups().size > 1_000_000)

  open = @open_groups().size
  not @is_run_in() and open >= 2 and coin.is_above_even(@design.bias, open)
}

// The number of active subjects in a group who have this level of a trait, over all stages. It's
// none if the design doesn't have one of these names, so that a misspelling doesn't pass for a
// count of 0.
pub fn Trial.tally(self, group: Str, trait_name: Str, level: Str) -> Int? {
  claim if result is some(count) {
    count == recount(SpecMap.of(@subjects()), Cell { group, trait_name, level })
  }

  claim (result is not none)
    == (@design.groups.has(group)
      and @design.traits.any(each => each.name == trait_name and each.levels.has(level)))

  if not @design.has_tally(group, trait_name, level) { return none }
  @roster.tally(group, TraitLevel { trait_name, level })
}

// The same for one stage's subjects. It's also none for a stage that the trial hasn't had.
pub fn Trial.stage_tally(self, stage: Int, group: Str, trait_name: Str, level: Str) -> Int? {
  claim if result is some(count) {
    count == stage_recount(SpecMap.of(@subjects()), stage, Cell { group, trait_name, level })
  }

  claim (result is not none)
    == (1 <= stage <= @stage()
      and @design.groups.has(group)
      and @design.traits.any(each => each.name == trait_name and each.levels.has(level)))

  if not 1 <= stage <= @stage() or not @design.has_tally(group, trait_name, level) { return none }

  @roster.stage_tally(stage, group, TraitLevel { trait_name, level })
}

// Places a newcomer, and returns their group along with the odds that each group had. The draw
// should be uniformly random, and unknown to whoever decides who arrives next. The id can't be
// empty, or begin or end with white space.
pub fn Trial.assign(edit self, id: Str, traits: Traits, draw: Draw) -> Decision fails Refusal {
  claim succeeds
    == (is_fit_id(id)
      and not (old self).subjects().has(id)
      and @design.describes(traits)
      and not (old self).open_groups().is_empty())
  claim if fails { identical(self, old self) }
  claim if fails refusal {
    match refusal {
      :empty_id => id.is_empty()
      :padded_id(name) => name == id and unicode.trim(id) != id
      :already_assigned(name) => name == id and @subjects().has(id)
      :bad_traits(error) => error.is_true_of(@design, traits)
      :no_open_group => @open_groups().is_empty()
      else => false
    }
  }

  claim if succeeds {
    result.subject == id
      and identical(result.traits, traits)
      and result.draw == draw
      and result.is_scored_from(
        @design,
        SpecMap.of((old self).subjects()),
        @stage(),
        (old self).open_groups(),
      )
      and result.follows_coin(@design.bias, is_run_in_after(@log.design, old @log.entries))
  }

  // Nobody is placed in a closed group, and no open group is left without a chance.
  claim if succeeds {
    (old self).is_open(result.group) and every group: Text {
      if (old self).is_open(group) {
        result.odds.any(odds => odds.group == group and odds.tickets > 0)
      }
    }
  }

  claim if succeeds {
    @has_logged(old self, :assigned(result))
      and @has_changed_only(old self, id, Subject { group: result.group, traits, stage: @stage() })
  }

  // Ids are compared exactly, so a stray space would give someone a second draw.
  if id.is_empty() { fail :empty_id }
  if unicode.trim(id) != id { fail :padded_id(id) }

  @enroll(id, traits, draw)
}

// Places a newcomer, however their id is spelled. It's inline because a large trial was 6% slower
// without that, from extra copies of the traits.
inline fn Trial.enroll(edit self, id: Str, traits: Traits, draw: Draw) -> Decision fails Refusal {
  if @roster.subjects.has(id) { fail :already_assigned(id) }
  @design.check_traits(traits) catch error { fail :bad_traits(error) }
  open = @open_groups()
  if open.is_empty() { fail :no_open_group }

  made = decide(@design, @roster, open, id, traits, draw, @is_run_in())
  @roster.put(id, Subject { group: made.group, traits, stage: @stage() })
  @log.entries.push(:assigned(made))
  made
}

// Replaces all of a subject's traits. They stay in their group, and later decisions count them by
// the new traits. A withdrawn subject can be corrected too, and stays withdrawn.
pub fn Trial.correct(edit self, id: Str, traits: Traits) fails Refusal {
  claim succeeds == ((old self).subjects().has(id) and @design.describes(traits))
  claim if fails { identical(self, old self) }
  claim if fails refusal {
    match refusal {
      :unknown_subject(name) => name == id and not @subjects().has(id)
      :bad_traits(error) => error.is_true_of(@design, traits)
      else => false
    }
  }

  claim if succeeds {
    @has_logged(old self, :corrected(Correction { subject: id, traits }))
      and @has_changed_only(old self, id, Subject { ..(old self).subjects()[id], traits })
  }

  subject = @roster.subjects.get(id) else fail :unknown_subject(id)
  @design.check_traits(traits) catch error { fail :bad_traits(error) }

  @roster.put(id, Subject { ..subject, traits })
  @log.entries.push(:corrected(Correction { subject: id, traits }))
}

// Takes a subject out of the tallies. Their assignment stays on record, and their id stays in use,
// so that nobody can withdraw and enroll again for another draw.
pub fn Trial.withdraw(edit self, id: Str) fails Refusal {
  claim succeeds == ((old self).subjects().get(id) is some(subject) and subject.is_active)
  claim if fails { identical(self, old self) }
  claim if fails refusal {
    refusal == if @subjects().has(id) { :already_withdrawn(id) } else { :unknown_subject(id) }
  }

  claim if succeeds {
    @has_logged(old self, :withdrawn(id))
      and @has_changed_only(old self, id, Subject { ..(old self).subjects()[id], is_active: false })
  }

  subject = @roster.subjects.get(id) else fail :unknown_subject(id)
  if not subject.is_active { fail :already_withdrawn(id) }

  @roster.put(id, Subject { ..subject, is_active: false })
  @log.entries.push(:withdrawn(id))
}

// Undoes a withdrawal, which stays in the log. The subject counts again in their own group and
// stage, by their latest traits, even if that group is closed.
pub fn Trial.reinstate(edit self, id: Str) fails Refusal {
  claim succeeds == ((old self).subjects().get(id) is some(subject) and not subject.is_active)
  claim if fails { identical(self, old self) }
  claim if fails refusal {
    refusal == if @subjects().has(id) { :already_active(id) } else { :unknown_subject(id) }
  }

  claim if succeeds {
    @has_logged(old self, :reinstated(id))
      and @has_changed_only(old self, id, Subject { ..(old self).subjects()[id], is_active: true })
  }

  subject = @roster.subjects.get(id) else fail :unknown_subject(id)
  if subject.is_active { fail :already_active(id) }

  @roster.put(id, Subject { ..subject, is_active: true })
  @log.entries.push(:reinstated(id))
}

// Stops placing newcomers in a group, as when it's full. Its members stay in it and in its tallies,
// but scores only compare the groups that are open.
pub fn Trial.close(edit self, group: Str) fails Refusal {
  claim succeeds == (old self).is_open(group)
  claim if fails { identical(self, old self) }
  claim if fails refusal {
    refusal
      == if @design.groups.has(group) { :already_closed(group) } else { :unknown_group(group) }
  }

  claim if succeeds {
    @has_logged(old self, :closed(group)) and @has_switched_only(old self, group)
  }

  if not @design.groups.has(group) { fail :unknown_group(group) }
  if @closed.has(group) { fail :already_closed(group) }

  @closed.add(group)
  @log.entries.push(:closed(group))
}

// Lets a closed group take newcomers again. If it has fallen behind in this stage, it's favored
// until it catches up.
pub fn Trial.reopen(edit self, group: Str) fails Refusal {
  claim succeeds == (@design.groups.has(group) and not (old self).is_open(group))
  claim if fails { identical(self, old self) }
  claim if fails refusal {
    refusal == if @design.groups.has(group) { :already_open(group) } else { :unknown_group(group) }
  }

  claim if succeeds {
    @has_logged(old self, :reopened(group)) and @has_switched_only(old self, group)
  }

  if not @design.groups.has(group) { fail :unknown_group(group) }
  if not @closed.has(group) { fail :already_open(group) }

  @closed.swap_remove(group)
  @log.entries.push(:reopened(group))
}

// Puts a whole revised design in force for later calls. It may add groups and levels after the old
// ones, and change the bias, the weights and the measure. A new stage starts level, since scores
// count only its own subjects, and adding a group needs one. It can't begin during the run-in.
//
// A weight or a measure that the design leaves out takes its default, so start from a copy of
// `trial.design`.
pub fn Trial.amend(edit self, revised: Design, begins_stage: Bool) fails Refusal {
  spec asked = Amendment { design: revised, begins_stage }
  spec is_too_soon = begins_stage and (old self).is_run_in()

  claim succeeds == (asked.may_revise(old @design) and not is_too_soon)
  claim if fails { identical(self, old self) }
  claim if fails refusal {
    match refusal {
      :bad_amendment(error) => error.is_true_of(@design, asked)
      :run_in_not_over => is_too_soon and asked.may_revise(@design)
      else => false
    }
  }

  claim if succeeds {
    @has_logged(old self, :amended(asked))
      and identical(@design, revised)
      and @stage() == (old self).stage() + Int(begins_stage)
      and identical(@subjects(), (old self).subjects())
  }

  // New groups start open, and the others stay as they were.
  claim if succeeds {
    every group in revised.groups {
      @is_open(group) == ((old self).is_open(group) or not (old @design).groups.has(group))
    }
  }

  amendment = Amendment { design: revised, begins_stage }
  amendment.check(@design) catch error { fail :bad_amendment(error) }
  if begins_stage and @is_run_in() { fail :run_in_not_over }

  @put_in_force(amendment)
}

fn Trial.put_in_force(edit self, take amendment: Amendment) {
  proved require amendment.may_revise(@design)

  @design = amendment.design
  if amendment.begins_stage { @roster.begin_stage() }
  @log.entries.push(:amended(amendment))
}

// Checks a log by making each of its decisions again, and returns the trial that it describes,
// ready to carry on. It fails at the first entry that no version of a trial would have written.
pub fn Trial.replay(log: AuditLog) -> Trial fails ReplayError {
  claim succeeds == (log.design.is_sound() and follows_method(log.design, log.entries))
  claim if succeeds { identical(result.log, log) }

  // An error points at the first thing that's wrong.
  claim if fails error { error.is_first_fault_of(log) }

  // An auditor can be handed any log. The exceptions work out scores, which could overflow in a log
  // that records a trillion traits.
  claim never panics except [
    decision.score_groups,
    decision.trait_scores,
    imbalance.variances,
    prelude.Slice.sum,
  ]

  var trial = Trial.new(log.design) catch error { fail :bad_design(error) }
  for at, entry in log.entries {
    invariant identical(trial.log.entries, log.entries[..at])

    trial.redo(entry) catch refusal { fail :refused(at, refusal) }
    if trial.log.entries[at] is :assigned(expected) and entry != :assigned(expected) {
      fail :wrong_decision(at, expected)
    }
  }

  trial
}

// Makes the change that an entry records. It doesn't look at a decision's scores, odds or group.
// Older logs have to replay, so it allows an empty or padded id, and a stage during the run-in.
fn Trial.redo(edit self, entry: Entry) fails Refusal {
  claim if may_follow(@log.design, old @log.entries, entry) {
    succeeds and @has_logged(old self, entry)
  }

  claim if fails refusal { refusal.is_true_of(@log.design, old @log.entries, entry) }

  // It logs the same entry, except that a decision has the odds and the group that it should.
  claim if succeeds {
    if entry is :assigned(made) {
      @log.entries.last() is some(:assigned(again))
        and @has_logged(old self, :assigned(again))
        and identical(again, Decision { ..made, odds: again.odds, group: again.group })
    } else {
      @has_logged(old self, entry)
    }
  }

  match entry {
    :assigned(made) => {
      spec earlier = @log.entries
      again = @enroll(made.subject, made.traits, made.draw)
      prove if may_follow(@log.design, earlier, entry) { identical(again, made) } by {
        open = open_after(@log.design, earlier)
        is_run_in = is_run_in_after(@log.design, earlier)
        only_one_decision_is_right(
          @design,
          subjects_after(earlier),
          @stage(),
          open,
          is_run_in,
          again,
          made,
        )
      }
    }
    :corrected(correction) => @correct(correction.subject, correction.traits)
    :withdrawn(id) => @withdraw(id)
    :reinstated(id) => @reinstate(id)
    :closed(group) => @close(group)
    :reopened(group) => @reopen(group)
    :amended(amendment) => {
      amendment.check(@design) catch error { fail :bad_amendment(error) }
      @put_in_force(amendment)
    }
  }
}

// Whether the error is about something that's wrong in the log, and all is well before that.
spec fn ReplayError.is_first_fault_of(self, log: AuditLog) -> Bool {
  match self {
    :bad_design(error) => log.design.has_fault(error)
    :refused(at, refusal) => is_first_wrong_entry(log, at)
      and refusal.is_true_of(log.design, log.entries[..at], log.entries[at])
    :wrong_decision(at, expected) => is_first_wrong_entry(log, at)
      and may_follow(log.design, log.entries[..at], :assigned(expected))
      and log.entries[at] is :assigned(made)
      and expected == Decision { ..made, odds: expected.odds, group: expected.group }
  }
}

// Whether this is really something that's wrong with an entry, after the earlier ones.
spec fn Refusal.is_true_of(self, original: Design, earlier: [Entry], entry: Entry) -> Bool {
  design = design_after(original, earlier)
  subjects = subjects_after(earlier)
  match (entry, self) {
    (:assigned(made), :already_assigned(id)) => id == made.subject and subjects.has(id)
    (:assigned(made), :bad_traits(error)) => error.is_true_of(design, made.traits)
    (:assigned(_), :no_open_group) => open_after(original, earlier).is_empty()
    (:corrected(change), :unknown_subject(id)) => id == change.subject and not subjects.has(id)
    (:corrected(change), :bad_traits(error)) => error.is_true_of(design, change.traits)
    (:withdrawn(named) | :reinstated(named), :unknown_subject(id)) =>
      id == named and not subjects.has(id)
    (:withdrawn(named), :already_withdrawn(id)) =>
      id == named and subjects.get(id) is some(subject) and not subject.is_active
    (:reinstated(named), :already_active(id)) =>
      id == named and subjects.get(id) is some(subject) and subject.is_active
    (:closed(named) | :reopened(named), :unknown_group(group)) =>
      group == named and not design.groups.has(group)
    (:closed(named), :already_closed(group)) => group == named and is_closed_after(earlier, group)
    (:reopened(named), :already_open(group)) =>
      group == named and open_after(original, earlier).has(group)
    (:amended(amendment), :bad_amendment(error)) => error.is_true_of(design, amendment)
    else => false
  }
}

// Whether a newcomer may have this id.
spec fn is_fit_id(id: Str) -> Bool { not id.is_empty() and unicode.trim(id) == id }

spec fn is_first_wrong_entry(log: AuditLog, at: Size) -> Bool {
  at < log.entries.size
    and follows_method(log.design, log.entries[..at])
    and not may_follow(log.design, log.entries[..at], log.entries[at])
}

// Whether the log is an earlier trial's, with one more entry.
spec fn Trial.has_logged(self, earlier: Trial, entry: Entry) -> Bool {
  identical(@log.entries, earlier.log.entries + [entry])
}

// Whether all but the log is as in an earlier trial, except that this id is now this subject.
spec fn Trial.has_changed_only(self, earlier: Trial, id: Str, subject: Subject) -> Bool {
  identical(@design, earlier.design)
    and @stage() == earlier.stage()
    and identical(@closed, earlier.closed)
    and identical(@roster.subjects.get(id), some(subject))
    and every other: Text {
      other == id or identical(@roster.subjects.get(other), earlier.roster.subjects.get(other))
    }
}

// Whether all but the log is as in an earlier trial, except that this group opened or closed.
spec fn Trial.has_switched_only(self, earlier: Trial, group: Str) -> Bool {
  identical(@design, earlier.design)
    and identical(@roster, earlier.roster)
    and every name: Text { (@is_open(name) != earlier.is_open(name)) == (name == group) }
}
