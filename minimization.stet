// Assigns the subjects of an experiment to groups by minimization: a biased coin that favors
// whichever group best evens out many traits at once.
//
//     var trial = Trial.new(design)
//     decision = trial.assign("ann", traits, Draw.units(Random.below(draw_count)))
//
// A call that's refused changes nothing, and every other change is added to the trial's log.

pub module

import ./core/audit
import ./core/coin
import ./core/decision { decide }
import ./core/design as designs { has_no_repeats }
import ./core/imbalance
import ./core/roster { Cell, Roster, recount }

// Setting up a trial.
pub type Design = designs.Design
pub type Trait = designs.Trait
pub type Weight = designs.Weight
pub type Measure = imbalance.Measure
pub type Probability = coin.Probability
pub type Bias = coin.Bias
pub type DesignError = designs.DesignError

// Assigning a subject.
pub type Traits = designs.Traits
pub type Fraction = coin.Fraction
pub type Draw = coin.Draw
pub type Decision = decision.Decision
pub type Odds = decision.Odds
pub type TraitError = designs.TraitError

// Looking back.
pub type Subject = roster.Subject
pub type AuditLog = audit.AuditLog
pub type Entry = audit.Entry
pub type Correction = audit.Correction

// How many different draws there are.
pub const draw_count = coin.draw_count

// Why a trial refused a call.
pub type Refusal =
  | already_assigned(Text)
  | unknown_subject(Text)
  | already_withdrawn(Text)
  | bad_traits(TraitError)

pub Refusal is Shown {
  fn text(self) -> Text {
    match self {
      :already_assigned(id) => "the subject '{id}' has already been assigned"
      :unknown_subject(id) => "no subject '{id}' has been assigned"
      :already_withdrawn(id) => "the subject '{id}' has already been withdrawn"
      :bad_traits(error) => "{error}"
    }
  }
}

pub type Trial { pub readonly log: AuditLog, roster: Roster }
  claim 2 <= @log.design.groups.size <= coin.max_groups and has_no_repeats(@log.design.groups)

  // Every decision in the log had fair odds, and its subject is still in the group that it drew.
  claim every entry in @log.entries {
    if entry is :assigned(made) {
      made.follows_coin(@log.design.bias)
        and @roster.subjects.get(made.subject)?.group == made.group
    }
  }

  // The log only grows, and nobody's assignment ever changes.
  claim every pub method {
    identical(@log.design, old @log.design)
      and (old @log.entries).is_prefix_of(@log.entries)
      and every id, subject in old @roster.subjects { @group_of(id) == subject.group }
  }

pub fn Trial.new(take design: Design) -> Trial fails DesignError {
  claim if succeeds {
    identical(result.log.design, old design)
      and result.log.entries.is_empty()
      and result.subjects().is_empty()
  }

  design.check()
  Trial { log: AuditLog { design: design, entries: [] }, roster: Roster.new() }
}

// Everyone who has been assigned, by id, in order of arrival.
pub fn Trial.subjects(self) -> read Map<Text, Subject> { @roster.subjects }

pub fn Trial.group_of(self, id: Str) -> Str? { (try @roster.subjects.get(id)).group }

// The number of active subjects in a group who have this level of a trait. It's none if the design
// doesn't have one of these names, so that a misspelling doesn't pass for a count of 0.
pub fn Trial.tally(self, group: Str, trait_name: Str, level: Str) -> Int? {
  claim if result is some(count) {
    count == recount(@subjects(), Cell { group, trait_name, level })
  }

  claim (result is not none)
    == (@log.design.groups.has(group)
      and @log.design.traits.any(each => each.name == trait_name and each.levels.has(level)))

  if not @log.design.groups.has(group) or not @log.design.has_level(trait_name, level) {
    return none
  }

  @roster.tally(Cell { group, trait_name, level })
}

// Places a newcomer, and returns their group along with the odds that each group had. The draw
// should be uniformly random, and unknown to whoever decides who arrives next.
pub fn Trial.assign(edit self, id: Str, traits: Traits, draw: Draw) -> Decision fails Refusal {
  claim succeeds == (not (old self).subjects().has(id) and @log.design.describes(traits))
  claim if fails { identical(self, old self) }
  claim if succeeds {
    result.subject == id
      and identical(result.traits, traits)
      and result.draw == draw
      and result.is_scored_from(@log.design, (old self).subjects(), @log.design.groups)
      and result.follows_coin(@log.design.bias)
  }

  claim if succeeds {
    @has_logged(old self, :assigned(result))
      and @has_changed_only(old self, id, Subject { group: result.group, traits })
  }

  if @roster.subjects.has(id) { fail :already_assigned(id) }
  @log.design.check_traits(traits) catch error { fail :bad_traits(error) }

  made = decide(@log.design, @roster, @log.design.groups, id, traits, draw)
  @roster.put(id, Subject { group: made.group, traits })
  @log.entries.push(:assigned(made))
  made
}

// Replaces all of a subject's traits. They stay in their group, and later decisions count them by
// the new traits. A withdrawn subject can be corrected too, and stays withdrawn.
pub fn Trial.correct(edit self, id: Str, traits: Traits) fails Refusal {
  claim succeeds == ((old self).subjects().has(id) and @log.design.describes(traits))
  claim if fails { identical(self, old self) }
  claim if succeeds {
    @has_logged(old self, :corrected(Correction { subject: id, traits }))
      and @has_changed_only(old self, id, Subject { ..(old self).subjects()[id], traits })
  }

  subject = @roster.subjects.get(id) else fail :unknown_subject(id)
  @log.design.check_traits(traits) catch error { fail :bad_traits(error) }

  @roster.put(id, Subject { ..subject, traits })
  @log.entries.push(:corrected(Correction { subject: id, traits }))
}

// Takes a subject out of the tallies. Their assignment stays on record, and their id stays in use,
// so that nobody can withdraw and enroll again for another draw.
pub fn Trial.withdraw(edit self, id: Str) fails Refusal {
  claim succeeds == ((old self).subjects().get(id) is some(subject) and subject.is_active)
  claim if fails { identical(self, old self) }
  claim if succeeds {
    @has_logged(old self, :withdrawn(id))
      and @has_changed_only(old self, id, Subject { ..(old self).subjects()[id], is_active: false })
  }

  subject = @roster.subjects.get(id) else fail :unknown_subject(id)
  if not subject.is_active { fail :already_withdrawn(id) }

  @roster.put(id, Subject { ..subject, is_active: false })
  @log.entries.push(:withdrawn(id))
}

// Whether the log is an earlier trial's, with one more entry.
spec fn Trial.has_logged(self, earlier: Trial, entry: Entry) -> Bool {
  identical(@log.entries, earlier.log.entries + [entry])
}

// Whether the subjects are an earlier trial's, except that this id is now this subject.
spec fn Trial.has_changed_only(self, earlier: Trial, id: Str, subject: Subject) -> Bool {
  identical(@roster.subjects.get(id), some(subject)) and every other: Text {
    other == id or identical(@roster.subjects.get(other), earlier.roster.subjects.get(other))
  }
}
