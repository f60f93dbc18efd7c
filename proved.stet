// Laws about what must never happen to an experimenter, which don't restate how scores and odds are
// worked out. This file is only here for its proofs, and the package's users can't import it.
import ./core/audit { copy_is_same_log }
import ./core/coin {
  every_holder_can_win, every_holder_is_reached, only_one_holder_wins, ties_keep_the_bias,
}
import ./core/decision { is_share, only_one_decision_is_right }
import ./core/history { is_run_in_after }
import ./core/roster { TraitLevel, in_stage, other_stages_are_left_alone, recount_up_to }
import ./core/scoring { fuller_never_scores_better, only_the_stage_is_scored }
import ./core/trial { standing_of }
import ./minimization { AuditLog, Design, Draw, Fraction, Traits, Trial, draw_count }

// The coin never pushes toward imbalance. If in this stage one group has no more active subjects
// than another at each of the newcomer's levels, then its odds are at least as good.
pub fn emptier_is_never_disfavored(
  edit trial: Trial,
  id: Str,
  traits: Traits,
  draw: Draw,
  emptier: Size,
  fuller: Size,
) -> Bool {
  claim result

  open = trial.open_groups()
  if emptier >= open.size or fuller >= open.size { return true }
  is_emptier = traits.all((name, level) => {
    fewer = trial.stage_tally(trial.stage(), open[emptier], name, level) else return false
    more = trial.stage_tally(trial.stage(), open[fuller], name, level) else return false
    fewer <= more
  })

  if not is_emptier { return true }
  decision = trial.assign(id, traits, draw) catch _ { return true }
  proof fuller_never_scores_better(standing_of(old trial), traits, emptier, fuller)
  decision.odds[emptier].tickets >= decision.odds[fuller].tickets
}

// No arrival's group is a foregone conclusion. For each open group, some draw places them there.
pub fn every_open_group_can_be_drawn(trial: Trial, id: Str, traits: Traits, at: Size) -> Bool {
  claim result

  var preview = copy trial, attempt = copy trial
  first = preview.assign(id, traits, 0) catch _ { return true }
  if at >= trial.open_groups().size { return true }

  tickets = first.odds.map(odds => odds.tickets)
  total = tickets.sum()
  units = Int((i128(tickets[..at].sum()) * draw_count + total - 1) / total)
  proof every_holder_is_reached(tickets, at)

  // A claim says nothing about a call that panics, so a draw that's out of range has to return.
  draw = Draw.of(Fraction.units(units)) else return false
  second = attempt.assign(id, traits, draw) catch _ { return false }
  prove second.odds.map(odds => odds.score) == first.odds.map(odds => odds.score)
  proof every_holder_can_win(tickets, at, draw)
  second.group == trial.open_groups()[at]
}

// `chance_of` tells the truth about a real decision. It's the share of the tickets that an open
// group held, which is above 0, and it's 0 for any other name.
pub fn chance_is_as_recorded(
  edit trial: Trial,
  id: Str,
  traits: Traits,
  draw: Draw,
  group: Str,
) -> ProofOnly<Bool> {
  claim result

  open = trial.open_groups()
  decision = trial.assign(id, traits, draw) catch _ { return proof_only(true) }
  chance = decision.chance_of(group)
  at = open.find(group) else return proof_only(chance == 0.0)
  proof_only(is_share(chance, decision.odds[at].tickets, decision.odds.sum(odds => odds.tickets)))
}

// `is_balancing` tells the truth. While it's true, a best group is always likelier than a worse
// one, and while it's false, all of the open groups have the same odds.
pub fn balancing_shows_in_the_odds(
  edit trial: Trial,
  id: Str,
  traits: Traits,
  draw: Draw,
  best: Size,
  other: Size,
) -> Bool {
  claim result

  is_balancing = trial.is_balancing()
  odds = (trial.assign(id, traits, draw) catch _ { return true }).odds
  if best >= odds.size or other >= odds.size { return true }
  if not is_balancing { return odds[best].tickets == odds[other].tickets }

  if odds.any(each => each.score < odds[best].score) or odds[best].score == odds[other].score {
    return true
  }

  proof ties_keep_the_bias(
    odds.map(each => each.score),
    odds.map(each => each.tickets),
    trial.design.bias,
    best,
    other,
  )
  odds[best].tickets > odds[other].tickets
}

// A newcomer in the run-in is as likely to join one open group as another, and whoever enrolls them
// can't sway that by their traits. With any others, the same draw gives the same group.
pub fn run_in_ignores_traits(
  trial: Trial,
  id: Str,
  traits: Traits,
  other_traits: Traits,
  draw: Draw,
) -> Bool {
  claim result

  if trial.stage() > 1 or trial.subjects().size >= trial.design.run_in { return true }
  var one = copy trial, other = copy trial
  first = one.assign(id, traits, draw) catch _ { return true }
  second = other.assign(id, other_traits, draw) catch _ { return true }
  spec tickets = first.odds.map(odds => odds.tickets)
  prove second.odds.map(odds => odds.tickets) == tickets
  proof only_one_holder_wins(tickets, draw)
  first.odds.map(odds => odds.group) == trial.open_groups()
    and first.odds.all(odds => odds.tickets == 1)
    and first.group == second.group
}

// A newcomer's odds never depend on anyone from an earlier stage. Two trials that agree on their
// design, their open groups and this stage's subjects decide alike, whoever else they've had.
pub fn earlier_stages_never_matter(
  edit a: Trial,
  edit b: Trial,
  id: Str,
  traits: Traits,
  draw: Draw,
) -> Bool {
  proved require identical(a.design, b.design),
    a.open_groups() == b.open_groups(),
    a.stage() == b.stage()
  proved require identical(
    in_stage(SpecMap.of(a.subjects()), a.stage()),
    in_stage(SpecMap.of(b.subjects()), b.stage()),
  )
  claim result

  spec (one, other) = (standing_of(a), standing_of(b))

  // The run-in counts every subject, but only in stage 1, when none is from an earlier stage.
  spec is_run_in = is_run_in_after(a.log.design, a.log.entries)
  prove if a.stage() == 1 {
    in_stage(one.subjects, 1).size == a.subjects().size
      and in_stage(other.subjects, 1).size == b.subjects().size
  }

  // So both trials are in the run-in, or neither is.
  prove is_run_in == is_run_in_after(b.log.design, b.log.entries)
  first = a.assign(id, traits, draw) catch _ { return true }
  second = b.assign(id, traits, draw) catch _ { return true }
  proof only_the_stage_is_scored(one, other, traits)
  proof only_one_decision_is_right(one, is_run_in, first, second)
  first == second
}

// So correcting, withdrawing or reinstating someone from an earlier stage never changes the next
// decision.
pub fn changing_an_earlier_subject_never_matters(
  trial: Trial,
  earlier: Str,
  corrected: Traits?,
  id: Str,
  traits: Traits,
  draw: Draw,
) -> Bool {
  claim result

  if trial.stage_of(earlier) == trial.stage() { return true }
  var changed = copy trial, untouched = copy trial
  if corrected is some(levels) {
    changed.correct(earlier, levels) catch _ { return true }
  } else if trial.subjects().get(earlier)?.is_active == true {
    changed.withdraw(earlier) catch _ { return true }
  } else {
    changed.reinstate(earlier) catch _ { return true }
  }

  spec before = SpecMap.of(trial.subjects())
  spec now = changed.subjects()[earlier]
  prove identical(SpecMap.of(changed.subjects()), before.with_entry(earlier, now))
  proof other_stages_are_left_alone(before, earlier, now, trial.stage())
  earlier_stages_never_matter(edit changed, edit untouched, id, traits, draw)
}

// A withdrawal made by mistake does no lasting harm. It can always be undone straight away, and the
// next newcomer is then placed just as if it had never happened, even in the run-in.
pub fn reinstating_undoes_a_withdrawal(
  trial: Trial,
  mistaken: Str,
  id: Str,
  traits: Traits,
  draw: Draw,
) -> Bool {
  claim result

  var undone = copy trial, untouched = copy trial
  undone.withdraw(mistaken) catch _ { return true }
  undone.reinstate(mistaken) catch _ { return false }
  prove identical(SpecMap.of(undone.subjects()), SpecMap.of(trial.subjects()))
  earlier_stages_never_matter(edit undone, edit untouched, id, traits, draw)
}

// No group has any catching up to do in a new stage, whether it's new or has fallen behind.
pub fn new_stage_starts_level(
  edit trial: Trial,
  revised: Design,
  id: Str,
  traits: Traits,
  draw: Draw,
  one: Size,
  other: Size,
) -> Bool {
  claim result

  trial.amend(revised, begins_stage: true) catch _ { return true }
  spec standing = standing_of(trial)
  odds = (trial.assign(id, traits, draw) catch _ { return true }).odds
  if one >= odds.size or other >= odds.size { return true }
  proof fuller_never_scores_better(standing, traits, one, other)
  odds[one].tickets >= odds[other].tickets
}

// Nobody is left out of the stages' tallies, or counted in two of them.
pub fn stage_tallies_add_up(trial: Trial, group: Str, trait_name: Str, level: Str) -> Bool {
  claim result

  whole = trial.tally(group, trait_name, level) else return true
  var total: i128 = 0
  for done in 0..trial.stage() {
    invariant total
      == recount_up_to(SpecMap.of(trial.subjects()), done, group, TraitLevel { trait_name, level })

    total += (trial.stage_tally(done + 1, group, trait_name, level) else return false)
  }

  total == whole
}

// A real log always replays, and rebuilds the trial that wrote it. That has the same subjects in
// the same order, with the same groups, stages, traits and withdrawals, and the same design, stage,
// open groups and tallies. It's balancing just if the original is.
pub fn replay_rebuilds_the_trial(trial: Trial) -> ProofOnly<Bool> {
  claim result

  rebuilt = Trial.replay(trial.log) catch _ { return proof_only(false) }
  proof_only(is_same_trial(rebuilt, trial))
}

spec fn is_same_trial(a: Trial, b: Trial) -> Bool {
  a.log == b.log
    and a.design == b.design
    and a.stage() == b.stage()
    and identical(a.subjects().entry_list(), b.subjects().entry_list())
    and a.open_groups() == b.open_groups()
    and a.is_balancing() == b.is_balancing()
    and every group: Text, trait_name: Text, level: Text {
      a.tally(group, trait_name, level) == b.tally(group, trait_name, level)
        and every stage in 1..=a.stage() {
          a.stage_tally(stage, group, trait_name, level)
            == b.stage_tally(stage, group, trait_name, level)
        }
    }
}

// The same goes for a log that's saved as JSON and read back, as it is for an audit or a restart.
pub fn saved_log_rebuilds_the_trial(trial: Trial) -> ProofOnly<Bool> {
  claim result

  log = AuditLog.from_json(trial.log.to_json()) catch _ { return proof_only(false) }
  proof copy_is_same_log(log, trial.log)
  rebuilt = Trial.replay(log) catch _ { return proof_only(false) }
  proof_only(is_same_trial(rebuilt, trial))
}

// Stopping and resuming never changes who goes where. The rebuilt trial takes or refuses the next
// newcomer just as the original would, with the same odds and the same group.
pub fn resumed_trial_decides_alike(trial: Trial, id: Str, traits: Traits, draw: Draw) -> Bool {
  claim result

  var original = copy trial
  var resumed = Trial.replay(trial.log) catch _ { return false }
  first = original.assign(id, traits, draw) catch _ {
    _ = resumed.assign(id, traits, draw) catch _ { return true }
    return false
  }

  second = resumed.assign(id, traits, draw) catch _ { return false }
  spec is_run_in = is_run_in_after(trial.log.design, trial.log.entries)
  proof only_one_decision_is_right(standing_of(trial), is_run_in, first, second)
  first == second
}
