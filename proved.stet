// Laws about what must never happen to an experimenter, which don't restate how scores and odds are
// worked out. This file is only here for its proofs, and the package's users can't import it.
import ./core/audit { copy_is_same_log }
import ./core/coin { every_holder_can_win, every_holder_is_reached }
import ./core/decision { fuller_never_scores_better, is_share, only_one_decision_is_right }
import ./core/roster { Cell }
import ./minimization { AuditLog, Draw, Fraction, Traits, Trial, draw_count }

// The coin never pushes toward imbalance. If in this stage one group has no more active subjects
// than another at each of the newcomer's levels, then its odds are at least as good.
pub fn emptier_is_never_disfavored(
  edit trial: Trial,
  id: Str,
  traits: Traits,
  draw: Draw,
  emptier: Size,
  fuller: Size,
) -> Bool {
  claim result

  open = trial.open_groups()
  if emptier >= open.size or fuller >= open.size { return true }
  is_emptier = traits.all((name, level) => {
    fewer = trial.stage_tally(trial.stage(), open[emptier], name, level) else return false
    more = trial.stage_tally(trial.stage(), open[fuller], name, level) else return false
    fewer <= more
  })

  if not is_emptier { return true }
  decision = trial.assign(id, traits, draw) catch _ { return true }
  proof fuller_never_scores_better(
    (old trial).design,
    SpecMap.of((old trial).subjects()),
    (old trial).stage(),
    open,
    traits,
    emptier,
    fuller,
  )
  decision.odds[emptier].tickets >= decision.odds[fuller].tickets
}

// No arrival's group is a foregone conclusion. For each open group, some draw places them there.
pub fn every_open_group_can_be_drawn(trial: Trial, id: Str, traits: Traits, at: Size) -> Bool {
  claim result

  var preview = copy trial, attempt = copy trial
  first = preview.assign(id, traits, 0) catch _ { return true }
  if at >= trial.open_groups().size { return true }

  tickets = first.odds.map(odds => odds.tickets)
  total = tickets.sum()
  units = Int((i128(tickets[..at].sum()) * draw_count + total - 1) / total)
  proof every_holder_is_reached(tickets, at)

  // A claim says nothing about a call that panics, so a draw that's out of range has to return.
  draw = Draw.of(Fraction.units(units)) else return false
  second = attempt.assign(id, traits, draw) catch _ { return false }
  prove second.odds.map(odds => odds.score) == first.odds.map(odds => odds.score)
  proof every_holder_can_win(tickets, at, draw)
  second.group == trial.open_groups()[at]
}

// `chance_of` tells the truth about a real decision. It's the share of the tickets that an open
// group held, which is above 0, and it's 0 for any other name.
pub fn chance_is_as_recorded(
  edit trial: Trial,
  id: Str,
  traits: Traits,
  draw: Draw,
  group: Str,
) -> ProofOnly<Bool> {
  claim result

  open = trial.open_groups()
  decision = trial.assign(id, traits, draw) catch _ { return proof_only(true) }
  chance = decision.chance_of(group)
  at = open.find(group) else return proof_only(chance == 0.0)
  proof_only(is_share(chance, decision.odds[at].tickets, decision.odds.sum(odds => odds.tickets)))
}

// A real log always replays, and rebuilds the trial that wrote it. That has the same subjects in
// the same order, with the same groups, stages, traits and withdrawals, and the same design, stage,
// open groups and tallies.
pub fn replay_rebuilds_the_trial(trial: Trial) -> ProofOnly<Bool> {
  claim result

  rebuilt = Trial.replay(trial.log) catch _ { return proof_only(false) }
  proof_only(is_same_trial(rebuilt, trial))
}

spec fn is_same_trial(a: Trial, b: Trial) -> Bool {
  a.log == b.log
    and a.design == b.design
    and a.stage() == b.stage()
    and identical(a.subjects().entry_list(), b.subjects().entry_list())
    and a.open_groups() == b.open_groups()
    and every cell: Cell {
      a.tally(cell.group, cell.trait_name, cell.level)
          == b.tally(cell.group, cell.trait_name, cell.level)
        and every stage in 1..=a.stage() {
          a.stage_tally(stage, cell.group, cell.trait_name, cell.level)
            == b.stage_tally(stage, cell.group, cell.trait_name, cell.level)
        }
    }
}

// The same goes for a log that's saved as JSON and read back, as it is for an audit or a restart.
pub fn saved_log_rebuilds_the_trial(trial: Trial) -> ProofOnly<Bool> {
  claim result

  log = AuditLog.from_json(trial.log.to_json()) catch _ { return proof_only(false) }
  proof copy_is_same_log(log, trial.log)
  rebuilt = Trial.replay(log) catch _ { return proof_only(false) }
  proof_only(is_same_trial(rebuilt, trial))
}

// Stopping and resuming never changes who goes where. The rebuilt trial takes or refuses the next
// newcomer just as the original would, with the same odds and the same group.
pub fn resumed_trial_decides_alike(trial: Trial, id: Str, traits: Traits, draw: Draw) -> Bool {
  claim result

  var original = copy trial
  var resumed = Trial.replay(trial.log) catch _ { return false }
  first = original.assign(id, traits, draw) catch _ {
    _ = resumed.assign(id, traits, draw) catch _ { return true }
    return false
  }

  second = resumed.assign(id, traits, draw) catch _ { return false }
  proof only_one_decision_is_right(
    trial.design,
    SpecMap.of(trial.subjects()),
    trial.stage(),
    trial.open_groups(),
    first,
    second,
  )
  first == second
}
