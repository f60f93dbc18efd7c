// Assigns the subjects of an experiment to groups by minimization: a biased coin that favors
// whichever group best evens out many traits at once.
//
//     var trial = Trial.new(design)
//     decision = trial.assign("ann", traits, Draw.units(Random.below(draw_count)))
//
// A call that's refused changes nothing, and every other change is added to the trial's log.
// This file has the public names. core/trial.stet has the calls, and core/replay.stet the replay.

pub module

import ./core/amendment as amendments
import ./core/audit
import ./core/coin
import ./core/decision
import ./core/design as designs
import ./core/imbalance
import ./core/refusal
import ./core/roster
import ./core/trial

// The trial itself, and why it refuses a call.
pub type Trial = trial.Trial
pub type Refusal = refusal.Refusal

// Setting up a trial.
pub type Design = designs.Design
pub type Trait = designs.Trait
pub type Weight = designs.Weight
pub type RunIn = designs.RunIn
pub type Measure = imbalance.Measure
pub type Probability = coin.Probability
pub type Bias = coin.Bias
pub type DesignError = designs.DesignError

// Assigning a subject.
pub type Traits = designs.Traits
pub type Fraction = coin.Fraction
pub type Draw = coin.Draw
pub type Decision = decision.Decision
pub type Odds = decision.Odds
pub type TraitError = designs.TraitError

// Changing a running trial.
pub type Amendment = amendments.Amendment
pub type AmendmentError = amendments.AmendmentError

// Looking back.
pub type Subject = roster.Subject
pub type AuditLog = audit.AuditLog
pub type Entry = audit.Entry
pub type Correction = audit.Correction
pub type ReplayError = trial.ReplayError

// How many different draws there are.
pub const draw_count = coin.draw_count

// The coin and its claims both go by that count, so it has to be the true one. Then each number
// from `Random.below(draw_count)` makes a draw, and no draw is left out.
claim draw_count == 1_000_000_000_000_000

claim every units: Int {
  (Draw.of(Fraction.units(units)) is not none) == (0 <= units < draw_count)
}

// Reads a draw such as "0.37". It's none unless that's at least 0, below 1, and exact in 15 places.
pub fn draw_from_text(text: Str) -> Draw? {
  claim (result is not none) == (Fraction.read(text) is some(number) and 0 <= number < 1)
  claim if result is some(draw) { Fraction.read(text) == Fraction.units(draw.units) }

  Draw.of(try Fraction.read(text))
}

// Keeps the first 15 places of a random float. It's none unless that's at least 0 and below 1.
pub fn draw_from_float(number: F64) -> Draw? {
  if number < 0.0 { return none }  // Rounding would turn a tiny negative number into 0.
  Draw.of(try Fraction.from_float(number, :down))
}
