// Minimization itself: scores each open group for a newcomer, and lets the coin choose one.
import ./coin {
  Bias, Draw, Score, deal_tickets, draw_count, favors_best, has_chosen_odds, is_fair, lands_on,
  max_groups, only_one_holder_wins, pick, tickets_for,
}
import ./design { Design, Trait, Traits, has_no_repeats }
import ./imbalance { Measure, fuller_is_never_more_even, imbalance_after, imbalances }
import ./roster { Roster, Subject, TraitLevel, in_stage, only_the_stage_is_counted, stage_recount }

// One open group's part in a decision. Its chance is its share of all of the groups' tickets.
pub data Odds { group: Text, score: Score, tickets: Int }

// How one subject was placed. The odds list the groups that were open, in the design's order.
pub data Decision { subject: Text, traits: Traits, odds: List<Odds>, draw: Draw, group: Text }

// The probability that the subject had of being placed in a group. It's 0 if that wasn't open.
pub fn Decision.chance_of(self, group: Str) -> F64 {
  claim if not @odds.any(odds => odds.group == group) { result == 0.0 }
  claim if @is_lottery() {
    every odds in @odds {
      if odds.group == group {
        is_share(result, odds.tickets, @odds.sum(each => each.tickets))
      }
    }
  }

  own = @odds.first_where(odds => odds.group == group) else return 0.0

  // A log that hasn't been replayed can hold any tickets, whose sum may not fit in an Int.
  F64(own.tickets) / F64(@odds.sum(odds => i128(odds.tickets)))
}

// Whether each group is listed once and holds some tickets, and there's a draw for every ticket.
pub spec fn Decision.is_lottery(self) -> Bool {
  has_no_repeats(@odds.map(odds => odds.group))
    and (every odds in @odds { odds.tickets > 0 })
    and @odds.sum(odds => odds.tickets) <= draw_count
}

// Whether a float is this part of the whole, as a division rounds it. That's never down to 0.
pub spec fn is_share(chance: F64, part: Int, whole: Int) -> Bool {
  0 < part <= whole <= draw_count and chance == F64(part) / F64(whole) and 0.0 < chance <= 1.0
}

// Whether the odds are the coin's for the recorded scores, or one ticket each in the run-in, and
// the group is the one that the draw picks at those odds.
pub spec fn Decision.follows_coin(self, bias: Bias, is_run_in: Bool) -> Bool {
  scores = @odds.map(odds => odds.score)
  tickets = @odds.map(odds => odds.tickets)
  has_right_tickets = if is_run_in {
    every held in tickets { held == 1 }
  } else {
    tickets == tickets_for(scores, bias)
      and favors_best(scores, tickets, bias)
      and has_chosen_odds(scores, tickets, bias)
  }

  has_right_tickets
    and is_fair(scores, tickets)
    and tickets.sum() <= draw_count
    and any at, odds in @odds { odds.group == @group and lands_on(@draw, tickets, at) }
}

// Whether the odds list just the open groups, each with the score that a recount gives it.
pub spec fn Decision.is_scored_from(
  self,
  design: Design,
  subjects: SpecMap<Text, Subject>,
  stage: Int,
  open: [Text],
) -> Bool {
  @odds.size == open.size and every at, odds in @odds {
    odds.group == open[at] and odds.score == score_of(design, subjects, stage, open, @traits, at)
  }
}

// The score for placing a newcomer in one of the open groups. For each trait, it's how unevenly the
// stage's active subjects at the newcomer's level would then be spread, times the trait's weight.
pub spec fn score_of(
  design: Design,
  subjects: SpecMap<Text, Subject>,
  stage: Int,
  open: [Text],
  traits: Traits,
  at: Int,
) -> Int {
  design.traits.sum(each => trait_score(each, design.measure, subjects, stage, open, traits, at))
}

spec fn trait_score(
  balanced: Trait,
  measure: Measure,
  subjects: SpecMap<Text, Subject>,
  stage: Int,
  open: [Text],
  traits: Traits,
  at: Int,
) -> Int {
  if not 0 <= at < open.size { return 0 }
  level = traits.get(balanced.name) else return 0
  counts = open.map(group => stage_recount(subjects, stage, group, TraitLevel {
    trait_name: balanced.name,
    level,
  }))

  balanced.weight * imbalance_after(counts, at, measure)
}

pub fn decide(
  design: Design,
  roster: Roster,
  open: [Text],
  subject: Str,
  traits: Traits,
  draw: Draw,
  is_run_in: Bool,
) -> Decision {
  require 1 <= open.size <= max_groups
  claim result.subject == subject and identical(result.traits, traits) and result.draw == draw
  claim result.is_scored_from(design, SpecMap.of(roster.subjects), roster.stage(), open)
  claim result.follows_coin(design.bias, is_run_in) and open.has(result.group)

  scores = score_groups(design, roster, open, traits)
  tickets = if is_run_in { List.filled(open.size, 1) } else { deal_tickets(scores, design.bias) }
  odds = List.filled_by(open.size, at => Odds {
    group: open[at],
    score: scores[at],
    tickets: tickets[at],
  })

  Decision { subject, traits, odds, draw, group: open[pick(tickets, draw)] }
}

fn score_groups(design: Design, roster: Roster, open: [Text], traits: Traits) -> List<Score> {
  require not open.is_empty()
  claim result.size == open.size
  claim every at in 0..open.size {
    result[at] == score_of(design, SpecMap.of(roster.subjects), roster.stage(), open, traits, at)
  }

  // Only one trait's scores are held at a time, since there may be many traits and many groups.
  var scores = List.filled(open.size, Score(0))
  for done, balanced in design.traits {
    invariant scores.size == open.size and every at, score in scores {
      score == design.traits[..done].sum(each => {
        trait_score(
          each,
          design.measure,
          SpecMap.of(roster.subjects),
          roster.stage(),
          open,
          traits,
          at,
        )
      })
    }

    added = trait_scores(balanced, design.measure, roster, open, traits)
    scores = List.filled_by(open.size, at => scores[at] + added[at])
  }

  scores
}

// What one trait adds to each open group's score.
fn trait_scores(
  balanced: Trait,
  measure: Measure,
  roster: Roster,
  open: [Text],
  traits: Traits,
) -> List<Score> {
  require not open.is_empty()
  claim result.size == open.size
  claim every at in 0..open.size {
    result[at] == trait_score(
      balanced,
      measure,
      SpecMap.of(roster.subjects),
      roster.stage(),
      open,
      traits,
      at,
    )
  }

  level = traits.get(balanced.name) else panic("a newcomer's traits are checked first")
  counted = TraitLevel { trait_name: balanced.name, level }
  counts = open.map(group => roster.stage_tally(roster.stage(), group, counted))
  imbalances(counts, measure).map(left => left * balanced.weight)
}

pub proof fn fuller_never_scores_better(
  design: Design,
  subjects: SpecMap<Text, Subject>,
  stage: Int,
  open: [Text],
  traits: Traits,
  emptier: Int,
  fuller: Int,
) {
  require 0 <= emptier < open.size, 0 <= fuller < open.size
  require every trait_name, level in traits {
    stage_recount(subjects, stage, open[emptier], TraitLevel { trait_name, level })
      <= stage_recount(subjects, stage, open[fuller], TraitLevel { trait_name, level })
  }

  claim score_of(design, subjects, stage, open, traits, emptier)
    <= score_of(design, subjects, stage, open, traits, fuller)

  prove every each in design.traits {
    trait_score(each, design.measure, subjects, stage, open, traits, emptier)
      <= trait_score(each, design.measure, subjects, stage, open, traits, fuller)
  } by {
    if traits.get(each.name) is some(level) {
      counts = open.map(group => stage_recount(subjects, stage, group, TraitLevel {
        trait_name: each.name,
        level,
      }))

      fuller_is_never_more_even(counts, emptier, fuller, design.measure)
    }
  }
}

pub proof fn only_the_stage_is_scored(
  design: Design,
  a: SpecMap<Text, Subject>,
  b: SpecMap<Text, Subject>,
  stage: Int,
  open: [Text],
  traits: Traits,
) {
  require identical(in_stage(a, stage), in_stage(b, stage))
  claim every at in 0..open.size {
    score_of(design, a, stage, open, traits, at) == score_of(design, b, stage, open, traits, at)
  }

  prove every group: Text, counted: TraitLevel {
    stage_recount(a, stage, group, counted) == stage_recount(b, stage, group, counted)
  } by {
    only_the_stage_is_counted(a, b, stage, group, counted)
  }

  prove every at in 0..open.size {
    every each in design.traits {
      trait_score(each, design.measure, a, stage, open, traits, at)
        == trait_score(each, design.measure, b, stage, open, traits, at)
    }
  } by {
    if traits.get(each.name) is some(level) {
      prove open.map(group => stage_recount(a, stage, group, TraitLevel {
        trait_name: each.name,
        level,
      }))
        == open.map(group => stage_recount(b, stage, group, TraitLevel {
          trait_name: each.name,
          level,
        }))
    }
  }
}

// The method leaves no choice. A newcomer and a draw have only one right decision.
pub proof fn only_one_decision_is_right(
  design: Design,
  subjects: SpecMap<Text, Subject>,
  stage: Int,
  open: [Text],
  is_run_in: Bool,
  a: Decision,
  b: Decision,
) {
  require a.subject == b.subject, identical(a.traits, b.traits), a.draw == b.draw
  require a.is_scored_from(design, subjects, stage, open), a.follows_coin(design.bias, is_run_in)
  require b.is_scored_from(design, subjects, stage, open), b.follows_coin(design.bias, is_run_in)
  claim identical(a, b)

  tickets = a.odds.map(odds => odds.tickets)
  prove a.odds.map(odds => odds.score) == b.odds.map(odds => odds.score)
  only_one_holder_wins(tickets, a.draw)
}
