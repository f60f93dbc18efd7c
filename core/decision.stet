// Minimization itself: scores each open group for a newcomer, and lets the coin choose one.
import ./coin {
  Bias, Draw, Score, deal_tickets, draw_count, has_chosen_odds, is_fair, lands_on, max_groups,
  only_one_holder_wins, pick, tickets_for,
}
import ./design { Design, Traits, has_no_repeats }
import ./roster { Roster }
import ./scoring { Standing, score_groups }

// One open group's part in a decision. Its chance is its share of all of the groups' tickets.
pub data Odds { group: Text, score: Score, tickets: Int }

// How one subject was placed. The odds list the groups that were open, in the design's order.
pub data Decision { subject: Text, traits: Traits, odds: List<Odds>, draw: Draw, group: Text }

// The probability that the subject had of being placed in a group. It's 0 if that wasn't open.
pub fn Decision.chance_of(self, group: Str) -> F64 {
  claim if not @odds.any(odds => odds.group == group) { result == 0.0 }
  claim if @is_lottery() {
    every odds in @odds {
      if odds.group == group {
        is_share(result, odds.tickets, @odds.sum(each => each.tickets))
      }
    }
  }

  own = @odds.first_where(odds => odds.group == group) else return 0.0

  // A log that hasn't been replayed can hold any tickets, whose sum may not fit in an Int.
  F64(own.tickets) / F64(@odds.sum(odds => i128(odds.tickets)))
}

// Whether each group is listed once and holds some tickets, and there's a draw for every ticket.
pub spec fn Decision.is_lottery(self) -> Bool {
  has_no_repeats(@odds.map(odds => odds.group))
    and (every odds in @odds { odds.tickets > 0 })
    and @odds.sum(odds => odds.tickets) <= draw_count
}

// Whether a float is this part of the whole, as a division rounds it. That's never down to 0.
pub spec fn is_share(chance: F64, part: Int, whole: Int) -> Bool {
  0 < part <= whole <= draw_count and chance == F64(part) / F64(whole) and 0.0 < chance <= 1.0
}

// Whether the odds are the coin's for the recorded scores, or one ticket each in the run-in, and
// the group is the one that the draw picks at those odds. coin.stet says how its three rules for
// the odds relate.
pub spec fn Decision.follows_coin(self, bias: Bias, is_run_in: Bool) -> Bool {
  scores = @odds.map(odds => odds.score)
  tickets = @odds.map(odds => odds.tickets)
  has_right_tickets = if is_run_in {
    every held in tickets { held == 1 }
  } else {
    has_chosen_odds(scores, tickets, bias) and tickets == tickets_for(scores, bias)
  }

  has_right_tickets
    and is_fair(scores, tickets)
    and tickets.sum() <= draw_count
    and any at, odds in @odds { odds.group == @group and lands_on(@draw, tickets, at) }
}

// Whether the odds list just the open groups, each with the score that a recount gives it.
internal spec fn Decision.is_scored_from(self, standing: Standing) -> Bool {
  @odds.size == standing.open.size and every at, odds in @odds {
    odds.group == standing.open[at] and odds.score == standing.score(@traits, at)
  }
}

// Works out where a newcomer goes, and changes nothing. Their traits have to be checked first.
pub fn decide(
  design: Design,
  roster: Roster,
  open: [Text],
  subject: Str,
  traits: Traits,
  draw: Draw,
  is_run_in: Bool,
) -> Decision {
  require 1 <= open.size <= max_groups
  claim result.subject == subject and identical(result.traits, traits) and result.draw == draw
  claim result.is_scored_from(Standing.of(design, roster, open))
  claim result.follows_coin(design.bias, is_run_in) and open.has(result.group)

  scores = score_groups(design, roster, open, traits)
  tickets = if is_run_in { List.filled(open.size, 1) } else { deal_tickets(scores, design.bias) }
  odds = List.filled_by(open.size, at => Odds {
    group: open[at],
    score: scores[at],
    tickets: tickets[at],
  })

  Decision { subject, traits, odds, draw, group: open[pick(tickets, draw)] }
}

// The method leaves no choice. A newcomer and a draw have only one right decision.
pub proof fn only_one_decision_is_right(
  standing: Standing,
  is_run_in: Bool,
  a: Decision,
  b: Decision,
) {
  require a.subject == b.subject, identical(a.traits, b.traits), a.draw == b.draw
  require a.is_scored_from(standing), a.follows_coin(standing.design.bias, is_run_in)
  require b.is_scored_from(standing), b.follows_coin(standing.design.bias, is_run_in)
  claim identical(a, b)

  tickets = a.odds.map(odds => odds.tickets)
  prove a.odds.map(odds => odds.score) == b.odds.map(odds => odds.score)
  only_one_holder_wins(tickets, a.draw)
}
