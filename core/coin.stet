// The biased coin. It turns scores into odds, and a supplied number into a choice.
//
// Odds are whole numbers of tickets in a lottery, so they're exact, and a replay on any machine
// gets the same ones.
//
// Three rules say what `deal_tickets` has to deal, and each has its own job.
// - `is_fair` is what SPEC.md promises. It's the only one that also holds in a run-in.
// - `has_chosen_odds` gives each group's chance, as a share of all the tickets.
// - `tickets_for` gives the very numbers, which a replay compares.
// The last is enough to fix the answer. But it mirrors the code and could share a slip with it, so
// the other two check what the numbers mean. The lemmas `sole_best_gets_the_bias` and
// `ties_keep_the_bias` add no rule, and only draw out what those two imply.

pub type Probability = Decimal(6)

// The chance that the best group gets. It's never 1, since the others have to keep some.
pub type Bias = Probability where 0 < it < 1

// Fifteen places are the most that survive a JSON reader that uses floats.
pub type Fraction = Decimal(15)

// The caller's random number.
pub type Draw = Fraction where 0 <= it < 1

// How much imbalance a placement would leave. Lower is better.
pub type Score = i128

// How many different draws there are.
pub const draw_count = 1_000_000_000_000_000

// A lottery among n groups has up to a million times n squared tickets. Much past this limit,
// there would be more tickets than draws, and some tickets could never win.
pub const max_groups = 30_000

// A probability of 1, in a Probability's units. Only the code uses this. Claims and spec functions
// write out 1_000_000, so that a slip here doesn't change the rule too.
const certainty = 1_000_000

type GroupCount = Int where 1 <= it <= max_groups

// Whether the bias gives the best of these groups at least an even share.
pub fn is_at_least_even(bias: Bias, groups: GroupCount) -> Bool { bias.units * groups >= certainty }

// Whether the bias gives the best of these groups more than an even share.
pub fn is_above_even(bias: Bias, groups: GroupCount) -> Bool { bias.units * groups > certainty }

// Equal scores get equal odds, a worse score never gets better odds, and every score gets some.
pub spec fn is_fair(scores: [Score], tickets: [Int]) -> Bool {
  tickets.size == scores.size and every i in 0..scores.size {
    tickets[i] > 0 and every j in 0..scores.size {
      if scores[i] <= scores[j] { tickets[i] >= tickets[j] }
    }
  }
}

// Whether no score is lower than this one.
spec fn is_best(scores: [Score], score: Score) -> Bool {
  every other in scores { score <= other }
}

spec fn best_count(scores: [Score]) -> Int { scores.count(score => is_best(scores, score)) }

// Every group's chance, however many tie for best. A group that isn't best gets an even part of
// what the bias leaves. The best groups split the bias and their own parts. If the bias is below an
// even share, all of the groups get the same.
pub spec fn has_chosen_odds(scores: [Score], tickets: [Int], bias: Bias) -> Bool {
  others = scores.size - 1
  tied = best_count(scores)
  rest = 1_000_000 - bias.units
  tickets.size == scores.size and every at, held in tickets {
    if bias.units * scores.size < 1_000_000 {
      held * scores.size == tickets.sum()
    } else if is_best(scores, scores[at]) {
      held * tied * others * 1_000_000 == (bias.units * others + rest * (tied - 1)) * tickets.sum()
    } else {
      held * others * 1_000_000 == rest * tickets.sum()
    }
  }
}

// The very numbers that a log records for those odds. A replay compares them exactly, so dealing
// the same odds in other numbers would make every saved log fail.
pub spec fn tickets_for(scores: [Score], bias: Bias) -> [Int] {
  scores.map(score => ticket_count(scores.size, best_count(scores), is_best(scores, score), bias))
}

spec fn ticket_count(groups: Int, tied: Int, is_among_best: Bool, bias: Bias) -> Int {
  if tied == groups or bias.units * groups < 1_000_000 { return 1 }
  rest = 1_000_000 - bias.units
  if is_among_best { bias.units * (groups - 1) + rest * (tied - 1) } else { rest * tied }
}

// Returns the number of tickets that each score gets.
pub fn deal_tickets(scores: [Score], bias: Bias) -> List<Int> {
  require 1 <= scores.size <= max_groups
  claim is_fair(scores, result)
  claim has_chosen_odds(scores, result, bias)
  claim result == tickets_for(scores, bias)
  claim result.sum() <= draw_count

  best = scores.min() else panic("there's at least one score")
  tied = scores.count(score => score == best)
  shares = shares_of(bias, scores.size, tied)
  tickets = scores.map(score => if score == best { shares.best } else { shares.other })

  // The code's test for a best score agrees with the rule's.
  prove every score in scores { is_best(scores, score) == (score == best) }
  prove best_count(scores) == tied
  prove tickets.sum() == shares.total(scores.size, tied)

  tickets
}

// The tickets for each of the groups that tie for best, and for each other group.
data Shares { best: Int, other: Int }

spec fn Shares.total(self, groups: Int, tied: Int) -> Int {
  tied * @best + (groups - tied) * @other
}

// One of the tied groups is the favorite and gets the bias, and all the remaining groups split
// what's left. Each tied group gets the average of that, over which of them is the favorite.
fn shares_of(bias: Bias, groups: GroupCount, tied: GroupCount) -> Shares {
  require tied <= groups
  claim result.best == ticket_count(groups, tied, true, bias)
  claim result.other == ticket_count(groups, tied, false, bias)
  claim 0 < result.other <= result.best and result.total(groups, tied) <= draw_count
  claim if bias.units * groups < 1_000_000 {
    result.best == result.other
  } else {
    result.best * tied * (groups - 1) * 1_000_000
      == (bias.units * (groups - 1) + (1_000_000 - bias.units) * (tied - 1))
        * result.total(groups, tied)
  }

  claim if tied < groups and bias.units * groups >= 1_000_000 {
    result.other * (groups - 1) * 1_000_000 == (1_000_000 - bias.units) * result.total(groups, tied)
  }

  // A bias that's below an even share would favor the worse groups.
  if tied == groups or not is_at_least_even(bias, groups) { return Shares { best: 1, other: 1 } }

  rest = certainty - bias.units
  Shares { best: bias.units * (groups - 1) + rest * (tied - 1), other: rest * tied }
}

// Whether the draw lands in a holder's part of the line from 0 to 1, when the holders divide that
// line, in order, in proportion to their tickets.
pub spec fn lands_on(draw: Draw, tickets: [Int], at: Int) -> Bool {
  0 <= at < tickets.size
    and tickets[..at].sum() * draw_count <= draw.units * tickets.sum()
    and draw.units * tickets.sum() < tickets[..at + 1].sum() * draw_count
}

// Returns the position of the holder whose ticket is drawn.
pub fn pick(tickets: [Int], draw: Draw) -> Size {
  require not tickets.is_empty(), tickets.all(held => held > 0)
  claim lands_on(draw, tickets, result)

  winning_ticket = Int(i128(draw.units) * tickets.sum() / draw_count)
  var passed = 0
  for at, held in tickets {
    invariant passed == tickets[..at].sum() and passed <= winning_ticket

    passed += held
    if winning_ticket < passed { return at }
  }

  panic("a draw is below 1, so someone holds its ticket")
}

// The units of the lowest draw that reaches a holder's tickets, or passes the last holder's.
pub spec fn first_draw_for(tickets: [Int], at: Int) -> Int {
  require 0 <= at <= tickets.size, tickets.sum() > 0

  (tickets[..at].sum() * draw_count + tickets.sum() - 1) / tickets.sum()
}

// Even the last holder's tickets begin before the draws run out.
pub proof fn every_holder_is_reached(tickets: [Int], at: Int) {
  require 0 <= at < tickets.size, 0 < tickets.sum() <= draw_count
  require every held in tickets { held > 0 }
  claim 0 <= first_draw_for(tickets, at) < draw_count
}

// A chance on paper is a real one: for each holder of a ticket, a draw picks them and nobody else.
pub proof fn every_holder_can_win(tickets: [Int], at: Int, draw: Draw) {
  require 0 <= at < tickets.size, 0 < tickets.sum() <= draw_count
  require every held in tickets { held > 0 }
  require draw.units == first_draw_for(tickets, at)
  claim every other in 0..tickets.size { lands_on(draw, tickets, other) == (other == at) }
}

// The holders' parts of the line don't overlap.
pub proof fn only_one_holder_wins(tickets: [Int], draw: Draw) {
  require every held in tickets { held > 0 }
  claim every i in 0..tickets.size {
    every j in 0..tickets.size {
      if lands_on(draw, tickets, i) and lands_on(draw, tickets, j) { i == j }
    }
  }
}

// The recorded odds are the real ones. The draws that pick a holder are one unbroken run, whose
// length is less than one draw away from the holder's share of all the draws.
pub proof fn draws_match_tickets(tickets: [Int], at: Int) {
  require 0 <= at < tickets.size, tickets.sum() > 0
  require every held in tickets { held > 0 }

  spec from = first_draw_for(tickets, at)
  spec to = first_draw_for(tickets, at + 1)

  claim 0 <= from <= to <= draw_count
  claim every draw: Draw { lands_on(draw, tickets, at) == (from <= draw.units < to) }
  claim ((to - from) * tickets.sum() - tickets[at] * draw_count).abs() < tickets.sum()
}

// A group that's best by itself gets exactly the bias, unless that's below an even share.
pub proof fn sole_best_gets_the_bias(scores: [Score], tickets: [Int], bias: Bias, best: Int) {
  require has_chosen_odds(scores, tickets, bias)
  require 0 <= best < scores.size, scores.size > 1, bias.units * scores.size >= 1_000_000
  require every at, score in scores { at == best or scores[best] < score }
  claim tickets[best] * 1_000_000 == bias.units * tickets.sum()

  prove best_count(scores) == 1
}

// A tie doesn't cancel the bias. If it's above an even share, then a best group is always likelier
// than a worse one, and the best groups together have at least the bias.
pub proof fn ties_keep_the_bias(
  scores: [Score],
  tickets: [Int],
  bias: Bias,
  best: Int,
  worse: Int,
) {
  require is_fair(scores, tickets), has_chosen_odds(scores, tickets, bias)
  require 0 <= best < scores.size, 0 <= worse < scores.size
  require is_best(scores, scores[best]), scores[best] < scores[worse]
  require bias.units * scores.size > 1_000_000
  claim tickets[best] > tickets[worse]
  claim best_count(scores) * tickets[best] * 1_000_000 >= bias.units * tickets.sum()
}
