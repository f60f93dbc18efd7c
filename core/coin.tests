test deal_tickets {
  [1, 3], 0.8      => [800_000, 200_000]
  [5, 2, 9], 0.8   => [200_000, 1_600_000, 200_000]
  [4, 4, 4], 0.8   => [1, 1, 1]
  [7], 0.8         => [1]
  [0, 1], 0.5      => [500_000, 500_000]
  [0, 1], 0.999999 => [999_999, 1]
}

test "two best groups each beat a third, though half of the bias is less than what's left" {
  expect deal_tickets([0, 0, 1], 0.6) == [1_600_000, 1_600_000, 800_000]
}

test "groups that tie for best pool their shares, wherever they stand" {
  expect deal_tickets([2, 7, 2, 3, 2], 0.8) == [3_600_000, 600_000, 3_600_000, 600_000, 3_600_000]
  expect deal_tickets([7, 7, 2], 0.8) == [200_000, 200_000, 1_600_000]
}

test "the weakest bias still favors the groups that tie for best" {
  expect deal_tickets([0, 0, 1], 0.333334) == [1_333_334, 1_333_334, 1_333_332]
}

test "a bias below an even share gives even odds" { expect deal_tickets([0, 1], 0.4) == [1, 1] }

test pick {
  [4, 1], 0                    => 0
  [4, 1], 0.799999999999999    => 0
  [4, 1], 0.8                  => 1
  [4, 1], 0.999999999999999    => 1
  [29, 71], 0.29               => 1
  [1, 1, 1], 0.333333333333333 => 0
  [1, 1, 1], 0.333333333333334 => 1
  [1], 0.5                     => 0
}

test "evenly spread draws pick each holder in proportion to its tickets" {
  tickets = deal_tickets([3, 1, 1, 8], 0.7)
  var wins = [0, 0, 0, 0]
  for step in 0..1000 {
    wins[pick(tickets, Fraction.units(draw_count / 1000 * step))] += 1
  }

  expect wins == [100, 400, 400, 100]
}

test "the largest lottery, at the strongest bias, still lets its worst group win" {
  scores = List.filled_by(max_groups, at => i128(Int(at == max_groups - 1)))
  tickets = deal_tickets(scores, 0.999999)
  expect tickets.sum() <= draw_count
  expect pick(tickets, 0.999999999999999) == max_groups - 1
}
