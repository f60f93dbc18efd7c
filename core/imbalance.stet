// Measures how uneven the groups would be in one trait, for each place that a newcomer could go.
import ./coin { Score }

// How to measure the unevenness of some counts.
// - range: the largest count minus the smallest.
// - variance: their variance, times the square of how many there are, so that it's a whole number.
pub type Measure = range | variance

spec fn largest(counts: [Int]) -> Int {
  claim every count in counts { count <= result }
  claim counts.is_empty() or counts.has(result)

  last = counts.last() else return 0
  if counts.size == 1 { last } else { max(largest(counts[..counts.size - 1]), last) }
}

spec fn smallest(counts: [Int]) -> Int {
  claim every count in counts { count >= result }
  claim counts.is_empty() or counts.has(result)

  last = counts.last() else return 0
  if counts.size == 1 { last } else { min(smallest(counts[..counts.size - 1]), last) }
}

pub spec fn imbalance(counts: [Int], measure: Measure) -> Int {
  match measure {
    :range => largest(counts) - smallest(counts)
    :variance => counts.size * counts.sum(count => count * count) - counts.sum() * counts.sum()
  }
}

pub spec fn imbalance_after(counts: [Int], at: Int, measure: Measure) -> Int {
  require 0 <= at < counts.size

  imbalance(counts.with_item_at(at, counts[at] + 1), measure)
}

// Returns, for each of the counts, the imbalance that adding one to it would leave.
pub fn imbalances(counts: [Int], measure: Measure) -> List<Score> {
  require not counts.is_empty()
  claim result.size == counts.size
  claim every at in 0..counts.size { result[at] == imbalance_after(counts, at, measure) }

  match measure {
    :range => ranges(counts)
    :variance => variances(counts)
  }
}

fn ranges(counts: [Int]) -> List<Score> {
  require not counts.is_empty()
  claim result.size == counts.size
  claim every at in 0..counts.size { result[at] == imbalance_after(counts, at, :range) }

  fewest = counts.min() else panic("there's at least one count")
  most = counts.max() else panic("there's at least one count")
  is_fewest_shared = counts.count(count => count == fewest) > 1
  counts.map(count => {
    grown = i128(count) + 1
    fewest_after = if count == fewest and not is_fewest_shared { grown } else { i128(fewest) }
    max(grown, most) - fewest_after
  })
}

fn variances(counts: [Int]) -> List<Score> {
  claim result.size == counts.size
  claim every at in 0..counts.size { result[at] == imbalance_after(counts, at, :variance) }

  total_after = counts.sum(count => i128(count)) + 1
  squares = counts.sum(count => i128(count) * count)
  counts.map(count => (squares + 2 * i128(count) + 1) * counts.size - total_after * total_after)
}

pub proof fn fuller_is_never_more_even(counts: [Int], emptier: Int, fuller: Int, measure: Measure) {
  require 0 <= emptier < counts.size, 0 <= fuller < counts.size
  require counts[emptier] <= counts[fuller]
  claim imbalance_after(counts, emptier, measure) <= imbalance_after(counts, fuller, measure)
}
