test imbalances {
  [0, 0], :range       => [1, 1]
  [3, 4], :range       => [0, 2]
  [0, 2, 5], :range    => [4, 5, 6]
  [0, 0, 5], :range    => [5, 5, 6]
  [9], :range          => [0]
  [3, 4], :variance    => [0, 4]
  [0, 2, 5], :variance => [26, 38, 56]
  [9], :variance       => [0]
}

test "variance tells apart two placements that leave the same range" {
  expect imbalances([0, 0, 2, 5], :range) == [5, 5, 5, 6]
  expect imbalances([0, 0, 2, 5], :variance) == [56, 56, 72, 96]
}

test "a fuller group never scores better" (sizes: List<u32>, measure: Measure) {
  if sizes.is_empty() { return }
  scores = imbalances(sizes.map(size => Int(size)), measure)
  for i in 0..sizes.size {
    for j in 0..sizes.size {
      if sizes[i] <= sizes[j] { expect 0 <= scores[i] <= scores[j] }
    }
  }
}
