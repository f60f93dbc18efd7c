fn sample() -> Design {
  Design {
    groups: ["drug", "placebo"],
    traits: [
      Trait { name: "age", levels: ["young", "old"] },
      Trait { name: "site", levels: ["north", "south"] },
    ],
    bias: 0.8,
  }
}

test "a design needs two or more different groups" {
  expect sample().check() succeeds
  expect Design { ..sample(), groups: [] }.check() fails :too_few_groups
  expect Design { ..sample(), groups: ["a"] }.check() fails :too_few_groups
  expect Design { ..sample(), groups: ["a", "b", "a"] }.check() fails :repeated_group("a")
}

test "the limit on groups is exact" {
  var design = Design { ..sample(), groups: List.filled_by(max_groups, number => "{number}") }
  expect design.check() succeeds
  design.groups.push("one more")
  expect design.check() fails :too_many_groups
}

test "the bias can't be below an even share" {
  expect Design { ..sample(), bias: 0.5 }.check() succeeds
  expect Design { ..sample(), bias: 0.499999 }.check() fails :bias_too_low
  expect Design { ..sample(), groups: ["a", "b", "c"], bias: 0.4 }.check() succeeds
}

test "a third has to be rounded up to be an even share of three" {
  three = Design { ..sample(), groups: ["a", "b", "c"] }
  expect Design { ..three, bias: 0.333334 }.check() succeeds
  expect Design { ..three, bias: 0.333333 }.check() fails :bias_too_low
}

test "a design needs different traits, each with different levels" {
  age = Trait { name: "age", levels: ["young", "old"] }
  expect Design { ..sample(), traits: [] }.check() fails :no_traits
  expect Design { ..sample(), traits: [age, age] }.check() fails :repeated_trait("age")
  expect Design { ..sample(), traits: [Trait { ..age, levels: [] }] }.check() fails :no_levels(
    "age"
  )

  expect Design {
    ..sample(),
    traits: [Trait { ..age, levels: ["old", "old"] }],
  }.check() fails :repeated_level("age", "old")
}

test "a trait's name can't be used again with other levels, but its levels can be" {
  var design = sample()
  design.traits.push(Trait { name: "Age", levels: ["young", "old"] })
  expect design.check() succeeds
  design.traits.push(Trait { name: "age", levels: ["child"], weight: 2 })
  expect design.check() fails :repeated_trait("age")
}

fn check_pairs(take pairs: List<(Text, Text)>) { sample().check_traits(Map.of_pairs(pairs)) }

test "a subject needs a listed level of every trait, in any order, and nothing else" {
  expect check_pairs([("site", "north"), ("age", "old")]) succeeds
  expect check_pairs([("age", "old")]) fails :missing_trait("site")
  expect check_pairs([("age", "old"), ("Site", "north")]) fails :unknown_trait("Site")
  expect check_pairs([("age", "north"), ("site", "north")]) fails :unknown_level("age", "north")
}
