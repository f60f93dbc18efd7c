fn trait_of(name: Str, take levels: List<Text>) -> Trait { Trait { name, levels } }

fn site() -> Trait { trait_of("site", ["north", "south"]) }

fn age() -> Trait { trait_of("age", ["young", "old"]) }

fn current() -> Design {
  Design { groups: ["a", "b"], traits: [site(), age()], bias: 0.8 }
}

fn verdict(design: Design, begins_stage: Bool = true) -> Text {
  Amendment { design, begins_stage }.check(current()) catch error { return "{error}" }
  "accepted"
}

fn with_groups(take groups: List<Text>) -> Text { verdict(Design { ..current(), groups }) }

test with_groups {
  ["a", "b", "c", "d"] => "accepted"
  []                   => "the group a can be closed, but not dropped"
  ["a"]                => "the group b can be closed, but not dropped"
  ["a", "B"]           => "the group b can be closed, but not dropped"
  ["b", "a"]           => "the group a has to keep its place, with any new groups last"
  ["a", "c", "b"]      => "the group b has to keep its place, with any new groups last"
  ["a", "b", "a"]      => "the revised design is unsound: the group a is listed twice"
}

fn with_traits(take traits: List<Trait>) -> Text { verdict(Design { ..current(), traits }) }

test with_traits {
  [site(), age(), trait_of("sex", ["any"])] => "the trait sex can't be added to a running trial"
  [trait_of("sex", ["any"]), site(), age()] => "the trait sex can't be added to a running trial"
  [site(), trait_of("Age", age().levels)]   => "the trait Age can't be added to a running trial"
  []                                        => "the trait site can't be dropped"
  [site()]                                  => "the trait age can't be dropped"
  [age(), site()]                           => "the trait site has to keep its place"
  [site(), age(), age()]                    => "the revised design is unsound: the trait age is listed twice"
}

fn with_ages(take levels: List<Text>) -> Text { with_traits([site(), trait_of("age", levels)]) }

test with_ages {
  ["young", "old", "north"] => "accepted"
  ["young"]                 => "the trait age can't drop the level old"
  ["child", "young", "old"] => "the trait age has to keep the level young in its place, with any new levels last"
  ["young", "old", "old"]   => "the revised design is unsound: the trait age lists the level old twice"
}

test "only a new group needs a new stage" {
  traits: List<Trait> = [trait_of("site", ["north", "south", "east"]), Trait { ..age(), weight: 3 }]
  revised = Design { ..current(), traits, bias: 0.5, measure: :range }
  expect verdict(each(current(), revised), each(false, true)) == "accepted"
  expect verdict(Design { ..revised, groups: ["a", "b", "c", "d"] }, begins_stage: false)
    == "adding the group c has to begin a new stage"
}

test "the bias has to suit the revised groups" {
  expect verdict(Design { ..current(), groups: ["a", "b", "c"], bias: 0.4 }) == "accepted"
  expect verdict(Design { ..current(), bias: 0.4 })
    == "the revised design is unsound: the bias has to be at least 1 divided by the number of groups"
}

test "a run-in can't be added, and that's told after what's lost and before what's unsound" {
  revised = Design { ..current(), run_in: 20 }
  expect verdict(each(revised, Design { ..revised, bias: 0.4 }), each(false, true))
    == "the run-in can't be changed from 0 to 20"
  expect verdict(Design { ..revised, traits: [site()] }) == "the trait age can't be dropped"
}
