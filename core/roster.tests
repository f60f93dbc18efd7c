import ../tests/samples { person }

fn member(group: Str, age: Str, site: Str) -> Subject {
  Subject { group, traits: person(age, site) }
}

fn Roster.count(self, group: Str, trait_name: Str, level: Str) -> Int {
  @tally(group, TraitLevel { trait_name, level })
}

test "each trait is tallied separately in each group" {
  var roster = Roster.new()
  roster.put("ann", member("a", "old", "north"))
  roster.put("bo", member("a", "old", "south"))
  roster.put("cy", member("b", "old", "south"))
  expect roster.count("a", "age", "old") == 2 and roster.count("b", "age", "old") == 1
  expect roster.count("a", "site", "north") == 1 and roster.count("b", "site", "north") == 0
}

test "two traits that name a level alike don't share a tally" {
  var roster = Roster.new()
  roster.put("ann", member("a", "unknown", "north"))
  expect roster.count("a", "age", "unknown") == 1 and roster.count("a", "site", "unknown") == 0
}

test "a subject who is replaced is counted only as they are now" {
  var roster = Roster.new()
  roster.put("ann", member("a", "old", "north"))
  roster.put("ann", member("a", "young", "north"))
  expect roster.count("a", "age", "old") == 0 and roster.count("a", "age", "young") == 1
  expect roster.count("a", "site", "north") == 1

  roster.put("ann", Subject { ..member("a", "young", "north"), is_active: false })
  expect roster.count("a", "age", "young") == 0 and roster.count("a", "site", "north") == 0
}

test "each stage has its own tallies, which follow its subjects after it has ended" {
  aged = TraitLevel { trait_name: "age", level: "old" }
  var roster = Roster.new()
  roster.put("ann", member("a", "old", "north"))
  roster.begin_stage()
  expect roster.stage() == 2 and roster.stage_tally(2, "a", aged) == 0

  roster.put("bo", Subject { ..member("a", "old", "north"), stage: 2 })
  expect roster.stage_tally(1, "a", aged) == 1 and roster.stage_tally(2, "a", aged) == 1
  expect roster.tally("a", aged) == 2

  roster.put("ann", member("a", "young", "north"))
  expect roster.stage_tally(1, "a", aged) == 0 and roster.stage_tally(2, "a", aged) == 1
  expect roster.tally("a", aged) == 1
}
