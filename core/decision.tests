import ../tests/samples { person }
import ./design { Trait }
import ./imbalance { Measure }
import ./roster { Subject }

fn design_by(measure: Measure, age_weight: u32 = 1) -> Design {
  Design {
    groups: ["a", "b"],
    traits: [
      Trait { name: "age", levels: ["young", "old"], weight: age_weight },
      Trait { name: "site", levels: ["north", "south"] },
    ],
    bias: 0.8,
    measure,
  }
}

// For an old newcomer from the north, group a is three ahead in age, and b is one ahead in site.
fn uneven_roster() -> Roster {
  var roster = Roster.new()
  for id in ["ann", "bo", "cy"] {
    roster.put(id, Subject { group: "a", traits: person("old", "south") })
  }

  roster.put("di", Subject { group: "b", traits: person("young", "north") })
  roster
}

fn place_newcomer(design: Design, draw: Draw) -> Decision {
  decide(
    design,
    uneven_roster(),
    design.groups,
    "ed",
    person("old", "north"),
    draw,
    is_run_in: false,
  )
}

test "the group that leaves less imbalance gets the bias, and the draw decides" {
  decision = place_newcomer(design_by(:variance), 0.2)
  expect decision.odds == [
    Odds { group: "a", score: 16 + 0, tickets: 200_000 },
    Odds { group: "b", score: 4 + 4, tickets: 800_000 },
  ]

  expect decision.group == "b"
  expect place_newcomer(design_by(:variance), 0.199999).group == "a"
}

test "by range the two traits cancel out, unless one weighs more" {
  expect place_newcomer(design_by(:range), 0).odds.map(odds => odds.score) == [4 + 0, 2 + 2]
  expect place_newcomer(design_by(:range, 3), 0).odds.map(odds => odds.score) == [12 + 0, 6 + 2]
}

test "a group's chance is its share of the tickets" {
  decision = place_newcomer(design_by(:variance), 0.5)
  expect decision.chance_of("a") == 0.2 and decision.chance_of("b") == 0.8
  expect decision.chance_of("c") == 0.0
}

test "a chance is read without overflow, whatever tickets an unchecked log holds" {
  var decision = place_newcomer(design_by(:variance), 0.5)
  for edit odds in decision.odds { odds.tickets = Int.max_value() }
  expect decision.chance_of("a") == 0.5
}

test "the smallest chance that a design allows isn't rounded to 0" {
  groups = List.filled_by(max_groups, at => if at == 0 { Text("a") } else { "other {at}" })
  design = Design { ..design_by(:range), groups, bias: 0.999999 }
  decision =
    decide(design, uneven_roster(), groups, "ed", person("old", "south"), 0, is_run_in: false)
  expect decision.chance_of("a") == 1.0 / 29_999_000_000.0 and decision.group == "a"
}
