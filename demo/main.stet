// A small study of two ways to teach a skill. It assigns ten people, changes two records, and then
// checks the log as an auditor would.
import minimization { AuditLog, Design, Draw, Trait, Traits, Trial, draw_count }

data Person { name: Text, age: Text, location: Text, experience: Text }

const arrivals: List<Person> = [
  Person { name: "Ada", age: "under 40", location: "city", experience: "some" },
  Person { name: "Ben", age: "under 40", location: "city", experience: "none" },
  Person { name: "Cleo", age: "40 or over", location: "country", experience: "none" },
  Person { name: "Dev", age: "under 40", location: "country", experience: "some" },
  Person { name: "Esme", age: "40 or over", location: "city", experience: "some" },
  Person { name: "Finn", age: "under 40", location: "city", experience: "none" },
  Person { name: "Gita", age: "40 or over", location: "country", experience: "some" },
  Person { name: "Hugo", age: "40 or over", location: "city", experience: "none" },
  Person { name: "Ines", age: "under 40", location: "country", experience: "none" },
  Person { name: "Jun", age: "40 or over", location: "city", experience: "some" },
]

fn Person.traits(self) -> Traits {
  Map.of_pairs([("age", @age), ("location", @location), ("experience", @experience)])
}

fn main() {
  var trial = Trial.new(Design {
    groups: ["video", "tutor"],
    traits: [
      Trait { name: "age", levels: ["under 40", "40 or over"] },
      Trait { name: "location", levels: ["city", "country"] },
      Trait { name: "experience", levels: ["none", "some"], weight: 2 },
    ],
    bias: 0.8,
  })

  for person in arrivals { enroll(edit trial, person) }

  Console.print("\nAda turns out to live in the country, and Ben withdraws.")
  trial.correct("Ada", Person { ..arrivals[0], location: "country" }.traits())
  trial.withdraw("Ben")
  print_tallies(trial)

  audit(trial.log.to_json())
}

fn enroll(edit trial: Trial, person: Person) {
  // A draw that can be predicted would let whoever enrolls people choose their groups.
  draw = Draw.units(Random.below(draw_count))
  decision = trial.assign(person.name, person.traits(), draw)
  odds = decision.odds.map(each => {
    percent = decision.chance_of(each.group) * 100.0
    "{each.group} {percent.to_fixed(0)}% (score {each.score})"
  })

  Console.print("{person.name.pad_end(4)} -> {decision.group}   {odds.join(", ")}")
}

fn print_tallies(trial: Trial) {
  design = trial.design
  for each in design.traits {
    for level in each.levels {
      counts = design.groups.map(group => {
        count = trial.tally(group, each.name, level) else panic("these names are the design's")
        "{group} {count}"
      })

      Console.print("{"{each.name}: {level}".pad_end(20)}{counts.join(", ")}")
    }
  }
}

fn audit(saved: Str) {
  var log = AuditLog.from_json(saved)
  replayed = Trial.replay(log)
  Console.print("\nAll {replayed.log.entries.size} entries of the saved log check out.")

  if edit log.entries[2] is :assigned(made) {
    made.group = if made.group == "video" { "tutor" } else { "video" }
  }

  _ = Trial.replay(log) catch error {
    Console.print("With Cleo's group switched, {error}.")
    return
  }

  panic("a replay catches a switched group")
}
