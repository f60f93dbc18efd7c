// Everyone who has been assigned, with a running tally of the active ones by group and trait.
import ./design { Traits }

pub data Subject { group: Text, traits: Traits, is_active: Bool = true }

// What one tally counts: the members of a group who have some level of a trait.
pub data Cell { group: Text, trait_name: Text, level: Text }

pub data TraitLevel { trait_name: Text, level: Text }

// These go by group first, so that a group's name is kept only once, however many traits there are.
type Tallies = Map<Text, Map<TraitLevel, Int>>

pub type Roster { pub readonly subjects: Map<Text, Subject>, tallies: Tallies }
  // Tallies always equal a recount of the active subjects.
  claim every cell: Cell {
    tally_in(@tallies, cell) == recount(SpecMap.of(@subjects), cell)
  }

spec fn tally_in(tallies: Tallies, cell: Cell) -> Int {
  of_group = tallies.get(cell.group) else return 0
  of_group.get(TraitLevel { trait_name: cell.trait_name, level: cell.level }) else 0
}

pub spec fn recount(subjects: SpecMap<Text, Subject>, cell: Cell) -> Int {
  subjects.entry_list().count(entry => entry.value.counts_in(cell))
}

spec fn Subject.counts_in(self, cell: Cell) -> Bool {
  @is_active and @group == cell.group and @traits.get(cell.trait_name) == cell.level
}

pub fn Roster.new() -> Roster {
  claim result.subjects.is_empty()

  Roster { subjects: Map(), tallies: Map() }
}

pub fn Roster.tally(self, group: Str, counted: TraitLevel) -> Int {
  spec cell = Cell { group, trait_name: counted.trait_name, level: counted.level }

  claim result == recount(SpecMap.of(@subjects), cell)

  // A tally has no entry until somebody is counted in it.
  of_group = @tallies.get(group) else return 0
  of_group.get(counted) else 0
}

// Adds a subject, or replaces the one that has this id.
pub fn Roster.put(edit self, id: Str, take subject: Subject) {
  claim identical(SpecMap.of(@subjects), SpecMap.of(old @subjects).with_entry(id, old subject))
  claim identical(@subjects.get(id), some(old subject))
  claim every other: Text {
    other == id or identical(@subjects.get(other), (old @subjects).get(other))
  }

  if @subjects.get(id) is some(earlier) { adjust(edit @tallies, earlier, -1) }
  adjust(edit @tallies, subject, 1)
  @subjects[id] = subject
}

// Adds the change to each tally that the subject counts in.
fn adjust(edit tallies: Tallies, subject: Subject, change: Int) {
  proved require every cell: Cell { (tally_in(tallies, cell) + change).abs() <= Int.max_value() }
  claim every cell: Cell {
    tally_in(tallies, cell)
      == tally_in(old tallies, cell) + if subject.counts_in(cell) { change } else { 0 }
  }

  if not subject.is_active { return }
  for trait_name, level in subject.traits {
    invariant every cell: Cell {
      is_done = subject.counts_in(cell) and not _rest.has(cell.trait_name)
      tally_in(tallies, cell) == tally_in(old tallies, cell) + if is_done { change } else { 0 }
    }

    prove (tally_in(tallies, Cell { group: subject.group, trait_name, level }) + change).abs()
      <= Int.max_value()
    edit of_group = tallies.get_or_insert(subject.group, Map())
    of_group.get_or_insert(TraitLevel { trait_name, level }, 0) += change
  }
}
