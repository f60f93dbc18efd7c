// Everyone who has been assigned, with a running tally of the active ones by group and trait.
import ./design { Traits }

pub data Subject { group: Text, traits: Traits, is_active: Bool = true }

// What one tally counts: the members of a group who have some level of a trait.
pub data Cell { group: Text, trait_name: Text, level: Text }

pub type Roster { pub readonly subjects: Map<Text, Subject>, tallies: Map<Cell, Int> }
  // Tallies always equal a recount of the active subjects.
  claim every cell: Cell {
    (@tallies.get(cell) else 0) == recount(SpecMap.of(@subjects), cell)
  }

pub spec fn recount(subjects: SpecMap<Text, Subject>, cell: Cell) -> Int {
  subjects.entry_list().count(entry => entry.value.counts_in(cell))
}

spec fn Subject.counts_in(self, cell: Cell) -> Bool {
  @is_active and @group == cell.group and @traits.get(cell.trait_name) == cell.level
}

pub fn Roster.new() -> Roster {
  claim result.subjects.is_empty()

  Roster { subjects: Map(), tallies: Map() }
}

pub fn Roster.tally(self, cell: Cell) -> Int {
  claim result == recount(SpecMap.of(@subjects), cell)

  @tallies.get(cell) else 0  // A cell has no entry until somebody is counted in it.
}

// Adds a subject, or replaces the one that has this id.
pub fn Roster.put(edit self, id: Str, take subject: Subject) {
  claim identical(SpecMap.of(@subjects), SpecMap.of(old @subjects).with_entry(id, old subject))
  claim identical(@subjects.get(id), some(old subject))
  claim every other: Text {
    other == id or identical(@subjects.get(other), (old @subjects).get(other))
  }

  if @subjects.get(id) is some(earlier) { adjust(edit @tallies, earlier, -1) }
  adjust(edit @tallies, subject, 1)
  @subjects[id] = subject
}

// Adds the change to each tally that the subject counts in.
fn adjust(edit tallies: Map<Cell, Int>, subject: Subject, change: Int) {
  claim every cell: Cell {
    (tallies.get(cell) else 0)
      == ((old tallies).get(cell) else 0) + if subject.counts_in(cell) { change } else { 0 }
  }

  if not subject.is_active { return }
  for trait_name, level in subject.traits {
    invariant every cell: Cell {
      is_done = subject.counts_in(cell) and not _rest.has(cell.trait_name)
      (tallies.get(cell) else 0)
        == ((old tallies).get(cell) else 0) + if is_done { change } else { 0 }
    }

    tallies.get_or_insert(Cell { group: subject.group, trait_name, level }, 0) += change
  }
}
