// Everyone who has been assigned, with a running tally of the active ones by stage, group and
// trait.
import ./design { Traits }

pub data Subject { group: Text, traits: Traits, is_active: Bool = true, stage: Int = 1 }

// What one tally counts: the members of a group who have some level of a trait.
pub data Cell { group: Text, trait_name: Text, level: Text }

pub data TraitLevel { trait_name: Text, level: Text }

// One stage's tallies. They go by group first, so that a group's name is kept only once, however
// many traits there are.
type Tallies = Map<Text, Map<TraitLevel, Int>>

pub type Roster { pub readonly subjects: Map<Text, Subject>, stages: List<Tallies> }
  claim not @stages.is_empty()
  claim every _, subject in @subjects { 1 <= subject.stage <= @stages.size }

  // Each stage's tallies always equal a recount of its active subjects.
  claim every at, tallies in @stages {
    every cell: Cell {
      tally_in(tallies, cell) == stage_recount(SpecMap.of(@subjects), at + 1, cell)
    }
  }

spec fn tally_in(tallies: Tallies, cell: Cell) -> Int {
  of_group = tallies.get(cell.group) else return 0
  of_group.get(TraitLevel { trait_name: cell.trait_name, level: cell.level }) else 0
}

pub spec fn recount(subjects: SpecMap<Text, Subject>, cell: Cell) -> Int {
  subjects.entry_list().count(entry => entry.value.counts_in(cell))
}

pub spec fn stage_recount(subjects: SpecMap<Text, Subject>, stage: Int, cell: Cell) -> Int {
  subjects.entry_list().count(entry => entry.value.stage == stage and entry.value.counts_in(cell))
}

pub spec fn recount_up_to(subjects: SpecMap<Text, Subject>, stage: Int, cell: Cell) -> Int {
  subjects.entry_list().count(entry => entry.value.stage <= stage and entry.value.counts_in(cell))
}

// One stage's subjects, in order of arrival.
pub spec fn in_stage(subjects: SpecMap<Text, Subject>, stage: Int) -> [MapEntry<Text, Subject>] {
  subjects.entry_list().filter(entry => entry.value.stage == stage)
}

pub proof fn only_the_stage_is_counted(
  a: SpecMap<Text, Subject>,
  b: SpecMap<Text, Subject>,
  stage: Int,
  cell: Cell,
) {
  require identical(in_stage(a, stage), in_stage(b, stage))
  claim stage_recount(a, stage, cell) == stage_recount(b, stage, cell)

  prove stage_recount(a, stage, cell)
    == in_stage(a, stage).count(entry => entry.value.counts_in(cell))
}

pub proof fn other_stages_are_left_alone(
  subjects: SpecMap<Text, Subject>,
  id: Text,
  now: Subject,
  stage: Int,
) {
  require subjects.get(id) is some(before) and before.stage != stage, now.stage != stage
  claim identical(in_stage(subjects.with_entry(id, now), stage), in_stage(subjects, stage))
}

spec fn Subject.counts_in(self, cell: Cell) -> Bool {
  @is_active and @group == cell.group and @traits.get(cell.trait_name) == cell.level
}

pub fn Roster.new() -> Roster {
  claim result.subjects.is_empty() and result.stage() == 1

  Roster { subjects: Map(), stages: [Map()] }
}

// The number of the current stage, from 1.
pub fn Roster.stage(self) -> Int { @stages.size }

pub fn Roster.begin_stage(edit self) {
  claim @stage() == (old self).stage() + 1 and identical(@subjects, old @subjects)

  @stages.push(Map())
}

// The whole trial's tally. It's added up on request, so that an arrival is only counted once.

pub fn Roster.tally(self, group: Str, counted: TraitLevel) -> Int {
  spec cell = Cell { group, trait_name: counted.trait_name, level: counted.level }

  claim result == recount(SpecMap.of(@subjects), cell)

  var total = 0
  for done in 0..@stage() {
    invariant total == recount_up_to(SpecMap.of(@subjects), done, cell)

    total += @stage_tally(done + 1, group, counted)
  }

  total
}

pub fn Roster.stage_tally(self, stage: Int, group: Str, counted: TraitLevel) -> Int {
  require 1 <= stage <= @stage()

  spec cell = Cell { group, trait_name: counted.trait_name, level: counted.level }

  claim result == stage_recount(SpecMap.of(@subjects), stage, cell)

  // A tally has no entry until somebody is counted in it.
  of_group = @stages[stage - 1].get(group) else return 0
  of_group.get(counted) else 0
}

// Adds a subject, or replaces the one that has this id.
pub fn Roster.put(edit self, id: Str, take subject: Subject) {
  require 1 <= subject.stage <= @stage()
  claim @stage() == (old self).stage()
  claim identical(SpecMap.of(@subjects), SpecMap.of(old @subjects).with_entry(id, old subject))
  claim identical(@subjects.get(id), some(old subject))
  claim every other: Text {
    other == id or identical(@subjects.get(other), (old @subjects).get(other))
  }

  if @subjects.get(id) is some(earlier) { adjust(edit @stages[earlier.stage - 1], earlier, -1) }
  adjust(edit @stages[subject.stage - 1], subject, 1)
  @subjects[id] = subject
}

// Adds the change to each tally that the subject counts in.
fn adjust(edit tallies: Tallies, subject: Subject, change: Int) {
  proved require every cell: Cell { (tally_in(tallies, cell) + change).abs() <= Int.max_value() }
  claim every cell: Cell {
    tally_in(tallies, cell)
      == tally_in(old tallies, cell) + if subject.counts_in(cell) { change } else { 0 }
  }

  if not subject.is_active { return }
  for trait_name, level in subject.traits {
    invariant every cell: Cell {
      is_done = subject.counts_in(cell) and not _rest.has(cell.trait_name)
      tally_in(tallies, cell) == tally_in(old tallies, cell) + if is_done { change } else { 0 }
    }

    prove (tally_in(tallies, Cell { group: subject.group, trait_name, level }) + change).abs()
      <= Int.max_value()
    edit of_group = tallies.get_or_insert(subject.group, Map())
    of_group.get_or_insert(TraitLevel { trait_name, level }, 0) += change
  }
}
