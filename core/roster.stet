// Everyone who has been assigned, with a running tally of the active ones by stage, group and
// trait.
import ./design { Traits }

pub data Subject { group: Text, traits: Traits, is_active: Bool = true, stage: Int = 1 }

// A level of a trait. A group and one of these name a tally, in the code and the claims alike.
pub data TraitLevel { trait_name: Text, level: Text }

// One stage's tallies. They go by group first, so that a group's name is kept only once, however
// many traits there are.
type Tallies = Map<Text, Map<TraitLevel, Int>>

pub type Roster { pub readonly subjects: Map<Text, Subject>, stages: List<Tallies> }
  claim not @stages.is_empty()
  claim every _, subject in @subjects { 1 <= subject.stage <= @stages.size }

  // Each stage's tallies always equal a recount of its active subjects.
  claim every at, tallies in @stages {
    every group: Text, counted: TraitLevel {
      tally_in(tallies, group, counted)
        == stage_recount(SpecMap.of(@subjects), at + 1, group, counted)
    }
  }

spec fn tally_in(tallies: Tallies, group: Str, counted: TraitLevel) -> Int {
  of_group = tallies.get(group) else return 0
  of_group.get(counted) else 0
}

pub spec fn recount(subjects: SpecMap<Text, Subject>, group: Str, counted: TraitLevel) -> Int {
  subjects.entry_list().count(entry => entry.value.counts_in(group, counted))
}

pub spec fn stage_recount(
  subjects: SpecMap<Text, Subject>,
  stage: Int,
  group: Str,
  counted: TraitLevel,
) -> Int {
  subjects.entry_list()
    .count(entry => entry.value.stage == stage and entry.value.counts_in(group, counted))
}

pub spec fn recount_up_to(
  subjects: SpecMap<Text, Subject>,
  stage: Int,
  group: Str,
  counted: TraitLevel,
) -> Int {
  subjects.entry_list()
    .count(entry => entry.value.stage <= stage and entry.value.counts_in(group, counted))
}

// One stage's subjects, in order of arrival.
pub spec fn in_stage(subjects: SpecMap<Text, Subject>, stage: Int) -> [MapEntry<Text, Subject>] {
  subjects.entry_list().filter(entry => entry.value.stage == stage)
}

pub proof fn only_the_stage_is_counted(
  a: SpecMap<Text, Subject>,
  b: SpecMap<Text, Subject>,
  stage: Int,
  group: Str,
  counted: TraitLevel,
) {
  require identical(in_stage(a, stage), in_stage(b, stage))
  claim stage_recount(a, stage, group, counted) == stage_recount(b, stage, group, counted)

  prove stage_recount(a, stage, group, counted)
    == in_stage(a, stage).count(entry => entry.value.counts_in(group, counted))
}

pub proof fn other_stages_are_left_alone(
  subjects: SpecMap<Text, Subject>,
  id: Text,
  now: Subject,
  stage: Int,
) {
  require subjects.get(id) is some(before) and before.stage != stage, now.stage != stage
  claim identical(in_stage(subjects.with_entry(id, now), stage), in_stage(subjects, stage))
}

spec fn Subject.counts_in(self, group: Str, counted: TraitLevel) -> Bool {
  @is_active and @group == group and @traits.get(counted.trait_name) == counted.level
}

pub fn Roster.new() -> Roster {
  claim result.subjects.is_empty() and result.stage() == 1

  Roster { subjects: Map(), stages: [Map()] }
}

// The number of the current stage, from 1.
pub fn Roster.stage(self) -> Int { @stages.size }

pub fn Roster.begin_stage(edit self) {
  claim @stage() == (old self).stage() + 1 and identical(@subjects, old @subjects)

  @stages.push(Map())
}

// The whole trial's tally. It's added up on request, so that an arrival is only counted once.
pub fn Roster.tally(self, group: Str, counted: TraitLevel) -> Int {
  claim result == recount(SpecMap.of(@subjects), group, counted)

  var total = 0
  for done in 0..@stage() {
    invariant total == recount_up_to(SpecMap.of(@subjects), done, group, counted)

    total += @stage_tally(done + 1, group, counted)
  }

  total
}

pub fn Roster.stage_tally(self, stage: Int, group: Str, counted: TraitLevel) -> Int {
  require 1 <= stage <= @stage()
  claim result == stage_recount(SpecMap.of(@subjects), stage, group, counted)

  // A tally has no entry until somebody is counted in it.
  of_group = @stages[stage - 1].get(group) else return 0
  of_group.get(counted) else 0
}

// Adds a subject, or replaces the one that has this id.
pub fn Roster.put(edit self, id: Str, take subject: Subject) {
  require 1 <= subject.stage <= @stage()
  claim @stage() == (old self).stage()
  claim identical(SpecMap.of(@subjects), SpecMap.of(old @subjects).with_entry(id, old subject))
  claim identical(@subjects.get(id), some(old subject))
  claim every other: Text {
    other == id or identical(@subjects.get(other), (old @subjects).get(other))
  }

  if @subjects.get(id) is some(earlier) { adjust(edit @stages[earlier.stage - 1], earlier, -1) }
  adjust(edit @stages[subject.stage - 1], subject, 1)
  @subjects[id] = subject
}

// Adds the change to each tally that the subject counts in.
fn adjust(edit tallies: Tallies, subject: Subject, change: Int) {
  proved require every group: Text, counted: TraitLevel {
    (tally_in(tallies, group, counted) + change).abs() <= Int.max_value()
  }

  claim every group: Text, counted: TraitLevel {
    tally_in(tallies, group, counted)
      == tally_in(old tallies, group, counted)
        + if subject.counts_in(group, counted) { change } else { 0 }
  }

  if not subject.is_active { return }
  for trait_name, level in subject.traits {
    invariant every group: Text, counted: TraitLevel {
      is_done = subject.counts_in(group, counted) and not _rest.has(counted.trait_name)
      tally_in(tallies, group, counted)
        == tally_in(old tallies, group, counted) + if is_done { change } else { 0 }
    }

    own = TraitLevel { trait_name, level }
    prove (tally_in(tallies, subject.group, own) + change).abs() <= Int.max_value()
    edit of_group = tallies.get_or_insert(subject.group, Map())
    of_group.get_or_insert(own, 0) += change
  }
}
