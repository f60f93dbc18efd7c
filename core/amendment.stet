// How a running trial's design may change.
import ./design { Design, DesignError, RunIn, Trait }

// The whole design from here on, and whether balancing starts afresh with it.
pub data Amendment { design: Design, begins_stage: Bool }

pub type AmendmentError =
  | dropped_group(Text)
  | moved_group(Text)
  | added_trait(Text)
  | dropped_trait(Text)
  | moved_trait(Text)
  | dropped_level(trait_name: Text, level: Text)
  | moved_level(trait_name: Text, level: Text)
  | changed_run_in(current: RunIn, revised: RunIn)
  | bad_design(DesignError)
  | needs_new_stage(added_group: Text)

pub AmendmentError is Shown {
  fn text(self) -> LogLine {
    match self {
      :dropped_group(name) => "the group {name} can be closed, but not dropped"
      :moved_group(name) => "the group {name} has to keep its place, with any new groups last"
      :added_trait(name) => "the trait {name} can't be added to a running trial"
      :dropped_trait(name) => "the trait {name} can't be dropped"
      :moved_trait(name) => "the trait {name} has to keep its place"
      :dropped_level(name, level) => "the trait {name} can't drop the level {level}"
      :moved_level(name, level) =>
        "the trait {name} has to keep the level {level} in its place, with any new levels last"
      :changed_run_in(from, to) => "the run-in can't be changed from {from} to {to}"
      :bad_design(error) => "the revised design is unsound: {error}"
      :needs_new_stage(name) => "adding the group {name} has to begin a new stage"
    }
  }
}

// Whether a trial that has the current design may be amended like this.
pub spec fn Amendment.may_revise(self, current: Design) -> Bool {
  @design.is_sound()
    and current.groups.is_prefix_of(@design.groups)
    and @design.traits.size == current.traits.size
    and keeps_traits(current.traits, @design.traits)
    and @design.run_in == current.run_in
    and (@begins_stage or @design.groups.size == current.groups.size)
}

// Whether each trait is in its old place, with its old levels first.
spec fn keeps_traits(current: [Trait], revised: [Trait]) -> Bool {
  current.size <= revised.size and every at, kept in current {
    revised[at].name == kept.name and kept.levels.is_prefix_of(revised[at].levels)
  }
}

// Whether the amendment really has the fault that this error names.
pub spec fn AmendmentError.is_true_of(self, current: Design, amendment: Amendment) -> Bool {
  revised = amendment.design
  (names, revised_names) =
    (current.traits.map(each => each.name), revised.traits.map(each => each.name))
  match self {
    :dropped_group(name) => is_dropped(name, current.groups, revised.groups)
    :moved_group(name) => is_moved(name, current.groups, revised.groups)
    :added_trait(name) => revised_names.has(name) and not names.has(name)
    :dropped_trait(name) => is_dropped(name, names, revised_names)
    :moved_trait(name) => is_moved(name, names, revised_names)
    :dropped_level(name, level) => any at, kept in current.traits {
      kept.name == name
        and revised.traits.get(at) is some(now)
        and now.name == name
        and is_dropped(level, kept.levels, now.levels)
    }
    :moved_level(name, level) => any at, kept in current.traits {
      kept.name == name
        and revised.traits.get(at) is some(now)
        and now.name == name
        and is_moved(level, kept.levels, now.levels)
    }
    :changed_run_in(from, to) => from == current.run_in and to == revised.run_in and from != to
    :bad_design(error) => revised.has_fault(error)
    :needs_new_stage(name) =>
      not amendment.begins_stage and revised.groups.has(name) and not current.groups.has(name)
  }
}

spec fn is_dropped(name: Str, before: [Text], after: [Text]) -> Bool {
  before.has(name) and not after.has(name)
}

spec fn is_moved(name: Str, before: [Text], after: [Text]) -> Bool {
  after.has(name) and any at, each in before { each == name and after.get(at) != name }
}

pub fn Amendment.check(self, current: Design) fails AmendmentError {
  claim succeeds == @may_revise(current)
  claim if fails error { error.is_true_of(current, self) }

  // What's lost comes first. Dropping one of two groups is unsound too, but that wouldn't name it.
  if first_displaced(current.groups, @design.groups) is some(name) {
    fail if @design.groups.has(name) { :moved_group(name) } else { :dropped_group(name) }
  }

  @check_traits(current)
  if @design.run_in != current.run_in { fail :changed_run_in(current.run_in, @design.run_in) }
  @design.check() catch error { fail :bad_design(error) }

  // In the old stage, a new group would take most arrivals until it caught up.
  if not @begins_stage and @design.groups.get(current.groups.size) is some(name) {
    fail :needs_new_stage(name)
  }
}

fn Amendment.check_traits(self, current: Design) fails AmendmentError {
  claim if fails error { error.is_true_of(current, self) and not @may_revise(current) }
  claim if succeeds { keeps_traits(current.traits, @design.traits) }
  claim if succeeds and @design.is_sound() { @design.traits.size == current.traits.size }

  names = current.traits.map(each => each.name)
  revised_names = @design.traits.map(each => each.name)
  known = Set.of(names)
  if revised_names.first_where(name => not known.has(name)) is some(name) {
    fail :added_trait(name)
  }

  if first_displaced(names, revised_names) is some(name) {
    fail if revised_names.has(name) { :moved_trait(name) } else { :dropped_trait(name) }
  }

  for at, kept in current.traits {
    revised = @design.traits[at].levels
    level = first_displaced(kept.levels, revised) else continue
    if revised.has(level) { fail :moved_level(kept.name, level) }
    fail :dropped_level(kept.name, level)
  }
}

// The first of the old names that isn't in its old place.
fn first_displaced(before: [Text], after: [Text]) -> Text? {
  claim (result is none) == before.is_prefix_of(after)
  claim if result is some(name) {
    is_dropped(name, before, after) or is_moved(name, before, after)
  }

  for at, name in before {
    if after.get(at) != name { return name }
  }

  none
}
