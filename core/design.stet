// An experiment's groups, traits and coin. A trial starts with one design, and an amendment can put
// another in force.
import json { Json }
import ./coin { Bias, is_at_least_even, max_groups }
import ./imbalance { Measure }

// How much a trait's imbalance counts in a score, relative to the other traits'.
pub type Weight = u32 where it >= 1

// Something to balance, such as age, with the levels that it can have.
pub data Trait { name: Text, levels: List<Text>, weight: Weight = 1 }

// How many of a trial's first subjects are placed at even odds, before balancing starts.
pub type RunIn = Int where it >= 0

pub data Design {
  groups: List<Text>,
  traits: List<Trait>,
  bias: Bias,
  measure: Measure = :variance,
  run_in: RunIn = 0,
}

// A design as a log has it. A run-in of 0 is left out, so that a trial without one writes what it
// always has. `omits_defaults` would leave out the default measure too.
pub data SavedDesign {
  groups: List<Text>,
  traits: List<Trait>,
  bias: Bias,
  measure: Measure = :variance,
  run_in: RunIn?,
}

pub SavedDesign is Json { null_is_none = false }

pub Design is StandIn {
  fn stand_in(self) -> SavedDesign {
    run_in: RunIn? = if @run_in > 0 { @run_in } else { none }
    SavedDesign { groups: @groups, traits: @traits, bias: @bias, measure: @measure, run_in }
  }

  fn from_stand_in(take saved: SavedDesign) -> Design? {
    SavedDesign { groups, traits, bias, measure, run_in } = take saved
    Design { groups, traits, bias, measure, run_in: run_in else 0 }
  }
}

// One subject's level of each trait, by the trait's name.
pub type Traits = Map<Text, Text>

pub type DesignError =
  | too_few_groups
  | too_many_groups
  | repeated_group(Text)
  | bias_too_low
  | no_traits
  | repeated_trait(Text)
  | no_levels(Text)
  | repeated_level(trait_name: Text, level: Text)

pub DesignError is Shown {
  fn text(self) -> LogLine {
    match self {
      :too_few_groups => "a design needs at least two groups"
      :too_many_groups => "a design can have at most {max_groups} groups"
      :repeated_group(name) => "the group {name} is listed twice"
      :bias_too_low => "the bias has to be at least 1 divided by the number of groups"
      :no_traits => "a design needs at least one trait to balance"
      :repeated_trait(name) => "the trait {name} is listed twice"
      :no_levels(name) => "the trait {name} has no levels"
      :repeated_level(name, level) => "the trait {name} lists the level {level} twice"
    }
  }
}

pub type TraitError =
  | missing_trait(Text)
  | unknown_trait(Text)
  | unknown_level(trait_name: Text, level: Text)

pub TraitError is Shown {
  fn text(self) -> LogLine {
    match self {
      :missing_trait(name) => "no level was given for the trait {name}"
      :unknown_trait(name) => "the design has no trait {name}"
      :unknown_level(name, level) => "the trait {name} has no level {level}"
    }
  }
}

// Whether a trial can run on this design. The limits are written out as the README gives them, so
// that a slip in the code's constants doesn't change the rule too.
pub spec fn Design.is_sound(self) -> Bool {
  2 <= @groups.size <= 30_000
    and has_no_repeats(@groups)
    and @bias.units * @groups.size >= 1_000_000
    and not @traits.is_empty()
    and has_no_repeats(@traits.map(each => each.name))
    and every each in @traits { not each.levels.is_empty() and has_no_repeats(each.levels) }
}

// Whether the design really has the fault that this error names.
pub spec fn Design.has_fault(self, error: DesignError) -> Bool {
  match error {
    :too_few_groups => @groups.size < 2
    :too_many_groups => @groups.size > 30_000
    :repeated_group(name) => is_repeated(@groups, name)
    :bias_too_low => @bias.units * @groups.size < 1_000_000
    :no_traits => @traits.is_empty()
    :repeated_trait(name) => is_repeated(@traits.map(each => each.name), name)
    :no_levels(name) => any each in @traits { each.name == name and each.levels.is_empty() }
    :repeated_level(name, level) => any each in @traits {
      each.name == name and is_repeated(each.levels, level)
    }
  }
}

pub fn Design.check(self) fails DesignError {
  claim succeeds == @is_sound()
  claim if fails error { @has_fault(error) }

  if @groups.size < 2 { fail :too_few_groups }
  if @groups.size > max_groups { fail :too_many_groups }
  if first_repeat(@groups) is some(name) { fail :repeated_group(name) }
  if not is_at_least_even(@bias, @groups.size) { fail :bias_too_low }

  // With no traits every score would be 0, and not even the groups' sizes would be balanced.
  if @traits.is_empty() { fail :no_traits }
  if first_repeat(@traits.map(each => each.name)) is some(name) { fail :repeated_trait(name) }
  for each in @traits {
    if each.levels.is_empty() { fail :no_levels(each.name) }
    if first_repeat(each.levels) is some(level) { fail :repeated_level(each.name, level) }
  }
}

pub fn Design.has_tally(self, group: Str, trait_name: Str, level: Str) -> Bool {
  @groups.has(group) and @traits.any(each => each.name == trait_name and each.levels.has(level))
}

// A misspelled trait or level is refused, since it would get a tally of its own and go unbalanced.
pub fn Design.check_traits(self, traits: Traits) fails TraitError {
  claim succeeds == @describes(traits)
  claim if fails error { error.is_true_of(self, traits) }

  for name, _ in traits {
    if not @traits.any(each => each.name == name) { fail :unknown_trait(name) }
  }

  for each in @traits {
    level = traits.get(each.name) else fail :missing_trait(each.name)
    if not each.levels.has(level) { fail :unknown_level(each.name, level) }
  }
}

// Whether these are a listed level for each of the design's traits, and nothing else.
pub spec fn Design.describes(self, traits: Traits) -> Bool {
  (every name, _ in traits { @traits.any(each => each.name == name) }) and every each in @traits {
    traits.get(each.name) is some(level) and each.levels.has(level)
  }
}

// Whether these traits really have the fault that this error names.
pub spec fn TraitError.is_true_of(self, design: Design, traits: Traits) -> Bool {
  match self {
    :missing_trait(name) => not traits.has(name) and design.traits.any(each => each.name == name)
    :unknown_trait(name) => traits.has(name) and not design.traits.any(each => each.name == name)
    :unknown_level(name, level) => traits.get(name) == level
      and design.traits.any(each => each.name == name and not each.levels.has(level))
  }
}

pub spec fn has_no_repeats(names: [Text]) -> Bool {
  every j in 0..names.size {
    every i in 0..j { names[i] != names[j] }
  }
}

spec fn is_repeated(names: [Text], name: Str) -> Bool { names.count(each => each == name) > 1 }

fn first_repeat(names: [Text]) -> Text? {
  claim (result is none) == has_no_repeats(names)
  claim if result is some(name) { is_repeated(names, name) }

  var seen = Set<Text>()
  for at, name in names {
    invariant every each: Text { seen.has(each) == names[..at].has(each) }

    if not seen.add(name) { return name }
  }

  none
}
