// Compares a trial with a slow, plain version of the method, which keeps no tallies, uses floats,
// and breaks ties by trying each tied group as the favorite.
import minimization { Bias, Design, Draw, Measure, RunIn, Trait, Trial, Weight }
import ./samples { person, save_and_replay, with_logged_stage }

// With so few values, random steps often name the same subject, group or level.
type Id = Int where 0 <= it < 12
type Group = a | b | c | d | e | f
type Age = young | middle | elderly
type Site = north | south | east | west
type ShortRunIn = RunIn where it <= 6

// A design has the first so many groups and sites.
type GroupCount = Int where 2 <= it <= 6
type SiteCount = Int where 1 <= it <= 4

data Plan { groups: GroupCount, sites: SiteCount, bias: Bias, measure: Measure, age_weight: Weight }

fn Plan.design(self, run_in: RunIn) -> Design {
  Design {
    groups: Group.all[..@groups].map(group => Text(group.name)),
    traits: [
      Trait { name: "age", levels: Age.all.map(age => Text(age.name)), weight: @age_weight },
      Trait { name: "site", levels: Site.all[..@sites].map(site => Text(site.name)) },
    ],
    bias: @bias,
    measure: @measure,
    run_in,
  }
}

fn Plan.has_group(self, group: Group) -> Bool { Int(group) < @groups }

fn Plan.has_site(self, site: Site) -> Bool { Int(site) < @sites }

type Step =
  | assign(Id, Age, Site, Draw)
  | assign_padded(Id, Age, Site)
  | correct(Id, Age, Site)
  | withdraw(Id)
  | reinstate(Id)
  | close(Group)
  | reopen(Group)
  | amend(Plan, begins_stage: Bool)
  | next_stage
  | replay_a_stage
  | set_run_in(ShortRunIn)

data Member { id: Id, group: Group, age: Age, site: Site, is_active: Bool, stage: Int }

data Model {
  plan: Plan,
  run_in: RunIn,
  run_in_left: Int,
  stage: Int = 1,
  members: List<Member> = [],
  closed: List<Group> = [],
}

fn Model.open(self) -> List<Group> {
  Group.all.filter(group => @plan.has_group(group) and not @closed.has(group))
}

fn Model.count(self, group: Group, matches: fn(Member) -> Bool) -> Int {
  @members.count(member => member.is_active and member.group == group and matches(member))
}

// The variance times the square of the size is also the sum of each pair's squared difference.
fn Model.unevenness(self, placed: Group, matches: fn(Member) -> Bool) -> Int {
  counts = @open().map(group => {
    @count(group, member => member.stage == @stage and matches(member)) + Int(group == placed)
  })

  var widest = 0, squares = 0
  for i in 0..counts.size {
    for j in 0..i {
      gap = (counts[i] - counts[j]).abs()
      widest = max(widest, gap)
      squares += gap * gap
    }
  }

  if @plan.measure is :range { widest } else { squares }
}

fn Model.scores(self, age: Age, site: Site) -> List<Int> {
  @open().map(group => {
    by_age = @unevenness(group, member => member.age == age)
    Int(@plan.age_weight) * by_age + @unevenness(group, member => member.site == site)
  })
}

fn Model.chances(self, scores: [Int]) -> List<F64> {
  if scores.size == 1 { return [1.0] }
  if @run_in_left > 0 { return scores.map(_ => 1.0 / F64(scores.size)) }
  bias = max(F64(@plan.bias), 1.0 / F64(scores.size))
  favorites =
    List.filled_by(scores.size, at => at).filter(at => scores.all(score => scores[at] <= score))
  List.filled_by(scores.size, at => {
    total = favorites.sum(favorite => if favorite == at {
      bias
    } else {
      (1.0 - bias) / F64(scores.size - 1)
    })

    total / F64(favorites.size)
  })
}

const float_error = 1e-12

fn assign_in_both(edit trial: Trial, edit model: Model, id: Id, age: Age, site: Site, draw: Draw) {
  traits = person(age.name, site.name)
  if model.members.any(member => member.id == id) {
    expect trial.assign("{id}", traits, draw) fails :already_assigned(_)
    return
  }

  if not model.plan.has_site(site) {
    expect trial.assign("{id}", traits, draw) fails :bad_traits(:unknown_level("site", _))
    return
  }

  if model.open().is_empty() {
    expect trial.assign("{id}", traits, draw) fails :no_open_group
    return
  }

  decision = trial.assign("{id}", traits, draw)
  scores = model.scores(age, site)
  chances = model.chances(scores)
  expect decision.odds.map(odds => Int(odds.score)) == scores
  for at, group in model.open() {
    expect decision.odds[at].group == group.name
    expect (decision.chance_of(group.name) - chances[at]).abs() < float_error
    if decision.group == group.name {
      expect chances[..at].sum() - float_error < F64(draw) < chances[..at + 1].sum() + float_error
      model.members.push(Member { id, group, age, site, is_active: true, stage: model.stage })
    }
  }

  if model.run_in_left > 0 {
    expect decision.odds.all(odds => odds.tickets == 1)
    model.run_in_left -= 1
  }
}

// The model has no such ids, so it stays as it is.
fn assign_bad_ids(edit trial: Trial, id: Id, age: Age, site: Site) {
  traits = person(age.name, site.name)
  expect trial.assign("{id} ", traits, 0) fails :padded_id(_)
  expect trial.assign("", traits, 0) fails :empty_id
}

fn correct_in_both(edit trial: Trial, edit model: Model, id: Id, age: Age, site: Site) {
  traits = person(age.name, site.name)
  at = model.members.find_where(member => member.id == id) else {
    expect trial.correct("{id}", traits) fails :unknown_subject(_)
    return
  }

  if not model.plan.has_site(site) {
    expect trial.correct("{id}", traits) fails :bad_traits(:unknown_level("site", _))
    return
  }

  trial.correct("{id}", traits)
  model.members[at].age = age
  model.members[at].site = site
}

fn withdraw_in_both(edit trial: Trial, edit model: Model, id: Id) {
  edit member = model.members.first_where(each => each.id == id) else {
    expect trial.withdraw("{id}") fails :unknown_subject(_)
    return
  }

  if member.is_active {
    trial.withdraw("{id}")
    member.is_active = false
  } else {
    expect trial.withdraw("{id}") fails :already_withdrawn(_)
  }
}

fn reinstate_in_both(edit trial: Trial, edit model: Model, id: Id) {
  edit member = model.members.first_where(each => each.id == id) else {
    expect trial.reinstate("{id}") fails :unknown_subject(_)
    return
  }

  if member.is_active {
    expect trial.reinstate("{id}") fails :already_active(_)
  } else {
    trial.reinstate("{id}")
    member.is_active = true
  }
}

fn close_in_both(edit trial: Trial, edit model: Model, group: Group) {
  if not model.plan.has_group(group) {
    expect trial.close(group.name) fails :unknown_group(_)
  } else if model.closed.has(group) {
    expect trial.close(group.name) fails :already_closed(_)
  } else {
    trial.close(group.name)
    model.closed.push(group)
  }
}

fn reopen_in_both(edit trial: Trial, edit model: Model, group: Group) {
  if not model.plan.has_group(group) {
    expect trial.reopen(group.name) fails :unknown_group(_)
  } else if model.closed.has(group) {
    trial.reopen(group.name)
    model.closed.retain(other => other != group)
  } else {
    expect trial.reopen(group.name) fails :already_open(_)
  }
}

fn amend_in_both(edit trial: Trial, edit model: Model, plan: Plan, begins_stage: Bool) {
  design = plan.design(model.run_in)
  if plan.groups < model.plan.groups {
    expect trial.amend(design, begins_stage) fails :bad_amendment(:dropped_group(_))
  } else if plan.sites < model.plan.sites {
    expect trial.amend(design, begins_stage) fails :bad_amendment(:dropped_level("site", _))
  } else if F64(plan.bias) < 1.0 / F64(plan.groups) {
    expect trial.amend(design, begins_stage) fails :bad_amendment(:bad_design(:bias_too_low))
  } else if plan.groups > model.plan.groups and not begins_stage {
    expect trial.amend(design, begins_stage) fails :bad_amendment(:needs_new_stage(_))
  } else if begins_stage and model.run_in_left > 0 {
    expect trial.amend(design, begins_stage) fails :run_in_not_over
  } else {
    trial.amend(design, begins_stage)
    model.plan = plan
    if begins_stage { model.stage += 1 }
  }
}

fn replay_a_stage_in_both(edit trial: Trial, edit model: Model) {
  trial = with_logged_stage(trial)
  model.stage += 1
  model.run_in_left = 0
}

fn set_run_in_in_both(edit trial: Trial, edit model: Model, run_in: RunIn) {
  if run_in == model.run_in {
    amend_in_both(edit trial, edit model, model.plan, false)
  } else {
    revised = model.plan.design(run_in)
    expect trial.amend(revised, false) fails :bad_amendment(:changed_run_in(_, _))
  }
}

fn step_in_both(edit trial: Trial, edit model: Model, step: Step) {
  match step {
    :assign(id, age, site, draw) => assign_in_both(edit trial, edit model, id, age, site, draw)
    :assign_padded(id, age, site) => assign_bad_ids(edit trial, id, age, site)
    :correct(id, age, site) => correct_in_both(edit trial, edit model, id, age, site)
    :withdraw(id) => withdraw_in_both(edit trial, edit model, id)
    :reinstate(id) => reinstate_in_both(edit trial, edit model, id)
    :close(group) => close_in_both(edit trial, edit model, group)
    :reopen(group) => reopen_in_both(edit trial, edit model, group)
    :amend(plan, begins_stage) => amend_in_both(edit trial, edit model, plan, begins_stage)
    :next_stage => amend_in_both(edit trial, edit model, model.plan, true)
    :replay_a_stage => replay_a_stage_in_both(edit trial, edit model)
    :set_run_in(run_in) => set_run_in_in_both(edit trial, edit model, run_in)
  }
}

fn expect_tallies(
  trial: Trial,
  model: Model,
  group: Group,
  trait_name: Str,
  level: Str,
  matches: fn(Member) -> Bool,
) {
  expect trial.tally(group.name, trait_name, level) == model.count(group, matches)
  for stage in 1..=model.stage {
    expect trial.stage_tally(stage, group.name, trait_name, level)
      == model.count(group, member => member.stage == stage and matches(member))
  }

  expect trial.stage_tally(model.stage + 1, group.name, trait_name, level) is none
}

fn expect_agreement(trial: Trial, model: Model) {
  expect trial.design == model.plan.design(model.run_in) and trial.stage() == model.stage
  open = model.open().size
  expect trial.is_balancing()
    == (model.run_in_left == 0 and open >= 2 and F64(model.plan.bias) > 1.0 / F64(open))
  expect trial.subjects().keys() == model.members.map(member => "{member.id}")
  expect model.members.all(member => trial.group_of("{member.id}") == member.group.name)
  for member in model.members {
    subject = trial.subjects()["{member.id}"]
    expect subject.traits == person(member.age.name, member.site.name)
    expect subject.is_active == member.is_active
    expect trial.stage_of("{member.id}") == member.stage
  }

  expect Group.all.filter(group => trial.is_open(group.name)) == model.open()
  for group in Group.all[..model.plan.groups] {
    for age in Age.all {
      expect_tallies(trial, model, group, "age", age.name, member => member.age == age)
    }

    for site in Site.all[..model.plan.sites] {
      expect_tallies(trial, model, group, "site", site.name, member => member.site == site)
    }
  }
}

type FourWayBias = Bias where it >= 0.25

test "a trial agrees with the plain version, and so does a replay of its saved log" (
  bias: FourWayBias,
  measure: Measure,
  age_weight: Weight,
  short: ShortRunIn,
  steps: List<Step>,
  next: Step,
) {
  // Every history is also tried with no run-in, which leaves more of its decisions to the bias.
  run_in: RunIn = each(0, short)
  plan = Plan { groups: 4, sites: 3, bias, measure, age_weight }
  var model = Model { plan, run_in, run_in_left: run_in }
  var trial = Trial.new(model.plan.design(model.run_in))
  for step in steps {
    step_in_both(edit trial, edit model, step)
    expect_agreement(trial, model)
  }

  var replayed = save_and_replay(trial)
  expect_agreement(replayed, model)
  step_in_both(edit replayed, edit model, next)
  expect_agreement(replayed, model)
}
