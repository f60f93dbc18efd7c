// Compares a trial with a slow, plain version of the method, which keeps no tallies, uses floats,
// and breaks ties by trying each tied group as the favorite.
import minimization { AuditLog, Bias, Design, Draw, Measure, Trait, Trial, Weight }
import ./samples { person }

// With so few values, random steps often name the same subject, group or level.
type Id = Int where 0 <= it < 12
type Group = a | b | c | d
type Age = young | middle | elderly
type Site = north | south

type Step =
  | assign(Id, Age, Site, Draw)
  | correct(Id, Age, Site)
  | withdraw(Id)
  | close(Group)
  | reopen(Group)

data Member { id: Id, group: Group, age: Age, site: Site, is_active: Bool }

data Model {
  bias: F64,
  measure: Measure,
  age_weight: Int,
  members: List<Member> = [],
  closed: List<Group> = [],
}

fn Model.open(self) -> List<Group> { Group.all.filter(group => not @closed.has(group)) }

fn Model.count(self, group: Group, matches: fn(Member) -> Bool) -> Int {
  @members.count(member => member.is_active and member.group == group and matches(member))
}

// The variance times the square of the size is also the sum of each pair's squared difference.
fn Model.unevenness(self, placed: Group, matches: fn(Member) -> Bool) -> Int {
  counts = @open().map(group => @count(group, matches) + Int(group == placed))
  var widest = 0, squares = 0
  for i in 0..counts.size {
    for j in 0..i {
      gap = (counts[i] - counts[j]).abs()
      widest = max(widest, gap)
      squares += gap * gap
    }
  }

  if @measure is :range { widest } else { squares }
}

fn Model.scores(self, age: Age, site: Site) -> List<Int> {
  @open().map(group => {
    by_age = @unevenness(group, member => member.age == age)
    @age_weight * by_age + @unevenness(group, member => member.site == site)
  })
}

fn Model.chances(self, scores: [Int]) -> List<F64> {
  if scores.size == 1 { return [1.0] }
  bias = max(@bias, 1.0 / F64(scores.size))
  favorites =
    List.filled_by(scores.size, at => at).filter(at => scores.all(score => scores[at] <= score))
  List.filled_by(scores.size, at => {
    total = favorites.sum(favorite => if favorite == at {
      bias
    } else {
      (1.0 - bias) / F64(scores.size - 1)
    })

    total / F64(favorites.size)
  })
}

const float_error = 1e-12

fn assign_in_both(edit trial: Trial, edit model: Model, id: Id, age: Age, site: Site, draw: Draw) {
  traits = person(age.name, site.name)
  if model.members.any(member => member.id == id) {
    expect trial.assign("{id}", traits, draw) fails :already_assigned(_)
    return
  }

  if model.open().is_empty() {
    expect trial.assign("{id}", traits, draw) fails :no_open_group
    return
  }

  decision = trial.assign("{id}", traits, draw)
  scores = model.scores(age, site)
  chances = model.chances(scores)
  expect decision.odds.map(odds => Int(odds.score)) == scores
  for at, group in model.open() {
    expect decision.odds[at].group == group.name
    expect (decision.chance_of(group.name) - chances[at]).abs() < float_error
    if decision.group == group.name {
      expect chances[..at].sum() - float_error < F64(draw) < chances[..at + 1].sum() + float_error
      model.members.push(Member { id, group, age, site, is_active: true })
    }
  }
}

fn step_in_both(edit trial: Trial, edit model: Model, step: Step) {
  match step {
    :assign(id, age, site, draw) => assign_in_both(edit trial, edit model, id, age, site, draw)
    :correct(id, age, site) => if edit model.members.first_where(member => member.id == id)
        is some(member) {
      trial.correct("{id}", person(age.name, site.name))
      member.age = age
      member.site = site
    } else {
      expect trial.correct("{id}", person(age.name, site.name)) fails :unknown_subject(_)
    }
    :withdraw(id) => if edit model.members.first_where(
      member => member.id == id and member.is_active
    ) is some(member) {
      trial.withdraw("{id}")
      member.is_active = false
    } else if model.members.any(member => member.id == id) {
      expect trial.withdraw("{id}") fails :already_withdrawn(_)
    } else {
      expect trial.withdraw("{id}") fails :unknown_subject(_)
    }
    :close(group) => if model.closed.has(group) {
      expect trial.close(group.name) fails :already_closed(_)
    } else {
      trial.close(group.name)
      model.closed.push(group)
    }
    :reopen(group) => if model.closed.has(group) {
      trial.reopen(group.name)
      model.closed.retain(other => other != group)
    } else {
      expect trial.reopen(group.name) fails :already_open(_)
    }
  }
}

fn expect_agreement(trial: Trial, model: Model) {
  expect trial.subjects().keys() == model.members.map(member => "{member.id}")
  expect model.members.all(member => trial.group_of("{member.id}") == member.group.name)
  for member in model.members {
    subject = trial.subjects()["{member.id}"]
    expect subject.traits == person(member.age.name, member.site.name)
    expect subject.is_active == member.is_active
  }

  for group in Group.all {
    expect trial.is_open(group.name) == not model.closed.has(group)
    for age in Age.all {
      expect trial.tally(group.name, "age", age.name)
        == model.count(group, member => member.age == age)
    }

    for site in Site.all {
      expect trial.tally(group.name, "site", site.name)
        == model.count(group, member => member.site == site)
    }
  }
}

type FourWayBias = Bias where it >= 0.25

test "a trial agrees with the plain version, and so does a replay of its saved log" (
  bias: FourWayBias,
  measure: Measure,
  age_weight: Weight,
  steps: List<Step>,
) {
  var model = Model { bias: F64(bias), measure, age_weight }
  var trial = Trial.new(Design {
    groups: Group.all.map(group => Text(group.name)),
    traits: [
      Trait { name: "age", levels: Age.all.map(age => Text(age.name)), weight: age_weight },
      Trait { name: "site", levels: Site.all.map(site => Text(site.name)) },
    ],
    bias,
    measure,
  })

  for step in steps {
    step_in_both(edit trial, edit model, step)
    expect_agreement(trial, model)
  }

  expect_agreement(Trial.replay(AuditLog.from_json(trial.log.to_json())), model)
}
