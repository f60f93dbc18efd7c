// Amending a running trial, with and without a new stage.
import minimization { Amendment, AmendmentError, Design, Trait, Trial }
import ./samples { person, place, save_and_replay, site_design, told }

const with_east: List<Text> = ["north", "south", "east"]

test "a site joins, and the balance so far is kept" {
  var trial = Trial.new(site_design())
  expect trial.assign("s1", person(), 0.1).group == "a"
  expect trial.assign("s2", person(site: "east"), 0.6) fails :bad_traits(
    :unknown_level("site", "east")
  )

  trial.amend(site_design(sites: with_east), begins_stage: false)
  expect place(edit trial, "s2", 0.6, "east") == "scores 1 1, odds 50% 50%, to b"
  expect place(edit trial, "s3", 0.5) == "scores 4 0, odds 20% 80%, to b"
  expect trial.stage() == 1 and trial.design == site_design(sites: with_east)
  expect trial.log.design == site_design()

  var log = copy trial.log
  log.entries.swap(1, 2)
  expect Trial.replay(log) fails :refused(1, :bad_traits(:unknown_level("site", "east")))
}

test "after groups are dropped, a higher bias makes the coin balance again" {
  var trial = Trial.new(site_design(["a", "b", "c", "d"], bias: 0.5))
  expect trial.assign("s1", person(), 0.1).group == "a"
  expect trial.is_balancing()
  trial.close("c")
  trial.close("d")
  expect not trial.is_balancing()

  trial.amend(site_design(["a", "b", "c", "d"], bias: 0.8), begins_stage: false)
  expect trial.is_balancing() and trial.open_groups() == ["a", "b"]
  expect place(edit trial, "s2", 0.3) == "scores 4 0, odds 20% 80%, to b"

  var log = copy trial.log
  if edit log.entries[3] is :amended(amendment) { amendment.design.bias = 0.7 }
  expect Trial.replay(log) fails :wrong_decision(4, _)
}

fn trial_with_added_group() -> Trial {
  var trial = Trial.new(site_design())
  expect trial.assign("s1", person(), 0.1).group == "a"
  expect trial.assign("s2", person(), 0.5).group == "b"
  expect trial.amend(site_design(["a", "b", "c"]), begins_stage: false) fails :bad_amendment(
    :needs_new_stage("c")
  )

  trial.amend(site_design(["a", "b", "c"]), begins_stage: true)
  expect place(edit trial, "s3", 0.1) == "scores 2 2 2, odds 33% 33% 33%, to a"
  expect place(edit trial, "s4", 0.5) == "scores 8 2 2, odds 10% 45% 45%, to b"
  trial
}

test "a group is added in a new stage, which starts level" {
  trial = trial_with_added_group()
  expect trial.tally("a", "site", "north") == 2
  expect trial.stage_tally(1, "a", "site", "north") == 1
  expect trial.stage_tally(2, "a", "site", "north") == 1
  expect trial.stage_tally(3, "a", "site", "north") is none
  expect trial.stage_tally(1, "c", "site", "north") == 0

  var log = copy trial.log
  if edit log.entries[2] is :amended(amendment) { amendment.begins_stage = false }
  expect Trial.replay(log) fails :refused(2, :bad_amendment(:needs_new_stage("c")))
}

test "changing an earlier stage's subjects moves its tallies, and not a newcomer's odds" {
  var trial = trial_with_added_group(), untouched = trial_with_added_group()
  trial.amend(site_design(["a", "b", "c"], with_east), begins_stage: false)
  trial.correct("s1", person(site: "east"))
  trial.withdraw("s2")
  expect trial.group_of("s1") == "a" and trial.stage_of("s1") == 1
  expect trial.stage_tally(1, "a", "site", "east") == 1
  expect trial.stage_tally(2, "a", "site", "east") == 0
  expect trial.tally("a", "site", "north") == 1 and trial.tally("b", "site", "north") == 1
  expect trial.assign("s2", person(), 0.5) fails :already_assigned("s2")

  decision = trial.assign("s5", person(), 0.5)
  expect told(decision) == "scores 6 6 0, odds 10% 10% 80%, to c"
  expect decision == untouched.assign("s5", person(), 0.5)

  replayed = save_and_replay(trial)
  expect replayed.stage() == 2 and replayed.design == site_design(["a", "b", "c"], with_east)
  expect replayed.subjects() == trial.subjects()
  expect replayed.subjects().values().map(subject => subject.stage) == [1, 1, 2, 2, 2]
}

test "new weights and a new measure apply to the tallies so far" {
  var design = site_design()
  design.traits.push(Trait { name: "age", levels: ["young", "old"] })
  var trial = Trial.new(design)
  expect trial.assign("s1", person("young", "north"), 0.1).group == "a"
  expect trial.assign("s2", person("old", "south"), 0.6).group == "b"

  var unamended = copy trial
  s3 = person("old", "north")
  expect told(unamended.assign("s3", s3, 0.7)) == "scores 4 4, odds 50% 50%, to b"

  design.traits[1].weight = 3
  design.measure = :range
  trial.amend(design, begins_stage: false)
  expect told(trial.assign("s3", s3, 0.7)) == "scores 2 6, odds 80% 20%, to a"
}

test "what a revised design leaves out takes its default, and a copy of the design keeps it" {
  var design = Design { ..site_design(), measure: :range }
  design.traits[0].weight = 5
  var rewritten = Trial.new(design), copied = Trial.new(design)

  rewritten.amend(site_design(sites: with_east), begins_stage: false)
  expect rewritten.design.traits[0].weight == 1 and rewritten.design.measure == :variance

  var revised = copy copied.design
  revised.traits[0].levels.push("east")
  copied.amend(revised, begins_stage: false)
  expect copied.design.traits[0].weight == 5 and copied.design.measure == :range
}

test "a group that comes back doesn't have to catch up, if a new stage begins" {
  var trial = Trial.new(site_design())
  trial.close("b")
  for id in ["s1", "s2"] { expect trial.assign(id, person(), 0.5).group == "a" }
  trial.reopen("b")
  expect trial.stage() == 1

  var unamended = copy trial
  expect place(edit unamended, "s3", 0.3) == "scores 9 1, odds 20% 80%, to b"

  trial.amend(trial.design, begins_stage: true)
  expect place(edit trial, "s3", 0.3) == "scores 1 1, odds 50% 50%, to a"
}

test "a group is added while all are closed, and its bias waits for enough of them to reopen" {
  var trial = Trial.new(site_design())
  for group in ["a", "b"] { trial.close(group) }
  trial.amend(site_design(["a", "b", "c"], bias: 0.4), begins_stage: true)
  expect place(edit trial, "s1", 0.1) == "scores 0, odds 100%, to c"

  trial.reopen("a")
  expect not trial.is_balancing()
  expect place(edit trial, "s2", 0.6) == "scores 0 4, odds 50% 50%, to c"

  trial.reopen("b")
  expect trial.is_balancing()
  expect place(edit trial, "s3", 0.7) == "scores 6 6 18, odds 35% 35% 30%, to c"
}

test "a refused amendment says why, and changes nothing" {
  design = site_design()
  age = Trait { name: "age", levels: ["young", "old"] }
  (revised, error) = each(
    (site_design(sites: ["north"]), AmendmentError.dropped_level("site", "south")),
    (site_design(["b", "a"]), AmendmentError.moved_group("a")),
    (site_design(["a", "b", "a"]), AmendmentError.bad_design(:repeated_group("a"))),
    (site_design(sites: ["east", "north", "south"]), AmendmentError.moved_level("site", "north")),
    (Design { ..design, traits: design.traits + [age] }, AmendmentError.added_trait("age")),
    (site_design(bias: 0.4), AmendmentError.bad_design(:bias_too_low)),
  )

  var trial = Trial.new(design)
  expect trial.amend(revised, each(false, true)) fails :bad_amendment(error)
  expect trial.log == Trial.new(design).log and trial.stage() == 1 and trial.design == design
}

test "an amendment that changes nothing is logged" {
  var trial = Trial.new(site_design())
  trial.amend(trial.design, begins_stage: false)
  expect trial.log.entries == [:amended(Amendment { design: trial.design, begins_stage: false })]
}
