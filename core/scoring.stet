// Scores each open group for a newcomer. The rule comes first, as spec functions that recount the
// subjects, and then the code, which reads the tallies and is proved to agree.
import ./coin { Score }
import ./design { Design, Trait, Traits }
import ./imbalance { fuller_is_never_more_even, imbalance_after, imbalances }
import ./roster { Roster, Subject, TraitLevel, in_stage, only_the_stage_is_counted, stage_recount }

// How a trial stands when a newcomer arrives. Their scores depend on just this and their traits.
pub spec data Standing {
  design: Design,
  subjects: SpecMap<Text, Subject>,
  stage: Int,
  open: List<Text>,
}

pub spec fn Standing.of(design: Design, roster: Roster, open: [Text]) -> Standing {
  Standing { design, subjects: SpecMap.of(roster.subjects), stage: roster.stage(), open }
}

// For each open group, the number of the stage's active subjects who have this level of a trait.
spec fn Standing.recounts(self, counted: TraitLevel) -> [Int] {
  @open.map(group => stage_recount(@subjects, @stage, group, counted))
}

// The score for placing a newcomer in the open group at this position.
pub spec fn Standing.score(self, traits: Traits, at: Int) -> Int {
  @design.traits.sum(each => @trait_score(each, traits, at))
}

// One trait's part of that score. It's how unevenly the subjects at the newcomer's level would then
// be spread, times the trait's weight.
spec fn Standing.trait_score(self, balanced: Trait, traits: Traits, at: Int) -> Int {
  if not 0 <= at < @open.size { return 0 }
  level = traits.get(balanced.name) else return 0
  counts = @recounts(TraitLevel { trait_name: balanced.name, level })
  balanced.weight * imbalance_after(counts, at, @design.measure)
}

pub fn score_groups(design: Design, roster: Roster, open: [Text], traits: Traits) -> List<Score> {
  require not open.is_empty()

  spec standing = Standing.of(design, roster, open)

  claim result.size == open.size
  claim every at in 0..open.size { result[at] == standing.score(traits, at) }

  // Only one trait's scores are held at a time, since there may be many traits and many groups.
  var scores = List.filled(open.size, Score(0))
  for done, balanced in design.traits {
    invariant scores.size == open.size and every at, score in scores {
      score == design.traits[..done].sum(each => standing.trait_score(each, traits, at))
    }

    added = weighted_imbalances(design, roster, open, balanced, traits)
    scores = List.filled_by(open.size, at => scores[at] + added[at])
  }

  scores
}

// What one trait adds to each open group's score.
fn weighted_imbalances(
  design: Design,
  roster: Roster,
  open: [Text],
  balanced: Trait,
  traits: Traits,
) -> List<Score> {
  require not open.is_empty()
  claim result.size == open.size
  claim every at in 0..open.size {
    result[at] == Standing.of(design, roster, open).trait_score(balanced, traits, at)
  }

  level = traits.get(balanced.name) else panic("a newcomer's traits are checked first")
  counted = TraitLevel { trait_name: balanced.name, level }
  counts = open.map(group => roster.stage_tally(roster.stage(), group, counted))
  imbalances(counts, design.measure).map(left => left * balanced.weight)
}

// A group that has at least as many subjects at each of the newcomer's levels scores no better.
pub proof fn fuller_never_scores_better(
  standing: Standing,
  traits: Traits,
  emptier: Int,
  fuller: Int,
) {
  require 0 <= emptier < standing.open.size, 0 <= fuller < standing.open.size
  require every trait_name, level in traits {
    counts = standing.recounts(TraitLevel { trait_name, level })
    counts[emptier] <= counts[fuller]
  }

  claim standing.score(traits, emptier) <= standing.score(traits, fuller)

  prove every each in standing.design.traits {
    standing.trait_score(each, traits, emptier) <= standing.trait_score(each, traits, fuller)
  } by {
    if traits.get(each.name) is some(level) {
      counts = standing.recounts(TraitLevel { trait_name: each.name, level })
      fuller_is_never_more_even(counts, emptier, fuller, standing.design.measure)
    }
  }
}

// Scores are the same for two standings that differ only in other stages' subjects.
pub proof fn only_the_stage_is_scored(a: Standing, b: Standing, traits: Traits) {
  require identical(b, Standing { ..a, subjects: b.subjects })
  require identical(in_stage(a.subjects, a.stage), in_stage(b.subjects, b.stage))
  claim every at in 0..a.open.size { a.score(traits, at) == b.score(traits, at) }

  prove every group: Text, counted: TraitLevel {
    stage_recount(a.subjects, a.stage, group, counted)
      == stage_recount(b.subjects, b.stage, group, counted)
  } by {
    only_the_stage_is_counted(a.subjects, b.subjects, a.stage, group, counted)
  }

  prove every at in 0..a.open.size {
    every each in a.design.traits {
      a.trait_score(each, traits, at) == b.trait_score(each, traits, at)
    }
  } by {
    if traits.get(each.name) is some(level) {
      counted = TraitLevel { trait_name: each.name, level }
      prove a.recounts(counted) == b.recounts(counted)
    }
  }
}
