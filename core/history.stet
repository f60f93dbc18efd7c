// What a log means: the design and the stage in force, who has been assigned and which groups are
// open, going by the log alone. This is only for claims. It keeps no tallies, and shares no code
// with a trial or a replay.
import ./audit { Entry }
import ./design { Design }
import ./roster { Subject }
import ./scoring { Standing }

// The design of the last amendment in these entries, or the original if there's none.
pub spec fn design_after(original: Design, entries: [Entry]) -> Design {
  last = entries.last() else return original
  if last is :amended(amendment) { return amendment.design }
  design_after(original, entries[..entries.size - 1])
}

pub spec fn stage_after(entries: [Entry]) -> Int {
  1 + entries.count(entry => entry is :amended(amendment) and amendment.begins_stage)
}

pub spec fn assignment_count(entries: [Entry]) -> Int {
  entries.count(entry => entry is :assigned(_))
}

// Whether a newcomer who arrives after these entries falls in the run-in.
pub spec fn is_run_in_after(original: Design, entries: [Entry]) -> Bool {
  stage_after(entries) == 1 and assignment_count(entries) < original.run_in
}

// Everyone who is assigned in these entries, in order of arrival, as they are after the last one.
pub spec fn subjects_after(entries: [Entry]) -> SpecMap<Text, Subject> {
  last = entries.last() else return SpecMap<Text, Subject>()
  earlier = entries[..entries.size - 1]
  before = subjects_after(earlier)
  match last {
    :assigned(made) => {
      // A proof's lists can be of any length, but no real log has this many stages.
      stage = min(stage_after(earlier), Int.max_value())
      before.with_entry(made.subject, Subject { group: made.group, traits: made.traits, stage })
    }
    :corrected(correction) => {
      subject = before.get(correction.subject) else return before
      before.with_entry(correction.subject, Subject { ..subject, traits: correction.traits })
    }
    :withdrawn(id) => {
      subject = before.get(id) else return before
      before.with_entry(id, Subject { ..subject, is_active: false })
    }
    :reinstated(id) => {
      subject = before.get(id) else return before
      before.with_entry(id, Subject { ..subject, is_active: true })
    }
    :closed(_) | :reopened(_) | :amended(_) => before
  }
}

// Whether a group is closed in these entries, and not reopened afterward.
pub spec fn is_closed_after(entries: [Entry], group: Str) -> Bool {
  last = entries.last() else return false
  if last is :closed(name) and name == group { return true }
  if last is :reopened(name) and name == group { return false }
  is_closed_after(entries[..entries.size - 1], group)
}

// The groups that can take a newcomer after these entries, in the design's order.
pub spec fn open_after(original: Design, entries: [Entry]) -> [Text] {
  design_after(original, entries).groups.filter(group => not is_closed_after(entries, group))
}

// How the trial stands for a newcomer who arrives after these entries.
pub spec fn standing_after(original: Design, entries: [Entry]) -> Standing {
  Standing {
    design: design_after(original, entries),
    subjects: subjects_after(entries),
    stage: stage_after(entries),
    open: open_after(original, entries),
  }
}

// Whether the method allows this entry after the earlier ones. A decision has to have the scores
// that a recount of those gives, the coin's odds for them, and the group that its draw lands on.
// An empty or padded id is allowed, and so is a stage in the run-in. origin.stet says why.
pub spec fn may_follow(original: Design, earlier: [Entry], entry: Entry) -> Bool {
  design = design_after(original, earlier)
  subjects = subjects_after(earlier)
  match entry {
    :assigned(made) => not subjects.has(made.subject)
      and design.describes(made.traits)
      and made.is_scored_from(standing_after(original, earlier))
      and made.follows_coin(design.bias, is_run_in_after(original, earlier))
    :corrected(correction) =>
      subjects.has(correction.subject) and design.describes(correction.traits)
    :withdrawn(id) => subjects.get(id) is some(subject) and subject.is_active
    :reinstated(id) => subjects.get(id) is some(subject) and not subject.is_active
    :closed(group) => design.groups.has(group) and not is_closed_after(earlier, group)
    :reopened(group) => design.groups.has(group) and is_closed_after(earlier, group)
    :amended(amendment) => amendment.may_revise(design)
  }
}

// Whether each entry is one that the method allows after those before it.
pub spec fn follows_method(original: Design, entries: [Entry]) -> Bool {
  every at, entry in entries { may_follow(original, entries[..at], entry) }
}
