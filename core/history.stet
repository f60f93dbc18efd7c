// What a log means: who has been assigned and which groups are open, going by its entries alone.
// This is only for claims. It keeps no tallies, and shares no code with a trial or a replay.
import ./audit { Entry }
import ./design { Design }
import ./roster { Subject }

// Everyone who is assigned in these entries, in order of arrival, as they are after the last one.
pub spec fn subjects_after(entries: [Entry]) -> SpecMap<Text, Subject> {
  last = entries.last() else return SpecMap<Text, Subject>()
  before = subjects_after(entries[..entries.size - 1])
  match last {
    :assigned(made) =>
      before.with_entry(made.subject, Subject { group: made.group, traits: made.traits })
    :corrected(correction) => {
      subject = before.get(correction.subject) else return before
      before.with_entry(correction.subject, Subject { ..subject, traits: correction.traits })
    }
    :withdrawn(id) => {
      subject = before.get(id) else return before
      before.with_entry(id, Subject { ..subject, is_active: false })
    }
    :closed(_) | :reopened(_) => before
  }
}

// Whether a group is closed in these entries, and not reopened afterward.
pub spec fn is_closed_after(entries: [Entry], group: Str) -> Bool {
  last = entries.last() else return false
  if last is :closed(name) and name == group { return true }
  if last is :reopened(name) and name == group { return false }
  is_closed_after(entries[..entries.size - 1], group)
}

// The groups that can take a newcomer after these entries, in the design's order.
pub spec fn open_after(design: Design, entries: [Entry]) -> [Text] {
  design.groups.filter(group => not is_closed_after(entries, group))
}

// Whether the method allows this entry after the earlier ones. A decision has to have the scores
// that a recount of those gives, the coin's odds for them, and the group that its draw lands on.
pub spec fn may_follow(design: Design, earlier: [Entry], entry: Entry) -> Bool {
  subjects = subjects_after(earlier)
  match entry {
    :assigned(made) => not subjects.has(made.subject)
      and design.describes(made.traits)
      and made.is_scored_from(design, subjects, 1, open_after(design, earlier))
      and made.follows_coin(design.bias)
    :corrected(correction) =>
      subjects.has(correction.subject) and design.describes(correction.traits)
    :withdrawn(id) => subjects.get(id) is some(subject) and subject.is_active
    :closed(group) => design.groups.has(group) and not is_closed_after(earlier, group)
    :reopened(group) => design.groups.has(group) and is_closed_after(earlier, group)
  }
}

// Whether each entry is one that the method allows after those before it.
pub spec fn follows_method(design: Design, entries: [Entry]) -> Bool {
  every at, entry in entries { may_follow(design, entries[..at], entry) }
}
