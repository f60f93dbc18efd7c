// What a log means: who has been assigned and which groups are open, going by its entries alone.
// This is only for claims. It keeps no tallies, and shares no code with a trial or a replay.
import ./audit { Entry }
import ./design { Design }
import ./roster { Subject }

// Everyone who is assigned in these entries, in order of arrival, as they are after the last one.
pub spec fn subjects_after(entries: [Entry]) -> SpecMap<Text, Subject> {
  last = entries.last() else return SpecMap<Text, Subject>()
  before = subjects_after(entries[..entries.size - 1])
  match last {
    :assigned(made) =>
      before.with_entry(made.subject, Subject { group: made.group, traits: made.traits })
    :corrected(correction) => {
      subject = before.get(correction.subject) else return before
      before.with_entry(correction.subject, Subject { ..subject, traits: correction.traits })
    }
    :withdrawn(id) => {
      subject = before.get(id) else return before
      before.with_entry(id, Subject { ..subject, is_active: false })
    }
    :closed(_) | :reopened(_) => before
  }
}

// Whether a group is closed in these entries, and not reopened afterward.
pub spec fn is_closed_after(entries: [Entry], group: Str) -> Bool {
  last = entries.last() else return false
  if last is :closed(name) and name == group { return true }
  if last is :reopened(name) and name == group { return false }
  is_closed_after(entries[..entries.size - 1], group)
}

// The groups that can take a newcomer after these entries, in the design's order.
pub spec fn open_after(design: Design, entries: [Entry]) -> [Text] {
  design.groups.filter(group => not is_closed_after(entries, group))
}
