// The log of a trial, which has all that's needed to rebuild it and to check it.
import json { Json }
import ./amendment { Amendment }
import ./decision { Decision }
import ./design { Design, Traits }

// A subject's traits from this entry on. Earlier entries keep what was believed at the time.
pub data Correction { subject: Text, traits: Traits }

pub type Entry =
  | assigned(Decision)
  | corrected(Correction)
  | withdrawn(subject: Text)
  | closed(group: Text)
  | reopened(group: Text)
  | amended(Amendment)
  | reinstated(subject: Text)

// The design is the one that the trial started with. Each later one is in an entry.
pub data AuditLog { design: Design, entries: List<Entry> }

pub AuditLog is Json { is_saved = true }

pub fn AuditLog.to_json(self) -> Text {
  claim AuditLog.from_json(result) == self

  json.encode(self)
}

// Reads a log without checking its entries, which is `Trial.replay`'s job. An unknown or repeated
// field is refused, since a person could take it for part of what was checked.
pub fn AuditLog.from_json(source: [u8]) -> AuditLog fails json.Error {
  json.decode_strict<AuditLog>(source)
}

// A log that's read back differs only in its Maps' hash tables, which no code can see.
pub proof fn copy_is_same_log(copied: AuditLog, log: AuditLog) {
  require json.is_copy(copied, log)
  claim identical(copied, log)

  prove every at, entry in copied.entries { identical(entry, log.entries[at]) } by {
    copy_is_same_entry(entry, log.entries[at])
  }
}

proof fn copy_is_same_entry(copied: Entry, entry: Entry) {
  require json.is_copy(copied, entry)
  claim identical(copied, entry)

  maps_go_by_entries()
}
