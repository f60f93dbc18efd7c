// The log of a trial, which has all that's needed to rebuild it and to check it.
import ./decision { Decision }
import ./design { Design, Traits }

// A subject's traits from this entry on. Earlier entries keep what was believed at the time.
pub data Correction { subject: Text, traits: Traits }

pub type Entry =
  | assigned(Decision)
  | corrected(Correction)
  | withdrawn(subject: Text)
  | closed(group: Text)
  | reopened(group: Text)

pub data AuditLog { design: Design, entries: List<Entry> }
