// The log of a trial, which has all that's needed to rebuild it and to check it.
import ./decision { Decision }
import ./design { Design }

pub type Entry = assigned(Decision)

pub data AuditLog { design: Design, entries: List<Entry> }
