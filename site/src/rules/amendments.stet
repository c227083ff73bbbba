// What the clerk has added to the transcriptions. It's kept beside them, so they never change.
import ./entries { Entry, Role }

pub type Reason = Text where not it.is_blank()

// `entry` is the whole entry, as it should have read.
pub data Correction { entry: Entry, reason: Reason }

// Each key is a position among the entries.
pub data Amendments {
  corrections: Map<Size, Correction> = Map(),
  withdrawals: Map<Size, Reason> = Map(),
}

pub fn Amendments.is_empty(self) -> Bool { @corrections.is_empty() and @withdrawals.is_empty() }

// Whether an entry differs from its transcription, and only in ways that a correction may.
pub fn is_correction_of(entry: Entry, written: Entry) -> Bool {
  (entry.kind, entry.book, entry.page) == (written.kind, written.book, written.page)
    and (entry.place, entry.note) == (written.place, written.note)
    and Role.all.all(role => (entry.named(role) is none) == (written.named(role) is none))
    and not entry.are_ages_doubted
    and entry != Entry { ..written, are_ages_doubted: false }
}

pub fn Amendments.suit(self, entries: [Entry]) -> Bool {
  @corrections.all((at, it) => at < entries.size and is_correction_of(it.entry, entries[at]))
    and @withdrawals.all((at, _) => at < entries.size)
}

// The entries that the lives are worked out from. A withdrawn one keeps its place, so that no name
// moves. No answer is about it, so it has no bearing on the others.
pub fn Amendments.applied_to(self, entries: [Entry]) -> List<Entry> {
  claim result.size == entries.size and every at, entry in result {
    if @corrections.get(at) is some(it) { entry == it.entry } else { entry == entries[at] }
  }

  List.filled_by(entries.size, at => @corrections.get(at)?.entry else entries[at])
}

// These, with one entry's correction made, changed or, if it's none, removed.
pub fn Amendments.correcting(self, at: Size, correction: Correction?) -> Amendments {
  claim result.corrections.get(at) == correction and result.withdrawals == @withdrawals
  claim every other: Size {
    other == at or result.corrections.get(other) == @corrections.get(other)
  }

  var corrections = copy @corrections
  if correction is some(made) { corrections[at] = made } else { _ = corrections.swap_remove(at) }
  Amendments { ..self, corrections }
}
