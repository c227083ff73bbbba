// Matches a sheet's rows against the loaded books, so that a sheet that has grown can be added
// again without doubling its old rows.
import ../rules/amendments { Correction }
import ../rules/entries { Entry }

// The rows that no loaded entry accounts for.
pub fn not_yet_loaded(
  rows: [Entry],
  loaded: [Entry],
  corrections: Map<Size, Correction>,
) -> List<Entry> {
  require every at, _ in corrections { at < loaded.size }

  // Once they're added, the books have each entry as often as the sheet does, unless they had more.
  // A row is only left out beyond that for an entry that's corrected to read like it.
  claim every entry: Entry {
    lacked = max(0, times_in(rows, entry) - times_in(loaded, entry))
    lacked - times_corrected_to(corrections, corrections.keys(), entry)
      <= times_in(result, entry)
      <= lacked
  }

  // No entry accounts for two rows.
  claim rows.size - result.size <= loaded.size

  // Transcriptions are matched first, and those that find no row may then have one as corrected.
  var (unseen, rowless) = left_unmatched(rows, loaded)
  spec before = unseen
  corrected = corrections.keys()
  for i, at in corrected {
    invariant every entry: Entry {
      0
        <= times_in(before, entry) - times_in(unseen, entry)
        <= times_corrected_to(corrections, corrected[..i], entry)
    }

    row = unseen.find(corrections[at].entry) else continue
    written = rowless.find(loaded[at]) else continue
    _ = unseen.remove(row)
    _ = rowless.remove(written)
  }

  unseen
}

// What's left of each list once equal entries are paired off. Twins may have equal rows, so each
// loaded entry accounts for only one.
fn left_unmatched(rows: [Entry], loaded: [Entry]) -> (List<Entry>, List<Entry>) {
  claim every entry: Entry {
    times_in(result.0, entry) == max(0, times_in(rows, entry) - times_in(loaded, entry))
  }

  claim rows.size - result.0.size == loaded.size - result.1.size

  var unmatched: List<Entry> = loaded, unseen = List<Entry>()
  for i, entry in rows {
    invariant every other: Entry {
      times_in(unmatched, other) == max(0, times_in(loaded, other) - times_in(rows[..i], other))
        and times_in(unseen, other) == max(0, times_in(rows[..i], other) - times_in(loaded, other))
    }

    if unmatched.find(entry) is some(at) { _ = unmatched.remove(at) } else { unseen.push(entry) }
  }

  (unseen, unmatched)
}

spec fn times_in(entries: [Entry], entry: Entry) -> Int { entries.count(it => it == entry) }

spec fn times_corrected_to(corrections: Map<Size, Correction>, among: [Size], entry: Entry) -> Int {
  among.count(at => corrections.get(at)?.entry == entry)
}
