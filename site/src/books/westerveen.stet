// The sample books, of a village that never was. They're written by hand to hold the usual traps:
// a dead infant's name that's used again, cousins of one name and age, and a second wife.
import ../rules/registry { Registry }
import ./sheet

pub const sheet_text: Str = embed "westerveen.csv"

pub fn registry() -> Registry {
  Registry.of(sheet.read(sheet_text).entries) else panic("the sample's entries are possible")
}
