// The sample books, of a village that never was. They're written by hand to hold the usual traps:
// a dead infant's name that's used again, cousins of one name and age, a second wife, and
// strangers in the next village who are called the same.
import ../rules/registry { Registry }
import ./invented { Books }
import ./sheet

pub const sheet_text: Str = embed "westerveen.csv"

// Who is who, with a row for each entry. Each person has the number of their first mention.
const cast: List<List<Int>> = [
  [0, 1, 2, 3, 4, 5],
  [6, 0, 3],
  [1, 2],
  [11, 1, 2, 14, 15, 16],
  [6, 0, 3],
  [20, 0, 3],
  [23, 11, 14],
  [26, 0, 3],
  [29, 11, 14],
  [3, 4, 5, 0],
  [0, 1, 2, 39, 40, 41],
  [42, 0, 39],
  [29],
  [20, 0, 3, 49, 50, 51],
  [52, 20, 49],
  [55, 50, 51, 26, 0, 3],
  [23, 11, 14, 64, 65, 66],
  [67, 23, 64],
  [70, 55, 26],
  [23],
  [0, 1, 2, 39],
  [52, 20, 49, 70, 55, 26],
  [84, 52, 70],
  [20, 49],
  [89, 90, 91],
  [92, 93, 94, 95, 96, 97],
  [92],
]

pub fn books() -> Books {
  Books { entries: sheet.read(sheet_text).entries, truth: cast.flat_map(row => row) }
}

pub fn registry() -> Registry {
  Registry.of(books().entries) else panic("the sample's entries are possible")
}
