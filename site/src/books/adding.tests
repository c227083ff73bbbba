import ../rules/entries { Age, Named }
import ../rules/samples { correction, death }

fn aged(age: Age) -> Entry { death("1856", Named { name: "Jan", age }) }

// The ages in the rows that would be added. Each loaded entry has one as written and as corrected.
fn added(loaded: [(Age, Age)], rows: [Age]) -> List<Age> {
  var corrections = Map<Size, Correction>()
  for at, (written, corrected) in loaded {
    if written != corrected { corrections[at] = correction(aged(corrected)) }
  }

  not_yet_loaded(rows.map(aged), loaded.map(it => aged(it.0)), corrections)
    .filter_map(it => it.subject.age)
}

test "a corrected entry accounts for one row, as written or else as corrected" {
  expect added([(60, 56)], [60]).is_empty() and added([(60, 56)], [56]).is_empty()
  expect added([(60, 56)], [56, 60]) == [56] and added([(60, 56)], [60, 56]) == [56]
  expect added([(60, 56)], [56, 56, 55]) == [56, 55]
  expect added([(60, 56), (56, 56)], [56, 56]).is_empty()
}

test "of two entries that were written alike, the one that's corrected takes the mended row" {
  expect added([(60, 56), (60, 60)], [60, 56]).is_empty()
  expect added([(60, 56), (60, 55)], [60, each(55, 56)]).is_empty()
  expect added([(60, 56), (60, 55)], [60, 55, 56]).size == 1
}
