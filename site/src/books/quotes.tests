// Sheets are written from cells that are drawn at random, and have to read back as those cells.
import random { Rng }
import ./sheet { Reading }

const columns: List<Text> = ["kind", "date", "book", "page", "name", "place", "note"]
const separators: List<Text> = ["\t", ",", ";", "|"]

// Each row has a cell for each of the columns. `cell` draws those that can hold any text.
fn some_rows(edit rng: Rng, cell: fn(edit Rng) -> Text) -> List<List<Text>> {
  List.filled_by(rng.between(1, 5), _ => {
    var row: List<Text> = ["birth", "1800"]
    while row.size < columns.size { row.push(cell(edit rng)) }
    row
  })
}

fn one_of(edit rng: Rng, choices: [Str]) -> Text { choices[rng.below(choices.size)] }

// The columns come in any order, and the lines have any ending.
fn read_back(edit rng: Rng, rows: [List<Text>], separator: Str) -> Reading {
  var order = List.filled_by(columns.size, i => i)
  rng.shuffle(edit order)
  ending = one_of(edit rng, ["\n", "\r\n", "\r"])
  lines = ([columns] + rows).map(row => order.map(i => row[i]).join(separator))
  sheet.read(lines.join(ending) + one_of(edit rng, ["", ending]))
}

// The rows that the entries stand for.
fn rows_in(reading: Reading) -> List<List<Text>> {
  reading.entries.map(it => {
    [it.kind.name, "{it.date.year}", it.book, it.page, it.subject.name, it.place, it.note]
  })
}

// A pasted cell never holds a tab.
fn quotable(separator: Str) -> Str {
  if separator == "\t" { " " } else { separator }
}

fn quoted(cell: Str) -> Text { "\"{cell.replace(`"`, `""`)}\"" }

test "each pasted row becomes one entry that says what its cells do, or the sheet is refused" (
  seed: u32,
) {
  var rng = random.new(seed)
  for _ in 0..20 {
    rows = some_rows(edit rng, (edit dice) => {
      marked = [`"`, `" Kok`, `Kees "`, `"Evie" Kok`, `called "Evie"`, `a "" b`, `"a"" b`, `5" x`]
      if dice.chance(0.15) { one_of(edit dice, marked) } else { "Kok, {dice.below(100)}" }
    })

    reading = read_back(edit rng, rows, "\t")
    opening = rows.find_where(row => row.any(cell => cell is `"` | `" Kok` | `"a"" b`))
    if opening is some(row) {
      expect reading.entries.is_empty() and reading.mistakes[0].starts_with("Line {row + 2}: ")
    } else {
      expect reading.mistakes.is_empty() and rows_in(reading) == rows
    }
  }
}

test "ditto marks in any cells are refused at the first, whatever the separator" (seed: u32) {
  var rng = random.new(seed)
  for separator in separators {
    for _ in 0..10 {
      var rows = some_rows(edit rng, (edit dice) => {
        one_of(edit dice, ["Veen", "Veen", "", quoted("Kok{quotable(separator)} Eva")])
      })

      for _ in 0..rng.between(1, 4) {
        (row, column) = (rng.below(rows.size), rng.below(columns.size))
        rows[row][column] = one_of(edit rng, [`"`, `"`, `"`, ` "`, `" `])
      }

      first = rows.find_where(row => row.any(cell => cell.trim() == `"`)) else panic("one has")
      expect read_back(edit rng, rows, separator).mistakes is [mistake]
        and mistake.starts_with("Line {first + 2}: A cell has only a ditto mark")
    }
  }
}

test "a quoted cell may have commas, line breaks and quotation marks, even at its ends" (
  seed: u32,
) {
  var rng = random.new(seed)
  for separator in separators {
    for _ in 0..5 {
      pieces = ["a", ",", "\n", `"`, quotable(separator)]
      var rows = some_rows(edit rng, (edit dice) => {
        List.filled_by(dice.below(5), _ => one_of(edit dice, pieces)).join("")
      })

      // With a whole row's separators in its cells, a row can also be two that have ditto marks.
      rows.retain(row => row.join("").split_text(separator).list().size < columns.size)

      // An entry needs its book, page and name.
      for edit row in rows {
        for i in 2..5 {
          if row[i].is_blank() { row[i] = "a" }
        }
      }

      reading = read_back(edit rng, rows.map(row => row.map(cell => quoted(cell))), separator)
      expect reading.mistakes == []
      expect rows_in(reading) == rows.map(row => row.map(cell => "{cell.trim()}"))
    }
  }
}

fn with_commas(rows: Str) -> Reading { sheet.read("{columns.join(",")}\n{rows}") }

test "a ditto mark is found though the joined rows would have the right number of cells" {
  for (rows, line) in [
    ("birth,1800,B,1,Eva,\"\nbirth,1801,B,2,Kees,\",twin", 2),
    ("birth,1800,B,1,\",Veen,\nbirth,1801,B,\",Kees,Veen", 2),
    ("birth,1800,B,1,\",Veen,\nbirth,\",B,\",Kees,Veen,\"", 2),
    ("birth,1800,B,1,\",Veen,\nbirth,1801,B,2,Kees \",Veen,", 2),
    ("birth,1800,B,1,\" Kok,Veen,\nbirth,1801,B,2,\",Veen,", 3),
    ("birth,1800,B,1,Eva,Veen,\"one\ntwo\"\n\nbirth,1801,B,2,Kees,Veen,\"", 5),
  ] {
    expect with_commas(rows).mistakes == ["Line {line}: {ditto_advice}"]
  }
}

test "a ditto mark is still named after a mark that would join pasted cells" {
  rows = "{columns.join("|")}\nbirth|1800|B|1|\" Kok||\nbirth|1801|B|2|Kees|\"|"
  expect sheet.read(rows.replace("|", "\t")).mistakes
    == ["Line 2: {join_advice}", "Line 3: {ditto_advice}"]
}

test "a note with many commas may begin or end with a line break" {
  note = "Witnesses: Jan, Piet, Kees, Dirk, Klaas, Eva, Anna, Maria"
  reading = with_commas("birth,1800,B,1,Eva,Veen,\"{each("", "\n")}{note}{each("", "\n")}\"")
  expect reading.entries.map(it => it.note) == [note]
}

test "a pasted row that's only too short isn't blamed on its quotation marks" {
  [with_marks, without] = ["\"Oost\nVeen\"", "Veen"].map(place => {
    sheet.read("{columns.join("|")}\nbirth|1800|B|1|Eva|{place}".replace("|", "\t")).mistakes
  }) else panic("there are two")

  expect with_marks == without and not without.is_empty()
}

test "a note may begin or end with a comma, and a ditto mark is found below a note of two lines" {
  reading = with_commas("birth,1800,B,1,Jan,,\", sic\"\nbirth,1801,B,2,Eva,,\"twin,\"")
  expect reading.mistakes.is_empty() and reading.entries.map(it => it.note) == [", sic", "twin,"]

  rows = """
    kind;book;page;date;name;note
    birth;B;1;1800;Jan Smit;"one
    two"
    birth;B;2;1801;Eva Kok;"
    """
  expect sheet.read(rows).mistakes
    == [`Line 4: A cell has only a ditto mark ("). Write out the words that it stands for.`]
}

test "a mark in the last pasted column, or beyond it, isn't closed by one in the next row's first" {
  extra = each("", "|")
  rows = "name|kind|book|page|date|note\nEva|birth|B|1|1800|{extra}\" twin\nKees \"|birth|B|2|1801|"
  expect sheet.read(rows.replace("|", "\t")).mistakes == ["Line 2: {join_advice}"]
}
