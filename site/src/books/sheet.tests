import ./westerveen

const header = "kind,book,page,date,name,sex,age,mother,mother_age,spouse,spouse_father\n"

fn mistakes_in(row: Str) -> List<Text> { read("{header}{row}").mistakes }

test "the sample is read whole, and each cell lands in its field" {
  reading = read(westerveen.sheet_text)
  expect reading.mistakes.is_empty() and reading.entries.size == 27
  expect reading.entries[10] == Entry {
    kind: :marriage,
    book: "Marriages I",
    page: "52",
    date: Date { year: 1823, month: 9, day: 14 },
    place: "Westerveen",
    subject: Named { name: "Jan Visser", age: 39 },
    sex: :male,
    father: Named { name: "Pieter Visser", is_late: true },
    mother: Named { name: "Anna Bakker" },
    spouse: Named { name: "Maria Dekker", age: 28 },
    spouse_father: Named { name: "Hendrik Dekker", is_late: true },
    spouse_mother: Named { name: "Anna de Boer" },
    note: "The groom is a widower.",
  }
}

test "cells pasted from a spreadsheet are read, with columns in any order" {
  reading = read(
    "Name\tKind\tDate\tBook\tPage\tFather\tFather age\r\nÉlise Roy\tBirth\t1850\tB\t2v\tLuc\t30\r\n\t\t\t\t\t\t\r\n"
  )
  expect reading.mistakes.is_empty()
  expect reading.entries.map(it => (it.subject.name, it.father?.age)) == [("Élise Roy", some(30))]
}

test "pasted cells keep their quotation marks, which a spreadsheet doesn't escape" {
  reading = read(
    "kind\tbook\tpage\tdate\tname\tnote\ndeath\tB\t1\t1850\tJan \"de Oude\" Smit\t\"Drowned\", it says.\n"
  )
  expect reading.mistakes.is_empty()
  expect reading.entries.map(it => (it.subject.name, it.note))
    == [(`Jan "de Oude" Smit`, `"Drowned", it says.`)]

  // In a CSV file, a stray one may be the only sign that a cell was split at a comma.
  expect mistakes_in(`death,B,1,1850,Jan "de Oude,,,,,,`)
    == ["Line 2: an unquoted cell contains a quote."]
}

test "each wrong row is reported with its line" {
  rows = "death,B,1,1850,Jan,m,40,,,,\nburial,B,1,1850,Jan,,,,,,\ndeath,B,,1850,Jan,,,,,,"
  expect mistakes_in(rows)
    == ["Line 3: The kind has to be birth, marriage or death.", "Line 4: The page is missing."]
}

test "a row that makes no sense is refused" {
  for (row, words) in [
    ("death,B,1,17/4/1850,Jan,,,,,,", "Write the date"),
    ("death,B,1,1850,,,,,,,", "name is missing"),
    ("death,B,1,1850,Jan,x,,,,,", "The sex"),
    ("death,B,1,1850,Jan,,3 months,,,,", "“3 months”"),
    ("death,B,1,1850,Jan,,,,30,,", "without a name"),
    ("death,B,1,1850,late Jan,,,,,,", "can be “late”"),
    ("death,B,1,1850,Jan,,,,,,Piet", "the spouse isn't"),
    ("marriage,B,1,1850,Jan,,,,,,", "both spouses"),
    ("marriage,B,1,1850,Jan,,,,,late Anna,", "can be “late”"),
    ("birth,B,1,1850,Jan,,,,,Anna,", "can't have a spouse"),
    ("birth,B,1,1850,Jan,,4,,,,", "has no age"),
    ("birth,B,1,1850,Jan,,,Anna,70,,", "at these ages"),
    ("death,B,1,1850,Jan,,3,,,Anna,", "at these ages"),
    ("birth,B,1", "Line 2"),
  ] {
    expect mistakes_in(row) is [mistake] and mistake.contains(words)
  }
}

fn mother_in(cell: Str) -> Named? {
  reading = read("{header}death,B,1,1850,Jan,,,{cell},,,")
  expect reading.mistakes.is_empty()
  reading.entries[0].mother
}

test "“The Late” before a name says that she had died" {
  expect mother_in("The Late Anna Smit") == Named { name: "Anna Smit", is_late: true }
}

test "“late” is read in any capitals and with any spaces, and only as a word before a name" (
  capitals: [Bool; 9],
) {
  space = each(" ", "  ", "\u{a0}")
  prefix = each("", "late ", "the late ")
  name = each("Anna Smit", "Latezia Smit", "Thea Late", "The Widow Smit")
  var written = ""
  for i, letter in prefix.chars.list() {
    written.add(
      if letter == ' ' {
        space
      } else if capitals[i] {
        "{letter}".upper_ascii()
      } else {
        "{letter}"
      }
    )
  }

  expect mother_in("{written}{name}") == Named { name, is_late: not prefix.is_empty() }
}

test "a column that's missing or unknown is reported" {
  expect read("kind,book,page,name\n").mistakes
    == ["The first row has to name the columns, and has no “date”."]
  expect read("kind,book,page,date,name,witness\n").mistakes
    == ["This page doesn't know the column “witness”."]
}

test "no text makes the reader panic" (text: Text) {
  _ = read(text)
  _ = read("{header}{text}")
}
