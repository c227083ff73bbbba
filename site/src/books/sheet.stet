// Reads transcriptions from a sheet, which has a row for each entry.
import csv
import unicode
import ../rules/dates { Date, first_year, last_year }
import ../rules/entries { Age, Entry, Kind, Named, Role, Sex, longest_life }
import ../rules/registry { Registry }
import ./quotes

// A row's cells, by the names of their columns.
pub type Row = Map<Text, Text>

pub data Mistake { message: Text }

// A sheet's entries, and a sentence for each row that isn't one.
pub data Reading { entries: List<Entry> = [], mistakes: List<Text> = [] }

// Every namesake is compared with every other, so more than this could freeze the page.
pub const most_entries = 3000

pub const date_advice =
  "Write the date as 1832-04-17, 1832-04 or 1832, from {first_year} to {last_year}."

const required_columns: List<Text> = ["kind", "book", "page", "date", "name"]

pub fn name_column(role: Role) -> Text {
  if role == :subject { "name" } else { role.name }
}

pub fn age_column(role: Role) -> Text {
  if role == :subject { "age" } else { "{role.name}_age" }
}

fn is_column(name: Str) -> Bool {
  required_columns.has(name)
    or name is "place" | "sex" | "note"
    or Role.all.any(role => name == name_column(role) or name == age_column(role))
}

pub fn read(text: Str) -> Reading {
  read_rows(text) catch e {
    match e {
      Mistake(mistake) => Reading { mistakes: [mistake.message] }
      csv.ParseError(error) => Reading { mistakes: ["Line {error.line}: {error.kind.message()}."] }
    }
  }
}

fn read_rows(text: Str) -> Reading {
  // Quotation marks in the other rows could throw the guess.
  header = unicode.trim(text).cut('\n').0.cut('\r').0
  separator = csv.guess_separator(header)
  mistakes = quotes.mistakes_in(text, separator, header.split(separator).list().size)
  if not mistakes.is_empty() { return Reading { mistakes } }

  // Pasted cells have tabs between them, and their quotation marks aren't escaped.
  mode: csv.QuoteMode = if separator == '\t' { :allow_stray } else { :strict }
  repaired = csv.repair(text, separator, csv.Leniency { quotes: mode })
  var reader = csv.named_reader(repaired, separator)
  reader.rename_columns(name => name.trim().lower_ascii().replace(" ", "_"))
  check_columns(reader.names)

  var reading = Reading {}
  while reader.next() {
    if reader.row.all(cell => cell.is_blank()) { continue }
    if reading.entries.size == most_entries {
      fail Mistake {
        message: "This page takes {most_entries.with_commas()} entries at most. Load fewer books at a time.",
      }
    }

    var row = Row()
    for i, name in reader.names { row[name] = reader.row[i] }
    entry = entry_from(row) catch mistake {
      reading.mistakes.push("Line {reader.line}: {mistake.message}")
      continue
    }

    reading.entries.push(entry)
  }

  reading
}

// An unknown column is refused, since to skip it would lose part of a transcription unseen.
fn check_columns(names: [Text]) {
  if required_columns.first_where(column => not names.has(column)) is some(missing) {
    fail Mistake { message: "The first row has to name the columns, and has no “{missing}”." }
  }

  if names.first_where(name => not is_column(name)) is some(unknown) {
    fail Mistake { message: "This page doesn't know the column “{unknown}”." }
  }
}

pub fn entry_from(row: Row) -> Entry fails Mistake {
  entry = Entry {
    kind: Kind.from_name(cell(row, "kind").lower_ascii())
      else fail Mistake { message: "The kind has to be birth, marriage or death." },
    book: required(row, "book"),
    page: required(row, "page"),
    date: Date.parse(required(row, "date")) else fail Mistake { message: date_advice },
    place: cell(row, "place"),
    subject: named(row, :subject) else fail Mistake { message: "The name is missing." },
    sex: sex(cell(row, "sex")),
    father: named(row, :father),
    mother: named(row, :mother),
    spouse: named(row, :spouse),
    spouse_father: named(row, :spouse_father),
    spouse_mother: named(row, :spouse_mother),
    note: cell(row, "note"),
  }

  age_advice = "If that's what the book says, put the age in the note."
  if fault_in(entry, age_advice) is some(message) { fail Mistake { message } }
  entry
}

// `age_advice` says what to do about ages that can't be true.
pub fn fault_in(entry: Entry, age_advice: Str) -> Text? {
  if entry.kind == :marriage and entry.spouse is none { return "A marriage needs both spouses." }
  if entry.kind == :birth and entry.spouse is not none { return "A newborn can't have a spouse." }
  if entry.kind == :birth and (entry.subject.age else 0) > 0 { return "A newborn has no age." }
  if entry.spouse is none and (entry.spouse_father is not none or entry.spouse_mother is not none) {
    return "A spouse's parent is named, but the spouse isn't."
  }

  is_spouse_late = entry.kind == :marriage and entry.spouse?.is_late == true
  if entry.subject.is_late or is_spouse_late {
    return "Only a parent, or the spouse of someone who died, can be “late”."
  }

  if Registry.of([entry]) is none {
    return "Nobody could have married or had this child at these ages. {age_advice}"
  }

  none
}

fn cell(row: Row, column: Str) -> Text { unicode.trim(row.get(column) else return "") }

fn required(row: Row, column: Str) -> Text {
  text = cell(row, column)
  if text.is_empty() { fail Mistake { message: "The {column} is missing." } }
  text
}

fn sex(text: Str) -> Sex? {
  match text.lower_ascii() {
    "" => none
    "m" | "male" => :male
    "f" | "female" => :female
    else => fail Mistake { message: "The sex has to be m, f or blank." }
  }
}

fn named(row: Row, role: Role) -> Named? {
  name = cell(row, name_column(role))
  age = age(cell(row, age_column(role)))
  if name.is_empty() {
    if age is not none { fail Mistake { message: "An age is given without a name." } }
    return none
  }

  named_as(name, age)
}

pub fn named_as(name: Str, age: Age?) -> Named {
  rest = after_word("late", after_word("the", name) else name) else return Named { name, age }
  Named { name: rest, age, is_late: true }
}

// The rest of the text, if it begins with this word in any capitals and has more after it.
fn after_word(word: Str, text: Str) -> Text? {
  [first, _, ..] = unicode.words(text) else return none
  if first.lower_ascii() != word { return none }
  unicode.trim(try text.strip_prefix(first))
}

pub fn age(text: Str) -> Age? {
  if text.is_empty() { return none }
  Age.of(text.to_int() else -1) else fail Mistake {
    message: "The age “{text}” isn't a whole number of years from 0 to {longest_life}.",
  }
}
