// Finds the quotation marks that would run a sheet's cells together. A CSV reader takes a ditto
// mark for the start of a quoted cell, and all up to the next mark for that cell's text.
import unicode

const ditto_advice = `A cell has only a ditto mark ("). Write out the words that it stands for.`
const join_advice = "A quotation mark opens here and would join several cells. Remove it, or write out the words that it stands for."

// An entry has five cells at least, so it takes this many separators to hide a row.
const separators_in_a_row = 4

// Every line of `text` ends in a line feed.
type Sheet { text: [u8], separator: u8, columns: Int }

// `lone_mark` is where the first cell that looks like a ditto mark starts, and `join` is the first
// other mark that would join cells. A row that `is_garbled` has a mark that quotes nothing
// properly.
type Row {
  end: Int,
  cells: Int = 0,
  lone_mark: Int? = none,
  join: Int? = none,
  is_garbled: Bool = false,
}

// A sentence for the first ditto mark, and one for the first mark before it that would join pasted
// cells. `columns` is the number of cells in the header.
pub fn mistakes_in(text: Str, separator: u8, columns: Int) -> List<Text> {
  lines = "{text}\n".replace("\r\r\n", "\n").replace("\r\n", "\n").replace("\r", "\n")
  sheet = Sheet { text: lines.bytes, separator, columns }
  var mistakes = List<Text>(), start = 0
  while start < sheet.text.size {
    row = sheet.row_at(start, as_dittos: false)
    if separator == '\t' and mistakes.is_empty() and row.join is some(mark) {
      mistakes.push("Line {sheet.line_of(mark)}: {join_advice}")
    }

    // A quoted cell that begins with a separator or a line break has a lone mark too.
    if row.lone_mark is some(mark)
        and (row.is_garbled or row.cells != columns or sheet.has_two_rows(start, row.end)) {
      return mistakes + ["Line {sheet.line_of(mark)}: {ditto_advice}"]
    }

    start = row.end
  }

  mistakes
}

// `as_dittos` takes each lone mark for a whole cell, where a CSV reader would open a quotation.
fn Sheet.row_at(self, start: Int, as_dittos: Bool) -> Row {
  var row = Row { end: start }
  loop {
    at = row.end
    is_lone = @is_lone_mark(at)
    if is_lone { row.lone_mark = row.lone_mark else at }

    var close = if is_lone and as_dittos { at } else { @closing_mark(at) }
    if close is some(mark) and @joins_cells(at, mark, row.cells) {
      if not is_lone { row.join = row.join else at }
      close = none
    }

    // Pasted cells may have stray marks among their words.
    end = @cell_end(close else at)
    has_stray_mark = close != end - 1 and @text[at..end].has('"')
    if has_stray_mark and (if is_lone { not as_dittos } else { @separator != '\t' }) {
      row.is_garbled = true
    }

    row.end = end + 1
    row.cells += 1
    if @text[end] == '\n' { return row }
  }
}

// Whether what a CSV reader takes for one row begins with two whole rows that have ditto marks.
fn Sheet.has_two_rows(self, start: Int, end: Int) -> Bool {
  first = @row_at(start, as_dittos: true)
  if first.end >= end { return false }
  second = @row_at(first.end, as_dittos: true)
  second.end <= end and [first, second].all(row => row.cells == @columns and not row.is_garbled)
}

// Where the quotation closes, if the cell that starts here opens one.
fn Sheet.closing_mark(self, start: Int) -> Int? {
  if @text[start] != '"' { return none }
  var at = start + 1
  loop {
    at += try @text[at..].find('"')
    if @text[at + 1] != '"' { return at }
    at += 2
  }
}

// A pasted cell never holds a tab, and one with several lines is quoted to its very end. Other
// separators may be quoted, so there the sign is a quotation that runs on into a later row: to its
// own column, or from one ditto mark to another.
fn Sheet.joins_cells(self, open: Int, close: Int, column: Int) -> Bool {
  quoted = @text[open..close]
  if @separator == '\t' {
    next = @text[close + 1]
    ends_cell = next == '\n' or (next == '\t' and column < @columns - 1)
    return quoted.has('\t') or (quoted.has('\n') and not ends_cell)
  }

  last_line = quoted.cut_last('\n').1 else return false
  are_dittos = @is_lone_mark(open) and quoted.last() == @separator
  @separators_in(quoted) >= separators_in_a_row
    and (are_dittos or @separators_in(last_line) == column)
}

fn Sheet.is_lone_mark(self, start: Int) -> Bool {
  cell = @text[start..@cell_end(start)]
  cell.has('"') and unicode.trim(cell.utf8_lossy()) == `"`
}

fn Sheet.cell_end(self, from: Int) -> Int {
  length = @text[from..].find_where(byte => byte == @separator or byte == '\n')
  from + (length else panic("the last line is ended"))
}

fn Sheet.separators_in(self, part: [u8]) -> Int { part.count(byte => byte == @separator) }
fn Sheet.line_of(self, at: Int) -> Int { @text[..at].count(byte => byte == '\n') + 1 }
