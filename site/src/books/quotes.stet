// Finds the quotation marks that would run a sheet's cells together. A CSV reader takes a ditto
// mark for the start of a quoted cell, and all up to the next mark for that cell's text.
import unicode

const ditto_advice = `A cell has only a ditto mark ("). Write out the words that it stands for.`
const join_advice = "A quotation mark opens here and would join several cells. Remove it, or write out the words that it stands for."

// An entry has five cells at least, so it takes this many separators to hide a row.
const separators_in_a_row = 4

// Every line of `text` ends in a line feed.
type Sheet { text: [u8], separator: u8, columns: Int }

// What a cell's quotation marks do.
type Marks =
  | harmless  // There are none, they quote the whole cell, or they're among a pasted cell's words.
  | garbled   // They quote nothing properly, which a ditto mark in the row would explain.
  | joining   // They'd join pasted cells, which is a mistake in itself.

// `end` is where the separator or the line feed after it is.
type Cell { start: Int, end: Int, marks: Marks }

// A sentence for the first ditto mark, and one for the first mark before it that would join pasted
// cells. `columns` is the number of cells in the header.
pub fn mistakes_in(text: Str, separator: u8, columns: Int) -> List<Text> {
  lines = "{text}\n".replace("\r\r\n", "\n").replace("\r\n", "\n").replace("\r", "\n")
  sheet = Sheet { text: lines.bytes, separator, columns }
  var mistakes = List<Text>(), start = 0
  while start < sheet.text.size {
    row = sheet.row_at(start)
    if mistakes.is_empty() and row.first_where(it => it.marks == :joining) is some(cell) {
      mistakes.push("Line {sheet.line_of(cell.start)}: {join_advice}")
    }

    if sheet.ditto_in(row) is some(cell) {
      return mistakes + ["Line {sheet.line_of(cell.start)}: {ditto_advice}"]
    }

    start = end_of(row)
  }

  mistakes
}

// The cells of a row, where a lone mark opens a quotation as it does for a CSV reader.
fn Sheet.row_at(self, start: Int) -> List<Cell> {
  var row = List<Cell>(), at = start
  loop {
    cell = @cell_at(at, row.size)
    row.push(cell)
    if @text[cell.end] == '\n' { return row }
    at = cell.end + 1
  }
}

// Where the next row starts.
fn end_of(row: [Cell]) -> Int { row[row.size - 1].end + 1 }

// A quoted cell that begins with a separator or a line break starts with a lone mark too. So that's
// only taken for a ditto mark if the row makes no sense as it was read, or could be hiding another.
fn Sheet.ditto_in(self, row: [Cell]) -> Cell? {
  lone = try row.first_where(cell => @is_lone_mark(cell.start))
  makes_sense = row.size == @columns and row.all(cell => cell.marks != :garbled)
  if makes_sense and not @has_two_rows(row[0].start, end_of(row)) { none } else { lone }
}

// Whether what a CSV reader takes for one row begins with two whole rows that have ditto marks.
fn Sheet.has_two_rows(self, start: Int, end: Int) -> Bool {
  second = @end_with_dittos(start) else return false
  second < end and @end_with_dittos(second) is some(third) and third <= end
}

// Where the next row starts, if this one makes sense with each lone mark as a whole cell.
fn Sheet.end_with_dittos(self, start: Int) -> Int? {
  var at = start
  for column in 0..@columns {
    cell = if @is_lone_mark(at) { @unquoted_cell(at, :harmless) } else { @cell_at(at, column) }
    goes_on = @text[cell.end] == @separator
    if cell.marks == :garbled or goes_on != @has_column_after(column) { return none }
    at = cell.end + 1
  }

  at
}

fn Sheet.cell_at(self, start: Int, column: Int) -> Cell {
  if @separator == '\t' { @pasted_cell(start, column) } else { @csv_cell(start, column) }
}

// A spreadsheet doesn't escape the marks among a cell's words, so only a lone one can be garbled.
fn Sheet.pasted_cell(self, start: Int, column: Int) -> Cell {
  is_lone = @is_lone_mark(start)
  close = @closing_mark(start)
  if close is some(mark) and @joins_pasted_cells(start, mark, column) {
    return @unquoted_cell(start, if is_lone { :garbled } else { :joining })
  }

  end = @cell_end(close else start)
  Cell { start, end, marks: if is_lone and close != end - 1 { :garbled } else { :harmless } }
}

// A pasted cell never holds a tab, and one with several lines is quoted to its very end. The last
// column has no tab after it, so a mark that's followed by one is in the first cell of a later row.
fn Sheet.joins_pasted_cells(self, open: Int, close: Int, column: Int) -> Bool {
  quoted = @text[open..close]
  next = @text[close + 1]
  ends_cell = next == '\n' or (next == '\t' and @has_column_after(column))
  quoted.has('\t') or (quoted.has('\n') and not ends_cell)
}

// In a CSV file, a cell that has any marks has to be quoted from end to end.
fn Sheet.csv_cell(self, start: Int, column: Int) -> Cell {
  close = @closing_mark(start)
  if close is some(mark) and @joins_csv_rows(start, mark, column) {
    return @unquoted_cell(start, :garbled)
  }

  end = @cell_end(close else start)
  has_stray_mark = close != end - 1 and @text[start..end].has('"')
  Cell { start, end, marks: if has_stray_mark { :garbled } else { :harmless } }
}

// Separators may be quoted here, so the sign is a quotation that runs on into a later row: to its
// own column, or from one ditto mark to another.
fn Sheet.joins_csv_rows(self, open: Int, close: Int, column: Int) -> Bool {
  quoted = @text[open..close]
  last_line = quoted.cut_last('\n').1 else return false
  are_dittos = @is_lone_mark(open) and quoted.last() == @separator
  @separators_in(quoted) >= separators_in_a_row
    and (are_dittos or @separators_in(last_line) == column)
}

// A cell that ends at the next separator or line feed, whatever marks it has.
fn Sheet.unquoted_cell(self, start: Int, marks: Marks) -> Cell {
  Cell { start, end: @cell_end(start), marks }
}

// Where the quotation closes, if the cell that starts here opens one.
fn Sheet.closing_mark(self, start: Int) -> Int? {
  if @text[start] != '"' { return none }
  var at = start + 1
  loop {
    at += try @text[at..].find('"')
    if @text[at + 1] != '"' { return at }
    at += 2
  }
}

fn Sheet.is_lone_mark(self, start: Int) -> Bool {
  cell = @text[start..@cell_end(start)]
  cell.has('"') and unicode.trim(cell.utf8_lossy()) == `"`
}

fn Sheet.cell_end(self, from: Int) -> Int {
  length = @text[from..].find_where(byte => byte == @separator or byte == '\n')
  from + (length else panic("the last line is ended"))
}

fn Sheet.has_column_after(self, column: Int) -> Bool { column < @columns - 1 }
fn Sheet.separators_in(self, part: [u8]) -> Int { part.count(byte => byte == @separator) }
fn Sheet.line_of(self, at: Int) -> Int { @text[..at].count(byte => byte == '\n') + 1 }
