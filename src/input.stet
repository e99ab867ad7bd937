// What the readers of the three input files share.
import csv
import unicode
import ./fraction { Fraction }

// A mistake in a file, on one line or in the file as a whole.
pub data Mistake { line: Int? = none, message: Text }

// A row of a CSV file, with its cells trimmed.
pub data Row { line: Int, cells: List<Text> } where cells.size > 0

// A row just as CSV gives it, which may be empty.
pub data RawRow { line: Int, cells: [Text], separator: csv.Separator }

// Returns none if the row is empty.
pub fn RawRow.trimmed(self) -> Row? {
  cells = @cells.map(cell => copy unicode.trim(cell))
  if cells.any(cell => not cell.is_empty()) { Row { line: @line, cells } } else { none }
}

// Reads a table that's separated by commas, semicolons or tabs. Each row is visited before the next
// is read, so that an earlier mistake is reported first.
pub fn each_raw_row(text: Str, visit: fn(RawRow) fails Mistake) {
  separator = find_separator(text)
  var reader = csv.reader(text, separator)
  loop {
    has_row = reader.next() catch e { fail Mistake { line: e.line, message: "{e.kind.message()}" } }
    if not has_row { return }

    visit(RawRow { line: reader.line, cells: reader.row, separator })
  }
}

// Reads such a table, leaving out its empty rows.
pub fn read_rows(text: Str) -> List<Row> {
  var rows = List<Row>()
  each_raw_row(text, raw => {
    if raw.trimmed() is some(row) { rows.push(row) }
  })

  rows
}

// The guess can be misled by the lines inside a quoted cell, and then the quotes make no sense. If
// no separator does better, the guess is kept, so that the mistake is reported.
fn find_separator(text: Str) -> csv.Separator {
  guess = csv.guess_separator(text)
  candidates: List<csv.Separator> = [guess, ',', ';', '\t']
  for separator in candidates {
    _ = csv.rows(text, separator) catch _ { continue }
    return separator
  }

  guess
}

// Reads a cell's number, which may have a decimal comma.
pub fn parse_number(cell: Str) -> Fraction? { Fraction.parse(cell.replace(",", ".")) }
