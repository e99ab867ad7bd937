// What the readers of the three input files share.
import csv
import unicode
import ./fraction { Fraction }

// A mistake in a file, on one line or in the file as a whole.
pub data Mistake { line: Int? = none, message: Text }

// A row of a CSV file, with its cells trimmed.
pub data Row { line: Int, cells: List<Text> } where cells.size > 0

// Reads a table that's separated by commas, semicolons or tabs, leaving out its empty rows.
pub fn read_rows(text: Str) -> List<Row> {
  var reader = csv.reader(text, find_separator(text)), rows = List<Row>()
  loop {
    has_row = reader.next() catch e { fail Mistake { line: e.line, message: "{e.kind.message()}" } }
    if not has_row { return rows }

    cells = reader.row.map(cell => copy unicode.trim(cell))
    if cells.any(cell => not cell.is_empty()) { rows.push(Row { line: reader.line, cells }) }
  }
}

// The guess can be misled by the lines inside a quoted cell, and then the quotes make no sense. If
// no separator does better, the guess is kept, so that the mistake is reported.
fn find_separator(text: Str) -> csv.Separator {
  guess = csv.guess_separator(text)
  candidates: List<csv.Separator> = [guess, ',', ';', '\t']
  for separator in candidates {
    _ = csv.rows(text, separator) catch _ { continue }
    return separator
  }

  guess
}

// Reads a cell's number, which may have a decimal comma.
pub fn parse_number(cell: Str) -> Fraction? { Fraction.parse(cell.replace(",", ".")) }
