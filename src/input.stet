// What the readers of the three input files share.
import csv
import unicode
import ./fraction { Fraction }

// A mistake in a file, on one line or in the file as a whole.
pub data Mistake { line: Int? = none, message: Text }

// A row of a CSV file, with its cells trimmed.
pub data Row { line: Int, cells: List<Text> } where cells.size > 0

// Reads a table that's separated by commas, semicolons or tabs, leaving out its empty rows. If it
// has samples under a header, ditto marks among them are refused.
pub fn read_rows(text: Str, has_samples: Bool = false) -> List<Row> {
  separator = find_separator(text)
  var reader = csv.reader(text, separator), rows = List<Row>()
  loop {
    has_row = reader.next() catch e { fail Mistake { line: e.line, message: "{e.kind.message()}" } }
    if not has_row { return rows }

    if has_samples
        and rows.first() is some(header)
        and has_ditto_marks(reader.row, header, separator) {
      fail Mistake {
        line: reader.line,
        message: "the quotes in this row look like ditto marks. Write out what they stand for",
      }
    }

    cells = reader.row.map(cell => copy unicode.trim(cell))
    if cells.any(cell => not cell.is_empty()) { rows.push(Row { line: reader.line, cells }) }
  }
}

// CSV takes two ditto marks for quotes, and all that's between them for one cell. The cells mustn't
// have been trimmed, since that can remove the line break or the tab.
fn has_ditto_marks(cells: [Text], header: Row, separator: csv.Separator) -> Bool {
  if cells.any(cell => cell.has(separator) and has_line_break(cell)) { return true }

  // With tabs, a row of only marks would be skipped as empty.
  if cells.all(cell => is_blank(cell)) and cells.any(cell => cell.has(separator)) { return true }

  // Marks that end one line and start the next hold only a line break. The joined row is then too
  // long, unless other marks have swallowed its extra separators.
  cells.any(cell => is_blank(cell) and has_line_break(cell))
    and (cells.size > header.cells.size
      or cells.any(cell => cell.trim_chars(" ").find(separator) == 0))
}

fn has_line_break(cell: Str) -> Bool { cell.has('\n') or cell.has('\r') }

fn is_blank(cell: Str) -> Bool { unicode.trim(cell).is_empty() }

// The guess can be misled by the lines inside a quoted cell, and then the quotes make no sense. If
// no separator does better, the guess is kept, so that the mistake is reported.
fn find_separator(text: Str) -> csv.Separator {
  guess = csv.guess_separator(text)
  candidates: List<csv.Separator> = [guess, ',', ';', '\t']
  for separator in candidates {
    _ = csv.rows(text, separator) catch _ { continue }
    return separator
  }

  guess
}

// Reads a cell's number, which may have a decimal comma.
pub fn parse_number(cell: Str) -> Fraction? { Fraction.parse(cell.replace(",", ".")) }
