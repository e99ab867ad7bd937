// Refuses ditto marks among the samples. CSV takes two of them for quotes, and all that's between
// them for one cell, so a sample would be merged into another or dropped.
//
// Each pattern below shows what a student typed, and the cells that CSV makes of it.
import unicode
import ./input { Mistake, RawRow, Row }

// The row has to be raw, since trimming its cells can remove the line break or the tab.
pub fn check(row: RawRow, header: Row) {
  if has_cell_across_lines(row) or is_only_marks(row) or joins_lines(row, header) {
    fail Mistake {
      line: row.line,
      message: "the quotes in this row look like ditto marks. Write out what they stand for",
    }
  }
}

// A mark pairs with one on a later line, and takes in the cells between them:
//
//     ",38.2,23.1    makes the cells  [,38.2,23.1\n] [36.1] [35.0]
//     ",36.1,35.0
fn has_cell_across_lines(row: RawRow) -> Bool {
  row.cells.any(cell => cell.has(row.separator) and has_line_break(cell))
}

// With tabs, a row of only marks is all white space, and would be skipped as empty:
//
//     "\t"           makes the cell   [\t]
fn is_only_marks(row: RawRow) -> Bool {
  row.cells.all(cell => is_blank(cell)) and row.cells.any(cell => cell.has(row.separator))
}

// A mark at the end of one line pairs with one at the start of the next, so that their cell holds
// only the line break. The two lines become one row, which has too many cells:
//
//     b,41,"         makes the cells  [b] [41] [\n] [42] [0.2]
//     ",42,0.2
//
// Further pairs of marks hide that, if they take in enough of the separators:
//
//     ",41,",51,"    makes the cells  [,41,] [51] [\n] [42] [,52,]
//     ",42,",52,"
fn joins_lines(row: RawRow, header: Row) -> Bool {
  row.cells.any(cell => is_blank(cell) and has_line_break(cell))
    and (row.cells.size > header.cells.size or has_cell_opened_by_mark(row))
}

// A ditto mark is alone in its cell, so the text that it seems to quote starts with the separator
// that follows it, after any spaces.
fn has_cell_opened_by_mark(row: RawRow) -> Bool {
  row.cells.any(cell => cell.trim_chars(" ").get(0) == row.separator)
}

fn has_line_break(cell: Str) -> Bool { cell.has('\n') or cell.has('\r') }

fn is_blank(cell: Str) -> Bool { unicode.trim(cell).is_empty() }
