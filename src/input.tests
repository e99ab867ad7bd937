import ./readers { ditto_message, mistake_in, read_samples }

// A cell is drawn as lines, each with a character that could be taken for the separator.
type Mark = comma | semicolon | tab | bar | quote
type Cell = List<Mark>

table text_of(mark: Mark) -> Str {
  :comma     => ","
  :semicolon => ";"
  :tab       => "\t"
  :bar       => "|"
  :quote     => "\""
}

fn cell_text(cell: Cell) -> Text { cell.map(mark => "a{text_of(mark)}b").join("\n") }

// Quotes a cell only where it has to, as a spreadsheet does.
fn written(cell: Str, separator: Str) -> Text {
  if not (cell.contains(separator) or cell.has('"') or cell.has('\n')) { return cell }
  "\"{cell.replace("\"", "\"\"")}\""
}

// A sample's name, and a note in a column that isn't used.
type Samples = List<(Cell, Cell)>

fn rows_of(samples: Samples) -> List<List<Text>> {
  var rows: List<List<Text>> = [["sample", "SiO2", "LOI"]]
  for (name, note) in samples { rows.push([cell_text(name), "40,5", cell_text(note)]) }
  rows
}

fn table_text(rows: [List<Text>], separator: Str) -> Text {
  rows.map(row => row.map(cell => written(cell, separator)).join(separator)).join("\n")
}

// Analyses are read this way too, before they're checked for ditto marks.
test "a table's raw rows are as they were written, whatever their cells hold" (samples: Samples) {
  rows = rows_of(samples)
  var found = List<List<Text>>()
  each_raw_row(table_text(rows, each(",", ";", "\t")), raw => found.push(copy raw.cells))
  expect found == rows
}

fn could_be_ditto_marks(row: [Text], separator: Str) -> Bool {
  row.any(cell => cell.contains(separator) and cell.has('\n'))
}

test "samples are read as they were written, or refused if they could be ditto marks" (
  samples: Samples,
) {
  separator = each(",", ";", "\t")
  rows = rows_of(samples)
  if rows.find_where(row => could_be_ditto_marks(row, separator)) is some(at) {
    line = table_text(rows[..at], separator).count("\n") + 2
    expect mistake_in(read_samples, table_text(rows, separator)) == "{line}: {ditto_message}"
  }

  accepted = rows.filter(row => not could_be_ditto_marks(row, separator))
  if accepted.size == 1 { return }

  found = read_samples(table_text(accepted, separator))
  expect found.size == accepted.size - 1
  for at, sample in found {
    [name, _, note] = accepted[at + 1] else panic("a row has three cells")
    expect if name.is_empty() { sample.name.starts_with("on line ") } else { sample.name == name }
    expect sample.total_weight().exact_text() == "81/2"
    expect if note.is_empty() { sample.unused.is_empty() } else { sample.unused == ["LOI {note}"] }
  }
}
