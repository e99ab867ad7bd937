// A cell is drawn as lines, each with a character that could be taken for the separator.
type Mark = comma | semicolon | tab | bar | quote
type Cell = List<Mark>

table text_of(mark: Mark) -> Str {
  :comma     => ","
  :semicolon => ";"
  :tab       => "\t"
  :bar       => "|"
  :quote     => "\""
}

fn cell_text(cell: Cell) -> Text { cell.map(mark => "a{text_of(mark)}b").join("\n") }

// Quotes a cell only where it has to, as a spreadsheet does.
fn written(cell: Str, separator: Str) -> Text {
  if not (cell.contains(separator) or cell.has('"') or cell.has('\n')) { return cell }
  "\"{cell.replace("\"", "\"\"")}\""
}

test "a table is read as it was written, whatever its cells hold" (samples: List<(Cell, Cell)>) {
  var rows: List<List<Text>> = [["sample", "SiO2", "LOI"]]
  for (name, note) in samples { rows.push([cell_text(name), "40,5", cell_text(note)]) }

  separator = each(",", ";", "\t")
  text = rows.map(row => row.map(cell => written(cell, separator)).join(separator)).join("\n")
  expect read_rows(text).map(row => row.cells) == rows
}
