import ./readers { ditto_message, mistake_in, moles_in, read_samples }

test "a cell with a line break and the separator is refused, on the line where its row starts" {
  separator = each(",", ";", "\t")
  line_break = each("\n", "\r\n", "\r")
  cell = each("a{separator}b{line_break}c", "{line_break}{separator}")
  row = each("\"{cell}\"|60|1", "\"x\ny\"|60|\"{cell}\"", "b|\"{cell}\"|1", "b|\"{cell}\"")
  expect mistake_in(read_samples, "sample|SiO2|F\n\n\"a\nb\"|60|1\n{row}".replace("|", separator))
    == "5: {ditto_message}"
}

test "the first two of three ditto marks are reported, and not the quote that's left open" {
  expect mistake_in(read_samples, "sample,SiO2\na,60\n\",61\n\",62\n\",63") == "3: {ditto_message}"
}

test "ditto marks are refused even where no one cell has a line break and the separator" {
  joined = "sample,SiO2,FeO,MgO,H2O\na,40,9,50,0.2\n\",41,\",51,\"\n\",42,\",52,\""
  emptied = each("sample\tSiO2\na\t60\n\"\t\"", "sample,SiO2\na,60\n,\"\n\",")
  too_long = "sample,SiO2,H2O\na,40,0.2\nb,41,\"\n\",42,0.2"
  expect mistake_in(read_samples, each(joined, emptied, too_long)) == "3: {ditto_message}"
}

test "a row may have a line break in one cell, and the separator in another" {
  separator = each(",", ";", "\t")
  note = each("two\nlines", "\n")
  samples = read_samples("sample|SiO2|F\n\"a|b\"|60|\"{note}\"".replace("|", separator))
  expect samples.map(sample => sample.name) == ["a{separator}b"]
}

test "an empty row may hold a line break" {
  expect moles_in("sample,SiO2\n\"\n\",\na,60") == ["a: SiO2=1"]
}

test "a heading may hold a line break and the separator" {
  expect moles_in("\"sample,\ngrain\",SiO2\na,60") == ["a: SiO2=1"]
}

// What a student may type in a cell.
table Typed       | text: Str {
  number          | "7"
  ditto           | "\""
  blank           | ""
  ditto_and_space | "\" "
}

// The rows come after a header and one plain sample.
fn expect_no_sample_lost(rows: [[Typed; 6]], headings: [Text], separator: Str, ending: Str) {
  typed = rows.map(row => row[..headings.size].map(cell => Text(cell.text)))
  lines = [copy headings, headings.map(_ => Text("7"))] + typed
  samples = read_samples(lines.map(cells => cells.join(separator)).join(ending)) catch _ { return }
  expect samples.size == 1 + typed.count(cells => cells.any(cell => not cell.is_empty()))
}

const six_headings: List<Text> = ["sample", "SiO2", "Al2O3", "MgO", "H2O", "F"]
type Width = Int where 2 <= it <= 6

test "a table with ditto marks is refused, or has a sample for each of its lines" (
  rows: List<[Typed; 6]>,
  width: Width,
) {
  expect_no_sample_lost(rows, six_headings[..width], each(",", ";", "\t"), each("\n", "\r\n"))
}

test "no pattern of ditto marks in two rows loses a sample" {
  headings = six_headings[..each(2..=6)]
  separator = each(",", ";", "\t")
  for pattern in 0..(1 << (2 * headings.size)) {
    var rows = [[Typed.number; 6]; 2]
    for at in 0..2 * headings.size {
      if (pattern >> at) & 1 == 1 { rows[at % 2][at / 2] = :ditto }
    }

    expect_no_sample_lost(rows, headings, separator, "\n")
  }
}
