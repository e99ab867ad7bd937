// The table of analyses, which has a row for each sample and a column for each oxide.
import ./amounts { Amount, Moles, Proportions }
import ./chemistry { Ion, Oxide }
import ./ditto
import ./fraction { Fraction, Positive }
import ./input { Mistake, Row }
import ./weights { Weights }

// `columns` has every oxide column in the file's order, even one that's empty.
pub data Analyses { columns: List<OxideColumn>, samples: List<Sample> }

pub data Sample {
  name: Text,
  readings: List<Reading>,  // the oxides that were detected
  unused: List<Text>,       // cells that take no part in a formula, such as "H2O 2.1"
} where readings.size > 0

pub data Reading { column: OxideColumn, weight_percent: Fraction }
  where not weight_percent.is_zero()

pub data OxideColumn { heading: Text, oxide: Oxide, is_total_iron: Bool, molar_mass: Fraction }
  where not molar_mass.is_zero()

type Column = oxide(OxideColumn) | unused(heading: Text) | unnamed

// Formulas are worked out without water or halogens, as is usual for microprobe analyses.
const unused_headings: List<Text> = ["H2O", "H2O+", "H2O-", "F", "Cl", "LOI", "Total", "Sum"]
const total_iron_suffixes: List<Text> = ["T", "t", "*"]

const not_detected: List<Text> = [
  "", "-", "nd", "n.d.", "na", "n.a.", "bd", "b.d.", "bdl", "b.d.l.",
]

// A first column with one of these in its heading holds names, even if they're all numbers.
const naming_words: List<Text> = [
  "sample", "name", "label", "id", "number", "no", "nr", "analysis", "point", "pt", "spot", "grain",
]

const non_letters = ascii_set_where(c => not c.is_letter())

// Returns the moles of this oxide's cation in 100 g of the sample.
pub fn Reading.cation_moles(self) -> Fraction {
  claim result.numerator.value() > 0
  claim result.equals(
    @weight_percent.numerator.value() * @column.oxide.cations
      * @column.molar_mass.denominator.value(),
    @weight_percent.denominator.value() * @column.molar_mass.numerator.value(),
  )

  @weight_percent.times(@column.oxide.cations).over(@column.molar_mass)
}

pub fn Reading.oxygen_moles(self) -> Fraction {
  @weight_percent.times(@column.oxide.oxygens).over(@column.molar_mass)
}

// Whether these parts are the reading's cation moles: its weight over its molar mass, for each of
// the oxide's cations.
spec fn Reading.has_moles(self, parts: Int, parts_per_mole: Int) -> Bool {
  mass = @column.molar_mass
  parts * (@weight_percent.denominator.value() * mass.numerator.value())
    == @weight_percent.numerator.value() * @column.oxide.cations * mass.denominator.value()
      * parts_per_mole
}

// Adds up the weight percents of the oxides that are used.
pub fn Sample.total_weight(self) -> Fraction {
  fraction.total(@readings.map(reading => reading.weight_percent))
}

// Returns whole numbers in the proportions of the sample's cation moles, in the columns' order.
pub fn Sample.cations(self) -> List<Amount> {
  claim amounts.all_parts(result) > 0
  claim result.size == @readings.size
  claim every at, reading in @readings { result[at].ion == reading.column.oxide.ion }
  claim any parts_per_mole: Positive {
    every at, reading in @readings {
      reading.has_moles(result[at].parts.value(), parts_per_mole.value())
    }
  }

  @proportions().amounts
}

// Returns the same numbers, with how many of them make a mole in 100 g of the sample.
pub fn Sample.proportions(self) -> Proportions {
  claim amounts.all_parts(result.amounts) > 0
  claim result.amounts.size == @readings.size
  claim every at, reading in @readings {
    result.amounts[at].ion == reading.column.oxide.ion
      and reading.has_moles(result.amounts[at].parts.value(), result.parts_per_mole.value())
  }

  moles =
    @readings.map(reading => Moles { ion: reading.column.oxide.ion, moles: reading.cation_moles() })
  amounts.proportions(moles)
}

// Returns the ions that these samples' formulas can hold, in the columns' order. Both kinds of iron
// come at its first column.
pub fn Analyses.ions(self) -> List<Ion> {
  var ions = List<Ion>()
  for column in @columns {
    if column.oxide.ion.is_iron() {
      ions.push_unique(chemistry.ferric)
      ions.push_unique(chemistry.ferrous)
    } else {
      ions.push(column.oxide.ion)
    }
  }

  ions
}

pub fn parse(text: Str, weights: Weights) -> Analyses {
  rows = read_table(text)
  if rows.size < 2 {
    fail Mistake { message: "expected a header and at least one sample" }
  }

  columns = parse_header(rows[0], rows[1..], weights)
  Analyses {
    columns: columns.filter_map(column => if column is :oxide(found) { found } else { none }),
    samples: rows[1..].map(row => parse_sample(row, columns)),
  }
}

// Returns the header and the samples' rows.
fn read_table(text: Str) -> List<Row> {
  var rows = List<Row>()
  input.each_raw_row(text, raw => {
    if rows.first() is some(header) { ditto.check(raw, header) }
    if raw.trimmed() is some(row) { rows.push(row) }
  })

  rows
}

// A heading, taken apart. Total iron is an oxide with a suffix, as in FeOT and Fe2O3*.
data Heading { text: Text, oxide: Oxide?, is_total_iron: Bool }

// Returns the columns that come after the samples' names. A wrong charge in any heading is reported
// first, then a mistake in the names' column, and then the leftmost in the others.
fn parse_header(header: Row, samples: [Row], weights: Weights) -> List<Column> {
  line = header.line
  headings = header.cells.map(cell => parse_heading(cell, line))
  check_names_column(headings[0], samples, line)

  var columns = List<Column>()
  for heading in headings[1..] {
    column = column_for(heading, weights, line)
    if columns.any(earlier => column.repeats(earlier)) {
      fail Mistake { line, message: "{heading.text} has two columns" }
    }

    columns.push(column)
  }

  columns
}

// A wrong charge is refused wherever it is, or a slip such as NaO could pass for the names'
// heading.
fn parse_heading(text: Str, line: Int) -> Heading {
  formula = formula_in(text)
  oxide = Oxide.parse(formula) catch reason {
    match reason {
      :wrong_charge(element) => fail Mistake {
        line,
        message: chemistry.wrong_charge_message(text, element),
      }
      :other => return Heading { text, oxide: none, is_total_iron: false }
    }
  }

  Heading { text, oxide, is_total_iron: formula != text }
}

// Returns the heading without any suffix that marks total iron.
fn formula_in(heading: Str) -> Str {
  suffix = total_iron_suffixes.first_where(each => heading.ends_with(each)) else return heading
  if heading.starts_with("Fe") { heading.trim_suffix(suffix) } else { heading }
}

// A table with no names would otherwise lose its first oxide to them.
fn check_names_column(heading: Heading, samples: [Row], line: Int) {
  if heading.oxide is not none {
    fail Mistake { line, message: "the first column has to hold the samples' names" }
  }

  if not is_names_heading(heading.text) and look_like_weights(samples.map(row => row.cells[0])) {
    fail Mistake {
      line,
      message: "\"{heading.text}\" seems to hold weights. Put the samples' names first, headed \"sample\"",
    }
  }
}

fn is_names_heading(heading: Str) -> Bool {
  heading.is_empty()
    or heading.lower_ascii().split_in(non_letters).any(word => naming_words.has(word))
}

fn look_like_weights(cells: [Text]) -> Bool {
  counts_from_one = cells == List.filled_by(cells.size, at => "{at + 1}")
  detected = cells.filter(cell => not is_not_detected(cell))
  not counts_from_one
    and not detected.is_empty()
    and detected.all(cell => input.parse_number(cell) is not none)
}

fn Column.repeats(self, other: Column) -> Bool {
  match self {
    :oxide(a) =>
      other is :oxide(b) and a.oxide.ion == b.oxide.ion and a.is_total_iron == b.is_total_iron
    :unused(a) => other is :unused(b) and a.equals_no_case_ascii(b)
    :unnamed => false
  }
}

fn column_for(heading: Heading, weights: Weights, line: Int) -> Column {
  text = heading.text
  if text.is_empty() { return :unnamed }
  if unused_headings.any(unused => unused.equals_no_case_ascii(text)) { return :unused(text) }

  oxide = heading.oxide else fail Mistake {
    line,
    message: "\"{text}\" isn't an oxide with one kind of cation, such as SiO2, FeO or Fe2O3",
  }

  molar_mass = weights.molar_mass(oxide)
    else fail Mistake { line, message: "there's no atomic weight for {oxide.ion.element}" }
  :oxide(OxideColumn { heading: text, oxide, is_total_iron: heading.is_total_iron, molar_mass })
}

fn parse_sample(row: Row, columns: [Column]) -> Sample {
  line = row.line
  if row.cells.size != columns.size + 1 {
    fail Mistake { line, message: "expected {columns.size + 1} cells, but found {row.cells.size}" }
  }

  var readings = List<Reading>(), unused = List<Text>()
  for index, cell in row.cells[1..] {
    match columns[index] {
      :unused(heading) => if not cell.is_empty() { unused.push("{heading} {cell}") }
      :oxide(_) | :unnamed if is_not_detected(cell) => {}
      :oxide(column) => {
        weight_percent = input.parse_number(cell) else fail Mistake {
          line,
          message: "{column.heading} has to be a plain number, 0 or more, and not \"{cell}\"",
        }

        if not weight_percent.is_zero() { readings.push(Reading { column, weight_percent }) }
      }
      :unnamed => fail Mistake { line, message: "\"{cell}\" is in a column with no heading" }
    }
  }

  if readings.is_empty() {
    fail Mistake { line, message: "the sample has no oxide above 0" }
  }

  if counts_iron_twice(readings) {
    fail Mistake { line, message: "total iron is given beside other iron, so it would count twice" }
  }

  Sample {
    name: if row.cells[0].is_empty() { "on line {line}" } else { row.cells[0] },
    readings,
    unused,
  }
}

fn is_not_detected(cell: Str) -> Bool {
  if cell.strip_prefix("<") is some(limit) { return input.parse_number(limit.trim()) is not none }
  not_detected.any(mark => mark.equals_no_case_ascii(cell))
}

fn counts_iron_twice(readings: [Reading]) -> Bool {
  readings.any(reading => reading.column.is_total_iron)
    and readings.count(reading => reading.column.oxide.ion.is_iron()) > 1
}
