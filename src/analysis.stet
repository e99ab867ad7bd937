// The table of analyses, which has a row for each sample and a column for each oxide.
import ./amounts { Amount, Moles, Proportions }
import ./chemistry { Ion }
import ./detection { is_not_detected }
import ./ditto
import ./fraction { Fraction, Positive }
import ./headings { Column, OxideColumn }
import ./input { Mistake, Row }
import ./weights { Weights }

// `columns` has every oxide column in the file's order, even one that's empty.
pub data Analyses { columns: List<OxideColumn>, samples: List<Sample> }

pub data Sample {
  name: Text,
  readings: List<Reading>,  // the oxides that were detected
  unused: List<Text>,       // cells that take no part in a formula, such as "H2O 2.1"
} where readings.size > 0

pub data Reading { column: OxideColumn, weight_percent: Fraction }
  where not weight_percent.is_zero()

// Returns the moles of this oxide's cation in 100 g of the sample.
pub fn Reading.cation_moles(self) -> Fraction {
  claim result.numerator.value() > 0
  claim result.equals(
    @weight_percent.numerator.value() * @column.oxide.cations
      * @column.molar_mass.denominator.value(),
    @weight_percent.denominator.value() * @column.molar_mass.numerator.value(),
  )

  @weight_percent.times(@column.oxide.cations).over(@column.molar_mass)
}

pub fn Reading.oxygen_moles(self) -> Fraction {
  @weight_percent.times(@column.oxide.oxygens).over(@column.molar_mass)
}

// Whether these parts are the reading's cation moles: its weight over its molar mass, for each of
// the oxide's cations.
spec fn Reading.has_moles(self, parts: Int, parts_per_mole: Int) -> Bool {
  mass = @column.molar_mass
  parts * (@weight_percent.denominator.value() * mass.numerator.value())
    == @weight_percent.numerator.value() * @column.oxide.cations * mass.denominator.value()
      * parts_per_mole
}

// Adds up the weight percents of the oxides that are used.
pub fn Sample.total_weight(self) -> Fraction {
  fraction.total(@readings.map(reading => reading.weight_percent))
}

pub fn Sample.total_cation_moles(self) -> Fraction {
  fraction.total(@readings.map(reading => reading.cation_moles()))
}

pub fn Sample.total_oxygen_moles(self) -> Fraction {
  fraction.total(@readings.map(reading => reading.oxygen_moles()))
}

// Returns whole numbers in the proportions of the sample's cation moles, in the columns' order.
pub fn Sample.cations(self) -> List<Amount> {
  claim amounts.all_parts(result) > 0
  claim result.size == @readings.size
  claim every at, reading in @readings { result[at].ion == reading.column.oxide.ion }
  claim any parts_per_mole: Positive {
    every at, reading in @readings {
      reading.has_moles(result[at].parts.value(), parts_per_mole.value())
    }
  }

  @proportions().amounts
}

// Returns the same numbers, with how many of them make a mole in 100 g of the sample.
pub fn Sample.proportions(self) -> Proportions {
  claim amounts.all_parts(result.amounts) > 0
  claim result.amounts.size == @readings.size
  claim every at, reading in @readings {
    result.amounts[at].ion == reading.column.oxide.ion
      and reading.has_moles(result.amounts[at].parts.value(), result.parts_per_mole.value())
  }

  moles =
    @readings.map(reading => Moles { ion: reading.column.oxide.ion, moles: reading.cation_moles() })
  amounts.proportions(moles)
}

// Returns the ions that these samples' formulas can hold, in the columns' order. Both kinds of iron
// come at its first column.
pub fn Analyses.ions(self) -> List<Ion> {
  var ions = List<Ion>()
  for column in @columns {
    if column.oxide.ion.is_iron() {
      ions.push_unique(chemistry.ferric)
      ions.push_unique(chemistry.ferrous)
    } else {
      ions.push(column.oxide.ion)
    }
  }

  ions
}

pub fn parse(text: Str, weights: Weights) -> Analyses {
  rows = read_table(text)
  if rows.size < 2 {
    fail Mistake { message: "expected a header and at least one sample" }
  }

  columns = headings.parse(rows[0], rows[1..], weights)
  Analyses {
    columns: columns.filter_map(column => if column is :oxide(found) { found } else { none }),
    samples: rows[1..].map(row => parse_sample(row, columns)),
  }
}

// Returns the header and the samples' rows.
fn read_table(text: Str) -> List<Row> {
  var rows = List<Row>()
  input.each_raw_row(text, raw => {
    if rows.first() is some(header) { ditto.check(raw, header) }
    if raw.trimmed() is some(row) { rows.push(row) }
  })

  rows
}

fn parse_sample(row: Row, columns: [Column]) -> Sample {
  line = row.line
  if row.cells.size != columns.size + 1 {
    fail Mistake { line, message: "expected {columns.size + 1} cells, but found {row.cells.size}" }
  }

  var readings = List<Reading>(), unused = List<Text>()
  for index, cell in row.cells[1..] {
    match columns[index] {
      :unused(heading) => if not cell.is_empty() { unused.push("{heading} {cell}") }
      :oxide(_) | :unnamed if is_not_detected(cell) => {}
      :oxide(column) => {
        weight_percent = input.parse_number(cell) else fail Mistake {
          line,
          message: "{column.heading} has to be a plain number, 0 or more, and not \"{cell}\"",
        }

        if not weight_percent.is_zero() { readings.push(Reading { column, weight_percent }) }
      }
      :unnamed => fail Mistake { line, message: "\"{cell}\" is in a column with no heading" }
    }
  }

  if readings.is_empty() {
    fail Mistake { line, message: "the sample has no oxide above 0" }
  }

  if counts_iron_twice(readings) {
    fail Mistake { line, message: "total iron is given beside other iron, so it would count twice" }
  }

  Sample {
    name: if row.cells[0].is_empty() { "on line {line}" } else { row.cells[0] },
    readings,
    unused,
  }
}

fn counts_iron_twice(readings: [Reading]) -> Bool {
  readings.any(reading => reading.column.is_total_iron)
    and readings.count(reading => reading.column.oxide.ion.is_iron()) > 1
}
