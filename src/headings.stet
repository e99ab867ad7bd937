// Works out from the analyses' header what each column holds.
import ./chemistry { Oxide }
import ./detection { is_not_detected }
import ./fraction { Fraction }
import ./input { Mistake, Row }
import ./weights { Weights }

pub data OxideColumn { heading: Text, oxide: Oxide, is_total_iron: Bool, molar_mass: Fraction }
  where not molar_mass.is_zero()

pub type Column = oxide(OxideColumn) | unused(heading: Text) | unnamed

// A heading, taken apart. Total iron is an oxide with a suffix, as in FeOT and Fe2O3*.
data Heading { text: Text, oxide: Oxide?, is_total_iron: Bool }

// Formulas are worked out without water or halogens, as is usual for microprobe analyses.
const unused_headings: List<Text> = ["H2O", "H2O+", "H2O-", "F", "Cl", "LOI", "Total", "Sum"]
const total_iron_suffixes: List<Text> = ["T", "t", "*"]

// A first column with one of these in its heading holds names, even if they're all numbers.
const naming_words: List<Text> = [
  "sample", "name", "label", "id", "number", "no", "nr", "analysis", "point", "pt", "spot", "grain",
]

const non_letters = ascii_set_where(c => not c.is_letter())

// Returns the columns that come after the samples' names. A wrong charge in any heading is reported
// first, then a mistake in the names' column, and then the leftmost in the others.
pub fn parse(header: Row, samples: [Row], weights: Weights) -> List<Column> {
  line = header.line
  headings = header.cells.map(cell => parse_heading(cell, line))
  check_names_column(headings[0], samples, line)

  var columns = List<Column>()
  for heading in headings[1..] {
    column = column_for(heading, weights, line)
    if columns.any(earlier => column.repeats(earlier)) {
      fail Mistake { line, message: "{heading.text} has two columns" }
    }

    columns.push(column)
  }

  columns
}

// A wrong charge is refused wherever it is, or a slip such as NaO could pass for the names'
// heading.
fn parse_heading(text: Str, line: Int) -> Heading {
  formula = formula_in(text)
  oxide = Oxide.parse(formula) catch reason {
    match reason {
      :wrong_charge(element) => fail Mistake {
        line,
        message: chemistry.wrong_charge_message(text, element),
      }
      :other => return Heading { text, oxide: none, is_total_iron: false }
    }
  }

  Heading { text, oxide, is_total_iron: formula != text }
}

// Returns the heading without any suffix that marks total iron.
fn formula_in(heading: Str) -> Str {
  suffix = total_iron_suffixes.first_where(each => heading.ends_with(each)) else return heading
  if heading.starts_with("Fe") { heading.trim_suffix(suffix) } else { heading }
}

// A table with no names would otherwise lose its first oxide to them.
fn check_names_column(heading: Heading, samples: [Row], line: Int) {
  if heading.oxide is not none {
    fail Mistake { line, message: "the first column has to hold the samples' names" }
  }

  if not is_names_heading(heading.text) and look_like_weights(samples.map(row => row.cells[0])) {
    fail Mistake {
      line,
      message: "\"{heading.text}\" seems to hold weights. Put the samples' names first, headed \"sample\"",
    }
  }
}

fn is_names_heading(heading: Str) -> Bool {
  heading.is_empty()
    or heading.lower_ascii().split_in(non_letters).any(word => naming_words.has(word))
}

fn look_like_weights(cells: [Text]) -> Bool {
  counts_from_one = cells == List.filled_by(cells.size, at => "{at + 1}")
  detected = cells.filter(cell => not is_not_detected(cell))
  not counts_from_one
    and not detected.is_empty()
    and detected.all(cell => input.parse_number(cell) is not none)
}

fn Column.repeats(self, other: Column) -> Bool {
  match self {
    :oxide(a) =>
      other is :oxide(b) and a.oxide.ion == b.oxide.ion and a.is_total_iron == b.is_total_iron
    :unused(a) => other is :unused(b) and a.equals_no_case_ascii(b)
    :unnamed => false
  }
}

fn column_for(heading: Heading, weights: Weights, line: Int) -> Column {
  text = heading.text
  if text.is_empty() { return :unnamed }
  if unused_headings.any(unused => unused.equals_no_case_ascii(text)) { return :unused(text) }

  oxide = heading.oxide else fail Mistake {
    line,
    message: "\"{text}\" isn't an oxide with one kind of cation, such as SiO2, FeO or Fe2O3",
  }

  molar_mass = weights.molar_mass(oxide)
    else fail Mistake { line, message: "there's no atomic weight for {oxide.ion.element}" }
  :oxide(OxideColumn { heading: text, oxide, is_total_iron: heading.is_total_iron, molar_mass })
}
