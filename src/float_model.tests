// Checks the printed report, from the input files' text on, against a model that follows the
// textbook recipe in floating point and shares no code with the program. It draws its own
// cases, so it shares none with the exact model either.
import ./analysis
import ./fixtures { real_weights }
import ./input
import ./ranking
import ./report
import ./template
import ./weights

table FloatOxide | heading: Str | ion: Str | cations: F64 | oxygens: F64 | mass: F64 {
  silica         | "SiO2"       | "Si4+"   | 1.0          | 2.0          | 60.083
  alumina        | "Al2O3"      | "Al3+"   | 2.0          | 3.0          | 101.961
  magnesia       | "MgO"        | "Mg2+"   | 1.0          | 1.0          | 40.304
  soda           | "Na2O"       | "Na+"    | 2.0          | 1.0          | 61.979
  ferrous        | "FeO"        | "Fe2+"   | 1.0          | 1.0          | 71.844
  ferric         | "Fe2O3"      | "Fe3+"   | 2.0          | 3.0          | 159.687
}

type Halves = Int where 1 <= it <= 12
type Percent = Int where 0 <= it <= 100
data FloatSite { halves: Halves, first: FloatOxide, others: List<FloatOxide>, is_optional: Bool }
type FloatSites = List<FloatSite> where 1 <= it.size <= 4

// The oxygen count follows the sites' capacity, so that all the outcomes come up often.
type OxygenTenths = Int where 8 <= it <= 20

// A `cations` line, whose count is in quarters of the sites' capacity.
type CountQuarters = Int where 1 <= it <= 5
data FloatCationsLine { quarters: CountQuarters, left_out: List<FloatOxide> }

data FloatCase {
  percents: [Percent; 6],
  sites: FloatSites,
  oxygens_per_cation: OxygenTenths,
  cations: FloatCationsLine?,
}

fn FloatOxide.element(self) -> Str { @ion[..2] }

fn FloatCase.count_in(self, line: FloatCationsLine) -> F64 {
  F64(@sites.sum(site => site.halves) * line.quarters) / 8.0
}

fn FloatSite.capacity(self) -> F64 { F64(@halves) / 2.0 }

fn FloatSite.ions(self) -> List<FloatOxide> { [@first] + @others }

fn FloatCase.oxygens(self) -> F64 {
  F64(@sites.sum(site => site.halves) * @oxygens_per_cation) / 20.0
}

fn FloatCase.printed(self) -> Text {
  headings = FloatOxide.all.map(oxide => oxide.heading).join(",")
  cells = @percents.map(percent => "{percent}").join(",")
  sample = analysis.parse("sample,{headings}\na,{cells}", weights.parse(real_weights)).samples[0]

  var lines = "mineral m\noxygens {@oxygens().to_fixed(2)}\n"
  for at, site in @sites {
    keyword = if site.is_optional { "optional" } else { "site" }
    ions = site.ions().map(oxide => oxide.ion).join(" ")
    lines.add("{keyword} S{at} {site.capacity()}: {ions}\n")
  }

  if @cations is some(line) {
    lines.add("cations {@count_in(line)}")
    for at, oxide in line.left_out {
      lines.add("{if at == 0 { " without" } else { "" }} {oxide.element()}")
    }
  }

  report.for_sample(
    sample,
    ranking.rank(sample.cations(), template.parse(lines), :pool),
    :all,
    :exact,
  )
}

// `shortfall` is how far below zero an iron would be, and is 0 if the template isn't flagged.
data FloatFormula { atoms: List<F64>, shortfall: F64 }

fn FloatCase.model_formula(self) -> FloatFormula {
  (two, three) = (Int(FloatOxide.ferrous), Int(FloatOxide.ferric))
  var moles = FloatOxide.all.map(each => F64(@percents[Int(each)]) / each.mass * each.cations)
  moles[two] += moles[three]
  moles[three] = 0.0

  on_oxygens = with_oxygens(moles, @oxygens())
  found = on_oxygens.sum()
  required = @sites.sum(site => if site.is_optional { 0.0 } else { site.capacity() })
  var ideal = found.clamp(required, @sites.sum(site => site.capacity()))
  if @cations is some(line) {
    counted = FloatOxide.all
      .filter(each => line.left_out.all(other => other.element() != each.element()))
      .sum(each => on_oxygens[Int(each)])
    if counted > 0.0 { ideal = found * @count_in(line) / counted }
  }

  // This is Droop's equation.
  ferric = 2.0 * @oxygens() * (1.0 - ideal / found)
  if ferric < 0.0 {
    return FloatFormula { atoms: on_oxygens, shortfall: -ferric }
  }

  var atoms = on_oxygens.map(each => each * ideal / found)
  atoms[three] = ferric
  atoms[two] -= ferric
  if atoms[two] >= 0.0 { return FloatFormula { atoms, shortfall: 0.0 } }

  moles.swap(two, three)
  FloatFormula { atoms: with_oxygens(moles, @oxygens()), shortfall: -atoms[two] }
}

fn with_oxygens(moles: [F64], oxygens: F64) -> List<F64> {
  found = FloatOxide.all.sum(each => moles[Int(each)] * each.oxygens / each.cations)
  moles.map(each => each * oxygens / found)
}

fn value_of(cell: Str) -> F64 {
  if cell == "-" { return 0.0 }
  (numerator, denominator) = cell.trim_suffix("%").cut('/')
  (numerator.to_float() else panic("not a number"))
    / ((denominator else "1").to_float() else panic("not a number"))
}

fn cells_after(label: Str, output: Str) -> List<Text>? {
  line = try output.lines().first_where(each => each.trim().starts_with("{label}  "))
  line.words().list()[1..].map(word => copy word)
}

fn is_close(a: F64, b: F64) -> Bool { (a - b).abs() < 1e-9 }

test "the printed atoms, sites, mismatch and misfit match a floating-point model" (
  case: FloatCase,
) {
  if case.percents.all(percent => percent == 0) {
    expect case.printed() fails input.Mistake { .. }
    return
  }

  output = case.printed()
  model = case.model_formula()

  var left = copy model.atoms
  var rows = model.atoms.map(atoms => List.filled(1, atoms))
  var unfilled = 0.0
  for site in case.sites {
    var room = site.capacity()
    for edit row in rows { row.push(0.0) }
    for oxide in site.ions() {
      at = Int(oxide)
      taken = min(room, left[at])
      rows[at][rows[at].size - 1] += taken
      left[at] -= taken
      room -= taken
    }

    if not site.is_optional { unfilled += room }
  }

  for at, oxide in FloatOxide.all {
    expected = rows[at] + [left[at]]
    cells = cells_after(oxide.ion, output) else List.filled(expected.size, Text("-"))
    expect cells.size == expected.size
    for column, cell in cells { expect is_close(value_of(cell), expected[column]) }
  }

  ranked = cells_after("1", output) else panic("the template isn't ranked")
  capacity = case.sites.sum(site => site.capacity())
  expect is_close(value_of(ranked[1]), 100.0 * (left.sum() + unfilled) / capacity)
  expect is_close(value_of(ranked[2]), left.sum())
  expect is_close(value_of(ranked[3]), unfilled)

  mismatch = if ranked[4] == "FLAGGED:" { value_of(ranked[ranked.size - 1]) } else { 0.0 }
  expect is_close(mismatch, -model.shortfall)
}
