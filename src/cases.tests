// Generated runs of the command: what its three files hold, and its options.
import ./command { Files }
import ./rational { Rational, rational }

// The mass is the cation's atomic weight, in thousandths.
pub table Component | heading: Str | element: Str | charge: Int | cations: Int | mass: Int {
  silica            | "SiO2"       | "Si"         | 4           | 1            | 28_085
  alumina           | "Al2O3"      | "Al"         | 3           | 2            | 26_982
  magnesia          | "MgO"        | "Mg"         | 2           | 1            | 24_305
  soda              | "Na2O"       | "Na"         | 1           | 2            | 22_990
  manganous         | "MnO"        | "Mn"         | 2           | 1            | 54_938
  manganic          | "Mn2O3"      | "Mn"         | 3           | 2            | 54_938
  ferric            | "Fe2O3"      | "Fe"         | 3           | 2            | 55_845
  ferrous           | "FeO"        | "Fe"         | 2           | 1            | 55_845
  total_iron        | "Fe2O3T"     | "Fe"         | 3           | 2            | 55_845
}

const weights_file = "O,15.999\nSi,28.085\nAl,26.982\nMg,24.305\nNa,22.99\nMn,54.938\nFe,55.845"

pub fn Component.oxygens(self) -> Int { @cations * @charge / 2 }

pub fn Component.molar_mass(self) -> Rational {
  rational(@cations * @mass + @oxygens() * 15_999, 1000)
}

pub fn Component.ion(self) -> Text { "{@element}{@charge}+".replace("1", "") }

type Hundredths = Int where 1 <= it <= 10_000
type Few = Int where 1 <= it <= 4

// Whole tenths of a mole make exact fits and ties, which decimals almost never do.
type Weight = percent(Hundredths) | millionths(Few) | tenths_of_a_mole(Few)

// Every analysis has its `major` oxide, since one with none is refused.
pub type Analysis { cells: [Weight?; 9], major: Component, major_weight: Weight }

// Returns none for a blank cell. Total iron beside other iron is refused, so one gives way.
pub fn Analysis.weight_percent(self, component: Component) -> Rational? {
  has_total_iron = @major is :total_iron
  if component.element == "Fe" and (component is :total_iron) != has_total_iron { return none }

  weight = if component == @major { @major_weight } else { try @cells[Int(component)] }
  match weight {
    :percent(hundredths) => rational(hundredths, 100)
    :millionths(count) => rational(count, 1_000_000)
    :tenths_of_a_mole(count) => component.molar_mass().times(rational(count, 10))
  }
}

pub fn Analysis.has_both_irons(self) -> Bool {
  @weight_percent(:ferrous) is not none and @weight_percent(:ferric) is not none
}

// A word in a site's list. Calcium has no atomic weight, and is in no analysis.
pub type Listed = element(Component) | ion(Component) | calcium

pub fn Listed.word(self) -> Text {
  match self {
    :element(component) => component.element
    :ion(component) => component.ion()
    :calcium => "Ca"
  }
}

type Listing = List<Listed> where 1 <= it.size <= 6

fn words_of(listing: [Listed]) -> Text { listing.map(listed => listed.word()).join(" ") }

pub data Site { halves: Few, listed: Listing, is_optional: Bool }
type Sites = List<Site> where 1 <= it.size <= 4

pub fn Site.capacity(self) -> Rational { rational(@halves, 2) }

// A `cations` line. Its count is in quarters of the sites' capacity, and none stands for calcium.
type CountQuarters = Int where 1 <= it <= 5
type LeftOut = List<Component?> where it.size <= 4
pub data CationsLine { quarters: CountQuarters, left_out: LeftOut }

pub fn CationsLine.elements(self) -> List<Text> {
  @left_out.map(component => Text(component?.element else "Ca"))
}

// Returns what follows the count.
pub fn CationsLine.suffix(self) -> Text {
  if @left_out.is_empty() { "" } else { " without {@elements().join(" ")}" }
}

// A `ratio` line. There are few names, so that templates often share one.
pub type RatioName = first | second | third | fourth
pub data RatioLine { name: RatioName, left: Listing, right: Listing }
type RatioLines = List<RatioLine> where it.size <= 3

// The oxygen count follows the sites' capacity, so that all the outcomes come up often.
type OxygenQuarters = Int where 3 <= it <= 8

pub data Mineral {
  sites: Sites,
  oxygens_per_cation: OxygenQuarters,
  cations: CationsLine?,
  drawn_ratios: RatioLines,
}

// A name that's repeated in a template is refused, so only its first line is kept.
pub fn Mineral.ratios(self) -> List<RatioLine> {
  var lines = List<RatioLine>()
  for line in @drawn_ratios {
    if lines.all(earlier => earlier.name != line.name) { lines.push(line) }
  }

  lines
}

pub fn Mineral.count_in(self, line: CationsLine) -> Rational {
  rational(@sites.sum(site => site.halves) * line.quarters, 8)
}

fn Mineral.oxygen_eighths(self) -> Int { @sites.sum(site => site.halves) * @oxygens_per_cation }

pub fn Mineral.oxygens(self) -> Rational { rational(@oxygen_eighths(), 8) }

pub fn Mineral.oxygens_text(self) -> Text { "{F64(@oxygen_eighths()) / 8.0}" }

type Analyses = List<Analysis> where 1 <= it.size <= 3
type Minerals = List<Mineral> where 1 <= it.size <= 6
type Top = Int where 0 <= it <= 7

// A mineral's number wraps around, so that there's always one with that name.
pub type Choice = top(Top) | mineral(u8)

// The samples are named s0, s1 and so on, the minerals m0, and each mineral's sites S0.
pub data Case {
  column_order: [u8; 9],
  analyses: Analyses,
  minerals: Minerals,
  choice: Choice?,
  is_exact: Bool,
  wants_measured_iron: Bool,
}

pub fn Case.columns(self) -> List<Component> {
  Component.all.sorted_by(component => @column_order[Int(component)])
}

pub fn Case.files(self) -> Files {
  Files { analyses: @analyses_file(), templates: @templates_file(), weights: weights_file }
}

fn Case.analyses_file(self) -> Text {
  var text = "sample,{@columns().map(component => component.heading).join(",")}\n"
  for at, analysis in @analyses {
    cells = @columns().map(column => analysis.weight_percent(column)?.rounded(6) else "")
    text.add("s{at},{cells.map(cell => cell.without_trailing_zeros()).join(",")}\n")
  }

  text
}

fn Case.templates_file(self) -> Text {
  var text = ""
  for number, mineral in @minerals {
    text.add("mineral m{number}\noxygens {mineral.oxygens_text()}\n")
    if mineral.cations is some(line) {
      text.add("cations {mineral.count_in(line).rounded(3)}{line.suffix()}\n")
    }

    for at, site in mineral.sites {
      keyword = if site.is_optional { "optional" } else { "site" }
      text.add("{keyword} S{at} {site.capacity().rounded(1)}: {words_of(site.listed)}\n")
    }

    for line in mineral.ratios() {
      text.add("ratio {line.name.name}: {words_of(line.left)} / {words_of(line.right)}\n")
    }
  }

  text
}

pub fn Case.top(self) -> Top? {
  if @choice is some(:top(count)) { count } else { none }
}

pub fn Case.mineral(self) -> Text? {
  if @choice is some(:mineral(number)) { "m{Int(number) % @minerals.size}" } else { none }
}

pub fn Case.options(self) -> Text {
  var text = ""
  if @top() is some(count) { text.add(" --top {count}") }
  if @mineral() is some(name) { text.add(" --mineral {name}") }
  if @wants_measured_iron { text.add(" --measured-iron") }
  if @is_exact { text.add(" --exact") }
  text
}
