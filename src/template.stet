// Mineral templates, and the file that lists them:
//
//     mineral olivine
//       oxygens 4
//       site T 1: Si
//       site M 2: Mg Fe2+ Mn
//       ratio Fo: Mg / Mg Fe2+
import ./chemistry { Charge, Ion }
import ./fraction { Fraction }
import ./input { Mistake }

// A number of atoms in a formula. It needn't be whole: epidote has 12.5 oxygens without its water.
pub type Atoms = Decimal(3)
pub type Count = Atoms where it > 0

// A count's `units` are thousandths of an atom.
pub const units_per_atom = Atoms(1).units

pub data Template {
  name: Text,
  oxygens: Count,
  sites: List<Site>,
  cations_line: CationsLine?,
  ratios: List<Ratio>,
} where sites.size > 0

// A line such as "cations 13 without Ca Na K", which names the cations to normalize on: those of
// all other elements are scaled to add up to the count.
pub data CationsLine { count: Count, without: List<Text> }

// A site takes its occupants in the order that they're listed. An optional one may be partly or
// wholly empty in a real crystal, as an amphibole's A site may.
pub data Site { name: Text, capacity: Count, occupants: List<Occupant>, is_optional: Bool = false }

// A line such as "ratio Fo: Mg / Mg Fe2+", with the ions on each side of its slash.
pub data Ratio { name: Text, left: List<Occupant>, right: List<Occupant> }

// With no charge, it stands for all of the element's ions.
pub type Occupant { pub readonly element: Text, pub readonly charge: Charge? }
  claim if @charge is some(given) { chemistry.can_have(@element, given) }

pub fn Occupant.matches(self, ion: Ion) -> Bool {
  @element == ion.element and (@charge is none or @charge == ion.charge)
}

pub fn as_fraction(count: Count) -> Fraction {
  Fraction.whole(count.units).over(Fraction.whole(units_per_atom))
}

// A line that isn't blank or a comment, split after its first word.
data Line { number: Int, keyword: Text, rest: Text }

pub fn parse(text: Str) -> List<Template> {
  var blocks = List<List<Line>>()
  for line in read_lines(text) {
    if line.keyword == "mineral" { blocks.push([]) }
    edit block = blocks.last() else fail line.mistake("expected \"mineral\" and a name first")
    block.push(line)
  }

  if blocks.is_empty() { fail Mistake { message: "there are no templates" } }

  var templates = List<Template>(), names = Set<Text>()
  for block in blocks {
    template = parse_template(block[0], block[1..])
    if names.has(template.name) { fail block[0].mistake("{template.name} is listed twice") }
    names.add(template.name)
    templates.push(template)
  }

  templates
}

fn read_lines(text: Str) -> List<Line> {
  var lines = List<Line>()
  for index, line in text.trim_prefix("\u{feff}").lines() {
    // An editor would show two lines here, and the second could be lost in a name or a comment.
    if line.trim().has('\r') {
      fail Mistake { line: index + 1, message: "a CR isn't followed by an LF" }
    }

    (content, _) = line.cut('#')
    keyword = content.words().first() else continue
    lines.push(Line {
      number: index + 1,
      keyword,
      rest: content.trim().trim_prefix(keyword).trim(),
    })
  }

  lines
}

fn Line.mistake(self, take message: Text) -> Mistake { Mistake { line: @number, message } }

fn parse_template(title: Line, body: [Line]) -> Template {
  name = title.rest
  if name.is_empty() { fail title.mistake("the mineral needs a name") }

  var oxygens: Count? = none
  var cations_line: CationsLine? = none
  var sites = List<Site>()
  var ratios = List<Ratio>()
  for line in body {
    match line.keyword {
      "oxygens" => {
        if oxygens is not none { fail line.mistake("{name} already has an oxygen count") }
        oxygens = parse_count(line.rest, line)
      }
      "cations" => {
        if cations_line is not none { fail line.mistake("{name} already has a cation count") }
        cations_line = parse_cations_line(line)
      }
      "site" | "optional" => {
        site = parse_site(line)
        if sites.any(other => other.name == site.name) {
          fail line.mistake("{name} already has a site {site.name}")
        }

        sites.push(site)
      }
      "ratio" => {
        ratio = parse_ratio(line)
        if ratios.any(other => other.name == ratio.name) {
          fail line.mistake("{name} already has a ratio {ratio.name}")
        }

        ratios.push(ratio)
      }
      else => fail line.mistake(
        "expected \"mineral\", \"oxygens\", \"cations\", \"site\", \"optional\" or \"ratio\""
      )
    }
  }

  if sites.is_empty() { fail title.mistake("{name} has no sites") }
  Template {
    name,
    oxygens: oxygens else fail title.mistake("{name} has no oxygen count"),
    sites,
    cations_line,
    ratios,
  }
}

const cations_usage = "expected a count, as in \"cations 15\" or \"cations 13 without Ca Na K\""

fn parse_cations_line(line: Line) -> CationsLine {
  words = line.rest.words().list()
  listed = match words {
    [_] => words[1..]
    [_, "without", _, ..] => words[2..]
    else => fail line.mistake(cations_usage)
  }

  count = parse_count(words[0], line)
  if listed.first_where(word => not chemistry.is_element(word)) is some(word) {
    fail line.mistake("\"{word}\" isn't a plain element, such as Ca or Fe")
  }

  CationsLine { count, without: listed.map(word => copy word) }
}

const site_usage = "expected a site's name, capacity and ions, as in \"site M 2: Mg Fe2+\""

fn parse_site(line: Line) -> Site {
  (head, some(ions)) = line.rest.cut(':') else fail line.mistake(site_usage)
  [name, capacity] = head.words().list() else fail line.mistake(site_usage)
  if ions.is_blank() { fail line.mistake(site_usage) }

  occupants = parse_ions(ions, line)
  Site {
    name,
    capacity: parse_count(capacity, line),
    occupants,
    is_optional: line.keyword == "optional",
  }
}

const ratio_usage =
  "expected a one-word name and two lists of ions, as in \"ratio Fo: Mg / Mg Fe2+\""

fn parse_ratio(line: Line) -> Ratio {
  (head, some(sides)) = line.rest.cut(':') else fail line.mistake(ratio_usage)
  [name] = head.words().list() else fail line.mistake(ratio_usage)
  [left, right] = sides.split('/').list() else fail line.mistake(ratio_usage)
  if left.is_blank() or right.is_blank() { fail line.mistake(ratio_usage) }

  Ratio { name, left: parse_ions(left, line), right: parse_ions(right, line) }
}

fn parse_ions(text: Str, line: Line) -> List<Occupant> {
  text.words().map(word => parse_occupant(word, line))
}

fn parse_count(text: Str, line: Line) -> Count {
  // `Atoms.read` would take an exponent, which no file may have.
  if text.lower_ascii().has('e') {
    fail line.mistake("\"{text}\" isn't a count of atoms in plain digits, such as 12.5")
  }

  if Atoms.read(text) is some(atoms) and atoms > 0 { return atoms }
  fail line.mistake("\"{text}\" isn't a count of atoms, above 0 and with at most 3 decimal places")
}

fn parse_occupant(word: Str, line: Line) -> Occupant {
  (element, charge) =
    split_ion(word) else fail line.mistake("\"{word}\" isn't an ion, such as Mg or Fe3+")
  if charge is some(given) and not chemistry.can_have(element, given) {
    fail line.mistake(chemistry.wrong_charge_message(word, element))
  }

  Occupant { element, charge }
}

// Returns the word's element, and its charge if it has one.
fn split_ion(word: Str) -> (Str, Charge?)? {
  (element, rest) = try chemistry.cut_element(word)
  if rest.is_empty() { return (element, none) }

  digits = try rest.strip_suffix("+")
  charge = if digits.is_empty() { 1 } else { try digits.parse_digits(10) }
  (element, try Charge.of(charge))
}
