// The table of atomic weights.
import ./chemistry { Oxide }
import ./fraction { Fraction }
import ./input { Mistake }

type AtomicWeight = Fraction where not it.is_zero()

pub type Weights { by_element: Map<Text, AtomicWeight> }
  claim @by_element.has("O")

// Reads rows such as "Si,28.085", which may come after a header whose first cell is "element".
pub fn parse(text: Str) -> Weights {
  var by_element = Map<Text, AtomicWeight>()
  for index, row in input.read_rows(text) {
    line = row.line
    [element, cell] = row.cells
      else fail Mistake { line, message: "expected an element and its weight, as in Si,28.085" }
    if index == 0 and element.equals_no_case_ascii("element") { continue }

    if not chemistry.is_element(element) {
      fail Mistake { line, message: "\"{element}\" isn't an element's symbol, such as Si" }
    }

    if by_element.has(element) { fail Mistake { line, message: "{element} is listed twice" } }
    by_element[element] = parse_weight(cell)
      else fail Mistake { line, message: "{element}'s weight has to be a number above 0" }
  }

  if not by_element.has("O") { fail Mistake { message: "there's no atomic weight for O" } }
  Weights { by_element }
}

fn parse_weight(cell: Str) -> AtomicWeight? { AtomicWeight.of(try input.parse_number(cell)) }

// Returns none if the table doesn't have the oxide's cation.
pub fn Weights.molar_mass(self, oxide: Oxide) -> Fraction? {
  claim (result is not none) == @by_element.has(oxide.ion.element)
  claim if result is some(mass) {
    @by_element.get(oxide.ion.element) is some(cation)
      and @by_element.get("O") is some(oxygen)
      and mass.equals(
        oxide.cations * cation.numerator.value() * oxygen.denominator.value()
          + oxide.oxygens * oxygen.numerator.value() * cation.denominator.value(),
        cation.denominator.value() * oxygen.denominator.value(),
      )
  }

  cation = try @by_element.get(oxide.ion.element)
  oxygen = @by_element.get("O") else panic("a table without oxygen is refused")
  cation.times(oxide.cations).plus(oxygen.times(oxide.oxygens))
}
