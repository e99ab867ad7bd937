// Short ways to write the values that several modules' tests need.
import ./amounts { Amount }
import ./chemistry { Oxide }
import ./fraction { natural }
import ./template { Template }

// Reads cations by their oxides, as in "SiO2=1 MgO=2".
pub fn cations(text: Str) -> List<Amount> {
  text.words().map(word => {
    (formula, some(count)) = word.cut('=') else panic("expected OXIDE=COUNT")
    oxide = Oxide.parse(formula) else panic("expected an oxide")
    Amount { ion: oxide.ion, parts: natural(count.to_int() else panic("expected a count")) }
  })
}

// Reads a template's lines, with semicolons between them.
pub fn mineral(name: Str, lines: Str) -> Template {
  template.parse("mineral {name}\n{lines.replace(";", "\n")}")[0]
}

// Each element whose charges are checked, with the ones that it may have.
pub const listed_charges: List<(Text, List<Int>)> = [
  ("Li", [1]),
  ("Na", [1]),
  ("K", [1]),
  ("Mg", [2]),
  ("Ca", [2]),
  ("Sr", [2]),
  ("Ba", [2]),
  ("Al", [3]),
  ("Si", [4]),
  ("Fe", [2, 3]),
]
