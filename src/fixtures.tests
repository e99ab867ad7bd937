// Short ways to write the values that several modules' tests need.
import ./amounts { Amount }
import ./chemistry { Oxide }
import ./fraction { natural }
import ./template { Template }

// Whole numbers, so that the working can be checked by hand.
pub const whole_weights = "O,16\nSi,28\nTi,48\nAl,27\nFe,56\nMn,55\nMg,24\nCa,40\nNa,23\nK,39\n"

pub const real_weights = """
  O,15.999
  Si,28.085
  Ti,47.867
  Al,26.982
  Fe,55.845
  Mn,54.938
  Mg,24.305
  Ca,40.078
  Na,22.990
  K,39.098
  """

// Each template ends in a line break, so a test can add lines or other templates to it.
pub const quartz = "mineral quartz\noxygens 2\nsite T 1: Si\n"
pub const spinel = "mineral spinel\noxygens 4\nsite B 2: Fe3+\nsite A 1: Mg Fe2+\n"
pub const olivine = "mineral olivine\noxygens 4\nsite T 1: Si\nsite M 2: Mg Fe2+\n"

pub const olivine_with_fo = """
  mineral olivine
  oxygens 4
  ratio Fo: Mg / Mg Fe2+
  site T 1: Si
  site M 2: Mg Fe2+ Fe3+

  """

pub const pyroxene_with_wo = """
  mineral pyroxene
  oxygens 6
  site T 2: Si Al
  site M1 1: Al Fe3+ Mg Fe2+
  site M2 1: Mg Fe2+ Ca Na
  ratio Wo: Ca / Ca Mg Fe

  """

// Reads cations by their oxides, as in "SiO2=1 MgO=2".
pub fn cations(text: Str) -> List<Amount> {
  text.words().map(word => {
    (formula, some(count)) = word.cut('=') else panic("expected OXIDE=COUNT")
    oxide = Oxide.parse(formula)
    Amount { ion: oxide.ion, parts: natural(count.to_int() else panic("expected a count")) }
  })
}

// Writes a template from its lines, which have semicolons between them.
pub fn template_text(lines: Str, name: Str = "m") -> Text {
  "mineral {name}\n{lines.replace(";", "\n")}"
}

pub fn mineral(name: Str, lines: Str) -> Template { template.parse(template_text(lines, name))[0] }

// Each element whose charges are checked, with the ones that it may have.
pub const listed_charges: List<(Text, List<Int>)> = [
  ("Li", [1]),
  ("Na", [1]),
  ("K", [1]),
  ("Mg", [2]),
  ("Ca", [2]),
  ("Sr", [2]),
  ("Ba", [2]),
  ("Al", [3]),
  ("Si", [4]),
  ("Fe", [2, 3]),
]
