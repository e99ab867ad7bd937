// The lines that end a template's working, which a student would copy: the formula, what's left
// over and the ratios.
import server/scenarios
import ./command { Files }
import ./fixtures { template_text }

fn ending_of(output: Str) -> List<Text> {
  (_, some(rest)) = output.cut_text("\nFormula: ") else panic("no formula was printed")
  rest.lines().map(line => copy line)
}

const forsterite = "sample,SiO2,MgO\na,30,40"

test "left-over atoms are listed, whether or not the template is flagged" with scenarios {
  // These are solved, balanced with no Fe3+, and flagged for each kind of iron.
  sites = each(
    "site T 1: Si; site M 2: Ca",
    "site T 1: Si; optional M 3: Ca",
    "site T 1: Si; site M 3: Ca",
    "site T 1: Si; site M 1: Ca",
  )
  files = Files { analyses: forsterite, templates: template_text("oxygens 4; {sites}") }
  expect ending_of(files.output("--exact")) == ["T(Si4+ 1) M(empty) O4", "Left over: Mg2+ 2"]
}

test "a template's working ends with its ratios, in their lines' order" with scenarios {
  lines = "ratio Z: Mg / Si; oxygens 4; site T 1: Si; ratio A: Si / Ca; site M 2: Ca"
  files = Files { analyses: forsterite, templates: template_text("{lines}; ratio Q: Si / Mg Si") }
  expect ending_of(files.output("--exact"))
    == ["T(Si4+ 1) M(empty) O4", "Left over: Mg2+ 2", "Ratios: Z 200%, A -, Q 100/3%"]
}

test "a wide table's ions are all printed, whatever their charges" with scenarios {
  elements = "Os Re S P Nb Si Ti Zr Al Cr B Mg Mn Ca Ba Na K Li"
  weights = "O {elements}".words().map(element => "{element},16").join("\n")

  // There's one mole of each cation.
  analyses = """
    sample,OsO4,Re2O7,SO3,P2O5,Nb2O5,SiO2,TiO2,ZrO2,Al2O3,Cr2O3,B2O3,MgO,MnO,CaO,BaO,Na2O,K2O,Li2O
    a,80,72,64,56,56,48,48,48,40,40,40,32,32,32,32,24,24,24
    """
  ions = "Os8+ 1, Re7+ 1, S6+ 1, P5+ 1, Nb5+ 1, Si4+ 1, Ti4+ 1, Zr4+ 1, Al3+ 1, Cr3+ 1, B3+ 1, "
    + "Mg2+ 1, Mn2+ 1, Ca2+ 1, Ba2+ 1, Na+ 1, K+ 1, Li+ 1"
  held = Files {
    analyses,
    weights,
    templates: template_text("oxygens 31.5; site A 18: {elements}"),
  }

  expect ending_of(held.output("--exact")) == ["A({ions}) O31.5"]

  left_over = Files { ..held, templates: template_text("oxygens 31.5; site A 18: Fe") }
  expect ending_of(left_over.output("--exact")) == ["A(empty) O31.5", "Left over: {ions}"]
}

test "the formula has every optional site, full or empty" with scenarios {
  lines = "oxygens 4; optional A 1: Mg; site T 1: Si; optional B 2: Mg; optional C 1: Mg"
  files = Files { analyses: forsterite, templates: template_text(lines) }
  expect ending_of(files.output("--exact")) == ["A(Mg2+ 1) T(Si4+ 1) B(Mg2+ 1) C(empty) O4"]
}

const hausmannite_in_each_order: List<Text> = [
  "sample,MnO,Mn2O3\na,35.5,79", "sample,Mn2O3,MnO\na,79,35.5",
]

test "a site that lists plain Mn takes Mn3+ first, whatever the columns' order" with scenarios {
  templates = template_text("oxygens 4; site B 1.5: Mn; site A 1.5: Mn")
  files = Files { analyses: each(hausmannite_in_each_order), templates }
  expect ending_of(files.output("--exact")) == ["B(Mn3+ 3/2) A(Mn3+ 1/2, Mn2+ 1) O4"]
}

test "hausmannite fits its template, whichever Mn column comes first" with scenarios {
  templates = template_text("oxygens 4; site B 2: Mn; site A 1: Mn2+")
  files = Files { analyses: each(hausmannite_in_each_order), templates }
  expect ending_of(files.output("--exact")) == ["B(Mn3+ 2) A(Mn2+ 1) O4"]
}

test "a site that lists plain Fe takes Fe3+ first, whatever the columns' order" with scenarios {
  templates = template_text("oxygens 4; site B 1.5: Fe; site A 1.5: Fe")
  files = Files { analyses: "sample,{each("FeO,Fe2O3", "Fe2O3,FeO")}\na,50,50", templates }
  expect ending_of(files.output("--exact")) == ["B(Fe3+ 3/2) A(Fe3+ 1/2, Fe2+ 1) O4"]
}
