import ./fixtures

const olivine = "oxygens 4; site T 1: Si; site M 2: Mg Fe2+"
const spinel = "oxygens 4; site B 2: Al Fe3+; site A 1: Mg Fe2+"

fn solved(cations: Str, lines: Str, wanted: IronChoice = :pool) -> Text {
  balance = solve(fixtures.cations(cations), fixtures.mineral("test", lines), wanted)
  atoms = balance.formula.amounts.filter(amount => not amount.parts.is_zero()).map(amount => {
    "{amount.ion.name()} {balance.formula.atoms(amount.parts).exact_text()}"
  })

  flag = match balance.outcome {
    :solved => ""
    :undetermined => "; undetermined"
    :negative_ferric(gap) => "; needs Fe3+ -{gap.exact_text()}"
    :negative_ferrous(gap) => "; needs Fe2+ -{gap.exact_text()}"
  }

  atoms.join(", ") + flag + if balance.split is :as_measured { "; measured" } else { "" }
}

test "magnetite is two thirds ferric, however its iron was reported" {
  expect solved(each("FeO=7", "Fe2O3=7", "FeO=6 Fe2O3=1"), spinel) == "Fe3+ 2, Fe2+ 1"
}

test "iron makes up just the charge that the other cations lack" {
  expect solved("Al2O3=3 MgO=1 FeO=2", spinel) == "Al3+ 3/2, Mg2+ 1/2, Fe3+ 1/2, Fe2+ 1/2"
}

test "exactly none of one kind of iron isn't flagged" {
  expect solved("SiO2=1 FeO=2", olivine) == "Si4+ 1, Fe2+ 2"
  expect solved("SiO2=1 MgO=2", olivine) == "Si4+ 1, Mg2+ 2"
  expect solved("MgO=1 FeO=2", spinel) == "Mg2+ 1, Fe3+ 2"
}

test "too much charge needs negative Fe3+" {
  expect solved("SiO2=1 FeO=1", olivine) == "Si4+ 4/3, Fe2+ 4/3; needs Fe3+ -1"
  expect solved("SiO2=1", olivine) == "Si4+ 2; needs Fe3+ -4"
  expect solved("SiO2=1000000000001 FeO=1999999999999", olivine)
    .ends_with("needs Fe3+ -1/500000000000")
}

test "too little charge needs negative Fe2+" {
  expect solved("MgO=2 FeO=1", spinel) == "Mg2+ 16/7, Fe3+ 8/7; needs Fe2+ -1"
  expect solved("MgO=1", spinel) == "Mg2+ 4; needs Fe2+ -2"
}

test "an optional site may hold anything from nothing to its capacity" {
  lines = "oxygens 4; site T 1: Si; site M 1.5: Mg Fe; optional A 0.5: Mg Fe"
  expect solved("SiO2=1 FeO=1", lines) == "Si4+ 4/3, Fe2+ 4/3; undetermined"
  expect solved("SiO2=3 FeO=2", lines) == "Si4+ 3/2, Fe2+ 1; undetermined"
  expect solved("SiO2=1 FeO=2", lines) == "Si4+ 1, Fe2+ 2"
  expect solved("SiO2=1 FeO=5", lines) == "Si4+ 1/2, Fe3+ 1, Fe2+ 3/2"
  expect solved("SiO2=1", lines) == "Si4+ 2; needs Fe3+ -2"
  expect solved("MgO=1", lines) == "Mg2+ 4; needs Fe2+ -2"
  expect solved("SiO2=1", "oxygens 4; optional T 3: Si") == "Si4+ 2; undetermined"
}

test "counts needn't be whole" {
  expect solved("FeO=1", "oxygens 1.5; site A 0.25: Fe; site B 1: Fe") == "Fe3+ 1/2, Fe2+ 3/4"
}

const amphibole = "oxygens 23; site T 8: Si; site C 5: Fe; site B 2: Na; optional A 1: Na"

test "a cations line finds the Fe3+ that an optional site hides" {
  riebeckite = "SiO2=8 FeO=5 Na2O=2"
  expect solved(riebeckite, amphibole) == "Si4+ 92/11, Na+ 23/11, Fe2+ 115/22; undetermined"

  line = each("13 without Ca Na K", "13 without Na Na", "15", "10 without Fe", "8 without Na Fe")
  expect solved(riebeckite, "{amphibole}; cations {line}") == "Si4+ 8, Na+ 2, Fe3+ 2, Fe2+ 3"
}

test "with a cations line, negative iron is flagged even if optional sites have room" {
  expect solved("SiO2=8 FeO=5 Na2O=2", "{amphibole}; cations 15 without Na K")
    == "Si4+ 92/11, Na+ 23/11, Fe2+ 115/22; needs Fe3+ -62/13"
  expect solved("SiO2=8 FeO=3 MgO=4", "{amphibole}; cations 13 without Ca Na K")
    == "Si4+ 368/49, Mg2+ 184/49, Fe3+ 138/49; needs Fe2+ -53/15"
}

test "with a cations line, exactly none of one kind of iron isn't flagged" {
  lines = "{amphibole}; cations 13 without Ca Na K"
  expect solved("SiO2=8 FeO=5 CaO=2", lines) == "Si4+ 8, Ca2+ 2, Fe2+ 5"
  expect solved("SiO2=8 MgO=3 FeO=2 Na2O=2", lines) == "Si4+ 8, Mg2+ 3, Na+ 2, Fe3+ 2"
}

test "a listed element is left out of the count in all its charges, and no other element is" {
  expect solved(
    "SiO2=1 MnO=1 Mn2O3=1 FeO=1 Fe2O3=1",
    "oxygens 7; site A 1: Si; cations 1 without Mn Fe S",
  ) == "Si4+ 1, Mn2+ 1, Mn3+ 1, Fe3+ 1, Fe2+ 1"
}

test "a cations line doesn't apply to a sample with only its listed elements" {
  cations = each("CaO=1", "FeO=1", "FeO=1 CaO=9", "Na2O=1 CaO=2")
  lines = each(amphibole, spinel, "oxygens 4; optional A 9: Ca")
  expect solved(cations, "{lines}; cations 13 without Ca Na Fe") == solved(cations, lines)
}

test "measured iron keeps its split, and is scaled to the oxygens" {
  expect solved(each("FeO=1 Fe2O3=10", "Fe2O3=10 FeO=1"), spinel, :keep_measured)
    == "Fe3+ 5/2, Fe2+ 1/4; measured"
  expect solved("SiO2=8 FeO=4 Fe2O3=1 Na2O=2", amphibole, :keep_measured)
    == "Si4+ 368/45, Na+ 92/45, Fe3+ 46/45, Fe2+ 184/45; undetermined; measured"
}

test "a split isn't measured unless the sample has both kinds of iron" {
  cations = each("MgO=1", "MgO=1 FeO=3", "MgO=1 Fe2O3=3", "FeO=3 Fe2O3=0", "FeO=1 MnO=1 Mn2O3=1")
  expect solved(cations, spinel, :keep_measured) == solved(cations, spinel)
}

test "measured iron hides no flag" {
  lines = "{olivine}{each("", "; cations 3")}"
  expect solved("SiO2=2 FeO=1 Fe2O3=1", lines, :keep_measured)
    == "Si4+ 16/13, Fe3+ 8/13, Fe2+ 8/13; needs Fe3+ -1; measured"
  expect solved("MgO=4 FeO=1 Fe2O3=1", lines, :keep_measured)
    == "Mg2+ 32/13, Fe3+ 8/13, Fe2+ 8/13; needs Fe2+ -1; measured"
}

test "an unflagged cations line keeps a measured split, whether or not that meets its count" {
  lines = "{amphibole}; cations 13 without Ca Na K"
  expect solved("SiO2=8 FeO=3 Fe2O3=2 Na2O=2", lines, :keep_measured)
    == "Si4+ 8, Na+ 2, Fe3+ 2, Fe2+ 3; measured"
  expect solved("SiO2=8 FeO=4 Fe2O3=1 Na2O=2", lines, :keep_measured)
    == "Si4+ 368/45, Na+ 92/45, Fe3+ 46/45, Fe2+ 184/45; measured"
  expect solved("SiO2=8 FeO=1 Fe2O3=4 Na2O=2", lines, :keep_measured)
    == "Si4+ 23/3, Na+ 23/12, Fe3+ 23/6, Fe2+ 23/24; measured"
}

test "a cations line that doesn't apply leaves measured iron alone" {
  expect solved("FeO=1 Fe2O3=10", "{spinel}; cations 3 without Fe", :keep_measured)
    == "Fe3+ 5/2, Fe2+ 1/4; measured"
}
