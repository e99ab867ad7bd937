import ./fixtures { whole_weights }

const olivine = "oxygens 4; site T 1: Si; site M 2: Mg Fe"

// Returns the exact FeO and Fe2O3 of a file's one sample, as a template with these lines.
fn oxides_of(analyses: Str, lines: Str, weights_file: Str = whole_weights) -> Text {
  atomic_weights = weights.parse(weights_file)
  sample = analysis.parse(analyses, atomic_weights).samples[0]
  formula = balance.solve(sample.cations(), fixtures.mineral("m", lines), :pool).formula
  oxides = recalculate(sample, formula, atomic_weights)
  "{oxides.feo.exact_text()} {oxides.fe2o3.exact_text()}"
}

test "iron is split as the formula splits it, however it was given" {
  cells = each("108,,,", ",120,,", ",,108,", ",,,120", "72,40,,")
  analyses = "sample,FeO,Fe2O3,FeOT,Fe2O3T\na,{cells}"
  expect oxides_of(analyses, "oxygens 4; site M 3: Fe") == "36 80"
  expect oxides_of(analyses, "oxygens 3; site M 2: Fe") == "0 120"
  expect oxides_of(analyses, "oxygens 1; site M 1: Fe") == "108 0"
}

test "a flagged formula puts all the iron in one oxide" {
  expect oxides_of("sample,SiO2,FeOT,MgO\na,42,9,45", olivine) == "9 0"
  expect oxides_of("sample,SiO2,FeOT,MgO\na,36,7.2,52", olivine) == "0 8"
}

test "iron that's left over is still weighed" {
  expect oxides_of("sample,FeOT\na,108", "oxygens 4; site M 3: Mg") == "36 80"
}

test "with no iron both are zero, and Fe needs no atomic weight" {
  expect oxides_of("sample,SiO2,MgO\na,42,56", olivine, "O,16\nSi,28\nMg,24") == "0 0"
}
