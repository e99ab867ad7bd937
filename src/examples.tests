// Checks what the example templates call minerals whose names are known.
import ./analysis
import ./balance { IronChoice }
import ./fraction { Fraction }
import ./ranking { Fit }
import ./template
import ./weights

const weights_file: Str = embed "../examples/weights.csv"
const templates_file: Str = embed "../examples/templates.txt"

fn rankings(analyses: Str, wanted: IronChoice = :pool) -> List<List<Fit>> {
  templates = template.parse(templates_file)
  samples = analysis.parse(analyses, weights.parse(weights_file)).samples
  samples.map(sample => ranking.rank(sample.cations(), templates, wanted))
}

// Returns each sample's first mineral, and any that tie with it.
fn names_for(analyses: Str, wanted: IronChoice = :pool) -> List<Text> {
  rankings(analyses, wanted).map(fits => {
    best = ranking.standing(fits, none)
    ([best.fit.template.name] + best.tied_with).join(" or ")
  })
}

test "a mantle spinel and a pure one are called spinel" {
  analyses = """
    sample,SiO2,Al2O3,Cr2O3,FeOT,MgO
    spinel,0.08,55.1,12.3,11.6,20.2
    pure,,71.67,,,28.33
    """
  expect names_for(analyses) == ["spinel", "spinel"]
}

type Tenths = Int where 0 <= it <= 10
type Trace = Int where 0 <= it <= 50  // in hundredths of a weight percent

// Turns each oxide's grams per formula into a weight percent, to two places, and adds the traces.
fn analysis_of(grams: [(Str, F64)], traces: [(Str, Trace)]) -> Text {
  total = grams.sum(((_, weight)) => weight)
  headings = grams.map(((oxide, _)) => oxide) + traces.map(((oxide, _)) => oxide)
  percents = grams.map(((_, weight)) => 100.0 * weight / total)
    + traces.map(((_, hundredths)) => F64(hundredths) / 100.0)
  "sample,{headings.join(",")}\ns,{percents.map(percent => percent.to_fixed(2)).join(",")}"
}

test "any (Mg,Fe)(Al,Cr,Fe)2O4 is a spinel, with no tie" (
  mg: Tenths,
  al: Tenths,
  cr: Tenths,
  ferric: Tenths,
  silica: Trace,
  titania: Trace,
  wanted: IronChoice,
) {
  // With no trivalent ions, there's no such formula.
  if al + cr + ferric == 0 { return }

  // Only its measured iron tells a nearly pure magnetite from a hematite.
  choice = if al + cr == 0 and mg <= 1 { IronChoice.keep_measured } else { wanted }

  trivalent = F64(al + cr + ferric)
  grams: List<(Str, F64)> = [
    ("MgO", 40.304 * F64(mg) / 10.0),
    ("FeO", 71.844 * F64(10 - mg) / 10.0),
    ("Al2O3", 101.961 * F64(al) / trivalent),
    ("Cr2O3", 151.989 * F64(cr) / trivalent),
    ("Fe2O3", 159.687 * F64(ferric) / trivalent),
  ]
  expect names_for(analysis_of(grams, [("SiO2", silica), ("TiO2", titania)]), choice) == ["spinel"]
}

test "a nearly pure magnetite fits hematite's template too, unless its iron is measured" {
  magnetites = """
    sample,SiO2,FeO,Fe2O3,MgO
    pure,,31.03,68.97,
    with traces,0.38,28.31,69.92,1.76
    """
  expect names_for(magnetites) == ["spinel or ilmenite", "ilmenite"]
  expect rankings(magnetites)[1][0].balance.outcome.is_flagged()
  expect names_for(magnetites, :keep_measured) == ["spinel", "spinel"]
}

test "any (Mg,Fe)2SiO4 is an olivine, even with traces of Al" (
  mg: Tenths,
  alumina: Trace,
  chromia: Trace,
  lime: Trace,
) {
  grams: List<(Str, F64)> = [
    ("SiO2", 60.083),
    ("MgO", 40.304 * F64(mg) / 5.0),
    ("FeO", 71.844 * F64(10 - mg) / 5.0),
  ]
  expect names_for(analysis_of(grams, [("Al2O3", alumina), ("Cr2O3", chromia), ("CaO", lime)]))
    == ["olivine"]
}

test "no silicate's template is within 10% of an oxide mineral" {
  analyses = """
    sample,TiO2,Al2O3,Cr2O3,FeOT,MgO,CaO
    rutile,100,,,,,
    corundum,,100,,,,
    periclase,,,,,100,
    hematite,,,,89.98,,
    ilmenite,52.64,,,47.36,,
    perovskite,58.75,,,,,41.25
    spinel,,71.67,,,28.33,
    hercynite,,58.66,,41.34,,
    chromite,,,67.90,32.10,,
    ulvospinel,35.73,,,64.27,,
    """
  close = rankings(analyses).flat_map(fits => {
    fits.filter(fit => fit.score.misfit.times(10).compare(Fraction.whole(1)) <= 0)
  })

  names = close.map(fit => fit.template.name)
  expect names.filter(name => name != "spinel" and name != "ilmenite") == []
}
