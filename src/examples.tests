// Checks what the example templates call minerals whose names are known.
import ./analysis
import ./balance { Split }
import ./ranking { Standing }
import ./template
import ./weights

const weights_file: Str = embed "../examples/weights.csv"
const templates_file: Str = embed "../examples/templates.txt"

// Returns each sample's first mineral, and any that tie with it.
fn names_for(analyses: Str, wanted: Split = :by_charge) -> List<Text> {
  templates = template.parse(templates_file)
  analysis.parse(analyses, weights.parse(weights_file)).samples.map(sample => {
    best = ranking.standing(ranking.rank(sample.cations(), templates, wanted), none)
    ([best.fit.template.name] + best.tied_with).join(" or ")
  })
}

test "a mantle spinel and a pure one are called spinel" {
  analyses = """
    sample,SiO2,Al2O3,Cr2O3,FeOT,MgO
    spinel,0.08,55.1,12.3,11.6,20.2
    pure,,71.67,,,28.33
    """
  expect names_for(analyses) == ["spinel", "spinel"]
}
