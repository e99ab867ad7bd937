// Recalculates a sample's iron as FeO and Fe2O3, split as a formula splits it.
import ./analysis { Sample }
import ./balance { Formula }
import ./chemistry { Oxide }
import ./fraction { Fraction }
import ./weights { Weights }

const feo = Oxide { ion: chemistry.ferrous, cations: 1, oxygens: 1 }
const fe2o3 = Oxide { ion: chemistry.ferric, cations: 2, oxygens: 3 }

// Both are weight percents.
pub data Oxides { feo: Fraction, fe2o3: Fraction }

// The formula has to be this sample's, and the weights those that it was read with.
pub fn recalculate(sample: Sample, formula: Formula, weights: Weights) -> Oxides {
  found = sample.proportions()
  moles = Fraction {
    numerator: balance.total_iron(found.amounts),
    denominator: found.parts_per_mole,
  }

  if moles.is_zero() {
    return Oxides { feo: Fraction.whole(0), fe2o3: Fraction.whole(0) }
  }

  Oxides {
    feo: weight_as(feo, moles, formula, weights),
    fe2o3: weight_as(fe2o3, moles, formula, weights),
  }
}

// Returns the weight of the oxide that holds its ion's share of these moles of iron.
fn weight_as(oxide: Oxide, moles: Fraction, formula: Formula, weights: Weights) -> Fraction {
  mass = weights.molar_mass(oxide) else panic("an iron column is refused if Fe has no weight")
  share = formula.atoms_of(oxide.ion, formula.amounts)
    .over(formula.atoms(balance.total_iron(formula.amounts)))
  moles.scaled_by(share).scaled_by(mass).over(Fraction.whole(oxide.cations))
}
