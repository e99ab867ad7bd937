// Recalculates a sample's iron as FeO and Fe2O3, split as a formula splits it.
import ./amounts { parts_of }
import ./analysis { Sample }
import ./balance { Formula, iron_parts }
import ./chemistry { fe2o3, feo }
import ./fraction { Fraction }
import ./weights { Weights }

// Both are weight percents.
pub data Oxides { feo: Fraction, fe2o3: Fraction }

// A fraction for claims, whose arithmetic is exact.
spec data Quotient { top: Int, bottom: Int }

spec fn Quotient.equals(self, top: Int, bottom: Int) -> Bool {
  @bottom > 0 and bottom > 0 and @top * bottom == top * @bottom
}

spec fn Quotient.plus(self, other: Quotient) -> Quotient {
  Quotient { top: @top * other.bottom + other.top * @bottom, bottom: @bottom * other.bottom }
}

// Whether this is to the other as `own_parts` is to `other_parts`.
spec fn Quotient.is_to(self, other: Quotient, own_parts: Int, other_parts: Int) -> Bool {
  own_parts + other_parts > 0
    and @top * other.bottom * other_parts == other.top * @bottom * own_parts
}

// The moles of iron in this weight of an oxide.
spec fn moles_in(weight: Fraction, molar_mass: Fraction, cations: Int) -> Quotient {
  Quotient {
    top: weight.numerator.value() * cations * molar_mass.denominator.value(),
    bottom: weight.denominator.value() * molar_mass.numerator.value(),
  }
}

// The formula has to be this sample's, and the weights those that it was read with.
pub fn recalculate(sample: Sample, formula: Formula, weights: Weights) -> Oxides {
  spec given = sample.proportions()
  spec ferrous = parts_of(formula.amounts, chemistry.ferrous)
  spec ferric = parts_of(formula.amounts, chemistry.ferric)
  spec in_feo = moles_in(result.feo, weights.molar_mass(feo) else Fraction.whole(0), 1)
  spec in_fe2o3 = moles_in(result.fe2o3, weights.molar_mass(fe2o3) else Fraction.whole(0), 2)

  // Together they hold exactly the sample's iron, in the formula's proportion of Fe2+ to Fe3+.
  claim if iron_parts(given.amounts) > 0 {
    in_feo.plus(in_fe2o3).equals(iron_parts(given.amounts), given.parts_per_mole.value())
      and in_feo.is_to(in_fe2o3, ferrous, ferric)
  } else {
    result.feo.is_zero() and result.fe2o3.is_zero()
  }

  found = sample.proportions()
  iron = balance.total_iron(found.amounts)
  if iron.is_zero() {
    return Oxides { feo: Fraction.whole(0), fe2o3: Fraction.whole(0) }
  }

  feo_mass = weights.molar_mass(feo) else panic("an iron column is refused if Fe has no weight")
  fe2o3_mass = weights.molar_mass(fe2o3) else panic("Fe2O3 needs the same weights as FeO")
  as_ferrous = amounts.total(formula.amounts.filter(amount => amount.ion == chemistry.ferrous))
  as_ferric = amounts.total(formula.amounts.filter(amount => amount.ion == chemistry.ferric))
  denominator = as_ferrous.add(as_ferric).mul(found.parts_per_mole)
  oxides = Oxides {
    feo: weigh(Fraction { numerator: iron.mul(as_ferrous), denominator }, feo_mass, feo.cations),
    fe2o3: weigh(
      Fraction { numerator: iron.mul(as_ferric), denominator },
      fe2o3_mass,
      fe2o3.cations,
    ),
  }

  proof shares_add_up(
    moles_in(oxides.feo, feo_mass, 1),
    moles_in(oxides.fe2o3, fe2o3_mass, 2),
    Quotient { top: iron.value(), bottom: found.parts_per_mole.value() },
    as_ferrous.value(),
    as_ferric.value(),
  )
  oxides
}

// Returns the weight of an oxide that holds these moles of its cation.
fn weigh(moles: Fraction, molar_mass: Fraction, cations: Int) -> Fraction {
  require not molar_mass.is_zero() and cations > 0
  claim moles_in(result, molar_mass, cations)
    .equals(moles.numerator.value(), moles.denominator.value())

  moles.scaled_by(molar_mass).over(Fraction.whole(cations))
}

// Two shares of a whole add up to it, and are in the proportion of their parts.
proof fn shares_add_up(a: Quotient, b: Quotient, whole: Quotient, a_parts: Int, b_parts: Int) {
  require whole.bottom > 0
  require a.equals(whole.top * a_parts, (a_parts + b_parts) * whole.bottom)
  require b.equals(whole.top * b_parts, (a_parts + b_parts) * whole.bottom)
  claim a.plus(b).equals(whole.top, whole.bottom) and a.is_to(b, a_parts, b_parts)

  sum = a.plus(b)
  cancel(sum.top * whole.bottom, whole.top * sum.bottom, a_parts + b_parts)
}

proof fn cancel(a: Int, b: Int, factor: Int) {
  require factor > 0 and a * factor == b * factor
  claim a == b
}
