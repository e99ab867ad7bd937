// Amounts of ions. All those in a list are numerators over one denominator, so they can be added,
// compared and shared out as whole numbers, with nothing lost.
import big { Nat }
import ./chemistry { Ion }
import ./fraction { Fraction, Positive, natural }

pub data Amount { ion: Ion, parts: Nat }

pub data Moles { ion: Ion, moles: Fraction }

// Whole numbers in the same proportions as a sample's cations.
pub data Proportions { amounts: List<Amount>, parts_per_mole: Positive }

pub spec fn all_parts(amounts: [Amount]) -> Int { amounts.sum(amount => amount.parts.value()) }

pub spec fn parts_of(amounts: [Amount], ion: Ion) -> Int {
  amounts.sum(amount => if amount.ion == ion { amount.parts.value() } else { 0 })
}

pub spec fn parts_without(elements: [Text], amounts: [Amount]) -> Int {
  amounts.sum(amount => if elements.has(amount.ion.element) { 0 } else { amount.parts.value() })
}

pub spec fn all_charge(amounts: [Amount]) -> Int {
  amounts.sum(amount => amount.ion.charge * amount.parts.value())
}

pub fn total(amounts: [Amount]) -> Nat {
  claim result.value() == all_parts(amounts)

  var sum = Nat.zero()
  for amount in amounts { sum = sum.add(amount.parts) }

  sum
}

pub fn total_of(ion: Ion, amounts: [Amount]) -> Nat {
  claim result.value() == parts_of(amounts, ion)

  total(amounts.filter(amount => amount.ion == ion))
}

pub fn total_without(elements: [Text], amounts: [Amount]) -> Nat {
  claim result.value() == parts_without(elements, amounts)

  total(amounts.filter(amount => not elements.has(amount.ion.element)))
}

pub fn charge(amounts: [Amount]) -> Nat {
  claim result.value() == all_charge(amounts)

  var sum = Nat.zero()
  for amount in amounts { sum = sum.add(natural(amount.ion.charge).mul(amount.parts)) }

  sum
}

pub fn scaled(amounts: [Amount], factor: Nat) -> List<Amount> {
  claim result.size == amounts.size
  claim every at, amount in amounts {
    result[at].ion == amount.ion
      and result[at].parts.value() == amount.parts.value() * factor.value()
  }

  claim all_parts(result) == all_parts(amounts) * factor.value()
  claim all_charge(result) == all_charge(amounts) * factor.value()
  claim every ion: Ion {
    parts_of(result, ion) == parts_of(amounts, ion) * factor.value()
  }

  claim every elements: List<Text> {
    parts_without(elements, result) == parts_without(elements, amounts) * factor.value()
  }

  var products = List<Amount>()
  for done, amount in amounts {
    invariant all_parts(products) == all_parts(amounts[..done]) * factor.value()
    invariant all_charge(products) == all_charge(amounts[..done]) * factor.value()
    invariant every ion: Ion {
      parts_of(products, ion) == parts_of(amounts[..done], ion) * factor.value()
    }

    invariant every elements: List<Text> {
      parts_without(elements, products) == parts_without(elements, amounts[..done]) * factor.value()
    }

    products.push(Amount { ion: amount.ion, parts: amount.parts.mul(factor) })
  }

  products
}

// Puts the moles over a common denominator.
pub fn proportions(cations: [Moles]) -> Proportions {
  // Each amount is exactly its cation's moles.
  claim result.amounts.size == cations.size
  claim every at, cation in cations {
    result.amounts[at].ion == cation.ion
      and cation.moles.equals(result.amounts[at].parts.value(), result.parts_per_mole.value())
  }

  var amounts = List<Amount>(), parts_per_mole = natural(1)
  for done, cation in cations {
    invariant every at in 0..done {
      amounts[at].ion == cations[at].ion
        and cations[at].moles.equals(amounts[at].parts.value(), parts_per_mole.value())
    }

    amounts = scaled(amounts, cation.moles.denominator)
    amounts.push(Amount { ion: cation.ion, parts: cation.moles.numerator.mul(parts_per_mole) })
    parts_per_mole = parts_per_mole.mul(cation.moles.denominator)
  }

  Proportions { amounts, parts_per_mole }
}
