// Works out a template's ratios, such as an olivine's share of forsterite.
import big { Nat }
import ./amounts { Amount }
import ./balance { Formula }
import ./fraction { Fraction }
import ./sites
import ./template { Occupant, Ratio }

// An ion counts once, however many of the side's words stand for it.
spec fn listed_parts(side: [Occupant], held: [Amount]) -> Int {
  held.sum(amount => if sites.lists(side, amount.ion) { amount.parts.value() } else { 0 })
}

// Returns the atoms on the ratio's left over those on its right, or none if the right has no atoms.
// They come from the whole formula, so left-over atoms count too.
pub fn share(ratio: Ratio, formula: Formula) -> Fraction? {
  spec left = listed_parts(ratio.left, formula.amounts)
  spec right = listed_parts(ratio.right, formula.amounts)
  claim (result is none) == (right == 0)
  claim if result is some(value) { value.equals(left, right) }

  denominator = total_listed(ratio.right, formula.amounts)
  if denominator.is_zero() { return none }
  Fraction { numerator: total_listed(ratio.left, formula.amounts), denominator }
}

fn total_listed(side: [Occupant], held: [Amount]) -> Nat {
  claim result.value() == listed_parts(side, held)

  amounts.total(held.filter(amount => side.any(occupant => occupant.matches(amount.ion))))
}
