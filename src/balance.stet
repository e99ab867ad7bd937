// Normalizes a sample to a template, and solves charge balance for Fe2+ and Fe3+ (Droop, 1987).
//
// The cations are scaled to fill the template's sites, with all iron counted as Fe2+. Whatever
// charge the oxygens still need is then made up by turning that much iron into Fe3+.
import big { Nat }
import ./amounts { Amount, all_charge, all_parts, parts_of }
import ./chemistry { Ion, ferric, ferrous }
import ./fraction { Fraction, Positive, minus, natural }
import ./template { Site, Template }

// A template counts in thousandths of an atom, and `scale` is the number of parts in a thousandth.
pub data Formula { amounts: List<Amount>, scale: Positive }

// A negative case holds how many atoms below zero that kind of iron would have to be. The split is
// undetermined if optional sites are partly empty with only Fe2+, so that no Fe3+ is needed.
pub type Outcome = solved | undetermined | negative_ferric(Fraction) | negative_ferrous(Fraction)

pub data Balance { working: Working, outcome: Outcome, formula: Formula }

// The steps on the way to a formula, with all the iron counted as Fe2+.
pub data Working {
  cations_on_oxygens: Fraction,  // the cations that would balance the template's oxygens
  site_cations: Fraction,        // the cations that the sites hold, or need if there are too few
  charge: Fraction,              // the charge of that many cations
  iron: Fraction,                // and the iron among them
}

pub fn Formula.atoms(self, parts: Nat) -> Fraction { as_atoms(parts, @scale) }

fn as_atoms(parts: Nat, scale: Positive) -> Fraction {
  claim result.equals(parts.value(), 1000 * scale.value())

  Fraction { numerator: parts, denominator: scale.mul(natural(1000)) }
}

pub fn Formula.atoms_of(self, ion: Ion, among: [Amount]) -> Fraction {
  claim result.equals(parts_of(among, ion), 1000 * @scale.value())

  @atoms(amounts.total(among.filter(amount => amount.ion == ion)))
}

pub fn Outcome.is_flagged(self) -> Bool {
  claim result == not (self is :solved | :undetermined)

  self is :negative_ferric(_) | :negative_ferrous(_)
}

pub spec fn all_room(sites: [Site]) -> Int { sites.sum(site => site.capacity.units) }

spec fn required_room(sites: [Site]) -> Int {
  sites.sum(site => if site.is_optional { 0 } else { site.capacity.units })
}

pub spec fn iron_parts(cations: [Amount]) -> Int {
  cations.sum(cation => if cation.ion.is_iron() { cation.parts.value() } else { 0 })
}

// The cations' charge, if all the iron has this one.
spec fn charge_with_iron_as(iron_charge: Int, cations: [Amount]) -> Int {
  all_charge(cations.filter(cation => not cation.ion.is_iron())) + iron_charge * iron_parts(cations)
}

// Returns the sites' total capacity, in thousandths of an atom.
pub fn room(sites: [Site]) -> Nat {
  claim result.value() == all_room(sites)

  var sum = Nat.zero()
  for site in sites { sum = sum.add(natural(site.capacity.units)) }

  sum
}

// All that `solve` promises. It's a spec function so that callers can promise it too.
pub spec fn Balance.solves(self, cations: [Amount], template: Template) -> Bool {
  @formula.is_neutral(template)
    and @formula.keeps_shares_of(cations)
    and @outcome.is_right_for(cations, template)
    and @formula.agrees_with(@outcome, template)
    and @working.is_right_for(cations, template)
}

// The formula's charge balances its oxygens, whether or not it's flagged.
spec fn Formula.is_neutral(self, template: Template) -> Bool {
  all_charge(@amounts) == 2 * template.oxygens.units * @scale.value()
}

// Every element keeps its share of the cations, and all the iron is Fe2+ or Fe3+.
spec fn Formula.keeps_shares_of(self, cations: [Amount]) -> Bool {
  count = all_parts(cations)
  iron_parts(@amounts) * count == iron_parts(cations) * all_parts(@amounts)
    and iron_parts(@amounts) == parts_of(@amounts, ferrous) + parts_of(@amounts, ferric)
    and every ion: Ion {
      if not ion.is_iron() {
        parts_of(@amounts, ion) * count == parts_of(cations, ion) * all_parts(@amounts)
      }
    }
}

// A template is flagged exactly when its required sites would have too much charge with only
// Fe2+, or all its sites would have too little with only Fe3+. The mismatch is that difference.
spec fn Outcome.is_right_for(self, cations: [Amount], template: Template) -> Bool {
  count = all_parts(cations)
  needed = 2 * template.oxygens.units * count
  least = charge_with_iron_as(2, cations) * required_room(template.sites)
  least_when_full = charge_with_iron_as(2, cations) * all_room(template.sites)
  most = charge_with_iron_as(3, cations) * all_room(template.sites)
  match self {
    :solved => least_when_full <= needed <= most
    :undetermined => least <= needed < least_when_full
    :negative_ferric(gap) => needed < least and gap.equals(least - needed, 1000 * count)
    :negative_ferrous(gap) => needed > most and gap.equals(needed - most, 1000 * count)
  }
}

// A mismatch is never hidden: with no flag, the cations are enough for the required sites, and not
// too many for all of them. Unless it's solved, all the iron is in the state that comes closest.
spec fn Formula.agrees_with(self, outcome: Outcome, template: Template) -> Bool {
  count = all_parts(@amounts)
  required = required_room(template.sites) * @scale.value()
  capacity = all_room(template.sites) * @scale.value()
  match outcome {
    :solved => count == capacity
    :undetermined => required <= count < capacity and parts_of(@amounts, ferric) == 0
    :negative_ferric(_) => count < required and parts_of(@amounts, ferric) == 0
    :negative_ferrous(_) => count > capacity and parts_of(@amounts, ferrous) == 0
  }
}

spec fn Working.is_right_for(self, cations: [Amount], template: Template) -> Bool {
  count = all_parts(cations)
  needed = 2 * template.oxygens.units * count
  all_ferrous = charge_with_iron_as(2, cations)
  required = required_room(template.sites)
  in_sites = if needed < all_ferrous * required { required } else { all_room(template.sites) }
  @cations_on_oxygens.equals(needed, 1000 * all_ferrous)
    and @site_cations.equals(in_sites, 1000)
    and @charge.equals(all_ferrous * in_sites, 1000 * count)
    and @iron.equals(iron_parts(cations) * in_sites, 1000 * count)
}

pub fn solve(cations: [Amount], template: Template) -> Balance {
  proved require all_parts(cations) > 0
  claim result.solves(cations, template)

  spec needed = 2 * template.oxygens.units * all_parts(cations)
  spec least = charge_with_iron_as(2, cations) * required_room(template.sites)
  spec most = charge_with_iron_as(3, cations) * all_room(template.sites)

  cation_count = amounts.total(cations)
  oxygen_charge = natural(template.oxygens.units).mul(natural(2))
  all_ferrous = charge_as_ferrous(cations)
  all_ferric = all_ferrous.add(total_iron(cations))

  // The three charges below are on a scale of `cation_count`.
  needed_charge = oxygen_charge.mul(cation_count)
  required = room(template.sites.filter(site => not site.is_optional))
  prove required.value() == required_room(template.sites)
    and required.value() <= all_room(template.sites)
  has_too_few = needed_charge.compare(all_ferrous.mul(required)) < 0
  capacity = if has_too_few { required } else { room(template.sites) }
  least_charge = all_ferrous.mul(capacity)
  most_charge = all_ferric.mul(capacity)

  prove needed_charge.value() == needed and has_too_few == (needed < least)
  prove all_ferric.value() == charge_with_iron_as(3, cations)
  prove least <= least_charge.value() and most_charge.value() <= most

  working = Working {
    cations_on_oxygens: as_atoms(needed_charge, all_ferrous),
    site_cations: as_atoms(capacity, natural(1)),
    charge: as_atoms(least_charge, cation_count),
    iron: as_atoms(minus(most_charge, least_charge), cation_count),
  }

  // If the iron can't balance full sites, the cations are scaled to the oxygens instead.
  if needed_charge.compare(least_charge) < 0 {
    excess = as_atoms(minus(least_charge, needed_charge), cation_count)
    return Balance {
      working,
      outcome: if has_too_few { :negative_ferric(excess) } else { :undetermined },
      formula: normalize(cations, oxygen_charge, oxygen_charge, all_ferrous),
    }
  }

  if needed_charge.compare(most_charge) > 0 {
    return Balance {
      working,
      outcome: :negative_ferrous(as_atoms(minus(needed_charge, most_charge), cation_count)),
      formula: normalize(cations, oxygen_charge, oxygen_charge, all_ferric),
    }
  }

  Balance {
    working,
    outcome: :solved,
    formula: normalize(cations, oxygen_charge, capacity, cation_count),
  }
}

// Multiplies the cations by factor/scale, and splits their iron so that they have this charge.
fn normalize(cations: [Amount], charge: Nat, factor: Nat, scale: Positive) -> Formula {
  proved require charge_with_iron_as(2, cations) * factor.value() <= charge.value() * scale.value()
  proved require charge.value() * scale.value() <= charge_with_iron_as(3, cations) * factor.value()
  claim result.scale == scale
  claim all_charge(result.amounts) == charge.value() * scale.value()
  claim all_parts(result.amounts) == all_parts(cations) * factor.value()
  claim iron_parts(result.amounts) == iron_parts(cations) * factor.value()
  claim parts_of(result.amounts, ferric)
    == charge.value() * scale.value() - charge_with_iron_as(2, cations) * factor.value()
  claim parts_of(result.amounts, ferrous)
    == charge_with_iron_as(3, cations) * factor.value() - charge.value() * scale.value()
  claim every ion: Ion {
    if not ion.is_iron() {
      parts_of(result.amounts, ion) == parts_of(cations, ion) * factor.value()
    }
  }

  ferric_parts = minus(charge.mul(scale), charge_as_ferrous(cations).mul(factor))
  ferrous_parts = minus(total_iron(cations).mul(factor), ferric_parts)

  others = cations.filter(cation => not cation.ion.is_iron())
  prove all_parts(cations) == all_parts(others) + iron_parts(cations)
  prove every ion: Ion {
    if not ion.is_iron() { parts_of(others, ion) == parts_of(cations, ion) }
  }

  var normalized = amounts.scaled(others, factor)
  prove every amount in normalized { not amount.ion.is_iron() }
  prove iron_parts(normalized) == 0
  normalized.push(Amount { ion: ferric, parts: ferric_parts })
  normalized.push(Amount { ion: ferrous, parts: ferrous_parts })
  Formula { amounts: normalized, scale }
}

fn total_iron(cations: [Amount]) -> Nat {
  claim result.value() == iron_parts(cations)

  amounts.total(cations.filter(cation => cation.ion.is_iron()))
}

fn charge_as_ferrous(cations: [Amount]) -> Nat {
  claim result.value() == charge_with_iron_as(2, cations)

  others = cations.filter(cation => not cation.ion.is_iron())
  amounts.charge(others).add(total_iron(cations).mul(natural(2)))
}
