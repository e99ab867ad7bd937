// Normalizes a sample to a template, and solves charge balance for Fe2+ and Fe3+ (Droop, 1987).
//
// The cations are scaled to fill the template's sites, or as its `cations` line says, with all iron
// counted as Fe2+. Whatever charge the oxygens still need is then made up by turning that much iron
// into Fe3+. A formula can keep a sample's measured split in place of that one.
import big { Nat }
import ./amounts { Amount, all_charge, all_parts, parts_of, parts_without, total_of, total_without }
import ./chemistry { Ion, ferric, ferrous }
import ./fraction { Fraction, Positive, minus, natural }
import ./template { CationsLine, Site, Template }

// A template counts in thousandths of an atom, and `scale` is the number of parts in a thousandth.
pub data Formula { amounts: List<Amount>, scale: Positive }

// A negative case holds how many atoms below zero that kind of iron would have to be. The split is
// undetermined if optional sites are partly empty with only Fe2+, so that no Fe3+ is needed.
pub type Outcome = solved | undetermined | negative_ferric(Fraction) | negative_ferrous(Fraction)

// What the user asks to be done with a sample's FeO and Fe2O3. Only a sample that has both can keep
// them, so the iron of any other is pooled either way.
pub type IronChoice = pool | keep_measured

// How a formula's iron was shared between Fe2+ and Fe3+.
pub type Split = by_charge | as_measured

// The working and the outcome are always those of charge balance, and `split` is the formula's.
pub data Balance { working: Working, outcome: Outcome, formula: Formula, split: Split }

// The steps on the way to a formula, with all the iron counted as Fe2+.
pub data Working {
  cations_on_oxygens: Fraction,  // the cations that would balance the template's oxygens
  cations_line: CationsLine?,    // the template's `cations` line, if it applies to this sample
  target: Fraction,              // its count, or what the sites hold, or need if there are too few
  charge: Fraction,              // the charge of all the cations at that scale
  iron: Fraction,                // and the iron among them
}

pub fn Formula.atoms(self, parts: Nat) -> Fraction { as_atoms(parts, @scale) }

fn as_atoms(parts: Nat, scale: Positive) -> Fraction {
  claim result.equals_thousandths(parts.value(), scale.value())

  Fraction { numerator: parts, denominator: scale.mul(natural(template.units_per_atom)) }
}

pub fn Formula.atoms_of(self, ion: Ion, among: [Amount]) -> Fraction {
  claim result.equals_thousandths(parts_of(among, ion), @scale.value())

  @atoms(total_of(ion, among))
}

pub fn Outcome.is_flagged(self) -> Bool {
  claim result == not (self is :solved | :undetermined)

  self is :negative_ferric(_) | :negative_ferrous(_)
}

pub spec fn all_room(sites: [Site]) -> Int { sites.sum(site => site.capacity.units) }

spec fn required_room(sites: [Site]) -> Int {
  sites.sum(site => if site.is_optional { 0 } else { site.capacity.units })
}

pub spec fn iron_parts(cations: [Amount]) -> Int {
  cations.sum(cation => if cation.ion.is_iron() { cation.parts.value() } else { 0 })
}

// The cations' charge, if all the iron has this one.
spec fn charge_with_iron_as(iron_charge: Int, cations: [Amount]) -> Int {
  all_charge(cations.filter(cation => not cation.ion.is_iron())) + iron_charge * iron_parts(cations)
}

// A `cations` line applies unless the sample has only the elements that it lists.
spec fn applicable_cations_line(cations: [Amount], template: Template) -> CationsLine? {
  if template.cations_line is some(line) and parts_without(line.without, cations) > 0 {
    template.cations_line
  } else {
    none
  }
}

// The cations that are scaled to the target. With no `cations` line, that's all of them.
spec fn counted_parts(cations_line: CationsLine?, cations: [Amount]) -> Int {
  if cations_line is some(line) { parts_without(line.without, cations) } else { all_parts(cations) }
}

// The sites allow a range of targets if some are optional, but a line allows only its count.
spec fn lowest_target(cations_line: CationsLine?, sites: [Site]) -> Int {
  if cations_line is some(line) { line.count.units } else { required_room(sites) }
}

spec fn highest_target(cations_line: CationsLine?, sites: [Site]) -> Int {
  if cations_line is some(line) { line.count.units } else { all_room(sites) }
}

// Returns the sites' total capacity, in thousandths of an atom.
pub fn room(sites: [Site]) -> Nat {
  claim result.value() == all_room(sites)

  var sum = Nat.zero()
  for site in sites { sum = sum.add(natural(site.capacity.units)) }

  sum
}

// All that `solve` promises. It's a spec function so that callers can promise it too.
pub spec fn Balance.solves(
  self,
  cations: [Amount],
  template: Template,
  wanted: IronChoice,
) -> Bool {
  @working.cations_line == applicable_cations_line(cations, template)
    and @formula.is_neutral(template)
    and @formula.keeps_shares_of(cations)
    and @outcome.is_right_for(cations, template, @working.cations_line)
    and @working.is_right_for(cations, template)
    and (@split is :as_measured) == is_measured(cations, wanted)
    and match @split {
      :by_charge => @formula.agrees_with(@outcome, template, @working.cations_line)
      :as_measured => @formula.keeps_split_of(cations)
    }
}

// Whether a measured split was asked for, and the sample has one.
pub spec fn is_measured(cations: [Amount], wanted: IronChoice) -> Bool {
  wanted is :keep_measured and parts_of(cations, ferrous) > 0 and parts_of(cations, ferric) > 0
}

// Fe3+ has the same share of the iron as in the sample.
spec fn Formula.keeps_split_of(self, cations: [Amount]) -> Bool {
  iron_parts(@amounts) > 0
    and parts_of(@amounts, ferric) * iron_parts(cations)
      == parts_of(cations, ferric) * iron_parts(@amounts)
}

// The formula's charge balances its oxygens, whether or not it's flagged.
spec fn Formula.is_neutral(self, template: Template) -> Bool {
  all_charge(@amounts) == 2 * template.oxygens.units * @scale.value()
}

// Every element keeps its share of the cations, and all the iron is Fe2+ or Fe3+.
spec fn Formula.keeps_shares_of(self, cations: [Amount]) -> Bool {
  count = all_parts(cations)
  iron_parts(@amounts) * count == iron_parts(cations) * all_parts(@amounts)
    and iron_parts(@amounts) == parts_of(@amounts, ferrous) + parts_of(@amounts, ferric)
    and every ion: Ion {
      if not ion.is_iron() {
        parts_of(@amounts, ion) * count == parts_of(cations, ion) * all_parts(@amounts)
      }
    }
}

// A template is flagged exactly when its lowest target would have too much charge with only Fe2+,
// or its highest would have too little with only Fe3+. The mismatch is that difference.
spec fn Outcome.is_right_for(
  self,
  cations: [Amount],
  template: Template,
  cations_line: CationsLine?,
) -> Bool {
  count = counted_parts(cations_line, cations)
  needed = 2 * template.oxygens.units * count
  least = charge_with_iron_as(2, cations) * lowest_target(cations_line, template.sites)
  least_when_full = charge_with_iron_as(2, cations) * highest_target(cations_line, template.sites)
  most = charge_with_iron_as(3, cations) * highest_target(cations_line, template.sites)
  match self {
    :solved => least_when_full <= needed <= most
    :undetermined => least <= needed < least_when_full
    :negative_ferric(gap) => needed < least and gap.equals_thousandths(least - needed, count)
    :negative_ferrous(gap) => needed > most and gap.equals_thousandths(needed - most, count)
  }
}

// A mismatch is never hidden: with no flag, the counted cations add up to a `cations` line's count,
// or else are enough for the required sites, and not too many for all of them. Unless it's solved,
// all the iron is in the state that comes closest.
spec fn Formula.agrees_with(
  self,
  outcome: Outcome,
  template: Template,
  cations_line: CationsLine?,
) -> Bool {
  count = counted_parts(cations_line, @amounts)
  lowest = lowest_target(cations_line, template.sites) * @scale.value()
  highest = highest_target(cations_line, template.sites) * @scale.value()
  match outcome {
    :solved => count == highest
    :undetermined => lowest <= count < highest and parts_of(@amounts, ferric) == 0
    :negative_ferric(_) => count < lowest and parts_of(@amounts, ferric) == 0
    :negative_ferrous(_) => count > highest and parts_of(@amounts, ferrous) == 0
  }
}

spec fn Working.is_right_for(self, cations: [Amount], template: Template) -> Bool {
  count = counted_parts(@cations_line, cations)
  needed = 2 * template.oxygens.units * count
  all_ferrous = charge_with_iron_as(2, cations)
  lowest = lowest_target(@cations_line, template.sites)
  target = if needed < all_ferrous * lowest {
    lowest
  } else {
    highest_target(@cations_line, template.sites)
  }

  @cations_on_oxygens.equals_thousandths(
    2 * template.oxygens.units * all_parts(cations),
    all_ferrous,
  )
    and @target.equals_thousandths(target, 1)
    and @charge.equals_thousandths(all_ferrous * target, count)
    and @iron.equals_thousandths(iron_parts(cations) * target, count)
}

// What a `cations` line promises, without the targets that it shares with the sites. Where it
// applies, the flag is raised exactly if that scale needs negative iron. Otherwise the counted
// cations add up to its count, unless the iron is as measured.
pub proof fn keeps_to_cations_line(
  balance: Balance,
  cations: [Amount],
  template: Template,
  line: CationsLine,
  wanted: IronChoice,
) {
  require balance.solves(cations, template, wanted)
  require template.cations_line == line and parts_without(line.without, cations) > 0

  spec count = line.count.units
  spec ferric_parts = 2 * template.oxygens.units * parts_without(line.without, cations)
    - charge_with_iron_as(2, cations) * count
  spec ferrous_parts = iron_parts(cations) * count - ferric_parts
  claim balance.outcome.is_flagged() == (ferric_parts < 0 or ferrous_parts < 0)
  claim balance.outcome.is_flagged() or balance.outcome is :solved
  claim if not balance.outcome.is_flagged() and not is_measured(cations, wanted) {
    parts_without(line.without, balance.formula.amounts) == count * balance.formula.scale.value()
  }
}

// The parts of a sample that are counted, and the range of thousandths that they may be scaled to.
data Basis { cations_line: CationsLine?, counted: Positive, lowest: Nat, highest: Nat }

fn choose_basis(cations: [Amount], template: Template) -> Basis {
  proved require all_parts(cations) > 0
  claim result.cations_line == applicable_cations_line(cations, template)
  claim result.counted.value() == counted_parts(result.cations_line, cations)
  claim result.lowest.value() == lowest_target(result.cations_line, template.sites)
  claim result.highest.value() == highest_target(result.cations_line, template.sites)
  claim result.lowest.value() <= result.highest.value()

  if template.cations_line is some(line) {
    counted = total_without(line.without, cations)
    count = natural(line.count.units)
    if not counted.is_zero() {
      return Basis { cations_line: line, counted, lowest: count, highest: count }
    }
  }

  Basis {
    cations_line: none,
    counted: amounts.total(cations),
    lowest: room(template.sites.filter(site => not site.is_optional)),
    highest: room(template.sites),
  }
}

// A measured split is only kept if the sample has both kinds of iron.
pub fn solve(cations: [Amount], template: Template, wanted: IronChoice) -> Balance {
  proved require all_parts(cations) > 0
  claim result.solves(cations, template, wanted)

  balance = solve_by_charge(cations, template)
  if wanted is :pool or not has_both_irons(cations) { return balance }

  Balance { ..balance, formula: measured_formula(cations, template), split: :as_measured }
}

fn has_both_irons(cations: [Amount]) -> Bool {
  not total_of(ferrous, cations).is_zero() and not total_of(ferric, cations).is_zero()
}

// Keeps the iron as it was given.
fn measured_formula(cations: [Amount], template: Template) -> Formula {
  proved require parts_of(cations, ferric) > 0
  claim result.is_neutral(template) and result.keeps_shares_of(cations)
  claim result.keeps_split_of(cations)

  oxygen_charge = natural(template.oxygens.units).mul(natural(2))
  charge = charge_as_ferrous(cations).add(total_of(ferric, cations))
  scale_to_oxygens(cations, oxygen_charge, charge)
}

fn solve_by_charge(cations: [Amount], template: Template) -> Balance {
  proved require all_parts(cations) > 0
  claim result.solves(cations, template, :pool)

  basis = choose_basis(cations, template)
  spec needed = 2 * template.oxygens.units * counted_parts(basis.cations_line, cations)
  spec least = charge_with_iron_as(2, cations) * lowest_target(basis.cations_line, template.sites)
  spec most = charge_with_iron_as(3, cations) * highest_target(basis.cations_line, template.sites)

  oxygen_charge = natural(template.oxygens.units).mul(natural(2))
  all_ferrous = charge_as_ferrous(cations)
  all_ferric = all_ferrous.add(total_iron(cations))

  // The three charges below are on a scale of `basis.counted`.
  needed_charge = oxygen_charge.mul(basis.counted)
  has_too_few = needed_charge.compare(all_ferrous.mul(basis.lowest)) < 0
  target = if has_too_few { basis.lowest } else { basis.highest }
  least_charge = all_ferrous.mul(target)
  most_charge = all_ferric.mul(target)

  prove needed_charge.value() == needed and has_too_few == (needed < least)
  prove all_ferric.value() == charge_with_iron_as(3, cations)
  prove least <= least_charge.value() and most_charge.value() <= most

  working = Working {
    cations_on_oxygens: as_atoms(oxygen_charge.mul(amounts.total(cations)), all_ferrous),
    cations_line: basis.cations_line,
    target: as_atoms(target, natural(1)),
    charge: as_atoms(least_charge, basis.counted),
    iron: as_atoms(minus(most_charge, least_charge), basis.counted),
  }

  prove working.is_right_for(cations, template)

  outcome: Outcome = if has_too_few {
    :negative_ferric(as_atoms(minus(least_charge, needed_charge), basis.counted))
  } else if needed_charge.compare(least_charge) < 0 {
    :undetermined
  } else if needed_charge.compare(most_charge) > 0 {
    :negative_ferrous(as_atoms(minus(needed_charge, most_charge), basis.counted))
  } else {
    :solved
  }

  prove outcome.is_right_for(cations, template, working.cations_line)

  // If the iron can't balance the charge at that scale, the cations are scaled to the oxygens
  // instead.
  formula = match outcome {
    :solved => normalize(cations, oxygen_charge, target, basis.counted)
    :undetermined | :negative_ferric(_) => scale_to_oxygens(cations, oxygen_charge, all_ferrous)
    :negative_ferrous(_) => scale_to_oxygens(cations, oxygen_charge, all_ferric)
  }

  Balance { working, outcome, formula, split: :by_charge }
}

// Scales the cations until they balance the oxygens. `cation_charge` is their charge before that,
// with the iron split as the formula is to have it.
fn scale_to_oxygens(cations: [Amount], oxygen_charge: Nat, cation_charge: Positive) -> Formula {
  spec all_ferrous = charge_with_iron_as(2, cations)
  spec all_ferric = charge_with_iron_as(3, cations)
  proved require all_ferrous <= cation_charge.value() <= all_ferric
  claim result.scale == cation_charge and result.keeps_shares_of(cations)
  claim all_charge(result.amounts) == oxygen_charge.value() * cation_charge.value()
  claim if cation_charge.value() == all_ferrous { parts_of(result.amounts, ferric) == 0 }
  claim if cation_charge.value() == all_ferric { parts_of(result.amounts, ferrous) == 0 }
  claim every line: CationsLine? {
    counted_parts(line, result.amounts) == counted_parts(line, cations) * oxygen_charge.value()
  }

  // Multiplying by oxygen_charge/cation_charge gives them just the oxygens' charge, so that's both
  // the factor and the charge to reach, and the split stays as it is.
  normalize(cations, charge: oxygen_charge, factor: oxygen_charge, scale: cation_charge)
}

// Multiplies the cations by factor/scale, and splits their iron so that they have this charge.
fn normalize(cations: [Amount], charge: Nat, factor: Nat, scale: Positive) -> Formula {
  proved require charge_with_iron_as(2, cations) * factor.value() <= charge.value() * scale.value()
  proved require charge.value() * scale.value() <= charge_with_iron_as(3, cations) * factor.value()
  claim result.scale == scale
  claim all_charge(result.amounts) == charge.value() * scale.value()
  claim all_parts(result.amounts) == all_parts(cations) * factor.value()
  claim iron_parts(result.amounts) == iron_parts(cations) * factor.value()
  claim parts_of(result.amounts, ferric)
    == charge.value() * scale.value() - charge_with_iron_as(2, cations) * factor.value()
  claim parts_of(result.amounts, ferrous)
    == charge_with_iron_as(3, cations) * factor.value() - charge.value() * scale.value()
  claim every ion: Ion {
    if not ion.is_iron() {
      parts_of(result.amounts, ion) == parts_of(cations, ion) * factor.value()
    }
  }

  claim every elements: List<Text> {
    parts_without(elements, result.amounts) == parts_without(elements, cations) * factor.value()
  }

  ferric_parts = minus(charge.mul(scale), charge_as_ferrous(cations).mul(factor))
  ferrous_parts = minus(total_iron(cations).mul(factor), ferric_parts)

  others = cations.filter(cation => not cation.ion.is_iron())
  prove all_parts(cations) == all_parts(others) + iron_parts(cations)
  prove every ion: Ion {
    if not ion.is_iron() { parts_of(others, ion) == parts_of(cations, ion) }
  }

  prove every elements: List<Text> {
    parts_without(elements, cations)
      == parts_without(elements, others) + if elements.has("Fe") { 0 } else { iron_parts(cations) }
  }

  var normalized = amounts.scaled(others, factor)
  prove every amount in normalized { not amount.ion.is_iron() }
  prove iron_parts(normalized) == 0
  normalized.push(Amount { ion: ferric, parts: ferric_parts })
  normalized.push(Amount { ion: ferrous, parts: ferrous_parts })
  Formula { amounts: normalized, scale }
}

pub fn total_iron(cations: [Amount]) -> Nat {
  claim result.value() == iron_parts(cations)

  amounts.total(cations.filter(cation => cation.ion.is_iron()))
}

fn charge_as_ferrous(cations: [Amount]) -> Nat {
  claim result.value() == charge_with_iron_as(2, cations)

  others = cations.filter(cation => not cation.ion.is_iron())
  amounts.charge(others).add(total_iron(cations).mul(natural(2)))
}
