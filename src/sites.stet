// Shares a formula's atoms out among a template's sites.
import big { Nat }
import ./amounts { Amount, all_parts, parts_of }
import ./balance { Formula }
import ./chemistry { Ion, max_charge }
import ./fraction { minus, natural }
import ./template { Occupant, Site }

// All the amounts here are on the scale of the formula that they came from.
pub data FilledSite { held: List<Amount>, empty: Nat }
pub data Filling { sites: List<FilledSite>, left_over: List<Amount> }

pub spec fn lists(occupants: [Occupant], ion: Ion) -> Bool {
  any occupant in occupants { stands_for(occupant, ion) }
}

spec fn stands_for(occupant: Occupant, ion: Ion) -> Bool {
  occupant.element == ion.element
    and if occupant.charge is some(charge) { charge == ion.charge } else { true }
}

// A site only passes over an ion that it lists if it's full, and holds nothing that it lists later.
// A plain element lists its ions from the highest charge down.
spec fn may_pass_over(occupants: [Occupant], filled: FilledSite, ion: Ion) -> Bool {
  every at, occupant in occupants {
    if stands_for(occupant, ion) {
      filled.empty.value() == 0 and every amount in filled.held {
        lists(occupants[..at], amount.ion)
          or (stands_for(occupant, amount.ion) and amount.ion.charge >= ion.charge)
      }
    }
  }
}

// All that `fill` promises. It's a spec function so that callers can promise it too.
pub spec fn Filling.shares_out(self, formula: Formula, sites: [Site]) -> Bool {
  @sites.size == sites.size
    and @keeps_every_atom(formula)
    and @is_within_capacity(formula, sites)
    and @holds_only_listed(sites)
    and @is_in_order(sites)
}

// Every atom of every ion is either in a site or left over.
spec fn Filling.keeps_every_atom(self, formula: Formula) -> Bool {
  every ion: Ion {
    parts_of(formula.amounts, ion)
      == @sites.sum(filled => parts_of(filled.held, ion)) + parts_of(@left_over, ion)
  }
}

// No site holds more than its capacity, and `empty` is the room that's left.
spec fn Filling.is_within_capacity(self, formula: Formula, sites: [Site]) -> Bool {
  require @sites.size == sites.size

  every at, filled in @sites {
    all_parts(filled.held) + filled.empty.value()
      == sites[at].capacity.units * formula.scale.value()
  }
}

spec fn Filling.holds_only_listed(self, sites: [Site]) -> Bool {
  require @sites.size == sites.size

  every at, filled in @sites {
    every amount in filled.held { lists(sites[at].occupants, amount.ion) }
  }
}

// An ion only reaches a later site, or is left over, if each site before could pass it over.
spec fn Filling.is_in_order(self, sites: [Site]) -> Bool {
  require @sites.size == sites.size

  every ion: Ion {
    every at, filled in @sites {
      if parts_of(@left_over, ion) > 0
          or any later in at + 1..sites.size { parts_of(@sites[later].held, ion) > 0 } {
        may_pass_over(sites[at].occupants, filled, ion)
      }
    }
  }
}

pub fn fill(formula: Formula, sites: [Site]) -> Filling {
  claim result.shares_out(formula, sites)

  var filled_sites = List<FilledSite>(), remaining = formula.amounts
  for done, site in sites {
    invariant filled_sites.size == done

    invariant every ion: Ion {
      every at, filled in filled_sites {
        if parts_of(remaining, ion) > 0
            or any later in at + 1..done { parts_of(filled_sites[later].held, ion) > 0 } {
          may_pass_over(sites[at].occupants, filled, ion)
        }
      }
    }

    capacity = natural(site.capacity.units).mul(formula.scale)
    filled_sites.push(fill_site(site.occupants, capacity, edit remaining))
  }

  Filling { sites: filled_sites, left_over: remaining }
}

fn fill_site(occupants: [Occupant], capacity: Nat, edit remaining: List<Amount>) -> FilledSite {
  claim every ion: Ion {
    parts_of(result.held, ion) + parts_of(remaining, ion) == parts_of(old remaining, ion)
  }

  claim all_parts(result.held) + result.empty.value() == capacity.value()
  claim every amount in result.held { lists(occupants, amount.ion) }
  claim every ion: Ion {
    if parts_of(remaining, ion) > 0 { may_pass_over(occupants, result, ion) }
  }

  var filled = FilledSite { held: [], empty: capacity }
  for done, occupant in occupants {
    invariant every amount in filled.held { lists(occupants[..done], amount.ion) }

    filled.admit(occupant, edit remaining)
  }

  filled
}

// Moves in as much of this occupant as there's room for, from its highest charge down.
fn FilledSite.admit(edit self, occupant: Occupant, edit remaining: List<Amount>) {
  claim every ion: Ion {
    parts_of(@held, ion) + parts_of(remaining, ion)
      == parts_of(old @held, ion) + parts_of(old remaining, ion)
  }

  claim all_parts(@held) + @empty.value() == all_parts(old @held) + (old @empty).value()
  claim every amount in @held { (old @held).has(amount) or stands_for(occupant, amount.ion) }
  claim if (old @empty).value() == 0 { @held == old @held }
  claim every ion: Ion { parts_of(remaining, ion) <= parts_of(old remaining, ion) }
  claim every ion: Ion {
    if stands_for(occupant, ion) and parts_of(remaining, ion) > 0 {
      @empty.value() == 0
        and every amount in @held { (old @held).has(amount) or amount.ion.charge >= ion.charge }
    }
  }

  for charge in reverse 1..max_charge + 1 {
    invariant every amount in @held { (old @held).has(amount) or amount.ion.charge >= charge }
    invariant every each: Ion {
      if stands_for(occupant, each) and each.charge >= charge and parts_of(remaining, each) > 0 {
        @empty.value() == 0
          and every amount in @held { (old @held).has(amount) or amount.ion.charge >= each.charge }
      }
    }

    if @empty.is_zero() { return }

    ion = Ion { element: occupant.element, charge }
    if occupant.matches(ion) and remaining.any(amount => amount.ion == ion) {
      remaining = @admit_ion(ion, remaining)
    }
  }
}

// Moves in as much of this ion as there's room for, and returns what remains on offer.
fn FilledSite.admit_ion(edit self, wanted: Ion, offered: [Amount]) -> List<Amount> {
  claim every ion: Ion {
    parts_of(@held, ion) + parts_of(result, ion)
      == parts_of(old @held, ion) + parts_of(offered, ion)
  }

  claim all_parts(@held) + @empty.value() == all_parts(old @held) + (old @empty).value()
  claim every amount in @held { (old @held).has(amount) or amount.ion == wanted }
  claim every ion: Ion {
    parts_of(result, ion) <= parts_of(offered, ion)
      and if ion == wanted and @empty.value() > 0 { parts_of(result, ion) == 0 }
  }

  var remaining = List<Amount>()
  for done, amount in offered {
    invariant every ion: Ion {
      parts_of(@held, ion) + parts_of(remaining, ion)
        == parts_of(old @held, ion) + parts_of(offered[..done], ion)
    }

    invariant every ion: Ion {
      parts_of(remaining, ion) <= parts_of(offered[..done], ion)
        and if ion == wanted and @empty.value() > 0 { parts_of(remaining, ion) == 0 }
    }

    if amount.ion != wanted {
      remaining.push(amount)
    } else if amount.parts.compare(@empty) <= 0 {
      @held.push(amount)
      @empty = minus(@empty, amount.parts)
    } else {
      @held.push(Amount { ion: amount.ion, parts: @empty })
      remaining.push(Amount { ion: amount.ion, parts: minus(amount.parts, @empty) })
      @empty = Nat.zero()
    }
  }

  remaining
}
