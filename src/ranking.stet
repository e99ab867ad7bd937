// Tries every template on a sample, and ranks them.
import big { Nat }
import ./amounts { Amount, all_parts }
import ./balance { Balance, Formula }
import ./fraction { Fraction }
import ./sites { Filling }
import ./template { Template }

pub data Fit { template: Template, balance: Balance, filling: Filling, score: Score }

// The first two are in atoms, and the misfit is their sum as a share of the sites' capacity.
// Room in an optional site doesn't count as unfilled.
pub data Score { left_over: Fraction, unfilled: Fraction, misfit: Fraction }

// The formula and flag come from these cations and the fit's template, the sites hold that formula,
// and the score is that of those sites.
pub spec fn Fit.is_right_for(self, cations: [Amount]) -> Bool {
  @balance.solves(cations, @template)
    and @filling.shares_out(@balance.formula, @template.sites)
    and @score.measures(@template, @balance.formula, @filling)
}

spec fn Score.measures(self, template: Template, formula: Formula, filling: Filling) -> Bool {
  require filling.sites.size == template.sites.size

  left_over = all_parts(filling.left_over)
  unfilled = unfilled_parts(template, filling, filling.sites.size)
  scale = formula.scale.value()
  @left_over.equals(left_over, 1000 * scale)
    and @unfilled.equals(unfilled, 1000 * scale)
    and @misfit.equals(left_over + unfilled, balance.all_room(template.sites) * scale)
}

// Returns the best fit first. Templates that tie stay in the order that they were given.
pub fn rank(cations: [Amount], templates: [Template]) -> List<Fit> {
  proved require all_parts(cations) > 0

  // Every template is ranked, and none comes straight after one that fits worse.
  claim result.size == templates.size
  claim every template in templates {
    any fit in result { fit.template == template }
  }

  claim is_best_first(result)

  // Each fit is what these cations give in its own template.
  claim every fit in result { fit.is_right_for(cations) }

  var fits = List<Fit>()
  for template in templates {
    fit = try_template(cations, template)
    fits.insert(position_for(fit, fits), fit)
  }

  fits
}

spec fn is_best_first(fits: [Fit]) -> Bool {
  every at in 1..fits.size {
    not fits[at].score.misfit.is_below(fits[at - 1].score.misfit)
  }
}

// Finds the position after every fit that's at least as good. This is a binary search of our own
// because a proof can't follow std's searches and sorts through a comparison of big numbers.
fn position_for(fit: Fit, fits: [Fit]) -> Int {
  claim 0 <= result <= fits.size
  claim result == 0 or not fit.score.misfit.is_below(fits[result - 1].score.misfit)
  claim result == fits.size or not fits[result].score.misfit.is_below(fit.score.misfit)

  var low = 0, high = fits.size
  while low < high {
    invariant 0 <= low <= high <= fits.size

    middle = (low + high) / 2
    if is_better(fit, fits[middle]) { high = middle } else { low = middle + 1 }
  }

  low
}

// Numbers ranked fits from 1, giving the same place to those that tie.
pub fn places(fits: [Fit]) -> List<Int> {
  var numbers = List<Int>(), place = 1
  for at, fit in fits {
    if at > 0 and is_better(fits[at - 1], fit) { place = at + 1 }
    numbers.push(place)
  }

  numbers
}

// A flag only breaks a tie, since analytical error is enough to flag the right mineral.
fn is_better(a: Fit, b: Fit) -> Bool {
  order = a.score.misfit.compare(b.score.misfit)
  order < 0
    or (order == 0 and b.balance.outcome.is_flagged() and not a.balance.outcome.is_flagged())
}

fn try_template(cations: [Amount], template: Template) -> Fit {
  proved require all_parts(cations) > 0
  claim result.template == template and result.is_right_for(cations)

  balanced = balance.solve(cations, template)
  filling = sites.fill(balanced.formula, template.sites)
  Fit { template, balance: balanced, score: score(template, balanced.formula, filling), filling }
}

// The room that's left in the required sites among the first `count`.
spec fn unfilled_parts(template: Template, filling: Filling, count: Int) -> Int {
  require 0 <= count <= template.sites.size and count <= filling.sites.size

  range_list(0, count)
    .sum(at => if template.sites[at].is_optional { 0 } else { filling.sites[at].empty.value() })
}

fn score(template: Template, formula: Formula, filling: Filling) -> Score {
  proved require filling.sites.size == template.sites.size
  claim result.measures(template, formula, filling)

  left_over = amounts.total(filling.left_over)
  var unfilled = Nat.zero()
  for done, filled in filling.sites {
    invariant unfilled.value() == unfilled_parts(template, filling, done)

    if not template.sites[done].is_optional { unfilled = unfilled.add(filled.empty) }
  }

  capacity = balance.room(template.sites).mul(formula.scale)
  Score {
    left_over: formula.atoms(left_over),
    unfilled: formula.atoms(unfilled),
    misfit: Fraction { numerator: left_over.add(unfilled), denominator: capacity },
  }
}
