// Tries every template on a sample, and ranks them.
import big { Nat }
import ./amounts { Amount, all_parts }
import ./balance { Balance, Formula, IronChoice }
import ./fraction { Fraction }
import ./sites { Filling }
import ./template { Ratio, Template }

pub data Fit { template: Template, balance: Balance, filling: Filling, score: Score }

// The first two are in atoms, and the misfit is their sum as a share of the sites' capacity.
// Room in an optional site doesn't count as unfilled.
pub data Score { left_over: Fraction, unfilled: Fraction, misfit: Fraction }

// The formula and flag come from these cations and the fit's template, the sites hold that formula,
// and the score is that of those sites.
pub spec fn Fit.is_right_for(self, cations: [Amount], wanted: IronChoice) -> Bool {
  @balance.solves(cations, @template, wanted)
    and @filling.shares_out(@balance.formula, @template.sites)
    and @score.measures(@template, @balance.formula, @filling)
}

spec fn Score.measures(self, template: Template, formula: Formula, filling: Filling) -> Bool {
  require filling.sites.size == template.sites.size

  left_over = all_parts(filling.left_over)
  unfilled = unfilled_parts(template, filling, filling.sites.size)
  scale = formula.scale.value()
  @left_over.equals_thousandths(left_over, scale)
    and @unfilled.equals_thousandths(unfilled, scale)
    and @misfit.equals(left_over + unfilled, balance.all_room(template.sites) * scale)
}

// A smaller misfit is better, and among equal ones, so is having no flag.
spec fn Fit.beats(self, other: Fit) -> Bool {
  @score.misfit.is_below(other.score.misfit)
    or (not other.score.misfit.is_below(@score.misfit)
      and other.balance.outcome.is_flagged()
      and not @balance.outcome.is_flagged())
}

// No fit comes anywhere after one that it beats.
pub spec fn is_best_first(fits: [Fit]) -> Bool {
  every later in 0..fits.size {
    every earlier in 0..later { not fits[later].beats(fits[earlier]) }
  }
}

spec fn is_listed_before(first: Template, second: Template, templates: [Template]) -> Bool {
  any at, template in templates { template == second and templates[..at].has(first) }
}

spec fn keeps_order_of_ties(fits: [Fit], templates: [Template]) -> Bool {
  every later in 0..fits.size {
    every earlier in 0..later {
      fits[earlier].beats(fits[later])
        or is_listed_before(fits[earlier].template, fits[later].template, templates)
    }
  }
}

// Each template has one fit, which is right for these cations, and the fits are in order.
pub spec fn is_ranking(
  fits: [Fit],
  cations: [Amount],
  templates: [Template],
  wanted: IronChoice,
) -> Bool {
  fits.size == templates.size
    and is_permutation(fits.map(fit => fit.template), templates)
    and (every fit in fits { fit.is_right_for(cations, wanted) })
    and is_best_first(fits)
    and keeps_order_of_ties(fits, templates)
}

// Returns the best fit first. Templates that tie stay in the order that they were given.
pub fn rank(cations: [Amount], templates: [Template], wanted: IronChoice) -> List<Fit> {
  proved require all_parts(cations) > 0
  claim is_ranking(result, cations, templates, wanted)

  var fits = List<Fit>()
  for done, template in templates {
    invariant is_permutation(fits.map(each => each.template), templates[..done])
    invariant every each in fits { templates[..done].has(each.template) }

    // Ties stay in order because a new fit goes after its equals,
    invariant keeps_order_of_ties(fits, templates)

    fit = try_template(cations, template, wanted)

    // and all of those were listed before it.
    prove every each in fits { is_listed_before(each.template, template, templates) }
    fits.insert(position_for(fit, fits), fit)
  }

  fits
}

// Finds the position after every fit that's at least as good. This is a binary search of our own
// because a proof can't follow std's searches and sorts through a comparison of big numbers.
fn position_for(fit: Fit, fits: [Fit]) -> Int {
  proved require is_best_first(fits)
  claim 0 <= result <= fits.size
  claim every at, other in fits { fit.beats(other) == (at >= result) }

  var low = 0, high = fits.size
  while low < high {
    // The position is always between `low` and `high`.
    invariant every at in 0..low { not fit.beats(fits[at]) }
    invariant every at in high..fits.size { fit.beats(fits[at]) }

    middle = (low + high) / 2
    if is_better(fit, fits[middle]) { high = middle } else { low = middle + 1 }
  }

  low
}

// If one fit beats another, any third is beaten by the first or beats the second.
proof fn beats_is_an_order(a: Fit, b: Fit, c: Fit) {
  about a.beats(c), b.beats(c)
  claim if a.beats(c) { a.beats(b) or b.beats(c) }
}

// If just the first `count` fits beat this one, then that many do.
proof fn count_better(fits: [Fit], fit: Fit, count: Int) {
  require 0 <= count <= fits.size
  require every at, other in fits { other.beats(fit) == (at < count) }
  claim fits.count(other => other.beats(fit)) == count
}

// Numbers ranked fits from 1, giving the same rank to those that tie.
pub fn rank_numbers(fits: [Fit]) -> List<Int> {
  proved require is_best_first(fits)
  claim result.size == fits.size
  claim every at, fit in fits { result[at] == 1 + fits.count(other => other.beats(fit)) }

  var numbers = List<Int>(), number = 1
  for at, fit in fits {
    invariant numbers.size == at and 1 <= number <= max(at, 1)
    invariant at == 0
      or every index, other in fits { other.beats(fits[at - 1]) == (index < number - 1) }

    if at > 0 and is_better(fits[at - 1], fit) { number = at + 1 }
    proof count_better(fits, fit, number - 1)
    numbers.push(number)
  }

  numbers
}

// A fit, its rank, and the names of the other templates that share that rank.
pub data Standing { fit: Fit, rank: Int, tied_with: List<Text> }

spec fn rank_of(fit: Fit, fits: [Fit]) -> Int { 1 + fits.count(other => other.beats(fit)) }

spec fn others_with_rank(fit: Fit, number: Int, among: [Fit], fits: [Fit]) -> [Text] {
  among
    .filter(other => other.template.name != fit.template.name and rank_of(other, fits) == number)
    .map(other => other.template.name)
}

// The fit is one of these, unchanged, and its rank and ties are those among them all.
pub spec fn Standing.is_among(self, fits: [Fit], mineral: Text?) -> Bool {
  fits.has(@fit)
    and (if mineral is some(name) { @fit.template.name == name } else { @fit == fits[0] })
    and @rank == rank_of(@fit, fits)
    and @tied_with == others_with_rank(@fit, @rank, fits, fits)
}

// Returns the standing of the template with this name, which has to be there, or else of the first.
pub fn standing(fits: [Fit], mineral: Text?) -> Standing {
  proved require is_best_first(fits)
  claim result.is_among(fits, mineral)

  chosen = fits.find_where(fit => mineral is none or mineral == fit.template.name)
    else panic("an unknown mineral is refused, and so is a file with no templates")
  fit = fits[chosen]
  numbers = rank_numbers(fits)
  number = numbers[chosen]
  var tied_with = List<Text>()
  for at, other in fits {
    invariant tied_with == others_with_rank(fit, number, fits[..at], fits)

    if other.template.name != fit.template.name and numbers[at] == number {
      tied_with.push(other.template.name)
    }
  }

  Standing { fit, rank: number, tied_with }
}

// A flag only breaks a tie, since analytical error is enough to flag the right mineral.
fn is_better(a: Fit, b: Fit) -> Bool {
  claim result == a.beats(b)

  order = a.score.misfit.compare(b.score.misfit)
  order < 0
    or (order == 0 and b.balance.outcome.is_flagged() and not a.balance.outcome.is_flagged())
}

fn try_template(cations: [Amount], template: Template, wanted: IronChoice) -> Fit {
  proved require all_parts(cations) > 0
  claim result.template == template and result.is_right_for(cations, wanted)

  balanced = balance.solve(cations, template, wanted)
  filling = sites.fill(balanced.formula, template.sites)
  Fit { template, balance: balanced, score: score(template, balanced.formula, filling), filling }
}

// The room that's left in the required sites among the first `count`.
spec fn unfilled_parts(template: Template, filling: Filling, count: Int) -> Int {
  require 0 <= count <= template.sites.size and count <= filling.sites.size

  range_list(0, count)
    .sum(at => if template.sites[at].is_optional { 0 } else { filling.sites[at].empty.value() })
}

fn score(template: Template, formula: Formula, filling: Filling) -> Score {
  proved require filling.sites.size == template.sites.size
  claim result.measures(template, formula, filling)

  left_over = amounts.total(filling.left_over)
  var unfilled = Nat.zero()
  for done, filled in filling.sites {
    invariant unfilled.value() == unfilled_parts(template, filling, done)

    if not template.sites[done].is_optional { unfilled = unfilled.add(filled.empty) }
  }

  capacity = balance.room(template.sites).mul(formula.scale)
  Score {
    left_over: formula.atoms(left_over),
    unfilled: formula.atoms(unfilled),
    misfit: Fraction { numerator: left_over.add(unfilled), denominator: capacity },
  }
}

// A template's ratios have no say in its formula, its sites or its score.
pub proof fn ratios_change_no_fit(
  cations: [Amount],
  template: Template,
  ratios: List<Ratio>,
  wanted: IronChoice,
) {
  require all_parts(cations) > 0

  spec fit = try_template(cations, template, wanted)
  spec other = try_template(cations, Template { ..template, ratios }, wanted)
  claim other.balance == fit.balance and other.filling == fit.filling and other.score == fit.score
}

// Asking for measured iron changes nothing for a sample that lacks either kind of iron.
pub proof fn one_iron_changes_no_fit(cations: [Amount], template: Template) {
  require all_parts(cations) > 0 and not balance.is_measured(cations, :keep_measured)
  claim try_template(cations, template, :keep_measured) == try_template(cations, template, :pool)
}
