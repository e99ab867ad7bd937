// The rule for when a sample's total calls for a warning.
import ./fraction { Fraction }

const lowest_total = 80
const highest_total = 105
pub const usual_totals = "{lowest_total} to {highest_total}"

// Such a total is often a slip in typing. It isn't refused, since partial analyses are real.
pub fn is_far_from_100(total: Fraction) -> Bool {
  spec denominator = total.denominator.value()
  claim result == not (80 * denominator <= total.numerator.value() <= 105 * denominator)

  total.compare(Fraction.whole(lowest_total)) < 0
    or total.compare(Fraction.whole(highest_total)) > 0
}
