// Exact fractions of any size, none of them negative.
import big { Nat }
import system

pub type Positive = Nat where not it.is_zero()

// A fraction isn't kept in lowest terms, so use `compare` and not `==`.
pub data Fraction { numerator: Nat, denominator: Positive }

pub spec fn Fraction.equals(self, numerator: Int, denominator: Int) -> Bool {
  @numerator.value() * denominator == numerator * @denominator.value()
}

// Whether this is numerator/denominator thousandths, which is what templates count in. Claims don't
// use the program's own constant for that, so that they would notice a slip in it.
pub spec fn Fraction.equals_thousandths(self, numerator: Int, denominator: Int) -> Bool {
  @equals(numerator, 1000 * denominator)
}

pub spec fn Fraction.is_below(self, other: Fraction) -> Bool {
  @numerator.value() * other.denominator.value() < other.numerator.value() * @denominator.value()
}

pub fn natural(n: Int) -> Nat {
  require n >= 0
  claim result.value() == n

  Nat.from_u64(u64(n))
}

pub fn minus(larger: Nat, smaller: Nat) -> Nat {
  proved require smaller.value() <= larger.value()
  claim result.value() == larger.value() - smaller.value()

  larger.checked_sub(smaller) else panic("callers prove that the difference isn't negative")
}

pub fn Fraction.whole(n: Int) -> Fraction {
  require n >= 0
  claim result.numerator.value() == n and result.denominator.value() == 1

  Fraction { numerator: natural(n), denominator: natural(1) }
}

// Reads a plain decimal with no sign or exponent, such as 38.25, 7 or .5.
pub fn Fraction.parse(text: Str) -> Fraction? {
  // Every digit is kept, however many there are.
  spec whole = text.cut('.').0
  spec decimals = text.cut('.').1 else ""
  claim if result is some(number) {
    number.equals(value_of_digits(whole + decimals, 10), big.power(10, decimals.size))
  }

  (before_point, after_point) = text.cut('.')
  places = after_point else ""
  numerator = try Nat.parse_decimal("{before_point}{places}", system.no_limit)
  Fraction { numerator, denominator: natural(10).pow(places.size) }
}

pub fn Fraction.is_zero(self) -> Bool { @numerator.is_zero() }

// Returns -1, 0 or 1, as this fraction is less than, equal to or greater than the other.
pub fn Fraction.compare(self, other: Fraction) -> Int {
  claim (result < 0) == @is_below(other) and (result > 0) == other.is_below(self)

  @numerator.mul(other.denominator).compare(other.numerator.mul(@denominator))
}

pub fn Fraction.plus(self, other: Fraction) -> Fraction {
  Fraction {
    numerator: @numerator.mul(other.denominator).add(other.numerator.mul(@denominator)),
    denominator: @denominator.mul(other.denominator),
  }
}

pub fn Fraction.times(self, n: Int) -> Fraction {
  require n >= 0

  Fraction { numerator: @numerator.mul(natural(n)), denominator: @denominator }
}

pub fn Fraction.scaled_by(self, factor: Fraction) -> Fraction {
  Fraction {
    numerator: @numerator.mul(factor.numerator),
    denominator: @denominator.mul(factor.denominator),
  }
}

pub fn Fraction.over(self, divisor: Fraction) -> Fraction {
  require not divisor.is_zero()

  Fraction {
    numerator: @numerator.mul(divisor.denominator),
    denominator: @denominator.mul(divisor.numerator),
  }
}

pub fn total(fractions: [Fraction]) -> Fraction {
  var sum = Fraction.whole(0)
  for fraction in fractions { sum = sum.plus(fraction) }
  sum
}

// Returns the fraction in lowest terms, as in 3/2, or 3 if it's whole.
pub fn Fraction.exact_text(self) -> Text {
  common = @numerator.gcd(@denominator)
  numerator = quotient(@numerator, common)
  denominator = quotient(@denominator, common)
  if denominator == natural(1) { "{numerator}" } else { "{numerator}/{denominator}" }
}

// Rounds half up to this many places. A fraction that would look like zero gets as many more places
// as it takes to show that it isn't, so that a small mismatch is never printed as 0.0000.
pub fn Fraction.decimal_text(self, places: Size) -> Text {
  require places > 0

  shown_places = if @is_zero() { places } else { max(places, @first_visible_place()) }
  digits = @rounded(shown_places).decimal().pad_start(shown_places + 1, '0')
  point = digits.size - shown_places
  "{digits[..point]}.{digits[point..]}"
}

spec fn Fraction.rounds_to_zero(self, places: Int) -> Bool {
  2 * @numerator.value() * big.power(10, places) < @denominator.value()
}

// Returns the first decimal place at which the fraction doesn't round to zero.
fn Fraction.first_visible_place(self) -> Size {
  proved require @numerator.value() > 0
  claim not @rounds_to_zero(result) and (result == 1 or @rounds_to_zero(result - 1))

  // This is the largest number that it can be multiplied by and still be under a half.
  factor = quotient(minus(@denominator, natural(1)), @numerator.add(@numerator))
  proof digit_count(factor.value())
  factor.decimal().size
}

proof fn digit_count(n: Int) {
  require n >= 0
  decreases n
  claim decimal(n).size >= 1 and n < big.power(10, decimal(n).size)
  claim decimal(n).size == 1 or big.power(10, decimal(n).size - 1) <= n

  if n >= 10 { digit_count(n / 10) }
}

// Returns the fraction times 10^places, rounded half up.
fn Fraction.rounded(self, places: Size) -> Nat {
  // It's less than half a unit too low, or at most half a unit too high.
  spec error = result.value() * @denominator.value() - @numerator.value() * big.power(10, places)
  claim -@denominator.value() < 2 * error <= @denominator.value()

  shifted = @numerator.mul(natural(10).pow(places))
  quotient(shifted.add(shifted).add(@denominator), @denominator.add(@denominator))
}

fn quotient(dividend: Nat, divisor: Positive) -> Nat {
  division = dividend.div_rem(divisor) else panic("a positive divisor isn't zero")
  division.quotient
}
