// Signed fractions for exact_model.tests, which mustn't share the program's arithmetic.
import big { Integer }

// It's always in lowest terms with a positive denominator, so `==` compares values.
pub type Rational { numerator: Integer, denominator: Integer }

pub fn rational(numerator: Int, denominator: Int = 1) -> Rational {
  reduced(Integer.from_int(numerator), Integer.from_int(denominator))
}

fn reduced(numerator: Integer, denominator: Integer) -> Rational {
  common = numerator.magnitude.gcd(denominator.magnitude).to_integer().mul_int(denominator.sign())
  Rational { numerator: nearest(numerator, common), denominator: nearest(denominator, common) }
}

fn nearest(dividend: Integer, divisor: Integer) -> Integer {
  dividend.div_rounded(divisor, :half_up) else panic("the model divided by zero")
}

pub fn Rational.plus(self, other: Rational) -> Rational {
  reduced(
    @numerator.mul(other.denominator).add(other.numerator.mul(@denominator)),
    @denominator.mul(other.denominator),
  )
}

pub fn Rational.minus(self, other: Rational) -> Rational { @plus(other.times(rational(-1))) }

pub fn Rational.times(self, other: Rational) -> Rational {
  reduced(@numerator.mul(other.numerator), @denominator.mul(other.denominator))
}

pub fn Rational.over(self, other: Rational) -> Rational {
  reduced(@numerator.mul(other.denominator), @denominator.mul(other.numerator))
}

pub fn Rational.sign(self) -> Int { @numerator.sign() }

pub fn Rational.is_below(self, other: Rational) -> Bool { @minus(other).sign() < 0 }

pub fn sum(terms: [Rational]) -> Rational {
  var total = rational(0)
  for each in terms { total = total.plus(each) }
  total
}

pub fn Rational.exact(self) -> Text { "{@numerator}/{@denominator}".trim_suffix("/1") }

// Rounds half up, with more places if that would hide that it isn't zero.
pub fn Rational.rounded(self, places: Size) -> Text {
  shifted = nearest(@numerator.abs().mul(Integer.from_int(10).pow(places)), @denominator)
  if shifted.is_zero() and @sign() != 0 { return @rounded(places + 1) }

  digits = shifted.decimal().pad_start(places + 1, '0')
  sign = if @sign() < 0 { "-" } else { "" }
  "{sign}{digits[..digits.size - places]}.{digits[digits.size - places..]}"
}
