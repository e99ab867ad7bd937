// Signed fractions for the model in model.tests, which mustn't share the program's arithmetic.
import big { Integer }

// It's always in lowest terms with a positive denominator, so `==` compares values.
pub type Ratio { numerator: Integer, denominator: Integer }

pub fn ratio(numerator: Int, denominator: Int = 1) -> Ratio {
  reduced(Integer.from_int(numerator), Integer.from_int(denominator))
}

fn reduced(numerator: Integer, denominator: Integer) -> Ratio {
  common = numerator.magnitude.gcd(denominator.magnitude).to_integer().mul_int(denominator.sign())
  Ratio { numerator: nearest(numerator, common), denominator: nearest(denominator, common) }
}

fn nearest(dividend: Integer, divisor: Integer) -> Integer {
  dividend.div_rounded(divisor, :half_up) else panic("the model divided by zero")
}

pub fn Ratio.plus(self, other: Ratio) -> Ratio {
  reduced(
    @numerator.mul(other.denominator).add(other.numerator.mul(@denominator)),
    @denominator.mul(other.denominator),
  )
}

pub fn Ratio.minus(self, other: Ratio) -> Ratio { @plus(other.times(ratio(-1))) }

pub fn Ratio.times(self, other: Ratio) -> Ratio {
  reduced(@numerator.mul(other.numerator), @denominator.mul(other.denominator))
}

pub fn Ratio.over(self, other: Ratio) -> Ratio {
  reduced(@numerator.mul(other.denominator), @denominator.mul(other.numerator))
}

pub fn Ratio.sign(self) -> Int { @numerator.sign() }

pub fn Ratio.is_below(self, other: Ratio) -> Bool { @minus(other).sign() < 0 }

pub fn sum(ratios: [Ratio]) -> Ratio {
  var total = ratio(0)
  for each in ratios { total = total.plus(each) }
  total
}

pub fn Ratio.exact(self) -> Text { "{@numerator}/{@denominator}".trim_suffix("/1") }

// Rounds half up, with more places if that would hide that it isn't zero.
pub fn Ratio.rounded(self, places: Size) -> Text {
  shifted = nearest(@numerator.abs().mul(Integer.from_int(10).pow(places)), @denominator)
  if shifted.is_zero() and @sign() != 0 { return @rounded(places + 1) }

  digits = shifted.decimal().pad_start(places + 1, '0')
  sign = if @sign() < 0 { "-" } else { "" }
  "{sign}{digits[..digits.size - places]}.{digits[digits.size - places..]}"
}
