type Denominator = u16 where it > 0

fn ratio(numerator: Int, denominator: Int) -> Fraction {
  Fraction { numerator: natural(numerator), denominator: natural(denominator) }
}

fn lowest_terms(numerator: Int, denominator: Int) -> Text {
  common = numerator.gcd(denominator)
  if common == denominator { return "{numerator / common}" }
  "{numerator / common}/{denominator / common}"
}

test "decimals are read exactly" {
  expect Fraction.parse("38.25")?.exact_text() == "153/4"
  expect Fraction.parse("007")?.exact_text() == "7"
  expect Fraction.parse(".5")?.exact_text() == "1/2"
  expect Fraction.parse("0.000")?.exact_text() == "0"
  expect Fraction.parse("1.000000000000000000000001")?.exact_text()
    == "1000000000000000000000001/1000000000000000000000000"
}

test "anything but a plain decimal is refused" {
  expect Fraction.parse(each("", ".", "-1", "+1", "1.2.3", "1e3", "1,5", " 1", "1.-5", "é")) is none
}

test "arithmetic agrees with small integers" (a: u16, b: Denominator, c: u16, d: Denominator) {
  left = ratio(a, b)
  right = ratio(c, d)
  expect left.plus(right).exact_text() == lowest_terms(Int(a) * d + Int(c) * b, Int(b) * d)
  expect total([left, right, left]).compare(left.times(2).plus(right)) == 0
  expect left.times(c).exact_text() == lowest_terms(Int(a) * c, b)
  expect left.compare(right) == (Int(a) * d - Int(c) * b).sign()
  if c > 0 {
    expect left.over(right).exact_text() == lowest_terms(Int(a) * d, Int(b) * c)
  }
}

test "printing rounds half up" {
  expect ratio(2, 3).decimal_text(4) == "0.6667"
  expect ratio(1, 8).decimal_text(2) == "0.13"
  expect ratio(1249, 10_000).decimal_text(2) == "0.12"
  expect ratio(99_999, 1000).decimal_text(2) == "100.00"
}

test "only zero is printed as zero" {
  expect ratio(0, 7).decimal_text(4) == "0.0000"
  expect ratio(3, 1_000_000).decimal_text(4) == "0.000003"
}

test "a place is only added for less than half a unit" {
  expect ratio(1, 20_000).decimal_text(4) == "0.0001"
  expect ratio(1, 20_001).decimal_text(4) == "0.00005"
}
