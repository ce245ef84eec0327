expect ratio(6, 4) == ratio(3, 2)
expect ratio(0, 7) == ratio(0, 1)
expect power_of_ten(3) == ratio(1000, 1) and power_of_ten(-2) == ratio(1, 100)

expect Fraction.read_decimal("12") == ratio(12, 1)
expect Fraction.read_decimal("0.250") == ratio(1, 4)
expect Fraction.read_decimal("0.000000000000000000000000000001") == power_of_ten(-30)

test "only plain decimals are read" {
  text = each("", ".", ".5", "5.", "-1", "+1", "1e3", "1.2.3", "1,5", " 1")
  expect Fraction.read_decimal(text) is none
}

type Small = Int where 1 <= it <= 1000

test "fractions agree with integer arithmetic" (a: Small, b: Small, c: Small, d: Small) {
  expect ratio(a, b).mul(ratio(c, d)) == ratio(a * c, b * d)
  expect ratio(a, b).div(ratio(c, d)) == ratio(a * d, b * c)
  expect ratio(a, b).is_at_most(ratio(c, d)) == (a * d <= c * b)
}

expect ratio(1, 8).to_float() == 0.125
expect power_of_ten(-400).to_float() == 0 and power_of_ten(400).to_float() == F64.infinity()

test "a logarithm is right however large or small the fraction" {
  exponent = each(-400, -20, -1, 0, 19, 400)
  expect (power_of_ten(exponent).ln() - F64(exponent) * F64(10).ln()).abs() < 1e-12
}
