// Exact fractions of any size, which are never negative.
import big { Nat }

// `ratio`, `mul` and `div` give lowest terms, so that `==` compares the values of their results.
pub data Fraction { numerator: Nat, denominator: Nat } where not denominator.is_zero()

pub fn ratio(numerator: Int, denominator: Int) -> Fraction {
  require numerator >= 0 and denominator > 0

  Fraction.reduced(Nat.from_u64(u64(numerator)), Nat.from_u64(u64(denominator)))
}

pub fn power_of_ten(exponent: Int) -> Fraction {
  power = Nat.from_u64(10).pow(exponent.abs())
  one = Nat.from_u64(1)
  if exponent >= 0 {
    Fraction { numerator: power, denominator: one }
  } else {
    Fraction { numerator: one, denominator: power }
  }
}

fn quotient(dividend: Nat, divisor: Nat) -> Nat {
  division = dividend.div_rem(divisor) else panic("a fraction's denominator isn't zero")
  division.quotient
}

fn Fraction.reduced(numerator: Nat, denominator: Nat) -> Fraction {
  common = numerator.gcd(denominator)
  Fraction { numerator: quotient(numerator, common), denominator: quotient(denominator, common) }
}

// Reads digits with an optional decimal point between them, such as "12" or "0.25".
pub fn Fraction.read_decimal(text: Str) -> Fraction? {
  (whole, after_point) = text.cut('.')
  if whole.is_empty() or after_point == "" { return none }

  places = after_point else ""
  digits = "{whole}{places}"
  numerator = try Nat.parse_decimal(digits, digits.size)
  Fraction.reduced(numerator, Nat.from_u64(10).pow(places.size))
}

pub fn Fraction.is_zero(self) -> Bool { @numerator.is_zero() }

pub fn Fraction.is_at_most(self, other: Fraction) -> Bool {
  @numerator.mul(other.denominator).compare(other.numerator.mul(@denominator)) <= 0
}

pub fn Fraction.mul(self, other: Fraction) -> Fraction {
  Fraction.reduced(@numerator.mul(other.numerator), @denominator.mul(other.denominator))
}

pub fn Fraction.div(self, divisor: Fraction) -> Fraction {
  require not divisor.is_zero()

  Fraction.reduced(@numerator.mul(divisor.denominator), @denominator.mul(divisor.numerator))
}

// Returns the nearest float, which may be 0 or infinite.
pub fn Fraction.to_float(self) -> F64 {
  @numerator.to_integer().divide_to_float(@denominator.to_integer()) else F64.infinity()
}
