// Exact fractions of any size, which are never negative.
import big { Nat }

// `ratio`, `mul` and `div` give lowest terms, so that `==` compares the values of their results.
pub data Fraction { numerator: Nat, denominator: Nat } where not denominator.is_zero()

pub spec fn Fraction.top(self) -> Int {
  claim result >= 0

  @numerator.value()
}

pub spec fn Fraction.bottom(self) -> Int {
  claim result > 0

  @denominator.value()
}

// Whether this is `top` over `bottom`, in any terms.
pub spec fn Fraction.equals(self, top: Int, bottom: Int) -> Bool {
  bottom > 0 and @top() * bottom == top * @bottom()
}

pub fn ratio(numerator: Int, denominator: Int) -> Fraction {
  require numerator >= 0 and denominator > 0
  claim result.equals(numerator, denominator)

  Fraction.reduced(Nat.from_u64(u64(numerator)), Nat.from_u64(u64(denominator)))
}

fn ten_to_the(exponent: Size) -> Nat {
  claim result.value() == 10.power(exponent)

  proof powers_agree(10, exponent)
  Nat.from_u64(10).pow(exponent)
}

proof fn powers_agree(base: Int, exponent: Int) {
  claim big.power(base, exponent) == base.power(exponent)

  if exponent > 0 { powers_agree(base, exponent - 1) }
}

pub fn power_of_ten(exponent: Int) -> Fraction {
  claim result.top() == 10.power(max(exponent, 0))
  claim result.bottom() == 10.power(max(-exponent, 0))

  power = ten_to_the(exponent.abs())
  one = Nat.from_u64(1)
  if exponent >= 0 {
    Fraction { numerator: power, denominator: one }
  } else {
    Fraction { numerator: one, denominator: power }
  }
}

// The library's gcd is only tested, so this checks that it leaves no remainder.
fn without_factor(number: Nat, factor: Nat) -> Nat {
  claim factor.value() > 0 and result.value() * factor.value() == number.value()

  division = number.div_rem(factor) else panic("a fraction's denominator isn't zero")
  if not division.remainder.is_zero() { panic("a gcd divides both numbers") }
  division.quotient
}

fn Fraction.reduced(numerator: Nat, denominator: Nat) -> Fraction {
  claim result.equals(numerator.value(), denominator.value())

  common = numerator.gcd(denominator)
  Fraction {
    numerator: without_factor(numerator, common),
    denominator: without_factor(denominator, common),
  }
}

spec fn is_digits(text: [u8]) -> Bool {
  text.size > 0 and every byte in text { '0' <= byte <= '9' }
}

// The value of a decimal, as its digits over a power of ten. So "0.25" is (25, 100).
pub spec fn decimal_value(text: [u8]) -> (Int, Int)? {
  match text.cut('.') {
    (whole, some(places)) if is_digits(whole) and is_digits(places) =>
      (value_of_digits(whole + places, 10), 10.power(places.size))
    (whole, none) if is_digits(whole) => (value_of_digits(whole, 10), 1)
    else => none
  }
}

// Reads digits with an optional decimal point between them, such as "12" or "0.25".
pub fn Fraction.read_decimal(text: Str) -> Fraction? {
  claim (result is none) == (decimal_value(text) is none)
  claim if result is some(number) and decimal_value(text) is some((top, bottom)) {
    number.equals(top, bottom)
  }

  (whole, after_point) = text.cut('.')
  if whole.is_empty() or after_point == "" { return none }

  places = after_point else ""
  digits = "{whole}{places}"
  numerator = try Nat.parse_decimal(digits, digits.size)
  Fraction.reduced(numerator, ten_to_the(places.size))
}

pub fn Fraction.is_zero(self) -> Bool { @numerator.is_zero() }

pub fn Fraction.is_at_most(self, other: Fraction) -> Bool {
  claim result == (@top() * other.bottom() <= other.top() * @bottom())

  @numerator.mul(other.denominator).compare(other.numerator.mul(@denominator)) <= 0
}

pub fn Fraction.mul(self, other: Fraction) -> Fraction {
  claim result.equals(@top() * other.top(), @bottom() * other.bottom())

  Fraction.reduced(@numerator.mul(other.numerator), @denominator.mul(other.denominator))
}

pub fn Fraction.div(self, divisor: Fraction) -> Fraction {
  require not divisor.is_zero()
  claim result.equals(@top() * divisor.bottom(), @bottom() * divisor.top())

  Fraction.reduced(@numerator.mul(divisor.denominator), @denominator.mul(divisor.numerator))
}

// Returns the nearest float, which may be 0 or infinite.
pub fn Fraction.to_float(self) -> F64 {
  @numerator.to_integer().divide_to_float(@denominator.to_integer()) else F64.infinity()
}

fn ln_of(number: Nat) -> F64 {
  dropped = max(number.bit_length() - 64, 0)
  top_bits = number.shr(dropped).to_u64() else panic("64 bits are left")
  F64(top_bits).ln() + F64(dropped) * F64(2).ln()
}

// Returns the natural logarithm, even of a fraction that's too small for a float.
pub fn Fraction.ln(self) -> F64 { ln_of(@numerator) - ln_of(@denominator) }

// If `x` is a/b and `y` is c/d, their product is ac/bd.
pub proof fn multiplies(
  product: Fraction,
  x: Fraction,
  y: Fraction,
  a: Int,
  b: Int,
  c: Int,
  d: Int,
) {
  require x.equals(a, b) and y.equals(c, d)
  require product.equals(x.top() * y.top(), x.bottom() * y.bottom())
  claim product.equals(a * c, b * d)
}

// Their quotient is ad/bc.
pub proof fn divides(quotient: Fraction, x: Fraction, y: Fraction, a: Int, b: Int, c: Int, d: Int) {
  require x.equals(a, b) and y.equals(c, d)
  require quotient.equals(x.top() * y.bottom(), x.bottom() * y.top())
  claim quotient.equals(a * d, b * c)

  prove c > 0
}

// If `x` is a/b, it compares with c/d as a/b does.
pub proof fn same_order(x: Fraction, a: Int, b: Int, c: Int, d: Int) {
  require x.equals(a, b)
  claim (x.top() * d <= c * x.bottom()) == (a * d <= c * b)
  claim (x.top() * d >= c * x.bottom()) == (a * d >= c * b)
}

// Whether a/b is at most c/d, and neither is negative.
pub spec fn in_order(a: Int, b: Int, c: Int, d: Int) -> Bool {
  a >= 0 and b > 0 and c >= 0 and d > 0 and a * d <= c * b
}

pub proof fn order_is_transitive(a: Int, b: Int, c: Int, d: Int, e: Int, f: Int) {
  require in_order(a, b, c, d) and in_order(c, d, e, f)
  claim in_order(a, b, e, f)
}

pub proof fn products_keep_order(a: Int, b: Int, c: Int, d: Int, e: Int, f: Int, g: Int, h: Int) {
  require in_order(a, b, c, d) and in_order(e, f, g, h)
  claim in_order(a * e, b * f, c * g, d * h)
}

// More solution or less diluent never makes a mix weaker.
pub proof fn mixes_keep_order(solution: Int, diluent: Int, more: Int, less: Int) {
  require 0 < solution <= more and 0 <= less <= diluent
  claim in_order(solution, solution + diluent, more, more + less)
}

pub proof fn same_sign(x: Int, positive: Int, y: Int, scale: Int) {
  require positive > 0 and scale >= 0 and x * positive == y * scale
  claim (if y <= 0 { x <= 0 }) and (if y >= 0 { x >= 0 })
}

pub proof fn scaling_keeps_order(less: Int, more: Int, scale: Int) {
  require less <= more and scale >= 0
  claim less * scale <= more * scale
}
