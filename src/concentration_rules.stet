// What a written concentration means. Only claims use this. It works a unit out from its prefixes,
// where concentration.stet has tables.
import ./concentration { Measure }
import ./fraction { Fraction, decimal_value }

spec fn prefix_exponent(prefix: [u8]) -> Int? {
  match prefix {
    [] => 0
    ['m'] => -3
    ['u'] => -6
    ['n'] => -9
    ['p'] => -12
    ['f'] => -15
    else => none
  }
}

// A unit is 10^exponent mol/L or g/L.
pub spec fn scale_of_ascii(unit: [u8]) -> (Measure, Int)? {
  if unit.strip_suffix("M") is some(prefix) { return (:molar, try prefix_exponent(prefix)) }

  (mass, some(volume)) = unit.cut('/') else return none
  grams = try prefix_exponent(try mass.strip_suffix("g"))
  liters = try prefix_exponent(try (volume.strip_suffix("L") else volume.strip_suffix("l")))
  (:mass, grams - liters)
}

pub spec fn scale_of(unit: [u8]) -> (Measure, Int)? {
  scale_of_ascii(unit.replace("\u{b5}", "u").replace("\u{3bc}", "u"))
}

// One `unit` is ten to this power of `other`.
pub spec fn conversion(unit: [u8], other: [u8]) -> Int? {
  if unit == other { return 0 }

  (measure, exponent) = try scale_of(unit)
  (other_measure, other_exponent) = try scale_of(other)
  if measure == other_measure { exponent - other_exponent } else { none }
}

// This is `top` over `bottom` of `unit`.
pub spec data Amount { top: Int, bottom: Int, unit: List<u8> }

pub spec fn amount_in(text: [u8]) -> Amount? {
  (number, some(unit)) = text.cut(' ') else return none
  (top, bottom) = try decimal_value(number)
  Amount { top, bottom, unit }
}

// Whether `share` is exactly the concentration written in `part`, over the one written in `whole`.
pub spec fn is_share(share: Fraction, part: [u8], whole: [u8]) -> Bool {
  amount_in(part) is some(a)
    and amount_in(whole) is some(b)
    and conversion(a.unit, b.unit) is some(exponent)
    and share.equals(
      a.top * b.bottom * 10.power(max(exponent, 0)),
      a.bottom * b.top * 10.power(max(-exponent, 0)),
    )
}
