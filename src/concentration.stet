// Concentrations as people write them, such as "250 nM".
import unicode
import ./concentration_rules as rules
import ./fraction { Fraction }

pub type Concentration { pub readonly text: Text, amount: Fraction, pub readonly unit: Text }
  claim rules.amount_in(@text) is some(written)
    and @amount.equals(written.top, written.bottom)
    and @unit == written.unit

pub type Measure = molar | mass

table molar_exponent(unit: Str) -> Int? {
  "M"  => 0
  "mM" => -3
  "uM" => -6
  "nM" => -9
  "pM" => -12
  "fM" => -15
  else => none
}

table mass_exponent(unit: Str) -> Int? {
  "g"  => 0
  "mg" => -3
  "ug" => -6
  "ng" => -9
  "pg" => -12
  "fg" => -15
  else => none
}

table volume_exponent(unit: Str) -> Int? {
  "L" or "l"   => 0
  "mL" or "ml" => -3
  "uL" or "ul" => -6
  "nL" or "nl" => -9
  "pL" or "pl" => -12
  "fL" or "fl" => -15
  else         => none
}

// The units that can be converted to each other. Each is 10^exponent mol/L or g/L.
fn scale_of(unit: Str) -> (Measure, Int)? {
  claim result == rules.scale_of(unit)

  // Keyboards give the micro sign, the Greek letter or a plain u.
  plain = unit.replace("\u{b5}", "u").replace("\u{3bc}", "u")
  if molar_exponent(plain) is some(exponent) { return (:molar, exponent) }

  (mass, some(volume)) = plain.cut('/') else return none
  (:mass, (try mass_exponent(mass)) - (try volume_exponent(volume)))
}

// In "1 500 U/mL" or "1 ½ X", the amount goes on after the space, and would pass for a unit. There
// are too many ways to write that, so this lists the ways that a unit may begin.
fn begins_like_a_unit(text: Str) -> Bool {
  first = text.char_list().first() else return false
  unicode.is_letter(first)
    or first is '%' | '‰' | '°' | '×' | '*' | '/' | '#' | '['
    or text.starts_with("10^")
}

// A titer of "6 log10 CFU/mL" is a hundredth of one of 8, so the amounts can't just be divided.
// Capitals matter where they tell a logarithm from a name, as in "Ph. Eur. U/mL" and "nM LgBiT".
fn is_logarithmic(unit: Str) -> Bool {
  words = unicode.split_where(unit, char => not unicode.is_letter(char))
  words[0] is "pH" | "PH" | "ph" | "dB"
    or unit.lower_ascii().starts_with("lg")
    or words.any(word => {
      lower = word.lower_ascii()
      lower is "lg" | "ln" or lower.starts_with("log") or word.starts_with("lg")
    })
}

// Reads an amount above zero, a space and a linear unit.
pub fn Concentration.read(text: Str) -> Concentration? {
  claim if result is some(found) { found.text == text }

  (number, some(unit)) = text.cut(' ') else return none
  amount = try Fraction.read_decimal(number)
  if amount.is_zero() or unit != unit.trim() { return none }
  if not begins_like_a_unit(unit) or is_logarithmic(unit) { return none }

  Concentration { text, amount, unit }
}

// Returns this concentration divided by `whole`, or none if their units can't be converted.
pub fn Concentration.share_of(self, whole: Concentration) -> Fraction? {
  // **Converted exactly.**
  claim if result is some(share) { rules.is_share(share, @text, whole.text) }
  claim (result is none) == (rules.conversion(@unit, whole.unit) is none)

  exponent = try conversion(@unit, whole.unit)
  amounts = @amount.div(whole.amount)
  scale = fraction.power_of_ten(exponent)
  share = amounts.mul(scale)

  prove rules.is_share(share, @text, whole.text) by {
    if rules.amount_in(@text) is some(a) and rules.amount_in(whole.text) is some(b) {
      fraction.divides(amounts, @amount, whole.amount, a.top, a.bottom, b.top, b.bottom)
      fraction.multiplies(
        share,
        amounts,
        scale,
        a.top * b.bottom,
        a.bottom * b.top,
        scale.top(),
        scale.bottom(),
      )
    }
  }

  share
}

// Returns the power of ten of `other` that one `unit` is.
fn conversion(unit: Str, other: Str) -> Int? {
  claim result == rules.conversion(unit, other)

  if unit == other { return 0 }

  (measure, exponent) = try scale_of(unit)
  (other_measure, other_exponent) = try scale_of(other)
  if measure == other_measure { exponent - other_exponent } else { none }
}
