// Concentrations as people write them, such as "250 nM".
import ./fraction { Fraction }

pub data Concentration { amount: Fraction, unit: Text }

type Measure = molar | mass

// The units that can be converted to each other. Each is 10^exponent mol/L or g/L.
fn scale_of(unit: Str) -> (Measure, Int)? {
  // Keyboards give the micro sign, the Greek letter or a plain u.
  match unit.replace("\u{b5}", "u").replace("\u{3bc}", "u") {
    "M" => (:molar, 0)
    "mM" => (:molar, -3)
    "uM" => (:molar, -6)
    "nM" => (:molar, -9)
    "pM" => (:molar, -12)
    "fM" => (:molar, -15)
    "g/L" | "mg/mL" | "ug/uL" => (:mass, 0)
    "mg/L" | "ug/mL" | "ng/uL" => (:mass, -3)
    "ug/L" | "ng/mL" | "pg/uL" => (:mass, -6)
    "ng/L" | "pg/mL" => (:mass, -9)
    else => none
  }
}

// Reads an amount above zero, a space and a unit.
pub fn Concentration.read(text: Str) -> Concentration? {
  (number, some(unit)) = text.cut(' ') else return none
  amount = try Fraction.read_decimal(number)
  if amount.is_zero() or unit.is_empty() or unit != unit.trim() { return none }

  Concentration { amount, unit }
}

// Returns this concentration divided by `whole`, or none if their units can't be converted.
pub fn Concentration.share_of(self, whole: Concentration) -> Fraction? {
  share = @amount.div(whole.amount)
  if @unit == whole.unit { return share }

  (measure, exponent) = try scale_of(@unit)
  (whole_measure, whole_exponent) = try scale_of(whole.unit)
  if measure != whole_measure { return none }

  share.mul(fraction.power_of_ten(exponent - whole_exponent))
}
