import ./fraction { power_of_ten, ratio }

fn share(part: Str, whole: Str) -> Fraction? {
  (try Concentration.read(part)).share_of(try Concentration.read(whole))
}

expect Concentration.read("2.5 nM")
  == Concentration { text: "2.5 nM", amount: ratio(5, 2), unit: "nM" }

test "a concentration needs an amount above zero and a unit" {
  expect Concentration.read(each("", "5", "5 ", "5nM", "5  nM", "0 nM", "0.0 nM", "-1 nM")) is none
}

test "each molar unit is a thousandth of the one before" {
  for at, unit in ["M", "mM", "uM", "nM", "pM", "fM"] {
    expect share("1 {unit}", "1 M") == power_of_ten(-3 * at)
  }
}

test "a mass unit is what its prefixes say" {
  prefixes = Map.of_pairs([("", 0), ("m", -3), ("u", -6), ("n", -9), ("p", -12), ("f", -15)])
  mass = each(prefixes.keys())
  volume = each(prefixes.keys())
  liter = each("L", "l")
  expect share("1 {mass}g/{volume}{liter}", "1 g/L")
    == power_of_ten(prefixes[mass] - prefixes[volume])
}

expect share("250 nM", "10 mM") == ratio(1, 40_000)
expect share("1 \u{b5}M", "2 \u{3bc}M") == ratio(1, 2)
expect share("5 mg/mL", "1 g/mL") == ratio(1, 200)
expect share("5 ug/ml", "1 mg/ml") == ratio(1, 200)

// Any other unit works, as long as both are spelled the same way.
expect share("5 U/mL", "1000 U/mL") == ratio(1, 200)
expect share("5 mU/mL", "1000 U/mL") is none
expect share("1 nM", "1 mg/mL") is none
expect share("1 nm", "1 mM") is none

// Read as 1 and 2 of the unit "500 U/mL", these would give a half, and not three fifths.
expect share("1 500 U/mL", "2 500 U/mL") is none
expect share("1 1/2 X", "2 1/2 X") is none
expect share("1 ½ X", "2 ½ X") is none

// Each pair is written with the same text after its first space, and is three fifths.
test "an amount that goes on after a space is read in full, or refused" {
  gap = each(" ", "  ", " \u{a0}", " \u{2009}", " \u{202f}", " \u{200b}", " \u{ad}", " + ", " & ")
  rest =
    each("500", ".5", ",5", "'500", "·5", "1/2", "½", "¹\u{2044}₂", "(1/2)", "５００", "٥٠٠", "५००")
  unit = each("X", "U/mL", "mM")
  found = share("1{gap}{rest} {unit}", "2{gap}{rest} {unit}")
  expect found is none or found == ratio(3, 5)
}

test "a unit that isn't known is taken as it's written" {
  unit = each("X", "×", "%", "% v/v", "‰", "ppm", "IU/mL", "[IU]/mL", "µkat/L", "Ед/мл", "OD600")
  expect share("1 {unit}", "4 {unit}") == ratio(1, 4)
}

test "a count may have a power of ten, and needs no name" {
  unit = each("10^6/mL", "x 10^6/mL", "× 10⁶ cells/mL", "*10^9/L", "/mL", "#/mL", "CFU/100 mL")
  expect share("1 {unit}", "4 {unit}") == ratio(1, 4)
}

test "a logarithm is read as one, or refused" {
  log = each("log", "log10", "Log10", "LOG", "log₁₀", "log_10", "logs", "lg")
  counted = each("CFU/mL", "TCID50/mL", "copies/µL", "IU/mL", "M")
  unit = each(
    "{log} {counted}",
    "{log}{counted}",
    "{log}({counted})",
    "{counted} {log}",
    "{counted} ({log})",
  )

  found = share("6 {unit}", "8 {unit}")
  expect found is none or found == ratio(1, 100)
}

test "no other logarithmic scale is read as a linear one" {
  unit = each("log2 HAU", "ln CFU/mL", "ln(CFU/mL)", "pH", "dB")
  expect share("10 {unit}", "12 {unit}") != ratio(10, 12)
}

test "a unit isn't refused for looking a little like a logarithm" {
  unit = each("LNP/mL", "mg/mL analog", "mM (pH 7.4)", "mg/mL IgG", "nM LgBiT")
  expect share("1 {unit}", "4 {unit}") == ratio(1, 4)
}

// Returns the word with a capital wherever `capitals` has a bit.
fn capitalized(word: Str, capitals: u8) -> Text {
  List
    .filled_by(word.size, at => {
      letter = word[at..at + 1]
      if (capitals >> at) & 1 == 1 { letter.upper_ascii() } else { letter.lower_ascii() }
    })
    .join("")
}

fn is_refused(unit: Str) -> Bool { Concentration.read("6 {unit}") is none }

// What may come before a word, and after one.
const openings: [Str] = ["CFU/mL ", "CFU/mL (", "[", "10^6/", "TCID50", "Ед·"]
const endings: [Str] = ["", " CFU/mL", "(A)", "10", "₁₀ M", "-units", "/mL", "\u{a0}Ед"]

test "log, lg and ln are refused as any word of a unit, in capitals or not" {
  word = capitalized(each("log", "lg", "ln"), u8(each(0..8)))
  for ending in endings {
    expect is_refused("{word}{ending}")
    for opening in openings { expect is_refused("{opening}{word}{ending}") }
  }
}

test "a unit that begins with log or lg is refused, whatever follows" (capitals: u8, rest: Text) {
  expect is_refused("{capitalized(each("log", "lg"), capitals)}{rest}")
}

test "pH and dB are refused as a unit's first word, and nowhere else" {
  word = each("pH", "PH", "ph", "dB")
  for ending in endings {
    expect is_refused("{word}{ending}")
    expect not is_refused("mM ({word}{ending})")
  }
}

test "a longer word isn't refused for its first letters" {
  unit = each("phage/mL", "PHA U/mL", "pHrodo U", "dBase U", "Ph. Eur. U/mL", "LnCaP/mL", "nM LGR5")
  expect not is_refused(unit)
}
