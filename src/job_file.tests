import ./fraction { ratio }

const pipette = `{"name": "P20", "min_ul": 2, "max_ul": 20}`

const target =
  `{"name": "A", "concentration": "250 nM", "volume_ul": 200, "tolerance_percent": 0.5}`

const valid = """
  \{
    "stock": \{"concentration": "10 mM", "volume_ul": 100, "remainder_ul": 5},
    "tube": \{"capacity_ul": 1500, "remainder_ul": 30},
    "pipettes": [{pipette}],
    "targets": [{target}]
  }
  """

// Returns the message for the valid job with one part of it replaced.
fn refusal(part: Str, replacement: Str) -> Text {
  _ = read(valid.replace(part, replacement)) catch e { return e.message }
  "accepted"
}

test "every field reaches the job" {
  expect read(valid) == Job {
    stock_volume: 100,
    stock_remainder: 5,
    tube_capacity: 1500,
    tube_remainder: 30,
    pipettes: [Pipette { name: "P20", min: 2, max: 20, step: 1 }],
    targets: [
      Target {
        name: "A",
        concentration: "250 nM",
        share: ratio(1, 40_000),
        volume: 200,
        tolerance: 0.5,
      },
    ],
  }

  expect read(valid.replace("20}", `20, "step_ul": 2}`)).pipettes[0].step == 2
}

test "a field that's wrong is named" {
  (part, replacement, message) = each(
    (`"min_ul": 2`, `"min_ul": 0.5`, "pipettes[0].min_ul"),
    (`"min_ul": 2`, `"min_ul": 0`, "pipettes[0].min_ul"),
    (`"min_ul": 2`, `"min_ul": 21`, "min_ul can't be above max_ul"),
    (`"min_ul": 2`, `"min_ul": 2, "step_ul": 5`, "multiples of step_ul"),
    (`"min_ul": 2`, `"min_ul": 2, "step": 2`, "Did you mean step_ul?"),
    (`"volume_ul": 100`, `"volume_ul": 5`, "less than volume_ul"),
    ("1500", "30", "less than capacity_ul"),
    ("1500", "1000000001", "tube.capacity_ul"),
    ("0.5", "100", "less than 100"),
    ("0.5", "-1", "at least 0"),
    ("0.5", "0.00005", "targets[0].tolerance_percent"),
    (`"A"`, `"A\n2. Drink it"`, "control characters"),
    (`"A"`, `" "`, "can't be blank"),
  )

  expect refusal(part, replacement).contains(message)
}

fn with_error(fields: Str) -> Text { valid.replace(`"max_ul": 20`, "\"max_ul\": 20, {fields}") }

test "a pipette's error is read, and either part may be left out" {
  (fields, fixed, percent): (Str, FixedError, PercentError) = each(
    (`"error_ul": 0.1234, "error_percent": 0.5678`, 0.1234, 0.5678),
    (`"error_ul": 1.9999`, 1.9999, 0),
    (`"error_percent": 99.9999`, 0, 99.9999),
    (`"error_ul": 1.5, "error_percent": 24.9999`, 1.5, 24.9999),
  )

  found = read(with_error(fields)).pipettes[0]
  expect found.fixed_error == fixed and found.percent_error == percent
}

test "an error that's negative, too fine or as large as the least fill is refused" {
  (fields, message) = each(
    (`"error_ul": -0.0001`, "pipettes[0].error_ul"),
    (`"error_percent": -0.0001`, "pipettes[0].error_percent"),
    (`"error_ul": 0.00001`, "pipettes[0].error_ul"),
    (`"error_percent": 0.00001`, "pipettes[0].error_percent"),
    (`"error_ul": 2`, "the error at min_ul must be less than min_ul"),
    (`"error_ul": 1.5, "error_percent": 25`, "the error at min_ul must be less than min_ul"),
    (`"error_percent": 100`, "pipettes[0].error_percent"),
    (`"error_ul": 900000000000000`, "pipettes[0].error_ul"),
  )

  expect refusal(valid, with_error(fields)).contains(message)
}

fn with_mix_times(value: Str) -> Text { valid.replace("1500", "1500, \"mix_times\": {value}") }

test "mix_times is read, and may be left out" {
  times = each(1..=100)
  expect read(with_mix_times("{times}")) == Job { ..read(valid), mix_times: MixTimes(times) }
  expect read(valid).mix_times is none
}

test "any other mix_times is refused by name" {
  value = each("0", "101", "-1", "2.5", "1e30", "99999999999999999999", `"5"`, "true", "null")
  expect refusal(valid, with_mix_times(value)).contains("tube.mix_times")
}

expect refusal(target, "") == "there has to be at least one target"
expect refusal(pipette, "") == "there has to be at least one pipette"
expect refusal(target, "{target}, {target}") == "two targets are named A"
expect refusal(pipette, "{pipette}, {pipette}") == "two pipettes are named P20"

// A spreadsheet can leave a no-break space at the end of a cell.
expect refusal(pipette, "{pipette}, {pipette.replace("P20", "P20\u{a0}")}")
  == "two pipettes are named P20"

fn refusal_of_names(entry: Str, first: Str, second: Str) -> Text {
  named = entry.replace(`"P20"`, `"NAME"`).replace(`"A"`, `"NAME"`)
  refusal(entry, "{named.replace("NAME", first)}, {named.replace("NAME", second)}")
}

// Each item lists ways to type one thing that look the same in print.
const lookalikes: List<List<Text>> = [
  ["", " ", "\u{a0}", "\u{3000}", "\u{feff}"],
  ["s\u{e9}rum", "se\u{301}rum", "s\u{e9}\u{ad}rum", "se\u{200b}\u{301}rum"],
  [" ", "  ", "\u{a0}", "\u{2009}", " \u{200b} "],
  ["1 \u{b5}M", "1 \u{3bc}M"],
  ["", " ", "\u{a0}", "\u{200b}", "\u{2060}"],
]

fn spelling(choices: [u8; 5]) -> Text {
  var name = ""
  for at, ways in lookalikes { name.add(ways[Int(choices[at]) % ways.size]) }
  name
}

test "names that print the same are refused" (first: [u8; 5], second: [u8; 5]) {
  message = refusal_of_names(each(pipette, target), spelling(first), spelling(second))
  expect message.starts_with("two ") and message.ends_with(" are named s\u{e9}rum 1 \u{b5}M")
}

test "a name that prints as nothing is refused" {
  expect refusal(`"A"`, "\"{each("\u{a0}", "\u{200b}", "\u{ad}", " \u{3164}")}\"").contains("blank")
}

test "names that can be told apart are accepted" {
  (first, second) = each(("a", "A"), ("10⁶", "106"), ("1 1", "11"), ("e", "\u{e9}"))
  expect refusal_of_names(each(pipette, target), first, second) == "accepted"
}

expect refusal("10 mM", "10")
  == `stock: "10" isn't an amount above zero and a linear unit, such as "2.5 nM"`

// The target is a hundredth of the stock, and not three quarters of it.
expect read(
  valid.replace("10 mM", "8 log10 CFU/mL").replace("250 nM", "6 log10 CFU/mL")
) fails InvalidJob { .. }

expect refusal("250 nM", "1 ng/mL") == "target A: ng/mL can't be converted to the stock's mM"
expect refusal("250 nM", "10.001 mM") == "target A: 10.001 mM is stronger than the stock"
expect refusal("250 nM", "10 mM") == "accepted"
expect refusal("200", "1471") == "target A: 1471 µL and the unusable remainder don't fit in a tube"
expect refusal("200", "1470") == "accepted"

test "a damaged file is read or refused, without a panic" (position: u16, new_byte: u8?) {
  var source = copy valid.bytes
  at = Int(position) % source.size
  if new_byte is some(byte) { source[at] = byte } else { source.truncate(at) }
  _ = read(source) catch e { expect not e.message.is_empty() }
}
