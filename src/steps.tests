import ./samples { bench, target, tight_job, tight_plan }

test "each tube is a step, with a line for each transfer" {
  expect describe(safety.check(tight_job(), tight_plan())) == """
    Use a new tube for each step, and mix it well before you go on.

    1. Make tube 1: 200 µL of stock diluted 1 in 100
        Add 198 µL of diluent with P200.
        Add 2 µL of stock with P20.
    2. Make target 1/9900: 200 µL of 1/9900 M (1% low)
        Add 198 µL of diluent with P200.
        Add 2 µL of tube 1 with P20.
    3. Make target 89/75750: 1500 µL of 89/75750 M (1% high)
        Add 1000 µL of diluent with P1000.
        Add 322 µL of diluent with P1000.
        Add 178 µL of tube 1 with P200.

    """
}

expect describe_transfer(bench([]), Transfer { pipette: 2, volume: 700, times: 2 }, "diluent")
  == "Add 2 × 700 µL of diluent with P1000."

expect describe_error(error_of(target(ratio(1, 300)), ratio(2, 600))) == "exact"
expect describe_error(error_of(target(ratio(1, 300)), ratio(1, 301))) == "0.3323% low"

expect describe_error(error_of(target(ratio(1, 1_000_000_000)), ratio(1, 999_999_999)))
  == "0.0001% high"
