import ./samples { bench, target, tight_job, tight_plan }

test "each tube is a step, with a line for each transfer" {
  expect describe(safety.check(tight_job(), tight_plan())) == """
    Use a new tube for each step, and mix it well before you go on.

    1. Make tube 1: 200 µL of stock diluted 1 in 100
        Add 198 µL of diluent with P200.
        Add 2 µL of stock with P20.
    2. Make target 1/9900: 200 µL of 1/9900 M (1% low)
        Add 198 µL of diluent with P200.
        Add 2 µL of tube 1 with P20.
    3. Make target 89/75750: 1500 µL of 89/75750 M (1% high)
        Add 1000 µL of diluent with P1000.
        Add 322 µL of diluent with P1000.
        Add 178 µL of tube 1 with P200.

    """
}

expect describe_transfer(bench([]), Transfer { pipette: 2, volume: 700, times: 2 }, "diluent")
  == "Add 2 × 700 µL of diluent with P1000."

expect describe_error(error_of(target(ratio(1, 300)), ratio(2, 600))) == "exact"
expect describe_error(error_of(target(ratio(1, 300)), ratio(1, 301))) == "0.3323% low"

expect describe_error(error_of(target(ratio(1, 1_000_000_000)), ratio(1, 999_999_999)))
  == "0.0001% high"

fn steps_for(job: Job, plan: Plan) -> Text { describe(safety.check(job, plan)) }

test "a target's worst case is the further of its extremes, rounded up" {
  var job = samples.tight_erring_job()
  plan = samples.tight_erring_plan()
  expect steps_for(job, plan).contains("100 µL of 1/100 M (exact, at worst 44% off)\n")

  // It can be from 0.0064 M to 0.0144 M.
  job.targets[0] = target(ratio(12, 1000), 12, 50)
  expect steps_for(job, plan).contains("(16.6667% low, at worst 46.6667% off)\n")
}

test "a target has a worst case even if no error can affect it" {
  var job = bench([target(ratio(1, 10), 180), target(ratio(1, 99), 180)])
  job.pipettes[2].percent_error = 0.0001
  plan = Plan {
    intermediates: [],
    targets: [samples.tube(:stock, 20, 180), samples.tube(:stock, 2, 198)],
  }

  expect steps_for(job, plan).contains("1/10 M (exact, at worst 0% off)\n")
  expect steps_for(job, plan).contains("1/99 M (1% low, at worst 1% off)\n")
}

test "a tube is mixed without a pipette if none could leave its remainder" {
  var job = Job { ..bench([target(ratio(1, 7), 1)]), mix_times: 3 }
  plan = Plan { intermediates: [], targets: [samples.tube(:stock, 3, 18)] }
  expect steps_for(job, plan)
    .ends_with("P20.\n    Mix without a pipette, since there's too little to draw.\n")

  job.tube_remainder = 19
  expect steps_for(job, plan)
    .ends_with("P20.\n    Mix by drawing 2 µL up and down 3 times with P20.\n")
}
