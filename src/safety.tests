import ./fraction { ratio }
import ./samples { Flaw, bench, target, tight_job, tight_plan, tube, with_flaw }

test "a plan at the limit of every rule is accepted" {
  expect check(tight_job(), tight_plan()).plan == tight_plan()
}

table violation_for(flaw: Flaw) -> Violation {
  :below_pipette or :overdrawn_tube or :own_source or :empty_tube => :bad_intermediate(0)
  :missing_pipette or :too_weak or :too_little or :missing_source => :bad_target(0)
  :above_pipette or :between_steps or :overflow or :too_strong => :bad_target(1)
  :overdrawn_stock => :too_little_stock(7)
  :missing_target  => :wrong_target_count
}

fn violation_in(job: Job, plan: Plan) -> Violation? {
  _ = check(job, plan) catch violation { return violation }
  none
}

test "a plan that's just past a limit is refused" {
  flaw = each(Flaw.all)
  (job, plan) = with_flaw(flaw)
  expect violation_in(job, plan) == violation_for(flaw)
}

test "a concentration stays exact where floats would round it" {
  // Thirty dilutions of 1 in 100 give 10^-60.
  var plan = Plan {
    intermediates: [tube(:stock, 2, 198)],
    targets: [tube(:intermediate(28), 2, 198)],
  }

  for at in 0..28 { plan.intermediates.push(tube(:intermediate(at), 2, 198)) }

  exact = fraction.power_of_ten(-60)
  nearly = exact.mul(ratio(1_000_000_000_000_000_001, 1_000_000_000_000_000_000))
  expect violation_in(bench([target(exact, tolerance: 0)]), plan) is none
  expect violation_in(bench([target(nearly, tolerance: 0)]), plan) == :bad_target(0)
}

test "a plan that error can take to the limit of every rule is accepted" {
  expect violation_in(samples.tight_erring_job(), samples.tight_erring_plan()) is none
}

type Squeeze = overflow | overdrawn_tube | overdrawn_stock | too_little | too_strong | too_weak

test "a plan that error could take just past a limit is refused" {
  var job = samples.tight_erring_job()
  expected: Violation = match each(Squeeze.all) {
    :overflow => {
      job.tube_capacity = 103
      :bad_intermediate(0)
    }
    :overdrawn_tube => {
      job.tube_remainder = 85
      job.targets[0].volume = 11
      :bad_intermediate(0)
    }
    :overdrawn_stock => {
      job.stock_volume = 16
      :too_little_stock(17)
    }
    :too_little => {
      job.targets[0].volume = 13
      :bad_target(0)
    }
    :too_strong => {
      job.targets[0].tolerance = 43.9999
      :bad_target(0)
    }
    :too_weak => {
      // The weakest that it can be is half of this.
      job.targets[0] = target(ratio(128, 10_000), 12, 50)
      expect violation_in(job, samples.tight_erring_plan()) is none
      job.targets[0].tolerance = 49.9999
      :bad_target(0)
    }
  }

  expect violation_in(job, samples.tight_erring_plan()) == expected
}

test "the stock that's needed is rounded up" {
  var job = Job { ..tight_job(), tube_capacity: 1501, tube_remainder: 10 }
  for edit each_target in job.targets { each_target.tolerance = 2 }
  job.pipettes[0].fixed_error = 0.0001
  expect violation_in(job, tight_plan()) == :too_little_stock(8)
}
