import ./fraction { ratio }
import ./samples { Flaw, bench, target, tight_job, tight_plan, tube, with_flaw }

test "a plan at the limit of every rule is accepted" {
  expect check(tight_job(), tight_plan()).plan == tight_plan()
}

table violation_for(flaw: Flaw) -> Violation {
  :below_pipette or :overdrawn_tube or :own_source or :empty_tube => :bad_intermediate(0)
  :missing_pipette or :too_weak or :too_little or :missing_source => :bad_target(0)
  :above_pipette or :between_steps or :overflow or :too_strong => :bad_target(1)
  :overdrawn_stock => :too_little_stock(7)
  :missing_target  => :wrong_target_count
}

fn violation_in(job: Job, plan: Plan) -> Violation? {
  _ = check(job, plan) catch violation { return violation }
  none
}

test "a plan that's just past a limit is refused" {
  flaw = each(Flaw.all)
  (job, plan) = with_flaw(flaw)
  expect violation_in(job, plan) == violation_for(flaw)
}

test "a concentration stays exact where floats would round it" {
  // Thirty dilutions of 1 in 100 give 10^-60.
  var plan = Plan {
    intermediates: [tube(:stock, 2, 198)],
    targets: [tube(:intermediate(28), 2, 198)],
  }

  for at in 0..28 { plan.intermediates.push(tube(:intermediate(at), 2, 198)) }

  exact = fraction.power_of_ten(-60)
  nearly = exact.mul(ratio(1_000_000_000_000_000_001, 1_000_000_000_000_000_000))
  expect violation_in(bench([target(exact, tolerance: 0)]), plan) is none
  expect violation_in(bench([target(nearly, tolerance: 0)]), plan) == :bad_target(0)
}
