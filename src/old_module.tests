// These tests call the real Python, in its sandbox.
import ./fraction { ratio }
import ./job { PositiveVolume }
import ./samples { Flaw, bench, is_safe, once, target, tight_job, tight_plan, tube, with_flaw }

test "the old checker passes a plan at the limit of every rule, and counts what it uses" {
  expect OldModule.replay(tight_job(), tight_plan())
    == Replay { problems: [], stock_used: 2, tubes_used: 3 }
}

table first_problem(flaw: Flaw) -> Str {
  :below_pipette   => "the pipette can't measure 2 µL for tube 1"
  :above_pipette   => "the pipette can't measure 1000 µL for target 89/75750"
  :between_steps   => "the pipette can't measure 999 µL for target 89/75750"
  :missing_pipette => "the pipette can't measure 198 µL for target 1/9900"
  :overflow        => "target 89/75750 overflows"
  :overdrawn_tube  => "tube 1 is drawn below its remainder"
  :overdrawn_stock => "stock is drawn below its remainder"
  :too_weak        => "target 1/9900 is outside its tolerance"
  :too_strong      => "target 89/75750 is outside its tolerance"
  :too_little      => "there's too little of target 1/9900"
  :missing_target  => "there's too little of target 89/75750"
  :own_source      => "tube 1 is drawn below its remainder"
  :missing_source  => "tube 2 is drawn below its remainder"
  :empty_tube      => "tube 1 is drawn below its remainder"
}

test "the old checker reports each broken rule" {
  flaw = each(Flaw.all)
  (job, plan) = with_flaw(flaw)
  expect OldModule.replay(job, plan).problems[0] == first_problem(flaw)
}

type Nudge = Int where -2 <= it <= 2

test "the old checker and the proved one agree on plans near the limits" (nudges: [(u8, Nudge)]) {
  var volumes: List<PositiveVolume> = [2, 198, 2, 198, 178, 322], plan = tight_plan()
  for (position, nudge) in nudges.first_items(3) {
    edit volume = volumes[position % 6]
    volume = max(volume + nudge, 1)
  }

  plan.intermediates[0] = tube(:stock, volumes[0], volumes[1])
  plan.targets[0] = tube(:intermediate(0), volumes[2], volumes[3])
  plan.targets[1].solution = once(volumes[4])
  plan.targets[1].diluent = once(1000) + once(volumes[5])
  expect OldModule.replay(tight_job(), plan).problems.is_empty() == is_safe(tight_job(), plan)
}

test "the old builder gives each target its own chain" {
  job = bench([target(ratio(1, 10_000), tolerance: 0), target(ratio(1, 20_000), tolerance: 0)])
  expect OldModule.build_chains(job) == Plan {
    intermediates: [tube(:stock, 2, 198), tube(:stock, 2, 198)],
    targets: [tube(:intermediate(0), 2, 198), tube(:intermediate(1), 2, 398)],
  }
}

test "the old builder's chains are safe, from undiluted stock to a trillionth" {
  job = bench(List.filled_by(26, at => target(ratio(1, 3.pow(at)), volume: 1200)))
  expect is_safe(job, OldModule.build_chains(job))
}

test "the old builder names a target that it can't reach" {
  job = bench([target(ratio(1, 2)), target(ratio(1, 1511), tolerance: 0)])
  expect OldModule.build_chains(job) fails NoChain { target: "1/1511" }
}
