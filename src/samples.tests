// Jobs and plans that several modules' tests use.
import ./fraction { Fraction, ratio }
import ./job { FixedError, Job, PercentError, Pipette, PositiveVolume, Target, Tolerance }
import ./mixes { Mix }
import ./plan { Plan, Source, Transfer, Tube }
import ./safety

pub fn pipette(min: PositiveVolume, max: PositiveVolume, step: PositiveVolume = 1) -> Pipette {
  Pipette { name: "P{max}", min, max, step }
}

pub fn erring(take exact: Pipette, fixed: FixedError, percent: PercentError = 0) -> Pipette {
  Pipette { ..exact, fixed_error: fixed, percent_error: percent }
}

// The stock is 1 M.
pub fn target(share: Fraction, volume: PositiveVolume = 100, tolerance: Tolerance = 1) -> Target {
  name = "{share.numerator}/{share.denominator}"
  Target { name, concentration: "{name} M", share, volume, tolerance }
}

pub fn bench(targets: [Target]) -> Job {
  Job {
    stock_volume: 100_000,
    stock_remainder: 5,
    tube_capacity: 1500,
    tube_remainder: 20,
    pipettes: [pipette(2, 20), pipette(20, 200), pipette(100, 1000, step: 2)],
    targets: copy targets,
  }
}

pub fn erring_bench(targets: [Target]) -> Job {
  Job {
    ..bench(targets),
    pipettes: [
      erring(pipette(2, 20), 0.1, 0.5),
      erring(pipette(20, 200), 0.4, 0.6),
      erring(pipette(100, 1000), 2, 0.6),
    ],
  }
}

pub fn mix(solution: PositiveVolume, total: PositiveVolume) -> Mix { Mix { solution, total } }

// One transfer, with the smallest of the bench's pipettes that's large enough.
pub fn once(volume: PositiveVolume) -> List<Transfer> {
  [
    Transfer {
      pipette: if volume <= 20 { 0 } else if volume <= 200 { 1 } else { 2 },
      volume,
      times: 1,
    },
  ]
}

pub fn tube(source: Source, solution: PositiveVolume, diluent: PositiveVolume) -> Tube {
  Tube { source, diluent: once(diluent), solution: once(solution) }
}

pub fn is_safe(job: Job, plan: Plan) -> Bool {
  _ = safety.check(job, plan) catch _ { return false }
  true
}

// This job and its plan are at the very limit of every rule. The stock and the intermediate are
// drawn down to their remainders, the first target is 1% weak and has no volume to spare, and the
// second is 1% strong and fills its tube.
pub fn tight_job() -> Job {
  Job { ..bench([target(ratio(1, 9900), 180), target(ratio(178, 151_500))]), stock_volume: 7 }
}

pub fn tight_plan() -> Plan {
  Plan {
    intermediates: [tube(:stock, 2, 198)],
    targets: [
      tube(:intermediate(0), 2, 198),
      Tube { source: :intermediate(0), diluent: once(1000) + once(322), solution: once(178) },
    ],
  }
}

pub type Flaw =
  | below_pipette
  | above_pipette
  | between_steps
  | missing_pipette
  | overflow
  | overdrawn_tube
  | overdrawn_stock
  | too_weak
  | too_strong
  | too_little
  | missing_target
  | own_source
  | missing_source
  | empty_tube

// Returns the tight job and plan, with one rule just broken.
pub fn with_flaw(flaw: Flaw) -> (Job, Plan) {
  var job = tight_job(), plan = tight_plan()
  match flaw {
    :below_pipette => job.pipettes[0].min = 3
    :above_pipette => job.pipettes[2].max = 998
    :between_steps => plan.targets[1].diluent = once(999) + once(323)
    :missing_pipette => plan.targets[0].diluent[0].pipette = 3
    :overflow => job.tube_capacity = 1499
    :overdrawn_tube => {
      job.tube_remainder = 21
      job.targets[0].volume = 179
    }
    :overdrawn_stock => job.stock_volume = 6
    :too_weak => job.targets[0].tolerance = 0.9999
    :too_strong => job.targets[1].tolerance = 0.9999
    :too_little => job.targets[0].volume = 181
    :missing_target => plan.targets.truncate(1)
    :own_source => plan.intermediates[0].source = :intermediate(0)
    :missing_source => plan.targets[0].source = :intermediate(1)
    :empty_tube => plan.intermediates[0].solution = []
  }

  (job, plan)
}

// At worst, this job and its plan are at the very limit of every rule. Each tube gets 8 to 12 µL of
// solution and 88 to 92 of diluent, so the target is 36% weak to 44% strong.
pub fn tight_erring_job() -> Job {
  Job {
    stock_volume: 17,
    stock_remainder: 5,
    tube_capacity: 104,
    tube_remainder: 84,
    pipettes: [erring(pipette(10, 10), 1, 10), erring(pipette(45, 45), 1)],
    targets: [target(ratio(1, 100), 12, 44)],
  }
}

pub fn tight_erring_plan() -> Plan {
  first = Tube {
    source: :stock,
    diluent: [Transfer { pipette: 1, volume: 45, times: 2 }],
    solution: once(10),
  }

  Plan { intermediates: [first], targets: [Tube { ..first, source: :intermediate(0) }] }
}
