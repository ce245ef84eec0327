import ./fraction { ratio }
import ./job { Tolerance }
import ./samples { bench, erring, is_safe, once, pipette, target }

// 10 µL of stock, and 990 of diluent in 99 fills of the first pipette.
fn patient_chains() -> Plan {
  diluent = [Transfer { pipette: 0, volume: 10, times: 99 }]
  Plan { intermediates: [], targets: [Tube { source: :stock, diluent, solution: once(10) }] }
}

fn job_with(small: Pipette, large: Pipette, tolerance: Tolerance) -> Job {
  Job { ..bench([target(ratio(1, 100), 100, tolerance)]), pipettes: [small, large] }
}

test "chains are measured in few fills, even if there's too little stock for them" {
  job = Job { ..job_with(pipette(10, 10), pipette(100, 1000), 0), stock_volume: each(14, 15) }
  expect remeasured(job, patient_chains()).targets[0].diluent
    == [Transfer { pipette: 1, volume: 990, times: 1 }]
}

test "chains that are only safe in too many fills become unsafe" {
  job = job_with(pipette(10, 10), erring(pipette(100, 1000), 0, 1), 0.5)
  expect is_safe(job, patient_chains()) and not is_safe(job, remeasured(job, patient_chains()))
}

test "chains that are unsafe as they were built stay so" {
  job = job_with(erring(pipette(10, 10), 0, 1), pipette(100, 1000), 1.5)
  expect remeasured(job, patient_chains()) == patient_chains()
}

test "a volume that takes three pipettes is left as it is" {
  job = Job {
    ..bench([target(ratio(100, 1101), 50, 0)]),
    pipettes: [pipette(100, 100), pipette(330, 330), pipette(571, 571)],
  }

  fills = [0, 1, 2].map(at => Transfer { pipette: at, volume: job.pipettes[at].max, times: 1 })
  tube = Tube { source: :stock, diluent: fills, solution: fills[..1] }
  chains = Plan { intermediates: [], targets: [tube] }
  expect is_safe(job, chains) and remeasured(job, chains) == chains
}
