import ./drawn { AnyErringPipette }
import ./fraction { ratio }
import ./job { Tolerance }
import ./plan { Plan, Tube }
import ./samples { bench, erring_bench, is_safe, target, tight_erring_job }

fn from_stock(job: Job, wanted: Target) -> List<Offer> {
  for_target(job, Gauge(job), wanted, ratio(1, 1))
}

test "with no error, the only offer is the one with the least solution" {
  expect from_stock(bench([]), target(ratio(1, 500))).map(offer => offer.batch.mix)
    == [Mix { solution: 2, total: 1000 }]
}

test "a source with more error calls for more solution" {
  found = from_stock(erring_bench([]), target(ratio(1, 50), 80, 10))
  solution_for = [0, 5, 8, 9].map(
    percent => best_for(found, Spread {
      low: billion - percent * 9_500_000,
      high: billion + percent * 10_000_000,
    })?.mix.solution
  )

  expect solution_for == [2, 3, 12, none]
}

test "an offer allows all of the spread that its target can take" {
  job = tight_erring_job()
  found = for_target(job, Gauge(job), job.targets[0], ratio(1, 10))
  expect found.map(offer => offer.allows) == [Spread { low: 700_000_000, high: 1_200_000_000 }]
}

// Tries every pair of volumes, and asks the proved check about each.
fn least_solution(job: Job) -> Int? {
  for solution_volume in 1..=job.tube_capacity {
    solution = pipetting.transfers_for(job.pipettes, solution_volume) else continue
    for diluent_volume in 0..=job.tube_capacity - solution_volume {
      diluent = pipetting.transfers_for(job.pipettes, diluent_volume) else continue
      plan = Plan { intermediates: [], targets: [Tube { source: :stock, diluent, solution }] }
      if is_safe(job, plan) { return solution_volume }
    }
  }

  none
}

type Small = Int where 1 <= it <= 30

test "the first offer takes the least solution that any safe pair of volumes does" (
  pipettes: [AnyErringPipette; 2],
  shares: (Small, Small),
  volume: Small,
) {
  tolerance: Tolerance = each(0, 5, 50, 99.9999)
  share = ratio(min(shares.0, shares.1), max(shares.0, shares.1))
  job = Job {
    ..bench([target(share, volume, tolerance)]),
    tube_capacity: 50,
    tube_remainder: 3,
    pipettes: pipettes.map(each => each.pipette()),
  }

  expect from_stock(job, job.targets[0]).first()?.batch.mix.solution == least_solution(job)
}
