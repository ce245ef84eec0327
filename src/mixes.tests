import ./drawn { AnyPipette }
import ./job { Tolerance }
import ./samples { bench, mix, target }

fn from_stock(wanted: Target) -> Mix? { for_target(bench([]), wanted, ratio(1, 1)) }

expect lowest_terms(bench([]), ratio(6, 3000)) == mix(1, 500)
expect lowest_terms(bench([]), ratio(1, 1501)) is none
expect lowest_terms(bench([]), ratio(3, 2)) is none

// The bench measures 2 µL or more, and its tubes hold 1500 µL, of which 20 can't be used.
expect mix(1, 100).smallest_multiple(bench([]), 1) == mix(2, 200)
expect mix(1, 100).smallest_multiple(bench([]), 280) == mix(3, 300)
expect mix(1, 100).smallest_multiple(bench([]), 281) == mix(4, 400)
expect mix(1, 100).smallest_multiple(bench([]), 1481) is none
expect mix(1, 100).largest_multiple(bench([]), 1000) == mix(15, 1500)
expect mix(2, 5).largest_multiple(bench([]), 9) == mix(8, 20)
expect mix(1, 1000).largest_multiple(bench([]), 1000) is none

expect from_stock(target(ratio(1, 1))) == mix(120, 120)
expect from_stock(target(ratio(1, 500))) == mix(2, 1000)
expect from_stock(target(ratio(37, 173), tolerance: 0)) == mix(37, 173)

// 2 in 1500 is exactly 1% too strong.
expect from_stock(target(ratio(2, 1515))) == mix(2, 1500)
expect from_stock(target(ratio(2, 1515), tolerance: 0.9999)) is none

// A source may be weaker than the target, if it's within the tolerance.
expect for_target(bench([]), target(ratio(1, 99), tolerance: 1), ratio(1, 100)) == mix(120, 120)

type Small = Int where 1 <= it <= 60

// Tries every pair of volumes.
fn least_solution(job: Job, wanted: Target, numerator: Int, denominator: Int) -> Int? {
  for solution in 1..=job.tube_capacity {
    for total in max(solution, wanted.volume + job.tube_remainder)..=job.tube_capacity {
      error = (solution * denominator - numerator * total).abs()
      if error * 1_000_000 <= numerator * total * wanted.tolerance.units
          and can_measure_both(job, solution, total) {
        return solution
      }
    }
  }

  none
}

test "a target takes the least solution that any pair of volumes does" (
  pipette: AnyPipette,
  numerator: Small,
  denominator: Small,
  volume: Small,
) {
  tolerance: Tolerance = each(0, 0.1, 5, 50, 99.9999)
  wanted = target(ratio(numerator, denominator), volume, tolerance)
  job = Job { ..bench([]), tube_capacity: 100, tube_remainder: 3, pipettes: [pipette.pipette()] }
  found = for_target(job, wanted, ratio(1, 1))
  expect found?.solution == least_solution(job, wanted, numerator, denominator)
}

test "skipping counts misses no multiple" (
  first: AnyPipette,
  second: AnyPipette,
  a: Small,
  b: Small,
) {
  job = Job { ..bench([]), pipettes: [first.pipette(), second.pipette()] }
  lowest = lowest_terms(job, ratio(min(a, b), max(a, b))) else panic("that fits in a tube")
  multiples = List
    .filled_by(job.tube_capacity / lowest.total, at => at + 1)
    .filter_map(count => lowest.times(job, count))

  expect lowest.smallest_multiple(job, 30) == multiples.first_where(each => each.total >= 50)
  expect lowest.largest_multiple(job, 200) == multiples.last_where(each => each.solution <= 200)
}
