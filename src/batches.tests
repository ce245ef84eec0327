import ./samples { bench, erring_bench, tight_erring_job }

fn mix(solution: PositiveVolume, total: PositiveVolume) -> Mix { Mix { solution, total } }

fn ul(volume: Int) -> Int { volume * picoliters_per_ul }

test "a batch knows how much it can take and hold" {
  job = tight_erring_job()
  batch = Batch(job, mix(10, 100))
  expect batch.most_solution() == ul(12) and batch.room(job) == ul(12)
  expect batch.fits(job) and not batch.fits(Job { ..job, tube_capacity: 103 })
}

test "the spread grows with each dilution" {
  batch = Batch(tight_erring_job(), mix(10, 100))
  first = Spread { low: 800_000_000, high: 1_200_000_000 }
  expect batch.spread_from(no_spread) == first
  expect batch.spread_from(first) == Spread { low: 640_000_000, high: 1_440_000_000 }
}

test "an undiluted tube is no further off than its source" {
  expect Batch(erring_bench([]), mix(30, 30)).spread_from(no_spread) == no_spread
}

type Measurable = Int where 2 <= it <= 700

test "a batch keeps its spread, and no narrower one" (solution: Measurable, diluent: Measurable) {
  batch = Batch(erring_bench([]), mix(solution, solution + diluent))
  source = Spread { low: 970_000_001, high: 1_030_000_007 }
  spread = batch.spread_from(source) else panic("the errors are small")
  expect batch.keeps(source, spread)
  expect not batch.keeps(source, Spread { ..spread, low: spread.low + 1 })
  expect not batch.keeps(source, Spread { ..spread, high: spread.high - 1 })
}

expect smallest(bench([]), mix(1, 100), 1, ul(280))?.mix == mix(3, 300)
expect smallest(erring_bench([]), mix(1, 100), 1, ul(280))?.mix == mix(4, 400)
expect smallest(erring_bench([]), mix(1, 100), 9, ul(280))?.mix == mix(9, 900)
expect smallest(erring_bench([]), mix(1, 100), 15, ul(280)) is none

expect largest(bench([]), mix(1, 100), ul(1000))?.mix == mix(15, 1500)
expect largest(erring_bench([]), mix(1, 100), ul(1000))?.mix == mix(14, 1400)
expect largest(erring_bench([]), mix(1, 100), ul(10))?.mix == mix(9, 900)
expect largest(erring_bench([]), mix(1, 100), ul(2)) is none
