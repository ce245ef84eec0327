import ./samples { bench, erring_bench, mix, tight_erring_job }

fn ul(volume: Int) -> Int { volume * picoliters_per_ul }

fn measured(job: Job, chosen: Mix) -> Batch { Batch(job, Gauge(job), chosen) }

test "a batch knows how much it can take and hold" {
  job = tight_erring_job()
  batch = measured(job, mix(10, 100))
  expect batch.most_solution() == ul(12) and batch.room(job) == ul(12)
  expect batch.fits(job) and not batch.fits(Job { ..job, tube_capacity: 103 })
}

test "the spread grows with each dilution" {
  batch = measured(tight_erring_job(), mix(10, 100))
  first = Spread { low: 800_000_000, high: 1_200_000_000 }
  expect batch.spread_from(no_spread) == first
  expect batch.spread_from(first) == Spread { low: 640_000_000, high: 1_440_000_000 }
}

test "an undiluted tube is no further off than its source" {
  expect measured(erring_bench([]), mix(30, 30)).spread_from(no_spread) == no_spread
}

type Measurable = Int where 2 <= it <= 700

test "a batch keeps its spread, and no narrower one" (solution: Measurable, diluent: Measurable) {
  batch = measured(erring_bench([]), mix(solution, solution + diluent))
  source = Spread { low: 970_000_001, high: 1_030_000_007 }
  spread = batch.spread_from(source) else panic("the errors are small")
  expect batch.keeps(source, spread)
  expect not batch.keeps(source, Spread { ..spread, low: spread.low + 1 })
  expect not batch.keeps(source, Spread { ..spread, high: spread.high - 1 })
}

fn smallest_mix(job: Job, aliquot: PositiveVolume, load: Int) -> Mix? {
  smallest(job, Gauge(job), mix(1, 100), aliquot, load)?.mix
}

expect smallest_mix(bench([]), 1, ul(280)) == mix(3, 300)
expect smallest_mix(erring_bench([]), 1, ul(280)) == mix(4, 400)
expect smallest_mix(erring_bench([]), 9, ul(280)) == mix(9, 900)
expect smallest_mix(erring_bench([]), 15, ul(280)) is none

fn largest_mix(job: Job, available: Int) -> Mix? {
  largest(job, Gauge(job), mix(1, 100), available)?.mix
}

expect largest_mix(bench([]), ul(1000)) == mix(15, 1500)
expect largest_mix(erring_bench([]), ul(1000)) == mix(14, 1400)
expect largest_mix(erring_bench([]), ul(10)) == mix(9, 900)
expect largest_mix(erring_bench([]), ul(2)) is none
