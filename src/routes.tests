import ./drawn { AnyChain, AnyFixedBench, stock_needed }
import ./job { PositiveVolume, Tolerance }
import ./samples { bench, erring, mix, pipette, target }

fn fixed_bench(volumes: [PositiveVolume], capacity: Volume) -> Job {
  Job { ..bench([]), tube_capacity: capacity, pipettes: volumes.map(each => pipette(each, each)) }
}

fn route_to(job: Job, wanted: Target) -> Route? {
  for_targets(Job { ..job, targets: [wanted] }).get(0)
}

expect route_to(fixed_bench([100], 200), target(ratio(391, 100_000), 150, 20))
  == Route { step: mix(100, 200), repeats: 7, last: mix(100, 200) }

expect route_to(fixed_bench([50, 100], 500), target(ratio(17, 100), 400))
  == Route { step: mix(100, 350), repeats: 1, last: mix(300, 500) }

expect route_to(fixed_bench([100], 200), target(ratio(1, 1), 150))
  == Route { step: mix(200, 200), repeats: 0, last: mix(200, 200) }

expect Route { step: mix(100, 350), repeats: 2, last: mix(1, 1) }.shares()
  == [ratio(2, 7), ratio(4, 49)]

test "of the routes that cost the same, the closest is taken" {
  expect route_to(fixed_bench([100], 2000), target(ratio(1, 10), 100, 50))?.last == mix(100, 1000)
}

test "a step may be repeated past the smallest float" {
  var share = ratio(1, 1)
  for _ in 0..1100 { share = share.mul(ratio(1, 2)) }
  expect route_to(fixed_bench([100], 200), target(share, 100, 0))?.repeats == 1099
}

test "a route may reach its tolerance exactly, but not pass it by a hair" {
  // Each tube gets 4 to 6 µL of solution in 9 to 11, so two make from 16% to 36% of the stock.
  job = Job { ..fixed_bench([5], 12), tube_remainder: 0, pipettes: [erring(pipette(5, 5), 1)] }
  expect route_to(job, target(ratio(1, 4), 8, 44))?.repeats == 1
  expect route_to(job, target(ratio(249_999_999_999, 1_000_000_000_000), 8, 44)) is none
}

test "there are none for a pipette with a dial, or a larger tube" {
  wanted = target(ratio(1, 2))
  expect route_to(fixed_bench([100], 2099), wanted) is not none
  expect route_to(fixed_bench([100], 2100), wanted) is none
  expect route_to(Job { ..bench([]), pipettes: [pipette(100, 200)] }, wanted) is none
}

test "a route is safe, and takes no more stock than any other" (
  fixed: AnyFixedBench,
  chain: AnyChain,
) {
  job = fixed.job()
  (wanted, needed) = chain.target(job) else return
  route = route_to(job, wanted) else panic("the chain is a route")

  var plan = Plan { intermediates: [], targets: [] }
  route.add_to(edit plan, job, 0)
  expect stock_needed(job, wanted, plan) is some(least) and least <= needed

  // Only its first tube draws from the stock.
  first = if route.repeats == 0 { route.last } else { route.step }
  expect first.solution == plan.drawn_from(:stock)
}
