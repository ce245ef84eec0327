import ./job { Tolerance, max_volume }
import ./old_module { OldModule, Replay }
import ./safety
import ./samples { AnyPipette, bench, target, tube }

// Returns the stock and the tubes that the plan uses, once it has passed the check.
fn usage(job: Job) -> (Int, Int) {
  plan = safety.check(job, shared_plan(job)).plan
  (plan.drawn_from(:stock), plan.tube_count())
}

// No plan can take less than 2 µL of stock, or dilute by more than 750 in one tube.
test "it finds the best plan where that's known" {
  expect usage(bench([target(ratio(1, 1), tolerance: 0)])) == (120, 1)
  expect usage(bench([target(ratio(1, 500))])) == (2, 1)
  expect usage(bench([target(ratio(1, 1_000_000))])) == (2, 3)
  expect usage(bench(List.filled_by(24, at => target(ratio(1, 2000 + 1000 * at))))) == (2, 25)
}

test "it branches where a tube can only serve a few others" {
  // A tube gives at most 9 transfers, so 40 targets need at least 5 tubes, and one above those.
  job = Job {
    ..bench(List.filled_by(40, at => target(ratio(1, 1000 + 10 * at)))),
    tube_capacity: 200,
    pipettes: [samples.pipette(20, 200)],
  }

  expect usage(job) == (20, 47)
}

test "it does as well as trying every pair of levels" {
  strongest = each(30, 700)
  job = bench(List.filled_by(12, at => target(ratio(1, strongest * (at + 1).pow(2)))))
  menu = Menu(job, levels.round_shares(job))
  (stock, tubes) = usage(job)
  for first in 1..menu.levels.size {
    for second in first + 1..menu.levels.size {
      choice = Choice { levels: [levels.stock, first, second], space_price: 1e-3 }
      expect (0, stock, tubes) <= Layout(job, menu, choice).cost()
    }
  }
}

test "it makes an exact series that has no round concentrations" {
  fold = each(2, 3, 7)
  job = bench(List.filled_by(12, at => target(ratio(1, fold.pow(at + 8)), tolerance: 0)))
  (stock, tubes) = usage(job)
  expect stock <= 3 and tubes <= 24
}

test "a target's tolerance is only used where that saves something" {
  // 19 µL in 200 is 5% low, and saves 1 µL of stock.
  strong = shared_plan(bench([target(ratio(1, 10), 180, 5)]))
  expect strong.targets == [tube(:stock, 19, 181)]

  // These take 2 µL of stock and one intermediate, however close they are.
  job = bench(List.filled_by(6, at => target(ratio(1, 2100 + 370 * at), 180, 5)))
  plan = shared_plan(job)
  expect plan.drawn_from(:stock) == 2 and plan.intermediates.size == 1

  stricter = bench(job.targets.map(each => Target { ..each, tolerance: 0.5 }))
  expect safety.check(stricter, plan).plan == plan
}

test "a job always gets the same plan" {
  job = bench(List.filled_by(8, at => target(ratio(1, 5.pow(at + 1)))))
  expect shared_plan(job, effort: 200) == shared_plan(job, effort: 200)
}

test "it names the targets that it can't reach" {
  // 1511 is a prime that's larger than a tube.
  job = bench([target(ratio(1, 1511)), target(ratio(1, 1511), tolerance: 0)])
  expect shared_plan(job) fails Unreachable { targets: [1] }
}

type Small = Int where 1 <= it <= 40
type Decades = Int where 0 <= it <= 4
type Spare = Int where 0 <= it <= 400

table Strictness | tolerance: Tolerance {
  exact          | 0
  tight          | 0.1
  usual          | 2
  absurd         | 99.9999
}

data AnyTarget { a: Small, b: Small, decades: Decades, volume: Small, strictness: Strictness }

test "any plan that it finds is safe, and it finds one if the old builder does" (
  pipettes: (AnyPipette, AnyPipette?),
  targets: (AnyTarget, [AnyTarget]),
  remainder: Small?,
  spare: Spare,
) {
  set_time_limit(120s)
  var job = bench(([targets.0] + targets.1.first_items(5)).map(any_target => {
    AnyTarget { a, b, decades, volume, strictness } = any_target
    target(ratio(min(a, b), max(a, b) * 10.pow(decades)), volume, strictness.tolerance)
  }))

  // The old checker knows tubes by name, and a job file can't repeat one.
  for at, edit each_target in job.targets { each_target.name = "{at}" }

  job.stock_volume = max_volume
  job.tube_remainder = remainder else 0
  job.tube_capacity = job.tube_remainder + 40 + spare
  job.pipettes = [pipettes.0.pipette()]
  if pipettes.1 is some(second) { job.pipettes.push(second.pipette()) }

  plan = shared_plan(job, effort: 20) catch _ {
    expect OldModule.build_chains(job) fails old_module.NoChain { .. }
    return
  }

  expect safety.check(job, plan).plan == plan
  expect OldModule.replay(job, plan)
    == Replay { problems: [], stock_used: plan.drawn_from(:stock), tubes_used: plan.tube_count() }
}
