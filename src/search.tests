import ./drawn { AnyChain, AnyError, AnyFixedBench, AnyPipette }
import ./job { Target, Tolerance, max_volume }
import ./old_module { OldModule, Replay }
import ./safety
import ./samples { bench, erring, erring_bench, pipette, target, tube }
import ./supplies { Pick }

// Returns the stock and the tubes that the plan uses, once it has passed the check.
fn usage(job: Job) -> (Int, Int) {
  plan = safety.check(job, shared_plan(job)).plan
  (plan.drawn_from(:stock), plan.tube_count())
}

// No plan can take less than 2 µL of stock, or dilute by more than 750 in one tube.
test "it finds the best plan where that's known" {
  expect usage(bench([target(ratio(1, 1), tolerance: 0)])) == (120, 1)
  expect usage(bench([target(ratio(1, 500))])) == (2, 1)
  expect usage(bench([target(ratio(1, 1_000_000))])) == (2, 3)
  expect usage(bench(List.filled_by(24, at => target(ratio(1, 2000 + 1000 * at))))) == (2, 25)
}

test "it branches where a tube can only serve a few others" {
  // A tube gives at most 9 transfers, so 40 targets need at least 5 tubes, and one above those.
  job = Job {
    ..bench(List.filled_by(40, at => target(ratio(1, 1000 + 10 * at)))),
    tube_capacity: 200,
    pipettes: [pipette(20, 200)],
  }

  expect usage(job) == (20, 47)
}

test "it does as well as trying every pair of levels" {
  strongest = each(30, 700)
  job = bench(List.filled_by(12, at => target(ratio(1, strongest * (at + 1).pow(2)))))
  menu = Menu(job, levels.round_shares(job))
  (stock, tubes) = usage(job)
  for first in 1..menu.levels.size {
    for second in first + 1..menu.levels.size {
      choice = Choice {
        picks: [levels.stock, first, second].map(level => Pick { level }),
        space_price: 1e-3,
      }

      expect (0, stock, tubes) <= Layout(job, menu, choice).cost()
    }
  }
}

test "it makes an exact series that has no round concentrations" {
  fold = each(2, 3, 7)
  job = bench(List.filled_by(12, at => target(ratio(1, fold.pow(at + 8)), tolerance: 0)))
  (stock, tubes) = usage(job)
  expect stock <= 3 and tubes <= 24
}

test "a target's tolerance is only used where that saves something" {
  // 19 µL in 200 is 5% low, and saves 1 µL of stock.
  strong = shared_plan(bench([target(ratio(1, 10), 180, 5)]))
  expect strong.targets == [tube(:stock, 19, 181)]

  // These take 2 µL of stock and one intermediate, however close they are.
  job = bench(List.filled_by(6, at => target(ratio(1, 2100 + 370 * at), 180, 5)))
  plan = shared_plan(job)
  expect plan.drawn_from(:stock) == 2 and plan.intermediates.size == 1

  stricter = bench(job.targets.map(each => Target { ..each, tolerance: 0.5 }))
  expect safety.check(stricter, plan).plan == plan
}

test "a job always gets the same plan" {
  job = bench(List.filled_by(8, at => target(ratio(1, 5.pow(at + 1)))))
  expect shared_plan(job, effort: 200) == shared_plan(job, effort: 200)
}

test "it names the targets that it can't reach" {
  // 1511 is a prime that's larger than a tube.
  job = bench([target(ratio(1, 1511)), target(ratio(1, 1511), tolerance: 0)])
  expect shared_plan(job) fails Unreachable { targets: [1] }
}

type Small = Int where 1 <= it <= 40
type Decades = Int where 0 <= it <= 4
type Spare = Int where 0 <= it <= 400

table Strictness | tolerance: Tolerance {
  exact          | 0
  tight          | 0.1
  usual          | 2
  absurd         | 99.9999
}

data AnyTarget { a: Small, b: Small, decades: Decades, volume: Small, strictness: Strictness }

fn any_job(
  pipettes: (AnyPipette, AnyPipette?),
  targets: (AnyTarget, [AnyTarget]),
  remainder: Small?,
  spare: Spare,
) -> Job {
  var job = bench(([targets.0] + targets.1.first_items(5)).map(any_target => {
    AnyTarget { a, b, decades, volume, strictness } = any_target
    target(ratio(min(a, b), max(a, b) * 10.pow(decades)), volume, strictness.tolerance)
  }))

  // The old checker knows tubes by name, and a job file can't repeat one.
  for at, edit each_target in job.targets { each_target.name = "{at}" }

  job.stock_volume = max_volume
  job.tube_remainder = remainder else 0
  job.tube_capacity = job.tube_remainder + 40 + spare
  job.pipettes = [pipettes.0.pipette()]
  if pipettes.1 is some(second) { job.pipettes.push(second.pipette()) }
  job
}

test "any plan that it finds is safe, and it finds one if the old builder does" (
  pipettes: (AnyPipette, AnyPipette?),
  targets: (AnyTarget, [AnyTarget]),
  remainder: Small?,
  spare: Spare,
) {
  set_time_limit(120s)
  job = any_job(pipettes, targets, remainder, spare)
  plan = shared_plan(job, effort: 20) catch _ {
    expect OldModule.build_chains(job) fails old_module.NoChain { .. }
    return
  }

  expect safety.check(job, plan).plan == plan
  expect OldModule.replay(job, plan)
    == Replay { problems: [], stock_used: plan.drawn_from(:stock), tubes_used: plan.tube_count() }
}

test "any plan that it finds is safe however the pipettes err, and passes the old checker" (
  pipettes: (AnyPipette, AnyPipette?),
  errors: [AnyError; 2],
  targets: (AnyTarget, [AnyTarget]),
  remainder: Small?,
  spare: Spare,
) {
  set_time_limit(120s)
  var job = any_job(pipettes, targets, remainder, spare)
  for at, edit each_pipette in job.pipettes {
    each_pipette = errors[at].added_to(each_pipette, :mixed)
  }

  plan = shared_plan(job, effort: 20) catch _ { return }
  expect safety.check(job, plan).plan == plan
  expect OldModule.replay(job, plan).problems == []
}

fn half_log_series(tolerance: Tolerance) -> Job {
  erring_bench(
    [1_000_000, 300_000, 100_000, 30_000, 10_000, 3000, 1000, 300].map(
      parts => target(ratio(parts, 100_000_000), 200, tolerance)
    )
  )
}

// The targets and a remainder hold more than 3 µL of stock. No one tube can reach the weakest.
test "it finds the least stock for a series that error would otherwise spoil" {
  expect usage(half_log_series(10)) == (4, 10)
}

test "it takes larger volumes as the tolerance tightens, until none would do" {
  expect usage(half_log_series(6)).0 <= 9

  // The weakest takes three dilutions, and each can be at least 1.7% off.
  expect shared_plan(half_log_series(5)) fails Unreachable { .. }
}

test "it finds a plan that error can take exactly to every limit" {
  expect shared_plan(samples.tight_erring_job()) == samples.tight_erring_plan()
}

test "it uses an accurate pipette where a nearer one would miss" {
  job = Job {
    ..bench([target(ratio(1, 64), 50, 0)]),
    pipettes: [erring(pipette(2, 1000), 0, 1), pipette(9, 9)],
  }

  expect usage(job) == (9, 2)

  // The exact pipette may take seven fills where the other takes one, so it can't make this much.
  expect shared_plan(Job { ..job, targets: [target(ratio(1, 10_000), 100, 0)] }) fails Unreachable {
    targets: [0],
  }
}

test "it takes more stock by the settings if the least could run out" {
  // Each fill can take 2 µL more than it's set to, so fewer fills from the stock are safer.
  job = Job {
    ..bench(List.filled(8, target(ratio(1, 2), 100, 30))),
    pipettes: [erring(pipette(5, 1000), 2)],
  }

  expect usage(job) == (368, 8)

  // That needs 368 + 8 * 2 + 5 µL at worst.
  expect usage(Job { ..job, stock_volume: 389 }) == (368, 8)
  expect usage(Job { ..job, stock_volume: 388 }) == (380, 9)
}

test "with fixed pipettes, it finds whatever two tubes or a repeated step make, on their stock" (
  fixed: AnyFixedBench,
  chains: (AnyChain, [AnyChain]),
) {
  set_time_limit(120s)
  var job = fixed.job()
  made = ([chains.0] + chains.1.first_items(3)).filter_map(chain => chain.target(job))
  if made.is_empty() { return }

  job.targets = made.map(((wanted, _)) => wanted)
  job.stock_volume = job.stock_remainder + made.sum(((_, needed)) => needed)
  plan = shared_plan(job, effort: 20)
  expect safety.check(job, plan).plan == plan
}

test "a rounded series shares its tubes, beside a target that only the round levels reach" {
  halvings = [1, 8, 9, 10, 11].map(count => target(ratio(10_001, 10_000 << count), 150, 0.1))
  other = target(ratio(1, 3 * 4 * 4 * 5 * 5), 150, 0)
  job = Job { ..bench(halvings + [other]), tube_capacity: 500, pipettes: [pipette(100, 100)] }
  expect routes.for_targets(job).keys() == [0, 1, 2, 3, 4]

  // The strongest takes one fill of stock, and all of the others share another.
  expect usage(job).0 == 200
}

test "only the targets that have no route are named" {
  job = Job {
    ..bench([target(ratio(1, 3)), target(ratio(391, 100_000))]),
    tube_capacity: 200,
    pipettes: [pipette(100, 100)],
  }

  expect shared_plan(job) fails Unreachable { targets: [0] }
}
