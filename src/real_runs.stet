// What really happens to a safe plan, when each fill moves any amount that its pipette's error
// allows. The safety rules only look at the extremes, and this proves that those are enough.
import ./fraction { in_order }
import ./job { Job, Target }
import ./mixing { Stroke }
import ./plan { Extreme, Source, Transfer, Tube }
import ./safety { SafePlan }
import ./safety_rules as rules

// What really goes into one tube: for each transfer, the amount in each of its fills. Amounts are
// picoliters divided by `scale`, which may be any number, so they can be any fractions.
pub spec data Pouring { diluent: List<List<Int>>, solution: List<List<Int>> }

pub spec data Run { scale: Int, intermediates: List<Pouring>, targets: List<Pouring> }

spec fn could_fill(job: Job, transfer: Transfer, fills: [Int], scale: Int) -> Bool {
  fills.size == transfer.times and every fill in fills {
    (fill - transfer.volume * 1_000_000 * scale).abs()
      <= rules.leeway(job.pipettes, transfer) * scale
  }
}

spec fn could_move(job: Job, transfers: [Transfer], fills: [List<Int>], scale: Int) -> Bool {
  fills.size == transfers.size
    and every at, transfer in transfers { could_fill(job, transfer, fills[at], scale) }
}

spec fn could_pour(job: Job, tube: Tube, pouring: Pouring, scale: Int) -> Bool {
  scale > 0
    and could_move(job, tube.diluent, pouring.diluent, scale)
    and could_move(job, tube.solution, pouring.solution, scale)
}

spec fn could_pour_all(job: Job, tubes: [Tube], pourings: [Pouring], scale: Int) -> Bool {
  scale > 0
    and pourings.size == tubes.size
    and every at, tube in tubes { could_pour(job, tube, pourings[at], scale) }
}

// Whether someone follows the plan, and each pipette stays within its stated error.
pub spec fn Run.follows(self, safe: SafePlan) -> Bool {
  could_pour_all(safe.job, safe.plan.intermediates, @intermediates, @scale)
    and could_pour_all(safe.job, safe.plan.targets, @targets, @scale)
}

spec fn total(fills: [List<Int>]) -> Int { fills.sum(each => each.sum()) }

spec fn Pouring.held(self) -> Int { total(@diluent) + total(@solution) }

// What these tubes really take from a source.
spec fn taken_by(tubes: [Tube], pourings: [Pouring], source: Source) -> Int {
  tube = tubes.last() else return 0
  pouring = pourings.last() else return 0
  before = taken_by(tubes[..tubes.size - 1], pourings[..pourings.size - 1], source)
  before + if tube.source == source { total(pouring.solution) } else { 0 }
}

spec fn Run.taken(self, safe: SafePlan, source: Source) -> Int {
  taken_by(safe.plan.intermediates, @intermediates, source)
    + taken_by(safe.plan.targets, @targets, source)
}

// A tube's real concentration is the stock's, times the first of these over the second.
spec fn share_in(tube: Tube, pouring: Pouring, earlier: [Tube], poured: [Pouring]) -> (Int, Int) {
  if tube.source is :intermediate(at) and at < earlier.size and at < poured.size {
    (top, bottom) = share_in(earlier[at], poured[at], earlier[..at], poured[..at])
    return (total(pouring.solution) * top, pouring.held() * bottom)
  }

  (total(pouring.solution), pouring.held())
}

// Whether the target at this index is really off by at most this many ten-thousandths of a percent.
pub spec fn Run.is_off_by_at_most(self, safe: SafePlan, at: Int, units: Int) -> Bool {
  target = safe.job.targets.get(at) else return false
  tube = safe.plan.targets.get(at) else return false
  pouring = @targets.get(at) else return false
  (top, bottom) = share_in(tube, pouring, safe.plan.intermediates, @intermediates)
  bottom > 0 and is_within(target, top, bottom, units)
}

pub spec fn is_within(target: Target, top: Int, bottom: Int, units: Int) -> Bool {
  wanted = target.share.top() * bottom
  (top * target.share.bottom() - wanted).abs() * 100 * 10_000 <= wanted * units
}

// **Enough of every target,** within its tolerance, and without overflowing.
pub proof fn every_target_is_right(safe: SafePlan, run: Run, at: Size) {
  require run.follows(safe) and at < safe.job.targets.size

  spec job = safe.job
  spec microliter = 1_000_000 * run.scale

  claim run.targets[at].held() >= (job.targets[at].volume + job.tube_remainder) * microliter
  claim run.targets[at].held() <= job.tube_capacity * microliter
  claim run.is_off_by_at_most(safe, at, job.targets[at].tolerance.units)

  holds_between(
    job,
    safe.plan.targets[at],
    run.targets[at],
    run.scale,
    (job.targets[at].volume + job.tube_remainder) * 1_000_000,
  )
  extremes_are_the_worst(safe, run, at, job.targets[at].tolerance.units)
}

// **No intermediate overflows,** or is drawn below its remainder.
pub proof fn every_intermediate_is_right(safe: SafePlan, run: Run, at: Size) {
  require run.follows(safe) and at < safe.plan.intermediates.size

  spec job = safe.job
  spec held = run.intermediates[at].held()

  claim held <= job.tube_capacity * 1_000_000 * run.scale
  claim held - run.taken(safe, :intermediate(at)) >= job.tube_remainder * 1_000_000 * run.scale

  // Both intermediates and targets draw from it.
  takes_at_most(job, safe.plan.intermediates, run.intermediates, run.scale, :intermediate(at))
  takes_at_most(job, safe.plan.targets, run.targets, run.scale, :intermediate(at))
  holds_between(
    job,
    safe.plan.intermediates[at],
    run.intermediates[at],
    run.scale,
    rules.most_taken(job, safe.plan, :intermediate(at)) + job.tube_remainder * 1_000_000,
  )
}

// **The stock keeps its remainder.**
pub proof fn the_stock_lasts(safe: SafePlan, run: Run) {
  require run.follows(safe)

  spec job = safe.job
  spec usable = (job.stock_volume - job.stock_remainder) * 1_000_000

  claim run.taken(safe, :stock) <= usable * run.scale

  // Both intermediates and targets draw from it.
  takes_at_most(job, safe.plan.intermediates, run.intermediates, run.scale, :stock)
  takes_at_most(job, safe.plan.targets, run.targets, run.scale, :stock)
}

// **Mixing draws no air.** However a tube was filled, and however much the stroke really draws, the
// remainder stays in the tube.
pub proof fn mixing_leaves_the_remainder(
  job: Job,
  tube: Tube,
  pouring: Pouring,
  scale: Int,
  stroke: Transfer,
  drawn: Int,
) {
  require could_pour(job, tube, pouring, scale)
  require mixing.stroke_for(job, tube) == Stroke { pipette: stroke.pipette, volume: stroke.volume }
  require could_fill(job, stroke, [drawn], scale)
  claim rules.can_be_measured(job.pipettes, stroke)
  claim pouring.held() - drawn >= job.tube_remainder * 1_000_000 * scale

  moves_between(job, tube.diluent, pouring.diluent, scale)
  moves_between(job, tube.solution, pouring.solution, scale)
}

proof fn fills_add_up(fills: [Int], least: Int, most: Int) {
  require every fill in fills { least <= fill <= most }
  claim least * fills.size <= fills.sum() <= most * fills.size

  if fills.size > 0 { fills_add_up(fills[..fills.size - 1], least, most) }
}

proof fn moves_between(job: Job, transfers: [Transfer], fills: [List<Int>], scale: Int) {
  require could_move(job, transfers, fills, scale)
  claim rules.least_moved(job, transfers) * scale
    <= total(fills)
    <= rules.most_moved(job, transfers) * scale

  if transfers.size > 0 {
    spec last = transfers.size - 1
    spec setting = transfers[last].volume * 1_000_000
    spec leeway = rules.leeway(job.pipettes, transfers[last])
    moves_between(job, transfers[..last], fills[..last], scale)
    fills_add_up(fills[last], (setting - leeway) * scale, (setting + leeway) * scale)
  }
}

proof fn holds_between(job: Job, tube: Tube, pouring: Pouring, scale: Int, least: Int) {
  require could_pour(job, tube, pouring, scale)
  require least <= rules.least_filled(job, tube)
    and rules.most_filled(job, tube) <= job.tube_capacity * 1_000_000
  claim least * scale <= pouring.held() <= job.tube_capacity * 1_000_000 * scale

  // Each liquid is between its least and its most.
  moves_between(job, tube.diluent, pouring.diluent, scale)
  moves_between(job, tube.solution, pouring.solution, scale)
}

proof fn takes_at_most(job: Job, tubes: [Tube], pourings: [Pouring], scale: Int, source: Source) {
  require could_pour_all(job, tubes, pourings, scale)
  claim taken_by(tubes, pourings, source) <= rules.most_taken_by(job, tubes, source) * scale

  if tubes.size > 0 {
    spec last = tubes.size - 1
    takes_at_most(job, tubes[..last], pourings[..last], scale, source)
    moves_between(job, tubes[last].solution, pourings[last].solution, scale)
  }
}

// An error that's less than the smallest fill is less than any fill.
proof fn every_fill_moves_something(job: Job, transfers: [Transfer]) {
  require every transfer in transfers { rules.can_be_measured(job.pipettes, transfer) }
  claim rules.least_moved(job, transfers) >= transfers.size

  if transfers.size > 0 {
    spec last = transfers.size - 1
    spec transfer = transfers[last]
    spec least = transfer.volume * 1_000_000 - rules.leeway(job.pipettes, transfer)
    every_fill_moves_something(job, transfers[..last])
    prove least >= 1
  }
}

proof fn dilution_is_between(job: Job, tube: Tube, pouring: Pouring, scale: Int, made: Int) {
  require could_pour(job, tube, pouring, scale) and rules.can_be_filled(job, tube, made)

  spec solution = total(pouring.solution)

  claim in_order(
    rules.solution_at(job, tube, :weakest),
    rules.filled_at(job, tube, :weakest),
    solution,
    pouring.held(),
  )
  claim in_order(
    solution,
    pouring.held(),
    rules.solution_at(job, tube, :strongest),
    rules.filled_at(job, tube, :strongest),
  )

  // Each liquid is between its least and its most, and the least isn't negative.
  every_fill_moves_something(job, tube.diluent)
  every_fill_moves_something(job, tube.solution)

  // Each liquid is between its least and its most.
  moves_between(job, tube.diluent, pouring.diluent, scale)
  moves_between(job, tube.solution, pouring.solution, scale)
  scaled_mix_is_between(
    solution,
    total(pouring.diluent),
    scale,
    (rules.least_moved(job, tube.solution), rules.most_moved(job, tube.solution)),
    (rules.least_moved(job, tube.diluent), rules.most_moved(job, tube.diluent)),
  )
}

// `solutions` and `diluents` are each the least and the most.
proof fn scaled_mix_is_between(
  solution: Int,
  diluent: Int,
  scale: Int,
  solutions: (Int, Int),
  diluents: (Int, Int),
) {
  require scale > 0 and solutions.0 > 0 and diluents.0 >= 0
  require solutions.0 * scale <= solution <= solutions.1 * scale
  require diluents.0 * scale <= diluent <= diluents.1 * scale
  claim in_order(solutions.0, solutions.0 + diluents.1, solution, solution + diluent)
  claim in_order(solution, solution + diluent, solutions.1, solutions.1 + diluents.0)
}

proof fn share_is_between(
  job: Job,
  tube: Tube,
  pouring: Pouring,
  earlier: [Tube],
  poured: [Pouring],
  scale: Int,
) {
  require could_pour(job, tube, pouring, scale) and could_pour_all(job, earlier, poured, scale)
  require rules.can_be_filled(job, tube, earlier.size)
  require every at, other in earlier { rules.can_be_filled(job, other, at) }

  spec real = share_in(tube, pouring, earlier, poured)

  claim in_order(
    rules.numerator_at(job, tube, earlier, :weakest),
    rules.denominator_at(job, tube, earlier, :weakest),
    real.0,
    real.1,
  )
  claim in_order(
    real.0,
    real.1,
    rules.numerator_at(job, tube, earlier, :strongest),
    rules.denominator_at(job, tube, earlier, :strongest),
  )

  dilution_is_between(job, tube, pouring, scale, earlier.size)
  if tube.source is :intermediate(at) {
    spec above = share_in(earlier[at], poured[at], earlier[..at], poured[..at])
    share_is_between(job, earlier[at], poured[at], earlier[..at], poured[..at], scale)
    fraction.products_keep_order(
      rules.solution_at(job, tube, :weakest),
      rules.filled_at(job, tube, :weakest),
      total(pouring.solution),
      pouring.held(),
      rules.numerator_at(job, earlier[at], earlier[..at], :weakest),
      rules.denominator_at(job, earlier[at], earlier[..at], :weakest),
      above.0,
      above.1,
    )

    fraction.products_keep_order(
      total(pouring.solution),
      pouring.held(),
      rules.solution_at(job, tube, :strongest),
      rules.filled_at(job, tube, :strongest),
      above.0,
      above.1,
      rules.numerator_at(job, earlier[at], earlier[..at], :strongest),
      rules.denominator_at(job, earlier[at], earlier[..at], :strongest),
    )
  }
}

pub spec fn is_within_at(
  job: Job,
  target: Target,
  tube: Tube,
  earlier: [Tube],
  extreme: Extreme,
  units: Int,
) -> Bool {
  is_within(
    target,
    rules.numerator_at(job, tube, earlier, extreme),
    rules.denominator_at(job, tube, earlier, extreme),
    units,
  )
}

proof fn between_is_within(
  target: Target,
  low: (Int, Int),
  real: (Int, Int),
  high: (Int, Int),
  units: Int,
) {
  require in_order(low.0, low.1, real.0, real.1) and in_order(real.0, real.1, high.0, high.1)
  require is_within(target, low.0, low.1, units) and is_within(target, high.0, high.1, units)
  claim is_within(target, real.0, real.1, units)

  spec whole = target.share.bottom() * 1_000_000
  spec least = target.share.top() * (1_000_000 - units)
  if least >= 0 {
    fraction.order_is_transitive(least, whole, low.0, low.1, real.0, real.1)
  }

  fraction.order_is_transitive(
    real.0,
    real.1,
    high.0,
    high.1,
    target.share.top() * (1_000_000 + units),
    whole,
  )
}

// No run takes a target further off than both of its extremes are.
pub proof fn extremes_are_the_worst(safe: SafePlan, run: Run, at: Size, units: Int) {
  require run.follows(safe) and at < safe.job.targets.size

  spec job = safe.job
  spec tube = safe.plan.targets[at]
  spec earlier = safe.plan.intermediates

  require is_within_at(job, job.targets[at], tube, earlier, :weakest, units)
  require is_within_at(job, job.targets[at], tube, earlier, :strongest, units)

  claim run.is_off_by_at_most(safe, at, units)

  share_is_between(job, tube, run.targets[at], earlier, run.intermediates, run.scale)
  between_is_within(
    job.targets[at],
    (
      rules.numerator_at(job, tube, earlier, :weakest),
      rules.denominator_at(job, tube, earlier, :weakest),
    ),
    share_in(tube, run.targets[at], earlier, run.intermediates),
    (
      rules.numerator_at(job, tube, earlier, :strongest),
      rules.denominator_at(job, tube, earlier, :strongest),
    ),
    units,
  )
}
