// The rules that a plan has to keep, in exact arithmetic. Only claims use them.
import ./job { Job, Pipette, Target, Tolerance }
import ./plan { Plan, Source, Transfer, Tube }

pub spec fn moved(transfers: [Transfer]) -> Int {
  transfers.sum(transfer => transfer.volume * transfer.times)
}

pub spec fn filled(tube: Tube) -> Int { moved(tube.diluent) + moved(tube.solution) }

pub spec fn taken_by(tubes: [Tube], source: Source) -> Int {
  tubes.sum(tube => if tube.source == source { moved(tube.solution) } else { 0 })
}

pub spec fn taken(plan: Plan, source: Source) -> Int {
  taken_by(plan.intermediates, source) + taken_by(plan.targets, source)
}

pub spec fn can_be_measured(pipettes: [Pipette], transfer: Transfer) -> Bool {
  pipettes.get(transfer.pipette) is some(pipette)
    and pipette.min <= transfer.volume <= pipette.max
    and transfer.volume % pipette.step == 0
}

// `made` is how many intermediates there are when this tube is filled.
pub spec fn can_be_filled(job: Job, tube: Tube, made: Int) -> Bool {
  (every transfer in tube.diluent { can_be_measured(job.pipettes, transfer) })
    and (every transfer in tube.solution { can_be_measured(job.pipettes, transfer) })
    and moved(tube.solution) > 0
    and filled(tube) <= job.tube_capacity
    and match tube.source {
      :stock => true
      :intermediate(at) => at < made
    }
}

// A tube's concentration is the stock's, times `numerator` over `denominator`.
pub spec fn numerator(tube: Tube, earlier: [Tube]) -> Int {
  if tube.source is :intermediate(at) and at < earlier.size {
    moved(tube.solution) * numerator(earlier[at], earlier[..at])
  } else {
    moved(tube.solution)
  }
}

pub spec fn denominator(tube: Tube, earlier: [Tube]) -> Int {
  if tube.source is :intermediate(at) and at < earlier.size {
    filled(tube) * denominator(earlier[at], earlier[..at])
  } else {
    filled(tube)
  }
}

// `is_close` depends on this. With another decimal place, every tolerance would be ten times wider.
claim every tolerance: Tolerance { (tolerance == 1) == (tolerance.units == 10_000) }

// This is |actual - wanted| <= wanted * percent / 100. A percentage is counted in ten-thousandths.
pub spec fn is_close(actual: Int, wanted: Int, tolerance: Tolerance) -> Bool {
  (actual - wanted).abs() * 100 * 10_000 <= wanted * tolerance.units
}

// The same for a share of `top` over `bottom`, with the denominators multiplied out.
pub spec fn is_near(target: Target, top: Int, bottom: Int) -> Bool {
  is_close(top * target.share.bottom(), target.share.top() * bottom, target.tolerance)
}

pub spec fn is_within_tolerance(target: Target, tube: Tube, intermediates: [Tube]) -> Bool {
  is_near(target, numerator(tube, intermediates), denominator(tube, intermediates))
}

pub spec fn intermediate_is_right(job: Job, plan: Plan, at: Int) -> Bool {
  plan.intermediates.get(at) is some(tube)
    and can_be_filled(job, tube, at)
    and filled(tube) - taken(plan, :intermediate(at)) >= job.tube_remainder
}

pub spec fn target_is_right(job: Job, plan: Plan, target: Target, tube: Tube) -> Bool {
  can_be_filled(job, tube, plan.intermediates.size)
    and filled(tube) - job.tube_remainder >= target.volume
    and is_within_tolerance(target, tube, plan.intermediates)
}

// The plan keeps every rule, as long as there's enough stock.
pub spec fn is_workable(job: Job, plan: Plan) -> Bool {
  plan.targets.size == job.targets.size
    and (every at in 0..plan.intermediates.size { intermediate_is_right(job, plan, at) })
    and (every at in 0..job.targets.size {
      target_is_right(job, plan, job.targets[at], plan.targets[at])
    })
}

pub spec fn stock_needed(job: Job, plan: Plan) -> Int { taken(plan, :stock) + job.stock_remainder }

pub spec fn keeps_all(job: Job, plan: Plan) -> Bool {
  is_workable(job, plan) and stock_needed(job, plan) <= job.stock_volume
}

// Scaling both amounts doesn't change whether they're close.
pub proof fn scaling_keeps_close(actual: Int, wanted: Int, tolerance: Tolerance, scale: Int) {
  require scale > 0
  claim is_close(actual * scale, wanted * scale, tolerance) == is_close(actual, wanted, tolerance)
}

// If a/b is near a target, so is the same value in other terms.
pub proof fn same_value_is_near(target: Target, a: Int, b: Int, c: Int, d: Int) {
  require is_near(target, a, b) and b > 0 and d > 0 and a * d == c * b
  claim is_near(target, c, d)

  // Scaled by each other's denominators, the two comparisons are the same one.
  scaling_keeps_close(a * target.share.bottom(), target.share.top() * b, target.tolerance, d)
  scaling_keeps_close(c * target.share.bottom(), target.share.top() * d, target.tolerance, b)
}
