// The rules that a plan has to keep, in exact arithmetic. Only claims use them.
import ./job { FixedError, Job, PercentError, Pipette, Target, Tolerance }
import ./plan { Extreme, Plan, Source, Transfer, Tube }

pub spec fn moved(transfers: [Transfer]) -> Int {
  transfers.sum(transfer => transfer.volume * transfer.times)
}

pub spec fn filled(tube: Tube) -> Int { moved(tube.diluent) + moved(tube.solution) }

pub spec fn taken_by(tubes: [Tube], source: Source) -> Int {
  tubes.sum(tube => if tube.source == source { moved(tube.solution) } else { 0 })
}

pub spec fn taken(plan: Plan, source: Source) -> Int {
  taken_by(plan.intermediates, source) + taken_by(plan.targets, source)
}

// Those go by the pipettes' settings, in microliters. What follows allows for their error, and is
// in picoliters. It depends on `units` being ten-thousandths of a microliter, or 100 pL.
claim every error: FixedError { (error == 1) == (error.units == 10_000) }

// And on a percentage being counted in millionths of the whole, or 1 pL for each microliter.
claim every error: PercentError { (error == 1) == (error.units == 10_000) }

// How far one fill can be from its setting.
pub spec fn leeway(pipettes: [Pipette], transfer: Transfer) -> Int {
  pipette = pipettes.get(transfer.pipette) else return 0
  pipette.fixed_error.units * 100 + pipette.percent_error.units * transfer.volume
}

pub spec fn total_leeway(pipettes: [Pipette], transfers: [Transfer]) -> Int {
  claim result >= 0

  transfers.sum(transfer => leeway(pipettes, transfer) * transfer.times)
}

pub spec fn most_moved(job: Job, transfers: [Transfer]) -> Int {
  moved(transfers) * 1_000_000 + total_leeway(job.pipettes, transfers)
}

pub spec fn least_moved(job: Job, transfers: [Transfer]) -> Int {
  moved(transfers) * 1_000_000 - total_leeway(job.pipettes, transfers)
}

pub spec fn most_filled(job: Job, tube: Tube) -> Int {
  most_moved(job, tube.diluent) + most_moved(job, tube.solution)
}

pub spec fn least_filled(job: Job, tube: Tube) -> Int {
  least_moved(job, tube.diluent) + least_moved(job, tube.solution)
}

pub spec fn most_taken_by(job: Job, tubes: [Tube], source: Source) -> Int {
  tubes.sum(tube => if tube.source == source { most_moved(job, tube.solution) } else { 0 })
}

pub spec fn most_taken(job: Job, plan: Plan, source: Source) -> Int {
  most_taken_by(job, plan.intermediates, source) + most_taken_by(job, plan.targets, source)
}

pub spec fn can_be_measured(pipettes: [Pipette], transfer: Transfer) -> Bool {
  pipettes.get(transfer.pipette) is some(pipette)
    and pipette.min <= transfer.volume <= pipette.max
    and transfer.volume % pipette.step == 0
}

// `made` is how many intermediates there are when this tube is filled.
pub spec fn can_be_filled(job: Job, tube: Tube, made: Int) -> Bool {
  (every transfer in tube.diluent { can_be_measured(job.pipettes, transfer) })
    and (every transfer in tube.solution { can_be_measured(job.pipettes, transfer) })
    and moved(tube.solution) > 0
    and most_filled(job, tube) <= job.tube_capacity * 1_000_000
    and match tube.source {
      :stock => true
      :intermediate(at) => at < made
    }
}

// By the settings, a tube's concentration is the stock's, times `numerator` over `denominator`.
pub spec fn numerator(tube: Tube, earlier: [Tube]) -> Int {
  if tube.source is :intermediate(at) and at < earlier.size {
    moved(tube.solution) * numerator(earlier[at], earlier[..at])
  } else {
    moved(tube.solution)
  }
}

pub spec fn denominator(tube: Tube, earlier: [Tube]) -> Int {
  if tube.source is :intermediate(at) and at < earlier.size {
    filled(tube) * denominator(earlier[at], earlier[..at])
  } else {
    filled(tube)
  }
}

pub spec fn solution_at(job: Job, tube: Tube, extreme: Extreme) -> Int {
  match extreme {
    :weakest => least_moved(job, tube.solution)
    :strongest => most_moved(job, tube.solution)
  }
}

pub spec fn filled_at(job: Job, tube: Tube, extreme: Extreme) -> Int {
  match extreme {
    :weakest => least_moved(job, tube.solution) + most_moved(job, tube.diluent)
    :strongest => most_moved(job, tube.solution) + least_moved(job, tube.diluent)
  }
}

// The same at either extreme, counting the error in every tube that leads to this one.
pub spec fn numerator_at(job: Job, tube: Tube, earlier: [Tube], extreme: Extreme) -> Int {
  if tube.source is :intermediate(at) and at < earlier.size {
    solution_at(job, tube, extreme) * numerator_at(job, earlier[at], earlier[..at], extreme)
  } else {
    solution_at(job, tube, extreme)
  }
}

pub spec fn denominator_at(job: Job, tube: Tube, earlier: [Tube], extreme: Extreme) -> Int {
  if tube.source is :intermediate(at) and at < earlier.size {
    filled_at(job, tube, extreme) * denominator_at(job, earlier[at], earlier[..at], extreme)
  } else {
    filled_at(job, tube, extreme)
  }
}

// `is_close` depends on this. With another decimal place, every tolerance would be ten times wider.
claim every tolerance: Tolerance { (tolerance == 1) == (tolerance.units == 10_000) }

// This is |actual - wanted| <= wanted * percent / 100. A percentage is counted in ten-thousandths.
pub spec fn is_close(actual: Int, wanted: Int, tolerance: Tolerance) -> Bool {
  (actual - wanted).abs() * 100 * 10_000 <= wanted * tolerance.units
}

// The same for a share of `top` over `bottom`, with the denominators multiplied out.
pub spec fn is_near(target: Target, top: Int, bottom: Int) -> Bool {
  is_close(top * target.share.bottom(), target.share.top() * bottom, target.tolerance)
}

pub spec fn is_near_at(
  job: Job,
  target: Target,
  tube: Tube,
  earlier: [Tube],
  extreme: Extreme,
) -> Bool {
  is_near(
    target,
    numerator_at(job, tube, earlier, extreme),
    denominator_at(job, tube, earlier, extreme),
  )
}

pub spec fn intermediate_is_right(job: Job, plan: Plan, at: Int) -> Bool {
  plan.intermediates.get(at) is some(tube)
    and can_be_filled(job, tube, at)
    and least_filled(job, tube) - most_taken(job, plan, :intermediate(at))
      >= job.tube_remainder * 1_000_000
}

pub spec fn target_is_right(job: Job, plan: Plan, target: Target, tube: Tube) -> Bool {
  can_be_filled(job, tube, plan.intermediates.size)
    and least_filled(job, tube) >= (target.volume + job.tube_remainder) * 1_000_000
    and is_near_at(job, target, tube, plan.intermediates, :weakest)
    and is_near_at(job, target, tube, plan.intermediates, :strongest)
}

// The plan keeps every rule, as long as there's enough stock.
pub spec fn is_workable(job: Job, plan: Plan) -> Bool {
  plan.targets.size == job.targets.size
    and (every at in 0..plan.intermediates.size { intermediate_is_right(job, plan, at) })
    and (every at in 0..job.targets.size {
      target_is_right(job, plan, job.targets[at], plan.targets[at])
    })
}

// In whole microliters, rounded up.
pub spec fn stock_needed(job: Job, plan: Plan) -> Int {
  (most_taken(job, plan, :stock) + 999_999) / 1_000_000 + job.stock_remainder
}

pub spec fn keeps_all(job: Job, plan: Plan) -> Bool {
  is_workable(job, plan) and stock_needed(job, plan) <= job.stock_volume
}

// Scaling both amounts doesn't change whether they're close.
pub proof fn scaling_keeps_close(actual: Int, wanted: Int, tolerance: Tolerance, scale: Int) {
  require scale > 0
  claim is_close(actual * scale, wanted * scale, tolerance) == is_close(actual, wanted, tolerance)
}
