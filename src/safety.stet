// Checks a plan from any builder. The claims tie the check to safety_rules.stet.
import big { Integer }
import ./job { Job, Target, hundred_percent, picoliters_per_ul }
import ./plan { Extreme, Plan, Source, Transfer, Tube, error_in, volume_of }
import ./safety_rules as rules

pub type SafePlan { pub readonly job: Job, pub readonly plan: Plan }
  // **Safe.** No code can make one of these from a plan that breaks a rule.
  claim rules.keeps_all(@job, @plan)

pub type Violation =
  | wrong_target_count
  | bad_intermediate(Size)
  | bad_target(Size)
  | too_little_stock(needed: Int)

fn suits_its_pipette(job: Job, transfer: Transfer) -> Bool {
  pipette = job.pipettes.get(transfer.pipette) else return false
  pipette.min <= transfer.volume <= pipette.max and transfer.volume % pipette.step == 0
}

fn in_picoliters(volume: Int) -> i128 { i128(volume) * picoliters_per_ul }

fn most_moved(job: Job, transfers: [Transfer]) -> i128 {
  claim result == rules.most_moved(job, transfers)

  in_picoliters(volume_of(transfers)) + error_in(job.pipettes, transfers)
}

fn least_moved(job: Job, transfers: [Transfer]) -> i128 {
  claim result == rules.least_moved(job, transfers)

  in_picoliters(volume_of(transfers)) - error_in(job.pipettes, transfers)
}

pub fn least_filled(job: Job, tube: Tube) -> i128 {
  least_moved(job, tube.diluent) + least_moved(job, tube.solution)
}

fn most_drawn_by(job: Job, tubes: [Tube], source: Source) -> i128 {
  claim result == rules.most_taken_by(job, tubes, source)

  tubes.sum(tube => if tube.source == source { most_moved(job, tube.solution) } else { 0 })
}

fn most_drawn_from(job: Job, plan: Plan, source: Source) -> i128 {
  most_drawn_by(job, plan.intermediates, source) + most_drawn_by(job, plan.targets, source)
}

fn is_fillable(job: Job, tube: Tube, made: Int) -> Bool {
  claim result == rules.can_be_filled(job, tube, made)

  if tube.source is :intermediate(at) and at >= made { return false }

  tube.diluent.all(transfer => suits_its_pipette(job, transfer))
    and tube.solution.all(transfer => suits_its_pipette(job, transfer))
    and volume_of(tube.solution) > 0
    and most_moved(job, tube.diluent) + most_moved(job, tube.solution)
      <= in_picoliters(job.tube_capacity)
}

// Returns the numerator and the denominator of a tube's concentration over the stock's.
pub fn share_at(job: Job, tube: Tube, earlier: [Tube], extreme: Extreme) -> (Integer, Integer) {
  claim result.0.value() == rules.numerator_at(job, tube, earlier, extreme)
  claim result.1.value() == rules.denominator_at(job, tube, earlier, extreme)

  (solution, diluent) = match extreme {
    :weakest => (least_moved(job, tube.solution), most_moved(job, tube.diluent))
    :strongest => (most_moved(job, tube.solution), least_moved(job, tube.diluent))
  }

  part = Integer.from_i128(solution)
  whole = Integer.from_i128(solution + diluent)
  if tube.source is :intermediate(at) and at < earlier.size {
    (numerator, denominator) = share_at(job, earlier[at], earlier[..at], extreme)
    return (part.mul(numerator), whole.mul(denominator))
  }

  (part, whole)
}

fn is_on_target(job: Job, target: Target, tube: Tube, earlier: [Tube], extreme: Extreme) -> Bool {
  claim result == rules.is_near_at(job, target, tube, earlier, extreme)

  (numerator, denominator) = share_at(job, tube, earlier, extreme)
  actual = numerator.mul(target.share.denominator.to_integer())
  wanted = target.share.numerator.to_integer().mul(denominator)
  error = actual.sub(wanted).abs()
  error.mul_int(hundred_percent).compare(wanted.mul_int(target.tolerance.units)) <= 0
}

fn accepts_intermediate(job: Job, plan: Plan, at: Size) -> Bool {
  require at < plan.intermediates.size
  claim result == rules.intermediate_is_right(job, plan, at)

  tube = plan.intermediates[at]
  is_fillable(job, tube, at)
    and most_drawn_from(job, plan, :intermediate(at)) + in_picoliters(job.tube_remainder)
      <= least_filled(job, tube)
}

fn accepts_target(job: Job, plan: Plan, target: Target, tube: Tube) -> Bool {
  claim result == rules.target_is_right(job, plan, target, tube)

  is_fillable(job, tube, plan.intermediates.size)
    and in_picoliters(target.volume + job.tube_remainder) <= least_filled(job, tube)
    and is_on_target(job, target, tube, plan.intermediates, :weakest)
    and is_on_target(job, target, tube, plan.intermediates, :strongest)
}

pub fn check(job: Job, plan: Plan) -> SafePlan fails Violation {
  // **Exact.** A plan is refused if it breaks a rule, and only then.
  claim succeeds == rules.keeps_all(job, plan)
  claim if succeeds { result.job == job and result.plan == plan }

  // It's refused for too little stock only if that's all that it lacks.
  claim rules.is_workable(job, plan) == (succeeds or fails :too_little_stock(_))
  claim if fails :too_little_stock(needed) { needed == rules.stock_needed(job, plan) }

  if plan.targets.size != job.targets.size { fail Violation.wrong_target_count }

  for at in 0..plan.intermediates.size {
    invariant every done in 0..at { rules.intermediate_is_right(job, plan, done) }

    if not accepts_intermediate(job, plan, at) { fail Violation.bad_intermediate(at) }
  }

  for at, target in job.targets {
    if not accepts_target(job, plan, target, plan.targets[at]) { fail Violation.bad_target(at) }
  }

  // This comes last, so that it means that more stock is all that the plan lacks.
  drawn = most_drawn_from(job, plan, :stock)
  needed = Int((drawn + picoliters_per_ul - 1) / picoliters_per_ul) + job.stock_remainder
  if needed > job.stock_volume { fail Violation.too_little_stock(needed) }

  SafePlan { job, plan }
}

// Returns how much more stock the plan needs, or none if no amount would make it safe.
pub fn stock_lacking(job: Job, plan: Plan) -> Int? {
  claim (result is not none) == rules.is_workable(job, plan)

  _ = check(job, plan) catch violation {
    return if violation is :too_little_stock(needed) { needed - job.stock_volume } else { none }
  }

  0
}

// **Never dry.** Wherever someone stops among the targets, the stock and each intermediate still
// hold their remainders at worst, so no pipette draws air.
pub proof fn nothing_runs_dry_partway(safe: SafePlan, done: Size, at: Size) {
  require done <= safe.plan.targets.size

  spec plan = safe.plan

  claim safe.job.stock_volume * 1_000_000
      - rules.most_taken_by(safe.job, plan.intermediates, :stock)
      - rules.most_taken_by(safe.job, plan.targets[..done], :stock)
    >= safe.job.stock_remainder * 1_000_000

  claim if at < plan.intermediates.size {
    rules.least_filled(safe.job, plan.intermediates[at])
        - rules.most_taken_by(safe.job, plan.intermediates, :intermediate(at))
        - rules.most_taken_by(safe.job, plan.targets[..done], :intermediate(at))
      >= safe.job.tube_remainder * 1_000_000
  }
}

// **Never blank.** Every target has some of the stock in it, and is no stronger than the stock. So
// none meets its tolerance by having a concentration of zero over zero.
pub proof fn every_target_has_stock_in_it(safe: SafePlan, at: Size) {
  require at < safe.plan.targets.size

  claim 0
    < rules.numerator(safe.plan.targets[at], safe.plan.intermediates)
    <= rules.denominator(safe.plan.targets[at], safe.plan.intermediates)

  has_stock_in_it(safe.plan.targets[at], safe.plan.intermediates)
}

proof fn has_stock_in_it(tube: Tube, earlier: [Tube]) {
  require rules.moved(tube.solution) > 0
  require every other in earlier { rules.moved(other.solution) > 0 }
  claim 0 < rules.numerator(tube, earlier) <= rules.denominator(tube, earlier)

  if tube.source is :intermediate(at) and at < earlier.size {
    has_stock_in_it(earlier[at], earlier[..at])
  }
}
