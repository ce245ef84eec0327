// The ways to make a target from one level. The more error its source has, the more accurately the
// target has to be made, which usually takes more solution.
import big
import ./batches { Batch, Spread, billion, max_factor, no_spread }
import ./fraction { Fraction }
import ./gauge { Gauge }
import ./job { Job, PositiveVolume, Target, have_error, hundred_percent, picoliters_per_ul }
import ./mixes { Mix }
import ./pipette_hints
import ./pipetting { can_measure }
import ./safety_rules

// The batch makes the target from any tube of the level that stays within `allows`.
pub data Offer { batch: Batch, allows: Spread }

// With a source that's `factor` billionths of its share, diluting `solution` to `total` gives
// `factor * made / wanted` millionths of the target's concentration.
spec fn made(target: Target, source: Fraction, solution: Int) -> Int {
  source.top() * target.share.bottom() * hundred_percent * solution
}

spec fn wanted(target: Target, source: Fraction, total: Int) -> Int {
  target.share.top() * source.bottom() * billion * total
}

// Whether the batch is enough of the target, and within its tolerance however its own fills err,
// if it's made from a tube that stays within this spread of `source`.
pub spec fn serves(
  batch: Batch,
  job: Job,
  target: Target,
  source: Fraction,
  spread: Spread,
) -> Bool {
  batch.can_be_made(job)
    and batch.room(job) >= target.volume * picoliters_per_ul
    and is_close_enough(batch, target, source, spread)
}

spec fn is_close_enough(batch: Batch, target: Target, source: Fraction, spread: Spread) -> Bool {
  opaque
  units = target.tolerance.units
  spread.low * made(target, source, batch.least_solution())
      >= (hundred_percent - units) * wanted(target, source, batch.total_when_weakest())
    and spread.high * made(target, source, batch.most_solution())
      <= (hundred_percent + units) * wanted(target, source, batch.total_when_strongest())
}

pub spec fn all_serve(offers: [Offer], job: Job, target: Target, source: Fraction) -> Bool {
  every offer in offers { serves(offer.batch, job, target, source, offer.allows) }
}

// Returns the factor by which the source can be off, for the target to be at this percentage.
fn factor_for(
  target: Target,
  source: Fraction,
  solution: Int,
  total: Int,
  percent: Int,
  rounding: Round,
) -> Int? {
  require solution > 0
  claim if result is some(factor) {
    big.is_rounded_quotient(
      factor,
      percent * wanted(target, source, total),
      made(target, source, solution),
      rounding,
    )
  }

  divisor = source.numerator.mul(target.share.denominator)
    .to_integer()
    .mul_int(hundred_percent)
    .mul_int(solution)
  whole =
    target.share.numerator.mul(source.denominator).to_integer().mul_int(billion).mul_int(total)
  (try whole.mul_int(percent).div_rounded(divisor, rounding)).to_int()
}

// Returns none unless the batch can make the target from a source that has no error.
fn offer_of(job: Job, target: Target, source: Fraction, batch: Batch) -> Offer? {
  proved require batch.is_measured(job)
  claim if result is some(offer) { serves(offer.batch, job, target, source, offer.allows) }

  if not batch.fits(job) or batch.room(job) < target.volume * picoliters_per_ul { return none }

  least = hundred_percent - target.tolerance.units
  most = hundred_percent + target.tolerance.units
  low = try factor_for(
    target,
    source,
    batch.least_solution(),
    batch.total_when_weakest(),
    least,
    :ceiling,
  )
  high = try factor_for(
    target,
    source,
    batch.most_solution(),
    batch.total_when_strongest(),
    most,
    :floor,
  )
  if low > billion or high < billion { return none }

  allows = Spread { low, high: min(high, max_factor) }
  proof fraction.scaling_keeps_order(allows.high, high, made(target, source, batch.most_solution()))
  Offer { batch, allows }
}

// Estimates, in floats, which batches are worth checking exactly. `low` and `high` are the
// dilutions that a target allows, and `least_error` is the least that any volume has for its size.
data Estimator { low: F64, high: F64, least_error: F64 }

// Returns by what factor the source could be off, either way. Below 1, the batch itself misses.
fn Estimator.margin(self, batch: Batch) -> F64 {
  weakest = F64(batch.least_solution()) / F64(batch.total_when_weakest())
  strongest = F64(batch.most_solution()) / F64(batch.total_when_strongest())
  min(weakest / @low, @high / strongest)
}

// Returns the least and the most diluent that could give this margin. `error` is the solution's.
fn Estimator.diluents(
  self,
  job: Job,
  target: Target,
  solution: Int,
  error: F64,
  margin: F64,
) -> (Int, Int) {
  least = F64(solution) - error
  most = F64(solution) + error
  first = max(most * (margin / @high - 1), F64(target.volume + job.tube_remainder) - least)
  last = min(least * (1 / (@low * margin) - 1), F64(job.tube_capacity) - most)
  slack = 1e-4  // More than the floats can be off.
  (
    (first / (1 - @least_error) - slack).ceil().to_int_clamped(0, job.tube_capacity),
    (last / (1 + @least_error) + slack).floor().to_int_clamped(-1, job.tube_capacity - solution),
  )
}

// Every volume is tried up to this many times the pipettes' grain. Larger ones are only sampled.
const all_tried_up_to = 2000

// Returns how far apart the volumes are tried around `volume`, to cover `span` in a few tries.
fn stride_for(job: Job, volume: Int, span: Int) -> Int {
  grain = pipette_hints.grain(job.pipettes)
  if volume <= all_tried_up_to * grain { grain } else { max(span / 32, 1).round_up(grain) }
}

// Returns the batch of this much solution that has the widest margin, if that's at least `margin`.
fn widest(
  job: Job,
  gauge: Gauge,
  target: Target,
  estimator: Estimator,
  solution: PositiveVolume,
  margin: F64,
) -> Batch? {
  require solution <= job.tube_capacity
  proved require gauge.is_for(job)
  claim if result is some(batch) { batch.is_measured(job) }

  // Most volumes can be ruled out before their own error is worked out.
  at_best = estimator.diluents(job, target, solution, F64(solution) * estimator.least_error, margin)
  if at_best.0 > at_best.1 or not can_measure(job.pipettes, solution) { return none }

  solution_error = gauge.error_for(job, solution)
  error = F64(solution_error) / F64(picoliters_per_ul)
  (first, last) = estimator.diluents(job, target, solution, error, margin)
  stride = stride_for(job, last, last - first)

  var best: Batch? = none, to_beat = margin
  for diluent in first.round_up(pipette_hints.grain(job.pipettes))..=last by stride {
    if not can_measure(job.pipettes, diluent) { continue }

    batch = Batch {
      mix: Mix { solution, total: solution + diluent },
      solution_error,
      diluent_error: gauge.error_for(job, diluent),
    }

    if estimator.margin(batch) > to_beat
        and batch.fits(job)
        and batch.room(job) >= target.volume * picoliters_per_ul {
      best = batch
      to_beat = estimator.margin(batch)
    }
  }

  best
}

// Each offer has to gain this share of the tolerance on the one before, which keeps the list short.
const least_gain = 0.002

// Returns offers that each take more solution than the one before, and allow a wider spread.
// `source` is a share of the stock.
pub fn for_target(job: Job, gauge: Gauge, target: Target, source: Fraction) -> List<Offer> {
  proved require gauge.is_for(job)
  claim all_serve(result, job, target, source)

  // No less solution than this would do, even with no error.
  first = mixes.for_target(job, target, source) else return []
  if not have_error(job.pipettes) {
    only = offer_of(job, target, source, Batch(job, gauge, first)) else return []
    return [only]
  }

  dilution = target.share.div(source).to_float()
  tolerance = F64(target.tolerance.units) / F64(hundred_percent)
  estimator = Estimator {
    low: dilution * (1 - tolerance),
    high: dilution * (1 + tolerance),
    least_error: pipette_hints.least_relative_error(job.pipettes, job.tube_capacity),
  }

  last = (F64(job.tube_capacity) * estimator.high).ceil().to_int_clamped(0, job.tube_capacity)
  var found = List<Offer>(), solution: Int = first.solution, margin = 1 - 1e-12
  while solution <= last {
    if widest(job, gauge, target, estimator, solution, margin) is some(batch)
        and offer_of(job, target, source, batch) is some(offer) {
      found.push(offer)
      if tolerance == 0 { break }
      margin = estimator.margin(batch) + least_gain * tolerance
    }

    solution += stride_for(job, solution, solution - first.solution)
  }

  found
}

// Returns the offer that takes the least solution from a tube with this spread.
pub fn best_for(offers: [Offer], spread: Spread) -> Batch? {
  claim every job: Job, target: Target, source: Fraction {
    if all_serve(offers, job, target, source) and result is some(batch) {
      serves(batch, job, target, source, spread)
    }
  }

  best = try offers.first_where(offer => spread.is_within(offer.allows))
  prove every job: Job, target: Target, source: Fraction {
    if serves(best.batch, job, target, source, best.allows) {
      serves(best.batch, job, target, source, spread)
    }
  } by {
    still_serves(best.batch, job, target, target, source, best.allows, spread)
  }

  best.batch
}

// A batch still serves if its source is more accurate, or the target's tolerance is wider.
pub proof fn still_serves(
  batch: Batch,
  job: Job,
  strict: Target,
  target: Target,
  source: Fraction,
  allows: Spread,
  spread: Spread,
) {
  require serves(batch, job, strict, source, allows) and spread.is_within(allows)
  require strict.share == target.share
    and strict.volume == target.volume
    and strict.tolerance <= target.tolerance
  claim serves(batch, job, target, source, spread)

  spec narrow = strict.tolerance.units
  spec wide = target.tolerance.units
  fraction.scaling_keeps_order(allows.low, spread.low, made(target, source, batch.least_solution()))
  fraction.scaling_keeps_order(
    spread.high,
    allows.high,
    made(target, source, batch.most_solution()),
  )
  fraction.scaling_keeps_order(
    hundred_percent - wide,
    hundred_percent - narrow,
    wanted(target, source, batch.total_when_weakest()),
  )
  fraction.scaling_keeps_order(
    hundred_percent + narrow,
    hundred_percent + wide,
    wanted(target, source, batch.total_when_strongest()),
  )
}

// Whatever a batch that serves a target really comes to, it's within the tolerance.
pub proof fn served_is_near(
  batch: Batch,
  job: Job,
  target: Target,
  source: Fraction,
  spread: Spread,
  top: Int,
  bottom: Int,
) {
  require serves(batch, job, target, source, spread)
    and batch.could_give(source, spread, top, bottom)
  claim safety_rules.is_near(target, top, bottom)

  spec below = source.bottom() * billion
  spec whole = target.share.bottom() * hundred_percent
  fraction.order_is_transitive(
    target.share.top() * (hundred_percent - target.tolerance.units),
    whole,
    batch.least_solution() * (source.top() * spread.low),
    batch.total_when_weakest() * below,
    top,
    bottom,
  )
  fraction.order_is_transitive(
    top,
    bottom,
    batch.most_solution() * (source.top() * spread.high),
    batch.total_when_strongest() * below,
    target.share.top() * (hundred_percent + target.tolerance.units),
    whole,
  )
}
