// The ways to make a target from one level. The more error its source has, the more accurately the
// target has to be made, which usually takes more solution.
import ./batches { Batch, Spread, billion, max_factor, no_spread }
import ./fraction { Fraction }
import ./gauge { Gauge }
import ./job { Job, PositiveVolume, Target, have_error, hundred_percent, picoliters_per_ul }
import ./mixes { Mix }
import ./pipetting { can_measure }

// The batch makes the target from any tube of the level that stays within `allows`.
pub data Offer { batch: Batch, allows: Spread }

// Whether the batch is enough of the target, and within its tolerance however its own fills err,
// if it's made from a tube that stays within this spread of `source`.
pub spec fn serves(
  batch: Batch,
  job: Job,
  target: Target,
  source: Fraction,
  spread: Spread,
) -> Bool {
  made = source.top() * target.share.bottom() * hundred_percent
  wanted = target.share.top() * source.bottom() * billion
  batch.can_be_made(job)
    and batch.room(job) >= target.volume * picoliters_per_ul
    and spread.low * (made * batch.least_solution())
      >= wanted * (hundred_percent - target.tolerance.units) * batch.total_when_weakest()
    and spread.high * (made * batch.most_solution())
      <= wanted * (hundred_percent + target.tolerance.units) * batch.total_when_strongest()
}

pub spec fn all_serve(offers: [Offer], job: Job, target: Target, source: Fraction) -> Bool {
  every offer in offers { serves(offer.batch, job, target, source, offer.allows) }
}

// Returns none unless the batch can make the target from a source that has no error.
fn offer_of(job: Job, target: Target, source: Fraction, batch: Batch) -> Offer? {
  proved require batch.is_measured(job)
  claim if result is some(offer) { serves(offer.batch, job, target, source, offer.allows) }

  if not batch.fits(job) or batch.room(job) < target.volume * picoliters_per_ul { return none }

  made = source.numerator.mul(target.share.denominator).to_integer().mul_int(hundred_percent)
  wanted = target.share.numerator.mul(source.denominator).to_integer().mul_int(billion)
  low = try wanted
    .mul_int(hundred_percent - target.tolerance.units)
    .mul_int(batch.total_when_weakest())
    .div_rounded(made.mul_int(batch.least_solution()), :ceiling)
    ?.to_int()
  high = try wanted
    .mul_int(hundred_percent + target.tolerance.units)
    .mul_int(batch.total_when_strongest())
    .div_rounded(made.mul_int(batch.most_solution()), :floor)
    ?.to_int()
  if low > billion or high < billion { return none }

  Offer { batch, allows: Spread { low, high: min(high, max_factor) } }
}

// The dilutions that a target allows, and the least error that any volume has for its size. These
// floats only say where to look.
data Window { low: F64, high: F64, least_error: F64 }

// Returns by what factor the source could be off, either way. Below 1, the batch itself misses.
fn Window.margin(self, batch: Batch) -> F64 {
  weakest = F64(batch.least_solution()) / F64(batch.total_when_weakest())
  strongest = F64(batch.most_solution()) / F64(batch.total_when_strongest())
  min(weakest / @low, @high / strongest)
}

// Returns the least and the most diluent that could give this margin. `error` is the solution's.
fn Window.diluents(
  self,
  job: Job,
  target: Target,
  solution: Int,
  error: F64,
  margin: F64,
) -> (Int, Int) {
  least = F64(solution) - error
  most = F64(solution) + error
  first = max(most * (margin / @high - 1), F64(target.volume + job.tube_remainder) - least)
  last = min(least * (1 / (@low * margin) - 1), F64(job.tube_capacity) - most)
  slack = 1e-4  // More than the floats can be off.
  (
    (first / (1 - @least_error) - slack).ceil().to_int_clamped(0, job.tube_capacity),
    (last / (1 + @least_error) + slack).floor().to_int_clamped(-1, job.tube_capacity - solution),
  )
}

// Every volume is tried up to this many times the pipettes' grain. Larger ones are only sampled.
const all_tried_up_to = 2000

// Returns how far apart the volumes are tried around `volume`, to cover `span` in a few tries.
fn stride_for(job: Job, volume: Int, span: Int) -> Int {
  grain = pipetting.grain(job.pipettes)
  if volume <= all_tried_up_to * grain { grain } else { max(span / 32, 1).round_up(grain) }
}

// Returns the batch of this much solution that has the widest margin, if that's at least `margin`.
fn widest(
  job: Job,
  gauge: Gauge,
  target: Target,
  window: Window,
  solution: PositiveVolume,
  margin: F64,
) -> Batch? {
  require solution <= job.tube_capacity
  proved require gauge.is_for(job)
  claim if result is some(batch) { batch.is_measured(job) }

  // Most volumes can be ruled out before their own error is worked out.
  at_best = window.diluents(job, target, solution, F64(solution) * window.least_error, margin)
  if at_best.0 > at_best.1 or not can_measure(job.pipettes, solution) { return none }

  solution_error = gauge.error_for(job, solution)
  error = F64(solution_error) / F64(picoliters_per_ul)
  (first, last) = window.diluents(job, target, solution, error, margin)
  stride = stride_for(job, last, last - first)

  var best: Batch? = none, to_beat = margin
  for diluent in first.round_up(pipetting.grain(job.pipettes))..=last by stride {
    if not can_measure(job.pipettes, diluent) { continue }

    batch = Batch {
      mix: Mix { solution, total: solution + diluent },
      solution_error,
      diluent_error: gauge.error_for(job, diluent),
    }

    if window.margin(batch) > to_beat
        and batch.fits(job)
        and batch.room(job) >= target.volume * picoliters_per_ul {
      best = batch
      to_beat = window.margin(batch)
    }
  }

  best
}

// Each offer has to gain this share of the tolerance on the one before, which keeps the list short.
const least_gain = 0.002

// Returns offers that each take more solution than the one before, and allow a wider spread.
// `source` is a share of the stock.
pub fn for_target(job: Job, gauge: Gauge, target: Target, source: Fraction) -> List<Offer> {
  proved require gauge.is_for(job)
  claim all_serve(result, job, target, source)

  // No less solution than this would do, even with no error.
  first = mixes.for_target(job, target, source) else return []
  if not have_error(job.pipettes) {
    only = offer_of(job, target, source, Batch(job, gauge, first)) else return []
    return [only]
  }

  dilution = target.share.div(source).to_float()
  tolerance = F64(target.tolerance.units) / F64(hundred_percent)
  window = Window {
    low: dilution * (1 - tolerance),
    high: dilution * (1 + tolerance),
    least_error: pipetting.least_relative_error(job.pipettes, job.tube_capacity),
  }

  last = (F64(job.tube_capacity) * window.high).ceil().to_int_clamped(0, job.tube_capacity)
  var found = List<Offer>(), solution: Int = first.solution, margin = 1 - 1e-12
  while solution <= last {
    if widest(job, gauge, target, window, solution, margin) is some(batch)
        and offer_of(job, target, source, batch) is some(offer) {
      found.push(offer)
      if tolerance == 0 { break }
      margin = window.margin(batch) + least_gain * tolerance
    }

    solution += stride_for(job, solution, solution - first.solution)
  }

  found
}

// Returns the offer that takes the least solution from a tube with this spread.
pub fn best_for(offers: [Offer], spread: Spread) -> Batch? {
  claim if result is some(batch) {
    any offer in offers { offer.batch == batch and spread.is_within(offer.allows) }
  }

  offers.first_where(offer => spread.is_within(offer.allows))?.batch
}
