// Chooses the volumes for one dilution.
import ./fraction { Fraction, ratio }
import ./job { Job, PositiveVolume, Target, hundred_percent }
import ./pipetting { can_measure, grain, least_volume }

// `solution` is diluted to `total`.
pub data Mix { solution: PositiveVolume, total: PositiveVolume } where solution <= total

fn is_measurable(job: Job, solution: Int, total: Int) -> Bool {
  can_measure(job.pipettes, solution) and can_measure(job.pipettes, total - solution)
}

// Returns a dilution in lowest terms, if that fits in a tube. Every exact mix is a multiple of it.
pub fn lowest_terms(job: Job, dilution: Fraction) -> Mix? {
  solution = try dilution.numerator.to_u64()
  total = try dilution.denominator.to_u64()
  if solution > total or total > u64(job.tube_capacity) { return none }

  Mix { solution: Int(solution), total: Int(total) }
}

fn Mix.times(self, job: Job, count: Int) -> Mix? {
  if not is_measurable(job, @solution * count, @total * count) { return none }

  Mix { solution: @solution * count, total: @total * count }
}

// Returns the fewest multiples that make both the solution and any diluent large enough to measure.
fn Mix.least_count(self, job: Job) -> Int {
  smaller = if @solution == @total { @solution } else { min(@solution, @total - @solution) }
  least_volume(job.pipettes).ceil_div(smaller)
}

// Returns the smallest measurable multiple that fits in a tube and leaves `usable` to be drawn. The
// mix has to be in lowest terms, so only counts that are multiples of the grain can work.
pub fn Mix.smallest_multiple(self, job: Job, usable: PositiveVolume) -> Mix? {
  stride = grain(job.pipettes)
  first = max((usable + job.tube_remainder).ceil_div(@total), @least_count(job))
  for count in first.round_up(stride)..=job.tube_capacity / @total by stride {
    if @times(job, count) is some(mix) { return mix }
  }

  none
}

// The same for the largest that takes at most `available`.
pub fn Mix.largest_multiple(self, job: Job, available: Int) -> Mix? {
  stride = grain(job.pipettes)
  last = min(job.tube_capacity / @total, available / @solution)
  for strides in reverse @least_count(job).ceil_div(stride)..last / stride + 1 {
    if @times(job, strides * stride) is some(mix) { return mix }
  }

  none
}

// The dilutions that a target allows. The floats are a little wider than the exact bounds, and only
// say where to look.
type Window { low: Fraction, high: Fraction, rough_low: F64, rough_high: F64, ideal: F64 }

fn Window.new(dilution: Fraction, target: Target) -> Window {
  low = dilution.mul(ratio(hundred_percent - target.tolerance.units, hundred_percent))
  high = dilution.mul(ratio(hundred_percent + target.tolerance.units, hundred_percent))
  Window {
    low,
    high,
    rough_low: low.to_float() * (1 - 1e-12),
    rough_high: high.to_float() * (1 + 1e-12),
    ideal: dilution.to_float(),
  }
}

fn Window.has(self, dilution: Fraction) -> Bool {
  @low.is_at_most(dilution) and dilution.is_at_most(@high)
}

// Returns the total, of at least `least`, that brings this much solution closest to the ideal.
fn best_total(job: Job, window: Window, solution: PositiveVolume, least: Int) -> Int? {
  beyond = job.tube_capacity + 1
  first = max(least, (F64(solution) / window.rough_high).ceil().to_int_clamped(solution, beyond))
  last = (F64(solution) / window.rough_low).floor().to_int_clamped(0, job.tube_capacity)
  if first > last or not can_measure(job.pipettes, solution) { return none }

  ideal = (F64(solution) / window.ideal).round().to_int_clamped(first, last)
  for distance in 0..=last - first {
    for total in [ideal - distance, ideal + distance] {
      if first <= total <= last
          and can_measure(job.pipettes, total - solution)
          and window.has(ratio(solution, total)) {
        return total
      }
    }
  }

  none
}

// Returns the mix that makes a target from the least solution. `source` is a share of the stock.
pub fn for_target(job: Job, target: Target, source: Fraction) -> Mix? {
  dilution = target.share.div(source)
  if target.tolerance == 0 {
    return (try lowest_terms(job, dilution)).smallest_multiple(job, target.volume)
  }

  window = Window(dilution, target)
  least = target.volume + job.tube_remainder
  first = (F64(least) * window.rough_low).to_int_clamped(0, job.tube_capacity)
  last = (F64(job.tube_capacity) * window.rough_high).to_int_clamped(0, job.tube_capacity)
  for solution in max(first, least_volume(job.pipettes))..=last {
    if best_total(job, window, solution, least) is some(total) { return Mix { solution, total } }
  }

  none
}
