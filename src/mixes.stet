// Chooses the volumes for one dilution.
import ./fraction { Fraction, ratio }
import ./job { Job, PositiveVolume, Target, hundred_percent }
import ./pipetting { can_measure }

// `solution` is diluted to `total`.
pub data Mix { solution: PositiveVolume, total: PositiveVolume } where solution <= total

fn is_measurable(job: Job, solution: Int, total: Int) -> Bool {
  can_measure(job.pipettes, solution) and can_measure(job.pipettes, total - solution)
}

fn least_transfer(job: Job) -> Int {
  smallest = job.pipettes.min_by(pipette => pipette.min) else panic("a job has a pipette")
  smallest.min
}

// Returns a dilution in lowest terms, if that fits in a tube. Every exact mix is a multiple of it.
pub fn lowest_terms(job: Job, dilution: Fraction) -> Mix? {
  solution = try dilution.numerator.to_u64()
  total = try dilution.denominator.to_u64()
  if solution > total or total > u64(job.tube_capacity) { return none }

  Mix { solution: Int(solution), total: Int(total) }
}

fn Mix.times(self, job: Job, count: Int) -> Mix? {
  if not is_measurable(job, @solution * count, @total * count) { return none }

  Mix { solution: @solution * count, total: @total * count }
}

// Returns the smallest measurable multiple that fits in a tube and leaves `usable` to be drawn.
pub fn Mix.smallest_multiple(self, job: Job, usable: PositiveVolume) -> Mix? {
  for count in (usable + job.tube_remainder).ceil_div(@total)..=job.tube_capacity / @total {
    if @times(job, count) is some(mix) { return mix }
  }

  none
}

// Returns the largest measurable multiple that fits in a tube and takes at most `available`.
pub fn Mix.largest_multiple(self, job: Job, available: Int) -> Mix? {
  for count in reverse 1..min(job.tube_capacity / @total, available / @solution) + 1 {
    if @times(job, count) is some(mix) { return mix }
  }

  none
}

// The dilutions that a target allows. The floats are a little wider than the exact bounds, and only
// say where to look.
type Window { low: Fraction, high: Fraction, rough_low: F64, rough_high: F64, ideal: F64 }

fn Window.new(dilution: Fraction, target: Target) -> Window {
  low = dilution.mul(ratio(hundred_percent - target.tolerance.units, hundred_percent))
  high = dilution.mul(ratio(hundred_percent + target.tolerance.units, hundred_percent))
  Window {
    low,
    high,
    rough_low: low.to_float() * (1 - 1e-12),
    rough_high: high.to_float() * (1 + 1e-12),
    ideal: dilution.to_float(),
  }
}

fn Window.has(self, dilution: Fraction) -> Bool {
  @low.is_at_most(dilution) and dilution.is_at_most(@high)
}

// Returns the total, of at least `least`, that brings this much solution closest to the ideal.
fn best_total(job: Job, window: Window, solution: PositiveVolume, least: Int) -> Int? {
  beyond = job.tube_capacity + 1
  first = max(least, (F64(solution) / window.rough_high).ceil().to_int_clamped(solution, beyond))
  last = (F64(solution) / window.rough_low).floor().to_int_clamped(0, job.tube_capacity)
  if first > last or not can_measure(job.pipettes, solution) { return none }

  ideal = (F64(solution) / window.ideal).round().to_int_clamped(first, last)
  for distance in 0..=last - first {
    for total in [ideal - distance, ideal + distance] {
      if first <= total <= last
          and can_measure(job.pipettes, total - solution)
          and window.has(ratio(solution, total)) {
        return total
      }
    }
  }

  none
}

// Returns the mix that makes a target from the least solution. `source` is a share of the stock.
pub fn for_target(job: Job, target: Target, source: Fraction) -> Mix? {
  dilution = target.share.div(source)
  if target.tolerance == 0 {
    return (try lowest_terms(job, dilution)).smallest_multiple(job, target.volume)
  }

  window = Window(dilution, target)
  least = target.volume + job.tube_remainder
  first = (F64(least) * window.rough_low).to_int_clamped(0, job.tube_capacity)
  last = (F64(job.tube_capacity) * window.rough_high).to_int_clamped(0, job.tube_capacity)
  for solution in max(first, least_transfer(job))..=last {
    if best_total(job, window, solution, least) is some(total) { return Mix { solution, total } }
  }

  none
}
