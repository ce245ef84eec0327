// Chooses the volumes for one dilution.
import ./fraction { Fraction, ratio }
import ./job { Job, PositiveVolume, Target, Tolerance, hundred_percent, max_volume }
import ./pipette_hints { grain, least_volume }
import ./pipetting { can_measure }
import ./pipetting_rules { are_transfers_for, is_measurable, tube_has_few_fills }
import ./plan { Source, Transfer, Tube }
import ./safety_rules { is_close, is_near }

// `solution` is diluted to `total`.
pub data Mix { solution: PositiveVolume, total: PositiveVolume } where solution <= total

pub spec fn Mix.can_be_made(self, job: Job) -> Bool {
  @total <= job.tube_capacity
    and is_measurable(job.pipettes, @solution)
    and is_measurable(job.pipettes, @total - @solution)
}

// Whether this mix of `source` is exactly `share`. Both are shares of the stock.
pub spec fn Mix.gives(self, share: Fraction, source: Fraction) -> Bool {
  share.equals(@solution * source.top(), @total * source.bottom())
}

// Whether this mix of `source` is enough of the target, and within its tolerance.
pub spec fn Mix.serves(self, job: Job, target: Target, source: Fraction) -> Bool {
  @can_be_made(job)
    and @total >= target.volume + job.tube_remainder
    and is_near(target, @solution * source.top(), @total * source.bottom())
}

pub spec fn Mix.is_as_strong_as(self, other: Mix) -> Bool {
  @solution * other.total == other.solution * @total
}

// Whether the transfers move the volume, with just the error that the search expects of it.
spec fn measures(transfers: [Transfer], job: Job, volume: Int) -> Bool {
  are_transfers_for(transfers, job.pipettes, volume) and every error: Int {
    if pipetting.is_error_for(job.pipettes, volume, error) {
      safety_rules.total_leeway(job.pipettes, transfers) == error
    }
  }
}

fn can_measure_both(job: Job, solution: Int, total: Int) -> Bool {
  can_measure(job.pipettes, solution) and can_measure(job.pipettes, total - solution)
}

// Returns the tube that makes this mix of `source`, unless one of its volumes can't be measured.
pub fn Mix.tube(self, job: Job, source: Source) -> Tube? {
  claim if @can_be_made(job) { result is not none }
  claim if result is some(tube) {
    tube.source == source
      and measures(tube.solution, job, @solution)
      and measures(tube.diluent, job, @total - @solution)
      and tube_has_few_fills(tube, job.pipettes)
  }

  Tube {
    source,
    diluent: try pipetting.transfers_for(job.pipettes, @total - @solution),
    solution: try pipetting.transfers_for(job.pipettes, @solution),
  }
}

// Returns a dilution in lowest terms, if that fits in a tube. Every exact mix is a multiple of it.
pub fn lowest_terms(job: Job, dilution: Fraction) -> Mix? {
  claim if result is some(mix) {
    mix.solution == dilution.top() and mix.total == dilution.bottom()
  }

  solution = try dilution.numerator.to_u64()
  total = try dilution.denominator.to_u64()
  if solution > total or total > u64(job.tube_capacity) { return none }

  Mix { solution: Int(solution), total: Int(total) }
}

fn Mix.times(self, job: Job, count: Int) -> Mix? {
  if not can_measure_both(job, @solution * count, @total * count) { return none }

  Mix { solution: @solution * count, total: @total * count }
}

// Returns the fewest multiples that make both the solution and any diluent large enough to measure.
fn Mix.least_count(self, job: Job) -> Int {
  smaller = if @solution == @total { @solution } else { min(@solution, @total - @solution) }
  least_volume(job.pipettes).ceil_div(smaller)
}

// Whether one of the counts that are tried leaves `usable`, and takes at most `available`.
//
// The two searches below skip counts, and their claims use this to show that they agree. If
// `largest_multiple` finds a mix, `smallest_multiple` finds one for any amount that it would leave,
// from no more solution. So a level that can fill a large tube can always make a smaller one.
spec fn Mix.can_leave(self, job: Job, usable: Int, available: Int) -> Bool {
  opaque
  any count in 1..=job.tube_capacity {
    @is_tried(job, count)
      and @total * count >= usable + job.tube_remainder
      and @solution * count <= available
  }
}

spec fn Mix.is_tried(self, job: Job, count: Int) -> Bool {
  job.pipettes.size > 0
    and count % grain(job.pipettes) == 0
    and count >= @least_count(job)
    and @total * count <= job.tube_capacity
    and is_measurable(job.pipettes, @solution * count)
    and is_measurable(job.pipettes, (@total - @solution) * count)
}

// Returns the smallest measurable multiple that fits in a tube and leaves `usable` to be drawn. The
// mix has to be in lowest terms, so only counts that are multiples of the grain can work.
pub fn Mix.smallest_multiple(self, job: Job, usable: PositiveVolume) -> Mix? {
  claim if result is some(mix) {
    mix.can_be_made(job) and mix.is_as_strong_as(self) and mix.total >= usable + job.tube_remainder
  }

  claim every room: Int, available: Int {
    if usable <= room and @can_leave(job, room, available) {
      result is some(mix) and mix.solution <= available
    }
  }

  stride = grain(job.pipettes)
  first = max((usable + job.tube_remainder).ceil_div(@total), @least_count(job))
  for count in first.round_up(stride)..=job.tube_capacity / @total by stride {
    invariant count % stride == 0
    invariant every less in first..count { not @is_tried(job, less) }

    if @times(job, count) is some(mix) { return mix }
  }

  none
}

// The same for the largest that takes at most `available`.
pub fn Mix.largest_multiple(self, job: Job, available: Int) -> Mix? {
  claim if result is some(mix) { @can_leave(job, mix.total - job.tube_remainder, available) }
  claim if result is some(mix) { mix.can_be_made(job) and mix.is_as_strong_as(self) }

  stride = grain(job.pipettes)
  last = min(job.tube_capacity / @total, available / @solution)
  for strides in reverse @least_count(job).ceil_div(stride)..last / stride + 1 {
    if @times(job, strides * stride) is some(mix) {
      prove @is_tried(job, strides * stride)
      return mix
    }
  }

  none
}

// The dilutions that a target allows. The floats are a little wider than the exact bounds, and only
// say where to look.
type Window { low: Fraction, high: Fraction, rough_low: F64, rough_high: F64, ideal: F64 }

spec fn Window.is_around(self, dilution: Fraction, tolerance: Tolerance) -> Bool {
  bottom = dilution.bottom() * hundred_percent
  @low.equals(dilution.top() * (hundred_percent - tolerance.units), bottom)
    and @high.equals(dilution.top() * (hundred_percent + tolerance.units), bottom)
}

spec fn Window.covers(self, solution: Int, total: Int) -> Bool {
  @low.top() * total <= solution * @low.bottom()
    and solution * @high.bottom() <= @high.top() * total
}

fn percent_of(whole: Fraction, units: Int) -> Fraction {
  claim result.equals(whole.top() * units, whole.bottom() * hundred_percent)

  percent = ratio(units, hundred_percent)
  part = whole.mul(percent)
  proof fraction.multiplies(
    part,
    whole,
    percent,
    whole.top(),
    whole.bottom(),
    units,
    hundred_percent,
  )
  part
}

fn Window.new(dilution: Fraction, target: Target) -> Window {
  claim result.is_around(dilution, target.tolerance)

  low = percent_of(dilution, hundred_percent - target.tolerance.units)
  high = percent_of(dilution, hundred_percent + target.tolerance.units)
  Window {
    low,
    high,
    rough_low: low.to_float() * (1 - 1e-12),
    rough_high: high.to_float() * (1 + 1e-12),
    ideal: dilution.to_float(),
  }
}

fn Window.has(self, dilution: Fraction) -> Bool {
  @low.is_at_most(dilution) and dilution.is_at_most(@high)
}

// Returns where to start looking. Any less solution would be too little to measure, wouldn't reach
// a total of `least`, or would take too little diluent to measure.
fn Window.least_solution(self, job: Job, least: Int) -> PositiveVolume {
  smallest = least_volume(job.pipettes)
  for_diluent = if @rough_high < 1 { F64(smallest) / (1 - @rough_low) } else { 0.0 }
  (max(F64(least), for_diluent) * @rough_low).to_int_clamped(smallest, max_volume)
}

// Returns the total, of at least `least`, that brings this much solution closest to the ideal.
fn best_total(job: Job, window: Window, solution: PositiveVolume, least: Int) -> Int? {
  claim if result is some(total) {
    max(least, solution) <= total <= job.tube_capacity
      and is_measurable(job.pipettes, solution)
      and is_measurable(job.pipettes, total - solution)
      and window.covers(solution, total)
  }

  beyond = job.tube_capacity + 1
  first = max(least, (F64(solution) / window.rough_high).ceil().to_int_clamped(solution, beyond))
  last = (F64(solution) / window.rough_low).floor().to_int_clamped(0, job.tube_capacity)
  if first > last or not can_measure(job.pipettes, solution) { return none }

  stride = grain(job.pipettes)
  ideal = (F64(solution) / window.ideal).round().to_int_clamped(first, last)
  nearest = (ideal + stride / 2) / stride * stride
  for distance in 0..=last - first + stride by stride {
    for total in [nearest - distance, nearest + distance] {
      if first <= total <= last
          and can_measure(job.pipettes, total - solution)
          and window.has(ratio(solution, total)) {
        return total
      }
    }
  }

  none
}

// Returns the mix that makes a target from the least solution. `source` is a share of the stock.
pub fn for_target(job: Job, target: Target, source: Fraction) -> Mix? {
  claim if result is some(mix) { mix.serves(job, target, source) }

  dilution = target.share.div(source)
  if target.tolerance == 0 {
    mix = try (try lowest_terms(job, dilution)).smallest_multiple(job, target.volume)
    proof close_dilution_is_near(target, source, dilution, mix.solution, mix.total)
    return mix
  }

  window = Window(dilution, target)
  if window.rough_low > 1 { return none }  // No dilution makes a source stronger.

  stride = grain(job.pipettes)
  least = target.volume + job.tube_remainder
  first = window.least_solution(job, least)
  last = (F64(job.tube_capacity) * window.rough_high).to_int_clamped(0, job.tube_capacity)
  for solution in first.round_up(stride)..=last by stride {
    if best_total(job, window, solution, least) is some(total) {
      proof covered_is_close(window, dilution, target.tolerance, solution, total)
      proof close_dilution_is_near(target, source, dilution, solution, total)
      return Mix { solution, total }
    }
  }

  none
}

proof fn covered_is_close(
  window: Window,
  dilution: Fraction,
  tolerance: Tolerance,
  solution: Int,
  total: Int,
) {
  require window.is_around(dilution, tolerance) and window.covers(solution, total)
  claim is_close(solution * dilution.bottom(), dilution.top() * total, tolerance)

  spec bottom = dilution.bottom() * hundred_percent
  fraction.same_order(
    window.low,
    dilution.top() * (hundred_percent - tolerance.units),
    bottom,
    solution,
    total,
  )
  fraction.same_order(
    window.high,
    dilution.top() * (hundred_percent + tolerance.units),
    bottom,
    solution,
    total,
  )
}

// A mix that's close to the dilution that a target needs from a source makes that target.
proof fn close_dilution_is_near(
  target: Target,
  source: Fraction,
  dilution: Fraction,
  solution: Int,
  total: Int,
) {
  spec top = target.share.top() * source.bottom()
  spec bottom = target.share.bottom() * source.top()

  require dilution.equals(top, bottom)
  require is_close(solution * dilution.bottom(), dilution.top() * total, target.tolerance)

  claim is_near(target, solution * source.top(), total * source.bottom())

  safety_rules.scaling_keeps_close(
    solution * dilution.bottom(),
    dilution.top() * total,
    target.tolerance,
    bottom,
  )
  safety_rules.scaling_keeps_close(
    solution * bottom,
    top * total,
    target.tolerance,
    dilution.bottom(),
  )
}

pub proof fn multiple_gives_the_same(multiple: Mix, mix: Mix, share: Fraction, source: Fraction) {
  require mix.gives(share, source) and multiple.is_as_strong_as(mix)
  claim multiple.gives(share, source)
}
