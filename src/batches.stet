// A mix as the pipettes really make it, and how far that can take a tube from its concentration.
import ./fraction { Fraction, in_order }
import ./gauge { Gauge }
import ./job { Job, PositiveVolume, picoliters_per_ul }
import ./mixes { Mix }
import ./pipetting { is_error_for }

pub const billion = 1_000_000_000

// In billionths. The limit keeps its product with two volumes in range.
pub const max_factor = 1000 * billion
pub type Factor = Int where 0 <= it <= max_factor

// A tube's real concentration is from `low` to `high` times the one that its settings give.
pub data Spread { low: Factor, high: Factor }

pub const no_spread = Spread { low: billion, high: billion }

pub fn Spread.is_within(self, other: Spread) -> Bool { other.low <= @low and @high <= other.high }

// The errors are the most that each liquid can be off. They and every amount below are picoliters.
pub data Batch { mix: Mix, solution_error: Size, diluent_error: Size }
  where solution_error < mix.solution * picoliters_per_ul,
    diluent_error <= (mix.total - mix.solution) * picoliters_per_ul

pub fn Batch.most_solution(self) -> Int { @mix.solution * picoliters_per_ul + @solution_error }
pub fn Batch.least_solution(self) -> Int { @mix.solution * picoliters_per_ul - @solution_error }

pub fn Batch.most_total(self) -> Int {
  @mix.total * picoliters_per_ul + @solution_error + @diluent_error
}

pub fn Batch.total_when_strongest(self) -> Int {
  @mix.total * picoliters_per_ul + @solution_error - @diluent_error
}

pub fn Batch.total_when_weakest(self) -> Int {
  @mix.total * picoliters_per_ul - @solution_error + @diluent_error
}

// How much is sure to be there, above the remainder.
pub fn Batch.room(self, job: Job) -> Int {
  (@mix.total - job.tube_remainder) * picoliters_per_ul - @solution_error - @diluent_error
}

pub fn Batch.fits(self, job: Job) -> Bool { @most_total() <= job.tube_capacity * picoliters_per_ul }

pub spec fn Batch.is_measured(self, job: Job) -> Bool {
  @mix.can_be_made(job)
    and is_error_for(job.pipettes, @mix.solution, @solution_error)
    and is_error_for(job.pipettes, @mix.total - @mix.solution, @diluent_error)
}

pub spec fn Batch.can_be_made(self, job: Job) -> Bool { @is_measured(job) and @fits(job) }

pub fn Batch.new(job: Job, gauge: Gauge, mix: Mix) -> Batch {
  proved require mix.can_be_made(job)
  claim result.mix == mix and if gauge.is_for(job) { result.is_measured(job) }

  Batch {
    mix,
    solution_error: gauge.error_for(job, mix.solution),
    diluent_error: gauge.error_for(job, mix.total - mix.solution),
  }
}

// Whether the batch stays within `spread`, if the tube that it's made from stays within `source`.
pub fn Batch.keeps(self, source: Spread, spread: Spread) -> Bool {
  i128(source.low) * @least_solution() * @mix.total
      >= i128(spread.low) * @total_when_weakest() * @mix.solution
    and i128(source.high) * @most_solution() * @mix.total
      <= i128(spread.high) * @total_when_strongest() * @mix.solution
}

// Returns the narrowest spread that the batch keeps, unless that's absurdly wide.
pub fn Batch.spread_from(self, source: Spread) -> Spread? {
  claim if result is some(spread) { @keeps(source, spread) }

  low = i128(source.low) * @least_solution() * @mix.total
    / (i128(@total_when_weakest()) * @mix.solution)
  divisor = i128(@total_when_strongest()) * @mix.solution
  high = (i128(source.high) * @most_solution() * @mix.total + divisor - 1) / divisor
  if high > max_factor { return none }

  Spread { low: Int(low), high: Int(high) }
}

// Returns a multiple of a dilution that takes at least `aliquot` microliters, fits in a tube, and
// has just enough room for `load`. The dilution has to be in lowest terms.
pub fn smallest(
  job: Job,
  gauge: Gauge,
  dilution: Mix,
  aliquot: PositiveVolume,
  load: Int,
) -> Batch? {
  claim if gauge.is_for(job) and result is some(batch) {
    batch.can_be_made(job) and batch.mix.is_as_strong_as(dilution) and batch.room(job) >= load
  }

  var usable = max(load.ceil_div(picoliters_per_ul), 1)
  if aliquot > dilution.solution {
    usable = max(usable, aliquot.ceil_div(dilution.solution) * dilution.total - job.tube_remainder)
  }

  while usable <= job.tube_capacity {
    batch = Batch(job, gauge, try dilution.smallest_multiple(job, usable))
    if not batch.fits(job) { return none }

    lacking = load - batch.room(job)
    if lacking <= 0 { return batch }
    usable = batch.mix.total - job.tube_remainder + lacking.ceil_div(picoliters_per_ul)
  }

  none
}

// Returns a multiple that only just fits in a tube, or takes nearly all that's `available`.
pub fn largest(job: Job, gauge: Gauge, dilution: Mix, available: Int) -> Batch? {
  claim if gauge.is_for(job) and result is some(batch) {
    batch.can_be_made(job)
      and batch.mix.is_as_strong_as(dilution)
      and batch.most_solution() <= available
  }

  var limit = available / picoliters_per_ul
  loop {
    batch = Batch(job, gauge, try dilution.largest_multiple(job, limit))
    if batch.fits(job) and batch.most_solution() <= available { return batch }

    // A smaller batch has about the same error for its size.
    share = min(
      F64(available) / F64(batch.most_solution()),
      F64(job.tube_capacity * picoliters_per_ul) / F64(batch.most_total()),
    )

    limit = (F64(batch.mix.solution) * share).ceil().to_int_clamped(0, batch.mix.solution - 1)
  }
}

// Whether `top` over `bottom` is within this spread of the share.
pub spec fn Spread.covers(self, share: Fraction, top: Int, bottom: Int) -> Bool {
  in_order(share.top() * @low, share.bottom() * billion, top, bottom)
    and in_order(top, bottom, share.top() * @high, share.bottom() * billion)
}

// Whether `solution` in `total` is between the weakest and the strongest that the batch can be.
pub spec fn Batch.could_be(self, solution: Int, total: Int) -> Bool {
  in_order(@least_solution(), @total_when_weakest(), solution, total)
    and in_order(solution, total, @most_solution(), @total_when_strongest())
}

// Whether `top` over `bottom` is between the extremes of this batch of a source within the spread.
pub spec fn Batch.could_give(
  self,
  source: Fraction,
  spread: Spread,
  top: Int,
  bottom: Int,
) -> Bool {
  below = source.bottom() * billion
  in_order(
    @least_solution() * (source.top() * spread.low),
    @total_when_weakest() * below,
    top,
    bottom,
  )
    and in_order(
      top,
      bottom,
      @most_solution() * (source.top() * spread.high),
      @total_when_strongest() * below,
    )
}

pub proof fn errors_compound(
  batch: Batch,
  source: Fraction,
  spread: Spread,
  solution: Int,
  total: Int,
  top: Int,
  bottom: Int,
) {
  require batch.could_be(solution, total) and spread.covers(source, top, bottom)
  claim batch.could_give(source, spread, solution * top, total * bottom)

  spec below = source.bottom() * billion
  fraction.products_keep_order(
    batch.least_solution(),
    batch.total_when_weakest(),
    solution,
    total,
    source.top() * spread.low,
    below,
    top,
    bottom,
  )
  fraction.products_keep_order(
    solution,
    total,
    batch.most_solution(),
    batch.total_when_strongest(),
    top,
    bottom,
    source.top() * spread.high,
    below,
  )
}

// If one dilution, times its factor, is on one side of another, so is what each makes of a source.
proof fn same_side(
  made: Fraction,
  source: Fraction,
  mix: Mix,
  solution: Int,
  total: Int,
  factor: Int,
  limit: Int,
) {
  require mix.gives(made, source) and total > 0

  spec real = solution * (source.top() * factor) * (made.bottom() * billion)
  spec bound = made.top() * limit * (total * (source.bottom() * billion))
  spec gap = factor * solution * mix.total - limit * total * mix.solution

  claim (if gap <= 0 { real <= bound }) and (if gap >= 0 { real >= bound })

  spec scale = source.top() * made.bottom() * billion
  fraction.same_sign(real - bound, mix.total, gap, scale)
}

pub proof fn stays_within(
  batch: Batch,
  source: Fraction,
  from: Spread,
  made: Fraction,
  spread: Spread,
  top: Int,
  bottom: Int,
) {
  require batch.mix.gives(made, source) and batch.keeps(from, spread)
  require batch.could_give(source, from, top, bottom)
  claim spread.covers(made, top, bottom)

  spec least = batch.least_solution()
  spec most = batch.most_solution()
  spec weakest = batch.total_when_weakest()
  spec strongest = batch.total_when_strongest()
  spec below = source.bottom() * billion
  same_side(made, source, batch.mix, least, weakest, from.low, spread.low)
  same_side(made, source, batch.mix, most, strongest, from.high, spread.high)
  fraction.order_is_transitive(
    made.top() * spread.low,
    made.bottom() * billion,
    least * (source.top() * from.low),
    weakest * below,
    top,
    bottom,
  )
  fraction.order_is_transitive(
    top,
    bottom,
    most * (source.top() * from.high),
    strongest * below,
    made.top() * spread.high,
    made.bottom() * billion,
  )
}
