// Turns a volume into transfers that the pipettes can measure.
import ./job { Pipette, PositiveVolume, Volume, have_error }
import ./pipetting_rules {
  are_few, are_few_enough, are_transfers_for, can_fill, can_lead, can_lead_in, can_move, can_share,
  can_share_in, fills_in, is_measurable,
}
import ./plan { Transfer }
import ./ruled_out { ruled_out }
import ./safety_rules { total_leeway }

// `volume` is shared evenly among `fills` fills of one pipette.
data Portion { pipette: Size, volume: PositiveVolume, fills: PositiveVolume }

// One pipette moves the bulk of a volume, and a second may add what's left in one fill.
data Split { bulk: Portion, rest: Portion? }

spec fn Portion.is_right(self, pipettes: [Pipette]) -> Bool {
  pipettes.get(@pipette) is some(pipette) and can_fill(pipette, @fills, @volume)
}

spec fn Split.is_right(self, pipettes: [Pipette], volume: Int) -> Bool {
  @bulk.is_right(pipettes)
    and (if @rest is some(rest) { rest.is_right(pipettes) })
    and @bulk.volume + (@rest?.volume else 0) == volume
}

fn Split.fills(self) -> Int { @bulk.fills + (@rest?.fills else 0) }

// In picoliters. It doesn't depend on how the volume is shared among the fills.
fn Portion.error(self, pipettes: [Pipette]) -> Int {
  pipette = pipettes.get(@pipette) else return 0
  100 * pipette.fixed_error.units * @fills + pipette.percent_error.units * @volume
}

fn Split.error(self, pipettes: [Pipette]) -> Int {
  @bulk.error(pipettes) + if @rest is some(rest) { rest.error(pipettes) } else { 0 }
}

fn portion(pipettes: [Pipette], at: Size, volume: Int) -> Portion? {
  require at < pipettes.size
  claim (result is not none) == can_move(pipettes[at], volume)
  claim if result is some(found) { found.is_right(pipettes) and found.volume == volume }
  claim every fills: Int {
    if can_fill(pipettes[at], fills, volume) { result is some(found) and found.fills <= fills }
  }

  pipette = pipettes[at]
  if volume < pipette.min or volume % pipette.step != 0 { return none }

  fills = volume.ceil_div(pipette.max)
  if fills * pipette.min > volume { return none }

  prove can_fill(pipette, fills, volume) and fills <= volume
  Portion { pipette: at, volume, fills }
}

// Returns the largest volume up to `limit` that the pipette can move, or 0.
fn most_movable(pipette: Pipette, limit: Volume) -> Int {
  claim 0 <= result <= limit

  min(limit / pipette.step * pipette.step, limit / pipette.min * pipette.max)
}

// Returns the smallest from `limit` up.
fn least_movable(pipette: Pipette, limit: Volume) -> Int {
  claim result >= limit
  claim every less in limit..result { not can_move(pipette, less) }

  max(limit.round_up(pipette.step), limit.ceil_div(pipette.max) * pipette.min)
}

// Finds the smallest rest, from `least` up, that leaves a bulk that can be measured.
fn split_with_rest(
  pipettes: [Pipette],
  bulk_at: Size,
  rest_at: Size,
  volume: Volume,
  least: Int,
) -> Split? {
  require bulk_at < pipettes.size and rest_at < pipettes.size
  claim if result is some(split) { split.is_right(pipettes, volume) }
  claim every fills: Int {
    if result is some(split) and volume - least <= fills * pipettes[bulk_at].max {
      split.fills() <= fills + 1
    }
  }

  other = pipettes[rest_at]
  most = min(other.max, volume - pipettes[bulk_at].min)
  var rest = max(other.min, least.round_up(other.step))
  while rest <= most {
    invariant rest % other.step == 0 and rest >= other.min and rest >= least

    if portion(pipettes, bulk_at, volume - rest) is some(bulk) {
      return Split { bulk, rest: Portion { pipette: rest_at, volume: rest, fills: 1 } }
    }

    rest = (volume - most_movable(pipettes[bulk_at], volume - rest - 1)).round_up(other.step)
  }

  none
}

// Whether steps of the two dials could add up to the volume.
fn dials_can_meet(bulk: Pipette, other: Pipette, volume: Volume) -> Bool {
  claim result
    or every rest in 1..=volume { rest % other.step != 0 or (volume - rest) % bulk.step != 0 }

  volume % bulk.step.gcd(other.step) == 0
}

// Finds the largest rest, which leaves the fewest fills for the bulk.
fn quickest_between(pipettes: [Pipette], bulk_at: Size, rest_at: Size, volume: Volume) -> Split? {
  require bulk_at < pipettes.size and rest_at < pipettes.size
  claim (result is not none) == can_share(pipettes[bulk_at], pipettes[rest_at], volume)
  claim if result is some(split) { split.is_right(pipettes, volume) }
  claim every fills: Int {
    if can_share_in(pipettes[bulk_at], pipettes[rest_at], volume, fills) {
      result is some(split) and split.fills() <= fills
    }
  }

  // The loop would try every setting to find this out.
  other = pipettes[rest_at]
  if not dials_can_meet(pipettes[bulk_at], other, volume) { return none }

  var least_bulk = max(volume - other.max, 1)
  while least_bulk <= volume {
    invariant every less in 1..least_bulk {
      not (can_fill(other, 1, volume - less) and can_move(pipettes[bulk_at], less))
    }

    rest = (volume - least_movable(pipettes[bulk_at], least_bulk)) / other.step * other.step
    if rest < other.min { break }
    if portion(pipettes, bulk_at, volume - rest) is some(bulk) {
      return Split { bulk, rest: Portion { pipette: rest_at, volume: rest, fills: 1 } }
    }

    least_bulk = volume - rest + 1
  }

  none
}

// Returns the split with the fewest fills for each pipette, and for each pair.
fn quickest_splits(pipettes: [Pipette], volume: Volume) -> List<Split> {
  claim every split in result { split.is_right(pipettes, volume) }
  claim (result.size > 0) == any at in 0..pipettes.size { can_lead(pipettes, at, volume) }
  claim every at: Int, fills: Int {
    if can_lead_in(pipettes, at, volume, fills) {
      any split in result { split.fills() <= fills }
    }
  }

  var splits = List<Split>()
  for at in 0..pipettes.size {
    invariant every split in splits { split.is_right(pipettes, volume) }
    invariant (splits.size > 0) == any done in 0..at { can_lead(pipettes, done, volume) }
    invariant every done in 0..at {
      every fills: Int {
        if can_lead_in(pipettes, done, volume, fills) {
          any split in splits { split.fills() <= fills }
        }
      }
    }

    if portion(pipettes, at, volume) is some(bulk) { splits.push(Split { bulk, rest: none }) }
    spec had_some = splits.size > 0
    for other in 0..pipettes.size {
      invariant every done in 0..other {
        every fills: Int {
          if done != at and can_share_in(pipettes[at], pipettes[done], volume, fills) {
            any split in splits { split.fills() <= fills }
          }
        }
      }

      invariant (splits.size > 0)
        == (had_some or any done in 0..other {
          done != at and can_share(pipettes[at], pipettes[done], volume)
        })

      if other != at and quickest_between(pipettes, at, other, volume) is some(split) {
        splits.push(split)
      }
    }
  }

  splits
}

// The least error comes first, and then fewer fills.
fn Split.cost(self, pipettes: [Pipette]) -> (Int, Int) { (@error(pipettes), @fills()) }

// Returns the best split between the same pipettes that takes at most `fill_limit`. For each count
// of fills, the error is least when the rest is as large or as small as it can be.
fn most_accurate(pipettes: [Pipette], quickest: Split, volume: Volume, fill_limit: Int) -> Split {
  proved require quickest.is_right(pipettes, volume) and quickest.fills() <= fill_limit
  claim result.is_right(pipettes, volume) and result.fills() <= fill_limit
  claim if not have_error(pipettes) { result.cost(pipettes) <= (0, quickest.fills()) }

  bulk_at = quickest.bulk.pipette
  rest_at = quickest.rest?.pipette else return quickest
  var best = quickest, bulk_fills = fill_limit - 1
  while bulk_fills >= quickest.bulk.fills {
    invariant bulk_fills < fill_limit and best.fills() <= fill_limit

    least = max(volume - bulk_fills * pipettes[bulk_at].max, 0)
    found = split_with_rest(pipettes, bulk_at, rest_at, volume, least) else break
    if found.cost(pipettes) <= best.cost(pipettes) { best = found }
    bulk_fills = found.bulk.fills - 1
  }

  best
}

// Whether the rest does more than top the bulk up, and is no more accurate for it. To top up is to
// cover the bulk's last, partial fill, or else to add as little as possible.
fn Split.has_long_rest(self, pipettes: [Pipette], volume: Volume) -> Bool {
  rest = @rest else return false
  partial_fill = volume % pipettes[@bulk.pipette].max
  topped_up = split_with_rest(pipettes, @bulk.pipette, rest.pipette, volume, partial_fill)
    else split_with_rest(pipettes, @bulk.pipette, rest.pipette, volume, 0)
  topped_up is some(other)
    and other.fills() > @fills()
    and other.error(pipettes) == @error(pipettes)
}

// In a tie, one pipette comes before two, 736 + 3 before 3 + 736, and then the smaller pipette.
fn rank(pipettes: [Pipette], split: Split, volume: Volume) -> ((Int, Int), Bool, Bool, Int) {
  (
    split.cost(pipettes),
    split.rest is not none,
    split.has_long_rest(pipettes, volume),
    pipettes[split.bulk.pipette].max,
  )
}

// How many fills a volume may take for the sake of accuracy.
pub fn fills_allowed(fewest: Int) -> Int { 2 * fewest + 5 }

fn best_split(pipettes: [Pipette], volume: Volume) -> Split? {
  claim (result is not none) == any at in 0..pipettes.size { can_lead(pipettes, at, volume) }
  claim if result is some(split) { split.is_right(pipettes, volume) }
  claim if result is some(split) { are_few_enough(split.fills(), pipettes, volume) }

  quickest = quickest_splits(pipettes, volume)
  fill_limit = fills_allowed((try quickest.min_by(split => split.fills())).fills())
  splits = quickest
    .filter(split => split.fills() <= fill_limit)
    .map(split => most_accurate(pipettes, split, volume, fill_limit))

  try splits.min_by(split => rank(pipettes, split, volume))
}

fn chosen_error(pipettes: [Pipette], volume: Volume) -> Int? {
  (try best_split(pipettes, volume)).error(pipettes)
}

// Whether the transfers that are chosen for this volume can be off by this many picoliters in all.
pub spec fn is_error_for(pipettes: [Pipette], volume: Volume, error: Int) -> Bool {
  opaque
  if volume == 0 or not have_error(pipettes) { return error == 0 }

  chosen_error(pipettes, volume) == error
}

// Returns the error of a volume that can be measured, without working out its transfers.
pub fn error_for(pipettes: [Pipette], volume: Volume) -> Int {
  proved require is_measurable(pipettes, volume)
  claim is_error_for(pipettes, volume, result)

  if volume == 0 or not have_error(pipettes) { return 0 }

  chosen_error(pipettes, volume) else ruled_out("a volume can't be measured")
}

// Shared as evenly as the dial allows, a volume puts every fill within the pipette's range.
proof fn even_shares(pipette: Pipette, fills: Int, volume: Int) {
  require can_fill(pipette, fills, volume)

  spec step = pipette.step
  spec each = volume / step / fills
  spec larger = volume / step % fills

  claim pipette.min <= each * step <= pipette.max
  claim if larger > 0 { each * step + step <= pipette.max }
  claim each * step * fills + step * larger == volume

  prove fills * (pipette.min / step) <= volume / step <= fills * (pipette.max / step)
}

fn transfers_of(pipettes: [Pipette], part: Portion) -> List<Transfer> {
  proved require part.is_right(pipettes)
  claim are_transfers_for(result, pipettes, part.volume)
  claim total_leeway(pipettes, result) == part.error(pipettes)
  claim fills_in(result) == part.fills

  step = pipettes[part.pipette].step
  volume = part.volume / step / part.fills * step
  larger = part.volume / step % part.fills

  proof even_shares(pipettes[part.pipette], part.fills, part.volume)

  var transfers = List<Transfer>()
  if larger > 0 {
    transfers.push(Transfer { pipette: part.pipette, volume: volume + step, times: larger })
  }

  transfers.push(Transfer { pipette: part.pipette, volume, times: part.fills - larger })
  transfers
}

fn Split.transfers(self, pipettes: [Pipette], volume: Volume) -> List<Transfer> {
  proved require @is_right(pipettes, volume)
  claim are_transfers_for(result, pipettes, volume)
  claim total_leeway(pipettes, result) == @error(pipettes) and fills_in(result) == @fills()

  bulk = transfers_of(pipettes, @bulk)
  if @rest is some(rest) { bulk + transfers_of(pipettes, rest) } else { bulk }
}

// Whether `transfers_for` has an answer. The search asks this far more often, so it stops early.
pub fn can_measure(pipettes: [Pipette], volume: Volume) -> Bool {
  claim result == is_measurable(pipettes, volume)

  if volume == 0 { return true }
  for at in 0..pipettes.size {
    invariant every done in 0..at { not can_move(pipettes[done], volume) }

    if portion(pipettes, at, volume) is not none { return true }
  }

  for at in 0..pipettes.size {
    invariant every done in 0..at { not can_lead(pipettes, done, volume) }

    for other in 0..pipettes.size {
      if other != at and quickest_between(pipettes, at, other, volume) is not none { return true }
    }
  }

  false
}

pub fn transfers_for(pipettes: [Pipette], volume: Volume) -> List<Transfer>? {
  // **Agreed.** It has an answer exactly when `can_measure` says so, and the answer is right.
  claim (result is not none) == is_measurable(pipettes, volume)
  claim if result is some(transfers) { are_transfers_for(transfers, pipettes, volume) }
  claim every error: Int {
    if result is some(transfers) and is_error_for(pipettes, volume, error) {
      total_leeway(pipettes, transfers) == error
    }
  }

  // **Few fills.**
  claim if result is some(transfers) { are_few(transfers, pipettes) }

  if volume == 0 { return [] }

  (try best_split(pipettes, volume)).transfers(pipettes, volume)
}
