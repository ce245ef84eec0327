// Finds the ways to split a volume between the fills of one pipette, and one fill of a second.
import ./job { Pipette, PositiveVolume, Volume, fill_error }
import ./pipetting_rules { can_fill, can_lead, can_lead_in, can_move, can_share, can_share_in }

// `volume` is shared evenly among `fills` fills of one pipette.
pub data Portion { pipette: Size, volume: PositiveVolume, fills: PositiveVolume }

// One pipette moves the bulk of a volume, and a second may add what's left in one fill.
pub data Split { bulk: Portion, rest: Portion? }

pub spec fn Portion.is_right(self, pipettes: [Pipette]) -> Bool {
  pipettes.get(@pipette) is some(pipette) and can_fill(pipette, @fills, @volume)
}

pub spec fn Split.is_right(self, pipettes: [Pipette], volume: Int) -> Bool {
  @bulk.is_right(pipettes)
    and (if @rest is some(rest) { rest.is_right(pipettes) })
    and @bulk.volume + (@rest?.volume else 0) == volume
}

pub fn Split.fills(self) -> Int { @bulk.fills + (@rest?.fills else 0) }

// In picoliters. Each fill has the fixed error, and the percentage is of them all, so it doesn't
// matter how the volume is shared among them.
pub fn Portion.error(self, pipettes: [Pipette]) -> Int {
  pipette = pipettes.get(@pipette) else return 0
  @fills * fill_error(pipette.fixed_error, 0, 0) + fill_error(0, pipette.percent_error, @volume)
}

pub fn Split.error(self, pipettes: [Pipette]) -> Int {
  @bulk.error(pipettes) + if @rest is some(rest) { rest.error(pipettes) } else { 0 }
}

pub fn portion(pipettes: [Pipette], at: Size, volume: Int) -> Portion? {
  require at < pipettes.size
  claim (result is not none) == can_move(pipettes[at], volume)
  claim if result is some(found) { found.is_right(pipettes) and found.volume == volume }
  claim every fills: Int {
    if can_fill(pipettes[at], fills, volume) { result is some(found) and found.fills <= fills }
  }

  pipette = pipettes[at]
  if volume < pipette.min or volume % pipette.step != 0 { return none }

  fills = volume.ceil_div(pipette.max)
  if fills * pipette.min > volume { return none }

  prove can_fill(pipette, fills, volume) and fills <= volume
  Portion { pipette: at, volume, fills }
}

// Returns the largest volume up to `limit` that the pipette can move, or 0.
fn most_movable(pipette: Pipette, limit: Volume) -> Int {
  claim 0 <= result <= limit

  min(limit / pipette.step * pipette.step, limit / pipette.min * pipette.max)
}

// Returns the smallest from `limit` up.
fn least_movable(pipette: Pipette, limit: Volume) -> Int {
  claim result >= limit
  claim every less in limit..result { not can_move(pipette, less) }

  max(limit.round_up(pipette.step), limit.ceil_div(pipette.max) * pipette.min)
}

// Returns the split between these pipettes that has the smallest rest, from `least` up.
pub fn with_smallest_rest(
  pipettes: [Pipette],
  bulk_at: Size,
  rest_at: Size,
  volume: Volume,
  least: Int,
) -> Split? {
  require bulk_at < pipettes.size and rest_at < pipettes.size
  claim if result is some(split) { split.is_right(pipettes, volume) }
  claim every fills: Int {
    if result is some(split) and volume - least <= fills * pipettes[bulk_at].max {
      split.fills() <= fills + 1
    }
  }

  other = pipettes[rest_at]
  most = min(other.max, volume - pipettes[bulk_at].min)
  var rest = max(other.min, least.round_up(other.step))
  while rest <= most {
    invariant rest % other.step == 0 and rest >= other.min and rest >= least

    if portion(pipettes, bulk_at, volume - rest) is some(bulk) {
      return Split { bulk, rest: Portion { pipette: rest_at, volume: rest, fills: 1 } }
    }

    rest = (volume - most_movable(pipettes[bulk_at], volume - rest - 1)).round_up(other.step)
  }

  none
}

// Whether steps of the two dials could add up to the volume.
fn dials_can_meet(bulk: Pipette, other: Pipette, volume: Volume) -> Bool {
  claim result
    or every rest in 1..=volume { rest % other.step != 0 or (volume - rest) % bulk.step != 0 }

  volume % bulk.step.gcd(other.step) == 0
}

// Returns the split between these pipettes that has the largest rest, and so the fewest fills.
pub fn with_largest_rest(
  pipettes: [Pipette],
  bulk_at: Size,
  rest_at: Size,
  volume: Volume,
) -> Split? {
  require bulk_at < pipettes.size and rest_at < pipettes.size
  claim (result is not none) == can_share(pipettes[bulk_at], pipettes[rest_at], volume)
  claim if result is some(split) { split.is_right(pipettes, volume) }
  claim every fills: Int {
    if can_share_in(pipettes[bulk_at], pipettes[rest_at], volume, fills) {
      result is some(split) and split.fills() <= fills
    }
  }

  // The loop would try every setting to find this out.
  other = pipettes[rest_at]
  if not dials_can_meet(pipettes[bulk_at], other, volume) { return none }

  var least_bulk = max(volume - other.max, 1)
  while least_bulk <= volume {
    invariant every less in 1..least_bulk {
      not (can_fill(other, 1, volume - less) and can_move(pipettes[bulk_at], less))
    }

    rest = (volume - least_movable(pipettes[bulk_at], least_bulk)) / other.step * other.step
    if rest < other.min { break }
    if portion(pipettes, bulk_at, volume - rest) is some(bulk) {
      return Split { bulk, rest: Portion { pipette: rest_at, volume: rest, fills: 1 } }
    }

    least_bulk = volume - rest + 1
  }

  none
}

// Returns the split with the fewest fills for each pipette, and for each pair.
pub fn quickest_splits(pipettes: [Pipette], volume: Volume) -> List<Split> {
  claim every split in result { split.is_right(pipettes, volume) }
  claim (result.size > 0) == any at in 0..pipettes.size { can_lead(pipettes, at, volume) }
  claim every at: Int, fills: Int {
    if can_lead_in(pipettes, at, volume, fills) {
      any split in result { split.fills() <= fills }
    }
  }

  var splits = List<Split>()
  for at in 0..pipettes.size {
    invariant every split in splits { split.is_right(pipettes, volume) }
    invariant (splits.size > 0) == any done in 0..at { can_lead(pipettes, done, volume) }
    invariant every done in 0..at {
      every fills: Int {
        if can_lead_in(pipettes, done, volume, fills) {
          any split in splits { split.fills() <= fills }
        }
      }
    }

    if portion(pipettes, at, volume) is some(bulk) { splits.push(Split { bulk, rest: none }) }
    spec had_some = splits.size > 0
    for other in 0..pipettes.size {
      invariant every done in 0..other {
        every fills: Int {
          if done != at and can_share_in(pipettes[at], pipettes[done], volume, fills) {
            any split in splits { split.fills() <= fills }
          }
        }
      }

      invariant (splits.size > 0)
        == (had_some or any done in 0..other {
          done != at and can_share(pipettes[at], pipettes[done], volume)
        })

      if other != at and with_largest_rest(pipettes, at, other, volume) is some(split) {
        splits.push(split)
      }
    }
  }

  splits
}
