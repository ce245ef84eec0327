// Turns a volume into transfers that the pipettes can measure.
import ./job { Pipette, PositiveVolume, Volume }
import ./plan { Transfer }

// `volume` is shared evenly among `fills` fills of one pipette.
data Portion { pipette: Size, volume: PositiveVolume, fills: PositiveVolume }

// One pipette moves the bulk of a volume, and a second may add what's left in one fill.
data Split { bulk: Portion, rest: Portion? }

fn Split.fills(self) -> Int { @bulk.fills + (@rest?.fills else 0) }

fn portion(pipettes: [Pipette], at: Size, volume: Int) -> Portion? {
  pipette = pipettes[at]
  if volume < pipette.min or volume % pipette.step != 0 { return none }

  fills = volume.ceil_div(pipette.max)
  if fills * pipette.min > volume { return none }

  Portion { pipette: at, volume, fills }
}

// Finds the smallest rest, from `least` up, that leaves a bulk that can be measured.
fn split_with_rest(
  pipettes: [Pipette],
  bulk_at: Size,
  rest_at: Size,
  volume: Volume,
  least: Int,
) -> Split? {
  other = pipettes[rest_at]
  most = min(other.max, volume - pipettes[bulk_at].min)
  for rest in max(other.min, least.round_up(other.step))..=most by other.step {
    if portion(pipettes, bulk_at, volume - rest) is some(bulk) {
      return Split { bulk, rest: Portion { pipette: rest_at, volume: rest, fills: 1 } }
    }
  }

  none
}

fn split_between(pipettes: [Pipette], bulk_at: Size, rest_at: Size, volume: Volume) -> Split? {
  // A rest that covers the bulk's last, partial fill saves that fill.
  partial_fill = volume % pipettes[bulk_at].max
  split_with_rest(pipettes, bulk_at, rest_at, volume, partial_fill)
    else split_with_rest(pipettes, bulk_at, rest_at, volume, 0)
}

// Fewer fills come first, then one pipette before two, and then the smaller, more accurate one.
fn rank(pipettes: [Pipette], split: Split) -> (Int, Bool, Int) {
  (split.fills(), split.rest is not none, pipettes[split.bulk.pipette].max)
}

fn each_split(pipettes: [Pipette], volume: Volume, visit: fn(Split)) {
  for at in 0..pipettes.size {
    if portion(pipettes, at, volume) is some(bulk) { visit(Split { bulk, rest: none }) }
    for other in 0..pipettes.size {
      if other != at and split_between(pipettes, at, other, volume) is some(split) { visit(split) }
    }
  }
}

fn transfers_of(pipettes: [Pipette], part: Portion) -> List<Transfer> {
  step = pipettes[part.pipette].step
  volume = part.volume / step / part.fills * step
  larger = part.volume / step % part.fills

  var transfers = List<Transfer>()
  if larger > 0 {
    transfers.push(Transfer { pipette: part.pipette, volume: volume + step, times: larger })
  }

  transfers.push(Transfer { pipette: part.pipette, volume, times: part.fills - larger })
  transfers
}

// Whether `transfers_for` has an answer. The search asks this far more often, so it stops early.
pub fn can_measure(pipettes: [Pipette], volume: Volume) -> Bool {
  if volume == 0 { return true }
  for at in 0..pipettes.size {
    if portion(pipettes, at, volume) is not none { return true }
  }

  var is_found = false
  each_split(pipettes, volume, _ => is_found = true)
  is_found
}

pub fn transfers_for(pipettes: [Pipette], volume: Volume) -> List<Transfer>? {
  if volume == 0 { return [] }

  var splits = List<Split>()
  each_split(pipettes, volume, split => splits.push(split))
  best = try splits.min_by(split => rank(pipettes, split))
  bulk = transfers_of(pipettes, best.bulk)
  if best.rest is some(rest) { bulk + transfers_of(pipettes, rest) } else { bulk }
}

// No smaller volume can be measured, apart from none at all.
pub fn least_volume(pipettes: [Pipette]) -> PositiveVolume {
  smallest = pipettes.min_by(pipette => pipette.min) else panic("a job has a pipette")
  smallest.min
}

// Every volume that can be measured is a multiple of this.
pub fn grain(pipettes: [Pipette]) -> PositiveVolume {
  var common = 0
  for pipette in pipettes {
    common = common.gcd(if pipette.min == pipette.max { pipette.min } else { pipette.step })
    if common == 1 { break }
  }

  common
}
