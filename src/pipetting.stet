// Turns a volume into transfers that the pipettes can measure.
import ./job { Pipette, Volume, have_error }
import ./pipetting_rules {
  are_few, are_few_enough, are_transfers_for, can_fill, can_lead, can_move, fills_in, is_measurable,
}
import ./plan { Transfer }
import ./ruled_out { ruled_out }
import ./safety_rules { total_leeway }
import ./splits { Portion, Split, portion, quickest_splits, with_largest_rest, with_smallest_rest }

// The least error comes first, and then fewer fills.
fn cost(pipettes: [Pipette], split: Split) -> (Int, Int) { (split.error(pipettes), split.fills()) }

// Returns the best split between the same pipettes that takes at most `fill_limit`. For each count
// of fills, the error is least when the rest is as large or as small as it can be.
fn most_accurate(pipettes: [Pipette], quickest: Split, volume: Volume, fill_limit: Int) -> Split {
  proved require quickest.is_right(pipettes, volume) and quickest.fills() <= fill_limit
  claim result.is_right(pipettes, volume) and result.fills() <= fill_limit
  claim if not have_error(pipettes) { cost(pipettes, result) <= (0, quickest.fills()) }

  bulk_at = quickest.bulk.pipette
  rest_at = quickest.rest?.pipette else return quickest
  var best = quickest, bulk_fills = fill_limit - 1
  while bulk_fills >= quickest.bulk.fills {
    invariant bulk_fills < fill_limit and best.fills() <= fill_limit

    least = max(volume - bulk_fills * pipettes[bulk_at].max, 0)
    found = with_smallest_rest(pipettes, bulk_at, rest_at, volume, least) else break
    if cost(pipettes, found) <= cost(pipettes, best) { best = found }
    bulk_fills = found.bulk.fills - 1
  }

  best
}

// Whether the rest does more than top the bulk up, and is no more accurate for it. To top up is to
// cover the bulk's last, partial fill, or else to add as little as possible.
fn has_long_rest(pipettes: [Pipette], split: Split, volume: Volume) -> Bool {
  rest = split.rest else return false
  partial_fill = volume % pipettes[split.bulk.pipette].max
  topped_up = with_smallest_rest(pipettes, split.bulk.pipette, rest.pipette, volume, partial_fill)
    else with_smallest_rest(pipettes, split.bulk.pipette, rest.pipette, volume, 0)
  topped_up is some(other)
    and other.fills() > split.fills()
    and other.error(pipettes) == split.error(pipettes)
}

// In a tie, one pipette comes before two, 736 + 3 before 3 + 736, and then the smaller pipette.
fn rank(pipettes: [Pipette], split: Split, volume: Volume) -> ((Int, Int), Bool, Bool, Int) {
  (
    cost(pipettes, split),
    split.rest is not none,
    has_long_rest(pipettes, split, volume),
    pipettes[split.bulk.pipette].max,
  )
}

// How many fills a volume may take for the sake of accuracy.
pub fn fills_allowed(fewest: Int) -> Int { 2 * fewest + 5 }

fn best_split(pipettes: [Pipette], volume: Volume) -> Split? {
  claim (result is not none) == any at in 0..pipettes.size { can_lead(pipettes, at, volume) }
  claim if result is some(split) { split.is_right(pipettes, volume) }
  claim if result is some(split) { are_few_enough(split.fills(), pipettes, volume) }

  quickest = quickest_splits(pipettes, volume)
  fill_limit = fills_allowed((try quickest.min_by(split => split.fills())).fills())
  splits = quickest
    .filter(split => split.fills() <= fill_limit)
    .map(split => most_accurate(pipettes, split, volume, fill_limit))

  try splits.min_by(split => rank(pipettes, split, volume))
}

fn chosen_error(pipettes: [Pipette], volume: Volume) -> Int? {
  (try best_split(pipettes, volume)).error(pipettes)
}

// Whether the transfers that are chosen for this volume can be off by this many picoliters in all.
pub spec fn is_error_for(pipettes: [Pipette], volume: Volume, error: Int) -> Bool {
  opaque
  if volume == 0 or not have_error(pipettes) { return error == 0 }

  chosen_error(pipettes, volume) == error
}

// Returns the error of a volume that can be measured, without working out its transfers.
pub fn error_for(pipettes: [Pipette], volume: Volume) -> Int {
  proved require is_measurable(pipettes, volume)
  claim is_error_for(pipettes, volume, result)

  if volume == 0 or not have_error(pipettes) { return 0 }

  chosen_error(pipettes, volume) else ruled_out("a volume can't be measured")
}

// Shared as evenly as the dial allows, a volume puts every fill within the pipette's range.
proof fn even_shares(pipette: Pipette, fills: Int, volume: Int) {
  require can_fill(pipette, fills, volume)

  spec step = pipette.step
  spec each = volume / step / fills
  spec larger = volume / step % fills

  claim pipette.min <= each * step <= pipette.max
  claim if larger > 0 { each * step + step <= pipette.max }
  claim each * step * fills + step * larger == volume

  prove fills * (pipette.min / step) <= volume / step <= fills * (pipette.max / step)
}

fn portion_transfers(pipettes: [Pipette], part: Portion) -> List<Transfer> {
  proved require part.is_right(pipettes)
  claim are_transfers_for(result, pipettes, part.volume)
  claim total_leeway(pipettes, result) == part.error(pipettes)
  claim fills_in(result) == part.fills

  step = pipettes[part.pipette].step
  volume = part.volume / step / part.fills * step
  larger = part.volume / step % part.fills

  proof even_shares(pipettes[part.pipette], part.fills, part.volume)

  var transfers = List<Transfer>()
  if larger > 0 {
    transfers.push(Transfer { pipette: part.pipette, volume: volume + step, times: larger })
  }

  transfers.push(Transfer { pipette: part.pipette, volume, times: part.fills - larger })
  transfers
}

fn split_transfers(pipettes: [Pipette], split: Split, volume: Volume) -> List<Transfer> {
  proved require split.is_right(pipettes, volume)
  claim are_transfers_for(result, pipettes, volume)
  claim total_leeway(pipettes, result) == split.error(pipettes)
    and fills_in(result) == split.fills()

  bulk = portion_transfers(pipettes, split.bulk)
  if split.rest is some(rest) { bulk + portion_transfers(pipettes, rest) } else { bulk }
}

// Whether `transfers_for` has an answer. The search asks this far more often, so it stops early.
pub fn can_measure(pipettes: [Pipette], volume: Volume) -> Bool {
  claim result == is_measurable(pipettes, volume)

  if volume == 0 { return true }
  for at in 0..pipettes.size {
    invariant every done in 0..at { not can_move(pipettes[done], volume) }

    if portion(pipettes, at, volume) is not none { return true }
  }

  for at in 0..pipettes.size {
    invariant every done in 0..at { not can_lead(pipettes, done, volume) }

    for other in 0..pipettes.size {
      if other != at and with_largest_rest(pipettes, at, other, volume) is not none { return true }
    }
  }

  false
}

pub fn transfers_for(pipettes: [Pipette], volume: Volume) -> List<Transfer>? {
  // **Agreed.** It has an answer exactly when `can_measure` says so, and the answer is right.
  claim (result is not none) == is_measurable(pipettes, volume)
  claim if result is some(transfers) { are_transfers_for(transfers, pipettes, volume) }
  claim every error: Int {
    if result is some(transfers) and is_error_for(pipettes, volume, error) {
      total_leeway(pipettes, transfers) == error
    }
  }

  // **Few fills.**
  claim if result is some(transfers) { are_few(transfers, pipettes) }

  if volume == 0 { return [] }

  split_transfers(pipettes, try best_split(pipettes, volume), volume)
}
