// Turns a volume into transfers that the pipettes can measure.
import ./job { Pipette, Volume, have_error }
import ./pipetting_rules {
  are_few, are_transfers_for, can_fill, can_lead, can_move, fills_in, is_measurable,
}
import ./plan { Transfer }
import ./ruled_out { ruled_out }
import ./safety_rules { total_leeway }
import ./split_choice { best_split }
import ./splits { Portion, Split, portion, with_largest_rest }

fn chosen_error(pipettes: [Pipette], volume: Volume) -> Int? {
  (try best_split(pipettes, volume)).error(pipettes)
}

// Whether the transfers that are chosen for this volume can be off by this many picoliters in all.
pub spec fn is_error_for(pipettes: [Pipette], volume: Volume, error: Int) -> Bool {
  opaque
  if volume == 0 or not have_error(pipettes) { return error == 0 }

  chosen_error(pipettes, volume) == error
}

// Returns the error of a volume that can be measured, without working out its transfers.
pub fn error_for(pipettes: [Pipette], volume: Volume) -> Int {
  proved require is_measurable(pipettes, volume)
  claim is_error_for(pipettes, volume, result)

  if volume == 0 or not have_error(pipettes) { return 0 }

  chosen_error(pipettes, volume) else ruled_out("a volume can't be measured")
}

// Shared as evenly as the dial allows, a volume puts every fill within the pipette's range.
proof fn even_shares(pipette: Pipette, fills: Int, volume: Int) {
  require can_fill(pipette, fills, volume)

  spec step = pipette.step
  spec each = volume / step / fills
  spec larger = volume / step % fills

  claim pipette.min <= each * step <= pipette.max
  claim if larger > 0 { each * step + step <= pipette.max }
  claim each * step * fills + step * larger == volume

  prove fills * (pipette.min / step) <= volume / step <= fills * (pipette.max / step)
}

fn portion_transfers(pipettes: [Pipette], part: Portion) -> List<Transfer> {
  proved require part.is_right(pipettes)
  claim are_transfers_for(result, pipettes, part.volume)
  claim total_leeway(pipettes, result) == part.error(pipettes)
  claim fills_in(result) == part.fills

  step = pipettes[part.pipette].step
  volume = part.volume / step / part.fills * step
  larger = part.volume / step % part.fills

  proof even_shares(pipettes[part.pipette], part.fills, part.volume)

  var transfers = List<Transfer>()
  if larger > 0 {
    transfers.push(Transfer { pipette: part.pipette, volume: volume + step, times: larger })
  }

  transfers.push(Transfer { pipette: part.pipette, volume, times: part.fills - larger })
  transfers
}

fn split_transfers(pipettes: [Pipette], split: Split, volume: Volume) -> List<Transfer> {
  proved require split.is_right(pipettes, volume)
  claim are_transfers_for(result, pipettes, volume)
  claim total_leeway(pipettes, result) == split.error(pipettes)
    and fills_in(result) == split.fills()

  bulk = portion_transfers(pipettes, split.bulk)
  if split.rest is some(rest) { bulk + portion_transfers(pipettes, rest) } else { bulk }
}

// Whether `transfers_for` has an answer. The search asks this far more often, so it stops early.
pub fn can_measure(pipettes: [Pipette], volume: Volume) -> Bool {
  claim result == is_measurable(pipettes, volume)

  if volume == 0 { return true }
  for at in 0..pipettes.size {
    invariant every done in 0..at { not can_move(pipettes[done], volume) }

    if portion(pipettes, at, volume) is not none { return true }
  }

  for at in 0..pipettes.size {
    invariant every done in 0..at { not can_lead(pipettes, done, volume) }

    for other in 0..pipettes.size {
      if other != at and with_largest_rest(pipettes, at, other, volume) is not none { return true }
    }
  }

  false
}

pub fn transfers_for(pipettes: [Pipette], volume: Volume) -> List<Transfer>? {
  // **Agreed.** It has an answer exactly when `can_measure` says so, and the answer is right.
  claim (result is not none) == is_measurable(pipettes, volume)
  claim if result is some(transfers) { are_transfers_for(transfers, pipettes, volume) }
  claim every error: Int {
    if result is some(transfers) and is_error_for(pipettes, volume, error) {
      total_leeway(pipettes, transfers) == error
    }
  }

  // **Few fills.**
  claim if result is some(transfers) { are_few(transfers, pipettes) }

  if volume == 0 { return [] }

  split_transfers(pipettes, try best_split(pipettes, volume), volume)
}
