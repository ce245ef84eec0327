// Which volumes can be measured, and how many fills they may take. Only claims use these rules.
import ./job { Pipette, have_error }
import ./plan { Plan, Transfer, Tube }
import ./safety_rules { can_be_measured, moved }

// Whether this many fills of the pipette can add up to the volume.
pub spec fn can_fill(pipette: Pipette, fills: Int, volume: Int) -> Bool {
  fills > 0 and fills * pipette.min <= volume <= fills * pipette.max and volume % pipette.step == 0
}

pub spec fn can_move(pipette: Pipette, volume: Int) -> Bool {
  any fills in 1..=volume { can_fill(pipette, fills, volume) }
}

pub spec fn can_share(bulk: Pipette, other: Pipette, volume: Int) -> Bool {
  any rest in 1..=volume { can_fill(other, 1, rest) and can_move(bulk, volume - rest) }
}

// Whether the pipette at this index can move the bulk of the volume.
pub spec fn can_lead(pipettes: [Pipette], at: Int, volume: Int) -> Bool {
  pipettes.get(at) is some(bulk)
    and (can_move(bulk, volume)
      or any other_at, other in pipettes { other_at != at and can_share(bulk, other, volume) })
}

// A volume may take several fills of one pipette, and one fill of a second.
pub spec fn is_measurable(pipettes: [Pipette], volume: Int) -> Bool {
  opaque
  volume == 0 or any at in 0..pipettes.size { can_lead(pipettes, at, volume) }
}

// Whether the volume can be measured in just this many fills, with the bulk in this pipette.
pub spec fn can_lead_in(pipettes: [Pipette], at: Int, volume: Int, fills: Int) -> Bool {
  pipettes.get(at) is some(bulk)
    and (can_fill(bulk, fills, volume) or any other_at, other in pipettes {
      other_at != at and can_share_in(bulk, other, volume, fills)
    })
}

pub spec fn can_share_in(bulk: Pipette, other: Pipette, volume: Int, fills: Int) -> Bool {
  any rest in 1..=volume {
    can_fill(other, 1, rest) and can_fill(bulk, fills - 1, volume - rest)
  }
}

// Whether these fills are at most twice the fewest that can measure the volume, plus five. With
// exact pipettes, they have to be the fewest.
pub spec fn are_few_enough(fills: Int, pipettes: [Pipette], volume: Int) -> Bool {
  opaque
  every at: Int, fewer: Int {
    if can_lead_in(pipettes, at, volume, fewer) {
      fills <= if have_error(pipettes) { 2 * fewer + 5 } else { fewer }
    }
  }
}

pub spec fn fills_in(transfers: [Transfer]) -> Int { transfers.sum(transfer => transfer.times) }

pub spec fn are_few(transfers: [Transfer], pipettes: [Pipette]) -> Bool {
  are_few_enough(fills_in(transfers), pipettes, moved(transfers))
}

pub spec fn tube_has_few_fills(tube: Tube, pipettes: [Pipette]) -> Bool {
  are_few(tube.diluent, pipettes) and are_few(tube.solution, pipettes)
}

pub spec fn has_few_fills(plan: Plan, pipettes: [Pipette]) -> Bool {
  (every tube in plan.intermediates { tube_has_few_fills(tube, pipettes) })
    and every tube in plan.targets { tube_has_few_fills(tube, pipettes) }
}

// Whether the transfers can all be measured, and add up to the volume.
pub spec fn are_transfers_for(transfers: [Transfer], pipettes: [Pipette], volume: Int) -> Bool {
  moved(transfers) == volume and every transfer in transfers { can_be_measured(pipettes, transfer) }
}
