// Chooses what to draw up and down to mix a tube that has just been filled.
import ./job { Job, Pipette, PositiveVolume, fill_error, picoliters_per_ul }
import ./plan { Tube }
import ./safety

// `volume` is drawn with the job's pipette at this index, and put back.
pub data Stroke { pipette: Size, volume: PositiveVolume }

// Returns the highest setting, up to `limit`, that can't draw more than `spare` picoliters.
fn highest_setting(pipette: Pipette, limit: Int, spare: i128) -> PositiveVolume? {
  // Each microliter of the setting may draw a little more, on top of an error that's fixed.
  fixed = fill_error(pipette.fixed_error, pipette.percent_error, 0)
  per_ul = picoliters_per_ul + fill_error(0, pipette.percent_error, 1)
  most = min(i128(min(limit, pipette.max)), (spare - fixed) / per_ul)
  if most < pipette.min { return none }

  PositiveVolume(most - most % pipette.step)
}

// Returns the largest stroke, up to half of the tube, that a pipette can measure and that leaves
// the remainder at worst. The smallest pipette that can draw it is used, and then the first listed.
pub fn stroke_for(job: Job, tube: Tube) -> Stroke? {
  half = tube.volume() / 2
  spare = safety.least_filled(job, tube) - i128(job.tube_remainder) * picoliters_per_ul
  var best: Stroke? = none
  for at, pipette in job.pipettes {
    volume = highest_setting(pipette, half, spare) else continue
    if best is some(other)
        and (volume, -pipette.max) <= (other.volume, -job.pipettes[other.pipette].max) {
      continue
    }

    best = Stroke { pipette: at, volume }
  }

  best
}
