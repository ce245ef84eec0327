// Chooses what to draw up and down to mix a tube that has just been filled.
import ./job { Job, Pipette, PositiveVolume, fill_error, picoliters_per_ul }
import ./plan { Tube }
import ./safety
import ./safety_rules as rules

// `volume` is drawn with the job's pipette at this index, and put back.
pub data Stroke { pipette: Size, volume: PositiveVolume }

// Whether the pipette can measure the volume, and can't draw more than `spare` picoliters with it.
spec fn can_draw(pipette: Pipette, volume: Int, spare: Int) -> Bool {
  pipette.min <= volume <= pipette.max
    and volume % pipette.step == 0
    and volume * 1_000_000 + pipette.fixed_error.units * 100 + pipette.percent_error.units * volume
      <= spare
}

// Whether the pipette at this index can measure the volume, and leaves the remainder at worst.
pub spec fn is_safe(job: Job, tube: Tube, at: Int, volume: Int) -> Bool {
  job.pipettes.get(at) is some(pipette)
    and can_draw(pipette, volume, rules.least_filled(job, tube) - job.tube_remainder * 1_000_000)
}

// Whether the first pipette is the smaller, or is the same size and isn't listed later.
spec fn is_preferred(pipettes: [Pipette], at: Int, other_at: Int) -> Bool {
  pipettes.get(at) is some(one)
    and pipettes.get(other_at) is some(other)
    and (one.max < other.max or (one.max == other.max and at <= other_at))
}

spec fn Stroke.is_as_good_as(self, pipettes: [Pipette], at: Int, volume: Int) -> Bool {
  @volume > volume or (@volume == volume and is_preferred(pipettes, @pipette, at))
}

// Half of the tube, or the most that any pipette holds, with the smallest pipette that holds that.
spec fn is_usual(job: Job, tube: Tube, at: Int, volume: Int) -> Bool {
  half = rules.filled(tube) / 2
  job.pipettes.get(at) is some(pipette)
    and volume == min(half, pipette.max)
    and (if volume < half {
      every other in job.pipettes { other.max <= volume }
    })
    and every other_at, other in job.pipettes {
      if other.max >= volume { is_preferred(job.pipettes, at, other_at) }
    }
}

// Returns the highest setting, up to `limit`, that can't draw more than `spare` picoliters.
fn highest_setting(pipette: Pipette, limit: Int, spare: i128) -> PositiveVolume? {
  claim if result is some(found) { found <= limit and can_draw(pipette, found, spare) }
  claim every volume: Int {
    if volume <= limit and can_draw(pipette, volume, spare) {
      result is some(found) and volume <= found
    }
  }

  // Each microliter of the setting may draw a little more, on top of an error that's fixed.
  fixed = fill_error(pipette.fixed_error, pipette.percent_error, 0)
  per_ul = picoliters_per_ul + fill_error(0, pipette.percent_error, 1)
  most = min(i128(min(limit, pipette.max)), (spare - fixed) / per_ul)
  if most < pipette.min { return none }

  PositiveVolume(most - most % pipette.step)
}

// Returns the largest stroke, up to half of the tube, that a pipette can measure and that leaves
// the remainder at worst. The smallest pipette that can draw it is used, and then the first listed.
pub fn stroke_for(job: Job, tube: Tube) -> Stroke? {
  // **Safe.** Nobody is asked for an amount that the pipette can't measure, or that could draw air.
  claim if result is some(stroke) {
    is_safe(job, tube, stroke.pipette, stroke.volume) and 2 * stroke.volume <= rules.filled(tube)
  }

  // **Half if possible.** The usual stroke is chosen whenever it's safe.
  claim every at: Int, volume: Int {
    if is_usual(job, tube, at, volume) and is_safe(job, tube, at, volume) {
      result is some(stroke) and stroke.pipette == at and stroke.volume == volume
    }
  }

  // **Nearest.** No safe stroke up to half is better, and there's none only if none is safe.
  claim every at: Int, volume: Int {
    if is_safe(job, tube, at, volume) and 2 * volume <= rules.filled(tube) {
      result is some(stroke) and stroke.is_as_good_as(job.pipettes, at, volume)
    }
  }

  half = tube.volume() / 2
  spare = safety.least_filled(job, tube) - i128(job.tube_remainder) * picoliters_per_ul
  var best: Stroke? = none
  for at, pipette in job.pipettes {
    invariant if best is some(stroke) {
      stroke.pipette < at
        and is_safe(job, tube, stroke.pipette, stroke.volume)
        and stroke.volume <= half
    }

    invariant every done: Int, volume: Int {
      if done < at and is_safe(job, tube, done, volume) and volume <= half {
        best is some(stroke) and stroke.is_as_good_as(job.pipettes, done, volume)
      }
    }

    volume = highest_setting(pipette, half, spare) else continue
    if best is some(other)
        and (volume, -pipette.max) <= (other.volume, -job.pipettes[other.pipette].max) {
      continue
    }

    best = Stroke { pipette: at, volume }
  }

  best
}
