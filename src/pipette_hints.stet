// Facts about a set of pipettes that tell the planner which volumes are worth trying. A wrong one
// could make it miss a plan, but couldn't make a plan unsafe.
import ./job { Pipette, PositiveVolume, Volume, fill_error, picoliters_per_ul }
import ./split_choice { fills_allowed }

// No smaller volume can be measured, apart from none at all.
pub fn least_volume(pipettes: [Pipette]) -> PositiveVolume {
  smallest = pipettes.min_by(pipette => pipette.min) else panic("a job has a pipette")
  smallest.min
}

// Every volume that can be measured is a multiple of this.
pub fn grain(pipettes: [Pipette]) -> PositiveVolume {
  var common = 0
  for pipette in pipettes {
    common = common.gcd(if pipette.min == pipette.max { pipette.min } else { pipette.step })
    if common == 1 { break }
  }

  common
}

// No volume up to `most` has less error than this, as a share of itself.
pub fn least_relative_error(pipettes: [Pipette], most: Volume) -> F64 {
  var least = 1.0
  for pipette in pipettes {
    if pipette.min > most { continue }

    fill = min(pipette.max, most)
    error = fill_error(pipette.fixed_error, pipette.percent_error, fill)
    least = min(least, F64(error) / F64(fill * picoliters_per_ul))
  }

  least
}

// Whether the most accurate pipette is too small to measure `most` in the fills that are allowed.
pub fn favors_small_volumes(pipettes: [Pipette], most: Volume) -> Bool {
  largest = pipettes.max_by(pipette => pipette.max) else panic("a job has a pipette")
  fill_limit = fills_allowed(most.ceil_div(largest.max))
  large = pipettes.filter(pipette => most.ceil_div(pipette.max) <= fill_limit)
  least_relative_error(pipettes, most) < least_relative_error(large, most)
}
