// What the laboratory has, and what it wants made.
import ./fraction { Fraction }

// In microliters. The product of two volumes fits in an Int.
pub const max_volume = 1_000_000_000
pub type Volume = Int where 0 <= it <= max_volume
pub type PositiveVolume = Int where 1 <= it <= max_volume

pub type Percent = Decimal(4)
pub type Tolerance = Percent where 0 <= it < 100, "must be at least 0 and less than 100"

// The `units` of a Percent that's 100.
pub const hundred_percent = 1_000_000

// Whatever a pipette's error affects is counted in picoliters, of which it's always a whole number.
pub const picoliters_per_ul = 1_000_000

pub type Microliters = Decimal(4)
pub type FixedError = Microliters where 0 <= it <= max_volume, "must be from 0 to less than min_ul"
pub type PercentError = Percent where 0 <= it < 100, "must be at least 0 and less than 100"

// In picoliters, for one fill at this setting.
pub fn fill_error(fixed: FixedError, percent: PercentError, setting: Volume) -> Int {
  100 * fixed.units + percent.units * setting
}

// A pipette measures the multiples of `step` from `min` to `max`. Each fill may be off by
// `fixed_error` plus `percent_error` of its setting, but always moves something.
pub data Pipette {
  name: Text,
  min: PositiveVolume,
  max: PositiveVolume,
  step: PositiveVolume,
  fixed_error: FixedError = 0,
  percent_error: PercentError = 0,
}
  where min <= max,
    min % step == 0 and max % step == 0,
    fill_error(fixed_error, percent_error, min) < min * picoliters_per_ul

pub fn have_error(pipettes: [Pipette]) -> Bool {
  pipettes.any(pipette => pipette.fixed_error > 0 or pipette.percent_error > 0)
}

pub data Target {
  name: Text,
  concentration: Text,  // as it was written
  share: Fraction,      // the same, divided by the stock's
  volume: PositiveVolume,
  tolerance: Tolerance,
}

pub type MixTimes = Int where 1 <= it <= 100

pub data Job {
  stock_volume: Volume,
  stock_remainder: Volume,
  tube_capacity: Volume,
  tube_remainder: Volume,
  mix_times: MixTimes? = none,  // none if the steps needn't say how to mix
  pipettes: List<Pipette>,
  targets: List<Target>,
}
