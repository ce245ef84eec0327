// What the laboratory has, and what it wants made.
import ./fraction { Fraction }

// In microliters. The product of two volumes fits in an Int.
pub const max_volume = 1_000_000_000
pub type Volume = Int where 0 <= it <= max_volume
pub type PositiveVolume = Int where 1 <= it <= max_volume

pub type Percent = Decimal(4)
pub type Tolerance = Percent where 0 <= it < 100, "must be at least 0 and less than 100"

// The `units` of a Percent that's 100.
pub const hundred_percent = 1_000_000

// A pipette measures the multiples of `step` from `min` to `max`.
pub data Pipette { name: Text, min: PositiveVolume, max: PositiveVolume, step: PositiveVolume }
  where min <= max, min % step == 0 and max % step == 0

pub data Target {
  name: Text,
  concentration: Text,  // as it was written
  share: Fraction,      // the same, divided by the stock's
  volume: PositiveVolume,
  tolerance: Tolerance,
}

pub data Job {
  stock_volume: Volume,
  stock_remainder: Volume,
  tube_capacity: Volume,
  tube_remainder: Volume,
  pipettes: List<Pipette>,
  targets: List<Target>,
}
