// Remembers each volume's error, which the search asks for millions of times.
import ./job { Job, Volume, have_error }
import ./pipetting { can_measure, error_for, is_error_for }
import ./pipetting_rules { is_measurable }

// A liter, which takes under a second to fill in. A larger volume's error is worked out each time.
const largest_remembered = 1_000_000

// In picoliters, indexed by the volume. It's none for a volume that can't be measured.
pub type Gauge { errors: List<Int?> }

pub spec fn Gauge.is_for(self, job: Job) -> Bool {
  opaque
  every volume, known in @errors {
    if known is some(error) {
      volume <= largest_remembered and is_error_for(job.pipettes, volume, error)
    }
  }
}

pub fn Gauge.new(job: Job) -> Gauge {
  claim result.is_for(job)

  count = if have_error(job.pipettes) { min(job.tube_capacity, largest_remembered) + 1 } else { 0 }
  Gauge {
    errors: List.filled_by(count, volume => if can_measure(job.pipettes, volume) {
      some(error_for(job.pipettes, volume))
    } else {
      none
    }),
  }
}

pub fn Gauge.error_for(self, job: Job, volume: Volume) -> Int {
  proved require is_measurable(job.pipettes, volume)
  claim if @is_for(job) { is_error_for(job.pipettes, volume, result) }

  if volume < @errors.size and @errors[volume] is some(error) { return error }

  error_for(job.pipettes, volume)
}
