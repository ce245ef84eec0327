import ./drawn { AnyPipette }
import ./job { Volume }
import ./samples { bench, erring, pipette }

// Returns the amount and the pipette's index. Only the total matters if the fills are exact.
fn stroke_in(volume: Int, remainder: Volume, pipettes: [Pipette]) -> (Int, Int)? {
  job = Job { ..bench([]), tube_remainder: remainder, pipettes: copy pipettes }
  stroke = try stroke_for(job, samples.tube(:stock, 1, PositiveVolume(volume - 1)))
  (stroke.volume, stroke.pipette)
}

fn usual() -> List<Pipette> { bench([]).pipettes }

test "half is drawn, rounded down, with the smallest pipette that holds it" {
  expect stroke_in(41, 20, usual()) == (20, 0)
  expect stroke_in(42, 20, usual()) == (21, 1)
  expect stroke_in(401, 20, usual()) == (200, 1)
  expect stroke_in(401, 20, usual().reversed()) == (200, 1)
  expect stroke_in(741, 20, usual()) == (370, 2)
}

test "no more is drawn than the largest pipette holds" {
  expect stroke_in(each(2000, 2002, 1_000_000_000), 20, usual()) == (1000, 2)
}

test "a tie goes to the pipette that's listed first" {
  pipettes = [pipette(100, 1000), pipette(50, 200), pipette(20, 200)]
  expect stroke_in(each(400, 401), 20, pipettes) == (200, 1)
}

test "an amount that's between the dial's steps is rounded down" {
  expect stroke_in(742, 20, usual()) == (370, 2)

  // The P1000 can't be set to 201, and the P200 holds 200.
  expect stroke_in(402, 20, usual()) == (200, 1)
}

test "a larger pipette is used if only that can measure half" {
  expect stroke_in(302, 20, [pipette(20, 200, step: 5), pipette(100, 1000)]) == (151, 1)
  expect stroke_in(60, 20, [pipette(50, 50), pipette(20, 200)]) == (30, 1)
}

test "a smaller pipette is filled if half is in a gap between two" {
  expect stroke_in(198, 20, [pipette(2, 20), pipette(100, 1000)]) == (20, 0)
  expect stroke_in(200, 20, [pipette(2, 20), pipette(100, 1000)]) == (100, 1)
}

test "the remainder is never drawn" {
  expect stroke_in(30, 15, usual()) == (15, 0)
  expect stroke_in(30, 16, usual()) == (14, 0)
  expect stroke_in(30, 28, usual()) == (2, 0)
  expect stroke_in(30, each(29, 30, 31), usual()) is none
}

test "the remainder is left however the fills and the stroke err" {
  // The tube holds at least 96 µL, and a stroke of 10 µL may draw 12.
  var job = samples.tight_erring_job()
  tube = samples.tight_erring_plan().targets[0]
  expect stroke_for(job, tube) == Stroke { pipette: 0, volume: 10 }

  job.tube_remainder = 85
  expect stroke_for(job, tube) is none

  // A stroke of 45 µL may draw 46.
  job.tube_remainder = 50
  expect stroke_for(job, tube) == Stroke { pipette: 1, volume: 45 }

  job.pipettes[1] = erring(pipette(45, 45), 1.0001)
  expect stroke_for(job, tube) == Stroke { pipette: 0, volume: 10 }
}

test "it's the stroke that trying every setting finds" (
  kinds: [AnyPipette; 3],
  extra: u8,
  remainder: u8,
) {
  pipettes = kinds.map(kind => kind.pipette())
  volume = 2 + Int(extra)
  var allowed = List<(Int, Int)>()
  for at, one in pipettes {
    for setting in one.min..=one.max {
      if setting % one.step == 0 and 2 * setting <= volume and volume - setting >= remainder {
        allowed.push((setting, at))
      }
    }
  }

  best = allowed.sorted_by(((setting, at)) => (-setting, pipettes[at].max, at))
  expect stroke_in(volume, remainder, pipettes) == best.first()
}
