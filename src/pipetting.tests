import ./plan { volume_of }
import ./samples { AnyPipette, bench, pipette }

fn describe(pipettes: [Pipette], volume: Volume) -> Text {
  transfers = transfers_for(pipettes, volume) else return "can't"
  transfers.map(each => "{each.times}x{each.volume} {pipettes[each.pipette].name}").join(", ")
}

test "a volume takes the fewest fills, of the smallest pipette" {
  pipettes = bench([]).pipettes
  expect describe(pipettes, 0) == ""
  expect describe(pipettes, 1) == "can't"
  expect describe(pipettes, 20) == "1x20 P20"
  expect describe(pipettes, 150) == "1x150 P200"
  expect describe(pipettes, 998) == "1x998 P1000"
  expect describe(pipettes, 1498) == "1x750 P1000, 1x748 P1000"
  expect describe(pipettes, 1_000_000_000) == "1000000x1000 P1000"
}

// The P1000's dial has only even numbers.
expect describe(bench([]).pipettes, 999) == "1x996 P1000, 1x3 P20"
expect describe(bench([]).pipettes, 1101) == "1x1000 P1000, 1x101 P200"

// Pipettes with a fixed volume.
expect describe([pipette(50, 50), pipette(7, 7)], 157) == "3x50 P50, 1x7 P7"
expect describe([pipette(50, 50)], 157) == "can't"

// Tries every number of fills of one pipette, with every setting of another.
fn is_possible(pipettes: [Pipette], volume: Int) -> Bool {
  for at, bulk in pipettes {
    var rests: List<Int> = [0]
    for other, small in pipettes {
      for rest in small.min..=small.max by small.step {
        if other != at { rests.push(rest) }
      }
    }

    for rest in rests {
      for fills in 0..=volume {
        left = volume - rest
        if fills * bulk.min <= left <= fills * bulk.max and left % bulk.step == 0 { return true }
      }
    }
  }

  false
}

test "transfers add up, can be measured, and are found whenever they exist" (
  first: AnyPipette,
  others: [AnyPipette],
  volume: u8,
) {
  pipettes = [first.pipette()] + others.first_items(2).map(other => other.pipette())
  found = transfers_for(pipettes, volume)
  expect (found is not none) == is_possible(pipettes, volume)
  expect (found is not none) == can_measure(pipettes, volume)

  transfers = found else return
  expect volume_of(transfers) == volume
  for transfer in transfers {
    used = pipettes[transfer.pipette]
    expect used.min <= transfer.volume <= used.max and transfer.volume % used.step == 0
  }
}
