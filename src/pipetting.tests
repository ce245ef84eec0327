import ./drawn { AnyError, AnyErringPipette, AnyPipette, Digit }
import ./plan { error_in, volume_of }
import ./samples { bench, erring, erring_bench, pipette }

fn describe(pipettes: [Pipette], volume: Volume) -> Text {
  transfers = transfers_for(pipettes, volume) else return "can't"
  transfers.map(each => "{each.times}x{each.volume} {pipettes[each.pipette].name}").join(", ")
}

test "a volume takes the fewest fills, of the smallest pipette" {
  pipettes = bench([]).pipettes
  expect describe(pipettes, 0) == ""
  expect describe(pipettes, 1) == "can't"
  expect describe(pipettes, 20) == "1x20 P20"
  expect describe(pipettes, 150) == "1x150 P200"
  expect describe(pipettes, 998) == "1x998 P1000"
  expect describe(pipettes, 1498) == "1x750 P1000, 1x748 P1000"
  expect describe(pipettes, 1_000_000_000) == "1000000x1000 P1000"
}

// The P1000's dial has only even numbers.
expect describe(bench([]).pipettes, 999) == "1x996 P1000, 1x3 P20"
expect describe(bench([]).pipettes, 1101) == "1x1000 P1000, 1x101 P200"

// A coarse dial needs the small pipette to make up the difference, and no more.
expect describe([pipette(2, 20), pipette(1000, 10_000, step: 100)], 9998)
  == "3x20 P20, 2x19 P20, 1x9900 P10000"

expect describe([pipette(1, 2), pipette(200, 1000, step: 5)], 499) == "2x2 P2, 1x495 P1000"

// Pipettes with a fixed volume.
expect describe([pipette(50, 50), pipette(7, 7)], 157) == "3x50 P50, 1x7 P7"
expect describe([pipette(50, 50)], 157) == "can't"

data Way { error: Int, fills: Int }

// Tries every number of fills of one pipette, with every setting of another.
fn every_way(pipettes: [Pipette], volume: Int) -> List<Way> {
  var ways = List<Way>()
  for at, bulk in pipettes {
    var rests: List<(Int, Way)> = [(0, Way { error: 0, fills: 0 })]
    for other, small in pipettes {
      for rest in small.min..=small.max by small.step {
        error = job.fill_error(small.fixed_error, small.percent_error, rest)
        if other != at { rests.push((rest, Way { error, fills: 1 })) }
      }
    }

    for (rest, way) in rests {
      left = volume - rest
      for fills in 0..=volume {
        if fills * bulk.min <= left <= fills * bulk.max and left % bulk.step == 0 {
          error = 100 * bulk.fixed_error.units * fills + bulk.percent_error.units * left
          ways.push(Way { error: way.error + error, fills: way.fills + fills })
        }
      }
    }
  }

  ways
}

test "transfers add up, can be measured, and are found whenever they exist" (
  first: AnyPipette,
  others: [AnyPipette],
  volume: u8,
) {
  pipettes = [first.pipette()] + others.first_items(2).map(other => other.pipette())
  found = transfers_for(pipettes, volume)
  expect (found is not none) == not every_way(pipettes, volume).is_empty()
  expect (found is not none) == can_measure(pipettes, volume)

  transfers = found else return
  expect volume_of(transfers) == volume
  for transfer in transfers {
    used = pipettes[transfer.pipette]
    expect used.min <= transfer.volume <= used.max and transfer.volume % used.step == 0
  }
}

test "exact pipettes take the fewest fills, whatever their dials" (
  first: AnyPipette,
  second: AnyPipette,
  third: AnyPipette?,
) {
  var pipettes = [first.pipette(), second.pipette()].list()
  if third is some(other) { pipettes.push(other.pipette()) }
  for volume in 0..=150 {
    fills = transfers_for(pipettes, volume).map(transfers => transfers.sum(each => each.times))
    expect fills == every_way(pipettes, volume).map(way => way.fills).min()
  }
}

test "two pipettes that take a fill each come in a set order" {
  pipettes = [pipette(2, 20), pipette(100, 1000, step: 2)]
  expect describe(pipettes, 739) == "1x736 P1000, 1x3 P20"
  expect describe(pipettes, 103) == "1x3 P20, 1x100 P1000"
}

test "a volume takes a few more fills if that's more accurate" {
  pipettes = erring_bench([]).pipettes
  expect describe(pipettes, 20) == "1x20 P20"
  expect describe(pipettes, 40) == "2x20 P20"
  expect describe(pipettes, 150) == "1x150 P200"
  expect describe(pipettes, 220) == "1x20 P20, 1x200 P200"
  expect describe(pipettes, 1000) == "1x1000 P1000"
  expect error_for(pipettes, 220) == 1_800_000
}

test "a slightly better pipette isn't filled hundreds of times" {
  pipettes = [
    erring(pipette(2, 20), 0, 0.5),
    erring(pipette(20, 200), 0, 0.6),
    erring(pipette(100, 1000), 0, 0.6),
  ]

  expect describe(pipettes, 10_020) == "10x1000 P1000, 1x20 P20"

  // The P200 could do these in one fill, so the P20 may take seven.
  expect describe(pipettes, 140) == "7x20 P20"
  expect describe(pipettes, 141) == "6x20 P20, 1x21 P200"
}

// Its dial has every microliter, and a wider range than an AnyPipette's.
data AnyFinePipette { least: Digit, span: u8, error: AnyError }

fn AnyFinePipette.pipette(self) -> Pipette {
  @error.added_to(pipette(@least + 1, @least + 1 + @span % 64), :large)
}

fn chosen_way(pipettes: [Pipette], volume: Volume) -> Way? {
  transfers = try transfers_for(pipettes, volume)
  expect error_in(pipettes, transfers) == error_for(pipettes, volume)
  Way { error: error_for(pipettes, volume), fills: transfers.sum(transfer => transfer.times) }
}

fn best_way(pipettes: [Pipette], volume: Volume) -> Way? {
  ways = every_way(pipettes, volume)
  fewest = try ways.map(way => way.fills).min()
  allowed = ways.filter(way => way.fills <= 2 * fewest + 5)
  try allowed.min_by(way => (way.error, way.fills))
}

test "of the ways that take few enough fills, the most accurate and then the quickest is chosen" (
  first: AnyFinePipette,
  others: [AnyFinePipette],
  volume: u8,
) {
  pipettes = [first.pipette()] + others.first_items(2).map(other => other.pipette())
  expect chosen_way(pipettes, volume) == best_way(pipettes, volume)
}

test "the same goes for coarse dials and fixed volumes" (kinds: [AnyErringPipette; 3]) {
  pipettes = kinds.map(kind => kind.pipette())
  for volume in 0..=150 {
    expect chosen_way(pipettes, volume) == best_way(pipettes, volume)
  }
}

test "a large pipette's settings aren't tried one by one" {
  pipettes = [erring(pipette(300_000_000, 300_000_000), 1), erring(pipette(1, 250_000_000), 0, 1)]
  for rest in 249_999_000..250_000_000 {
    expect error_for(pipettes, 600_000_000 + rest) == 2_000_000 + 10_000 * rest
  }
}
