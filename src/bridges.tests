import ./samples { bench, target }

fn bridge(share: Fraction) -> List<Fraction>? { shares_for(bench([]), target(share, tolerance: 0)) }

expect bridge(ratio(1, 3.pow(12))) == [ratio(1, 1), ratio(1, 729), ratio(1, 3.pow(12))]

// The numerator is 37 * 41, which is more than a tube holds.
expect bridge(ratio(1517, 1_000_000)) == [ratio(1, 1), ratio(37, 800), ratio(1517, 1_000_000)]

// 1511 is a prime that's larger than a tube, so no order of the other factors helps.
expect bridge(ratio(1, 1511 * 720_720 * 1_000_000)) is none

test "a step that the pipettes can't measure is passed over" {
  // 1 in 1024 would need 2048 µL.
  expect bridge(ratio(1, 1024)) == [ratio(1, 1), ratio(1, 2), ratio(1, 1024)]
}
