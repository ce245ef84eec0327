// Chooses how to split a volume. Within the limit on fills, it takes the least error, and then the
// fewest fills.
import ./job { Pipette, Volume, have_error }
import ./pipetting_rules { are_few_enough, can_lead }
import ./splits { Split, quickest_splits, with_smallest_rest }

// How many fills a volume may take for the sake of accuracy.
pub fn fills_allowed(fewest: Int) -> Int { 2 * fewest + 5 }

// The least error comes first, and then fewer fills.
fn cost(pipettes: [Pipette], split: Split) -> (Int, Int) { (split.error(pipettes), split.fills()) }

// Returns the best split between the same pipettes that takes at most `fill_limit`. For each count
// of fills, the error is least when the rest is as large or as small as it can be.
fn most_accurate(pipettes: [Pipette], quickest: Split, volume: Volume, fill_limit: Int) -> Split {
  proved require quickest.is_right(pipettes, volume) and quickest.fills() <= fill_limit
  claim result.is_right(pipettes, volume) and result.fills() <= fill_limit
  claim if not have_error(pipettes) { cost(pipettes, result) <= (0, quickest.fills()) }

  bulk_at = quickest.bulk.pipette
  rest_at = quickest.rest?.pipette else return quickest
  var best = quickest, bulk_fills = fill_limit - 1
  while bulk_fills >= quickest.bulk.fills {
    invariant bulk_fills < fill_limit and best.fills() <= fill_limit

    least = max(volume - bulk_fills * pipettes[bulk_at].max, 0)
    found = with_smallest_rest(pipettes, bulk_at, rest_at, volume, least) else break
    if cost(pipettes, found) <= cost(pipettes, best) { best = found }
    bulk_fills = found.bulk.fills - 1
  }

  best
}

// Whether the rest does more than top the bulk up, and is no more accurate for it. To top up is to
// cover the bulk's last, partial fill, or else to add as little as possible.
fn has_long_rest(pipettes: [Pipette], split: Split, volume: Volume) -> Bool {
  rest = split.rest else return false
  partial_fill = volume % pipettes[split.bulk.pipette].max
  topped_up = with_smallest_rest(pipettes, split.bulk.pipette, rest.pipette, volume, partial_fill)
    else with_smallest_rest(pipettes, split.bulk.pipette, rest.pipette, volume, 0)
  topped_up is some(other)
    and other.fills() > split.fills()
    and other.error(pipettes) == split.error(pipettes)
}

// In a tie, one pipette comes before two, 736 + 3 before 3 + 736, and then the smaller pipette.
fn rank(pipettes: [Pipette], split: Split, volume: Volume) -> ((Int, Int), Bool, Bool, Int) {
  (
    cost(pipettes, split),
    split.rest is not none,
    has_long_rest(pipettes, split, volume),
    pipettes[split.bulk.pipette].max,
  )
}

pub fn best_split(pipettes: [Pipette], volume: Volume) -> Split? {
  claim (result is not none) == any at in 0..pipettes.size { can_lead(pipettes, at, volume) }
  claim if result is some(split) { split.is_right(pipettes, volume) }
  claim if result is some(split) { are_few_enough(split.fills(), pipettes, volume) }

  quickest = quickest_splits(pipettes, volume)
  fill_limit = fills_allowed((try quickest.min_by(split => split.fills())).fills())
  splits = quickest
    .filter(split => split.fills() <= fill_limit)
    .map(split => most_accurate(pipettes, split, volume, fill_limit))

  try splits.min_by(split => rank(pipettes, split, volume))
}
