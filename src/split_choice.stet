// Chooses how to split a volume. Within the limit on fills, it takes the least error, and then the
// fewest fills.
import ./job { Pipette, Volume, have_error }
import ./pipetting_rules { are_few_enough, can_lead }
import ./splits { Split, quickest_splits, with_smallest_rest }

// How many fills a volume may take for the sake of accuracy.
pub fn fills_allowed(fewest: Int) -> Int { 2 * fewest + 5 }

// The least error comes first, and then fewer fills.
fn cost(pipettes: [Pipette], split: Split) -> (Int, Int) { (split.error(pipettes), split.fills()) }

// Returns the best split between the same pipettes that takes at most `fill_limit`. For each count
// of fills, the error is least when the rest is as large or as small as it can be.
fn most_accurate(pipettes: [Pipette], quickest: Split, volume: Volume, fill_limit: Int) -> Split {
  proved require quickest.is_right(pipettes, volume) and quickest.fills() <= fill_limit
  claim result.is_right(pipettes, volume) and result.fills() <= fill_limit
  claim if not have_error(pipettes) { cost(pipettes, result) <= (0, quickest.fills()) }

  bulk_at = quickest.bulk.pipette
  rest_at = quickest.rest?.pipette else return quickest
  var best = quickest, bulk_fills = fill_limit - 1
  while bulk_fills >= quickest.bulk.fills {
    invariant bulk_fills < fill_limit and best.fills() <= fill_limit

    least = max(volume - bulk_fills * pipettes[bulk_at].max, 0)
    found = with_smallest_rest(pipettes, bulk_at, rest_at, volume, least) else break
    if cost(pipettes, found) <= cost(pipettes, best) { best = found }
    bulk_fills = found.bulk.fills - 1
  }

  best
}

// Returns the split between these pipettes whose rest only tops the bulk up. That rest covers the
// bulk's last, partial fill if it can, and otherwise is as small as it can be.
fn topped_up(pipettes: [Pipette], bulk_at: Size, rest_at: Size, volume: Volume) -> Split? {
  partial_fill = volume % pipettes[bulk_at].max
  with_smallest_rest(pipettes, bulk_at, rest_at, volume, partial_fill)
    else with_smallest_rest(pipettes, bulk_at, rest_at, volume, 0)
}

// Whether the rest is really the main amount. It is if a mere top-up would leave the bulk more
// fills, for the same error.
//
// The bulk is printed first, and a person expects the main amount and then its top-up. So 739 µL
// should be 736 + 3 and not 3 + 736, though both are found. Comparing the two amounts would be
// simpler, but would change some steps: 103 µL is 3 + 100, if 100 is the larger pipette's least.
fn is_back_to_front(pipettes: [Pipette], split: Split, volume: Volume) -> Bool {
  rest = split.rest else return false
  topped_up(pipettes, split.bulk.pipette, rest.pipette, volume) is some(other)
    and other.fills() > split.fills()
    and other.error(pipettes) == split.error(pipettes)
}

// Orders splits that cost the same. Lower is better, and the fields count in this order.
data TieBreak { has_second_pipette: Bool, is_back_to_front: Bool, bulk_pipette_max: Int }

TieBreak is Ordered

fn tie_break(pipettes: [Pipette], split: Split, volume: Volume) -> TieBreak {
  TieBreak {
    has_second_pipette: split.rest is not none,
    is_back_to_front: is_back_to_front(pipettes, split, volume),
    bulk_pipette_max: pipettes[split.bulk.pipette].max,
  }
}

pub fn best_split(pipettes: [Pipette], volume: Volume) -> Split? {
  claim (result is not none) == any at in 0..pipettes.size { can_lead(pipettes, at, volume) }
  claim if result is some(split) { split.is_right(pipettes, volume) }
  claim if result is some(split) { are_few_enough(split.fills(), pipettes, volume) }

  quickest = quickest_splits(pipettes, volume)
  fill_limit = fills_allowed((try quickest.min_by(split => split.fills())).fills())
  var found = quickest
    .filter(split => split.fills() <= fill_limit)
    .map(split => most_accurate(pipettes, split, volume, fill_limit))

  least_cost = cost(pipettes, try found.min_by(split => cost(pipettes, split)))
  found.retain(split => cost(pipettes, split) == least_cost)
  try found.min_by(split => tie_break(pipettes, split, volume))
}
