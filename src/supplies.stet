// Works out what each chosen level can supply: how much from one tube, and how accurately.
//
// It goes from the strongest level to the weakest, since a tube inherits its source's error.
import ./batches { Batch, Spread, no_spread }
import ./job { Job, PositiveVolume, have_error, max_volume, picoliters_per_ul }
import ./levels { Menu }
import ./mixes { Mix }
import ./pipette_hints

// A chosen level. If the pipettes have error, it's also chosen how accurate the level is: as much
// as a tube that's made from `aliquot` microliters of the level that's nearest to `source`.
pub data Pick { level: Int, source: Int = levels.stock, aliquot: PositiveVolume = 1 }

// Every tube of the level stays within `spread`. `room` is the most that can be drawn from one, in
// picoliters, and `fullest` is how that tube is made, from the supply at that index.
pub data Supply { pick: Pick, price: F64, spread: Spread, room: Int, fullest: (Size, Batch)? }

// Whether this batch of the source is a tube of the level that stays within the spread.
pub spec fn Supply.can_make(
  self,
  batch: Batch,
  job: Job,
  menu: Menu,
  level: Int,
  spread: Spread,
) -> Bool {
  @can_dilute(batch, job, menu, level)
    and batch.most_solution() <= @room
    and batch.keeps(@spread, spread)
}

spec fn Supply.has_its_room(self, earlier: [Supply], job: Job, menu: Menu) -> Bool {
  @fullest is some((at, batch))
    and earlier.get(at) is some(source)
    and source.can_make(batch, job, menu, @pick.level, @spread)
    and batch.room(job) >= @room
}

// The first supply is the stock, and each other's room is what an earlier one can supply.
pub spec fn have_their_room(supplies: [Supply], job: Job, menu: Menu) -> Bool {
  supplies.size > 0
    and supplies[0].pick.level == levels.stock
    and supplies[0].spread == no_spread
    and every at in 1..supplies.size { supplies[at].has_its_room(supplies[..at], job, menu) }
}

const stock = Supply {
  pick: Pick { level: levels.stock },
  price: 1,
  spread: no_spread,
  room: max_volume * picoliters_per_ul,
  fullest: none,
}

// Whether the batch is a tube of the level, if it's made from the source's.
spec fn Supply.can_dilute(self, batch: Batch, job: Job, menu: Menu, level: Int) -> Bool {
  batch.can_be_made(job)
    and menu.levels.get(level) is some(made)
    and menu.levels.get(@pick.level) is some(source)
    and batch.mix.gives(made.share, source.share)
}

proof fn multiple_dilutes(
  source: Supply,
  batch: Batch,
  dilution: Mix,
  job: Job,
  menu: Menu,
  level: Int,
) {
  require menu.is_right(job)
    and menu.levels.get(level) is some(made)
    and made.dilution_from(source.pick.level) == dilution
  require batch.can_be_made(job) and batch.mix.is_as_strong_as(dilution)
  claim source.can_dilute(batch, job, menu, level)

  mixes.multiple_gives_the_same(
    batch.mix,
    dilution,
    menu.levels[level].share,
    menu.levels[source.pick.level].share,
  )
}

// Returns the tube that sets how accurate a level is, and the index of its source.
fn pilot_for(job: Job, menu: Menu, earlier: [Supply], pick: Pick) -> (Size, Batch)? {
  proved require menu.is_right(job)
  claim if result is some((at, batch)) {
    earlier.get(at) is some(source)
      and source.can_dilute(batch, job, menu, pick.level)
      and batch.most_solution() <= source.room
  }

  var pilot: (Size, Batch)? = none, nearest = Int.max_value()
  for at, source in reverse earlier {
    distance = (source.pick.level - pick.source).abs()
    if distance >= nearest { break }

    dilution = menu.levels[pick.level].dilution_from(source.pick.level) else continue
    batch = match batches.smallest(job, menu.gauge, dilution, pick.aliquot, 1) {
      some(wanted) if wanted.most_solution() <= source.room => wanted
      else => batches.largest(job, menu.gauge, dilution, source.room) else continue
    }

    proof multiple_dilutes(source, batch, dilution, job, menu, pick.level)
    pilot = (at, batch)
    nearest = distance
  }

  pilot
}

// Returns none if the level can't be made from the earlier supplies.
fn supply_for(job: Job, menu: Menu, earlier: [Supply], pick: Pick, space_price: F64) -> Supply? {
  proved require menu.is_right(job)
  claim if result is some(supply) { supply.has_its_room(earlier, job, menu) }

  price = menu.levels[pick.level].strength + space_price
  var supply = Supply { pick, price, spread: no_spread, room: 0, fullest: none }
  if have_error(job.pipettes) {
    (at, pilot) = try pilot_for(job, menu, earlier, pick)
    supply.pick = Pick {
      ..pick,
      source: earlier[at].pick.level,
      aliquot: min(pick.aliquot, pilot.mix.solution),
    }

    supply.spread = try pilot.spread_from(earlier[at].spread)
    supply.room = pilot.room(job)
    supply.fullest = (at, pilot)
  }

  for at, source in reverse earlier {
    invariant supply.room <= 0 or supply.has_its_room(earlier, job, menu)

    if supply.room == (job.tube_capacity - job.tube_remainder) * picoliters_per_ul { break }
    if not source.spread.is_within(supply.spread) { continue }

    dilution = menu.levels[pick.level].dilution_from(source.pick.level) else continue
    largest = batches.largest(job, menu.gauge, dilution, source.room) else continue
    if largest.room(job) > supply.room and largest.keeps(source.spread, supply.spread) {
      proof multiple_dilutes(source, largest, dilution, job, menu, pick.level)
      supply.room = largest.room(job)
      supply.fullest = (at, largest)
    }
  }

  if supply.room > 0 { supply } else { none }
}

// Returns the chosen levels that can be made, directly or not, from the stock.
pub fn supplies_for(job: Job, menu: Menu, picks: [Pick], space_price: F64) -> List<Supply> {
  proved require menu.is_right(job)
  claim have_their_room(result, job, menu)

  var supplies = [stock].list()
  supplies.reserve(picks.size)
  for pick in picks[1..] {
    if supply_for(job, menu, supplies, pick, space_price) is some(supply) { supplies.push(supply) }
  }

  supplies
}

// Returns a tube of a supply, made from this source, that has just enough room for the load.
pub fn Supply.batch_from(self, job: Job, menu: Menu, source: Supply, load: Int) -> Batch? {
  claim if menu.is_right(job) and result is some(batch) and batch.most_solution() <= source.room {
    source.can_make(batch, job, menu, @pick.level, @spread) and batch.room(job) >= load
  }

  if not source.spread.is_within(@spread) { return none }

  dilution = try menu.levels[@pick.level].dilution_from(source.pick.level)
  batch = try batches.smallest(job, menu.gauge, dilution, @pick.aliquot, load)
  prove if menu.is_right(job) { source.can_dilute(batch, job, menu, @pick.level) } by {
    multiple_dilutes(source, batch, dilution, job, menu, @pick.level)
  }

  if batch.keeps(source.spread, @spread) { batch } else { none }
}

fn width(spread: Spread) -> F64 { F64(spread.high) / F64(spread.low) }

// Returns the way to make a level that has the narrowest spread.
fn most_accurate_pick(job: Job, menu: Menu, earlier: [Supply], level: Int) -> Pick {
  proved require menu.is_right(job)

  var best = Pick { level }, narrowest = F64.infinity()
  if not have_error(job.pipettes) { return best }

  error = pipette_hints.least_relative_error(job.pipettes, job.tube_capacity)
  favors_small = pipette_hints.favors_small_volumes(job.pipettes, job.tube_capacity)
  for source in earlier {
    dilution = menu.levels[level].dilution_from(source.pick.level) else continue

    // No multiple is narrower than it would be if both of its liquids had the least error.
    bias = error * (2 * F64(dilution.solution) / F64(dilution.total) - 1)
    at_best = width(source.spread) * (1 + error) / (1 - error) * (1 - bias) / (1 + bias)

    // Doubling every fill is just as accurate, so the larger half of the multiples is enough,
    // unless that takes more fills than are allowed.
    var limit = source.room / picoliters_per_ul, least = 0
    while at_best < narrowest
        and dilution.largest_multiple(job, limit) is some(mix)
        and mix.solution >= least {
      limit = mix.solution - 1 - mix.solution / 128
      batch = Batch(job, menu.gauge, mix)
      if not batch.fits(job) or batch.most_solution() > source.room or batch.room(job) <= 0 {
        continue
      }

      if not favors_small { least = max(least, mix.solution / 2) }
      if batch.spread_from(source.spread) is some(spread) and width(spread) < narrowest {
        best = Pick { level, source: source.pick.level, aliquot: mix.solution }
        narrowest = width(spread)
      }
    }
  }

  best
}

// Picks every level, each as accurate as it can be. That reaches the most targets.
pub fn every_level(job: Job, menu: Menu) -> List<Pick> {
  proved require menu.is_right(job)

  var supplies = [stock].list()
  for level in 1..menu.levels.size {
    pick = most_accurate_pick(job, menu, supplies, level)
    if supply_for(job, menu, supplies, pick, 0) is some(supply) { supplies.push(supply) }
  }

  supplies.map(supply => supply.pick)
}
