// Works out the tubes and their volumes, once the levels have been chosen.
//
// It goes from the weakest level to the strongest. By the time it reaches a level, it knows all
// that will be drawn from it, so it can make just enough.
import ./fraction { Fraction }
import ./job { Job, PositiveVolume, max_volume }
import ./levels { Level, Menu }
import ./mixes { Mix }
import ./pipetting
import ./plan { Plan, Source, Transfer, Tube }
import ./ruled_out { ruled_out }
import ./safety_rules as rules

part layout_proofs

// `levels` is sorted, and begins with the stock.
//
// Drawing from a weak level wastes less stock, but takes more volume, which fills more tubes.
// `space_price` settles that. It's what a microliter of a tube is worth, in microliters of stock.
pub data Choice { levels: List<Int>, space_price: F64 }

// `source` is another draft's index. It's none for the stock, and until the supply has its tubes.
data Draft { mix: Mix, supply: Size, source_share: ProofOnly<Fraction>, source: Size? = none }

pub type Layout {
  // The targets come first, and each intermediate comes after all that draw from it.
  drafts: List<Draft> = [],
  pub readonly unserved: List<Size> = [],  // the targets that none of the levels can make
  pub readonly used: Choice,               // the choice, without the levels that nothing draws from
  stock_used: Int = 0,
}

// A chosen level. `room` is the most that can be drawn from one tube of it.
data Supply { level: Int, price: F64, room: Int }

// Returns the chosen levels that can be made, directly or not, from the stock.
fn supplies_for(job: Job, menu: Menu, choice: Choice) -> List<Supply> {
  claim result.size > 0 and result[0].level == levels.stock
  claim have_their_room(result, job, menu)

  var supplies = [Supply { level: levels.stock, price: 1, room: max_volume }].list()
  for level in choice.levels[1..] {
    var room = 0
    for supply in supplies {
      invariant room == 0 or any source in supplies { source.can_supply(job, menu, level, room) }

      dilution = menu.levels[level].sources.get(supply.level) else continue
      largest = dilution.largest_multiple(job, supply.room) else continue
      room = max(room, largest.total - job.tube_remainder)
    }

    price = menu.levels[level].strength + choice.space_price
    if room > 0 { supplies.push(Supply { level, price, room }) }
  }

  supplies
}

// Returns the supply that can make a tube most cheaply, and its mix.
fn cheapest(supplies: [Supply], mix_from: fn(Int) -> Mix?) -> (Size, Mix)? {
  claim if result is some((at, mix)) {
    at < supplies.size and mix_from(supplies[at].level) == mix and mix.solution <= supplies[at].room
  }

  claim if result is none {
    every supply in supplies {
      if mix_from(supply.level) is some(mix) { mix.solution > supply.room }
    }
  }

  var best: (Size, Mix)? = none, lowest_price = F64.infinity()
  for at, supply in supplies {
    mix = mix_from(supply.level) else continue
    price = F64(mix.solution) * supply.price
    if mix.solution <= supply.room and (price < lowest_price or best is none) {
      best = (at, mix)
      lowest_price = price
    }
  }

  best
}

fn draft_target(menu: Menu, supplies: [Supply], target: Size) -> Draft? {
  require target < menu.targets.size
  claim every job: Job {
    if menu.is_right(job) and result is some(draft) {
      draft.is_new(job, menu, supplies)
        and draft.mix.serves(job, job.targets[target], draft.source_share)
    }
  }

  options = menu.targets[target]
  (supply, mix) = try cheapest(supplies, level => options.get(level))
  Draft { mix, supply, source_share: menu.share_at(supplies[supply].level) }
}

// Drafts a tube of the supply at this index, from which `load` can be drawn.
fn draft_intermediate(
  job: Job,
  menu: Menu,
  supplies: [Supply],
  at: Size,
  load: PositiveVolume,
) -> Draft {
  require 0 < at < supplies.size
  proved require menu.is_right(job) and have_their_room(supplies, job, menu)
  proved require load <= supplies[at].room
  claim result.is_new(job, menu, supplies) and result.supply < at
  claim result.mix.total >= load + job.tube_remainder
  claim menu.levels.get(supplies[at].level) is some(made)
    and result.mix.gives(made.share, result.source_share)

  level = menu.levels[supplies[at].level]
  found =
    cheapest(supplies[..at], source => (try level.sources.get(source)).smallest_multiple(job, load))

  // The supply that gave this one its room can make the tube, if no cheaper one can.
  prove every from in 0..at {
    if supplies[from].can_supply(job, menu, supplies[at].level, supplies[at].room) {
      found is not none
    }
  }

  (supply, mix) = found else ruled_out("no source can supply a level's room")

  source = supplies[supply].level
  proof mixes.multiple_gives_the_same(
    mix,
    level.sources[source],
    level.share,
    menu.levels[source].share,
  )
  Draft { mix, supply, source_share: menu.share_at(source) }
}

// Returns the drafts that draw from a supply, largest first.
fn orders_for(drafts: [Draft], supply: Size) -> List<Size> {
  claim every order in result { order < drafts.size and drafts[order].supply == supply }
  claim every order, draft in drafts {
    if draft.supply == supply { result.has(order) }
  }

  var orders = List<Size>()
  for order, draft in drafts {
    if draft.supply == supply { orders.push(order) }
  }

  orders.sort_by_int(order => -drafts[order].mix.solution)
  orders
}

// Shares a supply's orders among tubes, and returns what's drawn from each. The caller has to draft
// those tubes next, in that order.
fn pack(edit drafts: [Draft], supply: Size, room: Int) -> List<Int> {
  proved require every draft in drafts {
    if draft.source is some(source) { source < drafts.size }
  }

  proved require every draft in drafts {
    if draft.supply == supply { draft.mix.solution <= room }
  }

  claim every load in result { load <= room }
  claim is_packed(drafts, old drafts, supply, result)
  claim every draft in drafts {
    if draft.supply == supply { draft.source is some(source) and source >= drafts.size }
  }

  spec before = drafts
  var loads = List<Int>()
  orders = orders_for(drafts, supply)
  for done, order in orders {
    invariant is_packed(drafts, before, supply, loads)
    invariant every at in 0..done {
      drafts[orders[at]].source is some(source) and source >= drafts.size
    }

    volume = drafts[order].mix.solution
    tube = loads.find_where(load => load + volume <= room) else loads.size
    if tube == loads.size { loads.push(0) }
    loads[tube] += volume
    drafts[order].source = drafts.size + tube
  }

  loads
}

// Drafts the tubes of one supply. Returns false if nothing draws from it.
fn draft_tubes(
  edit drafts: List<Draft>,
  job: Job,
  menu: Menu,
  supplies: [Supply],
  at: Size,
  targets: ProofOnly<Int>,
) -> Bool {
  require 0 < at < supplies.size
  proved require menu.is_right(job) and have_their_room(supplies, job, menu)
  proved require are_linked(drafts, job, targets)
    and are_open_below(drafts, job, menu, supplies, at + 1)
  claim are_linked(drafts, job, targets) and are_open_below(drafts, job, menu, supplies, at)
  claim keeps_mixes(drafts, old drafts)

  loads = pack(edit drafts, at, supplies[at].room)
  spec packed = drafts
  tubes = loads.map(load => draft_intermediate(job, menu, supplies, at, load))
  drafts.extend(tubes)
  prove every tube in 0..drafts.size { drawn_from(drafts, tube) == drawn_from(packed, tube) }
  not loads.is_empty()
}

pub fn Layout.new(job: Job, menu: Menu, choice: Choice) -> Layout {
  proved require menu.is_right(job)
  claim result.is_right(job)

  supplies = supplies_for(job, menu, choice)
  var drafts = List<Draft>(), unserved = List<Size>()
  drafts.reserve(menu.targets.size + supplies.size)
  for target in 0..menu.targets.size {
    invariant every draft in drafts { draft.is_new(job, menu, supplies) }
    invariant if unserved.is_empty() {
      drafts.size == target and serve_targets(drafts, job, target)
    }

    if draft_target(menu, supplies, target) is some(draft) {
      drafts.push(draft)
    } else {
      unserved.push(target)
    }
  }

  spec targets = drafts.size
  var used = List<Int>()
  for at in reverse 1..supplies.size {
    // Every draft that draws from a weaker supply has a tube to draw from, with enough in it.
    invariant are_linked(drafts, job, targets) and are_open_below(drafts, job, menu, supplies, at)

    if draft_tubes(edit drafts, job, menu, supplies, at, proof_only(targets)) {
      used.push(supplies[at].level)
    }
  }

  used.push(levels.stock)
  used.reverse()
  Layout {
    stock_used: drafts.sum(draft => if draft.supply == 0 { draft.mix.solution } else { 0 }),
    drafts,
    unserved,
    used: Choice { levels: used, space_price: choice.space_price },
  }
}

// Lower is better: the targets left out, then the stock, and then the tubes.
pub type Cost = (Int, Int, Int)

pub fn Layout.cost(self) -> Cost { (@unserved.size, @stock_used, @drafts.size) }

fn transfers_for(job: Job, volume: Int) -> List<Transfer> {
  proved require pipetting.is_measurable(job.pipettes, volume)
  claim pipetting.are_transfers_for(result, job.pipettes, volume)

  pipetting.transfers_for(job.pipettes, volume) else ruled_out("a mix can't be measured")
}

fn Layout.tube(self, job: Job, draft: Draft) -> Tube {
  proved require draft.mix.can_be_made(job)
  claim draft.is_made_by(result, job, @drafts.size)

  // A plan has its intermediates in the opposite order.
  source: Source = if draft.source is some(at) {
    :intermediate(@drafts.size - 1 - at)
  } else {
    :stock
  }

  Tube {
    source,
    diluent: transfers_for(job, draft.mix.total - draft.mix.solution),
    solution: transfers_for(job, draft.mix.solution),
  }
}

pub fn Layout.plan(self, job: Job) -> Plan {
  require @unserved.is_empty()
  proved require @is_right(job)
  claim rules.is_workable(job, result)

  tubes = @drafts.map(draft => @tube(job, draft))
  plan = Plan {
    intermediates: tubes[job.targets.size..].reversed(),
    targets: tubes[..job.targets.size],
  }

  proof plan_is_workable(job, @drafts, tubes, plan)
  plan
}
