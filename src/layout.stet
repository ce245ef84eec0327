// Works out the tubes and their volumes, once the levels have been chosen.
//
// It goes from the weakest level to the strongest. By the time it reaches a level, it knows all
// that will be drawn from it, so it can make just enough.
import ./batches { Batch, Spread }
import ./fraction { Fraction }
import ./job { Job, Target, picoliters_per_ul }
import ./levels { Level, Menu }
import ./mixes { Mix }
import ./offers
import ./pipetting_rules { are_transfers_for, has_few_fills, tube_has_few_fills }
import ./plan { Extreme, Plan, Source, Tube }
import ./ruled_out { ruled_out }
import ./safety_rules as rules
import ./supplies { Pick, Supply, have_their_room, supplies_for }

part layout_proofs

// `picks` is sorted by level, and begins with the stock.
//
// Drawing from a weak level wastes less stock, but takes more volume, which fills more tubes.
// `space_price` settles that. It's what a microliter of a tube is worth, in microliters of stock.
pub data Choice { picks: List<Pick>, space_price: F64 }

// `source` is another draft's index. It's none for the stock, and until the supply has its tubes.
data Draft {
  batch: Batch,
  supply: Size,
  source_share: ProofOnly<Fraction>,
  source_spread: ProofOnly<Spread>,
  source: Size? = none,
}

pub type Layout {
  // The targets come first, and each intermediate comes after all that draw from it.
  drafts: List<Draft> = [],
  pub readonly unserved: List<Size> = [],  // the targets that none of the levels can make
  pub readonly used: Choice,               // the choice, without the levels that nothing draws from
  stock_used: Int = 0,                     // by the pipettes' settings
  shortfall: i128 = 0,                     // the picoliters of stock that are lacking, at worst
}

// Returns the supply that can make a tube most cheaply, and its batch.
fn cheapest(supplies: [Supply], batch_from: fn(Supply) -> Batch?) -> (Size, Batch)? {
  claim if result is some((at, batch)) {
    at < supplies.size
      and batch_from(supplies[at]) == batch
      and batch.most_solution() <= supplies[at].room
  }

  claim if result is none {
    every supply in supplies {
      if batch_from(supply) is some(batch) { batch.most_solution() > supply.room }
    }
  }

  var best: (Size, Batch)? = none, lowest_price = F64.infinity()
  for at, supply in supplies {
    batch = batch_from(supply) else continue
    price = F64(batch.mix.solution) * supply.price
    if batch.most_solution() <= supply.room and (price < lowest_price or best is none) {
      best = (at, batch)
      lowest_price = price
    }
  }

  best
}

fn Draft.new(menu: Menu, supplies: [Supply], supply: Size, batch: Batch) -> Draft {
  source = supplies[supply]
  Draft {
    batch,
    supply,
    source_share: menu.share_at(source.pick.level),
    source_spread: proof_only(source.spread),
  }
}

fn draft_target(menu: Menu, supplies: [Supply], target: Size) -> Draft? {
  require target < menu.targets.size
  claim every job: Job {
    if menu.is_right(job) and result is some(draft) {
      draft.is_new(job, menu, supplies) and draft.serves(job, job.targets[target])
    }
  }

  options = menu.targets[target]
  (supply, batch) =
    try cheapest(supplies, source => options.best_from(source.pick.level, source.spread))
  Draft(menu, supplies, supply, batch)
}

// Drafts a tube of the supply at this index, from which `load` can be drawn.
fn draft_intermediate(job: Job, menu: Menu, supplies: [Supply], at: Size, load: Int) -> Draft {
  require 0 < at < supplies.size
  proved require menu.is_right(job) and have_their_room(supplies, job, menu)
  proved require load <= supplies[at].room
  claim result.is_new(job, menu, supplies) and result.supply < at
  claim result.batch.room(job) >= load
  claim menu.levels.get(supplies[at].pick.level) is some(made)
    and result.gives(made.share, supplies[at].spread)

  // The tube that gave the supply its room will do, if no smaller one is accurate enough.
  made = supplies[at]
  (supply, batch) = cheapest(supplies[..at], source => made.batch_from(job, menu, source, load))
    else made.fullest
    else ruled_out("no source can supply a level's room")

  Draft(menu, supplies, supply, batch)
}

// Returns the drafts that draw from a supply, largest first.
fn orders_for(drafts: [Draft], supply: Size) -> List<Size> {
  claim every order in result { order < drafts.size and drafts[order].supply == supply }
  claim every order, draft in drafts {
    if draft.supply == supply { result.has(order) }
  }

  var orders = List<Size>()
  orders.reserve(drafts.size)
  for order, draft in drafts {
    if draft.supply == supply { orders.push(order) }
  }

  orders.sort_by_int(order => -drafts[order].batch.mix.solution)
  orders
}

// Shares a supply's orders among tubes, and returns the most that's drawn from each. The caller has
// to draft those tubes next, in that order.
fn pack(edit drafts: [Draft], supply: Size, room: Int) -> List<Int> {
  proved require every draft in drafts {
    if draft.source is some(source) { source < drafts.size }
  }

  proved require every draft in drafts {
    if draft.supply == supply { draft.batch.most_solution() <= room }
  }

  claim every load in result { load <= room }
  claim is_packed(drafts, old drafts, supply, result)
  claim every draft in drafts {
    if draft.supply == supply { draft.source is some(source) and source >= drafts.size }
  }

  spec before = drafts
  var loads = List<Int>()
  orders = orders_for(drafts, supply)
  for done, order in orders {
    invariant is_packed(drafts, before, supply, loads)
    invariant every at in 0..done {
      drafts[orders[at]].source is some(source) and source >= drafts.size
    }

    volume = drafts[order].batch.most_solution()
    tube = loads.find_where(load => load + volume <= room) else loads.size
    if tube == loads.size { loads.push(0) }
    loads[tube] += volume
    drafts[order].source = drafts.size + tube
  }

  loads
}

// Drafts the tubes of one supply. Returns false if nothing draws from it.
fn draft_tubes(
  edit drafts: List<Draft>,
  job: Job,
  menu: Menu,
  supplies: [Supply],
  at: Size,
  targets: ProofOnly<Int>,
) -> Bool {
  require 0 < at < supplies.size
  proved require menu.is_right(job) and have_their_room(supplies, job, menu)
  proved require are_linked(drafts, job, targets)
    and are_open_below(drafts, job, menu, supplies, at + 1)
  claim are_linked(drafts, job, targets) and are_open_below(drafts, job, menu, supplies, at)
  claim keeps_batches(drafts, old drafts)

  loads = pack(edit drafts, at, supplies[at].room)
  spec packed = drafts
  tubes = loads.map(load => draft_intermediate(job, menu, supplies, at, load))
  drafts.extend(tubes)
  prove every tube in 0..drafts.size { drawn_from(drafts, tube) == drawn_from(packed, tube) }
  not loads.is_empty()
}

pub fn Layout.new(job: Job, menu: Menu, choice: Choice) -> Layout {
  proved require menu.is_right(job)
  claim result.is_right(job)

  supplies = supplies_for(job, menu, choice.picks, choice.space_price)
  var drafts = List<Draft>(), unserved = List<Size>()
  drafts.reserve(menu.targets.size + supplies.size)
  for target in 0..menu.targets.size {
    invariant if unserved.is_empty() {
      drafts.size == target and serve_targets(drafts, job, target)
    }

    if draft_target(menu, supplies, target) is some(draft) {
      drafts.push(draft)
    } else {
      unserved.push(target)
    }
  }

  spec targets = drafts.size
  var used = List<Pick>()
  for at in reverse 1..supplies.size {
    // Every draft that draws from a weaker supply has a tube to draw from, with enough in it.
    invariant are_linked(drafts, job, targets) and are_open_below(drafts, job, menu, supplies, at)

    if draft_tubes(edit drafts, job, menu, supplies, at, proof_only(targets)) {
      used.push(supplies[at].pick)
    }
  }

  used.push(supplies[0].pick)
  used.reverse()

  var stock_used = 0, most_used: i128 = 0
  for draft in drafts {
    if draft.supply != 0 { continue }
    stock_used += draft.batch.mix.solution
    most_used += draft.batch.most_solution()
  }

  Layout {
    stock_used,
    shortfall: max(most_used - (job.stock_volume - job.stock_remainder) * picoliters_per_ul, 0),
    drafts,
    unserved,
    used: Choice { picks: used, space_price: choice.space_price },
  }
}

// Lower is better: the targets left out, then the stock, and then the tubes.
pub type Cost = (Int, Int, Int)

pub fn Layout.cost(self) -> Cost { (@unserved.size, @stock_used, @drafts.size) }

// Lower is better, and the fields count in this order. It's like a Cost, except that a plan that
// may run out of stock loses to one that can't, even if its settings take less.
pub data Rank {
  unserved: Int,
  shortfall: i128,  // the picoliters of stock that are lacking, at worst
  stock_used: Int,
  tubes: Int,
}

Rank is Ordered

pub fn Layout.rank(self) -> Rank {
  Rank {
    unserved: @unserved.size,
    shortfall: @shortfall,
    stock_used: @stock_used,
    tubes: @drafts.size,
  }
}

fn Layout.tube(self, job: Job, draft: Draft) -> Tube {
  proved require draft.batch.can_be_made(job)
  claim draft.is_made_by(result, job, @drafts.size)
  claim tube_has_few_fills(result, job.pipettes)

  // A plan has its intermediates in the opposite order.
  source: Source = if draft.source is some(at) {
    :intermediate(@drafts.size - 1 - at)
  } else {
    :stock
  }

  draft.batch.mix.tube(job, source) else ruled_out("a mix can't be measured")
}

pub fn Layout.plan(self, job: Job) -> Plan {
  require @unserved.is_empty()
  proved require @is_right(job)
  claim rules.is_workable(job, result)
  claim has_few_fills(result, job.pipettes)

  tubes = @drafts.map(draft => @tube(job, draft))
  plan = Plan {
    intermediates: tubes[job.targets.size..].reversed(),
    targets: tubes[..job.targets.size],
  }

  proof plan_is_workable(job, @drafts, tubes, plan)
  plan
}
