// Works out the tubes and their volumes, once the levels have been chosen.
//
// It goes from the weakest level to the strongest. By the time it reaches a level, it knows all
// that will be drawn from it, so it can make just enough.
import ./job { Job, max_volume }
import ./levels { Menu }
import ./mixes { Mix }
import ./pipetting
import ./plan { Plan, Source, Transfer, Tube }

// `levels` is sorted, and begins with the stock.
//
// Drawing from a weak level wastes less stock, but takes more volume, which fills more tubes.
// `space_price` settles that. It's what a microliter of a tube is worth, in microliters of stock.
pub data Choice { levels: List<Int>, space_price: F64 }

// `source` is another draft's index, or none for the stock.
data Draft { mix: Mix, source: Size? = none }

pub type Layout {
  // The targets come first, and each intermediate comes after all that draw from it.
  drafts: List<Draft> = [],
  pub readonly unserved: List<Size> = [],  // the targets that none of the levels can make
  pub readonly used: Choice,               // the choice, without the levels that nothing draws from
  stock_used: Int = 0,
}

// A chosen level. `room` is the most that can be drawn from one tube of it, and `orders` has the
// drafts that draw from it.
data Supply { level: Int, price: F64, room: Int, orders: List<Size> = [] }

// Returns the chosen levels that can be made, directly or not, from the stock.
fn supplies_for(job: Job, menu: Menu, choice: Choice) -> List<Supply> {
  var supplies = [Supply { level: levels.stock, price: 1, room: max_volume }].list()
  for level in choice.levels[1..] {
    var room = 0
    for supply in supplies {
      dilution = menu.levels[level].sources.get(supply.level) else continue
      largest = dilution.largest_multiple(job, supply.room) else continue
      room = max(room, largest.total - job.tube_remainder)
    }

    price = menu.levels[level].strength + choice.space_price
    if room > 0 { supplies.push(Supply { level, price, room }) }
  }

  supplies
}

// Drafts a tube from whichever supply is cheapest. Returns false if none of them can make it.
fn Layout.order(edit self, edit supplies: [Supply], mix_from: fn(Int) -> Mix?) -> Bool {
  var best: (Size, Mix)? = none, lowest_price = F64.infinity()
  for at, supply in supplies {
    mix = mix_from(supply.level) else continue
    price = F64(mix.solution) * supply.price
    if mix.solution <= supply.room and price < lowest_price {
      best = (at, mix)
      lowest_price = price
    }
  }

  (at, mix) = best else return false
  supplies[at].orders.push(@drafts.size)
  @drafts.push(Draft { mix })
  true
}

// Shares a supply's orders among tubes, largest first, and returns what's drawn from each. The
// caller has to draft those tubes next, in that order.
fn Layout.pack(edit self, supply: Supply) -> List<Int> {
  var loads = List<Int>()
  for order in supply.orders.sorted_by(order => -@drafts[order].mix.solution) {
    volume = @drafts[order].mix.solution
    tube = loads.find_where(load => load + volume <= supply.room) else loads.size
    if tube == loads.size { loads.push(0) }
    loads[tube] += volume
    @drafts[order].source = @drafts.size + tube
  }

  loads
}

pub fn Layout.new(job: Job, menu: Menu, choice: Choice) -> Layout {
  var layout = Layout { used: Choice { levels: [], space_price: choice.space_price } }
  var supplies = supplies_for(job, menu, choice)
  for target, options in menu.targets {
    if not layout.order(edit supplies, level => options.get(level)) { layout.unserved.push(target) }
  }

  while supplies.size > 1 and supplies.pop() is some(supply) {
    if supply.orders.is_empty() { continue }

    layout.used.levels.push(supply.level)
    sources = menu.levels[supply.level].sources
    for load in layout.pack(supply) {
      is_ordered =
        layout.order(edit supplies, level => (try sources.get(level)).smallest_multiple(job, load))
      if not is_ordered {
        panic("a level's room is what one of its sources can supply")
      }
    }
  }

  layout.stock_used = supplies[0].orders.sum(order => layout.drafts[order].mix.solution)
  layout.used.levels.push(levels.stock)
  layout.used.levels.reverse()
  layout
}

// Lower is better: the targets left out, then the stock, and then the tubes.
pub type Cost = (Int, Int, Int)

pub fn Layout.cost(self) -> Cost { (@unserved.size, @stock_used, @drafts.size) }

fn transfers_for(job: Job, volume: Int) -> List<Transfer> {
  pipetting.transfers_for(job.pipettes, volume) else panic("a mix's volumes can be measured")
}

fn Layout.tube(self, job: Job, draft: Draft) -> Tube {
  // A plan has its intermediates in the opposite order.
  source: Source = if draft.source is some(at) {
    :intermediate(@drafts.size - 1 - at)
  } else {
    :stock
  }

  Tube {
    source,
    diluent: transfers_for(job, draft.mix.total - draft.mix.solution),
    solution: transfers_for(job, draft.mix.solution),
  }
}

pub fn Layout.plan(self, job: Job) -> Plan {
  require @unserved.is_empty()

  tubes = @drafts.map(draft => @tube(job, draft))
  Plan { intermediates: tubes[job.targets.size..].reversed(), targets: tubes[..job.targets.size] }
}
