// Searches for the levels whose layout uses the least stock, and then the fewest tubes.
//
// This is late-acceptance hill climbing: a random change is kept if it's no worse than the current
// choice, or than the one from a fixed number of changes ago. It can miss the best plan.
import random { Rng }
import ./bridges
import ./fraction { ratio }
import ./job { Job, Target }
import ./layout { Choice, Layout }
import ./levels { Menu }
import ./plan { Plan }
import ./safety_rules

// The targets that the search found no way to make.
pub data Unreachable { targets: List<Size> }

// The search starts once from each of these.
const space_prices: [F64] = [1e-1, 1e-2, 1e-3, 1e-4, 1e-5, 1e-6, 1e-8, 1e-12]

// How many changes each start tries. It isn't a time, so that a job always gets the same plan.
const default_effort = 8000

const history_size = 100

type Change = add | drop | move | move_with_weaker | reprice

fn change(edit choice: Choice, menu: Menu, edit rng: Rng) {
  kind = if choice.levels.size == 1 { Change.add } else { Change.all[rng.below(Change.all.size)] }
  at = 1 + rng.below(max(choice.levels.size - 1, 1))
  distance = rng.below(2 * levels.per_decade + 1) - levels.per_decade
  match kind {
    :add => choice.levels.push(rng.below(menu.levels.size))
    :drop => _ = choice.levels.remove(at)
    :move => choice.levels[at] += distance
    :move_with_weaker => for edit level in choice.levels[at..] { level += distance }
    :reprice => choice.space_price = space_prices[rng.below(space_prices.size)]
  }

  choice.levels.retain(level => 0 <= level < menu.levels.size)
  choice.levels.sort()
  choice.levels.dedup()
}

fn every_level(menu: Menu, space_price: F64) -> Choice {
  Choice { levels: List.filled_by(menu.levels.size, level => level), space_price }
}

fn climb(job: Job, menu: Menu, space_price: F64, effort: Int, edit rng: Rng) -> Layout {
  proved require menu.is_right(job)
  claim result.is_right(job)

  var best = Layout(job, menu, every_level(menu, space_price))
  var current = best.used, cost = best.cost()
  var history = List.filled(history_size, cost)

  for step in 0..effort {
    var choice = copy current
    for _ in 0..=rng.below(3) { change(edit choice, menu, edit rng) }

    tried = Layout(job, menu, choice)
    if tried.cost() <= cost or tried.cost() <= history[step % history_size] {
      current = tried.used
      cost = tried.cost()
      if cost < best.cost() { best = tried }
    }

    history[step % history_size] = cost
  }

  best
}

// Taking the least solution can leave a target at the edge of its tolerance, with no room for a
// pipette's own error. This moves each one closer, where that costs no stock and no tube.
fn sharpen(job: Job, take menu: Menu, take best: Layout) -> Layout {
  proved require menu.is_right(job) and best.is_right(job)
  claim result.is_right(job)

  for at, target in job.targets {
    invariant menu.is_right(job) and best.is_right(job)

    for divisor in [10, 3] {
      stricter = Target { ..target, tolerance: target.tolerance.div(divisor, :down) }
      options = menu.mixes_from(job, best.used.levels, stricter)
      before = replace(edit menu.targets[at], options)
      tried = Layout(job, menu, best.used)
      if tried.cost() <= best.cost() {
        best = tried
        break
      }

      menu.targets[at] = before
    }
  }

  best
}

fn unserved_by(job: Job, menu: Menu) -> List<Size> {
  proved require menu.is_right(job)

  Layout(job, menu, every_level(menu, 0)).unserved
}

// Returns a menu of the round levels, with bridges to any targets that those can't reach.
fn menu_for(job: Job) -> Menu {
  claim result.is_right(job)

  var shares = levels.round_shares(job)
  round_menu = Menu(job, shares)
  unserved = unserved_by(job, round_menu)
  if unserved.is_empty() { return round_menu }

  for target in unserved {
    if bridges.shares_for(job, job.targets[target]) is some(bridge) { shares.append(bridge) }
  }

  shares.sort_with((a, b) => not a.is_at_most(b))
  shares.dedup()
  whole = ratio(1, 1)
  Menu(job, [whole].list() + shares.filter(share => share != whole))
}

pub fn shared_plan(job: Job, effort: Int = default_effort) -> Plan {
  // **Sound.** Whatever it finds keeps every rule, as long as there's enough stock.
  claim if succeeds { safety_rules.is_workable(job, result) }

  menu = menu_for(job)
  unserved = unserved_by(job, menu)
  if not unserved.is_empty() { fail Unreachable { targets: unserved } }

  var rng = random.new(1)
  layouts = space_prices.map(space_price => climb(job, menu, space_price, effort, edit rng))
  best = layouts.min_by(each => each.cost()) else panic("there's a layout for each price")
  sharpen(job, menu, best).plan(job)
}
