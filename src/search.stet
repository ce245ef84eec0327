// Finds the shared plan. It chooses the levels that a tree may have, and climbing.stet picks among
// them. Where targets have routes, it tries two ways to combine those with a tree.
import ./bridges
import ./climbing { best_tree }
import ./fraction { ratio }
import ./job { Job, picoliters_per_ul }
import ./layout { Choice, Layout, Rank }
import ./levels { Menu }
import ./pipetting { has_few_fills }
import ./plan { Plan }
import ./routes { Route }
import ./safety
import ./safety_rules { is_workable }
import ./supplies { every_level }

// The targets that the search found no way to make.
pub data Unreachable { targets: List<Size> }

// How many changes each climb tries. It isn't a time, so that a job always gets the same plan.
const default_effort = 8000

// How many levels may be added to the round ones, for a job with routes, before it tries fewer.
const levels_at_full_effort = 40

fn unserved_by(job: Job, menu: Menu) -> List<Size> {
  proved require menu.is_right(job)

  Layout(job, menu, Choice { picks: every_level(job, menu), space_price: 0 }).unserved
}

// Returns a menu of the round levels, with more for any targets that those can't reach.
fn menu_for(job: Job, own_routes: [Route?]) -> Menu {
  claim result.is_right(job)

  var shares = levels.round_shares(job)
  round_menu = Menu(job, shares)
  unserved = unserved_by(job, round_menu)
  if unserved.is_empty() { return round_menu }

  for target in unserved {
    if bridges.shares_for(job, job.targets[target]) is some(bridge) { shares.append(bridge) }
    if own_routes[target] is some(route) { shares.append(route.shares()) }
  }

  shares.sort_with((a, b) => not a.is_at_most(b))
  shares.dedup()
  whole = ratio(1, 1)
  Menu(job, [whole].list() + shares.filter(share => share != whole))
}

// Makes each target by the route that it's given, and those that have none from one tree.
fn tree_beside(job: Job, menu: Menu, given: [Route?], effort: Int) -> Plan {
  proved require menu.is_right(job)
  claim has_few_fills(result, job.pipettes)

  var rest = Job { ..job, targets: [] }
  for at, route in given {
    if route is none { rest.targets.push(job.targets[at]) }
  }

  var plan = best_tree(rest, Menu(rest, menu.levels.map(level => level.share)), effort)
  for at, route in given {
    if route is some(own) { own.add_to(edit plan, job, at) }
  }

  plan
}

// A plan with routes isn't proved safe as a tree is, so this checks it, and panics if it isn't.
fn checked_rank(job: Job, plan: Plan) -> Rank {
  claim is_workable(job, plan)

  lacking = safety.stock_lacking(job, plan) else panic("a route and a tree are safe side by side")
  Rank {
    unserved: 0,
    shortfall: i128(lacking) * picoliters_per_ul,
    stock_used: plan.drawn_from(:stock),
    tubes: plan.tube_count(),
  }
}

pub fn shared_plan(job: Job, effort: Int = default_effort) -> Plan {
  // **Sound.** Whatever it finds keeps every rule, as long as there's enough stock.
  claim if succeeds {
    is_workable(job, result) and has_few_fills(result, job.pipettes)
  }

  own_routes = routes.for_targets(job)
  menu = menu_for(job, own_routes)
  unserved = unserved_by(job, menu)
  unreachable = unserved.filter(target => own_routes[target] is none)
  if not unreachable.is_empty() { fail Unreachable { targets: unreachable } }
  if own_routes.all(route => route is none) { return best_tree(job, menu, effort) }

  // Each change takes longer as routes add levels, so fewer are tried.
  added = menu.levels.size - levels.round_shares(job).size
  eased = effort * levels_at_full_effort / max(added, levels_at_full_effort)

  // A tree usually saves stock. But it can miss a target, or take more than the routes would.
  needed =
    List.filled_by(own_routes.size, at => if unserved.has(at) { own_routes[at] } else { none })
  shared = tree_beside(job, menu, needed, eased)
  apart = tree_beside(job, menu, own_routes, eased)
  if checked_rank(job, shared) <= checked_rank(job, apart) { shared } else { apart }
}
