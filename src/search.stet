// Finds the shared plan. It chooses the levels that a tree may have, and climbing.stet picks among
// them. Where targets have routes, it tries two ways to combine those with a tree.
import ./bridges
import ./climbing { best_tree }
import ./fraction { ratio }
import ./job { Job, picoliters_per_ul }
import ./layout { Choice, Layout, Rank }
import ./levels { Menu }
import ./pipetting_rules { has_few_fills }
import ./plan { Plan }
import ./routes { Routes }
import ./safety
import ./safety_rules { is_workable }
import ./supplies { every_level }

// The targets that the search found no way to make.
pub data Unreachable { targets: List<Size> }

// How many changes each climb tries. It isn't a time, so that a job always gets the same plan.
const default_effort = 8000

// How many levels may be added to the round ones, for a job with routes, before it tries fewer.
const levels_at_full_effort = 40

fn unserved_by(job: Job, menu: Menu) -> List<Size> {
  proved require menu.is_right(job)

  Layout(job, menu, Choice { picks: every_level(job, menu), space_price: 0 }).unserved
}

// Returns a menu of the round levels, with more for any targets that those can't reach.
fn menu_for(job: Job, found: Routes) -> Menu {
  claim result.is_right(job)

  var shares = levels.round_shares(job)
  round_menu = Menu(job, shares)
  unserved = unserved_by(job, round_menu)
  if unserved.is_empty() { return round_menu }

  for target in unserved {
    if bridges.shares_for(job, job.targets[target]) is some(bridge) { shares.append(bridge) }
    if found.get(target) is some(route) { shares.append(route.shares()) }
  }

  shares.sort_with((a, b) => not a.is_at_most(b))
  shares.dedup()
  whole = ratio(1, 1)
  Menu(job, [whole].list() + shares.filter(share => share != whole))
}

// Each change takes longer as routes add levels to the menu, so fewer are tried.
fn eased(job: Job, menu: Menu, effort: Int) -> Int {
  added = menu.levels.size - levels.round_shares(job).size
  effort * levels_at_full_effort / max(added, levels_at_full_effort)
}

// Gives each of these routes tubes of its own, and makes the other targets from one tree.
fn tree_beside(job: Job, menu: Menu, apart: Routes, effort: Int) -> Plan {
  proved require menu.is_right(job)
  claim has_few_fills(result, job.pipettes)

  var rest = Job { ..job, targets: [] }
  for at, target in job.targets {
    if not apart.has(at) { rest.targets.push(target) }
  }

  var plan = best_tree(rest, Menu(rest, menu.levels.map(level => level.share)), effort)
  for at in 0..job.targets.size {
    if apart.get(at) is some(route) { route.add_to(edit plan, job, at) }
  }

  plan
}

// A plan with routes isn't proved safe as a tree is, so this checks it, and panics if it isn't.
fn checked_rank(job: Job, plan: Plan) -> Rank {
  claim is_workable(job, plan)

  lacking = safety.stock_lacking(job, plan) else panic("a route and a tree are safe side by side")
  Rank {
    unserved: 0,
    shortfall: i128(lacking) * picoliters_per_ul,
    stock_used: plan.drawn_from(:stock),
    tubes: plan.tube_count(),
  }
}

// A tree usually saves stock, so one plan has routes only for the targets that no tree serves. But
// a tree can take more than the routes would, so the other has them all.
fn best_with_routes(job: Job, menu: Menu, found: Routes, unserved: [Size], effort: Int) -> Plan {
  proved require menu.is_right(job)
  claim is_workable(job, result) and has_few_fills(result, job.pipettes)

  fewest = tree_beside(job, menu, found.filter((target, _) => unserved.has(target)), effort)
  most = tree_beside(job, menu, found, effort)
  if checked_rank(job, fewest) <= checked_rank(job, most) { fewest } else { most }
}

pub fn shared_plan(job: Job, effort: Int = default_effort) -> Plan {
  // **Sound.** Whatever it finds keeps every rule, as long as there's enough stock.
  claim if succeeds {
    is_workable(job, result) and has_few_fills(result, job.pipettes)
  }

  found = routes.for_targets(job)
  menu = menu_for(job, found)
  unserved = unserved_by(job, menu)
  unreachable = unserved.filter(target => not found.has(target))
  if not unreachable.is_empty() { fail Unreachable { targets: unreachable } }
  if found.is_empty() { return best_tree(job, menu, effort) }

  best_with_routes(job, menu, found, unserved, eased(job, menu, effort))
}
