// Searches for the levels whose layout uses the least stock, and then the fewest tubes.
//
// This is late-acceptance hill climbing: a random change is kept if it's no worse than the current
// choice, or than the one from a fixed number of changes ago. It can miss the best plan.
import random { Rng }
import ./job { Job, Percent, PositiveVolume, have_error, max_volume }
import ./layout { Choice, Layout }
import ./levels { Menu }
import ./pipette_hints
import ./pipetting_rules { has_few_fills }
import ./plan { Plan }
import ./safety_rules { is_workable }
import ./supplies { Pick, every_level }

// A climb starts once from each of these.
const space_prices: [F64] = [1e-1, 1e-2, 1e-3, 1e-4, 1e-5, 1e-6, 1e-8, 1e-12]

const history_size = 100

// Some changes only affect how accurate a level is, so they're no use with exact pipettes.
table Change       | needs_error: Bool {
  add              | false
  drop             | false
  move             | false
  move_with_weaker | false
  reprice          | false
  resize           | true
  reroute          | true
}

fn useful_changes(job: Job) -> List<Change> {
  Change.all.filter(kind => not kind.needs_error or have_error(job.pipettes))
}

// Every order of magnitude is as likely.
fn any_aliquot(job: Job, edit rng: Rng) -> PositiveVolume {
  least = F64(pipette_hints.least_volume(job.pipettes))
  (least * (F64(job.tube_capacity) / least).pow(rng.float())).round().to_int_clamped(1, max_volume)
}

fn nearby_aliquot(aliquot: PositiveVolume, edit rng: Rng) -> PositiveVolume {
  step = 1 + rng.below(1 + (aliquot >> rng.below(6)))
  (if rng.below(2) == 0 { aliquot + step } else { aliquot - (step + 1) / 2 }).clamp(1, max_volume)
}

fn new_pick(job: Job, menu: Menu, edit rng: Rng) -> Pick {
  level = rng.below(menu.levels.size)
  if not have_error(job.pipettes) { return Pick { level } }

  Pick { level, source: rng.below(2 * level + 1), aliquot: any_aliquot(job, edit rng) }
}

fn change(edit choice: Choice, job: Job, menu: Menu, kinds: [Change], edit rng: Rng) {
  kind = if choice.picks.size == 1 { Change.add } else { kinds[rng.below(kinds.size)] }
  at = 1 + rng.below(max(choice.picks.size - 1, 1))
  distance = rng.below(2 * levels.per_decade + 1) - levels.per_decade
  match kind {
    :add => choice.picks.push(new_pick(job, menu, edit rng))
    :drop => _ = choice.picks.remove(at)
    :move => choice.picks[at].level += distance
    :move_with_weaker => for edit pick in choice.picks[at..] { pick.level += distance }
    :reprice => choice.space_price = space_prices[rng.below(space_prices.size)]
    :resize => choice.picks[at].aliquot = nearby_aliquot(choice.picks[at].aliquot, edit rng)
    :reroute => choice.picks[at].source = choice.picks[rng.below(at)].level
  }

  choice.picks.retain(pick => 0 <= pick.level < menu.levels.size)
  choice.picks.sort_by_int(pick => pick.level)
  choice.picks.dedup_by(pick => pick.level)
}

fn climb(job: Job, menu: Menu, start: Choice, effort: Int, edit rng: Rng) -> Layout {
  proved require menu.is_right(job)
  claim result.is_right(job)

  kinds = useful_changes(job)
  var best = Layout(job, menu, start)
  var current = best.used, cost = best.cost()
  var history = List.filled(history_size, cost)

  for step in 0..effort {
    var choice = copy current
    for _ in 0..=rng.below(3) { change(edit choice, job, menu, kinds, edit rng) }

    // The path doesn't depend on how much stock there is, so a refusal's amount will be enough.
    tried = Layout(job, menu, choice)
    if tried.cost() <= cost or tried.cost() <= history[step % history_size] {
      current = tried.used
      cost = tried.cost()
    }

    if tried.rank() < best.rank() { best = tried }
    history[step % history_size] = cost
  }

  best
}

// The tolerances to try, in thirtieths of a target's own. Error leaves less of it to spare.
fn stricter_shares(job: Job) -> List<Int> {
  if have_error(job.pipettes) { [3, 6, 10, 14, 18, 21, 24, 27] } else { [3, 10] }
}

// Taking the least solution can leave a target at the edge of its tolerance. This moves each one
// closer, where that costs no stock and no tube.
fn sharpen(job: Job, take menu: Menu, take best: Layout) -> Layout {
  proved require menu.is_right(job) and best.is_right(job)
  claim result.is_right(job)

  for at, target in job.targets {
    for share in stricter_shares(job) {
      stricter = Percent.units(target.tolerance.units * share / 30)
      options = menu.options_from(job, best.used.picks.map(pick => pick.level), target, stricter)
      before = replace(edit menu.targets[at], options)
      tried = Layout(job, menu, best.used)
      if tried.rank() <= best.rank() {
        best = tried
        break
      }

      menu.targets[at] = before
    }
  }

  best
}

// The menu has to serve every target. `effort` is how many changes each climb tries.
pub fn best_tree(job: Job, menu: Menu, effort: Int) -> Plan {
  proved require menu.is_right(job)
  claim is_workable(job, result) and has_few_fills(result, job.pipettes)

  var rng = random.new(1)
  picks = every_level(job, menu)
  layouts = space_prices.map(
    space_price => climb(job, menu, Choice { picks: copy picks, space_price }, effort, edit rng)
  )
  best = layouts.min_by(each => each.rank()) else panic("there's a layout for each price")
  sharpen(job, menu, best).plan(job)
}
