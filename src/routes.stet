// Finds a target's own route from the stock: one step, repeated any number of times, and then one
// more for the target's tube.
//
// Fixed pipettes and small tubes allow so few dilutions that the round levels miss many targets.
// They also allow few enough to try them all.
import ./batches { Batch }
import ./fraction { Fraction, ratio }
import ./gauge { Gauge }
import ./job { Job, Target, Volume, hundred_percent, picoliters_per_ul }
import ./mixes { Mix }
import ./pipette_hints
import ./pipetting { can_measure }
import ./pipetting_rules { has_few_fills }
import ./plan { Plan, Source }
import ./safety

// Routes are only looked for in small tubes, which hold at most this many of the smallest fill.
const small_tube_in_fills = 20

pub data Route { step: Mix, repeats: Size, last: Mix }

// Each key is the index of the target that the route makes.
pub type Routes = Map<Size, Route>

// `weakest` and `strongest` are the logarithms of the dilution at its extremes.
data Step { batch: Batch, weakest: F64, strongest: F64 }

// More than those logarithms can be off. A route that's this near to its tolerance is checked
// exactly.
const slack = 1e-9

// Returns the shares of its intermediates.
pub fn Route.shares(self) -> List<Fraction> {
  var shares = List<Fraction>(), share = ratio(1, 1)
  for _ in 0..@repeats {
    share = share.mul(ratio(@step.solution, @step.total))
    shares.push(share)
  }

  shares
}

// Adds its intermediates to the plan, and its target at this index.
pub fn Route.add_to(self, edit plan: Plan, job: Job, at: Size) {
  claim if has_few_fills(old plan, job.pipettes) { has_few_fills(plan, job.pipettes) }

  var source: Source = :stock
  for _ in 0..@repeats {
    tube = @step.tube(job, source) else panic("a route's step can be measured")
    plan.intermediates.push(tube)
    source = :intermediate(plan.intermediates.size - 1)
  }

  last = @last.tube(job, source) else panic("a route's last step can be measured")
  plan.targets.insert(at, last)
}

fn Route.is_workable(self, job: Job, target: Target) -> Bool {
  var plan = Plan { intermediates: [], targets: [] }
  @add_to(edit plan, job, 0)
  safety.stock_lacking(Job { ..job, targets: [target] }, plan) is not none
}

// Returns every volume that some fills of one pipette and one of another can put in a tube.
fn all_volumes(job: Job) -> List<Volume> {
  rests = [0].list() + job.pipettes.map(pipette => Int(pipette.max))
  var volumes = Set<Volume>()
  for bulk in job.pipettes {
    for rest in rests {
      for volume in rest..=job.tube_capacity by bulk.max { volumes.add(volume) }
    }
  }

  volumes.keys().sorted()
}

fn all_steps(job: Job) -> List<Step> {
  gauge = Gauge(job)
  volumes = all_volumes(job)
  var steps = List<Step>()
  for solution in volumes[1..] {
    for diluent in volumes {
      if solution + diluent > job.tube_capacity { break }
      if not can_measure(job.pipettes, solution) or not can_measure(job.pipettes, diluent) {
        continue
      }

      batch = Batch(job, gauge, Mix { solution, total: solution + diluent })
      if not batch.fits(job) { continue }

      steps.push(Step {
        batch,
        weakest: (F64(batch.least_solution()) / F64(batch.total_when_weakest())).ln(),
        strongest: (F64(batch.most_solution()) / F64(batch.total_when_strongest())).ln(),
      })
    }
  }

  steps
}

// The route that's closest to a target at worst. `off` is how far that is, as a share of the
// target, and is the tolerance until there's a route. `ideal` is the target's logarithm, and any
// closer route's stays from `lowest` to `highest`.
type Closest { route: Route?, off: F64, ideal: F64, lowest: F64, highest: F64 }

fn Closest.new(route: Route?, off: F64, ideal: F64) -> Closest {
  lowest = ideal + (1 - off).ln() - slack
  Closest { route, off, ideal, lowest, highest: ideal + (1 + off).ln() + slack }
}

fn Closest.consider(edit self, job: Job, target: Target, step: Step, repeats: Size, last: Step) {
  weakest = F64(repeats) * step.weakest + last.weakest
  strongest = F64(repeats) * step.strongest + last.strongest
  off = max(1 - (weakest - @ideal).exp(), (strongest - @ideal).exp() - 1)
  route = Route { step: step.batch.mix, repeats, last: last.batch.mix }
  if off < @off - slack
      or (@route is none and off <= @off + slack and route.is_workable(job, target)) {
    self = Closest(route, off, @ideal)
  }
}

// Returns the route with the fewest tubes that begins with one of `firsts`. `lasts` are the steps
// that make enough of the target, weakest first.
fn shortest(job: Job, target: Target, firsts: [Step], lasts: [Step]) -> Route? {
  weakest_last = (try lasts.first()).weakest
  tolerance = F64(target.tolerance.units) / F64(hundred_percent)
  var closest = Closest(none, tolerance, target.share.ln())
  for step in firsts {
    if step.is_enough_for(job, target) { closest.consider(job, target, step, 0, step) }
  }

  var steps = firsts.filter(step => step.batch.mix.solution < step.batch.mix.total), repeats = 0
  while closest.route is none and not steps.is_empty() {
    repeats += 1
    for step in steps {
      lowest = closest.lowest - F64(repeats) * step.weakest
      highest = closest.highest - F64(repeats) * step.strongest
      if highest < weakest_last { continue }

      for last in lasts[lasts.partition_point(each => each.weakest < lowest)..] {
        if last.weakest > highest { break }
        if last.can_follow(job, step) { closest.consider(job, target, step, repeats, last) }
      }
    }

    steps.retain(
      step => step.can_follow(job, step) and F64(repeats + 1) * step.weakest >= closest.lowest
    )
  }

  closest.route
}

fn Step.is_enough_for(self, job: Job, target: Target) -> Bool {
  @batch.room(job) >= target.volume * picoliters_per_ul
}

fn Step.can_follow(self, job: Job, source: Step) -> Bool {
  @batch.most_solution() <= source.batch.room(job)
}

// Returns the route for each target that takes the least stock at worst, then the fewest tubes, and
// then comes closest. There are none unless the pipettes are fixed and the tubes are small.
pub fn for_targets(job: Job) -> Routes {
  claim every at, _ in result { at < job.targets.size }

  var found = Routes()
  if job.pipettes.any(pipette => pipette.min != pipette.max)
      or job.tube_capacity / pipette_hints.least_volume(job.pipettes) > small_tube_in_fills {
    return found
  }

  steps = all_steps(job)
  by_stock = steps.sorted_by(step => step.batch.most_solution())
  groups = by_stock.chunks_by(step => step.batch.most_solution())
  by_dilution = steps.sorted_by(step => step.weakest)
  for at, target in job.targets {
    lasts = by_dilution.filter(step => step.is_enough_for(job, target))
    for firsts in groups {
      found[at] = shortest(job, target, firsts, lasts) else continue
      break
    }
  }

  found
}
