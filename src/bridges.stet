// Finds levels for a target that the round ones can't reach, such as exactly 1 in 3^12.
//
// It works back from the target to the stock. Each step takes one factor out of the numerator and a
// larger one out of the denominator, and is a dilution of the first in the second.
import big { Nat }
import ./fraction { Fraction, ratio }
import ./job { Job, Target }
import ./mixes { Mix }

// These limit the time spent on a target that has no bridge.
const largest_factor = 100_000
const max_dead_ends = 200

fn divides(factor: Int, number: Nat) -> Bool {
  division = number.div_rem(Nat.from_u64(u64(factor))) else panic("a factor isn't zero")
  division.remainder.is_zero()
}

fn factors_of(job: Job, number: Nat) -> List<Int> {
  var factors = List<Int>()
  for factor in 1..=min(job.tube_capacity, largest_factor) {
    if divides(factor, number) { factors.push(factor) }
  }

  factors
}

type Builder { numerators: List<Int>, denominators: List<Int>, dead_ends: Set<Fraction> = Set() }

// Returns the dilutions that could be the last one before `share`, with those that remove the most
// first.
fn Builder.last_steps(self, share: Fraction) -> List<Mix> {
  var steps = List<Mix>()
  totals = @denominators.filter(factor => divides(factor, share.denominator))
  for solution in @numerators.filter(factor => divides(factor, share.numerator)) {
    for total in totals {
      if solution < total { steps.push(Mix { solution, total }) }
    }
  }

  steps.sorted_by(step => -step.solution * step.total)
}

// Returns the shares from the stock's down to `share`, of which `usable` is needed.
fn Builder.path_to(edit self, job: Job, share: Fraction, usable: Int) -> List<Fraction>? {
  if share == ratio(1, 1) { return [share] }

  for step in @last_steps(share) {
    if @dead_ends.size >= max_dead_ends { return none }

    mix = step.smallest_multiple(job, usable) else continue
    source = share.div(ratio(step.solution, step.total))
    if not source.is_at_most(ratio(1, 1)) or @dead_ends.has(source) { continue }
    if @path_to(job, source, mix.solution) is some(path) { return path + [share] }
  }

  @dead_ends.add(share)
  none
}

// Returns shares that lead from the stock's to exactly the target's, if it finds any.
pub fn shares_for(job: Job, target: Target) -> List<Fraction>? {
  var builder = Builder {
    numerators: factors_of(job, target.share.numerator),
    denominators: factors_of(job, target.share.denominator),
  }

  builder.path_to(job, target.share, target.volume)
}
