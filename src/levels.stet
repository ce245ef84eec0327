// The concentrations that an intermediate tube may have, and what can be made from each.
import ./fraction { Fraction, ratio }
import ./job { Job, Target }
import ./mixes { Mix }

// Dilutions of 1 in these numbers, times or over any power of ten, are easy to read on a label.
// They have only small factors, so most can be made exactly from each other.
const round_numbers = [
  100, 120, 125, 150, 160, 200, 240, 250, 300, 320, 360, 400, 450, 500, 600, 640, 700, 750, 800,
  900,
]

pub const per_decade = round_numbers.size

// A level is named by its index, from the strongest down.
pub const stock = 0

pub data Level {
  share: Fraction,
  strength: F64,           // the share, roughly
  sources: Map<Int, Mix>,  // the dilution from each stronger level, in lowest terms
}

// `targets` has, for each target, its mix from each level that can make it.
pub data Menu { levels: List<Level>, targets: List<Map<Int, Mix>> }

// Whether each of the mixes makes the target from its level.
pub spec fn all_serve(options: Map<Int, Mix>, job: Job, target: Target, levels: [Level]) -> Bool {
  every level, mix in options {
    levels.get(level) is some(source) and mix.serves(job, target, source.share)
  }
}

// Whether the first level is the stock, and each dilution gives exactly its level's share.
pub spec fn are_exact(levels: [Level]) -> Bool {
  (if levels.get(stock) is some(first) { first.share.equals(1, 1) }) and every level in levels {
    every at, mix in level.sources {
      levels.get(at) is some(source) and mix.gives(level.share, source.share)
    }
  }
}

pub spec fn Menu.is_right(self, job: Job) -> Bool {
  are_exact(@levels)
    and @targets.size == job.targets.size
    and every at, options in @targets { all_serve(options, job, job.targets[at], @levels) }
}

pub fn Menu.share_at(self, level: Int) -> ProofOnly<Fraction> {
  require 0 <= level < @levels.size

  proof_only(@levels[level].share)
}

// Returns the round shares from the stock's down to the weakest target's.
pub fn round_shares(job: Job) -> List<Fraction> {
  claim if result.get(stock) is some(first) { first.equals(1, 1) }

  var shares = List<Fraction>(), decade = ratio(100, 1)
  loop {
    invariant if shares.get(stock) is some(first) {
      first.equals(1, 1)
    } else {
      decade.equals(100, 1)
    }

    for at, number in round_numbers {
      invariant if shares.get(stock) is some(first) {
        first.equals(1, 1)
      } else {
        decade.equals(100, 1) and at == 0
      }

      share = decade.div(ratio(number, 1))
      if not job.targets.any(target => target.share.is_at_most(share)) { return shares }
      shares.push(share)
    }

    decade = decade.div(ratio(10, 1))
  }
}

// Calls `make` for each level that's at least as strong as `share`, and not hopelessly stronger.
fn mixes_for(
  job: Job,
  shares: [Fraction],
  share: Fraction,
  make: fn(Fraction) -> Mix?,
) -> Map<Int, Mix> {
  claim every level, mix in result { 0 <= level < shares.size and make(shares[level]) == mix }

  // One step dilutes by at most a tube's capacity, and a tolerance less than doubles that.
  strongest = share.mul(ratio(2 * job.tube_capacity, 1))
  first = shares.partition_point(source => strongest.is_at_most(source))
  end = shares.partition_point(source => share.is_at_most(source))

  var found = Map<Int, Mix>()
  for level in first..end {
    if make(shares[level]) is some(mix) { found[level] = mix }
  }

  found
}

fn mixes_for_target(job: Job, shares: [Fraction], target: Target) -> Map<Int, Mix> {
  claim every level, mix in result {
    shares.get(level) is some(source) and mix.serves(job, target, source)
  }

  mixes_for(job, shares, target.share, source => mixes.for_target(job, target, source))
}

fn sources_for(job: Job, shares: [Fraction], share: Fraction) -> Map<Int, Mix> {
  claim every level, mix in result {
    shares.get(level) is some(source) and mix.gives(share, source)
  }

  mixes_for(job, shares, share, source => exact_mix(job, share, source))
}

fn exact_mix(job: Job, share: Fraction, source: Fraction) -> Mix? {
  claim if result is some(mix) { mix.gives(share, source) }

  mixes.lowest_terms(job, share.div(source))
}

// `shares` begins with the stock's, and each is weaker than the one before.
pub fn Menu.new(job: Job, shares: [Fraction]) -> Menu {
  proved require if shares.get(stock) is some(first) { first.equals(1, 1) }
  claim result.is_right(job)

  var levels = List<Level>()
  for at, share in shares {
    invariant levels.size == at
    invariant every done, level in levels {
      level.share == shares[done] and every from, mix in level.sources {
        0 <= from < done and mix.gives(shares[done], shares[from])
      }
    }

    sources = sources_for(job, shares[..at], share)
    levels.push(Level { share, strength: share.to_float(), sources })
  }

  Menu { levels, targets: job.targets.map(target => mixes_for_target(job, shares, target)) }
}

// Returns a target's mixes from just these levels.
pub fn Menu.mixes_from(self, job: Job, chosen: [Int], target: Target) -> Map<Int, Mix> {
  claim all_serve(result, job, target, @levels)

  var found = Map<Int, Mix>()
  for level in chosen {
    if mixes.for_target(job, target, @levels[level].share) is some(mix) { found[level] = mix }
  }

  found
}
