// The concentrations that an intermediate tube may have, and what can be made from each.
import ./fraction { Fraction, ratio }
import ./job { Job, Target }
import ./mixes { Mix }

// Dilutions of 1 in these numbers, times or over any power of ten, are easy to read on a label.
// They have only small factors, so most can be made exactly from each other.
const round_numbers = [
  100, 120, 125, 150, 160, 200, 240, 250, 300, 320, 360, 400, 450, 500, 600, 640, 700, 750, 800,
  900,
]

pub const per_decade = round_numbers.size

// A level is named by its index, from the strongest down.
pub const stock = 0

pub data Level {
  share: Fraction,
  strength: F64,           // the share, roughly
  sources: Map<Int, Mix>,  // the dilution from each stronger level, in lowest terms
}

// `targets` has, for each target, its mix from each level that can make it.
pub data Menu { levels: List<Level>, targets: List<Map<Int, Mix>> }

// Returns the round shares from the stock's down to the weakest target's.
pub fn round_shares(job: Job) -> List<Fraction> {
  var shares = List<Fraction>(), decade = ratio(100, 1)
  loop {
    for number in round_numbers {
      share = decade.div(ratio(number, 1))
      if not job.targets.any(target => target.share.is_at_most(share)) { return shares }
      shares.push(share)
    }

    decade = decade.div(ratio(10, 1))
  }
}

// Calls `make` for each level that's at least as strong as `share`, and not hopelessly stronger.
fn mixes_for(
  job: Job,
  shares: [Fraction],
  share: Fraction,
  make: fn(Fraction) -> Mix?,
) -> Map<Int, Mix> {
  // One step dilutes by at most a tube's capacity, and a tolerance less than doubles that.
  strongest = share.mul(ratio(2 * job.tube_capacity, 1))
  first = shares.partition_point(source => strongest.is_at_most(source))
  end = shares.partition_point(source => share.is_at_most(source))

  var found = Map<Int, Mix>()
  for level in first..end {
    if make(shares[level]) is some(mix) { found[level] = mix }
  }

  found
}

fn mixes_for_target(job: Job, shares: [Fraction], target: Target) -> Map<Int, Mix> {
  mixes_for(job, shares, target.share, source => mixes.for_target(job, target, source))
}

// `shares` begins with the stock's, and each is weaker than the one before.
pub fn Menu.new(job: Job, shares: [Fraction]) -> Menu {
  var levels = List<Level>()
  for at, share in shares {
    sources =
      mixes_for(job, shares[..at], share, source => mixes.lowest_terms(job, share.div(source)))
    levels.push(Level { share, strength: share.to_float(), sources })
  }

  Menu { levels, targets: job.targets.map(target => mixes_for_target(job, shares, target)) }
}

// Returns a target's mixes from just these levels.
pub fn Menu.mixes_from(self, job: Job, chosen: [Int], target: Target) -> Map<Int, Mix> {
  var found = Map<Int, Mix>()
  for level in chosen {
    if mixes.for_target(job, target, @levels[level].share) is some(mix) { found[level] = mix }
  }

  found
}
