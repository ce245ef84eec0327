// The concentrations that an intermediate tube may have, and what can be made from each.
import ./batches { Batch, Spread }
import ./fraction { Fraction, ratio }
import ./gauge { Gauge }
import ./job { Job, Target, Tolerance }
import ./mixes { Mix }
import ./offers { Offer, all_serve }

// Dilutions of 1 in these numbers, times or over any power of ten, are easy to read on a label.
// They have only small factors, so most can be made exactly from each other.
const round_numbers = [
  100, 120, 125, 150, 160, 200, 240, 250, 300, 320, 360, 400, 450, 500, 600, 640, 700, 750, 800,
  900,
]

pub const per_decade = round_numbers.size

// A level is named by its index, from the strongest down.
pub const stock = 0

pub data Level {
  share: Fraction,
  strength: F64,           // the share, roughly
  sources: Map<Int, Mix>,  // the dilution from each stronger level, in lowest terms
  first_source: Int,       // no stronger level is one of them
}

// In a long series, most levels are out of reach, and aren't worth looking up.
pub fn Level.dilution_from(self, source: Int) -> Mix? {
  if source < @first_source { none } else { @sources.get(source) }
}

// A target's offers from each level, starting at `first`. It's the search's busiest lookup.
pub data Options { first: Int, offers: List<List<Offer>> }

pub fn Options.best_from(self, level: Int, spread: Spread) -> Batch? {
  claim every job: Job, target: Target, levels: [Level] {
    if @are_for(job, target, levels) and result is some(batch) {
      levels.get(level) is some(source) and offers.serves(batch, job, target, source.share, spread)
    }
  }

  offers.best_for(try @offers.get(level - @first), spread)
}

pub data Menu { levels: List<Level>, targets: List<Options>, gauge: Gauge }

// Whether each of the offers makes the target from its level.
pub spec fn Options.are_for(self, job: Job, target: Target, levels: [Level]) -> Bool {
  every at, found in @offers {
    levels.get(@first + at) is some(source) and all_serve(found, job, target, source.share)
  }
}

// Whether the first level is the stock, and each dilution gives exactly its level's share.
pub spec fn are_exact(levels: [Level]) -> Bool {
  (if levels.get(stock) is some(first) { first.share.equals(1, 1) }) and every level in levels {
    every at, mix in level.sources {
      levels.get(at) is some(source) and mix.gives(level.share, source.share)
    }
  }
}

pub spec fn Menu.is_right(self, job: Job) -> Bool {
  are_exact(@levels)
    and @gauge.is_for(job)
    and @targets.size == job.targets.size
    and every at, options in @targets { options.are_for(job, job.targets[at], @levels) }
}

pub fn Menu.share_at(self, level: Int) -> ProofOnly<Fraction> {
  require 0 <= level < @levels.size

  proof_only(@levels[level].share)
}

// Returns the round shares from the stock's down to the weakest target's.
pub fn round_shares(job: Job) -> List<Fraction> {
  claim if result.get(stock) is some(first) { first.equals(1, 1) }

  var shares = List<Fraction>(), decade = ratio(100, 1)
  loop {
    invariant if shares.get(stock) is some(first) {
      first.equals(1, 1)
    } else {
      decade.equals(100, 1)
    }

    for at, number in round_numbers {
      invariant if shares.get(stock) is some(first) {
        first.equals(1, 1)
      } else {
        decade.equals(100, 1) and at == 0
      }

      share = decade.div(ratio(number, 1))
      if not job.targets.any(target => target.share.is_at_most(share)) { return shares }
      shares.push(share)
    }

    decade = decade.div(ratio(10, 1))
  }
}

// Returns the range of levels that are at least as strong as `share`, and not hopelessly stronger.
fn levels_above(job: Job, shares: [Fraction], share: Fraction) -> (Int, Int) {
  claim 0 <= result.0 <= result.1 <= shares.size

  // One step dilutes by at most a tube's capacity, and a tolerance less than doubles that.
  strongest = share.mul(ratio(2 * job.tube_capacity, 1))
  end = shares.partition_point(source => share.is_at_most(source))
  (shares[..end].partition_point(source => strongest.is_at_most(source)), end)
}

fn options_for(job: Job, gauge: Gauge, shares: [Fraction], target: Target) -> Options {
  proved require gauge.is_for(job)
  claim every at, found in result.offers {
    shares.get(result.first + at) is some(source) and all_serve(found, job, target, source)
  }

  (first, end) = levels_above(job, shares, target.share)
  Options {
    first,
    offers: shares[first..end].map(source => offers.for_target(job, gauge, target, source)),
  }
}

fn sources_for(job: Job, shares: [Fraction], share: Fraction) -> Map<Int, Mix> {
  claim every level, mix in result {
    shares.get(level) is some(source) and mix.gives(share, source)
  }

  (first, end) = levels_above(job, shares, share)
  var found = Map<Int, Mix>()
  for level in first..end {
    if exact_mix(job, share, shares[level]) is some(mix) { found[level] = mix }
  }

  found
}

fn exact_mix(job: Job, share: Fraction, source: Fraction) -> Mix? {
  claim if result is some(mix) { mix.gives(share, source) }

  mixes.lowest_terms(job, share.div(source))
}

// `shares` begins with the stock's, and each is weaker than the one before.
pub fn Menu.new(job: Job, shares: [Fraction]) -> Menu {
  proved require if shares.get(stock) is some(first) { first.equals(1, 1) }
  claim result.is_right(job)

  var levels = List<Level>()
  for at, share in shares {
    invariant levels.size == at
    invariant every done, level in levels {
      level.share == shares[done] and every from, mix in level.sources {
        0 <= from < done and mix.gives(shares[done], shares[from])
      }
    }

    sources = sources_for(job, shares[..at], share)
    levels.push(Level {
      share,
      strength: share.to_float(),
      sources,
      first_source: sources.keys().min() else at,
    })
  }

  gauge = Gauge(job)
  targets = job.targets.map(target => options_for(job, gauge, shares, target))
  Menu { levels, targets, gauge }
}

// Returns a target's offers from just these levels, that come within a stricter tolerance.
pub fn Menu.options_from(
  self,
  job: Job,
  chosen: [Int],
  target: Target,
  tolerance: Tolerance,
) -> Options {
  require tolerance <= target.tolerance
  proved require @gauge.is_for(job)
  claim result.are_for(job, target, @levels)

  strict = Target { ..target, tolerance }
  var options = Options { first: 0, offers: List.filled(@levels.size, List<Offer>()) }
  for level in chosen {
    source = @levels[level].share
    found = offers.for_target(job, @gauge, strict, source)
    prove every offer in found {
      offers.serves(offer.batch, job, target, source, offer.allows)
    } by {
      offers.still_serves(offer.batch, job, strict, target, source, offer.allows, offer.allows)
    }

    options.offers[level] = found
  }

  options
}
