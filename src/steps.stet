// Writes a plan as numbered pipetting steps.
import ./fraction { Fraction, ratio }
import ./job { Job, Percent, Target, hundred_percent }
import ./plan { Source, Transfer, Tube, volume_of }
import ./safety { SafePlan }

fn name_of(source: Source) -> Text {
  match source {
    :stock => "stock"
    :intermediate(at) => "tube {at + 1}"
  }
}

// `shares` has those of the intermediates so far.
fn share_in(tube: Tube, shares: [Fraction]) -> Fraction {
  dilution = ratio(volume_of(tube.solution), tube.volume())
  match tube.source {
    :stock => dilution
    :intermediate(at) => dilution.mul(shares[at])
  }
}

// Rounds the error up, so that a target never looks closer than it is.
fn describe_error(target: Target, share: Fraction) -> Text {
  if share == target.share { return "exact" }

  relative = share.div(target.share)
  wanted = relative.denominator.to_integer()
  error = relative.numerator.to_integer().sub(wanted)
  units = error.abs().mul_int(hundred_percent).div_rounded(wanted, :ceiling)?.to_int()
    else panic("a safe plan's error is less than 100%")
  percent = Percent.units(units).text().without_trailing_zeros()
  "{percent}% {if error.negative { "low" } else { "high" }}"
}

fn describe_transfer(job: Job, transfer: Transfer, liquid: Str) -> Text {
  repeats = if transfer.times == 1 { "" } else { "{transfer.times} × " }
  "Add {repeats}{transfer.volume} µL of {liquid} with {job.pipettes[transfer.pipette].name}."
}

fn describe_step(job: Job, number: Int, heading: Str, tube: Tube) -> Text {
  var text = "{number}. {heading}\n"
  for transfer in tube.diluent {
    text.add("    {describe_transfer(job, transfer, "diluent")}\n")
  }

  for transfer in tube.solution {
    text.add("    {describe_transfer(job, transfer, name_of(tube.source))}\n")
  }

  text
}

pub fn describe(safe: SafePlan) -> Text {
  var text = "Use a new tube for each step, and mix it well before you go on.\n\n"
  var shares = List<Fraction>()
  for at, tube in safe.plan.intermediates {
    share = share_in(tube, shares)
    strength = "{share.numerator} in {share.denominator.decimal().with_commas()}"
    heading = "Make {name_of(:intermediate(at))}: {tube.volume()} µL of stock diluted {strength}"
    text.add(describe_step(safe.job, at + 1, heading, tube))
    shares.push(share)
  }

  for at, tube in safe.plan.targets {
    target = safe.job.targets[at]
    error = describe_error(target, share_in(tube, shares))
    heading = "Make target {target.name}: {tube.volume()} µL of {target.concentration} ({error})"
    text.add(describe_step(safe.job, shares.size + at + 1, heading, tube))
  }

  text
}
