// Writes a plan as numbered pipetting steps. The claims tie the text to steps_rules.stet.
import big { Integer, is_rounded_quotient }
import ./fraction { Fraction, ratio }
import ./job { Job, Percent, Target, have_error, hundred_percent }
import ./mixing
import ./plan { Extreme, Plan, Source, Transfer, Tube, volume_of }
import ./real_runs { Run, is_within_at }
import ./safety { SafePlan }
import ./safety_rules { denominator, denominator_at, filled, moved, numerator, numerator_at }
import ./steps_rules as rules

fn name_of(source: Source) -> Text {
  claim result == rules.name_of(source)

  match source {
    :stock => "stock"
    :intermediate(at) => "tube {at + 1}"
  }
}

spec fn is_share_in(share: Fraction, tube: Tube, earlier: [Tube]) -> Bool {
  share.equals(numerator(tube, earlier), denominator(tube, earlier))
}

// `shares` has those of the `earlier` tubes.
fn share_in(tube: Tube, earlier: [Tube], shares: [Fraction]) -> Fraction {
  proved require shares.size == earlier.size
  proved require every at, share in shares { is_share_in(share, earlier[at], earlier[..at]) }
  claim is_share_in(result, tube, earlier)

  dilution = ratio(volume_of(tube.solution), tube.volume())
  :intermediate(at) = tube.source else return dilution
  share = dilution.mul(shares[at])
  proof fraction.multiplies(
    share,
    dilution,
    shares[at],
    moved(tube.solution),
    filled(tube),
    numerator(earlier[at], earlier[..at]),
    denominator(earlier[at], earlier[..at]),
  )
  share
}

// `error` is in ten-thousandths of a percent, and is negative if `top` over `bottom` is too low.
spec fn is_error_of(error: Int, target: Target, top: Int, bottom: Int) -> Bool {
  wanted = target.share.top() * bottom
  actual = top * target.share.bottom()
  wanted > 0 and is_rounded_quotient(error, (actual - wanted) * 100 * 10_000, wanted, :up)
}

// Rounds away from zero, so that a target never looks closer than it is.
fn rounded_error(target: Target, top: Integer, bottom: Integer) -> Int {
  require not bottom.negative
  claim is_error_of(result, target, top.value(), bottom.value())

  wanted = target.share.numerator.to_integer().mul(bottom)
  actual = top.mul(target.share.denominator.to_integer())
  actual.sub(wanted).mul_int(hundred_percent).div_rounded(wanted, :up)?.to_int()
    else panic("a safe plan's error is less than 100%")
}

fn error_of(target: Target, share: Fraction) -> Int {
  claim is_error_of(result, target, share.top(), share.bottom())

  rounded_error(target, share.numerator.to_integer(), share.denominator.to_integer())
}

fn error_at(job: Job, target: Target, tube: Tube, earlier: [Tube], extreme: Extreme) -> Int {
  claim is_error_of(
    result,
    target,
    numerator_at(job, tube, earlier, extreme),
    denominator_at(job, tube, earlier, extreme),
  )

  (top, bottom) = safety.share_at(job, tube, earlier, extreme)
  rounded_error(target, top, bottom)
}

// Returns the furthest that the pipettes' error can take a target from its concentration.
fn worst_error(job: Job, target: Target, tube: Tube, earlier: [Tube]) -> Int {
  claim is_within_at(job, target, tube, earlier, :weakest, result)
    and is_within_at(job, target, tube, earlier, :strongest, result)

  // It's no more than it has to be.
  claim not (is_within_at(job, target, tube, earlier, :weakest, result - 1)
    and is_within_at(job, target, tube, earlier, :strongest, result - 1))

  max(
    error_at(job, target, tube, earlier, :weakest).abs(),
    error_at(job, target, tube, earlier, :strongest).abs(),
  )
}

// **At worst.** However the fills err, no target is further off than its figure.
pub proof fn no_run_is_worse(safe: SafePlan, run: Run, at: Size, figure: Int) {
  require run.follows(safe) and at < safe.job.targets.size
  require worst_error(
    safe.job,
    safe.job.targets[at],
    safe.plan.targets[at],
    safe.plan.intermediates,
  ) == figure
  claim run.is_off_by_at_most(safe, at, figure)

  real_runs.extremes_are_the_worst(safe, run, at, figure)
}

fn describe_percent(units: Int) -> Text {
  "{Percent.units(units).text().without_trailing_zeros()}%"
}

fn describe_error(error: Int) -> Text {
  claim (result == "exact") == (error == 0)
  claim if error < 0 { result.ends_with("% low") }
  claim if error > 0 { result.ends_with("% high") }

  if error == 0 { return "exact" }

  "{describe_percent(error.abs())} {if error < 0 { "low" } else { "high" }}"
}

fn intermediate_label(share: Fraction) -> Text {
  claim result
    == "stock diluted " + decimal(share.top()) + " in " + decimal_with_commas(share.bottom())

  "stock diluted {share.numerator.decimal()} in {share.denominator.decimal().with_commas()}"
}

// Returns the end of a target's label, which a job with no error doesn't have.
fn describe_worst(job: Job, target: Target, tube: Tube, earlier: [Tube]) -> Text {
  claim if have_error(job.pipettes) {
    result == ", at worst " + describe_percent(worst_error(job, target, tube, earlier)) + " off"
  } else {
    result == ""
  }

  if not have_error(job.pipettes) { return "" }

  ", at worst {describe_percent(worst_error(job, target, tube, earlier))} off"
}

fn target_label(target: Target, share: Fraction, worst: Str) -> Text {
  claim result
    == target.concentration + " (" + describe_error(error_of(target, share)) + worst + ")"

  "{target.concentration} ({describe_error(error_of(target, share))}{worst})"
}

// Returns the share of the stock in each tube, in the order that they're made.
fn shares_in(plan: Plan) -> List<Fraction> {
  claim result.size == plan.intermediates.size + plan.targets.size
  claim every at, tube in plan.intermediates {
    is_share_in(result[at], tube, plan.intermediates[..at])
  }

  claim every at, tube in plan.targets {
    is_share_in(result[plan.intermediates.size + at], tube, plan.intermediates)
  }

  var shares = List<Fraction>()
  for at, tube in plan.intermediates {
    shares.push(share_in(tube, plan.intermediates[..at], shares))
  }

  shares + plan.targets.map(tube => share_in(tube, plan.intermediates, shares))
}

// Says what each tube holds, in the order that they're made.
fn labels_for(safe: SafePlan) -> List<Text> {
  claim result.size == safe.plan.intermediates.size + safe.plan.targets.size
  claim every at in 0..safe.plan.intermediates.size {
    result[at] == intermediate_label(shares_in(safe.plan)[at])
  }

  claim every at, target in safe.job.targets {
    result[safe.plan.intermediates.size + at] == target_label(
      target,
      shares_in(safe.plan)[safe.plan.intermediates.size + at],
      describe_worst(safe.job, target, safe.plan.targets[at], safe.plan.intermediates),
    )
  }

  shares = shares_in(safe.plan)
  made = safe.plan.intermediates.size
  List.filled_by(shares.size, at => if at < made {
    intermediate_label(shares[at])
  } else {
    target = safe.job.targets[at - made]
    worst = describe_worst(safe.job, target, safe.plan.targets[at - made], safe.plan.intermediates)
    target_label(target, shares[at], worst)
  })
}

fn describe_transfer(job: Job, transfer: Transfer, liquid: Str) -> Text {
  claim result == rules.instruction(job, transfer, liquid)

  repeats = if transfer.times == 1 { "" } else { "{transfer.times} × " }
  "Add {repeats}{transfer.volume} µL of {liquid} with {job.pipettes[transfer.pipette].name}."
}

fn describe_transfers(job: Job, transfers: [Transfer], liquid: Str) -> Text {
  claim result == rules.instructions(job, transfers, liquid)

  var text = ""
  for transfer in transfers { text.add("    {describe_transfer(job, transfer, liquid)}\n") }
  text
}

fn describe_mixing(job: Job, tube: Tube) -> Text {
  claim result == rules.mixing_line(job, tube, mixing.stroke_for(job, tube))

  times = job.mix_times else return ""
  if tube.diluent.is_empty() { return "" }

  stroke = mixing.stroke_for(job, tube)
    else return "    Mix without a pipette, since there's too little to draw.\n"

  repeats = if times == 1 { "once" } else { "{times} times" }
  pipette = job.pipettes[stroke.pipette].name
  "    Mix by drawing {stroke.volume} µL up and down {repeats} with {pipette}.\n"
}

fn describe_step(job: Job, number: Int, name: Str, tube: Tube, label: Str) -> Text {
  claim result == rules.step(job, number, name, tube, label)

  diluent = describe_transfers(job, tube.diluent, "diluent")
  solution = describe_transfers(job, tube.solution, name_of(tube.source))
  mix = describe_mixing(job, tube)
  "{number}. Make {name}: {tube.volume()} µL of {label}\n{diluent}{solution}{mix}"
}

pub fn describe(safe: SafePlan) -> Text {
  // **Faithful.** There's a step for each tube, in the plan's order, and a line for each transfer,
  // with its volume, liquid and pipette. Any mixing line ends its step. There's nothing else.
  claim result == rules.steps(
    safe.job,
    safe.plan,
    labels_for(safe),
    safe.plan.intermediates.size + safe.plan.targets.size,
  )

  labels = labels_for(safe)
  var text = "Use a new tube for each step, and mix it well before you go on.\n\n"
  for at, tube in safe.plan.intermediates {
    invariant text == rules.steps(safe.job, safe.plan, labels, at)

    text.add(describe_step(safe.job, at + 1, name_of(:intermediate(at)), tube, labels[at]))
  }

  made = safe.plan.intermediates.size
  for at, tube in safe.plan.targets {
    invariant text == rules.steps(safe.job, safe.plan, labels, made + at)

    name = "target {safe.job.targets[at].name}"
    text.add(describe_step(safe.job, made + at + 1, name, tube, labels[made + at]))
  }

  text
}
