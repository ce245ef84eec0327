// What the generated tests draw: pipettes, their errors, benches and chains of dilutions.
import ./fraction { ratio }
import ./job { Job, Microliters, Percent, Pipette, PositiveVolume, Target }
import ./pipette_hints
import ./pipetting
import ./plan { Plan, Tube }
import ./safety
import ./samples { bench, erring, pipette, target }

pub type Digit = Int where 0 <= it <= 9
type Few = Int where 1 <= it <= 6
type Span = Int where 0 <= it <= 12

// A small pipette, which may have a coarse dial or a fixed volume. Its range is counted in steps.
pub data AnyPipette { step: Few, lowest: Few, span: Span }

pub fn AnyPipette.pipette(self) -> Pipette {
  pipette(@lowest * @step, (@lowest + @span) * @step, @step)
}

pub data AnyError { fixed: Digit, percent: Digit }

pub type ErrorScale =
  | slight  // up to 0.18 µL and 2.7%
  | large   // up to 0.9 µL and 9%
  | mixed   // of every order of magnitude, up to 0.66 µL and 53%

pub fn AnyError.added_to(self, exact: Pipette, scale: ErrorScale) -> Pipette {
  (fixed, percent) = match scale {
    :slight => (200 * @fixed, 3000 * @percent)
    :large => (1000 * @fixed, 10_000 * @percent)
    :mixed => (@fixed.pow(4), @percent.pow(6))
  }

  // A job is refused unless every fill moves something, which limits a tiny pipette's error.
  most_fixed = (exact.min * (1_000_000 - percent) - 1) / 100
  erring(exact, Microliters.units(min(fixed, most_fixed)), Percent.units(percent))
}

expect AnyError { fixed: 9, percent: 9 }.added_to(pipette(1, 1), :mixed)
  == erring(pipette(1, 1), 0.4685, 53.1441)

pub data AnyErringPipette { exact: AnyPipette, error: AnyError }

pub fn AnyErringPipette.pipette(self) -> Pipette { @error.added_to(@exact.pipette(), :large) }

type FixedVolume = Int where 5 <= it <= 20

// Pipettes with fixed volumes, and a tube that holds at most twenty of the smallest.
pub data AnyFixedBench {
  first: FixedVolume,
  others: [FixedVolume?; 2],
  errors: [AnyError; 3]?,
  smaller_by: u8,
  remainder: Digit,
}

pub fn AnyFixedBench.job(self) -> Job {
  var pipettes = [pipette(@first, @first)].list()
  for other in @others {
    if other is some(volume) { pipettes.push(pipette(volume, volume)) }
  }

  if @errors is some(errors) {
    for at, edit each in pipettes { each = errors[at].added_to(each, :slight) }
  }

  smallest = pipette_hints.least_volume(pipettes)
  Job {
    ..bench([]),
    tube_capacity: 20 * smallest - @smaller_by % (17 * smallest),
    tube_remainder: @remainder,
    pipettes,
  }
}

type Position = Int where 0 <= it <= 255

// Each liquid's position among the volumes that it could have.
data AnyStep { solution: Position, diluent: Position }

// Either two tubes, or the first step repeated.
pub data AnyChain { first: AnyStep, second: AnyStep?, repeats: Digit, is_rounded: Bool }

fn any_tube(job: Job, step: AnyStep) -> Tube {
  ways = List
    .filled_by(job.tube_capacity + 1, volume => pipetting.transfers_for(job.pipettes, volume))
    .filter_map(way => way)

  solution = ways[1 + step.solution % (ways.size - 1)]
  diluents = ways.filter(way => plan.volume_of(way + solution) <= job.tube_capacity)
  Tube { source: :stock, diluent: diluents[(step.diluent + 1) % diluents.size], solution }
}

// Returns a target that the chain only just makes safely, and the stock that this needs.
pub fn AnyChain.target(self, job: Job) -> (Target, Int)? {
  first = any_tube(job, @first)
  var tubes = List.filled(@repeats + 1, first)
  if @second is some(step) { tubes = [first, any_tube(job, step)] }

  var share = ratio(1, 1)
  for at, edit each in tubes {
    if at > 0 { each.source = :intermediate(at - 1) }
    share = share.mul(ratio(plan.volume_of(each.solution), each.volume()))
  }

  if @is_rounded { share = share.mul(ratio(9973, 10_000)) }

  last = tubes.pop() else panic("there's a tube")
  room = Int(safety.least_filled(job, last) / 1_000_000) - job.tube_remainder
  chain = Plan { intermediates: tubes, targets: [last] }
  var wanted = target(share, try PositiveVolume.of(room), 99.9999)
  needed = try stock_needed(job, wanted, chain)

  // This halves the range of tolerances until it has the tightest.
  var too_tight = -1
  while too_tight + 1 < wanted.tolerance.units {
    middle = (too_tight + wanted.tolerance.units) / 2
    stricter = Target { ..wanted, tolerance: Percent.units(middle) }
    if stock_needed(job, stricter, chain) is none { too_tight = middle } else { wanted = stricter }
  }

  (wanted, needed)
}

// Returns the stock that the plan needs above the remainder, if that's all that it lacks.
pub fn stock_needed(job: Job, wanted: Target, plan: Plan) -> Int? {
  safety.stock_lacking(Job { ..job, stock_volume: 0, stock_remainder: 0, targets: [wanted] }, plan)
}
