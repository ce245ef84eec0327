// Reads a job from JSON, and refuses one that makes no sense.
import json { Json }
import unicode
import ./concentration { Concentration }
import ./concentration_rules { is_share }
import ./fraction
import ./job {
  FixedError, Job, MixTimes, PercentError, Pipette, PositiveVolume, Target, Tolerance, Volume,
  fill_error, picoliters_per_ul,
}

// Returns the same text for names that differ only in spacing, in invisible characters, or in how
// an accent or a micro sign was typed. Case counts, as it does between mU and MU.
fn as_seen(name: Str) -> Text {
  visible = unicode.split_where(name, unicode.is_default_ignorable).join("")
  unicode.words(unicode.nfc(visible)).join(" ").replace("\u{3bc}", "\u{b5}")
}

// Names and units are printed in the steps, where a line break could pass for another step.
type Label = Text
  where not as_seen(it).is_empty() and not it.char_list().any(char => char.is_unsafe_to_print()),
    "can't be blank or have control characters"

data StockEntry { concentration: Label, volume_ul: Volume, remainder_ul: Volume }
  where remainder_ul < volume_ul, "remainder_ul must be less than volume_ul"

data TubeEntry { capacity_ul: Volume, remainder_ul: Volume, mix_times: MixTimes? }
  where remainder_ul < capacity_ul, "remainder_ul must be less than capacity_ul"

data PipetteEntry {
  name: Label,
  min_ul: PositiveVolume,
  max_ul: PositiveVolume,
  step_ul: PositiveVolume = 1,
  error_ul: FixedError = 0,
  error_percent: PercentError = 0,
}
  where min_ul <= max_ul, "min_ul can't be above max_ul",
    min_ul % step_ul == 0 and max_ul % step_ul == 0,
    "min_ul and max_ul must be multiples of step_ul",
    fill_error(error_ul, error_percent, min_ul) < min_ul * picoliters_per_ul,
    "the error at min_ul must be less than min_ul"

data TargetEntry {
  name: Label,
  concentration: Label,
  volume_ul: PositiveVolume,
  tolerance_percent: Tolerance,
}

data JobFile {
  stock: StockEntry,
  tube: TubeEntry,
  pipettes: List<PipetteEntry>,
  targets: List<TargetEntry>,
}

JobFile is Json
TubeEntry is Json { null_is_none = false }

pub data InvalidJob { message: Text }

spec fn is_target_as_written(target: Target, entry: TargetEntry, stock: [u8]) -> Bool {
  target.name == entry.name
    and target.concentration == entry.concentration
    and is_share(target.share, entry.concentration, stock)
    and target.volume == entry.volume_ul
    and target.tolerance == entry.tolerance_percent
}

spec fn is_pipette_as_written(pipette: Pipette, entry: PipetteEntry) -> Bool {
  pipette.name == entry.name
    and pipette.min == entry.min_ul
    and pipette.max == entry.max_ul
    and pipette.step == entry.step_ul
    and pipette.fixed_error == entry.error_ul
    and pipette.percent_error == entry.error_percent
}

spec fn is_as_written(job: Job, file: JobFile) -> Bool {
  job.stock_volume == file.stock.volume_ul
    and job.stock_remainder == file.stock.remainder_ul
    and job.tube_capacity == file.tube.capacity_ul
    and job.tube_remainder == file.tube.remainder_ul
    and job.mix_times == file.tube.mix_times
    and job.pipettes.size == file.pipettes.size
    and (every at, entry in file.pipettes { is_pipette_as_written(job.pipettes[at], entry) })
    and job.targets.size == file.targets.size
    and (every at, entry in file.targets {
      is_target_as_written(job.targets[at], entry, file.stock.concentration)
    })
}

spec fn are_distinct(names: [Text]) -> Bool {
  every at in 0..names.size {
    every earlier in 0..at { names[earlier] != names[at] }
  }
}

fn read_concentration(owner: Str, text: Str) -> Concentration {
  Concentration.read(text) else fail InvalidJob {
    message: "{owner}: \"{text}\" isn't an amount above zero and a linear unit, such as \"2.5 nM\"",
  }
}

fn check_names(kind: Str, names: [Text]) {
  claim if succeeds { are_distinct(names) }

  if names.is_empty() {
    fail InvalidJob { message: "there has to be at least one {kind}" }
  }

  var taken = Set<Text>()
  for name in names {
    seen = as_seen(name)
    if not taken.add(seen) { fail InvalidJob { message: "two {kind}s are named {seen}" } }
  }
}

fn read_target(entry: TargetEntry, stock: Concentration, tube: TubeEntry) -> Target {
  claim if succeeds { is_target_as_written(result, entry, stock.text) }

  owner = "target {entry.name}"
  concentration = read_concentration(owner, entry.concentration)
  share = concentration.share_of(stock) else fail InvalidJob {
    message: "{owner}: {concentration.unit} can't be converted to the stock's {stock.unit}",
  }

  if not share.is_at_most(fraction.ratio(1, 1)) {
    fail InvalidJob { message: "{owner}: {entry.concentration} is stronger than the stock" }
  }

  if entry.volume_ul + tube.remainder_ul > tube.capacity_ul {
    fail InvalidJob {
      message: "{owner}: {entry.volume_ul} µL and the unusable remainder don't fit in a tube",
    }
  }

  Target {
    name: entry.name,
    concentration: entry.concentration,
    share,
    volume: entry.volume_ul,
    tolerance: entry.tolerance_percent,
  }
}

pub fn read(source: [u8]) -> Job {
  // **As written.** The job has every volume, pipette and target in the file, and no other. Each
  // target's share is exactly its written concentration over the stock's.
  claim if succeeds {
    json.decode_strict<JobFile>(source) returns file and is_as_written(result, file)
  }

  // **Unambiguous.** A name in the steps means just one pipette, or just one target.
  claim if succeeds {
    are_distinct(result.pipettes.map(pipette => pipette.name))
      and are_distinct(result.targets.map(target => target.name))
  }

  file = json.decode_strict<JobFile>(source) catch e { fail InvalidJob { message: "{e}" } }
  check_names("pipette", file.pipettes.map(entry => entry.name))
  check_names("target", file.targets.map(entry => entry.name))
  stock = read_concentration("stock", file.stock.concentration)

  Job {
    stock_volume: file.stock.volume_ul,
    stock_remainder: file.stock.remainder_ul,
    tube_capacity: file.tube.capacity_ul,
    tube_remainder: file.tube.remainder_ul,
    mix_times: file.tube.mix_times,
    pipettes: file.pipettes.map(entry => Pipette {
      name: entry.name,
      min: entry.min_ul,
      max: entry.max_ul,
      step: entry.step_ul,
      fixed_error: entry.error_ul,
      percent_error: entry.error_percent,
    }),
    targets: file.targets.map(entry => read_target(entry, stock, file.tube)),
  }
}
