// What the printed steps have to say. Only claims use this.
import ./job { Job }
import ./mixing { Stroke }
import ./plan { Plan, Source, Transfer, Tube }
import ./safety_rules { filled, moved }

// An intermediate has the same name where it's made and where it's drawn from.
pub spec fn name_of(source: Source) -> [u8] {
  match source {
    :stock => "stock"
    :intermediate(at) => "tube " + signed_decimal(at + 1)
  }
}

pub spec fn instruction(job: Job, transfer: Transfer, liquid: [u8]) -> [u8] {
  repeats: [u8] = if transfer.times == 1 { [] } else { signed_decimal(transfer.times) + " × " }
  pipette: [u8] = if job.pipettes.get(transfer.pipette) is some(found) { found.name } else { [] }
  "Add " + repeats + signed_decimal(transfer.volume) + " µL of " + liquid + " with " + pipette + "."
}

pub spec fn instructions(job: Job, transfers: [Transfer], liquid: [u8]) -> [u8] {
  transfers.flat_map(transfer => "    " + instruction(job, transfer, liquid) + "\n")
}

pub spec fn mixing_line(job: Job, tube: Tube, stroke: Stroke?) -> [u8] {
  times = job.mix_times else return []
  if moved(tube.diluent) == 0 { return [] }

  drawn = stroke else return "    Mix without a pipette, since there's too little to draw.\n"
  repeats: [u8] = if times == 1 { "once" } else { signed_decimal(times) + " times" }
  pipette: [u8] = if job.pipettes.get(drawn.pipette) is some(found) { found.name } else { [] }
  amount = signed_decimal(drawn.volume) + " µL"
  "    Mix by drawing " + amount + " up and down " + repeats + " with " + pipette + ".\n"
}

pub spec fn step(job: Job, number: Int, name: [u8], tube: Tube, label: [u8]) -> [u8] {
  contents = signed_decimal(filled(tube)) + " µL of " + label
  heading = signed_decimal(number) + ". Make " + name + ": " + contents + "\n"
  heading
    + instructions(job, tube.diluent, "diluent")
    + instructions(job, tube.solution, name_of(tube.source))
    + mixing_line(job, tube, mixing.stroke_for(job, tube))
}

// The steps for the first `count` tubes. `labels` says what each tube holds.
pub spec fn steps(job: Job, plan: Plan, labels: [Text], count: Int) -> [u8] {
  if count <= 0 {
    return "Use a new tube for each step, and mix it well before you go on.\n\n"
  }

  at = count - 1
  earlier = steps(job, plan, labels, at)
  label = labels.get(at) else return earlier
  if plan.intermediates.get(at) is some(tube) {
    return earlier + step(job, count, name_of(:intermediate(at)), tube, label)
  }

  target = job.targets.get(at - plan.intermediates.size) else return earlier
  tube = plan.targets.get(at - plan.intermediates.size) else return earlier
  earlier + step(job, count, "target " + target.name, tube, label)
}
