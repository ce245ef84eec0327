// The old builder measures each volume with one pipette, which can take hundreds of fills. This
// keeps its tubes and volumes, and measures them as the tree's are.
import ./job { Job, Pipette, Volume, have_error }
import ./pipetting
import ./pipetting_rules { are_few, are_transfers_for, has_few_fills, tube_has_few_fills }
import ./plan { Extreme, Plan, Source, Transfer, Tube, volume_of }
import ./safety
import ./safety_rules as rules { can_be_measured, moved }

spec fn can_stand_for(transfers: [Transfer], others: [Transfer], pipettes: [Pipette]) -> Bool {
  are_transfers_for(transfers, pipettes, moved(others))
}

spec fn is_same_tube(tube: Tube, other: Tube, pipettes: [Pipette]) -> Bool {
  tube.source == other.source
    and can_stand_for(tube.diluent, other.diluent, pipettes)
    and can_stand_for(tube.solution, other.solution, pipettes)
}

spec fn are_same_tubes(tubes: [Tube], others: [Tube], pipettes: [Pipette]) -> Bool {
  tubes.size == others.size and every at, tube in tubes { is_same_tube(tube, others[at], pipettes) }
}

// A volume that took three pipettes may have no other way to be measured.
fn transfers_like(job: Job, transfers: [Transfer]) -> List<Transfer> {
  proved require every transfer in transfers { can_be_measured(job.pipettes, transfer) }
  claim can_stand_for(result, transfers, job.pipettes) and are_few(result, job.pipettes)

  pipetting.transfers_for(job.pipettes, volume_of(transfers)) else copy transfers
}

fn tubes_like(job: Job, tubes: [Tube]) -> List<Tube> {
  proved require every tube in tubes {
    (every transfer in tube.diluent { can_be_measured(job.pipettes, transfer) })
      and every transfer in tube.solution { can_be_measured(job.pipettes, transfer) }
  }

  claim are_same_tubes(result, tubes, job.pipettes)
  claim every tube in result { tube_has_few_fills(tube, job.pipettes) }

  tubes.map(tube => Tube {
    source: tube.source,
    diluent: transfers_like(job, tube.diluent),
    solution: transfers_like(job, tube.solution),
  })
}

// Chains that are unsafe as they were built are left alone, so that the comparison says so.
pub fn remeasured(job: Job, chains: Plan) -> Plan {
  claim if rules.is_workable(job, result) { has_few_fills(result, job.pipettes) }
  claim rules.taken(result, :stock) == rules.taken(chains, :stock)
  claim result.intermediates.size == chains.intermediates.size

  // With pipettes that err, fewer fills may be too inaccurate.
  claim if rules.keeps_all(job, chains) and not have_error(job.pipettes) {
    rules.keeps_all(job, result)
  }

  if safety.stock_lacking(job, chains) is none { return chains }

  plan = Plan {
    intermediates: tubes_like(job, chains.intermediates),
    targets: tubes_like(job, chains.targets),
  }

  proof same_is_taken(job, plan.intermediates, chains.intermediates, :stock)
  proof same_is_taken(job, plan.targets, chains.targets, :stock)
  prove if not have_error(job.pipettes) { rules.is_workable(job, plan) } by {
    stays_workable(job, plan, chains)
  }

  plan
}

proof fn same_is_taken(job: Job, tubes: [Tube], others: [Tube], source: Source) {
  require are_same_tubes(tubes, others, job.pipettes)
  claim rules.taken_by(tubes, source) == rules.taken_by(others, source)
  claim if not have_error(job.pipettes) {
    rules.most_taken_by(job, tubes, source) == rules.most_taken_by(job, others, source)
  }
}

proof fn same_share(
  job: Job,
  tube: Tube,
  other: Tube,
  earlier: [Tube],
  others: [Tube],
  extreme: Extreme,
) {
  require not have_error(job.pipettes)
  require is_same_tube(tube, other, job.pipettes) and are_same_tubes(earlier, others, job.pipettes)
  claim rules.numerator_at(job, tube, earlier, extreme)
    == rules.numerator_at(job, other, others, extreme)
  claim rules.denominator_at(job, tube, earlier, extreme)
    == rules.denominator_at(job, other, others, extreme)

  prove rules.filled_at(job, tube, extreme) == rules.filled_at(job, other, extreme)

  if tube.source is :intermediate(at) and at < earlier.size {
    same_share(job, earlier[at], others[at], earlier[..at], others[..at], extreme)
  }
}

proof fn stays_workable(job: Job, plan: Plan, chains: Plan) {
  require not have_error(job.pipettes) and rules.is_workable(job, chains)
  require are_same_tubes(plan.intermediates, chains.intermediates, job.pipettes)
  require are_same_tubes(plan.targets, chains.targets, job.pipettes)
  claim rules.is_workable(job, plan)

  prove every at in 0..plan.intermediates.size { rules.intermediate_is_right(job, plan, at) } by {
    same_is_taken(job, plan.intermediates, chains.intermediates, :intermediate(at))
    same_is_taken(job, plan.targets, chains.targets, :intermediate(at))
  }

  prove every at in 0..job.targets.size {
    rules.target_is_right(job, plan, job.targets[at], plan.targets[at])
  } by {
    spec tube = plan.targets[at]
    same_share(job, tube, chains.targets[at], plan.intermediates, chains.intermediates, :weakest)
    same_share(job, tube, chains.targets[at], plan.intermediates, chains.intermediates, :strongest)
  }
}
