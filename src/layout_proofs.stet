// What's true of the drafts, and why that makes their plan keep the rules.
part of layout

spec fn drawn_from(drafts: [Draft], tube: Int) -> Int {
  drafts.sum(draft => if draft.source is some(source) and source == tube {
    draft.batch.most_solution()
  } else {
    0
  })
}

spec fn Draft.serves(self, job: Job, target: Target) -> Bool {
  offers.serves(@batch, job, target, @source_share, @source_spread)
}

// Whether its tube has this share by the settings, and really stays within this spread of it.
spec fn Draft.gives(self, share: Fraction, spread: Spread) -> Bool {
  @batch.mix.gives(share, @source_share) and @batch.keeps(@source_spread, spread)
}

spec fn Draft.is_from(self, job: Job, menu: Menu, supplies: [Supply]) -> Bool {
  @batch.can_be_made(job)
    and supplies.get(@supply) is some(supply)
    and menu.levels.get(supply.pick.level) is some(level)
    and level.share == @source_share
    and supply.spread == @source_spread
    and @batch.most_solution() <= supply.room
}

spec fn Draft.is_new(self, job: Job, menu: Menu, supplies: [Supply]) -> Bool {
  @source is none and @is_from(job, menu, supplies)
}

// Only the supplies below `end` still lack their tubes.
spec fn are_open_below(
  drafts: [Draft],
  job: Job,
  menu: Menu,
  supplies: [Supply],
  end: Int,
) -> Bool {
  every draft in drafts {
    draft.is_from(job, menu, supplies) and (draft.source is not none or draft.supply < end)
  }
}

// Each source is a later draft, isn't a target, has the share and the spread that are expected of
// it, and keeps its remainder.
spec fn are_linked(drafts: [Draft], job: Job, targets: Int) -> Bool {
  0 <= targets <= drafts.size
    and (every at, draft in drafts {
      if draft.source is some(source) {
        at < source < drafts.size
          and source >= targets
          and drafts[source].gives(draft.source_share, draft.source_spread)
      }
    })
    and every tube in targets..drafts.size {
      drawn_from(drafts, tube) <= drafts[tube].batch.room(job)
    }
}

spec fn serve_targets(drafts: [Draft], job: Job, count: Int) -> Bool {
  count <= drafts.size
    and count <= job.targets.size
    and every at in 0..count { drafts[at].serves(job, job.targets[at]) }
}

spec fn keeps_batches(drafts: [Draft], before: [Draft]) -> Bool {
  drafts.size >= before.size and every at, draft in before {
    drafts[at].batch == draft.batch
      and drafts[at].supply == draft.supply
      and drafts[at].source_share == draft.source_share
      and drafts[at].source_spread == draft.source_spread
  }
}

// Only this supply's orders have moved, and they've moved to new tubes with these loads.
spec fn is_packed(drafts: [Draft], before: [Draft], supply: Int, loads: [Int]) -> Bool {
  drafts.size == before.size
    and keeps_batches(drafts, before)
    and (every at, draft in drafts {
      draft.source == before[at].source
        or (draft.supply == supply
          and draft.source is some(source)
          and drafts.size <= source < drafts.size + loads.size)
    })
    and (every tube in 0..drafts.size { drawn_from(drafts, tube) <= drawn_from(before, tube) })
    and every at, load in loads { drawn_from(drafts, drafts.size + at) <= load }
}

spec fn are_finished(drafts: [Draft], job: Job) -> Bool {
  are_linked(drafts, job, job.targets.size)
    and serve_targets(drafts, job, job.targets.size)
    and every draft in drafts {
      draft.batch.can_be_made(job)
        and (draft.source is not none
          or (draft.source_share.equals(1, 1) and draft.source_spread == batches.no_spread))
    }
}

pub spec fn Layout.is_right(self, job: Job) -> Bool {
  opaque
  if @unserved.is_empty() { are_finished(@drafts, job) }
}

// `count` is how many drafts there are.
spec fn Draft.is_made_by(self, tube: Tube, job: Job, count: Int) -> Bool {
  are_transfers_for(tube.solution, job.pipettes, @batch.mix.solution)
    and are_transfers_for(tube.diluent, job.pipettes, @batch.mix.total - @batch.mix.solution)
    and rules.total_leeway(job.pipettes, tube.solution) == @batch.solution_error
    and rules.total_leeway(job.pipettes, tube.diluent) == @batch.diluent_error
    and match tube.source {
      :stock => @source is none
      :intermediate(at) => @source is some(source) and at == count - 1 - source
    }
}

// `tubes` has the plan's tubes in the drafts' order.
spec fn is_plan_for(plan: Plan, job: Job, drafts: [Draft], tubes: [Tube]) -> Bool {
  are_finished(drafts, job)
    and tubes.size == drafts.size
    and (every at, draft in drafts { draft.is_made_by(tubes[at], job, drafts.size) })
    and plan.targets == tubes[..job.targets.size]
    and plan.intermediates == tubes[job.targets.size..].reversed()
}

proof fn plan_is_workable(job: Job, drafts: [Draft], tubes: [Tube], plan: Plan) {
  require is_plan_for(plan, job, drafts, tubes)
  claim rules.is_workable(job, plan)

  prove every at in 0..plan.intermediates.size { rules.intermediate_is_right(job, plan, at) } by {
    intermediate_is_right(job, drafts, tubes, plan, at)
  }

  prove every at in 0..job.targets.size {
    rules.target_is_right(job, plan, job.targets[at], plan.targets[at])
  } by {
    target_is_right(job, drafts, tubes, plan, at)
  }
}

proof fn intermediate_is_right(job: Job, drafts: [Draft], tubes: [Tube], plan: Plan, at: Size) {
  require is_plan_for(plan, job, drafts, tubes) and at < plan.intermediates.size
  claim rules.intermediate_is_right(job, plan, at)

  same_is_drawn(job, drafts, tubes, drafts.size, at)
}

proof fn same_is_drawn(job: Job, drafts: [Draft], tubes: [Tube], count: Int, at: Size) {
  require tubes.size == drafts.size
  require every index, draft in drafts { draft.is_made_by(tubes[index], job, count) }
  claim rules.most_taken_by(job, tubes, :intermediate(at)) == drawn_from(drafts, count - 1 - at)
}

proof fn target_is_right(job: Job, drafts: [Draft], tubes: [Tube], plan: Plan, at: Size) {
  require is_plan_for(plan, job, drafts, tubes) and at < job.targets.size
  claim rules.target_is_right(job, plan, job.targets[at], plan.targets[at])

  is_on_target(job, drafts, tubes, plan, at, :weakest)
  is_on_target(job, drafts, tubes, plan, at, :strongest)
}

proof fn is_on_target(
  job: Job,
  drafts: [Draft],
  tubes: [Tube],
  plan: Plan,
  at: Size,
  extreme: Extreme,
) {
  require is_plan_for(plan, job, drafts, tubes) and at < job.targets.size
  claim rules.is_near_at(job, job.targets[at], tubes[at], plan.intermediates, extreme)

  spec draft = drafts[at]
  has_its_share(job, drafts, tubes, plan, at, plan.intermediates.size, extreme)
  offers.served_is_near(
    draft.batch,
    job,
    job.targets[at],
    draft.source_share,
    draft.source_spread,
    rules.numerator_at(job, tubes[at], plan.intermediates, extreme),
    rules.denominator_at(job, tubes[at], plan.intermediates, extreme),
  )
}

proof fn is_as_drafted(job: Job, draft: Draft, tube: Tube, count: Int, extreme: Extreme) {
  require draft.is_made_by(tube, job, count)
  claim draft.batch.could_be(
    rules.solution_at(job, tube, extreme),
    rules.filled_at(job, tube, extreme),
  )

  fraction.mixes_keep_order(
    rules.least_moved(job, tube.solution),
    rules.most_moved(job, tube.diluent),
    rules.most_moved(job, tube.solution),
    rules.least_moved(job, tube.diluent),
  )
}

// Once `made` intermediates are there, a draft's tube is its batch of a tube that's within the
// spread of its source's share.
proof fn has_its_share(
  job: Job,
  drafts: [Draft],
  tubes: [Tube],
  plan: Plan,
  at: Int,
  made: Int,
  extreme: Extreme,
) {
  require is_plan_for(plan, job, drafts, tubes)
    and 0 <= at < drafts.size
    and 0 <= made <= plan.intermediates.size
  require if tubes[at].source is :intermediate(source) { source < made }
  decreases made

  spec draft = drafts[at]
  spec earlier = plan.intermediates[..made]
  spec top = rules.numerator_at(job, tubes[at], earlier, extreme)
  spec bottom = rules.denominator_at(job, tubes[at], earlier, extreme)

  claim draft.batch.could_give(draft.source_share, draft.source_spread, top, bottom)

  spec solution = rules.solution_at(job, tubes[at], extreme)
  spec total = rules.filled_at(job, tubes[at], extreme)
  is_as_drafted(job, draft, tubes[at], drafts.size, extreme)
  if tubes[at].source is :intermediate(source) {
    spec index = drafts.size - 1 - source
    spec above = drafts[index]
    spec above_top = rules.numerator_at(job, tubes[index], plan.intermediates[..source], extreme)
    spec above_bottom =
      rules.denominator_at(job, tubes[index], plan.intermediates[..source], extreme)
    prove above.gives(draft.source_share, draft.source_spread)
    has_its_share(job, drafts, tubes, plan, index, source, extreme)
    batches.stays_within(
      above.batch, above.source_share, above.source_spread, draft.source_share, draft.source_spread,
      above_top, above_bottom,
    )
    batches.errors_compound(
      draft.batch, draft.source_share, draft.source_spread, solution, total, above_top,
      above_bottom,
    )
  } else {
    batches.errors_compound(
      draft.batch,
      draft.source_share,
      draft.source_spread,
      solution,
      total,
      1,
      1,
    )
  }
}
