// What's true of the drafts, and why that makes their plan keep the rules.
part of layout

spec fn drawn_from(drafts: [Draft], tube: Int) -> Int {
  drafts.sum(draft => if draft.source is some(source) and source == tube {
    draft.batch.most_solution()
  } else {
    0
  })
}

spec fn Draft.serves(self, job: Job, target: Target) -> Bool {
  offers.serves(@batch, job, target, @source_share, @source_spread)
}

// Whether its tube has this share by the settings, and really stays within this spread of it.
spec fn Draft.gives(self, share: Fraction, spread: Spread) -> Bool {
  @batch.mix.gives(share, @source_share) and @batch.keeps(@source_spread, spread)
}

spec fn Draft.is_from(self, job: Job, menu: Menu, supplies: [Supply]) -> Bool {
  @batch.can_be_made(job)
    and supplies.get(@supply) is some(supply)
    and menu.levels.get(supply.pick.level) is some(level)
    and level.share == @source_share
    and supply.spread == @source_spread
    and @batch.most_solution() <= supply.room
}

spec fn Draft.is_new(self, job: Job, menu: Menu, supplies: [Supply]) -> Bool {
  @source is none and @is_from(job, menu, supplies)
}

// Only the supplies below `end` still lack their tubes.
spec fn are_open_below(
  drafts: [Draft],
  job: Job,
  menu: Menu,
  supplies: [Supply],
  end: Int,
) -> Bool {
  every draft in drafts {
    draft.is_from(job, menu, supplies) and (draft.source is not none or draft.supply < end)
  }
}

// Each source is a later draft, isn't a target, has the share and the spread that are expected of
// it, and keeps its remainder.
spec fn are_linked(drafts: [Draft], job: Job, targets: Int) -> Bool {
  0 <= targets <= drafts.size
    and (every at, draft in drafts {
      if draft.source is some(source) {
        at < source < drafts.size
          and source >= targets
          and drafts[source].gives(draft.source_share, draft.source_spread)
      }
    })
    and every tube in targets..drafts.size {
      drawn_from(drafts, tube) <= drafts[tube].batch.room(job)
    }
}

spec fn serve_targets(drafts: [Draft], job: Job, count: Int) -> Bool {
  count <= drafts.size
    and count <= job.targets.size
    and every at in 0..count { drafts[at].serves(job, job.targets[at]) }
}

spec fn keeps_batches(drafts: [Draft], before: [Draft]) -> Bool {
  drafts.size >= before.size and every at, draft in before {
    drafts[at].batch == draft.batch
      and drafts[at].supply == draft.supply
      and drafts[at].source_share == draft.source_share
      and drafts[at].source_spread == draft.source_spread
  }
}

// Only this supply's orders have moved, and they've moved to new tubes with these loads.
spec fn is_packed(drafts: [Draft], before: [Draft], supply: Int, loads: [Int]) -> Bool {
  drafts.size == before.size
    and keeps_batches(drafts, before)
    and (every at, draft in drafts {
      draft.source == before[at].source
        or (draft.supply == supply
          and draft.source is some(source)
          and drafts.size <= source < drafts.size + loads.size)
    })
    and (every tube in 0..drafts.size { drawn_from(drafts, tube) <= drawn_from(before, tube) })
    and every at, load in loads { drawn_from(drafts, drafts.size + at) <= load }
}

spec fn are_finished(drafts: [Draft], job: Job) -> Bool {
  are_linked(drafts, job, job.targets.size)
    and serve_targets(drafts, job, job.targets.size)
    and every draft in drafts {
      draft.batch.can_be_made(job)
        and (draft.source is not none
          or (draft.source_share.equals(1, 1) and draft.source_spread == batches.no_spread))
    }
}

pub spec fn Layout.is_right(self, job: Job) -> Bool {
  opaque
  if @unserved.is_empty() { are_finished(@drafts, job) }
}

// `count` is how many drafts there are.
spec fn Draft.is_made_by(self, tube: Tube, job: Job, count: Int) -> Bool {
  pipetting.are_transfers_for(tube.solution, job.pipettes, @batch.mix.solution)
    and pipetting.are_transfers_for(
      tube.diluent,
      job.pipettes,
      @batch.mix.total - @batch.mix.solution,
    )
    and rules.total_leeway(job.pipettes, tube.solution) == @batch.solution_error
    and rules.total_leeway(job.pipettes, tube.diluent) == @batch.diluent_error
    and match tube.source {
      :stock => @source is none
      :intermediate(at) => @source is some(source) and at == count - 1 - source
    }
}

// `tubes` has the plan's tubes in the drafts' order.
spec fn is_plan_for(plan: Plan, job: Job, drafts: [Draft], tubes: [Tube]) -> Bool {
  are_finished(drafts, job)
    and tubes.size == drafts.size
    and (every at, draft in drafts { draft.is_made_by(tubes[at], job, drafts.size) })
    and plan.targets == tubes[..job.targets.size]
    and plan.intermediates == tubes[job.targets.size..].reversed()
}

proof fn plan_is_workable(job: Job, drafts: [Draft], tubes: [Tube], plan: Plan) {
  require is_plan_for(plan, job, drafts, tubes)
  claim rules.is_workable(job, plan)

  prove every at in 0..plan.intermediates.size { rules.intermediate_is_right(job, plan, at) } by {
    intermediate_is_right(job, drafts, tubes, plan, at)
  }

  prove every at in 0..job.targets.size {
    rules.target_is_right(job, plan, job.targets[at], plan.targets[at])
  } by {
    target_is_right(job, drafts, tubes, plan, at)
  }
}

proof fn intermediate_is_right(job: Job, drafts: [Draft], tubes: [Tube], plan: Plan, at: Size) {
  require is_plan_for(plan, job, drafts, tubes) and at < plan.intermediates.size
  claim rules.intermediate_is_right(job, plan, at)

  same_is_drawn(job, drafts, tubes, drafts.size, at)
}

proof fn same_is_drawn(job: Job, drafts: [Draft], tubes: [Tube], count: Int, at: Size) {
  require tubes.size == drafts.size
  require every index, draft in drafts { draft.is_made_by(tubes[index], job, count) }
  claim rules.most_taken_by(job, tubes, :intermediate(at)) == drawn_from(drafts, count - 1 - at)
}

proof fn target_is_right(job: Job, drafts: [Draft], tubes: [Tube], plan: Plan, at: Size) {
  require is_plan_for(plan, job, drafts, tubes) and at < job.targets.size
  claim rules.target_is_right(job, plan, job.targets[at], plan.targets[at])

  spec made = plan.intermediates.size
  spec draft = drafts[at]
  has_its_share(job, drafts, tubes, plan, at, made)
  rules.same_value_is_near(
    job.targets[at],
    draft.batch.mix.solution * draft.source_share.top(),
    draft.batch.mix.total * draft.source_share.bottom(),
    rules.numerator(tubes[at], plan.intermediates),
    rules.denominator(tubes[at], plan.intermediates),
  )
}

// Once `made` intermediates are there, a draft's tube has its mix of its source's share.
proof fn has_its_share(job: Job, drafts: [Draft], tubes: [Tube], plan: Plan, at: Int, made: Int) {
  require is_plan_for(plan, job, drafts, tubes)
    and 0 <= at < drafts.size
    and 0 <= made <= plan.intermediates.size
  require if tubes[at].source is :intermediate(source) { source < made }
  decreases made

  spec draft = drafts[at]
  spec earlier = plan.intermediates[..made]
  spec top = rules.numerator(tubes[at], earlier)
  spec bottom = rules.denominator(tubes[at], earlier)

  claim bottom > 0
    and draft.batch.mix.solution * draft.source_share.top() * bottom
      == top * (draft.batch.mix.total * draft.source_share.bottom())

  prove draft.is_made_by(tubes[at], job, drafts.size)
  if tubes[at].source is :intermediate(source) {
    spec index = drafts.size - 1 - source
    spec above = drafts[index]
    spec above_top = rules.numerator(tubes[index], plan.intermediates[..source])
    spec above_bottom = rules.denominator(tubes[index], plan.intermediates[..source])
    prove earlier[source] == tubes[index] and earlier[..source] == plan.intermediates[..source]
    prove above.batch.mix.gives(draft.source_share, above.source_share)
    has_its_share(job, drafts, tubes, plan, index, source)
    fraction.same_value(
      draft.source_share.top(),
      draft.source_share.bottom(),
      above.batch.mix.solution * above.source_share.top(),
      above.batch.mix.total * above.source_share.bottom(),
      above_top,
      above_bottom,
    )
    prove top == draft.batch.mix.solution * above_top
      and bottom == draft.batch.mix.total * above_bottom
  }
}
