// Plans a job both ways, replays both plans through the old checker, and picks the one to follow.
import glue
import ./job { Job, have_error }
import ./old_module { OldModule, Replay }
import ./pipetting_rules { has_few_fills }
import ./plan { Plan }
import ./remeasuring { remeasured }
import ./ruled_out { ruled_out }
import ./safety { SafePlan, Violation }
import ./safety_rules as rules
import ./search

pub type Builder = shared_tree | separate_chains

// A builder that gives up names the targets that stopped it.
pub type Attempt = planned(Plan, Replay) | gave_up(List<Text>)

pub data Comparison { chosen: SafePlan, builder: Builder, tree: Attempt, chains: Attempt }

pub spec fn Comparison.attempt_by(self, builder: Builder) -> Attempt {
  if builder == :shared_tree { @tree } else { @chains }
}

// Whether the chosen plan is the one that's listed under its builder, where it passed.
pub spec fn Comparison.is_consistent(self) -> Bool {
  @attempt_by(@builder) is :planned(plan, replay)
    and plan == @chosen.plan
    and replay.problems.is_empty()
}

pub type Refusal =
  | unreachable(targets: List<Text>)
  | too_little_stock(needed: Int)
  | rejected_by_old_checker(problems: List<Text>)

spec fn costs_no_more(plan: Plan, other: Plan) -> Bool {
  stock = rules.taken(plan, :stock)
  other_stock = rules.taken(other, :stock)
  stock < other_stock
    or (stock == other_stock and plan.intermediates.size <= other.intermediates.size)
}

fn is_cheaper(plan: Plan, other: Plan) -> Bool {
  claim result == not costs_no_more(other, plan)

  (plan.drawn_from(:stock), plan.intermediates.size)
    < (other.drawn_from(:stock), other.intermediates.size)
}

fn try_tree(job: Job) -> Attempt {
  plan = search.shared_plan(job) catch e {
    return :gave_up(e.targets.map(at => job.targets[at].name))
  }

  :planned(plan, OldModule.replay(job, plan))
}

fn try_chains(job: Job) -> Attempt {
  built = OldModule.build_chains(job) catch old_module.NoChain(e) { return :gave_up([e.target]) }
  plan = remeasured(job, built)
  :planned(plan, OldModule.replay(job, plan))
}

type Verdict = safe(SafePlan) | needs_stock(Int) | broken(Violation) | missing(List<Text>)

fn judge(job: Job, attempt: Attempt) -> Verdict {
  claim match attempt {
    :gave_up(targets) => result == :missing(targets)
    :planned(plan, _) => match result {
      :safe(safe) => safe.job == job and safe.plan == plan
      :needs_stock(needed) => rules.is_workable(job, plan)
        and needed == rules.stock_needed(job, plan)
        and needed > job.stock_volume
      :broken(_) => not rules.is_workable(job, plan)
      :missing(_) => false
    }
  }

  match attempt {
    :gave_up(targets) => :missing(targets)
    :planned(plan, _) => :safe(safety.check(job, plan) catch violation {
      return if violation is :too_little_stock(needed) {
        :needs_stock(needed)
      } else {
        :broken(violation)
      }
    })
  }
}

// The search can miss a plan, so the chains are used if they're safe and it has nothing as cheap.
fn choose(job: Job, tree: Attempt, chains: Attempt) -> (SafePlan, Builder) fails Refusal {
  proved require if tree is :planned(plan, _) { rules.is_workable(job, plan) }

  claim if chains is :planned(plan, _) and rules.keeps_all(job, plan) {
    succeeds and costs_no_more(result.0.plan, plan)
  }

  claim if tree is :planned(plan, _) and rules.keeps_all(job, plan) {
    succeeds and costs_no_more(result.0.plan, plan)
  }

  match (judge(job, tree), judge(job, chains)) {
    (:broken(violation), _) => ruled_out("the search broke a rule ({violation})")
    (:safe(found), :safe(other)) if is_cheaper(other.plan, found.plan) => (other, :separate_chains)
    (:safe(found), _) => (found, :shared_tree)
    (_, :safe(other)) => (other, :separate_chains)
    (:needs_stock(needed), :needs_stock(other)) => fail Refusal.too_little_stock(min(needed, other))
    (:needs_stock(needed), _) | (_, :needs_stock(needed)) => fail Refusal.too_little_stock(needed)
    (:missing(targets), _) => fail Refusal.unreachable(targets)
  }
}

// Whether the search or the old builder has proposed this plan for the job.
spec fn was_proposed(job: Job, plan: Plan) -> Bool {
  (any search.shared_plan(asked, _) returned tree { asked == job and tree == plan })
    or (any OldModule.build_chains(asked) returned chains {
      asked == job and remeasured(job, chains) == plan
    })
}

spec fn was_replayed(job: Job, plan: Plan, replay: Replay) -> Bool {
  any OldModule.replay(asked, given) returned answer {
    asked == job and given == plan and answer == replay
  }
}

pub fn compare(job: Job) -> Comparison fails Refusal | glue.LibraryError {
  claim if succeeds { result.chosen.job == job }

  // **Few fills.** Whoever built the chosen plan, none of its volumes takes too many.
  claim if succeeds { has_few_fills(result.chosen.plan, job.pipettes) }

  // **Replayed.** The old checker was given the chosen plan, and found nothing wrong with it.
  claim if succeeds {
    any OldModule.replay(replayed_job, plan) returned replay {
      replayed_job == job and plan == result.chosen.plan and replay.problems.is_empty()
    }
  }

  // **Credited.** Each plan is listed under the builder that proposed it, with its own replay.
  claim if succeeds { result.is_consistent() }
  claim if succeeds and result.tree is :planned(plan, replay) {
    (any search.shared_plan(_, _) returned tree { tree == plan })
      and was_replayed(job, plan, replay)
  }

  claim if succeeds and result.chains is :planned(plan, replay) {
    (any OldModule.build_chains(_) returned chains { remeasured(job, chains) == plan })
      and was_replayed(job, plan, replay)
  }

  // **Both asked.** Unless the old module fails, both builders get the job.
  claim if not fails glue.LibraryError(_) {
    search.shared_plan(job, _) called and OldModule.build_chains(job) called
  }

  // **Answered.** If either proposes a safe plan, only the old module can stop the job being
  // answered, by failing or by reporting a problem.
  claim every plan: Plan {
    if was_proposed(job, plan) and rules.keeps_all(job, plan) {
      (succeeds and costs_no_more(result.chosen.plan, plan))
        or fails Refusal.rejected_by_old_checker(_)
        or fails glue.LibraryError(_)
    }
  }

  claim if fails glue.LibraryError(_) {
    OldModule.replay failed _ or OldModule.build_chains failed glue.LibraryError(_)
  }

  claim if fails Refusal.rejected_by_old_checker(problems) {
    any OldModule.replay(replayed_job, plan) returned replay {
      replayed_job == job
        and rules.keeps_all(job, plan)
        and replay.problems == problems
        and not problems.is_empty()
    }
  }

  // **Truly too little.** The stock that a refusal asks for is more than there is. One of the
  // plans would be safe with exactly that much, and neither would be with less.
  claim if fails Refusal.too_little_stock(needed) {
    needed > job.stock_volume
      and (any plan: Plan {
        was_proposed(job, plan)
          and rules.is_workable(job, plan)
          and rules.stock_needed(job, plan) == needed
      })
      and (every plan: Plan {
        if was_proposed(job, plan) and rules.is_workable(job, plan) {
          needed <= rules.stock_needed(job, plan)
        }
      })
  }

  // **Truly not found.** A target is only blamed if more stock would help neither builder.
  claim if fails Refusal.unreachable(_) {
    every plan: Plan {
      if was_proposed(job, plan) { not rules.is_workable(job, plan) }
    }
  }

  // **No dearer.** The chosen plan takes no more stock than the old chains, if those are safe. With
  // pipettes that err, they also have to be safe in the fills that are allowed.
  claim if succeeds {
    every OldModule.build_chains(_) returned chains {
      if rules.keeps_all(job, chains)
          and (not have_error(job.pipettes) or rules.keeps_all(job, remeasured(job, chains))) {
        costs_no_more(result.chosen.plan, chains)
      }
    }
  }

  tree = try_tree(job)
  chains = try_chains(job)
  (chosen, builder) = choose(job, tree, chains)
  attempt = match builder {
    :shared_tree => tree
    :separate_chains => chains
  }

  :planned(_, replay) = attempt else ruled_out("the chosen builder has no plan")
  if not replay.problems.is_empty() { fail Refusal.rejected_by_old_checker(replay.problems) }

  Comparison { chosen, builder, tree, chains }
}
