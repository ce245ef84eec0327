import ./old_module { Replay }
import ./safety
import ./samples { tight_job, tight_plan, tube }

// The old checker's counts are wrong, since they aren't the ones to show.
fn replayed(plan: Plan, problems: [Text] = []) -> Attempt {
  :planned(plan, Replay { problems: copy problems, stock_used: 0, tubes_used: 0 })
}

fn summary(builder: Builder, tree: Attempt, chains: Attempt) -> Text {
  describe(Comparison { chosen: safety.check(tight_job(), tight_plan()), builder, tree, chains })
}

test "a plan that the old checker rejects is shown with its problems" {
  chains = Plan {
    intermediates: List.filled(10, tube(:stock, 12, 188)),
    targets: List.filled(2, tube(:stock, 10, 190)),
  }

  expect summary(:shared_tree, replayed(tight_plan()), replayed(chains, ["one", "two"])) == """
    Plan              Stock  Tubes  Old checker
    Shared tree        2 µL      3  passed
    Separate chains  140 µL     12  FAILED: one; two

    The steps above are the shared tree's.

    """
}

test "it says when the steps are the old builder's" {
  expect summary(:separate_chains, :gave_up(["A", "B"]), replayed(tight_plan())) == """
    Plan             Stock  Tubes  Old checker
    Shared tree          -      -  no plan for A, B
    Separate chains   2 µL      3  passed

    The steps above are the separate chains', since the search found nothing as cheap.

    """
}

test "a plan that only error could break is marked, in either row" {
  job = samples.tight_erring_job()
  plan = samples.tight_erring_plan()
  builder = each(Builder.all)
  expect row(job, builder, replayed(plan))[3] == "passed"

  tighter = each(Job { ..job, tube_capacity: 103 }, Job { ..job, stock_volume: 16 })
  expect row(tighter, builder, replayed(plan))[3] == "passed, but unsafe with pipette error"
  expect row(tighter, builder, replayed(plan, ["no"]))[3] == "FAILED: no"
}
