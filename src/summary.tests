import ./old_module { Replay }
import ./safety
import ./samples { tight_job, tight_plan }

fn replayed(stock_used: Int, tubes_used: Int, problems: [Text] = []) -> Attempt {
  :planned(tight_plan(), Replay { problems: copy problems, stock_used, tubes_used })
}

fn summary(builder: Builder, tree: Attempt, chains: Attempt) -> Text {
  describe(Comparison { chosen: safety.check(tight_job(), tight_plan()), builder, tree, chains })
}

test "a plan that the old checker rejects is shown with its problems" {
  expect summary(:shared_tree, replayed(2, 3), replayed(140, 12, ["one", "two"])) == """
    Plan              Stock  Tubes  Old checker
    Shared tree        2 µL      3  passed
    Separate chains  140 µL     12  FAILED: one; two

    The steps above are the shared tree's.

    """
}

test "it says when the steps are the old builder's" {
  expect summary(:separate_chains, :gave_up(["A", "B"]), replayed(2, 3)) == """
    Plan             Stock  Tubes  Old checker
    Shared tree          -      -  no plan for A, B
    Separate chains   2 µL      3  passed

    The steps above are the separate chains', since the search found nothing as cheap.

    """
}
