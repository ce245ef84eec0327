// Sets the two plans side by side, with the old checker's verdict on each.
import unicode
import ./comparison { Attempt, Builder, Comparison }
import ./job { Job, have_error }
import ./plan { Plan }
import ./safety
import ./safety_rules as rules

table title(builder: Builder) -> Str {
  :shared_tree     => "Shared tree"
  :separate_chains => "Separate chains"
}

// Whether a row has the builder's title, and then the stock and the tubes that this plan uses.
spec fn shows_usage(cells: [Text], builder: Builder, plan: Plan) -> Bool {
  cells is [name, stock, tubes, _]
    and name == title(builder)
    and stock == signed_decimal(rules.taken(plan, :stock)) + " µL"
    and tubes == signed_decimal(plan.intermediates.size + plan.targets.size)
}

// The old checker knows nothing of the pipettes' error, so it may pass a plan that isn't safe.
fn can_error_break(job: Job, plan: Plan) -> Bool {
  claim result == (have_error(job.pipettes) and not rules.keeps_all(job, plan))

  if not have_error(job.pipettes) { return false }

  _ = safety.check(job, plan) catch _ { return true }
  false
}

fn row(job: Job, builder: Builder, attempt: Attempt) -> List<Text> {
  claim if attempt is :planned(plan, replay) {
    is_unsafe = have_error(job.pipettes) and not rules.keeps_all(job, plan)
    shows_usage(result, builder, plan)
      and (result[3] == "passed") == (replay.problems.is_empty() and not is_unsafe)
      and (result[3] == "passed, but unsafe with pipette error")
        == (replay.problems.is_empty() and is_unsafe)
  }

  match attempt {
    :gave_up(targets) => [title(builder), "-", "-", "no plan for {targets.join(", ")}"]
    :planned(plan, replay) => {
      verdict: Text = if not replay.problems.is_empty() {
        "FAILED: {replay.problems.join("; ")}"
      } else if can_error_break(job, plan) {
        "passed, but unsafe with pipette error"
      } else {
        "passed"
      }

      [title(builder), "{plan.drawn_from(:stock)} µL", "{plan.tube_count()}", verdict]
    }
  }
}

table conclusion(builder: Builder) -> Str {
  :shared_tree     => "The steps above are the shared tree's."
  :separate_chains => "The steps above are the separate chains', since the search found nothing as cheap."
}

pub fn describe(comparison: Comparison) -> Text {
  proved require comparison.is_consistent()

  // **Counted.** Each row has its own plan's stock and tubes. The last line names a builder, and
  // that builder's row has those of the chosen plan.
  claim any unicode.format_table(rows, _) returned laid_out {
    result == laid_out + "\n" + conclusion(comparison.builder) + "\n"
      and rows.size == 3
      and (if comparison.tree is :planned(plan, _) { shows_usage(rows[1], :shared_tree, plan) })
      and (if comparison.chains is :planned(plan, _) {
        shows_usage(rows[2], :separate_chains, plan)
      })
      and rows.any(cells => shows_usage(cells, comparison.builder, comparison.chosen.plan))
  }

  rows: List<List<Text>> = [
    ["Plan", "Stock", "Tubes", "Old checker"],
    row(comparison.chosen.job, :shared_tree, comparison.tree),
    row(comparison.chosen.job, :separate_chains, comparison.chains),
  ]

  "{unicode.format_table(rows, [:left, :right, :right])}\n{conclusion(comparison.builder)}\n"
}
