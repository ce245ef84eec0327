// Sets the two plans side by side, with the old checker's own counts.
import unicode
import ./comparison { Attempt, Builder, Comparison }

table title(builder: Builder) -> Str {
  :shared_tree     => "Shared tree"
  :separate_chains => "Separate chains"
}

fn row(builder: Builder, attempt: Attempt) -> List<Text> {
  match attempt {
    :gave_up(targets) => [title(builder), "-", "-", "no plan for {targets.join(", ")}"]
    :planned(_, replay) => {
      verdict = if replay.problems.is_empty() {
        "passed"
      } else {
        "FAILED: {replay.problems.join("; ")}"
      }

      [title(builder), "{replay.stock_used} µL", "{replay.tubes_used}", verdict]
    }
  }
}

table conclusion(builder: Builder) -> Str {
  :shared_tree     => "The steps above are the shared tree's."
  :separate_chains => "The steps above are the separate chains', since the search found nothing as cheap."
}

pub fn describe(comparison: Comparison) -> Text {
  rows: List<List<Text>> = [
    ["Plan", "Stock", "Tubes", "Old checker"],
    row(:shared_tree, comparison.tree),
    row(:separate_chains, comparison.chains),
  ]

  "{unicode.format_table(rows, [:left, :right, :right])}\n{conclusion(comparison.builder)}\n"
}
