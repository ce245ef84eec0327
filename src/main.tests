// These tests run the real main, and the real Python, on a simulated machine.
import server/scenarios { CommandResult, run_command, start_command }
import ./old_module { OldModule, Replay }
import ./plan { Plan }

const job_text = """
  \{
    "stock": \{"concentration": "1 mM", "volume_ul": 50, "remainder_ul": 5},
    "tube": \{"capacity_ul": 1500, "remainder_ul": 20},
    "pipettes": [\{"name": "P200", "min_ul": 2, "max_ul": 200}],
    "targets": [\{"name": "A", "concentration": "5 uM", "volume_ul": 100, "tolerance_percent": 0}]
  }
  """

const steps_text = """
  Use a new tube for each step, and mix it well before you go on.

  1. Make target A: 400 µL of 5 uM (exact)
      Add 2 × 199 µL of diluent with P200.
      Add 2 µL of stock with P200.

  Plan             Stock  Tubes  Old checker
  Shared tree       2 µL      1  passed
  Separate chains   2 µL      1  passed

  The steps above are the shared tree's.

  """

fn with_tool(scene: fn()) {
  scenarios.run(main, autostart: false, files: [("job.json", job_text)], scene)
}

// Runs the command with this job on its standard input.
pub fn run_job(job: Str) -> CommandResult {
  var ended = CommandResult {}
  scenarios.run(main, autostart: false, () => { ended = run_command("", input: job) })
  ended
}

pub fn printed(stdout: Str) -> CommandResult { CommandResult { stdout } }

pub fn refused(exit_code: u8, message: Str) -> CommandResult {
  CommandResult { exit_code, stderr: "dilute: {message}\n" }
}

test "a job is read from a file or from standard input" with scenarios {
  with_tool(() => {
    expect run_command("job.json") == CommandResult { stdout: steps_text }
    expect run_command("", input: job_text) == CommandResult { stdout: steps_text }
  })
}

test "bad input exits with 2" with scenarios {
  with_tool(() => {
    expect run_command("x") == refused(2, `"x": no such file or folder`)
    expect run_command("", input: job_text.replace("5 uM", "5 M"))
      == refused(2, "target A: 5 M is stronger than the stock")
    expect run_command("job.json extra").exit_code == 2
  })
}

test "lost output exits with 3" with scenarios {
  with_tool(() => {
    process = start_command("job.json")
    process.close_output()
    expect process.wait_for_exit(1m) == 3
  })
}

test "a plan that the old checker rejects isn't printed" with scenarios {
  OldModule.replay.answer_next(Replay { problems: ["no"], stock_used: 2, tubes_used: 1 })
  with_tool(() => {
    expect run_command("job.json")
      == refused(4, "the old checker rejected the plan, so it isn't shown: no")
  })
}

type BrokenModule {}

BrokenModule is OldModule {
  forward build_chains

  fn replay(self, _job: Job, _plan: Plan) -> Replay fails glue.LibraryError {
    fail glue.LibraryError { message: "it crashed" }
  }
}

test "no steps are printed if the old checker fails" with scenarios {
  with OldModule = BrokenModule {} {
    scenarios.run(main, autostart: false, () => {
      expect run_command("", input: job_text) == refused(4, "the old module failed: it crashed")
    })
  }
}

// The stock is 10 mM, with a remainder of 5 µL. `tube` is its capacity and its remainder.
fn job_with(stock: Int, tube: (Int, Int), pipettes: Str, targets: [Text]) -> Text {
  """
    \{
      "stock": \{"concentration": "10 mM", "volume_ul": {stock}, "remainder_ul": 5},
      "tube": \{"capacity_ul": {tube.0}, "remainder_ul": {tube.1}},
      "pipettes": [{pipettes}],
      "targets": [{targets.join(", ")}]
    }
    """
}

fn targets(count: Int, concentration: Str, volume: Int, tolerance: Str) -> List<Text> {
  List.filled_by(count, at => """
    \{"name": "t{at + 1}", "concentration": "{concentration}", "volume_ul": {volume},
      "tolerance_percent": {tolerance}}
    """)
}

const p20 = `{"name": "P20", "min_ul": 2, "max_ul": 20}`
const p200 = `{"name": "P200", "min_ul": 20, "max_ul": 200}`

fn titer_job(unit: Str) -> Text {
  job_with(1000, (1500, 20), "{p20}, {p200}", targets(1, "6 {unit}", 100, "0"))
    .replace("10 mM", "8 {unit}")
}

test "a logarithm exits with 2" with scenarios {
  unit = each("Lg CFU/mL", "LG CFU/mL", "Ln CFU/mL", "pH units")
  with_tool(() => {
    expect run_command("", input: titer_job(unit)) == refused(
      2,
      "stock: \"8 {unit}\" isn't an amount above zero and a linear unit, such as \"2.5 nM\"",
    )
  })
}

test "a unit of the European Pharmacopoeia isn't taken for a pH" with scenarios {
  with_tool(() => {
    expect run_command("", input: titer_job("Ph. Eur. U/mL")) == CommandResult {
      stdout: """
        Use a new tube for each step, and mix it well before you go on.

        1. Make target t1: 120 µL of 6 Ph. Eur. U/mL (exact)
            Add 30 µL of diluent with P200.
            Add 90 µL of stock with P200.

        Plan             Stock  Tubes  Old checker
        Shared tree      90 µL      1  passed
        Separate chains  90 µL      1  passed

        The steps above are the shared tree's.

        """,
    }
  })
}
