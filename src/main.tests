// These tests run the real main, and the real Python, on a simulated machine.
import server/scenarios { CommandResult, run_command, start_command }
import ./old_module { OldModule, Replay }
import ./plan { Plan }

const job_text = """
  \{
    "stock": \{"concentration": "1 mM", "volume_ul": 50, "remainder_ul": 5},
    "tube": \{"capacity_ul": 1500, "remainder_ul": 20},
    "pipettes": [\{"name": "P200", "min_ul": 2, "max_ul": 200}],
    "targets": [\{"name": "A", "concentration": "5 uM", "volume_ul": 100, "tolerance_percent": 0}]
  }
  """

const printed = """
  Use a new tube for each step, and mix it well before you go on.

  1. Make target A: 400 µL of 5 uM (exact)
      Add 2 × 199 µL of diluent with P200.
      Add 2 µL of stock with P200.

  Plan             Stock  Tubes  Old checker
  Shared tree       2 µL      1  passed
  Separate chains   2 µL      1  passed

  The steps above are the shared tree's.

  """

fn with_tool(scene: fn()) {
  scenarios.run(main, autostart: false, files: [("job.json", job_text)], scene)
}

fn refused(exit_code: u8, message: Str) -> CommandResult {
  CommandResult { exit_code, stderr: "dilute: {message}\n" }
}

test "a job is read from a file or from standard input" with scenarios {
  with_tool(() => {
    expect run_command("job.json") == CommandResult { stdout: printed }
    expect run_command("", input: job_text) == CommandResult { stdout: printed }
  })
}

// Four dilutions of 1 in 1000 are the fewest that reach this target, and the search misses them.
test "the chains' steps are printed if the search has nothing as cheap" with scenarios {
  input = job_text.replace("1 mM", "1 M").replace("5 uM", "1 pM").replace("1500", "2000")
  with_tool(() => {
    expect run_command("", input) == CommandResult {
      stdout: """
        Use a new tube for each step, and mix it well before you go on.

        1. Make tube 1: 2000 µL of stock diluted 1 in 1,000
            Add 8 × 200 µL of diluent with P200.
            Add 2 × 199 µL of diluent with P200.
            Add 2 µL of stock with P200.
        2. Make tube 2: 2000 µL of stock diluted 1 in 1,000,000
            Add 8 × 200 µL of diluent with P200.
            Add 2 × 199 µL of diluent with P200.
            Add 2 µL of tube 1 with P200.
        3. Make tube 3: 2000 µL of stock diluted 1 in 1,000,000,000
            Add 8 × 200 µL of diluent with P200.
            Add 2 × 199 µL of diluent with P200.
            Add 2 µL of tube 2 with P200.
        4. Make target A: 2000 µL of 1 pM (exact)
            Add 8 × 200 µL of diluent with P200.
            Add 2 × 199 µL of diluent with P200.
            Add 2 µL of tube 3 with P200.

        Plan             Stock  Tubes  Old checker
        Shared tree       2 µL      5  passed
        Separate chains   2 µL      4  passed

        The steps above are the separate chains', since the search found nothing as cheap.

        """,
    }
  })
}

test "a job with no plan prints no steps" with scenarios {
  with_tool(() => {
    expect run_command("", input: job_text.replace(`"volume_ul": 50`, `"volume_ul": 6`)) == refused(
      1,
      "the best plan found needs 7 µL of stock, counting its remainder, but there's only 6 µL",
    )

    expect run_command("", input: job_text.replace("1 mM", "1.511 mM")) == refused(
      1,
      "found no way to make A. A wider tolerance, a larger tube or a finer pipette may help",
    )
  })
}

test "bad input exits with 2" with scenarios {
  with_tool(() => {
    expect run_command("x") == refused(2, `"x": no such file or folder`)
    expect run_command("", input: job_text.replace("5 uM", "5 M"))
      == refused(2, "target A: 5 M is stronger than the stock")
    expect run_command("job.json extra").exit_code == 2
  })
}

test "lost output exits with 3" with scenarios {
  with_tool(() => {
    process = start_command("job.json")
    process.close_output()
    expect process.wait_for_exit(1m) == 3
  })
}

test "a plan that the old checker rejects isn't printed" with scenarios {
  OldModule.replay.answer_next(Replay { problems: ["no"], stock_used: 2, tubes_used: 1 })
  with_tool(() => {
    expect run_command("job.json")
      == refused(4, "the old checker rejected the plan, so it isn't shown: no")
  })
}

type BrokenModule {}

BrokenModule is OldModule {
  forward build_chains

  fn replay(self, _job: Job, _plan: Plan) -> Replay fails glue.LibraryError {
    fail glue.LibraryError { message: "it crashed" }
  }
}

test "no steps are printed if the old checker fails" with scenarios {
  with OldModule = BrokenModule {} {
    scenarios.run(main, autostart: false, () => {
      expect run_command("", input: job_text) == refused(4, "the old module failed: it crashed")
    })
  }
}
