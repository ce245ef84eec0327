// These tests run the real main, and the real Python, on a simulated machine. Those of what it
// answers for a job are in end_to_end/.
import server/scenarios { CommandResult, run_command, start_command }
import ./old_module { OldModule, Replay }
import ./plan { Plan }

const job_text = `
  {
    "stock": {"concentration": "1 mM", "volume_ul": 50, "remainder_ul": 5},
    "tube": {"capacity_ul": 1500, "remainder_ul": 20},
    "pipettes": [{"name": "P200", "min_ul": 2, "max_ul": 200}],
    "targets": [{"name": "A", "concentration": "5 uM", "volume_ul": 100, "tolerance_percent": 0}]
  }
  `

const steps_text = """
  Use a new tube for each step, and mix it well before you go on.

  1. Make target A: 400 µL of 5 uM (exact)
      Add 2 × 199 µL of diluent with P200.
      Add 2 µL of stock with P200.

  Plan             Stock  Tubes  Old checker
  Shared tree       2 µL      1  passed
  Separate chains   2 µL      1  passed

  The steps above are the shared tree's.

  """

// The machine has the job in job.json.
fn with_job_file(job: Str, scene: fn()) {
  scenarios.run(main, autostart: false, files: [("job.json", job)], scene)
}

// Runs the command with this job on its standard input.
pub fn run_job(job: Str) -> CommandResult {
  var ended = CommandResult {}
  scenarios.run(main, autostart: false, () => { ended = run_command("", input: job) })
  ended
}

pub fn run_file(job: Str) -> CommandResult {
  var ended = CommandResult {}
  with_job_file(job, () => { ended = run_command("job.json") })
  ended
}

pub fn printed(stdout: Str) -> CommandResult { CommandResult { stdout } }

pub fn refused(exit_code: u8, message: Str) -> CommandResult {
  CommandResult { exit_code, stderr: "dilute: {message}\n" }
}

test "a job is read from a file or from standard input" with scenarios {
  expect run_file(job_text) == printed(steps_text)
  expect run_job(job_text) == printed(steps_text)
}

test "a missing file or an extra argument exits with 2" with scenarios {
  with_job_file(job_text, () => {
    expect run_command("x") == refused(2, `"x": no such file or folder`)
    expect run_command("job.json extra").exit_code == 2
  })
}

test "lost output exits with 3" with scenarios {
  with_job_file(job_text, () => {
    process = start_command("job.json")
    process.close_output()
    expect process.wait_for_exit(1m) == 3
  })
}

test "a plan that the old checker rejects isn't printed" with scenarios {
  OldModule.replay.answer_next(Replay { problems: ["no"], stock_used: 2, tubes_used: 1 })
  expect run_file(job_text)
    == refused(4, "the old checker rejected the plan, so it isn't shown: no")
}

type BrokenModule {}

BrokenModule is OldModule {
  forward build_chains

  fn replay(self, _job: Job, _plan: Plan) -> Replay fails glue.LibraryError {
    fail glue.LibraryError { message: "it crashed" }
  }
}

test "no steps are printed if the old checker fails" with scenarios {
  with OldModule = BrokenModule {} {
    scenarios.run(main, autostart: false, () => {
      expect run_command("", input: job_text) == refused(4, "the old module failed: it crashed")
    })
  }
}
