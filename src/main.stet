// dilute [JOB]
//
// Reads a job, prints the pipetting steps for it, and compares them with the old separate chains.
import cli
import glue
import io
import system
import ./comparison { Refusal }
import ./job { Job, have_error }
import ./job_file
import ./steps
import ./summary

// Plans dilutions that share intermediate tubes, and compares them with a separate chain for each
// target.
data Options {
  job: cli.File?,  // the stock, tubes, pipettes and targets, in JSON (default: standard input)
}

Options is cli.Cli { job as "JOB" }

table Problem | exit_code: u8 {
  no_plan     | 1
  bad_input   | 2
  lost_output | 3
  old_module  | 4
}

data Failure { problem: Problem, message: Text }

fn read_job(file: cli.File?) -> Job {
  source = io.reader_or_stdin(file?.path()).read_all() catch e {
    fail Failure { problem: :bad_input, message: "{e}" }
  }

  job_file.read(source) catch e { fail Failure { problem: :bad_input, message: e.message } }
}

fn explain(job: Job, refusal: Refusal) -> Failure {
  (better, extras) = if have_error(job.pipettes) {
    ("more accurate", "its remainder and the pipettes' error")
  } else {
    ("finer", "its remainder")
  }

  match refusal {
    :unreachable(targets) => Failure {
      problem: :no_plan,
      message: "found no way to make {targets.join(", ")}. A wider tolerance, a larger tube or a {better} pipette may help",
    }
    :too_little_stock(needed) => Failure {
      problem: :no_plan,
      message: "the best plan found needs {needed} µL of stock, counting {extras}, but there's only {job.stock_volume} µL",
    }
    :rejected_by_old_checker(problems) => Failure {
      problem: :old_module,
      message: "the old checker rejected the plan, so it isn't shown: {problems.join("; ")}",
    }
  }
}

fn run(options: Options) {
  job = read_job(options.job)
  compared = comparison.compare(job) catch e {
    fail match e {
      Refusal(refusal) => explain(job, refusal)
      glue.LibraryError(error) => Failure {
        problem: :old_module,
        message: "the old module failed: {error.message}",
      }
    }
  }

  io.write_stdout("{steps.describe(compared.chosen)}\n{summary.describe(compared)}") catch e {
    fail Failure { problem: :lost_output, message: "the steps are incomplete: {e}" }
  }
}

fn main() -> u8 {
  // **End to end.** Nothing is written but the steps and the comparison for the job that was read.
  claim before io.write_stdout(text) {
    any io.Reader.read_all(_, _) returned source {
      any job_file.read(parsed) returned job {
        any comparison.compare(planned) returned compared {
          parsed == source
            and planned == job
            and compared.chosen.job == job
            and text == steps.describe(compared.chosen) + "\n" + summary.describe(compared)
        }
      }
    }
  }

  claim io.write_stdout.calls.size <= 1
  claim never uses Stdout except [io.write_stdout, cli.read, cli.report]

  // A job that's read is planned, and a plan that's chosen is written.
  claim after job_file.read(_) returned _ { comparison.compare called }
  claim after comparison.compare(_) returned _ { io.write_stdout called }

  // It reports success only once that's written, or for an option such as --help.
  claim if result == 0 { io.write_stdout returned _ or cli.report called }

  options = cli.read<Options>("dilute") catch e { return cli.report(e) }
  run(options) catch failure {
    return io.report(failure.problem.exit_code, "dilute: {system.unquoted_line(failure.message)}")
  }

  0
}
