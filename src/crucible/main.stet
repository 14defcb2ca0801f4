// The command: reads a job as JSON, and prints its plan.

import cli
import crucible { Answer, Job }
import io
import json
import system
import ./sheet

// Plans a crucible charge for the job in a JSON file, or on standard input. Exits with 0 for a
// plan, 1 if none exists, 2 for a mistake in the input, 3 if the search gave up, and 4 if the
// answer couldn't be written.
data Options {
  job: cli.FileOrDash?,
  json: Bool,                                    // print the answer as JSON
  max_steps: Size = crucible.default_max_steps,  // give up after this many steps of the search
}

Options is cli.Cli { job as "JOB", max_steps as "--max-steps N" }

table exit_code(answer: Answer) -> u8 {
  :plan(_)     => 0
  :none_exists => 1
  :gave_up     => 3
}

fn read_job(file: cli.FileOrDash?) -> Job {
  json.decode_strict<Job>(io.reader_or_stdin(file?.path()).read_all())
}

fn describe(job: Job, answer: Answer, options: Options) -> Text {
  if options.json { return json.pretty(json.encode(answer)) + "\n" }
  match answer {
    :plan(plan) => sheet.charge_sheet(job, plan)
    :none_exists => "No plan exists: no charge from this stock meets the job.\n"
    :gave_up => "The search gave up, so a plan may still exist. Try a larger --max-steps.\n"
  }
}

fn report_error(code: u8, message: Str) -> u8 {
  io.report(code, "crucible: {system.unquoted_line(message)}")
}

fn main() -> u8 {
  options = cli.read<Options>("crucible") catch e { return cli.report(e) }
  job = read_job(options.job) catch e { return report_error(2, "{e}") }
  answer = crucible.plan(job, options.max_steps) catch e { return report_error(2, "{e}") }
  io.write_stdout(describe(job, answer, options)) catch e {
    return report_error(4, "the output is incomplete: {e}")
  }

  exit_code(answer)
}
