// The command that drives the library: it reads a case as JSON, and prints its settlement,
// with a plan for its appeal if that's asked for.
import cli
import io
import json { Json }
import system
import ./appeal { Plan }
import ./case { Case }
import ./report
import ./settlement { Settlement }

// Turns a film's provisional incentive into its final award, after the audit.
data Options {
  file: cli.FileOrDash,  // the case, as JSON, or - for standard input
  json: Bool,            // print the settlement as JSON
  appeal: Bool,          // also plan the best appeal
}

Options is cli.Cli { file as "CASE" }

table Exit    | code: u8 {
  refused     | 1
  unreadable  | 2
  output_lost | 3
}

fn stop(exit: Exit, message: Str) -> u8 {
  io.report(exit.code, "incentive: {system.unquoted_line(message)}")
}

data Planned is Json { settlement: Settlement, plan: Plan }

fn settlement_output(case: Case, as_json: Bool) -> Text {
  settled = settlement.settle(case)
  if as_json { json.pretty(json.encode(settled)) + "\n" } else { report.text(settled) }
}

fn plan_output(case: Case, as_json: Bool) -> Text {
  plan = appeal.plan(case)
  settled = settlement.settle(case)
  if as_json {
    return json.pretty(json.encode(Planned { settlement: settled, plan })) + "\n"
  }

  report.text(settled) + "\n" + report.plan_text(case, settled, plan)
}

fn main() -> u8 {
  options = cli.read<Options>("incentive") catch e { return cli.report(e) }
  source = io.reader_or_stdin(options.file.path()).read_all() catch e {
    return stop(:unreadable, "{e}")
  }

  // A misspelled field, such as a finding's `disputed`, mustn't be skipped.
  case = json.decode_strict<Case>(source) catch e { return stop(:refused, "{e}") }
  output = {
    if options.appeal {
      plan_output(case, options.json)
    } else {
      settlement_output(case, options.json)
    }
  } catch problem {
    return stop(:refused, problem.message())
  }

  io.write_stdout(output) catch e { return stop(:output_lost, "the output is incomplete: {e}") }

  0
}
