// The command that drives the library: it reads a case as JSON, and prints its settlement.
import cli
import io
import json
import system
import ./case { Case }
import ./report
import ./settlement

// Turns a film's provisional incentive into its final award, after the audit.
data Options {
  file: cli.FileOrDash,  // the case, as JSON, or - for standard input
  json: Bool,            // print the settlement as JSON
}

Options is cli.Cli { file as "CASE" }

table Exit    | code: u8 {
  refused     | 1
  unreadable  | 2
  output_lost | 3
}

fn stop(exit: Exit, message: Str) -> u8 {
  io.report(exit.code, "incentive: {system.unquoted_line(message)}")
}

fn main() -> u8 {
  options = cli.read<Options>("incentive") catch e { return cli.report(e) }
  source = io.reader_or_stdin(options.file.path()).read_all() catch e {
    return stop(:unreadable, "{e}")
  }

  // A misspelled field, such as a finding's `disputed`, mustn't be skipped.
  case = json.decode_strict<Case>(source) catch e { return stop(:refused, "{e}") }
  settled = settlement.settle(case) catch problem { return stop(:refused, problem.message()) }
  output = if options.json {
    json.pretty(json.encode(settled)) + "\n"
  } else {
    report.text(settled)
  }

  io.write_stdout(output) catch e { return stop(:output_lost, "the output is incomplete: {e}") }

  0
}
