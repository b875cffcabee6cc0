// The command, which reads two files, asks the library for a verdict and prints it.
import cli
import io
import json
import system
import ./brakes
import ./limits { Limits }
import ./sheet { Sheet }
import ./verdict { Verdict }
import ./wording

// Judges a roller brake test. Exits with 0 for a pass or an advisory, 1 for a fail, 3 for a retest
// with more load, and 2 if there's no verdict.
data Options {
  limits: cli.File,  // the limits and the lockup rule, as JSON
  sheet: cli.File,   // the readings, as JSON
  json: Bool,        // print the report as JSON
}

Options is cli.Cli { limits as "LIMITS", sheet as "SHEET" }

type NoVerdict { message: Text }

table exit_code(outcome: Verdict) -> u8 {
  :pass or :advisory => 0
  :fail              => 1
  :retest            => 3
}

fn load<T: Owned>(file: cli.File, parse: fn([u8]) -> T fails json.Error) -> T {
  source = io.read(file.path()) catch e { fail NoVerdict { message: "{e}" } }
  parse(source) catch e { fail NoVerdict { message: "{file}: {e}" } }
}

fn run(options: Options) -> Verdict {
  supplied = load(options.limits, source => Limits.read(source))
  readings = load(options.sheet, source => Sheet.read(source))
  report = brakes.judge(readings, supplied)
  output = if options.json { json.encode(report) + "\n" } else { wording.report_text(report) }
  io.write_stdout(output) catch e { fail NoVerdict { message: "the report was lost: {e}" } }
  report.verdict
}

fn main() -> u8 {
  options = cli.read<Options>("brake-test") catch e { return cli.report(e) }
  outcome = run(options) catch e {
    return io.report(2, "brake-test: {system.unquoted_line(e.message)}")
  }

  exit_code(outcome)
}
