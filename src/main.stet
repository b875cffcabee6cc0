// The command, which reads two files, asks the library for a verdict and prints it.
import cli
import format { Flat }
import io
import json { Json }
import system
import ./brakes { Report }
import ./limits { Limits }
import ./plan { Plan }
import ./sheet { Sheet }
import ./verdict { Verdict }
import ./wording

// Judges a roller brake test. Exits with 0 for a pass or an advisory, 1 for a fail, 3 for a retest
// with more load, and 2 if there's no verdict.
data Options {
  limits: cli.File,  // the limits and the lockup rule, as JSON
  sheet: cli.File,   // the readings, as JSON
  json: Bool,        // print the report as JSON
  plan: Bool,        // add what each axle should weigh for a retest
}

Options is cli.Cli { limits as "LIMITS", sheet as "SHEET" }

// In JSON, this is the report with one more field.
data PlannedReport is Json { report: Flat<Report>, plan: Plan }

type NoVerdict { message: Text }

table exit_code(outcome: Verdict) -> u8 {
  :pass or :advisory => 0
  :fail              => 1
  :retest            => 3
}

fn load<T: Owned>(file: cli.File, parse: fn([u8]) -> T fails json.Error) -> T {
  source = io.read(file.path()) catch e { fail NoVerdict { message: "{e}" } }
  parse(source) catch e { fail NoVerdict { message: "{file}: {e}" } }
}

fn as_text(report: Report, load_plan: Plan?) -> Text {
  planned = load_plan else return wording.report_text(report)
  wording.report_text(report) + "\n" + wording.plan_text(planned)
}

fn as_json(take report: Report, load_plan: Plan?) -> Text {
  planned = load_plan else return json.encode(report) + "\n"
  json.encode(PlannedReport { report: Flat(report), plan: planned }) + "\n"
}

fn run(options: Options) -> Verdict {
  supplied = load(options.limits, source => Limits.read(source))
  readings = load(options.sheet, source => Sheet.read(source))
  load_plan: Plan? = if options.plan { plan.for_retest(readings, supplied) } else { none }
  report = brakes.judge(readings, supplied)
  outcome = report.verdict
  output = if options.json { as_json(report, load_plan) } else { as_text(report, load_plan) }
  io.write_stdout(output) catch e { fail NoVerdict { message: "the report was lost: {e}" } }
  outcome
}

fn main() -> u8 {
  options = cli.read<Options>("brake-test") catch e { return cli.report(e) }
  outcome = run(options) catch e {
    return io.report(2, "brake-test: {system.unquoted_line(e.message)}")
  }

  exit_code(outcome)
}
