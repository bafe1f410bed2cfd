// spelling-audit SCRIPT
//
// Exits with 0 if there's nothing to report, 1 if there is, and 2 if it couldn't do its job.
import cli
import io
import system
import ./replay
import ./report { Report }

// Audits the spelling tables in a Python script, without running it.
data Options { script: cli.File }

Options is cli.Cli { script as "SCRIPT" }

type Failure { message: Text }

fn run(options: Options) -> u8 {
  source = io.read(options.script.path()) catch e { fail Failure { message: "{e}" } }
  tables = replay.read_tables(source) catch e {
    fail Failure { message: "the script isn't valid Python: {e.message}" }
  }

  reports = tables.map(original => Report(original))
  io.write_stdout(reports.map(report => report.text()).join("\n")) catch e {
    fail Failure { message: "the report is incomplete: {e}" }
  }

  if reports.any(report => report.has_findings()) { 1 } else { 0 }
}

fn main() -> u8 {
  options = cli.read<Options>("spelling-audit") catch e { return cli.report(e) }
  run(options) catch failure {
    io.report(2, "spelling-audit: {system.unquoted_line(failure.message)}")
  }
}
