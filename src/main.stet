// spelling-audit SCRIPT [OPTIONS]
//
// Exits with 0 if there's nothing to report, 1 if there is, and 2 if it couldn't do its job.
import cli
import io
import system
import ./replay { Outcome, Table }
import ./report { Report }

// Audits the spelling tables in a Python script, without running it.
data Options {
  script: cli.File,
  tables: List<Text>,  // audit only this table (may be repeated)
}

Options is cli.Cli { script as "SCRIPT", tables as "-t --table NAME" }

type Failure { message: Text }

fn replay_script(script: Path) -> Outcome {
  source = io.read(script) catch e { fail Failure { message: "{e}" } }
  replay.run(source) catch e {
    fail Failure { message: "the script isn't valid Python: {e.message}" }
  }
}

// With no names, this chooses each dictionary that has ever had an entry of strings.
fn choose(tables: [Table], names: [Text]) -> List<Table> {
  for name in names {
    if not tables.any(found => found.names.has(name)) {
      fail Failure { message: "the script has no top-level dictionary named {name}" }
    }
  }

  chosen = tables.filter(found => {
    if names.is_empty() { found.has_entries() } else { found.names.any(name => names.has(name)) }
  })

  if chosen.is_empty() {
    fail Failure { message: "the script has no top-level table of strings" }
  }

  chosen
}

fn run(options: Options) -> u8 {
  outcome = replay_script(options.script.path())
  tables = choose(outcome.tables, options.tables)
  reports = tables.map(original => Report(original))

  var parts = reports.map(each => each.text())
  if options.tables.is_empty() and report.omissions(outcome) is some(text) { parts.push(text) }
  io.write_stdout(parts.join("\n")) catch e {
    fail Failure { message: "the report is incomplete: {e}" }
  }

  if reports.any(each => each.has_findings()) { 1 } else { 0 }
}

fn main() -> u8 {
  options = cli.read<Options>("spelling-audit") catch e { return cli.report(e) }
  run(options) catch failure {
    io.report(2, "spelling-audit: {system.unquoted_line(failure.message)}")
  }
}
