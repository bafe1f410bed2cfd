// spelling-audit SCRIPT [OPTIONS]
//
// Exits with 0 if there's nothing to report, 1 if there is, and 2 if it couldn't do its job.
import cli
import io
import system
import ./approvals { Approval }
import ./audit { Audit }
import ./changes { Change }
import ./clean { CleanTable }
import ./literal
import ./notes { Notes }
import ./output
import ./replay { Outcome }
import ./report { Report }
import ./rewrite
import ./rules { Rules }
import ./suggestions
import ./table { Table }

// The only file that's ever replaced has passed python_file's checks, or for --rewrite,
// script_copy's.
claim before io.save(_, contents, _) {
  any cli.read<Options>(_, _, _, _, _) returned options {
    if options.rewrite is none {
      any output.python_file(_, _, _) returned text { contents == text.bytes }
    } else {
      any rewrite.script_copy(_, _, _, _, _) returned written { contents == written }
    }
  }
}

// Those tables are the ones that were replayed, so none of their doubts is lost on the way.
claim before output.python_file(tables, _, _) {
  any replay.run(_) returned outcome {
    every table in tables {
      any found in outcome.tables { identical(table.original, found) }
    }
  }
}

// Other code is trusted, and answers are changed, only if the command line asks for that.
claim before output.python_file(tables, trusts_other_code, _) {
  any cli.read<Options>(_, _, _, _, _) returned options {
    trusts_other_code == options.trust_other_code
      and every table in tables { not options.approved.is_empty() or table.approved.is_empty() }
  }
}

// Each table has just the approvals that were read for it, from all of the files that were given.
claim before output.python_file(tables, _, _) {
  any cli.read<Options>(_, _, _, _, _) returned options {
    any read_approvals(files, _) returned all_approvals {
      identical(files, options.approved)
        and every table in tables { has_own_approvals(table, all_approvals) }
    }
  }
}

// A rewrite is of the script that was replayed, and is told of each of its tables.
claim before rewrite.script_copy(source, tables, left_out, _, _) {
  any replay.run(replayed) returned outcome {
    replayed == source and are_all_of(outcome.tables, tables, left_out)
  }
}

// It has the same trust and approvals as the clean file would.
claim before rewrite.script_copy(_, tables, _, trusts_other_code, _) {
  any cli.read<Options>(_, _, _, _, _) returned options {
    trusts_other_code == options.trust_other_code
      and (every table in tables { not options.approved.is_empty() or table.approved.is_empty() })
      and any read_approvals(files, _) returned all_approvals {
        identical(files, options.approved)
          and every table in tables { has_own_approvals(table, all_approvals) }
      }
  }
}

// Notes are left out exactly if the command line asks for that.
claim before output.python_file(_, _, notes) {
  any cli.read<Options>(_, _, _, _, _) returned options {
    (notes is :only_for_comments) == options.no_notes
  }
}

claim before rewrite.script_copy(_, _, _, _, notes) {
  any cli.read<Options>(_, _, _, _, _) returned options {
    (notes is :only_for_comments) == options.no_notes
  }
}

// The file that's replaced has been found not to be any other that the command line names.
claim before io.save(out, _, _) {
  any cli.read<Options>(_, _, _, _, _) returned options {
    io.is_same_file(options.script.path(), out) returned false
      and (every file in options.approved { io.is_same_file(file.path(), out) returned false })
      and if options.suggest is some(file) { io.is_same_file(file.path(), out) returned false }
  }
}

// It's only saved once the suggestions' path has been found to be free, and not to be its own.
claim before io.save(out, _, _) {
  any cli.read<Options>(_, _, _, _, _) returned options {
    if options.suggest is some(file) {
      io.exists(file.path()) returned false
        and (io.is_within(file.path(), out) returned false
          or io.is_within(out, file.path()) returned false)
    }
  }
}

claim never uses files except [files.read, io.save, io.save_new]

// Audits the spelling tables in a Python script, without running it.
data Options {
  script: cli.File,
  tables: List<Text>,                // audit only this table
  case: rules.Case = :lower,         // the case that keys should have
  spacing: rules.Spacing = :single,  // the spacing that keys should have
  suggest: cli.File?,                // write changes for volunteers to approve to this new file
  approved: List<cli.File>,          // make the changes that this file marks with yes
  out: cli.File?,                    // write the clean tables to this Python file
  rewrite: cli.File?,                // write a copy of the script, with clean tables, to this file
  no_notes: Bool,                    // add no notes to those files, unless they hold comments
  trust_other_code: Bool,            // vouch that code which is given a table only reads it
}
  where suggest is none or approved.is_empty(),
    "for a second round, use --suggest on the clean table, without --approved",
    out is none or rewrite is none, "give --out or --rewrite, and not both"

Options is cli.Cli {
  script as "SCRIPT",
  tables as "-t --table NAME",
  suggest as "--suggest FILE",
  approved as "--approved FILE",
  case as "--case",
  spacing as "--spacing",
  out as "-o --out FILE",
  rewrite as "--rewrite FILE"
}

type Failure { message: Text }

// The option that names the file to replace.
fn Options.output_flag(self) -> Str {
  if @rewrite is none { "--out" } else { "--rewrite" }
}

fn Options.notes(self) -> Notes {
  if @no_notes { :only_for_comments } else { :everywhere }
}

fn Options.same_outputs(self) -> Text { "{@output_flag()} and --suggest name the same file" }

fn replay_script(source: [u8]) -> Outcome {
  replay.run(source) catch e {
    fail Failure { message: "the script isn't valid Python: {e.message}" }
  }
}

// With no names, this chooses each dictionary that has ever had an entry of strings.
fn choose(tables: [Table], names: [Text]) -> List<Table> {
  for name in names {
    if not tables.any(found => found.names.has(name)) {
      fail Failure { message: "the script has no top-level dictionary named {name}" }
    }
  }

  tables.filter(found => is_chosen(found, names))
}

fn is_chosen(found: Table, names: [Text]) -> Bool {
  if names.is_empty() {
    found.has_plain_entries()
  } else {
    found.names.any(name => names.has(name))
  }
}

fn read_approvals(files: [cli.File], tables: [Table]) -> List<Approval> {
  // No file is passed over, and neither is any approval that was found in one.
  claim if succeeds {
    every file in files {
      any io.read_text(path, _) returned text {
        identical(path, file.path()) and any approvals.parse(parsed) returned found {
          parsed == text and every approval in found { result.has(approval) }
        }
      }
    }
  }

  // There are no others.
  claim if succeeds {
    every approval in result {
      not files.is_empty() and any approvals.parse(_) returned found { found.has(approval) }
    }
  }

  var approved = List<Approval>()
  for file in files {
    text = io.read_text(file.path()) catch e { fail Failure { message: "{e}" } }
    found = approvals.parse(text) catch e {
      place: Text = if files.size > 1 { "{literal.quoted(file.text())}: " } else { "" }
      fail Failure { message: "{place}line {e.line} of the approvals: expected {e.expected}" }
    }

    approved.append(found)
  }

  for approval in approved {
    if not tables.any(table => table.names.has(approval.table_name)) {
      fail Failure {
        message: "an approval is for {approval.table_name}, which isn't being audited",
      }
    }
  }

  approved
}

// Each audited table was replayed, and each that was replayed is audited or left out.
spec fn are_all_of(replayed: [Table], tables: [CleanTable], left_out: [Table]) -> Bool {
  (every table in tables {
    any found in replayed { identical(table.original, found) }
  })
    and every found in replayed {
      (any table in tables { identical(table.original, found) })
        or any other in left_out { identical(other, found) }
    }
}

// It has all of the approvals that name it, and no others.
spec fn has_own_approvals(table: CleanTable, all_approvals: [Approval]) -> Bool {
  every change: Change {
    table.approved.has(change) == any each in all_approvals {
      each.change == change and table.original.names.has(each.table_name)
    }
  }
}

fn clean_table(original: Table, all_approvals: [Approval]) -> CleanTable {
  claim if succeeds { identical(result.original, original) }
  claim if succeeds { has_own_approvals(result, all_approvals) }

  approved =
    all_approvals.filter(each => original.names.has(each.table_name)).map(each => each.change)
  CleanTable(original, approved) catch e {
    fail Failure { message: "can't apply {original.name()} {e.change.text()}: {e.problem.message}" }
  }
}

fn save_tables(out: Path, tables: [CleanTable], options: Options) {
  text = output.python_file(tables, options.trust_other_code, options.notes()) catch refusal {
    fail not_written(refusal.explanation())
  }

  save_output(out, text, options)
}

fn save_copy(out: Path, source: [u8], tables: [CleanTable], left_out: [Table], options: Options) {
  (trusts, notes) = (options.trust_other_code, options.notes())
  written = rewrite.script_copy(source, tables, left_out, trusts, notes) catch refusal {
    fail not_written(refusal.explanation())
  }

  save_output(out, written, options)
}

fn not_written(reason: Str) -> Failure { Failure { message: "no table was written: {reason}" } }

fn save_output(out: Path, contents: [u8], options: Options) {
  if options.suggest is some(file) {
    refuse_if_taken(file.path(), out, options) catch io.Error(e) { fail Failure { message: "{e}" } }
  }

  io.save(out, contents) catch e { fail Failure { message: "{e}" } }
}

// Fails if the suggestions' file exists, or would once `out` had been saved.
fn refuse_if_taken(file: Path, out: Path, options: Options) {
  if io.exists(file) { fail io.error(file, :exists) }
  if io.is_within(file, out) and io.is_within(out, file) {
    fail Failure { message: options.same_outputs() }
  }
}

// A file that's already there may hold a volunteer's decisions, so it's never replaced.
fn save_suggestions(file: Path, tables: [CleanTable], audits: [Audit]) {
  var text: Text = suggestions.header
  for at, table in tables { text.add(suggestions.draft(table, audits[at])) }
  io.save_new(file, text) catch e { fail Failure { message: "{e}" } }
}

fn refuse_to_overwrite(kept: Path, out: Path, message: Str) {
  is_same = io.is_same_file(kept, out) catch e { fail Failure { message: "{e}" } }
  if is_same { fail Failure { message } }
}

fn refuse_other_files(out: Path, options: Options) {
  claim if succeeds {
    every file in options.approved { io.is_same_file(file.path(), out) returned false }
  }

  is_input = "{options.output_flag()} names one of the inputs"
  refuse_to_overwrite(options.script.path(), out, is_input)
  for file in options.approved { refuse_to_overwrite(file.path(), out, is_input) }
  if options.suggest is some(file) {
    refuse_to_overwrite(file.path(), out, options.same_outputs())
  }
}

fn run(options: Options) -> u8 {
  if options.out is some(out) { refuse_other_files(out.path(), options) }
  if options.rewrite is some(out) { refuse_other_files(out.path(), options) }

  source = io.read(options.script.path()) catch e { fail Failure { message: "{e}" } }
  outcome = replay_script(source)
  originals = choose(outcome.tables, options.tables)
  left_out = outcome.tables.filter(found => not is_chosen(found, options.tables))
  if originals.is_empty() {
    if report.omissions(outcome) is some(text) { io.print_error(text) }
    fail Failure { message: "the script has no top-level table of strings" }
  }

  approved = read_approvals(options.approved, originals)
  tables = originals.map(original => clean_table(original, approved))
  prove every at, original in originals { identical(tables[at].original, original) }
  prove are_all_of(outcome.tables, tables, left_out)
  project_rules = Rules { case: options.case, spacing: options.spacing }
  audits = tables.map(table => Audit(table.rows(), project_rules))
  reports = List.filled_by(tables.size, at => Report(tables[at], audits[at]))

  var parts = reports.map(each => each.text())
  if options.tables.is_empty() and report.omissions(outcome) is some(text) { parts.push(text) }
  io.write_stdout(parts.join("\n")) catch e {
    fail Failure { message: "the report is incomplete: {e}" }
  }

  if options.out is some(out) { save_tables(out.path(), tables, options) }
  if options.rewrite is some(out) { save_copy(out.path(), source, tables, left_out, options) }
  if options.suggest is some(file) { save_suggestions(file.path(), tables, audits) }

  if reports.any(each => each.has_findings()) { 1 } else { 0 }
}

fn main() -> u8 {
  options = cli.read<Options>("spelling-audit") catch e { return cli.report(e) }
  run(options) catch failure {
    io.report(2, "spelling-audit: {system.unquoted_line(failure.message)}")
  }
}
