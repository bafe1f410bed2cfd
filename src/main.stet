// spelling-audit SCRIPT [OPTIONS]
//
// Exits with 0 if there's nothing to report, 1 if there is, and 2 if it couldn't do its job.
// What a whole run promises is claimed at the end, since such claims have to be in this file.
import cli
import io
import system
import ./approvals { Approval }
import ./audit { Audit }
import ./changes { Change }
import ./clean { CleanTable }
import ./literal
import ./notes { Notes }
import ./output
import ./replay { Outcome }
import ./report { Report }
import ./rewrite
import ./rules { Rules }
import ./suggestions
import ./table { Table }

// Audits the spelling tables in a Python script, without running it.
data Options {
  script: cli.File,
  tables: List<Text>,                // audit only this table
  case: rules.Case = :lower,         // the case that keys should have
  spacing: rules.Spacing = :single,  // the spacing that keys should have
  suggest: cli.File?,                // write changes for volunteers to approve to this new file
  approved: List<cli.File>,          // make the changes that this file marks with yes
  out: cli.File?,                    // write the clean tables to this Python file
  rewrite: cli.File?,                // write a copy of the script, with clean tables, to this file
  no_notes: Bool,                    // add no notes to those files, unless they hold comments
  trust_other_code: Bool,            // vouch that code which is given a table only reads it
}
  where suggest is none or approved.is_empty(),
    "for a second round, use --suggest on the clean table, without --approved",
    out is none or rewrite is none, "give --out or --rewrite, and not both"

Options is cli.Cli {
  script as "SCRIPT",
  tables as "-t --table NAME",
  suggest as "--suggest FILE",
  approved as "--approved FILE",
  case as "--case",
  spacing as "--spacing",
  out as "-o --out FILE",
  rewrite as "--rewrite FILE"
}

type Failure { message: Text }

table Form   | flag: Str {
  clean_file | "--out"
  whole_copy | "--rewrite"
}

// The one file that a run may replace.
data Output { form: Form, path: Path }

fn Options.output(self) -> Output? {
  if @out is some(file) { return Output { form: :clean_file, path: file.path() } }
  @rewrite.map(file => Output { form: :whole_copy, path: file.path() })
}

fn Options.notes(self) -> Notes {
  if @no_notes { :only_for_comments } else { :everywhere }
}

fn replay_script(source: [u8]) -> Outcome {
  replay.run(source) catch e {
    fail Failure { message: "the script isn't valid Python: {e.message}" }
  }
}

// With no names, this chooses each dictionary that has ever had an entry of strings.
fn choose(tables: [Table], names: [Text]) -> List<Table> {
  for name in names {
    if not tables.any(found => found.names.has(name)) {
      fail Failure { message: "the script has no top-level dictionary named {name}" }
    }
  }

  tables.filter(found => is_chosen(found, names))
}

fn is_chosen(found: Table, names: [Text]) -> Bool {
  if names.is_empty() {
    found.has_plain_entries()
  } else {
    found.names.any(name => names.has(name))
  }
}

fn read_approvals(files: [cli.File], tables: [Table]) -> List<Approval> {
  // No file is passed over, and neither is any approval that was found in one.
  claim if succeeds {
    every file in files {
      any io.read_text(path, _) returned text {
        identical(path, file.path()) and any approvals.parse(parsed) returned found {
          parsed == text and every approval in found { result.has(approval) }
        }
      }
    }
  }

  // There are no others.
  claim if succeeds {
    every approval in result {
      not files.is_empty() and any approvals.parse(_) returned found { found.has(approval) }
    }
  }

  var approved = List<Approval>()
  for file in files {
    text = io.read_text(file.path()) catch e { fail Failure { message: "{e}" } }
    found = approvals.parse(text) catch e {
      place: Text = if files.size > 1 { "{literal.quoted(file.text())}: " } else { "" }
      fail Failure { message: "{place}line {e.line} of the approvals: expected {e.expected}" }
    }

    approved.append(found)
  }

  for approval in approved {
    if not tables.any(table => table.names.has(approval.table_name)) {
      fail Failure {
        message: "an approval is for {approval.table_name}, which isn't being audited",
      }
    }
  }

  approved
}

fn clean_table(original: Table, all_approvals: [Approval]) -> CleanTable {
  claim if succeeds { identical(result.original, original) }
  claim if succeeds { has_own_approvals(result, all_approvals) }

  approved =
    all_approvals.filter(each => original.names.has(each.table_name)).map(each => each.change)
  CleanTable(original, approved) catch e {
    fail Failure { message: "can't apply {original.name()} {e.change.text()}: {e.problem.message}" }
  }
}

fn contents_for(
  form: Form,
  source: [u8],
  tables: [CleanTable],
  left_out: [Table],
  options: Options,
) -> List<u8> {
  (trusts, wanted) = (options.trust_other_code, options.notes())
  {
    match form {
      :clean_file => output.python_file(tables, trusts, wanted).into_bytes()
      :whole_copy => rewrite.script_copy(source, tables, left_out, trusts, wanted)
    }
  } catch refusal {
    fail Failure { message: "no table was written: {refusal.explanation()}" }
  }
}

fn Output.save(self, contents: [u8], options: Options) {
  if options.suggest is some(file) {
    @check_suggestions_can_follow(file.path()) catch io.Error(e) { fail Failure { message: "{e}" } }
  }

  io.save(@path, contents) catch e { fail Failure { message: "{e}" } }
}

// Fails if the suggestions' file exists, or would once this one had been saved.
fn Output.check_suggestions_can_follow(self, file: Path) {
  if io.exists(file) { fail io.error(file, :exists) }
  if io.is_within(file, @path) and io.is_within(@path, file) { fail @clash_with_suggestions() }
}

fn Output.check_replaces_no_named_file(self, options: Options) {
  claim if succeeds {
    every file in options.approved { io.is_same_file(file.path(), @path) returned false }
  }

  is_input = Failure { message: "{@form.flag} names one of the inputs" }
  if @would_replace(options.script) { fail is_input }
  for file in options.approved {
    if @would_replace(file) { fail is_input }
  }

  if options.suggest is some(file) and @would_replace(file) { fail @clash_with_suggestions() }
}

fn Output.would_replace(self, file: cli.File) -> Bool {
  io.is_same_file(file.path(), @path) catch e { fail Failure { message: "{e}" } }
}

fn Output.clash_with_suggestions(self) -> Failure {
  Failure { message: "{@form.flag} and --suggest name the same file" }
}

// A file that's already there may hold a volunteer's decisions, so it's never replaced.
fn save_suggestions(file: Path, tables: [CleanTable], audits: [Audit]) {
  var text: Text = suggestions.header
  for at, table in tables { text.add(suggestions.draft(table, audits[at])) }
  io.save_new(file, text) catch e { fail Failure { message: "{e}" } }
}

fn run(options: Options) -> u8 {
  out = options.output()
  if out is some(file) { file.check_replaces_no_named_file(options) }

  source = io.read(options.script.path()) catch e { fail Failure { message: "{e}" } }
  outcome = replay_script(source)
  originals = choose(outcome.tables, options.tables)
  left_out = outcome.tables.filter(found => not is_chosen(found, options.tables))
  if originals.is_empty() {
    if report.omissions(outcome) is some(text) { io.print_error(text) }
    fail Failure { message: "the script has no top-level table of strings" }
  }

  approved = read_approvals(options.approved, originals)
  tables = originals.map(original => clean_table(original, approved))
  prove every at, original in originals { identical(tables[at].original, original) }
  prove were_replayed(tables, outcome) and are_all_of(outcome, tables, left_out)
  project_rules = Rules { case: options.case, spacing: options.spacing }
  audits = tables.map(table => Audit(table.rows(), project_rules))
  reports = List.filled_by(tables.size, at => Report(tables[at], audits[at]))

  var parts = reports.map(each => each.text())
  if options.tables.is_empty() and report.omissions(outcome) is some(text) { parts.push(text) }
  io.write_stdout(parts.join("\n")) catch e {
    fail Failure { message: "the report is incomplete: {e}" }
  }

  if out is some(file) {
    file.save(contents_for(file.form, source, tables, left_out, options), options)
  }

  if options.suggest is some(file) { save_suggestions(file.path(), tables, audits) }

  if reports.any(each => each.has_findings()) { 1 } else { 0 }
}

fn main() -> u8 {
  options = cli.read<Options>("spelling-audit") catch e { return cli.report(e) }
  run(options) catch failure {
    io.report(2, "spelling-audit: {system.unquoted_line(failure.message)}")
  }
}

// No file is written in any other way than these, which the claims below are about.
claim never uses files except [files.read, io.save, io.save_new]

// The only file that's ever replaced has passed python_file's checks, or for --rewrite,
// script_copy's.
claim before io.save(_, contents, _) {
  any cli.read<Options>(_, _, _, _, _) returned options {
    if options.rewrite is none {
      any output.python_file(_, _, _) returned text { contents == text.bytes }
    } else {
      any rewrite.script_copy(_, _, _, _, _) returned written { contents == written }
    }
  }
}

// Each of the two is given the tables that were replayed, so that none of their doubts is lost on
// the way. A copy is also of the very script that was replayed, and is told of all its tables.
claim before output.python_file(tables, _, _) {
  any replay.run(_) returned outcome { were_replayed(tables, outcome) }
}

claim before rewrite.script_copy(source, tables, left_out, _, _) {
  any replay.run(replayed) returned outcome {
    were_replayed(tables, outcome) and replayed == source and are_all_of(outcome, tables, left_out)
  }
}

// Each of the two is given just what the command line asks for.
claim before output.python_file(tables, trusts_other_code, wanted) {
  any cli.read<Options>(_, _, _, _, _) returned options {
    any read_approvals(files, _) returned approved {
      identical(files, options.approved)
        and is_as_asked(options, approved, tables, trusts_other_code, wanted)
    }
  }
}

claim before rewrite.script_copy(_, tables, _, trusts_other_code, wanted) {
  any cli.read<Options>(_, _, _, _, _) returned options {
    any read_approvals(files, _) returned approved {
      identical(files, options.approved)
        and is_as_asked(options, approved, tables, trusts_other_code, wanted)
    }
  }
}

// The file that's replaced has been found not to be any other that the command line names.
claim before io.save(out, _, _) {
  any cli.read<Options>(_, _, _, _, _) returned options {
    io.is_same_file(options.script.path(), out) returned false
      and (every file in options.approved { io.is_same_file(file.path(), out) returned false })
      and if options.suggest is some(file) { io.is_same_file(file.path(), out) returned false }
  }
}

// It's only saved once the suggestions' path has been found to be free, and not to be its own.
claim before io.save(out, _, _) {
  any cli.read<Options>(_, _, _, _, _) returned options {
    if options.suggest is some(file) {
      io.exists(file.path()) returned false
        and (io.is_within(file.path(), out) returned false
          or io.is_within(out, file.path()) returned false)
    }
  }
}

spec fn were_replayed(tables: [CleanTable], outcome: Outcome) -> Bool {
  every table in tables {
    any found in outcome.tables { identical(table.original, found) }
  }
}

// Each table that was replayed is audited or left out.
spec fn are_all_of(outcome: Outcome, tables: [CleanTable], left_out: [Table]) -> Bool {
  every found in outcome.tables {
    (any table in tables { identical(table.original, found) })
      or any other in left_out { identical(other, found) }
  }
}

// Other code is trusted, and notes are left out, exactly if the options say so. Each table has just
// the approvals that were read for it.
spec fn is_as_asked(
  options: Options,
  all_approvals: [Approval],
  tables: [CleanTable],
  trusts_other_code: Bool,
  wanted: Notes,
) -> Bool {
  trusts_other_code == options.trust_other_code
    and (wanted is :only_for_comments) == options.no_notes
    and every table in tables { has_own_approvals(table, all_approvals) }
}

// It has all of the approvals that name it, and no others.
spec fn has_own_approvals(table: CleanTable, all_approvals: [Approval]) -> Bool {
  every change: Change {
    table.approved.has(change) == any each in all_approvals {
      each.change == change and table.original.names.has(each.table_name)
    }
  }
}
