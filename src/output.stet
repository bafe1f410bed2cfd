// Writes clean tables as a Python file.
import ./breakage { Breakage }
import ./clean { CleanTable, Row }
import ./literal { quoted }
import ./notes { Notes, Selection }
import ./replay
import ./script { Comment, Doubt }
import ./table { Table }

// This fills the first two lines, where Python could take a copied comment for an encoding.
const header = """
  # Written by spelling-audit.
  # Line numbers in comments refer to the script that was audited.

  """

pub type Refusal =
  | in_doubt(table_name: Text, Doubt)
  | breaks_script(Breakage)
  | changes_left_out(table_name: Text)
  | reads_back_differently

pub fn Refusal.explanation(self) -> Text {
  match self {
    :in_doubt(name, doubt) => {
      advice = if doubt.reason is :exposed { ". If it doesn't, add --trust-other-code" } else { "" }
      "{name}, line {doubt.line}: {doubt.reason.message}{advice}"
    }
    :breaks_script(breakage) => breakage.explanation()
    :changes_left_out(name) =>
      "{name} isn't being audited, and would have other answers in the copy"
    :reads_back_differently => "Python would read it differently, which is a bug in this program"
  }
}

// With `trusts_other_code`, a volunteer vouches that code which is given a table only reads it.
pub fn python_file(
  tables: [CleanTable],
  trusts_other_code: Bool,
  wanted: Notes = :everywhere,
) -> Text {
  // A table that the script may have changed unseen is never written.
  claim if succeeds {
    every table in tables {
      every doubt in table.original.doubts { trusts_other_code and doubt.reason == :exposed }
    }
  }

  // No test can make this check fail, so only a claim would notice if it were skipped.
  claim if succeeds {
    any reads_back(checked, against) returned true {
      checked == result and identical(against, tables)
    }
  }

  refuse_doubts(tables, trusts_other_code)
  selection = Selection { wanted }
  text = header + tables.map(table => "\n{in_full(table, selection)}").join("")
  if not reads_back(text, tables) { fail Refusal.reads_back_differently }
  text
}

pub fn refuse_doubts(tables: [CleanTable], trusts_other_code: Bool) {
  claim if succeeds {
    every table in tables {
      every doubt in table.original.doubts { trusts_other_code and doubt.reason == :exposed }
    }
  }

  for table in tables {
    if first_doubt(table.original, trusts_other_code) is some(doubt) {
      fail Refusal.in_doubt(table.original.name(), doubt)
    }
  }
}

// Returns the first doubt that isn't waived.
pub fn first_doubt(table: Table, trusts_other_code: Bool) -> Doubt? {
  table.doubts.first_where(doubt => not (trusts_other_code and doubt.reason is :exposed))
}

fn in_full(table: CleanTable, selection: Selection) -> Text {
  heading(table, table.original.comments, selection)
    + assignment(table, [], table.rows(), selection)
}

// Returns the lines that go above a table: these comments, and then its notes.
pub fn heading(table: CleanTable, comments: [Comment], selection: Selection) -> Text {
  var text = ""
  for comment in comments { text.add("{comment.text}\n") }
  for note in notes.above_table(table, selection) { text.add("{note}\n") }
  text
}

pub fn assignment(
  table: CleanTable,
  merged_names: [Text],
  rows: [Row],
  selection: Selection,
) -> Text {
  key_notes = notes.above_keys(table, selection)
  var text = "{table.original.names.join(" = ")} = \{\n"
  for name in merged_names { text.add("    **{name},\n") }
  for row in rows {
    for comment in row.above { text.add("    {comment}\n") }
    for note in key_notes.get(row.key) else [] { text.add("    {note}\n") }
    text.add("    {quoted(row.key)}: {quoted(row.value)},")
    if row.beside is some(comment) { text.add("  {comment}") }
    text.add("\n")
  }

  text + "}\n"
}

// Has Python's parser read the text, so that a slip in quoting can't change an answer.
fn reads_back(text: Str, tables: [CleanTable]) -> Bool {
  read = (replay.run(text) catch _ { return false }).tables
  read.size == tables.size and every i in 0..read.size { is_same(read[i], tables[i]) }
}

fn is_same(read: Table, table: CleanTable) -> Bool {
  read.names == table.original.names
    and read.doubts.is_empty()
    and read.dictionary.size() == table.entries.size
    and table.entries.all(
      (key, entry) => read.dictionary.histories.get(key)?.winner()?.value == entry.value
    )
}
