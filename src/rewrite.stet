// Writes a copy of a whole script, with its clean tables in place of their statements.
import ./breakage { Breakage }
import ./clean { CleanTable }
import ./dictionary { Value }
import ./layout { Contents, Merged }
import ./merges { Merge }
import ./output { Refusal }
import ./placement { Placement }
import ./replay { Table }
import ./script { Outline, PythonReader }
import ./splice

// `left_out` is the script's named dictionaries that aren't being audited.
pub fn script_copy(
  source: [u8],
  tables: [CleanTable],
  left_out: [Table],
  trusts_other_code: Bool,
) -> List<u8> {
  output.refuse_doubts(tables, trusts_other_code)
  outline = PythonReader.outline(source) catch _ { panic("the script has been read once already") }
  written = build(source, outline, tables, left_out, trusts_other_code) catch found {
    fail Refusal.breaks_script(found)
  }

  check_answers(written, tables, left_out, trusts_other_code)
  written
}

fn build(
  source: [u8],
  outline: Outline,
  tables: [CleanTable],
  left_out: [Table],
  trusts_other_code: Bool,
) -> List<u8> {
  names = tables.map(table => table.original.names)
  placement = Placement(outline, names)
  kept = merges.find_kept(placement, trusts_other_code)
  breakage.check(placement, names, kept)
  breakage.check_removals(placement, tables)

  going = placement.lines_that_go()
  texts = new_lines(placement, kept, tables, left_out)
  breakage.check_comments(outline.comments, going, texts)

  written = splice.copy_of(source, outline.encoding, going, texts)
  if PythonReader.stray_declaration(source, written) is some(line) {
    fail Breakage.changes_encoding(line)
  }

  written
}

// Returns the tables' new statements, by the lines whose place they take.
fn new_lines(
  placement: Placement,
  kept: [List<Merge>],
  tables: [CleanTable],
  left_out: [Table],
) -> Map<Int, Text> {
  var own = List.filled(tables.size, Contents {})
  for at, statement in placement.statements {
    for table in placement.tables_of[at] {
      for step in statement.steps { own[table].add_step(step) }
    }
  }

  var positions = Map<Text, Size>()
  for at, table in left_out {
    for name in table.names { positions[name] = at }
  }

  var texts = Map<Int, Text>()
  for table in placement.tables_in_order() {
    var merged = Merged {}
    for merge in kept[table] {
      if placement.owners[merge.source] is some(audited) {
        merged.add(merge.name, tables[audited].original, tables[audited].answers())
      } else {
        source = left_out[positions[merge.name]]
        merged.add(merge.name, source, source.dictionary.answers())
      }
    }

    texts.get_or_insert(placement.line_for(table), "")
      .add(layout.statements(tables[table], merged, own[table]))
  }

  texts
}

// What the replay says of one name.
data Reading { answers: Map<Text, Value>, is_in_doubt: Bool }

fn reading_of(table: Table, trusts_other_code: Bool) -> Reading {
  Reading {
    answers: table.dictionary.answers(),
    is_in_doubt: output.first_doubt(table, trusts_other_code) is not none,
  }
}

fn readings(tables: [Table], trusts_other_code: Bool) -> Map<Text, Reading> {
  var by_name = Map<Text, Reading>()
  for table in tables {
    for name in table.names { by_name[name] = reading_of(table, trusts_other_code) }
  }

  by_name
}

// Replays the copy. Tables that are left out come first, since an audited one may merge them.
fn check_answers(written: [u8], tables: [CleanTable], left_out: [Table], trusts_other_code: Bool) {
  outcome = replay.run(written) catch _ { fail Refusal.reads_back_differently }
  found = readings(outcome.tables, trusts_other_code)
  for table in left_out {
    same = reading_of(table, trusts_other_code)
    if not table.names.all(name => found.get(name) == same) {
      fail Refusal.changes_left_out(table.names.join(" = "))
    }
  }

  for table in tables {
    clean = Reading { answers: table.answers(), is_in_doubt: false }
    if not table.original.names.all(name => found.get(name) == clean) {
      fail Refusal.reads_back_differently
    }
  }
}
