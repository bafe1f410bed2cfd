// Writes a copy of a whole script, with its clean tables in place of their statements.
import ./breakage { Breakage }
import ./clean { CleanTable }
import ./dictionary { Value }
import ./layout { Contents, Merged }
import ./merges { Merge }
import ./output { Refusal }
import ./placement { Placement }
import ./replay { Table }
import ./script { Outline, PythonReader }
import ./splice

// `replayed` is all of the script's tables, and `tables` is those that are audited.
pub fn script_copy(
  source: [u8],
  replayed: [Table],
  tables: [CleanTable],
  trusts_other_code: Bool,
) -> List<u8> {
  output.refuse_doubts(tables, trusts_other_code)
  outline = PythonReader.outline(source) catch _ { panic("the script has been read once already") }
  written = build(source, outline, replayed, tables, trusts_other_code) catch found {
    fail Refusal.breaks_script(found)
  }

  check_answers(written, replayed, tables, trusts_other_code)
  written
}

fn build(
  source: [u8],
  outline: Outline,
  replayed: [Table],
  tables: [CleanTable],
  trusts_other_code: Bool,
) -> List<u8> {
  names = tables.map(table => table.original.names)
  placement = Placement(outline, names)
  kept = merges.find_kept(placement, trusts_other_code)
  breakage.check(placement, names, kept)
  breakage.check_removals(placement, tables)

  going = placement.lines_that_go()
  texts = new_lines(placement, kept, replayed, tables)
  breakage.check_comments(outline.comments, going, texts)

  written = splice.copy_of(source, outline.encoding, going, texts)
  if PythonReader.stray_declaration(source, written) is some(line) {
    fail Breakage.changes_encoding(line)
  }

  written
}

// Returns the tables' new statements, by the lines whose place they take.
fn new_lines(
  placement: Placement,
  kept: [List<Merge>],
  replayed: [Table],
  tables: [CleanTable],
) -> Map<Int, Text> {
  var own = List.filled(tables.size, Contents {})
  for at, statement in placement.statements {
    for table in placement.tables_of[at] {
      for step in statement.steps { own[table].add_step(step) }
    }
  }

  var positions = Map<Text, Size>()
  for at, table in replayed {
    for name in table.names { positions[name] = at }
  }

  var texts = Map<Int, Text>()
  for table in placement.tables_in_order() {
    var merged = Merged {}
    for merge in kept[table] {
      source = replayed[positions[merge.name]]
      answers = if placement.owners[merge.source] is some(audited) {
        tables[audited].answers()
      } else {
        source.dictionary.answers()
      }

      merged.add(merge.name, source, answers)
    }

    texts.get_or_insert(placement.line_for(table), "")
      .add(layout.statements(tables[table], merged, own[table]))
  }

  texts
}

// What the replay says of one name.
data Reading { answers: Map<Text, Value>, is_in_doubt: Bool }

fn readings(tables: [Table], trusts_other_code: Bool) -> Map<Text, Reading> {
  var by_name = Map<Text, Reading>()
  for table in tables {
    reading = Reading {
      answers: table.dictionary.answers(),
      is_in_doubt: output.first_doubt(table, trusts_other_code) is not none,
    }

    for name in table.names { by_name[name] = reading }
  }

  by_name
}

// Replays the copy, in which each audited table has to have its clean answers, and others their
// own.
fn check_answers(written: [u8], replayed: [Table], tables: [CleanTable], trusts_other_code: Bool) {
  outcome = replay.run(written) catch _ { fail Refusal.reads_back_differently }
  found = readings(outcome.tables, trusts_other_code)
  audited = Set.of(tables.flat_map(table => table.original.names))
  left_out = replayed.filter(table => not audited.has(table.name()))
  for name, reading in readings(left_out, trusts_other_code) {
    if found.get(name) != reading { fail Refusal.changes_left_out(name) }
  }

  for table in tables {
    clean = Reading { answers: table.answers(), is_in_doubt: false }
    for name in table.original.names {
      if found.get(name) != clean { fail Refusal.reads_back_differently }
    }
  }
}
