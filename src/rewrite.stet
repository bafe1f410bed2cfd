// Writes a copy of a whole script, with its clean tables in place of their statements.
import ./breakage { Breakage }
import ./clean { CleanTable }
import ./layout { Contents, Layout, Merged }
import ./merges { Merge }
import ./notes { Notes }
import ./output { Refusal }
import ./placement { Placement }
import ./replay
import ./script { Names, Outline, PythonReader }
import ./splice
import ./table { Table }

// `left_out` is the script's named dictionaries that aren't being audited.
pub fn script_copy(
  source: [u8],
  tables: [CleanTable],
  left_out: [Table],
  trusts_other_code: Bool,
  wanted: Notes,
) -> List<u8> {
  // A table that the script may have changed unseen is never written.
  claim if succeeds {
    every table in tables {
      every doubt in table.original.doubts { trusts_other_code and doubt.reason == :exposed }
    }
  }

  // The very bytes that are returned have been replayed, and gave the right answers.
  claim if succeeds {
    any replay.run(checked) returned outcome {
      checked == result and has_right_answers(outcome.tables, tables, left_out)
    }
  }

  output.refuse_doubts(tables, trusts_other_code)
  outline = PythonReader.outline(source) catch _ { panic("the script has been read once already") }
  written = build(source, outline, tables, left_out, trusts_other_code, wanted) catch found {
    fail Refusal.breaks_script(found)
  }

  check_answers(written, tables, left_out, trusts_other_code)
  written
}

// Under each of its names, an audited table has its clean answers, and any other has its old ones.
spec fn has_right_answers(copied: [Table], tables: [CleanTable], left_out: [Table]) -> Bool {
  (every table in tables { has_clean_answers(copied, table) })
    and every table in left_out { has_old_answers(copied, table) }
}

spec fn has_clean_answers(copied: [Table], table: CleanTable) -> Bool {
  every name in table.original.names {
    any found in copied {
      found.names.has(name) and every key: Text {
        found.dictionary.answer(key) == table.entries.get(key)?.value
      }
    }
  }
}

spec fn has_old_answers(copied: [Table], table: Table) -> Bool {
  every name in table.names {
    any found in copied {
      found.names.has(name)
        and every key: Text { found.dictionary.answer(key) == table.dictionary.answer(key) }
    }
  }
}

fn build(
  source: [u8],
  outline: Outline,
  tables: [CleanTable],
  left_out: [Table],
  trusts_other_code: Bool,
  wanted: Notes,
) -> List<u8> {
  names = tables.map(table => table.original.names)
  placement = Placement(outline, names)
  kept = merges.find_kept(placement, trusts_other_code)
  breakage.check(placement, names, kept)
  breakage.check_removals(placement, tables)

  frame = Frame { source, outline, going: placement.lines_that_go() }
  blocks = choose_blocks(frame, lay_out(placement, kept, tables, left_out), wanted)
  splice.copy_of(source, outline.encoding, frame.going, by_line(blocks))
}

// The script that the new lines go into, and the lines that leave it.
data Frame { source: [u8], outline: read Outline, going: Set<Int> }

// A table's new lines, and the line of the script whose place they take.
data Block { line: Int, heading: Text, statements: Text }

// Fails if the copy would lose a comment or change its encoding. Whatever is refused with all of
// the notes is refused without them.
fn choose_blocks(frame: Frame, layouts: [(Int, Layout)], wanted: Notes) -> List<Block> {
  usual = frame.checked_blocks(layouts, :everywhere)
  if frame.stray_declaration(usual[0]) is some(line) { fail Breakage.changes_encoding(line) }
  if wanted is :everywhere { return usual }

  var blocks = frame.checked_blocks(layouts, wanted)
  would_declare_encoding = frame.stray_declaration(blocks[0]) is not none
  (_, first) = layouts[0]
  blocks[0].heading = first.heading(notes.wanted_above_first_table(wanted, would_declare_encoding))
  blocks
}

fn Frame.checked_blocks(self, layouts: [(Int, Layout)], wanted: Notes) -> List<Block> {
  blocks = layouts.map(((line, layout)) => {
    Block { line, heading: layout.heading(wanted), statements: layout.statements(wanted) }
  })

  breakage.check_comments(@outline.comments, @going, by_line(blocks))
  blocks
}

// Python looks for an encoding only above the first line of code, so no more of the copy is needed
// than ends with the first table's heading.
fn Frame.stray_declaration(self, first: Block) -> Int? {
  start = splice.start_of_copy(@source, @outline.encoding, @going, first.line, first.heading)
  PythonReader.stray_declaration(@source, start)
}

fn by_line(blocks: [Block]) -> Map<Int, Text> {
  var texts = Map<Int, Text>()
  for block in blocks {
    texts.get_or_insert(block.line, "").add(block.heading + block.statements)
  }

  texts
}

// Returns the tables in the copy's order, each with the line whose place it takes.
fn lay_out(
  placement: Placement,
  kept: [List<Merge>],
  tables: [CleanTable],
  left_out: [Table],
) -> List<(Int, Layout)> {
  from tables

  var own = List.filled(tables.size, Contents {})
  for at, statement in placement.statements {
    for table in placement.tables_of[at] {
      for step in statement.steps { own[table].add_step(step) }
    }
  }

  positions = positions_by_name(left_out)
  var layouts = List<(Int, Layout)>()
  for table in placement.tables_in_order() {
    var merged = Merged {}
    for merge in kept[table] {
      if placement.owners[merge.source] is some(audited) {
        merged.add(merge.name, tables[audited].original, tables[audited].answers())
      } else {
        source = left_out[positions[merge.name]]
        merged.add(merge.name, source, source.dictionary.answers())
      }
    }

    layouts.push((placement.line_for(table), Layout(tables[table], merged, own[table])))
  }

  layouts
}

// Returns the position of the table that has each name.
fn positions_by_name(tables: [Table]) -> Map<Text, Size> {
  var positions = Map<Text, Size>()
  for at, table in tables {
    for name in table.names { positions[name] = at }
  }

  positions
}

// Replays the copy. Tables that are left out come first, since an audited one may merge them.
fn check_answers(written: [u8], tables: [CleanTable], left_out: [Table], trusts_other_code: Bool) {
  claim if succeeds {
    any replay.run(checked) returned outcome {
      checked == written and has_right_answers(outcome.tables, tables, left_out)
    }
  }

  copied = (replay.run(written) catch _ { fail Refusal.reads_back_differently }).tables
  positions = positions_by_name(copied)
  for table in left_out {
    is_right = find(table.names, copied, positions) is some(found)
      and is_unchanged(found, table, trusts_other_code)
    if not is_right { fail Refusal.changes_left_out(table.names.join(" = ")) }
    prove has_old_answers(copied, table)
  }

  for table in tables {
    is_right = find(table.original.names, copied, positions) is some(found)
      and is_clean(found, table, trusts_other_code)
    if not is_right { fail Refusal.reads_back_differently }
    prove has_clean_answers(copied, table)
  }
}

// Returns the table that has all of these names, in any order.
fn find(names: Names, tables: [Table], positions: Map<Text, Size>) -> read Table? {
  found = tables[try positions.get(names[0])]
  if names.all(name => found.names.has(name)) { found } else { none }
}

fn is_unchanged(found: Table, original: Table, trusts_other_code: Bool) -> Bool {
  claim if result {
    every key: Text {
      found.dictionary.answer(key) == original.dictionary.answer(key)
    }
  }

  found.dictionary.answers() == original.dictionary.answers()
    and is_in_doubt(found, trusts_other_code) == is_in_doubt(original, trusts_other_code)
}

fn is_clean(found: Table, table: CleanTable, trusts_other_code: Bool) -> Bool {
  claim if result {
    every key: Text {
      found.dictionary.answer(key) == table.entries.get(key)?.value
    }
  }

  found.dictionary.answers() == table.answers() and not is_in_doubt(found, trusts_other_code)
}

fn is_in_doubt(table: Table, trusts_other_code: Bool) -> Bool {
  output.first_doubt(table, trusts_other_code) is not none
}
