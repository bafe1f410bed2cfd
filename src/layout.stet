// What a rewritten table has to say for itself, once its kept merges have said what they can.
import unicode
import ./clean { CleanTable, Row }
import ./dictionary { Value }
import ./literal { quoted }
import ./notes { Notes, Selection }
import ./output
import ./script { Comment, Step }
import ./table { Table }

// Entries are given by their numbers.
pub data Contents { entries: Set<Int> = Set(), comments: Set<Comment> = Set() }

pub fn Contents.add_step(edit self, step: Step) {
  match step.action {
    :put(entry) | :put_if_absent(entry) => @entries.add(entry.number)
    :comment(comment) => @comments.add(comment)
    else => {}
  }
}

// A table's kept merges, taken together.
pub data Merged {
  names: List<Text> = [],
  answers: Map<Text, Value> = Map(),  // with approvals made
  contents: Contents = Contents {},
}

pub fn Merged.add(edit self, name: Text, source: Table, answers: Map<Text, Value>) {
  @names.push(name)
  for key, value in answers { @answers[key] = value }
  @contents.comments.add_all(Set.of(source.comments).difference(source.left_behind.comments))
  for _, history in source.dictionary.histories {
    for entry in history.entries {
      if not source.left_behind.entries.has(entry) { @contents.entries.add(entry.number) }
    }
  }
}

// All that's written for a table, but for the choice of its notes.
pub type Layout {
  table: read CleanTable,
  comments: List<Comment>,
  merged_names: List<Text>,
  rows: List<Row>,
  deleted_keys: List<Text>,
  inherited: Set<Int>,  // the entries that only came through its kept merges
}

// `own` is what the table's own statements hold.
pub fn Layout.new(table: CleanTable, merged: Merged, own: Contents) -> Layout {
  from table

  Layout {
    table,
    comments: table.original.comments.filter(comment => {
      own.comments.has(comment) or not merged.contents.comments.has(comment)
    }),
    merged_names: merged.names,
    rows: rows_to_write(table, merged.answers, keys_with(table, own.entries)),
    deleted_keys: keys_to_delete(table, merged.answers),
    inherited: merged.contents.entries.difference(own.entries),
  }
}

pub fn Layout.heading(self, wanted: Notes) -> Text {
  output.heading(@table, @comments, Selection { wanted, inherited: @inherited })
}

pub fn Layout.statements(self, wanted: Notes) -> Text {
  selection = Selection { wanted, inherited: @inherited }
  var text = output.assignment(@table, @merged_names, @rows, selection)
  for key in @deleted_keys { text.add("del {@table.original.name()}[{quoted(key)}]\n") }
  text
}

fn rows_to_write(table: CleanTable, merged: Map<Text, Value>, own_keys: Set<Text>) -> List<Row> {
  // A key is left out exactly if the merges give its answer, and the table has no entry of its own.
  claim every key, entry in table.entries {
    if entry.value is :plain(_) {
      (any row in result { row.key == key })
        == (own_keys.has(key) or merged.get(key) != entry.value)
    }
  }

  claim every row in result {
    table.entries.get(row.key) is some(entry) and row.shows(entry)
  }

  table.rows().filter(row => own_keys.has(row.key) or merged.get(row.key) != Value.plain(row.value))
}

fn keys_to_delete(table: CleanTable, merged: Map<Text, Value>) -> List<Text> {
  // No `del` fails, or takes a key that the table should have, and no other key is left over.
  claim every key: Text {
    result.has(key) == (merged.has(key) and not table.entries.has(key))
  }

  claim result.all_distinct(key => key)

  merged.keys()
    .filter(key => not table.entries.has(key))
    .sorted_by(key => (unicode.lower(key), key[..]))
}

// Returns the clean keys that have any of these entries, winning or losing. An approval moves them.
fn keys_with(table: CleanTable, entries: Set<Int>) -> Set<Text> {
  new_keys = Map.of(table.approved, change => (change.from.key, change.to?.key))
  var keys = Set<Text>()
  for key, history in table.original.dictionary.histories {
    if not history.entries.any(entry => entries.has(entry.number)) { continue }
    match new_keys.get(key) {
      none => keys.add(key)
      some(moved) => if moved is some(new_key) { keys.add(new_key) }
    }
  }

  keys
}
