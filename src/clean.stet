// A table with one entry for each key.
import unicode
import ./changes { Change }
import ./dictionary { Dictionary, Entry, History, Notes, Value }
import ./literal { quoted }
import ./overrides
import ./table { Table }

pub type CleanTable {
  pub readonly original: Table,
  pub readonly approved: List<Change>,
  pub readonly notes: Notes,
  pub readonly entries: Map<Text, Entry>,
}
  // Every key, in the table or not, has the same answer as in the original, unless a volunteer
  // approved the difference.
  claim every key: Text {
    changes.is_approved(key, @original.dictionary.answer(key), @entries.get(key)?.value, @approved)
  }

  // An entry that won, and that no approval changes, keeps its line and its own comments.
  claim every key: Text {
    if @original.dictionary.winner(key) is some(winner) and not changes.is_changed(key, @approved) {
      @entries.get(key) is some(entry) and entry.keeps_notes_of(winner)
    }
  }

  // Each approval has been carried out, and has taken the entry's line and comments along.
  claim every change in @approved {
    changes.has_new_entry(@entries, change)
      and changes.has_moved_notes(winners(@original.dictionary, @notes), @entries, change, @notes)
      and if @entries.has(change.from.key) {
        any other in @approved { other.to?.key == change.from.key }
      }
  }

pub fn CleanTable.new(
  original: Table,
  approved: [Change] = [],
  notes: Notes = :everywhere,
) -> CleanTable {
  claim succeeds == changes.can_all_apply(winners(original.dictionary, notes), approved)

  entries = changes.apply(winners(original.dictionary, notes), approved, notes)
  CleanTable { original, approved, notes, entries }
}

pub fn CleanTable.with_notes(self, notes: Notes) -> CleanTable {
  claim result.notes == notes
  claim every key: Text { result.entries.get(key)?.value == @entries.get(key)?.value }

  CleanTable(@original, @approved, notes) catch _ {
    panic("the same approvals applied to the same answers")
  }
}

pub fn CleanTable.answers(self) -> Map<Text, Value> {
  claim every key: Text { result.get(key) == @entries.get(key)?.value }

  var answers = Map<Text, Value>()
  for key, entry in @entries { answers[key] = entry.value }
  answers
}

// An entry that answers for its key with a plain string. Only these are audited any further.
pub data Row { key: Text, value: Text, line: Int, above: List<Text>, beside: Text? }

pub fn Row.describe(self) -> Text { "{quoted(@key)}: {quoted(@value)} (line {@line})" }

pub spec fn Row.shows(self, entry: Entry) -> Bool {
  entry.value is :plain(value)
    and value == @value
    and entry.line == @line
    and entry.above == @above
    and entry.beside == @beside
}

// Returns the rows in alphabetical order, whatever their case.
pub fn CleanTable.rows(self) -> List<Row> {
  // They're exactly the entries that answer with a plain string, each once.
  claim every row in result { @entries.get(row.key) is some(entry) and row.shows(entry) }
  claim every key, entry in @entries {
    if entry.value is :plain(_) {
      any row in result { row.key == key }
    }
  }

  claim result.all_distinct(row => row.key)
  claim every at in 1..result.size {
    (unicode.lower(result[at - 1].key), result[at - 1].key[..])
      <= (unicode.lower(result[at].key), result[at].key[..])
  }

  rows = @entries.filter_map((key, entry) => {
    :plain(value) = entry.value else return none
    Row { key, value, line: entry.line, above: entry.above, beside: entry.beside }
  })

  rows.sorted_by(row => (unicode.lower(row.key), row.key[..]))
}

// Returns the comments that go above the table. They include the entries that it no longer has.
pub fn CleanTable.comments(self) -> List<Text> {
  var comments = @original.comments.map(comment => comment.text)
  for override in overrides.find(@original.dictionary) {
    if override.fate is :removed(_) and override.loser.needs_note(@notes) {
      comments.push(override.loser.as_comment("removed"))
    }
  }

  for change in @approved {
    if change.to is none
        and annotated_winner(@original.dictionary.histories[change.from.key], @notes) is some(entry)
        and entry.needs_note(@notes) {
      comments.push(entry.as_comment("removed with approval"))
    }
  }

  comments
}

fn winners(dictionary: Dictionary, notes: Notes) -> Map<Text, Entry> {
  claim every key: Text { result.get(key)?.value == dictionary.answer(key) }
  claim every key, entry in result {
    dictionary.winner(key) is some(winner) and entry.keeps_notes_of(winner)
  }

  var entries = Map<Text, Entry>()
  for key, history in dictionary.histories {
    if annotated_winner(history, notes) is some(winner) { entries[key] = winner }
  }

  entries
}

// Returns the winner with the notes of the entries that it overrode.
fn annotated_winner(history: History, notes: Notes) -> Entry? {
  // Whichever notes are wanted, an entry that lost leaves its comments above the winner.
  claim if result is some(annotated) {
    every loser in history.entries {
      if history.fate != :won(loser) and (loser.above.size > 0 or loser.beside is not none) {
        annotated.above.has(loser.as_comment("overridden"))
      }
    }
  }

  winner = try history.winner()
  losers =
    history.losers().filter(loser => loser.needs_note(notes)).sorted_by(loser => loser.number)
  Entry { ..winner, above: winner.above + losers.map(loser => loser.as_comment("overridden")) }
}
