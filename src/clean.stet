// A table with one entry for each key.
import unicode
import ./dictionary { Dictionary, Entry }
import ./overrides
import ./replay { Table }

pub type CleanTable { pub readonly original: Table, pub readonly entries: Map<Text, Entry> }
  // Every key, in the table or not, has the same answer as in the original.
  claim every key: Text { @entries.get(key)?.value == @original.dictionary.answer(key) }

pub fn CleanTable.new(original: Table) -> CleanTable {
  CleanTable { original, entries: winners(original.dictionary) }
}

// Returns the entries in alphabetical order, whatever their case.
pub fn CleanTable.rows(self) -> List<Entry> {
  @entries.values().sorted_by(entry => (unicode.lower(entry.key), entry.key[..]))
}

// Returns the comments that go above the table. They include the entries that it no longer has.
pub fn CleanTable.comments(self) -> List<Text> {
  removed = overrides.find(@original.dictionary).filter(each => each.fate is :removed(_))
  @original.comments + removed.map(each => as_comment("removed", each.loser))
}

// Each winner gets a comment for each entry that it overrode.
fn winners(dictionary: Dictionary) -> Map<Text, Entry> {
  claim every key: Text { result.get(key)?.value == dictionary.answer(key) }

  var entries = Map<Text, Entry>()
  for key, history in dictionary.histories {
    winner = history.winner() else continue
    losers = history.losers().sorted_by(loser => loser.number)
    notes = losers.map(loser => as_comment("overridden", loser))
    entries[key] = Entry { ..winner, above: winner.above + notes }
  }

  entries
}

// Puts an entry and its own comments on one line, so that they can't be taken for another's.
fn as_comment(label: Str, entry: Entry) -> Text {
  var comment = "# {label}: {entry.describe()}"
  for text in entry.above { comment.add("  {text}") }
  if entry.beside is some(text) { comment.add("  {text}") }
  comment
}
