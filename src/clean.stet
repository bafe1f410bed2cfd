// A table with one entry for each key.
import unicode
import ./changes { Change }
import ./dictionary { Dictionary, Entry, Value }
import ./literal { quoted }
import ./table { Table }

pub type CleanTable {
  pub readonly original: Table,
  pub readonly approved: List<Change>,
  pub readonly entries: Map<Text, Entry>,
}
  // Every key, in the table or not, has the same answer as in the original, unless a volunteer
  // approved the difference.
  claim every key: Text {
    changes.is_approved(key, @original.dictionary.answer(key), @entries.get(key)?.value, @approved)
  }

  // An entry that won, and that no approval changes, keeps its line and its own comments.
  claim every key: Text {
    if @original.dictionary.winner(key) is some(winner) and not changes.is_changed(key, @approved) {
      @entries.get(key) == winner
    }
  }

  // One that's changed takes them along, and no entry gets another's.
  claim changes.have_own_comments(winners(@original.dictionary), @entries, @approved)

  // Each approval has been carried out.
  claim every change in @approved {
    changes.has_new_entry(@entries, change)
      and if @entries.has(change.from.key) {
        any other in @approved { other.to?.key == change.from.key }
      }
  }

pub fn CleanTable.new(original: Table, approved: [Change] = []) -> CleanTable {
  claim succeeds == changes.can_all_apply(winners(original.dictionary), approved)

  entries = changes.apply(winners(original.dictionary), approved)
  CleanTable { original, approved, entries }
}

pub fn CleanTable.answers(self) -> Map<Text, Value> {
  claim every key: Text { result.get(key) == @entries.get(key)?.value }

  var answers = Map<Text, Value>()
  for key, entry in @entries { answers[key] = entry.value }
  answers
}

// An entry that answers for its key with a plain string. Only these are audited any further.
pub data Row { key: Text, value: Text, line: Int, above: List<Text>, beside: Text? }

pub fn Row.describe(self) -> Text { "{quoted(@key)}: {quoted(@value)} (line {@line})" }

pub spec fn Row.shows(self, entry: Entry) -> Bool {
  entry.value is :plain(value)
    and value == @value
    and entry.line == @line
    and entry.above == @above
    and entry.beside == @beside
}

// Returns the rows in alphabetical order, whatever their case.
pub fn CleanTable.rows(self) -> List<Row> {
  // They're exactly the entries that answer with a plain string, each once.
  claim every row in result { @entries.get(row.key) is some(entry) and row.shows(entry) }
  claim every key, entry in @entries {
    if entry.value is :plain(_) {
      any row in result { row.key == key }
    }
  }

  claim result.all_distinct(row => row.key)
  claim every at in 1..result.size {
    (unicode.lower(result[at - 1].key), result[at - 1].key[..])
      <= (unicode.lower(result[at].key), result[at].key[..])
  }

  rows = @entries.filter_map((key, entry) => {
    :plain(value) = entry.value else return none
    Row { key, value, line: entry.line, above: entry.above, beside: entry.beside }
  })

  rows.sorted_by(row => (unicode.lower(row.key), row.key[..]))
}

fn winners(dictionary: Dictionary) -> Map<Text, Entry> {
  claim every key: Text { result.get(key) == dictionary.winner(key) }

  var entries = Map<Text, Entry>()
  for key, history in dictionary.histories {
    if history.fate is :won(winner) { entries[key] = winner }
  }

  entries
}
