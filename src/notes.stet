// Decides which notes, such as `# overridden: ...`, are written with a clean table, and words them.
import ./changes { Change }
import ./clean { CleanTable }
import ./dictionary { Entry, History }
import ./overrides

// A note is the only place for the comments of an entry that's gone, so there's no choice that
// leaves out those that hold any.
pub type Notes = everywhere | only_for_comments

pub data Selection {
  wanted: Notes = :everywhere,
  inherited: Set<Int> = Set(),  // the numbers of the entries that only came through kept merges
}

table Kind              | label: Str {
  overridden            | "overridden"
  removed               | "removed"
  changed_with_approval | "changed with approval"
  merged_with_approval  | "merged with approval"
  removed_with_approval | "removed with approval"
}

// The inner notes are those of the entries that this one had overridden, before it went too.
data Note { kind: Kind, entry: Entry, inner: List<Text> = [] }

// `history` is that of the entry's key.
fn Selection.includes(self, note: Note, history: History) -> Bool {
  is_wanted = @wanted is :everywhere or note.entry.has_comments() or not note.inner.is_empty()
  match note.kind {
    // A kept merge speaks for what it brought.
    :overridden | :removed => is_wanted and not @inherited.has(note.entry.number)
    :removed_with_approval =>
      is_wanted and not history.entries.all(entry => @inherited.has(entry.number))
    :merged_with_approval => is_wanted
    :changed_with_approval => @wanted is :everywhere  // The entry keeps its own comments.
  }
}

// Leaving notes out can move one that holds a comment up to the top of a copy, where Python would
// take it for an encoding. Then the first table needs the others above it after all.
pub fn wanted_above_first_table(wanted: Notes, would_declare_encoding: Bool) -> Notes {
  if would_declare_encoding { :everywhere } else { wanted }
}

// Puts an entry and its own comments on one line, so that they can't be taken for another's.
fn Note.text(self) -> Text {
  var text = "# {@kind.label}: {@entry.describe()}"
  if @kind is :changed_with_approval { return text }

  for comment in @entry.above { text.add("  {comment}") }
  for note in @inner { text.add("  {note}") }
  if @entry.beside is some(comment) { text.add("  {comment}") }
  text
}

// Returns the notes of the entries whose keys the table no longer has.
pub fn above_table(table: CleanTable, selection: Selection) -> List<Text> {
  dictionary = table.original.dictionary
  var texts = List<Text>()
  for override in overrides.find(dictionary) {
    :removed(_) = override.fate else continue
    note = Note { kind: :removed, entry: override.loser }
    if selection.includes(note, dictionary.histories[note.entry.key]) { texts.push(note.text()) }
  }

  for change in table.approved {
    if change.to is none { texts.append(for_approval(table, change, selection)) }
  }

  texts
}

// Returns the notes that go above each clean key that has any.
pub fn above_keys(table: CleanTable, selection: Selection) -> Map<Text, List<Text>> {
  // What an approval leaves goes above the key that it gave its entry.
  claim every change in table.approved {
    if change.to is some(to) {
      every text in for_approval(table, change, selection) { has_note(result, to.key, text) }
    }
  }

  changed_keys = Set.of(table.approved.map(change => change.from.key))
  var texts = Map<Text, List<Text>>()
  for key, history in table.original.dictionary.histories {
    if history.entries.size > 1 and history.fate is :won(_) and not changed_keys.has(key) {
      texts[key] = for_losers(history, selection)
    }
  }

  for change in table.approved {
    to = change.to else continue
    texts.get_or_insert(to.key, []).append(for_approval(table, change, selection))
  }

  texts
}

spec fn has_note(texts: Map<Text, List<Text>>, key: Text, text: Text) -> Bool {
  texts.get(key) is some(above) and above.has(text)
}

// Returns the notes of the entries that a key's winner overrode, in the script's order.
fn for_losers(history: History, selection: Selection) -> List<Text> {
  // Whichever notes are wanted, an entry that lost leaves its comments, here or in a kept merge.
  claim every loser in history.entries {
    if history.fate != :won(loser) and (loser.above.size > 0 or loser.beside is not none) {
      result.has(Note { kind: :overridden, entry: loser }.text())
        or selection.inherited.has(loser.number)
    }
  }

  history.losers()
    .sorted_by(loser => loser.number)
    .map(loser => Note { kind: :overridden, entry: loser })
    .filter(note => selection.includes(note, history))
    .map(note => note.text())
}

// Returns the note of an approval, with those of the entries that its entry had overridden.
fn for_approval(table: CleanTable, change: Change, selection: Selection) -> List<Text> {
  // An entry that's changed takes its comments along, and one that's merged leaves them in a note.
  claim if change.to is some(to)
      and table.original.dictionary.winner(change.from.key) is some(entry) {
    inner = for_losers(table.original.dictionary.histories[change.from.key], selection)
    (table.entries.get(to.key) is some(moved) and moved.keeps_comments_of(entry))
      or result.has(Note { kind: :merged_with_approval, entry, inner }.text())
      or (selection.wanted is :only_for_comments
        and entry.above.is_empty()
        and entry.beside is none
        and inner.is_empty())
  }

  history = table.original.dictionary.histories[change.from.key]
  entry = history.winner() else panic("the approval has been carried out")
  inner = for_losers(history, selection)
  (before, note): (List<Text>, Note) = match change.to {
    none => ([], Note { kind: :removed_with_approval, entry, inner })
    some(to) if table.entries[to.key] == to.given_to(entry) =>
      (inner, Note { kind: :changed_with_approval, entry })
    some(_) => ([], Note { kind: :merged_with_approval, entry, inner })
  }

  if selection.includes(note, history) { before + [note.text()] } else { before }
}
