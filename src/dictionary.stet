// A Python dictionary that remembers the entries that Python would forget.

// One `key: value` as the script wrote it. The number tells equal entries on one line apart.
pub data Entry { number: Int, key: Text, value: Text, line: Int }

// Every entry that a key has had, in the order that they arrived, and the one that answers now.
pub data History { entries: Set<Entry>, winner: Entry }

pub fn History.losers(self) -> List<Entry> {
  claim every entry in @entries { entry == @winner or result.has(entry) }
  claim every entry in result { entry != @winner and @entries.has(entry) }

  @entries.keys().filter(entry => entry != @winner)
}

pub type Dictionary { pub readonly histories: Map<Text, History> }

pub fn Dictionary.new() -> Dictionary { Dictionary { histories: Map() } }

// What `table.get(key)` gives in Python.
pub spec fn Dictionary.answer(self, key: Text) -> Text? { @histories.get(key)?.winner.value }

pub spec fn Dictionary.remembers(self, key: Text, entry: Entry) -> Bool {
  @histories.get(key) is some(history) and history.entries.has(entry)
}

// `table[key] = value`
pub fn Dictionary.put(edit self, entry: Entry) {
  claim every key: Text {
    @answer(key) == if key == entry.key { some(entry.value) } else { (old self).answer(key) }
  }

  claim @remembers(entry.key, entry)
  claim every key: Text, earlier: Entry {
    if (old self).remembers(key, earlier) { @remembers(key, earlier) }
  }

  edit history = @histories.get_or_insert(entry.key, History { entries: Set(), winner: entry })
  history.entries.add(entry)
  history.winner = entry
}
