// A Python dictionary that remembers the entries that Python would forget.

// One `key: value` as the script wrote it. The number tells equal entries on one line apart.
pub data Entry { number: Int, key: Text, value: Text, line: Int }

// Every entry that a key has had, in the order that they arrived, and the one that answers now.
pub data History { entries: Set<Entry>, winner: Entry }

pub fn History.losers(self) -> List<Entry> {
  claim every entry in @entries { entry == @winner or result.has(entry) }
  claim every entry in result { entry != @winner and @entries.has(entry) }

  @entries.keys().filter(entry => entry != @winner)
}

pub type Dictionary { pub readonly histories: Map<Text, History> }

pub fn Dictionary.new() -> Dictionary { Dictionary { histories: Map() } }

// What `table.get(key)` gives in Python.
pub spec fn Dictionary.answer(self, key: Text) -> Text? { @histories.get(key)?.winner.value }

pub spec fn Dictionary.remembers(self, key: Text, entry: Entry) -> Bool {
  @histories.get(key) is some(history) and history.entries.has(entry)
}

spec fn Dictionary.remembers_all_of(self, other: Dictionary) -> Bool {
  every key: Text, entry: Entry {
    if other.remembers(key, entry) { @remembers(key, entry) }
  }
}

// `table[key] = value`
pub fn Dictionary.put(edit self, entry: Entry) {
  claim every key: Text {
    @answer(key) == if key == entry.key { some(entry.value) } else { (old self).answer(key) }
  }

  claim @remembers(entry.key, entry), @remembers_all_of(old self)

  edit history = @histories.get_or_insert(entry.key, History { entries: Set(), winner: entry })
  history.entries.add(entry)
  history.winner = entry
}

// `table.setdefault(key, value)`, in which the earlier entry wins.
pub fn Dictionary.put_if_absent(edit self, entry: Entry) {
  claim every key: Text {
    @answer(key)
      == ((old self).answer(key) else if key == entry.key { some(entry.value) } else { none })
  }

  claim @remembers(entry.key, entry), @remembers_all_of(old self)

  edit history = @histories.get_or_insert(entry.key, History { entries: Set(), winner: entry })
  history.entries.add(entry)
}

// `table.update(other)`
pub fn Dictionary.merge(edit self, other: Dictionary) {
  claim every key: Text {
    @answer(key) == (other.answer(key) else (old self).answer(key))
  }

  claim @remembers_all_of(other), @remembers_all_of(old self)

  for key, theirs in other.histories {
    invariant @remembers_all_of(old self)
    invariant every done: Text, entry: Entry {
      if other.remembers(done, entry) and not _rest.has(done) { @remembers(done, entry) }
    }

    edit history = @histories.get_or_insert(key, theirs)
    history.entries.add_all(theirs.entries)
    history.winner = theirs.winner
  }
}
