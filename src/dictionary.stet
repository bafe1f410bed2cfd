// A Python dictionary that remembers the entries that Python would forget.
import ./literal { quoted }

// Of a value such as None or f(), all that's known is that it's there. Two of those may differ.
pub type Value = plain(Text) | not_plain

pub fn Value.describe(self) -> Text {
  if self is :plain(text) { quoted(text) } else { "<not a plain string>" }
}

// One `key: value` as the script wrote it. The number tells equal entries on one line apart.
pub data Entry {
  number: Int,
  key: Text,
  value: Value,
  line: Int,
  above: List<Text> = [],  // Comments include their #.
  beside: Text? = none,
}

pub fn Entry.describe(self) -> Text { "{quoted(@key)}: {@value.describe()} (line {@line})" }

pub fn Entry.has_comments(self) -> Bool { not @above.is_empty() or @beside is not none }

// It has the other entry's line, and exactly its comments.
pub spec fn Entry.keeps_comments_of(self, other: Entry) -> Bool {
  @line == other.line and @beside == other.beside and @above == other.above
}

// What has become of a key: one entry answers for it, or it was removed on some line.
pub type Fate = won(Entry) | removed(line: Int)

// Every entry that a key has had, in this dictionary or in one that it merged or replaced.
pub data History {
  entries: Set<Entry>,
  fate: Fate,
  was_removed_here: Bool = false,
  removed_elsewhere: Map<Entry, Int> = Map(),  // the lines for entries that arrived already removed
}

// This is the key's fate, but an entry that another dictionary had removed keeps that line.
pub fn History.fate_of(self, entry: Entry) -> Fate {
  if @fate is :removed(_) and @removed_elsewhere.get(entry) is some(line) {
    :removed(line)
  } else {
    @fate
  }
}

fn History.add_entries_of(edit self, other: History) {
  if @fate is :removed(_) {
    for entry in other.entries {
      if other.fate_of(entry) is :removed(line) and not @entries.has(entry) {
        @removed_elsewhere[entry] = line
      }
    }
  }

  @entries.add_all(other.entries)
}

// Has this dictionary itself ever had an answer for the key?
fn History.was_held(self) -> Bool { @fate is :won(_) or @was_removed_here }

pub fn History.winner(self) -> Entry? {
  if @fate is :won(entry) { entry } else { none }
}

pub fn History.losers(self) -> List<Entry> {
  claim every entry in @entries { @fate == :won(entry) or result.has(entry) }
  claim every entry in result { @fate != :won(entry) and @entries.has(entry) }
  claim result.all_distinct(entry => entry)

  @entries.keys().filter(entry => @fate != :won(entry))
}

pub type Dictionary { pub readonly histories: Map<Text, History> }
  // An entry is only kept under its own key, and the winner is one of that key's entries.
  claim every key: Text, entry: Entry {
    if @remembers(key, entry) { entry.key == key }
  }

  claim every key: Text {
    if @winner(key) is some(entry) { @remembers(key, entry) }
  }

  claim every method {
    every key: Text {
      @has_held(key) == ((old self).has_held(key) or @answer(key) is not none)
    }
  }

pub fn Dictionary.new() -> Dictionary { Dictionary { histories: Map() } }

// The entry that answers for a key, with its line and comments.
pub spec fn Dictionary.winner(self, key: Text) -> Entry? {
  if @fate(key) is some(:won(entry)) { entry } else { none }
}

// What `table[key]` gives in Python, if the key is there.
pub spec fn Dictionary.answer(self, key: Text) -> Value? { @winner(key)?.value }

pub spec fn Dictionary.has_held(self, key: Text) -> Bool {
  @histories.get(key) is some(history) and history.was_held()
}

pub spec fn Dictionary.fate(self, key: Text) -> Fate? { @histories.get(key)?.fate }

pub spec fn Dictionary.is_removed(self, key: Text, line: Int) -> Bool {
  @fate(key) is some(:removed(at)) and at == line
}

pub fn Dictionary.size(self) -> Int { @histories.count((_, history) => history.fate is :won(_)) }

// Returns those that have an answer.
pub fn Dictionary.keys(self) -> List<Text> {
  claim every key: Text { result.has(key) == (@winner(key) is not none) }

  @histories.filter_map((key, history) => if history.fate is :won(_) { copy key } else { none })
}

pub fn Dictionary.answers(self) -> Map<Text, Value> {
  claim every key: Text { result.get(key) == @answer(key) }

  var answers = Map<Text, Value>()
  for key, history in @histories {
    if history.fate is :won(entry) { answers[key] = entry.value }
  }

  answers
}

pub spec fn Dictionary.remembers(self, key: Text, entry: Entry) -> Bool {
  @histories.get(key) is some(history) and history.entries.has(entry)
}

pub fn Dictionary.has_entry(self, entry: Entry) -> Bool {
  @histories.get(entry.key) is some(history) and history.entries.has(entry)
}

pub fn Dictionary.has_plain_entries(self) -> Bool {
  @histories.any((_, history) => history.entries.any(entry => entry.value is :plain(_)))
}

// Returns them whether they won or lost.
pub fn Dictionary.entries_where(self, is_wanted: fn(Entry) -> Bool) -> Set<Entry> {
  claim every entry: Entry {
    result.has(entry) == (@has_entry(entry) and is_wanted(entry))
  }

  var wanted = Set<Entry>()
  for _, history in @histories {
    invariant every entry: Entry {
      wanted.has(entry) == (@has_entry(entry) and is_wanted(entry) and not _rest.has(entry.key))
    }

    spec before = wanted
    for entry in history.entries {
      invariant every each: Entry {
        wanted.has(each)
          == (before.has(each)
            or (history.entries.has(each) and is_wanted(each) and not _rest.has(each)))
      }

      if is_wanted(entry) { wanted.add(entry) }
    }
  }

  wanted
}

// Returns a copy with just the keys that another dictionary has held.
pub fn Dictionary.part_held_by(self, other: Dictionary) -> Dictionary {
  claim every entry: Entry {
    result.has_entry(entry) == (@has_entry(entry) and other.has_held(entry.key))
  }

  Dictionary {
    histories: @histories.filter((key, _) => other.histories.get(key)?.was_held() == true),
  }
}

pub fn Dictionary.removal_line(self, entry: Entry) -> Int {
  require @has_entry(entry)

  :removed(line) = @histories[entry.key].fate_of(entry) else panic("the key has no winner")
  line
}

pub spec fn Dictionary.has_winners_of(self, other: Dictionary) -> Bool {
  every key: Text {
    @winner(key) == other.winner(key) and @has_held(key) == other.has_held(key)
  }
}

// It has forgotten no entry of these two, and has made none up.
pub spec fn Dictionary.remembers_just(self, first: Dictionary, second: Dictionary) -> Bool {
  every key: Text, entry: Entry {
    @remembers(key, entry) == (first.remembers(key, entry) or second.remembers(key, entry))
  }
}

spec fn Dictionary.remembers_same_as(self, before: Dictionary, added: Entry?) -> Bool {
  every key: Text, entry: Entry {
    @remembers(key, entry)
      == (before.remembers(key, entry) or (added == entry and key == entry.key))
  }
}

// `table[key] = value`
pub fn Dictionary.put(edit self, entry: Entry) {
  claim every key: Text {
    @winner(key) == if key == entry.key { some(entry) } else { (old self).winner(key) }
  }

  claim @remembers_same_as(old self, added: entry)

  edit history = @histories.get_or_insert(entry.key, History { entries: Set(), fate: :won(entry) })
  history.entries.add(entry)
  history.fate = :won(entry)
}

// `table.setdefault(key, value)`, in which the earlier entry wins.
pub fn Dictionary.put_if_absent(edit self, entry: Entry) {
  claim every key: Text {
    @winner(key) == ((old self).winner(key) else if key == entry.key { some(entry) } else { none })
  }

  claim @remembers_same_as(old self, added: entry)

  edit history = @histories.get_or_insert(entry.key, History { entries: Set(), fate: :won(entry) })
  history.entries.add(entry)
  if history.fate is :removed(_) { history.fate = :won(entry) }
}

// `table.update(other)`
pub fn Dictionary.merge(edit self, other: Dictionary) {
  claim every key: Text {
    @winner(key) == (other.winner(key) else (old self).winner(key))
  }

  claim @remembers_just(old self, other)

  for key, theirs in other.histories {
    invariant every each: Text {
      @winner(each)
        == if _rest.has(each) {
          (old self).winner(each)
        } else {
          other.winner(each) else (old self).winner(each)
        }
    }

    invariant every each: Text, entry: Entry {
      @remembers(each, entry)
        == ((old self).remembers(each, entry)
          or (other.remembers(each, entry) and not _rest.has(each)))
    }

    edit history = @histories.get_or_insert(key, History { ..theirs, was_removed_here: false })
    history.add_entries_of(theirs)
    if theirs.fate is :won(_) { history.fate = theirs.fate }
  }
}

// `del table[key]`. Returns whether the key had an answer.
pub fn Dictionary.remove(edit self, key: Text, line: Int) -> Bool {
  claim every other: Text {
    @winner(other) == if other == key { none } else { (old self).winner(other) }
  }

  claim if (old self).winner(key) is not none { @is_removed(key, line) }
  claim @remembers_same_as(old self, added: none)

  edit history = @histories.get(key) else return false
  if history.fate is :removed(_) { return false }

  history.fate = :removed(line)
  history.was_removed_here = true
  history.removed_elsewhere = Map()
  true
}

// Adds an entry that has already lost. The line only shows if its key has no winner.
pub fn Dictionary.put_loser(edit self, loser: Entry, line: Int) {
  claim @has_winners_of(old self), @remembers_same_as(old self, added: loser)
  claim every key: Text {
    @fate(key)
      == ((old self).fate(key) else if key == loser.key { some(Fate.removed(line)) } else { none })
  }

  edit history =
    @histories.get_or_insert(loser.key, History { entries: Set(), fate: :removed(line) })
  history.entries.add(loser)
  if history.fate is :removed(_) { history.removed_elsewhere[loser] = line }
}

// A key that has no winner here has been removed from a later dictionary, so that line stands.
pub fn Dictionary.remove_again(edit self, key: Text, line: Int) {
  claim @has_winners_of(old self), @remembers_same_as(old self, added: none)

  edit history = @histories.get(key) else return
  if history.fate is :removed(_) {
    history.fate = :removed(line)
    history.removed_elsewhere = Map()
  }
}

// Each key that this dictionary has never held becomes as it is in an earlier one.
pub fn Dictionary.carry_on_from(edit self, earlier: Dictionary) {
  claim every key: Text {
    @fate(key)
      == if (old self).has_held(key) {
        (old self).fate(key)
      } else {
        earlier.fate(key) else (old self).fate(key)
      }
  }

  claim every key: Text, entry: Entry {
    @remembers(key, entry)
      == ((old self).remembers(key, entry)
        or (earlier.remembers(key, entry) and not (old self).has_held(key)))
  }

  for key, theirs in earlier.histories {
    invariant every each: Text {
      if _rest.has(each) { identical(@histories.get(each), (old @histories).get(each)) }
    }

    invariant every each: Text {
      @fate(each)
        == if _rest.has(each) or (old self).has_held(each) {
          (old self).fate(each)
        } else {
          earlier.fate(each) else (old self).fate(each)
        }
    }

    invariant every each: Text, entry: Entry {
      @remembers(each, entry)
        == ((old self).remembers(each, entry)
          or (earlier.remembers(each, entry)
            and not (old self).has_held(each)
            and not _rest.has(each)))
    }

    var carried = History { ..theirs, was_removed_here: false }
    if @histories.get(key) is some(ours) {
      if ours.was_held() { continue }
      carried.add_entries_of(ours)
    }

    @histories[key] = carried
  }
}
