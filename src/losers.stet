// The entries of the dictionaries that a name no longer has, each with the line that removed it.
import ./dictionary { Dictionary, Entry }

pub type Losers { pub readonly dictionary: Dictionary }
  claim every key: Text { @dictionary.winner(key) is none }

pub fn Losers.new() -> Losers { Losers { dictionary: Dictionary() } }

pub fn Losers.has(self, entry: Entry) -> Bool { @dictionary.has_entry(entry) }

pub spec fn Losers.has_removal(self, key: Text, line: Int) -> Bool {
  any entry: Entry {
    entry.key == key and @has(entry) and @dictionary.removal_line(entry) == line
  }
}

// Adds entries that a dictionary has lost, with the lines that they have there.
pub fn Losers.add(edit self, entries: [Entry], from: Dictionary) {
  claim every entry: Entry { @has(entry) == ((old self).has(entry) or entries.has(entry)) }

  for entry in entries { @dictionary.put_loser(entry, from.removal_line(entry)) }
}

// The name has lost a later answer for this key, so this line now stands for the earlier ones too.
pub fn Losers.remove_again(edit self, key: Text, line: Int) {
  claim every entry: Entry { @has(entry) == (old self).has(entry) }

  @dictionary.remove_again(key, line)
}

// The smaller goes into the larger. An entry that's in both keeps the line that it has here.
pub fn Losers.join(edit self, take other: Losers) {
  claim every entry: Entry {
    @has(entry) == ((old self).has(entry) or (old other).has(entry))
  }

  if other.dictionary.histories.size <= @dictionary.histories.size {
    @dictionary.merge(other.dictionary)
  } else {
    own = replace(edit self, other)
    @add(own.dictionary.entries_where(_ => true), own.dictionary)
  }
}

// Gives a dictionary some of these entries, unless it has them already.
pub fn Losers.copy_into(self, edit dictionary: Dictionary, entries: [Entry]) {
  claim dictionary.has_winners_of(old dictionary)
  claim every entry: Entry {
    dictionary.has_entry(entry) == ((old dictionary).has_entry(entry) or entries.has(entry))
  }

  claim every entry in entries { (old dictionary).has_entry(entry) or @has(entry) }

  claim every key: Text, line: Int {
    if dictionary.is_removed(key, line) {
      (old dictionary).is_removed(key, line) or @has_removal(key, line)
    }
  }

  for entry in entries {
    if not dictionary.has_entry(entry) {
      dictionary.put_loser(entry, @dictionary.removal_line(entry))
    }
  }
}
