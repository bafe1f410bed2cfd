// What a name's earlier dictionaries leave behind when the name is reused.
//
// The name's own table shows all of it. A merge or a copy gets only what follows the name, which is
// what no other table had taken in. It's kept apart from the present dictionary, so that it needn't
// be gone through each time that the name is reused.
import ./dictionary { Dictionary, Entry }
import ./holdings { Holdings, Item, Items }

pub type Leftovers {
  pub readonly following: Items,  // what the name has brought from the dictionaries that it had
  pub readonly taken: Items,      // what other tables have taken in from those, or from this one
  is_sifted: Bool,                // This saves going through all that follows each time.
  removals: Dictionary,           // the earlier entries, each with the line that removed it
}
  claim every key: Text { @removals.winner(key) is none }
  claim if @is_sifted {
    every item: Item { not (@following.has(item) and @taken.has(item)) }
  }

pub fn Leftovers.new() -> Leftovers {
  Leftovers { following: Items {}, taken: Items {}, is_sifted: true, removals: Dictionary() }
}

pub spec fn Leftovers.has_items_of(self, other: Leftovers) -> Bool {
  identical(@following, other.following) and identical(@taken, other.taken)
}

pub spec fn Leftovers.has_removal(self, key: Text, line: Int) -> Bool {
  any entry: Entry {
    entry.key == key and @removals.has_entry(entry) and @removals.removal_line(entry) == line
  }
}

pub fn Leftovers.has_lost(self, entry: Entry) -> Bool { @removals.has_entry(entry) }

pub fn Leftovers.has_plain_entries(self) -> Bool { @removals.has_plain_entries() }

// Another table has taken in what the dictionary holds, and so what follows too.
pub fn Leftovers.mark_taken(edit self, held: Holdings) {
  claim identical(@following, old @following)
  claim every item: Item {
    @taken.has(item) == ((old @taken).has(item) or held.has(item) or @following.has(item))
  }

  @taken.add_held(held)
  @taken.add_all(@following)
  @is_sifted = false
}

// The name has lost a later answer for this key, so this line now stands for the earlier ones too.
pub fn Leftovers.remove_again(edit self, key: Text, line: Int) {
  claim @has_items_of(old self)
  claim every entry: Entry { @has_lost(entry) == (old self).has_lost(entry) }

  @removals.remove_again(key, line)
}

// The name leaves one dictionary, whose keys have all been removed, for the next. What the next
// lacks is left over, and only what no table has taken in goes on following the name.
pub fn Leftovers.move_on(edit self, left: Holdings, next: Holdings) {
  claim identical(@taken, old @taken)
  claim every item: Item {
    @following.has(item)
      == (((old @following).has(item) or (left.has(item) and not next.has(item)))
        and not @taken.has(item))
  }

  claim every entry: Entry {
    @has_lost(entry)
      == ((old self).has_lost(entry)
        or (left.dictionary.has_entry(entry) and not next.dictionary.has_entry(entry)))
  }

  if not @is_sifted { @following = @following.difference(@taken) }
  @is_sifted = true
  leaving = left.missing_from(next)
  @following.add_all(leaving.difference(@taken))
  copy_losers(edit @removals, leaving.entries, from: left.dictionary)
}

// The smaller goes into the larger, so that a long past is never copied. An entry that's in both
// keeps the line that it has here.
pub fn Leftovers.join(edit self, take other: Leftovers) {
  claim every item: Item {
    @following.has(item) == ((old @following).has(item) or (old other).following.has(item))
      and @taken.has(item) == ((old @taken).has(item) or (old other).taken.has(item))
  }

  claim every entry: Entry {
    @has_lost(entry) == ((old self).has_lost(entry) or (old other).has_lost(entry))
  }

  if other.size() > @size() {
    swap(edit self, edit other)
    copy_losers(edit @removals, other.removals.entries_where(_ => true), from: other.removals)
  } else {
    @removals.merge(other.removals)
  }

  if other.size() > 0 { @is_sifted = false }
  @following.add_all(other.following)
  @taken.add_all(other.taken)
}

fn Leftovers.size(self) -> Int { @following.size() + @taken.size() }

// Each entry gets the line that removed it from the other dictionary.
fn copy_losers(edit dictionary: Dictionary, losers: Set<Entry>, from: Dictionary) {
  claim dictionary.has_winners_of(old dictionary)
  claim every entry: Entry {
    dictionary.has_entry(entry) == ((old dictionary).has_entry(entry) or losers.has(entry))
  }

  for loser in losers { dictionary.put_loser(loser, from.removal_line(loser)) }
}

// Gives a dictionary some of these items, unless it has them already. Entries come as having lost.
pub fn Leftovers.copy_into(self, edit held: Holdings, items: Items) {
  claim held.dictionary.has_winners_of((old held).dictionary)
  claim every item: Item { held.has(item) == ((old held).has(item) or items.has(item)) }
  claim every entry in items.entries { (old held).dictionary.has_entry(entry) or @has_lost(entry) }

  claim every key: Text, line: Int {
    if held.dictionary.is_removed(key, line) {
      (old held).dictionary.is_removed(key, line) or @has_removal(key, line)
    }
  }

  held.comments.add_all(items.comments)
  held.deleted.add_all(items.deleted)
  for entry in items.entries {
    invariant every each: Entry {
      held.dictionary.has_entry(each)
        == ((old held).dictionary.has_entry(each)
          or (items.entries.has(each) and not _rest.has(each)))
    }

    invariant every each: Entry {
      if held.dictionary.has_entry(each) {
        (old held).dictionary.has_entry(each) or @has_lost(each)
      }
    }

    if not held.dictionary.has_entry(entry) {
      held.dictionary.put_loser(entry, @removals.removal_line(entry))
    }
  }
}
