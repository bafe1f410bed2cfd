// A dictionary partway through the replay, and what each kind of step does to it.
import ./dictionary { Entry }
import ./holdings { Holdings, Item, Items }
import ./leftovers { Leftovers }
import ./script { Comment, Doubt, Names }
import ./table { Table }

pub data Draft {
  held: Holdings = Holdings {},
  leftovers: Leftovers = Leftovers(),
  doubts: Set<Doubt> = Set(),
  is_gone: Bool = false,  // It has been replaced or deleted, so it mustn't be read again.
}

pub spec fn Draft.winner(self, key: Text) -> Entry? { @held.dictionary.winner(key) }

pub spec fn Draft.has_held(self, key: Text) -> Bool { @held.dictionary.has_held(key) }

pub spec fn Draft.has_unknown_entries(self) -> Bool {
  any doubt in @doubts { doubt.reason == :unknown_source or doubt.reason == :changed }
}

// Would a merge of it get the item?
pub spec fn Draft.offers(self, item: Item) -> Bool {
  @held.has(item) or @leftovers.following.has(item)
}

pub spec fn Draft.was_taken(self, item: Item) -> Bool { @leftovers.taken.has(item) }

// Would its own table have the item?
pub spec fn Draft.shows(self, item: Item) -> Bool { @offers(item) or @was_taken(item) }

// Would the item carry on if this dictionary took the name of one that offers it?
spec fn Draft.would_carry_on(self, item: Item) -> Bool {
  @has_unknown_entries() and if item is :entry(entry) { not @has_held(entry.key) }
}

pub fn Draft.merge(edit self, other: Draft) {
  require not other.is_gone
  claim every doubt: Doubt {
    @doubts.has(doubt) == ((old @doubts).has(doubt) or other.doubts.has(doubt))
  }

  claim every key: Text {
    @winner(key) == (other.winner(key) else (old self).winner(key))
      and @has_held(key) == ((old self).has_held(key) or @winner(key) is not none)
  }

  claim every item: Item {
    @held.has(item) == ((old @held).has(item) or other.offers(item))
  }

  // An entry that the name had already lost keeps that line.
  following = other.leftovers.following
  var returning = other.held.dictionary.entries_where(entry => @leftovers.has_lost(entry))
  returning.add_all(following.entries.filter(entry => @leftovers.has_lost(entry)))
  @leftovers.copy_into(edit @held, Items { entries: returning })

  @held.merge(other.held)
  other.leftovers.copy_into(edit @held, following)
  @doubts.add_all(other.doubts)
}

// Every way of losing a key comes here, so that the name's earlier entries for it get the line too.
pub fn Draft.remove(edit self, key: Text, line: Int) {
  if @held.dictionary.remove(key, line) { @leftovers.remove_again(key, line) }
}

// Removes each key on the line that's given for it.
pub fn Draft.clear(edit self, line_for: fn(Text) -> Int) {
  claim every key: Text {
    @winner(key) is none and @has_held(key) == (old self).has_held(key)
  }

  claim every key: Text {
    if (old self).winner(key) is not none { @held.dictionary.is_removed(key, line_for(key)) }
  }

  claim every item: Item { @held.has(item) == (old @held).has(item) }
  claim @leftovers.has_items_of(old @leftovers)

  keys = @held.dictionary.keys()
  for at, key in keys {
    invariant every each: Text {
      @winner(each) == (if keys[..at].has(each) { none } else { (old self).winner(each) })
        and @has_held(each) == (old self).has_held(each)
    }

    invariant every each in keys[..at] { @held.dictionary.is_removed(each, line_for(each)) }

    @remove(key, line_for(key))
  }
}

// This dictionary has taken an earlier one's only name.
pub fn Draft.supersede(edit self, take earlier: Draft, line: Int) {
  require not earlier.is_gone

  // If it has unknown entries, each key that it never held carries on. No other winner changes.
  claim every key: Text {
    @winner(key)
      == if (old self).has_unknown_entries() and not (old self).has_held(key) {
        (old earlier).winner(key)
      } else {
        (old self).winner(key)
      }
  }

  claim every key: Text {
    @has_held(key) == ((old self).has_held(key) or @winner(key) is not none)
  }

  // With unknown entries, it removes nothing: any removal was already in one of the two.
  claim if (old self).has_unknown_entries() {
    every key: Text, at: Int {
      if @held.dictionary.is_removed(key, at) {
        (old @held).dictionary.is_removed(key, at)
          or (old earlier).held.dictionary.is_removed(key, at)
          or (old earlier).leftovers.has_removal(key, at)
      }
    }
  }

  // It keeps its own doubts, and gets the earlier one's only if it has unknown entries.
  claim every doubt: Doubt {
    @doubts.has(doubt)
      == ((old @doubts).has(doubt)
        or ((old self).has_unknown_entries() and (old earlier).doubts.has(doubt)))
  }

  // Its own table shows all that either had, but what another table took in follows the name only
  // if this dictionary has it too, or carries it on.
  claim every item: Item {
    @shows(item) == ((old self).shows(item) or (old earlier).shows(item))
      and @was_taken(item) == ((old self).was_taken(item) or (old earlier).was_taken(item))
  }

  claim every item: Item {
    @offers(item)
      == ((old self).offers(item)
        or ((old earlier).offers(item)
          and (not (old earlier).was_taken(item) or (old self).would_carry_on(item))))
  }

  is_rebuilt = @doubts.any(doubt => doubt.hides_entries())
  if is_rebuilt {
    earlier.leftovers.copy_into(edit earlier.held, earlier.leftovers.following)
    @held.carry_on_from(edit earlier.held)
    @doubts.add_all(earlier.doubts)
  }

  // The earlier one loses its other keys here, or where a rebuilt table itself removed them.
  earlier.clear(key => {
    own_fate = @held.dictionary.histories.get(key)?.fate
    if is_rebuilt and own_fate is some(:removed(at)) { at } else { line }
  })

  earlier.leftovers.move_on(earlier.held, @held)
  @leftovers.join(take earlier.leftovers)
}

// Has it had an entry of strings, as far as anyone can tell?
pub fn Draft.could_be_table(self) -> Bool {
  @held.dictionary.has_plain_entries()
    or @leftovers.has_plain_entries()
    or @doubts.any(doubt => doubt.hides_entries())
}

pub fn Draft.finish(self, names: Names) -> Table {
  require not @is_gone
  claim result.names == names
  claim every key: Text { result.dictionary.winner(key) == @winner(key) }
  claim every entry: Entry { result.dictionary.has_entry(entry) == @shows(:entry(entry)) }
  claim every doubt: Doubt { result.doubts.has(doubt) == @doubts.has(doubt) }
  claim every comment: Comment { result.comments.has(comment) == @shows(:comment(comment)) }

  var shown = copy @held
  @leftovers.copy_into(edit shown, @leftovers.following)
  left_behind = @leftovers.taken.missing_from(shown)
  @leftovers.copy_into(edit shown, left_behind)
  Table {
    names,
    dictionary: shown.dictionary,
    doubts: @doubts.keys().sorted_by(doubt => (doubt.line, Int(doubt.reason))),
    comments: shown.comments.keys().sorted_by(comment => comment.line),
    deleted_sources: shown.deleted,
    left_behind,
  }
}
