// A dictionary partway through the replay, and what each kind of step does to it.
import ./dictionary { Dictionary, Entry }
import ./losers { Losers }
import ./script { Comment, Doubt, Names }
import ./table { Table }
import ./trail { Trail }

// What the dictionaries that it replaced had is kept apart, so that it needn't be gone through each
// time that the name is reused. Its own table shows all of that, and a merge gets what follows.
pub data Draft {
  dictionary: Dictionary = Dictionary(),
  doubts: Set<Doubt> = Set(),
  comments: Set<Comment> = Set(),
  replaced: Losers = Losers(),
  entry_trail: Trail<Entry> = Trail(),
  comment_trail: Trail<Comment> = Trail(),
  is_superseded: Bool = false,  // Its entries and doubts have moved, so it mustn't be read again.
}

pub spec fn Draft.has_unknown_entries(self) -> Bool {
  any doubt in @doubts { doubt.reason == :unknown_source or doubt.reason == :changed }
}

pub spec fn Draft.shows(self, entry: Entry) -> Bool {
  @dictionary.has_entry(entry) or @replaced.has(entry)
}

pub spec fn Draft.offers(self, entry: Entry) -> Bool {
  @dictionary.has_entry(entry) or @entry_trail.following.has(entry)
}

pub spec fn Draft.shows_comment(self, comment: Comment) -> Bool {
  @offers_comment(comment) or @comment_trail.taken.has(comment)
}

pub spec fn Draft.offers_comment(self, comment: Comment) -> Bool {
  @comments.has(comment) or @comment_trail.following.has(comment)
}

pub fn Draft.merge(edit self, other: Draft) {
  require not other.is_superseded
  claim every doubt: Doubt {
    @doubts.has(doubt) == ((old @doubts).has(doubt) or other.doubts.has(doubt))
  }

  claim every key: Text {
    @dictionary.winner(key) == (other.dictionary.winner(key) else (old @dictionary).winner(key))
      and @dictionary.has_held(key)
        == ((old @dictionary).has_held(key) or @dictionary.winner(key) is not none)
  }

  claim every entry: Entry {
    @dictionary.has_entry(entry) == ((old @dictionary).has_entry(entry) or other.offers(entry))
  }

  claim every comment: Comment {
    @comments.has(comment) == ((old @comments).has(comment) or other.offers_comment(comment))
  }

  // An entry that the name had already lost keeps that line.
  following = other.entry_trail.following.keys()
  returning = other.dictionary.entries_where(entry => @replaced.has(entry))
    + following.filter(entry => @replaced.has(entry))
  @replaced.copy_into(edit @dictionary, returning)

  @dictionary.merge(other.dictionary)
  other.replaced.copy_into(edit @dictionary, following)
  @doubts.add_all(other.doubts)
  @comments.add_all(other.offered_comments())
}

// Has it had an entry of strings, as far as anyone can tell?
pub fn Draft.could_be_table(self) -> Bool {
  @dictionary.has_plain_entries()
    or @replaced.dictionary.has_plain_entries()
    or @doubts.any(doubt => doubt.hides_entries())
}

fn Draft.offered_comments(self) -> Set<Comment> { @comments.union(@comment_trail.following) }

pub fn Draft.mark_taken(edit self) {
  claim every entry: Entry {
    @entry_trail.taken.has(entry) == ((old @entry_trail).taken.has(entry) or @offers(entry))
  }

  claim every comment: Comment {
    @comment_trail.taken.has(comment)
      == ((old @comment_trail).taken.has(comment) or @offers_comment(comment))
  }

  @entry_trail.mark_taken(@dictionary.entries_where(_ => true))
  @comment_trail.mark_taken(@comments.keys())
}

// It has no winner that it didn't have, and is the same in all else but the lines of removals.
spec fn Draft.has_only_lost_keys(self, before: Draft) -> Bool {
  (every key: Text { @dictionary.has_held(key) == before.dictionary.has_held(key) })
    and (every entry: Entry {
      @dictionary.has_entry(entry) == before.dictionary.has_entry(entry)
        and @replaced.has(entry) == before.replaced.has(entry)
    })
    and identical(self, Draft { ..before, dictionary: @dictionary, replaced: @replaced })
}

// Every way of losing a key comes here, so that the name's earlier entries for it get the line too.
pub fn Draft.remove(edit self, key: Text, line: Int) {
  if @dictionary.histories.get(key)?.fate is some(:won(_)) { @replaced.remove_again(key, line) }
  @dictionary.remove(key, line)
}

// Removes each key on the line that's given for it.
pub fn Draft.clear(edit self, line_for: fn(Text) -> Int) {
  claim every key: Text { @dictionary.winner(key) is none }
  claim every key: Text {
    if (old @dictionary).winner(key) is not none { @dictionary.is_removed(key, line_for(key)) }
  }

  claim @has_only_lost_keys(old self)

  for key in @dictionary.keys() { @remove(key, line_for(key)) }
}

// This dictionary has taken an earlier one's only name.
pub fn Draft.supersede(edit self, take earlier: Draft, line: Int) {
  require not earlier.is_superseded

  // If it has unknown entries, each key that it never held carries on. No other winner changes.
  claim every key: Text {
    @dictionary.winner(key)
      == if (old self).has_unknown_entries() and not (old @dictionary).has_held(key) {
        (old earlier).dictionary.winner(key)
      } else {
        (old @dictionary).winner(key)
      }
  }

  // With unknown entries, it removes nothing: any removal was already in one of the two.
  claim if (old self).has_unknown_entries() {
    every key: Text, at: Int {
      if @dictionary.is_removed(key, at) {
        (old @dictionary).is_removed(key, at)
          or (old earlier).dictionary.is_removed(key, at)
          or (old earlier).replaced.has_removal(key, at)
      }
    }
  }

  // It keeps its own doubts, and gets the earlier one's only if it has unknown entries.
  claim every doubt: Doubt {
    @doubts.has(doubt)
      == ((old @doubts).has(doubt)
        or ((old self).has_unknown_entries() and (old earlier).doubts.has(doubt)))
  }

  claim every key: Text {
    @dictionary.has_held(key)
      == ((old @dictionary).has_held(key) or @dictionary.winner(key) is not none)
  }

  // Its own table shows all that either had, but what another table took in follows the name only
  // if this dictionary has it too, or carries it on.
  claim every entry: Entry {
    @shows(entry) == ((old self).shows(entry) or (old earlier).shows(entry))
  }

  claim every entry: Entry {
    @entry_trail.taken.has(entry)
      == ((old @entry_trail).taken.has(entry) or (old earlier).entry_trail.taken.has(entry))
  }

  claim every entry: Entry {
    @offers(entry)
      == ((old self).offers(entry)
        or ((old earlier).offers(entry)
          and (not (old earlier).entry_trail.taken.has(entry)
            or ((old self).has_unknown_entries() and not (old @dictionary).has_held(entry.key)))))
  }

  // The same goes for comments, all of which carry on in a rebuilt table.
  claim every comment: Comment {
    @shows_comment(comment)
        == ((old self).shows_comment(comment) or (old earlier).shows_comment(comment))
      and @comment_trail.taken.has(comment)
        == ((old @comment_trail).taken.has(comment)
          or (old earlier).comment_trail.taken.has(comment))
      and @offers_comment(comment)
        == ((old self).offers_comment(comment)
          or ((old earlier).offers_comment(comment)
            and (not (old earlier).comment_trail.taken.has(comment)
              or (old self).has_unknown_entries())))
  }

  is_rebuilt = @doubts.any(doubt => doubt.hides_entries())
  if is_rebuilt {
    earlier.replaced.copy_into(edit earlier.dictionary, earlier.entry_trail.following.keys())
    @dictionary.carry_on_from(earlier.dictionary)
    @doubts.add_all(earlier.doubts)
    @comments.add_all(earlier.offered_comments())
  }

  // The earlier one loses its keys here, or where a rebuilt table itself removed them.
  earlier.clear(key => {
    if is_rebuilt and @dictionary.histories.get(key)?.fate is some(:removed(at)) {
      at
    } else {
      line
    }
  })

  leaving = earlier.dictionary.entries_where(entry => not @dictionary.has_entry(entry))
  earlier.replaced.add(leaving, earlier.dictionary)
  @replaced.join(take earlier.replaced)
  earlier.entry_trail.move_on(leaving)
  @entry_trail.join(take earlier.entry_trail)
  earlier.comment_trail.move_on(earlier.comments.keys())
  @comment_trail.join(take earlier.comment_trail)
}

pub fn Draft.finish(self, names: Names) -> Table {
  require not @is_superseded
  claim result.names == names
  claim every key: Text { result.dictionary.winner(key) == @dictionary.winner(key) }
  claim every entry: Entry { result.dictionary.has_entry(entry) == @shows(entry) }
  claim every doubt: Doubt { result.doubts.has(doubt) == @doubts.has(doubt) }
  claim every comment: Comment { result.comments.has(comment) == @shows_comment(comment) }

  var dictionary = copy @dictionary
  dictionary.merge(@replaced.dictionary)
  offered_comments = @offered_comments()
  Table {
    names,
    dictionary,
    doubts: @doubts.keys().sorted_by(doubt => (doubt.line, Int(doubt.reason))),
    comments: offered_comments.union(@comment_trail.taken)
      .keys()
      .sorted_by(comment => comment.line),
    entries_left_behind: Set.of(@replaced.dictionary.entries_where(entry => {
      not @dictionary.has_entry(entry) and not @entry_trail.following.has(entry)
    })),
    comments_left_behind: @comment_trail.taken.difference(offered_comments),
  }
}
