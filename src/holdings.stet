// What a dictionary has of its own, and hands on to one that merges it.
import ./dictionary { Dictionary, Entry }
import ./script { Comment }

pub data Holdings {
  dictionary: Dictionary = Dictionary(),
  comments: Set<Comment> = Set(),

  // A dictionary that the script deletes has its own number here, to show which tables it reaches.
  deleted: Set<Size> = Set(),
}

// Some of those things, with no regard to which entries won.
pub data Items {
  entries: Set<Entry> = Set(),
  comments: Set<Comment> = Set(),
  deleted: Set<Size> = Set(),
}

// This lets one claim cover all three kinds.
pub spec type Item = entry(Entry) | comment(Comment) | deleted(dictionary: Size)

pub spec fn Holdings.has(self, item: Item) -> Bool {
  match item {
    :entry(entry) => @dictionary.has_entry(entry)
    :comment(comment) => @comments.has(comment)
    :deleted(number) => @deleted.has(number)
  }
}

pub fn Holdings.missing_from(self, other: Holdings) -> Items {
  claim every item: Item { result.has(item) == (@has(item) and not other.has(item)) }

  Items {
    entries: @dictionary.entries_where(entry => not other.dictionary.has_entry(entry)),
    comments: @comments.difference(other.comments),
    deleted: @deleted.difference(other.deleted),
  }
}

pub fn Holdings.merge(edit self, other: Holdings) {
  @dictionary.merge(other.dictionary)
  @comments.add_all(other.comments)
  @deleted.add_all(other.deleted)
}

// Takes all that an earlier dictionary has, but for the keys that this one has held itself.
pub fn Holdings.carry_on_from(edit self, edit earlier: Holdings) {
  staying = earlier.dictionary.part_held_by(@dictionary)
  @dictionary.carry_on_from(earlier.dictionary)
  @comments.add_all(earlier.comments)
  @deleted.add_all(earlier.deleted)
  earlier = Holdings { dictionary: staying }
}

pub spec fn Items.has(self, item: Item) -> Bool {
  match item {
    :entry(entry) => @entries.has(entry)
    :comment(comment) => @comments.has(comment)
    :deleted(number) => @deleted.has(number)
  }
}

pub fn Items.size(self) -> Int { @entries.size + @comments.size + @deleted.size }

pub fn Items.add_all(edit self, other: Items) {
  claim every item: Item { @has(item) == ((old self).has(item) or other.has(item)) }

  @entries.add_all(other.entries)
  @comments.add_all(other.comments)
  @deleted.add_all(other.deleted)
}

pub fn Items.add_held(edit self, held: Holdings) {
  claim every item: Item { @has(item) == ((old self).has(item) or held.has(item)) }

  @entries.add_all(held.dictionary.entries_where(_ => true))
  @comments.add_all(held.comments)
  @deleted.add_all(held.deleted)
}

pub fn Items.difference(self, other: Items) -> Items {
  claim every item: Item { result.has(item) == (@has(item) and not other.has(item)) }

  Items {
    entries: @entries.difference(other.entries),
    comments: @comments.difference(other.comments),
    deleted: @deleted.difference(other.deleted),
  }
}

pub fn Items.missing_from(self, held: Holdings) -> Items {
  claim every item: Item { result.has(item) == (@has(item) and not held.has(item)) }

  Items {
    entries: @entries.filter(entry => not held.dictionary.has_entry(entry)),
    comments: @comments.difference(held.comments),
    deleted: @deleted.difference(held.deleted),
  }
}
