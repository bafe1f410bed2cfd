// What a script leaves in one of its named dictionaries.
import ./dictionary { Dictionary }
import ./holdings { Items }
import ./script { Comment, Doubt, Names }

// Any further names are aliases, as after `B = A`.
pub data Table {
  names: Names,
  dictionary: Dictionary,
  doubts: List<Doubt>,
  comments: List<Comment>,
  deleted_sources: Set<Size>,  // the deleted dictionaries that it took in, by their numbers

  // These are only here because the name once had them, and a merge of the table doesn't get them.
  left_behind: Items,
}

pub fn Table.name(self) -> Str { @names[0] }

pub fn Table.has_plain_entries(self) -> Bool { @dictionary.has_plain_entries() }
