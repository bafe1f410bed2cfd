// What a script leaves in one of its named dictionaries.
import ./dictionary { Dictionary, Entry }
import ./script { Comment, Doubt, Names }

// Any further names are aliases, as after `B = A`.
pub data Table {
  names: Names,
  dictionary: Dictionary,
  doubts: List<Doubt>,
  comments: List<Comment>,

  // These are only here because the name once had them, and a merge of the table doesn't get them.
  entries_left_behind: Set<Entry>,
  comments_left_behind: Set<Comment>,
}

pub fn Table.name(self) -> Str { @names[0] }

pub fn Table.has_plain_entries(self) -> Bool { @dictionary.has_plain_entries() }
