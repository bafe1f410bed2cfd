// What's still wrong with a table once each key has one entry.
import ./dictionary { Entry }
import ./rules { Rules }

// The rows whose keys are one spelling under the rules.
pub data Spelling { positions: List<Size> = [], is_conflict: Bool = false }

pub type Audit {
  pub readonly rows: List<Entry>,
  pub readonly tidy_keys: List<Text>,           // for each row
  pub readonly spellings: Map<Text, Spelling>,  // by tidy key
}

pub fn Audit.new(rows: [Entry], rules: Rules) -> Audit {
  tidy_keys = rows.map(row => rules.tidy(row.key))
  Audit { rows, tidy_keys, spellings: group_spellings(rows, tidy_keys) }
}

fn group_spellings(rows: [Entry], tidy_keys: [Text]) -> Map<Text, Spelling> {
  var spellings = Map<Text, Spelling>()
  for at, row in rows {
    edit spelling = spellings.get_or_insert(tidy_keys[at], Spelling {})
    spelling.positions.push(at)
    if rows[spelling.positions[0]].value != row.value { spelling.is_conflict = true }
  }

  spellings
}

// Is there another row with the same spelling and a different answer?
pub fn Audit.is_in_conflict(self, at: Size) -> Bool { @spellings[@tidy_keys[at]].is_conflict }

pub fn Audit.is_untidy(self, at: Size) -> Bool { @rows[at].key != @tidy_keys[at] }
