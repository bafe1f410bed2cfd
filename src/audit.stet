// What's still wrong with a table once each key has one entry.
import ./chains { End }
import ./clean { Row }
import ./rules { Rules }

// The rows whose keys are one spelling under the rules.
pub data Spelling { positions: List<Size> = [], is_conflict: Bool = false }

pub type Audit {
  pub readonly rows: List<Row>,
  pub readonly tidy_keys: List<Text>,           // for each row
  pub readonly spellings: Map<Text, Spelling>,  // by tidy key
  pub readonly next: List<Size?>,               // for each row, the one that corrects its answer
  pub readonly ends: List<End>,                 // for each row
}
  claim @ends.size == @rows.size
  claim every at, end in @ends { chains.is_true_end(@next, at, end) }

pub fn Audit.new(rows: [Row], rules: Rules) -> Audit {
  tidy_keys = rows.map(row => rules.tidy(row.key))
  spellings = group_spellings(rows, tidy_keys)
  next = rows.map(row => correcting_row(row.value, rows, spellings.get(rules.tidy(row.value))))
  Audit { rows, tidy_keys, spellings, ends: chains.follow(next), next }
}

// Finds the row that turns a word into another. A key that's written exactly as the word is comes
// first, and a conflict among the others is left for a volunteer.
fn correcting_row(word: Str, rows: [Row], same_spelling: read Spelling?) -> Size? {
  spelling = try same_spelling
  exact = spelling.positions.first_where(at => rows[at].key == word)
  if exact is none and spelling.is_conflict { return none }

  at = exact else spelling.positions[0]
  if rows[at].value == word { none } else { at }
}

fn group_spellings(rows: [Row], tidy_keys: [Text]) -> Map<Text, Spelling> {
  var spellings = Map<Text, Spelling>()
  for at, row in rows {
    edit spelling = spellings.get_or_insert(tidy_keys[at], Spelling {})
    spelling.positions.push(at)
    if rows[spelling.positions[0]].value != row.value { spelling.is_conflict = true }
  }

  spellings
}

// Is there another row with the same spelling and a different answer?
pub fn Audit.is_in_conflict(self, at: Size) -> Bool { @spellings[@tidy_keys[at]].is_conflict }

pub fn Audit.is_untidy(self, at: Size) -> Bool { @rows[at].key != @tidy_keys[at] }
