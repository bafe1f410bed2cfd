// What's still wrong with a table once each key has one entry.
import ./chains { End }
import ./clean { Row }
import ./rules { Rules }

// The rows whose keys are one spelling under the rules.
pub data Spelling { positions: List<Size> = [], is_conflict: Bool = false }

pub type Audit {
  pub readonly rows: List<Row>,
  pub readonly rules: Rules,
  pub readonly tidy_keys: List<Text>,           // for each row
  pub readonly spellings: Map<Text, Spelling>,  // by tidy key
  pub readonly next: List<Size?>,               // for each row, the one that corrects its answer
  pub readonly ends: List<End>,                 // for each row
}
  claim @tidy_keys.size == @rows.size, @next.size == @rows.size, @ends.size == @rows.size
  claim every at, row in @rows { @tidy_keys[at] == @rules.tidy(row.key) }
  claim are_grouped(@tidy_keys, @rows.size, @spellings),
    marks_conflicts(@rows, @tidy_keys, @spellings)
  claim every at, row in @rows {
    is_true_link(@rows, @tidy_keys, row.value, @rules.tidy(row.value), @next[at])
  }
  claim every at, end in @ends { chains.is_true_end(@next, at, end) }

// Do two rows with this tidy key have different answers?
pub spec fn has_conflict(rows: [Row], tidy_keys: [Text], tidy_key: Text) -> Bool {
  any i in 0..rows.size, j in 0..rows.size {
    tidy_keys.get(i) == tidy_key and tidy_keys.get(j) == tidy_key and rows[i].value != rows[j].value
  }
}

// A word is corrected by the key that's written exactly as it is, or else by the first that's the
// same under the rules, unless those conflict.
pub spec fn corrects(rows: [Row], tidy_keys: [Text], at: Int, word: Text, tidy_word: Text) -> Bool {
  row = rows.get(at) else return false
  if any other in rows { other.key == word } { return row.key == word }

  tidy_keys.get(at) == tidy_word
    and (every earlier in 0..at { tidy_keys.get(earlier) != tidy_word })
    and not has_conflict(rows, tidy_keys, tidy_word)
}

// A word is linked to the row that corrects it, unless that row leaves it as it is.
pub spec fn is_true_link(
  rows: [Row],
  tidy_keys: [Text],
  word: Text,
  tidy_word: Text,
  link: Size?,
) -> Bool {
  every at: Size {
    (link == at) == (corrects(rows, tidy_keys, at, word, tidy_word) and rows[at].value != word)
  }
}

// Each of the first `done` rows is listed under its tidy key, in order, and nothing else is.
pub spec fn are_grouped(tidy_keys: [Text], done: Int, spellings: Map<Text, Spelling>) -> Bool {
  (every at in 0..done {
    tidy_keys.get(at) is some(key)
      and spellings.get(key) is some(spelling)
      and any each in spelling.positions { each == at }
  })
    and every key, spelling in spellings {
      spelling.positions.size > 0
        and (every at in spelling.positions { at < done and tidy_keys.get(at) == key })
        and every j in 0..spelling.positions.size, i in 0..j {
          spelling.positions[i] < spelling.positions[j]
        }
    }
}

pub spec fn marks_conflicts(
  rows: [Row],
  tidy_keys: [Text],
  spellings: Map<Text, Spelling>,
) -> Bool {
  every key, spelling in spellings { spelling.is_conflict == has_conflict(rows, tidy_keys, key) }
}

pub fn Audit.new(rows: [Row], rules: Rules) -> Audit {
  proved require rows.all_distinct(row => row.key)
  claim result.rows == rows, result.rules == rules

  tidy_keys = rows.map(row => rules.tidy(row.key))
  spellings = group_spellings(rows, tidy_keys)
  next =
    rows.map(row => correcting_row(row.value, rules.tidy(row.value), rows, tidy_keys, spellings))
  Audit { rows, rules, tidy_keys, spellings, ends: chains.follow(next), next }
}

// Finds the row that turns a word into another. A key that's written exactly as the word is comes
// first, and a conflict among the others is left for a volunteer.
fn correcting_row(
  word: Text,
  tidy_word: Text,
  rows: [Row],
  tidy_keys: [Text],
  spellings: Map<Text, Spelling>,
) -> Size? {
  proved require rows.all_distinct(row => row.key), tidy_keys.size == rows.size
  proved require every at, row in rows { row.key != word or tidy_keys[at] == tidy_word }
  proved require are_grouped(tidy_keys, rows.size, spellings),
    marks_conflicts(rows, tidy_keys, spellings)
  claim is_true_link(rows, tidy_keys, word, tidy_word, result)

  spelling = try spellings.get(tidy_word)
  exact = spelling.positions.first_where(at => rows[at].key == word)
  if exact is none and spelling.is_conflict { return none }

  at = exact else spelling.positions[0]
  if rows[at].value == word { none } else { at }
}

fn group_spellings(rows: [Row], tidy_keys: [Text]) -> Map<Text, Spelling> {
  claim are_grouped(tidy_keys, rows.size, result), marks_conflicts(rows, tidy_keys, result)

  var spellings = Map<Text, Spelling>()
  for at, row in rows {
    invariant are_grouped(tidy_keys, at, spellings)
    invariant every _, each in spellings {
      each.is_conflict
        == any other in each.positions { rows[other].value != rows[each.positions[0]].value }
    }

    edit spelling = spellings.get_or_insert(tidy_keys[at], Spelling {})
    spelling.positions.push(at)
    if rows[spelling.positions[0]].value != row.value { spelling.is_conflict = true }
  }

  spellings
}

// Is there another row with the same spelling and a different answer?
pub spec fn Audit.has_rival(self, at: Size) -> Bool {
  any other, row in @rows {
    @tidy_keys.get(other) == @tidy_keys.get(at) and @rows.get(at)?.value != row.value
  }
}

pub fn Audit.is_in_conflict(self, at: Size) -> Bool {
  claim result == @has_rival(at)

  @spellings[@tidy_keys[at]].is_conflict
}

pub fn Audit.is_untidy(self, at: Size) -> Bool { @rows[at].key != @tidy_keys[at] }
