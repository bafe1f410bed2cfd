// Drafts the file of changes for volunteers to approve. Every line in it starts out as no.
import ./audit { Audit }
import ./changes { Change, Pair }
import ./clean { CleanTable, Row }
import ./notes { Selection }

pub const header = """
  # To approve a change, turn its "no" into "yes", and pass this file to --approved.
  # After the arrow you may write any "key": "value", or the word remove.
  # Where there's a question mark, it's for you to decide.
  # Respell a key only if the script applies the same rules to the words that it looks up.

  """

type Advice = leave | propose(Pair) | ask(reason: Text)

fn advise(audit: Audit, at: Size) -> Advice {
  // No way out of a circle is ever proposed, and no side of a conflict is taken.
  claim (result is :ask(_)) == (audit.ends[at] is :circles or audit.has_rival(at))

  // A proposed answer is the one that the entry's own corrections end in.
  claim if result is :propose(pair) {
    audit.ends[at] is :settles(last, _) and pair.value == audit.rows[last].value
  }

  // A proposed key is the entry's own, respelled by the rules.
  claim if result is :propose(pair) { pair.key == audit.rules.tidy(audit.rows[at].key) }

  :settles(last, _) = audit.ends[at] else return :ask("these corrections go round in a circle")
  if audit.is_in_conflict(at) {
    return :ask("another spelling of this key has a different answer")
  }

  best = Pair { key: audit.tidy_keys[at], value: audit.rows[last].value }
  if best == pair_of(audit.rows[at]) { :leave } else { :propose(best) }
}

pub fn draft(table: CleanTable, audit: Audit) -> Text {
  var text = ""
  name = table.original.name()
  key_notes = notes.above_keys(table, Selection {})
  for at, row in audit.rows {
    from = pair_of(row)
    (reason, change): (Text, Text) = match advise(audit, at) {
      :propose(to) => (reason_for(from, to), Change { from, to }.text())
      :ask(why) => (why, "{from.text()} => ?")
      :leave if overrode_another_answer(table, row) =>
        ("this overrode another answer", "{from.text()} => ?")
      :leave => continue
    }

    text.add("\n# line {row.line}: {reason}\n")
    for comment in row.above { text.add("{comment}\n") }
    for note in key_notes.get(row.key) else [] { text.add("{note}\n") }
    if row.beside is some(comment) { text.add("{comment}\n") }
    text.add("no {name} {change}\n")
  }

  text
}

fn pair_of(row: Row) -> Pair { Pair { key: row.key, value: row.value } }

fn reason_for(from: Pair, to: Pair) -> Text {
  if from.key == to.key { return "go straight to the end of the chain" }
  if from.value == to.value { return "respell the key by the rules" }
  "respell the key by the rules, and go straight to the end of the chain"
}

fn overrode_another_answer(table: CleanTable, row: Row) -> Bool {
  table.original.dictionary.histories.get(row.key) is some(history)
    and history.entries.any(entry => entry.value != :plain(row.value))
}
