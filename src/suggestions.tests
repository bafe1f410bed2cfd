import ./approvals
import ./replay
import ./rules { Rules }

fn draft_for(table: CleanTable, rules: Rules = Rules {}) -> Text {
  draft(table, Audit(table.rows(), rules))
}

test "what has one right answer is proposed, and the rest is asked" {
  source = """
    T = \{
      "Lab": "ag lab",  # page 2
      "ag lab": "Labourer",
      "carter": "carman", "carman": "carter",
      "hind": "Deer", "Hind": "Farm Servant",
      "smth": "Smyth", "smth": "Smith",
    }
    """

  expect draft_for(CleanTable(replay.run(source).tables[0])) == """

    # line 4: these corrections go round in a circle
    no T "carman": "carter" => ?

    # line 4: these corrections go round in a circle
    no T "carter": "carman" => ?

    # line 5: another spelling of this key has a different answer
    no T "Hind": "Farm Servant" => ?

    # line 5: another spelling of this key has a different answer
    no T "hind": "Deer" => ?

    # line 2: respell the key by the rules, and go straight to the end of the chain
    # page 2
    no T "Lab": "ag lab" => "lab": "Labourer"

    # line 6: this overrode another answer
    # overridden: "smth": "Smyth" (line 6)
    no T "smth": "Smith" => ?

    """
}

// There are few words, so that chains, circles and conflicts are common.
table Word | text: Str {
  a        | "a"
  upper_a  | "A"
  b        | "b"
  spaced_b | " b"
  c        | "c"
  upper_c  | "C"
  d        | "d"
  empty    | ""
}

fn circling_rows(table: CleanTable, rules: Rules) -> List<Row> {
  audit = Audit(table.rows(), rules)
  positions = List.filled_by(audit.rows.size, at => at)
  positions.filter(at => audit.ends[at] is :circles).map(at => audit.rows[at])
}

test "approving every proposal at once works, leaves none, and leaves each circle alone" (
  pairs: List<(Word, Word)>,
  rules: Rules,
) {
  source = "T = \{{pairs.map(((key, value)) => "'{key.text}': '{value.text}'").join(", ")}}"
  original = replay.run(source).tables[0]
  before = CleanTable(original)
  drafted = header + draft_for(before, rules)
  expect approvals.parse(drafted) == []

  proposals = drafted.lines().filter(line => line.starts_with("no ") and not line.ends_with("?"))
  approved = approvals.parse(proposals.map(line => "yes{line.trim_prefix("no")}").join("\n"))
  after = CleanTable(original, approved.map(approval => approval.change))

  expect draft_for(after, rules)
    .lines()
    .all(line => not line.starts_with("no ") or line.ends_with("?"))
  expect circling_rows(after, rules) == circling_rows(before, rules)
}
