import ./approvals
import ./replay

fn cleaned(source: Str, approved: Str) -> CleanTable {
  CleanTable(replay.run(source).tables[0], approvals.parse(approved).map(each => each.change))
}

test "an entry that's merged leaves its comments in a note above its twin" {
  approved = """
    yes T "A": "1" => "a": "1"
    yes T "a ": "1" => "a": "1"
    """

  table = cleaned("T = \{'A': '1'}  # faint\nT['a '] = '1'  # torn", approved)
  expect above_keys(table, Selection {})["a"] == [
    `# changed with approval: "A": "1" (line 1)`,
    `# merged with approval: "a ": "1" (line 2)  # torn`,
  ]
}
