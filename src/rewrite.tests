import ./approvals

// Rewrites every table of strings, or else `only` the one that's named.
fn copy_bytes(source: [u8], approved: Str = "", only: Str = "", trusts: Bool = false) -> List<u8> {
  replayed = replay.run(source).tables
  chosen = replayed.filter(found => {
    if only.is_empty() { found.has_plain_entries() } else { found.name() == only }
  })

  tables = chosen.map(original => {
    own = approvals.parse(approved).filter(each => each.table_name == original.name())
    CleanTable(original, own.map(each => each.change))
  })

  script_copy(source, replayed, tables, trusts)
}

fn rewritten(source: Str, approved: Str = "", only: Str = "", trusts: Bool = false) -> Text {
  copy_bytes(source, approved, only, trusts).into_text() else panic("the copy isn't UTF-8")
}

test "a table takes the place of its last statement, with the comments of all of them" {
  source = """
    # about the script

    # Kent
    T = \{'b': '1'}  # faint,
                    # and torn

    x   =   1  # other code
    # heading

    T['a'] = '2'  # checked,
                  # twice

    # the end
    """

  expect rewritten(source) == """
    # about the script

    x   =   1  # other code
    # Kent
    # heading
    T = \{
        # checked,
        # twice
        "a": "2",
        # faint,
        # and torn
        "b": "1",
    }

    # the end
    """
}

test "tables that end on one line are written in their statements' order" {
  (a, b) = ("A = \{\n    \"k\": \"v\",\n}\n", "B = \{\n    \"k\": \"v\",\n}\n")
  expect rewritten("A = \{}\nB = \{}\nB['k'] = A['k'] = 'v'\n") == a + b
  expect rewritten("A = \{}\nB = \{}\nB['k'] = 'v'; A['k'] = 'v'\n") == b + a
}

test "named strings are written out, and a table keeps all of its names" {
  expect rewritten("W = 'v'\nA = \{W: W}\nB = A\n") == "W = 'v'\nA = B = \{\n    \"v\": \"v\",\n}\n"
}

test "a table that's left out stays as it was, and is refused if its answers would change" {
  rest = each("U = T | \{'b':'2'}", "U = dict(T)\nfor k in 'bc': U[k] = k")
  source = "T = dict(a='1')\n{rest}"
  expect rewritten(source, only: "T") == "T = \{\n    \"a\": \"1\",\n}\n{rest}"
  change = each(`"a": "2"`, `"A": "1"`, "remove")
  expect rewritten(source, "yes T \"a\": \"1\" => {change}", only: "T") fails :changes_left_out("U")
}

test "the last check notices any difference in the copy" {
  replayed = replay.run("T = ALIAS = dict(a='1')").tables
  tables = [CleanTable(replayed[0])]
  check_answers("ALIAS = T = \{'a': '1'}", replayed, tables, false)
  wrong = each(
    "T = \{",
    "T = dict(a='1')",
    "T = ALIAS = \{}",
    "T = ALIAS = dict(a='2')",
    "T = ALIAS = dict(a='1', b='1')",
    "T = ALIAS = dict(a='1', **more)",
  )
  expect check_answers(wrong, replayed, tables, true) fails :reads_back_differently
}
