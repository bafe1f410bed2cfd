import ./approvals
import ./breakage { Removal }

// Rewrites every table of strings, or else `only` the one that's named.
fn copy_bytes(
  source: [u8],
  approved: Str = "",
  only: Str = "",
  trusts: Bool = false,
  notes: Notes = :everywhere,
) -> List<u8> {
  replayed = replay.run(source).tables
  chosen = replayed.filter(found => {
    if only.is_empty() { found.has_plain_entries() } else { found.name() == only }
  })

  tables = chosen.map(original => {
    own = approvals.parse(approved).filter(each => each.table_name == original.name())
    CleanTable(original, own.map(each => each.change))
  })

  left_out = replayed.filter(found => not chosen.any(each => each.names == found.names))
  script_copy(source, tables, left_out, trusts, notes)
}

fn rewritten(source: Str, approved: Str = "", only: Str = "", trusts: Bool = false) -> Text {
  copy_bytes(source, approved, only, trusts).into_text() else panic("the copy isn't UTF-8")
}

test "a table takes the place of its last statement, with the comments of all of them" {
  source = """
    # about the script

    # Kent
    T = \{'b': '1'}  # faint,
                    # and torn

    x   =   1  # other code
    # heading

    T['a'] = '2'  # checked,
                  # twice

    # the end
    """

  expect rewritten(source) == """
    # about the script

    x   =   1  # other code
    # Kent
    # heading
    T = \{
        # checked,
        # twice
        "a": "2",
        # faint,
        # and torn
        "b": "1",
    }

    # the end
    """
}

test "tables that end on one line are written in their statements' order" {
  (a, b) = ("A = \{\n    \"k\": \"v\",\n}\n", "B = \{\n    \"k\": \"v\",\n}\n")
  expect rewritten("A = \{}\nB = \{}\nB['k'] = A['k'] = 'v'\n") == a + b
  expect rewritten("A = \{}\nB = \{}\nB['k'] = 'v'; A['k'] = 'v'\n") == b + a
}

test "named strings are written out, and a table keeps all of its names" {
  expect rewritten("W = 'v'\nA = \{W: W}\nB = A\n") == "W = 'v'\nA = B = \{\n    \"v\": \"v\",\n}\n"
}

test "a table that's left out stays as it was, and is refused if its answers would change" {
  rest = each("U = T | \{'b':'2'}", "U = dict(T)\nfor k in 'bc': U[k] = k")
  source = "T = dict(a='1')\n{rest}"
  expect rewritten(source, only: "T") == "T = \{\n    \"a\": \"1\",\n}\n{rest}"
  change = each(`"a": "2"`, `"A": "1"`, "remove")
  expect rewritten(source, "yes T \"a\": \"1\" => {change}", only: "T") fails :changes_left_out("U")
}

test "the last check notices any difference in the copy" {
  replayed = replay.run("T = ALIAS = dict(a='1')").tables
  tables = [CleanTable(replayed[0])]
  check_answers("ALIAS = T = \{'a': '1'}", tables, [], false)
  wrong = each(
    "T = \{",
    "T = dict(a='1')",
    "T = ALIAS = \{}",
    "T = ALIAS = dict(a='2')",
    "T = ALIAS = dict(a='1', b='1')",
    "T = ALIAS = dict(a='1', **more)",
  )
  expect check_answers(wrong, tables, [], true) fails :reads_back_differently
}

const kent = """
  # Kent
  K = \{
      "a": "1",  # folio 12
      "B": "2",
  }

  """

// Returns what follows K in the copy of a script that begins with it.
fn after_kent(rest: Str, approved: Str = "", only: Str = "") -> Text {
  rewritten(kent + rest, approved, only).cut_text("}\n").1 else panic("K wasn't written")
}

test "a kept merge stands for its keys and comments, whether or not its source is audited" {
  expect after_kent("T = K.copy()", only: each("", "T")) == "T = \{\n    **K,\n}\n"
  expect after_kent("E = \{}\nT = E | K") == "E = \{}\nT = \{\n    **E,\n    **K,\n}\n"
}

test "a key is written out if the table's own statements have an entry for it" {
  expect after_kent("T = \{'a': '0', **K}  # mine\nT['B'] = '2'") == """
    T = \{
        **K,
        # overridden: "a": "0" (line 6)  # mine
        "a": "1",  # folio 12
        "B": "2",
    }

    """
}

test "a merge that isn't kept is written out, but for the keys that a kept one gives" {
  expect after_kent("# Essex\nE = dict(a='1', B='3')\nT = K | E\ndel E") == """
    # Essex
    E = dict(a='1', B='3')
    # Essex
    T = \{
        **K,
        "B": "3",
    }
    del E
    """
}

test "keys that the merges give and the table lacks are deleted, in order" {
  expect after_kent("T = U = dict(K, c='3')\ndel T['c'], T['B'], T['a']\n") == """
    # removed: "c": "3" (line 6)
    T = U = \{
        **K,
    }
    del T["a"]
    del T["B"]

    """
}

test "an approval for a merge's source doesn't reach the table" {
  expect after_kent("T = dict(K)", `yes K "a": "1" => "z": "1"`) == """
    T = \{
        **K,
        "a": "1",  # folio 12
    }
    del T["z"]

    """
}

test "an entry that's removed with approval has a note only if the table had one of its own" {
  removal = `yes T "a": "1" => remove`
  table = "T = \{\n    **K,\n}\ndel T[\"a\"]\n"
  expect after_kent("T = dict(K)", removal) == table
  expect after_kent("T = \{'a': '0', **K}  # mine", removal)
    == `# removed with approval: "a": "1" (line 3)  # overridden: "a": "0" (line 6)  # mine`
      + "  # folio 12\n{table}"
}

test "an entry of the table's own is written out under the key that an approval gives it" {
  expect after_kent("T = dict(K, A='1')  # mine", `yes T "A": "1" => "a": "1"`) == """
    T = \{
        **K,
        # merged with approval: "A": "1" (line 6)  # mine
        "a": "1",  # folio 12
    }

    """
}

test "a merge can't come before the place where its source would be written" {
  expect after_kent("T = dict(K)\nALIAS = K") fails :breaks_script(:merges_too_soon(6, "K", 7))
  expect after_kent("T = dict(K)\nALIAS = K\nT |= \{}") == "T = \{\n    **K,\n}\n"
}

test "an approval can't take away a key that a statement which stays has to remove" {
  approval = `yes K "a": "1" => remove`
  removal = each("del U['a']", "U.pop('a')")
  expect after_kent(
    "U = dict(K)\n{removal}{each("", "\ndel U")}",
    approval,
    only: "K",
  ) fails :breaks_script(:removes_missing(Removal { line: 7, key: "a", dictionary_name: "U" }))

  harmless =
    each("U = dict(K)\nU.pop('a', None)", "U = dict(K, a='2')\n{removal}", "U = \{}\n{removal}")
  expect after_kent(harmless, approval, only: "K") == harmless
}

fn refusal_of(source: Str) -> Refusal? {
  _ = rewritten(source) catch Refusal(found) { return found }
  none
}

test "a comment can't be moved to where it would declare an encoding" {
  (source, line) = each(
    ("T = \{}\n# coding: Booth\n\nT['é'] = '1'", 2),
    ("T = \{}\n# coding: latin-1\nx = 1\nT['é'] = '1'", 2),
    ("#!/bin/python\nT = \{}\nT['a'] = '1'  # coding=latin-1\nT.clear()", 3),
    ("\u{feff}T = \{}\n# coding: latin-1\n\nT['a'] = '1'", 2),
  )
  expect refusal_of(source) == :breaks_script(:changes_encoding(line))
}

test "a declaration stays where it is, and later ones are just comments" {
  start = "#!/bin/python\n# coding: latin-1\n"
  expect copy_bytes(concat([start, "# coding: Booth\nT = \{'", [0xe9], `': '\u0153'}`]))
    == concat([start, "# coding: Booth\nT = \{\n    \"", [0xe9], `": "\u0153",`, "\n}\n"])
}

test "a comment that no table carries isn't dropped with its statement" {
  expect rewritten("T = dict(a='1')  # why\nT.clear() \\\n;  # why") fails :breaks_script(
    :loses_comment(3)
  )
}

fn without_notes(source: Str, approved: Str = "") -> Text {
  copy_bytes(source, approved, notes: :only_for_comments).into_text()
    else panic("the copy isn't UTF-8")
}

test "a copy without notes loses no comment, and gives none to another entry" {
  source = """
    T = \{
      'a': '1',  # faint,
                 # and torn
      'b': '1',  # a blot
      'c': '1',
    }
    # checked
    T.update(a='2', c='2')
    del T['b']
    """

  expect without_notes(source) == """
    # removed: "b": "1" (line 4)  # a blot
    T = \{
        # checked
        # overridden: "a": "1" (line 2)  # faint,  # and torn
        "a": "2",
        # checked
        "c": "2",
    }

    """
}

test "a key of the table's own is written beside its merge, even once it has no note" {
  expect without_notes("{kent}T = \{'B': '0', **K}")
    == "{kent}T = \{\n    **K,\n    \"B\": \"2\",\n}\n"
}

test "a note that would declare an encoding is refused, even if it's to be left out" {
  source = "T = \{'a': '1'}\nT['coding: Booth'] = '2'\ndel T['coding: Booth']"
  expect rewritten(source) fails :breaks_script(:changes_encoding(2))
  expect without_notes(source) fails :breaks_script(:changes_encoding(2))
}

test "the notes above the first table stay if they keep a comment from declaring an encoding" {
  (start, comment) = (each("", "#!/bin/python\n"), each("# coding: Booth", "# coding: latin-1"))
  source = """
    {start}T = dict(a='1', b='1', é='1')
    T['c'] = '1'  {comment}
    T['é'] = '2'
    del T['a'], T['b'], T['c']
    U = dict(a='1')
    del U['a']
    """

  line = start.lines().size + 1
  expect without_notes(source) == """
    {start}# removed: "a": "1" (line {line})
    # removed: "b": "1" (line {line})
    # removed: "c": "1" (line {line + 1})  {comment}
    T = \{
        "é": "2",
    }
    U = \{
    }

    """
}
