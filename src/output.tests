import ./approvals
import ./changes { Change, Pair }
import ./dictionary { Value }

fn clean_tables(source: Str) -> List<CleanTable> {
  replay.run(source).tables.map(original => CleanTable(original))
}

fn cleaned(source: Str) -> Text { python_file(clean_tables(source), false) }

const untidy = """
  # Kent, 1881
  T = ALIAS = \{
    "smth": "Smith",  # page 4
    # faint
    "Carter": "Carrier",  # Ann's guess
    "ag lab": "Labourer",
    "gone": "x",  # a blot
  }
  T["Carter"] = "Carman"  # checked
  del T["gone"]
  """

test "the table is sorted, with its comments and the entries that lost" {
  expect cleaned(untidy) == header + """

    # Kent, 1881
    # removed: "gone": "x" (line 7)  # a blot
    T = ALIAS = \{
        "ag lab": "Labourer",
        # overridden: "Carter": "Carrier" (line 5)  # faint  # Ann's guess
        "Carter": "Carman",  # checked
        "smth": "Smith",  # page 4
    }

    """
}

test "an entry that lost or was removed takes all of a continued comment with it" {
  source = """
    T = \{
      "a": "1",  # faint,
                 # and torn
      "b": "2",  # a blot,
                 # or a stain
    }
    T["a"] = "3"  # checked,
                  # twice
    del T["b"]
    """

  expect cleaned(source) == header + """

    # removed: "b": "2" (line 4)  # a blot,  # or a stain
    T = \{
        # checked,
        # twice
        # overridden: "a": "1" (line 2)  # faint,  # and torn
        "a": "3",
    }

    """
  expect cleaned(cleaned(source)) == cleaned(source)
}

test "cleaning a clean table changes nothing" { expect cleaned(cleaned(untidy)) == cleaned(untidy) }

test "any text is written so that Python reads it back" (pairs: List<(Text, Text)>) {
  source = "T = \{{pairs.map(((key, value)) => "{quoted(key)}: {quoted(value)}").join(", ")}}"
  read = clean_tables(cleaned(source))[0].entries
  expect Map.of_pairs(read.map((key, entry) => (key, entry.value)))
    == Map.of(pairs, ((key, value)) => (key, Value.plain(value)))
}

test "a comment that names an encoding doesn't change how the file is read" {
  expect cleaned("\n\n# coding: latin-1\nT = \{'é': 'é'}").contains(`"é": "é"`)
}

test "a table in doubt isn't written, and trust only covers code that's given the table" {
  exposed = clean_tables("T = dict(a='1'); use(T)")
  expect python_file(exposed, false) fails :in_doubt("T", Doubt { line: 1, reason: :exposed })
  expect python_file(exposed, true).contains(`"a": "1"`)
  expect python_file(clean_tables("T = dict(a='1'); T.popitem()"), true) fails :in_doubt(_, _)
}

test "an entry that's assumed to carry on isn't written in any table that it reaches" {
  use = each("U = T", "U = T.copy()", "U = \{}; U |= T", "U = \{}; U = T", "T = \{**T}; U = T")
  tables = clean_tables("T = dict(a='1')\nT = dict(load())\n{use}; del T")
  expect python_file(tables, true) fails :in_doubt("U", Doubt { line: 2, reason: :unknown_source })
}

test "the last check notices any difference" {
  tables = clean_tables("T = dict(a='1')")
  expect reads_back("T = \{'a': '1'}", tables)
  wrong = each(
    "",
    "T = \{",
    "T = \{}",
    "U = dict(a='1')",
    "T = dict(a='2')",
    "T = dict(b='1')",
    "T = dict(a='1', b='1')",
    "T = dict(a='1', b=1)",
  )
  expect not reads_back(wrong, tables)
}

test "an entry that a volunteer removed leaves its comments behind" {
  removal = Change { from: Pair { key: "smth", value: "Smith" }, to: none }
  text = python_file([CleanTable(replay.run(untidy).tables[0], [removal])], false)
  expect text.contains("# removed with approval: \"smth\": \"Smith\" (line 3)  # page 4\nT = ")
  expect not text.contains("    \"smth\"")
}

// Returns what follows the header.
fn without_notes(source: Str, approved: Str = "") -> Text {
  changes = approvals.parse(approved).map(each => each.change)
  text = python_file([CleanTable(replay.run(source).tables[0], changes)], false, :only_for_comments)
  text.strip_prefix("{header}\n") else panic("there's no header")
}

const three_approvals = """
  yes T "A": "1" => "a": "1"
  yes T "B": "2" => "b": "2"
  yes T "c": "3" => remove
  """

test "all five kinds of note can be left out" {
  source =
    "T = dict(a='0', A='0', B='0', c='0', d='0')\nT.update(a='1', A='1', B='2', c='3')\ndel T['d']"
  expect without_notes(source, three_approvals)
    == "T = \{\n    \"a\": \"1\",\n    \"b\": \"2\",\n}\n"
}

test "the note of an entry that lost or was removed stays if it holds a comment" {
  expect "{header}\n{without_notes(untidy)}" == cleaned(untidy)
}

test "so does that of one that's merged or removed with approval, but not the notes inside it" {
  source = """
    T = dict(a='1', A='0', B='0', c='0')
    # faint
    T['A'] = '1'
    T['B'] = '2'  # torn
    T['c'] = '3'  # a blot
    """

  expect without_notes(source, three_approvals) == """
    # removed with approval: "c": "3" (line 5)  # a blot
    T = \{
        # merged with approval: "A": "1" (line 3)  # faint
        "a": "1",
        "b": "2",  # torn
    }

    """
}

test "an approval doesn't lose the comment of an entry that had been overridden" {
  source = """
    T = \{'A': '0'}  # faint
    T['B'] = '0'  # torn
    T['c'] = '0'  # a blot
    T.update(a='1', A='1', B='2', c='3')
    """

  expect without_notes(source, three_approvals) == """
    # removed with approval: "c": "3" (line 4)  # overridden: "c": "0" (line 3)  # a blot
    T = \{
        # merged with approval: "A": "1" (line 4)  # overridden: "A": "0" (line 1)  # faint
        "a": "1",
        # overridden: "B": "0" (line 2)  # torn
        "b": "2",
    }

    """
}

test "an earlier run's notes stay, even if their entry then loses" {
  earlier = cleaned("T = dict(a='1', b='1')\nT['a'] = '2'\ndel T['b']")
  expect "{header}\n{without_notes(earlier)}" == earlier
  expect without_notes("{earlier}T['a'] = '3'") == """
    # removed: "b": "1" (line 1)
    T = \{
        # overridden: "a": "2" (line 7)  # overridden: "a": "1" (line 1)
        "a": "3",
    }

    """
}
