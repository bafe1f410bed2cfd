// The tests of the whole command are in command/, by subject, and share these helpers.
import server/scenarios { CommandResult, read_file, run_command, write_file }

// Runs the real main on a simulated machine, whose census.py is this script.
pub fn with_script(source: Str, scene: fn()) {
  scenarios.run(main, autostart: false, files: [("census.py", source)], scene)
}

pub fn refusal(message: Str) -> CommandResult {
  CommandResult { exit_code: 2, stderr: "spelling-audit: {message}\n" }
}

// Returns a clean file without its header.
pub fn after_header(path: Str) -> Text {
  (read_file(path) else panic("not saved")).cut_text("\n\n").1 else panic("no header")
}

test "a table with nothing wrong" with scenarios {
  with_script(`T = {"ag lab": "Farm Hand"}`, () => {
    expect run_command("census.py") == CommandResult { stdout: "T: 1 key, no problems\n" }
  })
}

test "a script that's missing or isn't Python" with scenarios {
  with_script("\nT = \{", () => {
    expect run_command("x.py") == refusal(`"x.py": no such file or folder`)
    expect run_command("census.py")
      == refusal("the script isn't valid Python: line 2: '\{' was never closed")
  })
}

test "a finding makes the exit code 1" with scenarios {
  with_script(`T = {"a": "1", "a": "2"}`, () => {
    outcome = run_command("census.py")
    expect outcome.exit_code == 1
    expect outcome.stdout.contains(`"a": "2" (line 1) overrides "1" (line 1)`)
  })
}

test "every table is audited unless some are named, and what's left out is listed" with scenarios {
  source = """
    A = ALIAS = \{"a": "1"}
    B = \{"b": "2"}
    counts = \{}
    def parish(): return \{"c": "3"}
    """

  with_script(source, () => {
    expect run_command("census.py").stdout == """
      A = ALIAS: 1 key, no problems

      B: 1 key, no problems

      Not audited (2)
        counts has no entries of plain strings
        the dictionary on line 4 isn't a top-level table

      """
    expect run_command("census.py -t ALIAS").stdout == "A = ALIAS: 1 key, no problems\n"
    expect run_command("census.py -t C")
      == refusal("the script has no top-level dictionary named C")
  })
}

test "a script with no table isn't passed as clean" with scenarios {
  (source, listed) = each(
    ("count = 0", ""),
    ("counts = \{}", "Not audited (1)\n  counts has no entries of plain strings\n\n"),
    (
      "OCC = OrderedDict(rows)",
      "Not audited (1)\n  OCC is filled by code that can't be replayed (line 1)\n\n",
    ),
  )
  with_script(source, () => {
    stderr = "{listed}spelling-audit: the script has no top-level table of strings\n"
    expect run_command("census.py") == CommandResult { exit_code: 2, stderr }
  })
}

test "a table in doubt is reported and not saved" with scenarios {
  with_script(`T = {"a": "1"}; use(T)`, () => {
    outcome = run_command("census.py --out clean.py")
    expect outcome.exit_code == 2 and outcome.stdout.contains("line 1: other code")
    expect outcome.stderr.contains("--trust-other-code") and read_file("clean.py") is none
    expect run_command("census.py --out clean.py --trust-other-code").exit_code == 1
    expect read_file("clean.py") is not none
  })
}

test "the rules are options" with scenarios {
  with_script(`T = {"AG  LAB": "Farm Hand"}`, () => {
    expect run_command("census.py").stdout.contains(`would be "ag lab"`)
    expect run_command("census.py --case keep").stdout.contains(`would be "AG LAB"`)
    expect run_command("census.py --case upper --spacing trim").exit_code == 0
  })
}

test "a table that begins as a comprehension is audited, in doubt" with scenarios {
  start = """
    RAW = \{"ag lab": "Labourer"}
    OCC = \{k.lower(): v for k, v in RAW.items()}

    """

  with_script(start + "OCC['smth'] = 'Smyth'\nOCC['smth'] = 'Smith'\n", () => {
    stdout = """
      RAW: 1 key, no problems

      OCC: 1 key

      Lines that put this report in doubt (1)
        line 2: entries come from something that only running the script would show

      Overridden entries (1)
        "smth": "Smith" (line 4) overrides "Smyth" (line 3)

      """
    expect run_command("census.py") == CommandResult { exit_code: 1, stdout }

    write_file("start.py", start)
    alone = """
      OCC: 0 keys

      Lines that put this report in doubt (1)
        line 2: entries come from something that only running the script would show

      """
    expect run_command("start.py --table OCC") == CommandResult { exit_code: 1, stdout: alone }
  })
}

test "a table that begins as a defaultdict isn't saved, even on trust" with scenarios {
  source = """
    from collections import defaultdict
    OCC = defaultdict(str)
    OCC["smth"] = "Smith"
    """

  with_script(source, () => {
    doubt = "line 2: entries come from something that only running the script would show"
    expect run_command("census.py --out clean.py --trust-other-code") == CommandResult {
      ..refusal("no table was written: OCC, {doubt}"),
      stdout: "OCC: 1 key\n\nLines that put this report in doubt (1)\n  {doubt}\n",
    }

    expect read_file("clean.py") is none
  })
}

test "a dictionary that's filled by other code is listed as such" with scenarios {
  source = """
    RAW = \{"ag lab": "Labourer"}
    OCC = \{k.lower(): v for k, v in RAW.items()}
    import collections
    OLD = collections.OrderedDict([("smth", "Smyth"), ("smth", "Smith")])
    WIDTHS = \{"occ": 30}
    TIDY = \{}
    for k, v in RAW.items():
        TIDY[k.strip()] = v
    """

  with_script(source, () => {
    stdout = """
      RAW: 1 key, no problems

      Not audited (4)
        OCC is filled by code that can't be replayed (line 2)
        OLD is filled by code that can't be replayed (line 4)
        WIDTHS has no entries of plain strings
        TIDY is filled by code that can't be replayed (line 8)

      """
    expect run_command("census.py") == CommandResult { stdout }
  })
}

test "an unknown name that's given entries is listed, and the rest is saved" with scenarios {
  source = """
    from kent import OCC
    SEX = \{"m": "Male"}
    OCC["smth"] = "Smyth"
    OCC["smth"] = "Smith"
    counts = \{}
    """

  with_script(source, () => {
    stdout = """
      SEX: 1 key, no problems

      Not audited (2)
        counts has no entries of plain strings
        OCC is given entries, but isn't a known table (line 3)

      """
    expect run_command("census.py --out clean.py") == CommandResult { stdout }
    expect read_file("clean.py") is some(text)
      and text.ends_with("\nSEX = \{\n    \"m\": \"Male\",\n}\n")
  })
}

test "an entry that isn't a plain string wins, and ends a chain" with scenarios {
  source = """
    T = \{
        "do": "Ditto",
        "do": "Labourer",
        "do": None,
        "dto": "do",
    }
    """

  with_script(source, () => {
    stdout = """
      T: 2 keys

      Lines that put this report in doubt (1)
        line 4: a key or a value isn't a plain string

      Overridden entries (2)
        "do": <not a plain string> (line 4) overrides "Ditto" (line 2)
        "do": <not a plain string> (line 4) overrides "Labourer" (line 3)

      """
    expect run_command("census.py") == CommandResult { exit_code: 1, stdout }
    expect run_command("census.py --suggest ok.txt").exit_code == 1
    expect read_file("ok.txt") == suggestions.header
  })
}

test "an entry that isn't a plain string is overridden, and outlasts a default" with scenarios {
  source = """
    T = \{
        "do": None,
        "Blank": None,
    }
    T["do"] = "Labourer"
    T.setdefault("Blank", "Unknown")
    T["dto"] = "do"
    """

  with_script(source, () => {
    stdout = """
      T: 3 keys

      Lines that put this report in doubt (2)
        line 2: a key or a value isn't a plain string
        line 3: a key or a value isn't a plain string

      Overridden entries (2)
        "Blank": <not a plain string> (line 3) overrides "Unknown" (line 6)
        "do": "Labourer" (line 5) overrides <not a plain string> (line 2)

      Chains (1)
        "dto" (line 7) -> "do" (line 5) -> "Labourer"

      """
    expect run_command("census.py --out clean.py") == CommandResult {
      ..refusal("no table was written: T, line 2: a key or a value isn't a plain string"),
      stdout,
    }

    expect read_file("clean.py") is none
  })
}

test "a table that's rebuilt under its own name is still audited" with scenarios {
  source = """
    OCC = \{
        "smth": "Smyth",
        "smth": "Smith",
        "carter": "Carman",
        "carman": "Carter",
    }
    OCC = \{k.lower(): v for k, v in OCC.items()}
    """

  with_script(source, () => {
    stdout = """
      OCC: 3 keys

      Lines that put this report in doubt (1)
        line 7: entries come from something that only running the script would show

      Overridden entries (1)
        "smth": "Smith" (line 3) overrides "Smyth" (line 2)

      Circles (1)
        "carman" (line 5) -> "carter" (line 4) -> "carman"

      """
    expect run_command("census.py") == CommandResult { exit_code: 1, stdout }
  })
}

test "an entry that carries on can be overridden, removed or chained to" with scenarios {
  source = """
    OCC = \{"ag lab": "Labourer", "smth": "Smyth", "do": "Ditto"}
    OCC = dict(sorted(OCC.items()))
    OCC["smth"] = "Smith"
    OCC["farm lab"] = "ag lab"
    del OCC["do"]
    """

  with_script(source, () => {
    stdout = """
      OCC: 3 keys

      Lines that put this report in doubt (1)
        line 2: entries come from something that only running the script would show

      Overridden entries (2)
        "do": "Ditto" (line 1) is removed by line 5
        "smth": "Smith" (line 3) overrides "Smyth" (line 1)

      Chains (1)
        "farm lab" (line 4) -> "ag lab" (line 1) -> "Labourer"

      """
    expect run_command("census.py") == CommandResult { exit_code: 1, stdout }
  })
}

test "an entry that's assumed to carry on isn't saved, even on trust" with scenarios {
  source = """
    from collections import defaultdict
    OCC = \{"smth": "Smith"}
    OCC = defaultdict(str, OCC)
    """

  with_script(source, () => {
    doubt = "line 3: entries come from something that only running the script would show"
    stdout = """
      OCC: 1 key

      Lines that put this report in doubt (2)
        {doubt}
        line 3: other code is given the table, and could change it

      """
    expect run_command("census.py --out clean.py --trust-other-code")
      == CommandResult { ..refusal("no table was written: OCC, {doubt}"), stdout }
    expect read_file("clean.py") is none
  })
}

test "a table carries on in a dictionary that a loop filled" with scenarios {
  source = """
    OCC = \{"smth": "Smyth", "smth": "Smith"}
    TIDY = \{}
    for k, v in OCC.items():
        TIDY[k.strip()] = v
    OCC = TIDY
    """

  with_script(source, () => {
    stdout = """
      OCC = TIDY: 1 key

      Lines that put this report in doubt (1)
        line 4: code that can't be replayed changes or replaces the table

      Overridden entries (1)
        "smth": "Smith" (line 1) overrides "Smyth" (line 1)

      """
    expect run_command("census.py") == CommandResult { exit_code: 1, stdout }
  })
}

test "a rebuilt table has the doubts of both, and the second's entries win" with scenarios {
  source = """
    from kent import load
    OCC = \{"do": None, "smth": "Smyth", "ag lab": "Labourer"}
    OCC = \{**load(), "smth": "Smith"}
    """

  with_script(source, () => {
    stdout = """
      OCC: 3 keys

      Lines that put this report in doubt (2)
        line 2: a key or a value isn't a plain string
        line 3: entries come from something that only running the script would show

      Overridden entries (1)
        "smth": "Smith" (line 3) overrides "Smyth" (line 2)

      """
    expect run_command("census.py") == CommandResult { exit_code: 1, stdout }
  })
}

test "a key that the second dictionary removed doesn't carry on" with scenarios {
  source = """
    from kent import load
    OCC = \{"do": "Ditto", "smth": "Smith"}
    NEW = OCC.copy()
    del NEW["do"]
    NEW.update(load())
    OCC["ag lab"] = "Labourer"
    OCC = NEW
    """

  with_script(source, () => {
    stdout = """
      OCC = NEW: 2 keys

      Lines that put this report in doubt (1)
        line 5: entries come from something that only running the script would show

      Overridden entries (1)
        "do": "Ditto" (line 2) is removed by line 4

      """
    expect run_command("census.py") == CommandResult { exit_code: 1, stdout }
  })
}

test "a known dictionary removes a rebuilt table's entries and doubts" with scenarios {
  source = """
    OCC = \{"ag lab": "Labourer", "smth": "Smyth"}
    OCC = \{k.lower(): v for k, v in OCC.items()}
    OCC = \{"smth": "Smith"}
    """

  with_script(source, () => {
    stdout = """
      OCC: 1 key

      Overridden entries (2)
        "ag lab": "Labourer" (line 1) is removed by line 3
        "smth": "Smith" (line 3) overrides "Smyth" (line 1)

      """
    expect run_command("census.py --out clean.py") == CommandResult { exit_code: 1, stdout }
    expect run_command("clean.py") == CommandResult { stdout: "OCC: 1 key, no problems\n" }
  })
}

test "tables that a loop changes aren't saved, even on trust" with scenarios {
  source = """
    KENT = \{"ag lab": "Labourer"}
    ESSEX = \{"smth": "Smith"}
    for t in (KENT, ESSEX):
        t["do"] = "Ditto"
    column.map(KENT)
    """

  with_script(source, () => {
    doubt = "line 3: code that can't be replayed changes or replaces the table"
    stdout = """
      KENT: 1 key

      Lines that put this report in doubt (2)
        {doubt}
        line 5: other code is given the table, and could change it

      ESSEX: 1 key

      Lines that put this report in doubt (1)
        {doubt}

      """
    expect run_command("census.py --out clean.py --trust-other-code")
      == CommandResult { ..refusal("no table was written: KENT, {doubt}"), stdout }
    expect run_command("census.py --out clean.py --trust-other-code --table ESSEX").exit_code == 2
    expect read_file("clean.py") is none
  })
}

test "a dict(...) of strings inside a block is listed" with scenarios {
  source = """
    KENT = \{"ag lab": "Labourer"}
    for t in [KENT]:
        print(t.get("do"), len(t))
    if essex:
        U = dict(smth="Smith")
        V = KENT | U
        row = dict(age=3)
    """

  with_script(source, () => {
    stdout = """
      KENT: 1 key

      Lines that put this report in doubt (1)
        line 2: other code is given the table, and could change it

      Not audited (1)
        the dictionary on line 5 isn't a top-level table

      """
    expect run_command("census.py --out clean.py --trust-other-code")
      == CommandResult { exit_code: 1, stdout }
  })
}

test "what a table took in doesn't follow a scratch name into another table" with scenarios {
  source = """
    page = \{"smth": "Smith", "do": "Ditto"}  # folio 4
    OCC = dict(page)
    page = \{"do": "Dorset"}
    PLACES = dict(page)
    del page

    """

  with_script(source, () => {
    expect run_command("census.py --out clean.py")
      == CommandResult { stdout: "OCC: 2 keys, no problems\n\nPLACES: 1 key, no problems\n" }
    expect after_header("clean.py") == """
      OCC = \{
          "do": "Ditto",  # folio 4
          "smth": "Smith",  # folio 4
      }

      PLACES = \{
          "do": "Dorset",
      }

      """
  })
}

test "a scratch name's own table still shows all that the name has had" with scenarios {
  source = """
    OCC = \{}
    PLACES = \{}
    page = \{"smth": "Smyth", "smth": "Smith"}
    OCC.update(page)
    page = \{"knt": "Kant"}
    page = \{**page, "knt": "Kent"}
    PLACES |= page

    """

  stdout = """
    OCC: 1 key

    Overridden entries (1)
      "smth": "Smith" (line 3) overrides "Smyth" (line 3)

    PLACES: 1 key

    Overridden entries (1)
      "knt": "Kent" (line 6) overrides "Kant" (line 5)

    page: 1 key

    Overridden entries (3)
      "knt": "Kent" (line 6) overrides "Kant" (line 5)
      "smth": "Smyth" (line 3) is removed by line 5
      "smth": "Smith" (line 3) is removed by line 5

    """

  with_script(source, () => {
    expect run_command("census.py") == CommandResult { exit_code: 1, stdout }
  })
}

test "a merge that's kept doesn't stand for what an earlier page brought" with scenarios {
  source = """
    # folio 4
    page = \{"smth": "Smyth", "smth": "Smith"}
    OCC = dict(page)
    page = \{"bkr": "Baker"}
    OCC.update(page)

    """

  with_script(source, () => {
    expect run_command("census.py --rewrite new.py").exit_code == 1
    expect read_file("new.py") is some(text) and text.ends_with("""
      }
      # folio 4
      OCC = \{
          **page,
          # overridden: "smth": "Smyth" (line 2)
          "smth": "Smith",
      }

      """)
  })
}

test "a table that's used and then deleted is listed" with scenarios {
  source = """
    PLACES = \{"knt": "Kent"}
    RAW = \{"smth": "Smyth", "smth": "Smith"}
    print(RAW["smth"])
    del RAW

    """

  with_script(source, () => {
    stdout = "PLACES: 1 key, no problems\n\nNot audited (1)\n  RAW is deleted (line 4)\n"
    expect run_command("census.py") == CommandResult { stdout }
    expect run_command("census.py --out clean.py") == CommandResult { stdout }
    expect run_command("census.py -t PLACES").stdout == "PLACES: 1 key, no problems\n"
  })
}

test "deleted tables are listed last, by their last names, unless they were merged" with scenarios {
  source = """
    OCC = \{"smth": "Smyth", "smth": "Smith"}
    print(OCC["smth"])
    del OCC
    page = \{"bkr": "Baker"}
    OCC = dict(page)
    del page
    OLD = \{"do": "Ditto"}
    LAST = OLD
    del OLD
    del LAST
    AGES = \{"infant": 0}

    """

  stdout = """
    OCC: 1 key, no problems

    Not audited (3)
      AGES has no entries of plain strings
      OCC is deleted (line 3)
      LAST is deleted (line 10)

    """

  with_script(source, () => { expect run_command("census.py") == CommandResult { stdout } })
}

test "a script whose only table is deleted says so" with scenarios {
  with_script("RAW = dict(a='1')\ndel RAW", () => {
    listed = "Not audited (1)\n  RAW is deleted (line 2)\n\n"
    stderr = "{listed}spelling-audit: the script has no top-level table of strings\n"
    expect run_command("census.py") == CommandResult { exit_code: 2, stderr }
  })
}

test "overridden entries are in the order of their keys as written, capitals first" with scenarios {
  source = """
    OCC = \{
        "Smth": "Smith",
        "smth": "Blacksmith",
        "carter": "Carman",
        "carman": "Carter",
        "crtr": "Carter",
        "do": "Ditto",
        "do": "Ditto",
        "Wvr": "Webster",
        "Wvr": "Weaver",
    }

    """

  stdout = """
    OCC: 7 keys

    Overridden entries (2)
      "Wvr": "Weaver" (line 10) overrides "Webster" (line 9)
      "do": "Ditto" (line 8) repeats line 7

    Conflicts under the case and spacing rules (1)
      "Smth": "Smith" (line 2) against "smth": "Blacksmith" (line 3)

    Circles (1)
      "carman" (line 5) -> "carter" (line 4) -> "carman"

    Corrections that lead into a circle (1)
      "crtr" (line 6) -> "Carter"

    Keys that break the case and spacing rules (1)
      "Wvr" (line 10) would be "wvr"

    """

  with_script(source, () => {
    expect run_command("census.py") == CommandResult { exit_code: 1, stdout }
  })
}

test "chains are followed under the rules that are given, and long ones cut short" with scenarios {
  source = """
    OCC = \{
        "A": "b",
        "B": "c",
        "C": "d",
        "D": "e",
        "E": " f ",
        "F": "Labourer",
        "ag  lab ": "Labourer",
    }

    """

  middle = `"B" (line 3) -> "C" (line 4) -> "D" (line 5) -> "E" (line 6)`
  stdout = """
    OCC: 7 keys

    Chains (5)
      "A" (line 2) -> {middle} -> ... -> "Labourer"
      {middle} -> "F" (line 7) -> "Labourer"
      "C" (line 4) -> "D" (line 5) -> "E" (line 6) -> "F" (line 7) -> "Labourer"
      "D" (line 5) -> "E" (line 6) -> "F" (line 7) -> "Labourer"
      "E" (line 6) -> "F" (line 7) -> "Labourer"

    Keys that break the case and spacing rules (1)
      "ag  lab " (line 8) would be "AG  LAB"

    """

  with_script(source, () => {
    expect run_command("census.py --case upper --spacing trim")
      == CommandResult { exit_code: 1, stdout }
  })
}

test "a deleted dictionary is listed only if it could have been a table" with scenarios {
  source = """
    OCC = \{"smth": "Smith"}
    counts = \{}
    LOWER = \{k.lower(): v for k, v in OCC.items()}
    del counts
    del LOWER

    """

  with_script(source, () => {
    stdout = "OCC: 1 key, no problems\n\nNot audited (1)\n  LOWER is deleted (line 5)\n"
    expect run_command("census.py") == CommandResult { stdout }
  })
}

test "an entry that follows a name is shown with the last line to remove its key" with scenarios {
  source = """
    page = \{"smth": "Smyth", "do": "Ditto"}
    page = \{"smth": "Smith"}
    del page["smth"]
    page = \{"bkr": "Baker"}
    OCC = dict(page)
    del page

    """

  stdout = """
    OCC: 1 key

    Overridden entries (3)
      "do": "Ditto" (line 1) is removed by line 2
      "smth": "Smyth" (line 1) is removed by line 3
      "smth": "Smith" (line 2) is removed by line 3

    """

  with_script(source, () => {
    expect run_command("census.py") == CommandResult { exit_code: 1, stdout }
  })
}
