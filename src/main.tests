// The tests of the whole command are in command/, by subject, and share these helpers.
import server/scenarios { CommandResult, read_file, run_command }

// Runs the real main on a simulated machine, whose census.py is this script.
pub fn with_script(source: Str, scene: fn()) {
  scenarios.run(main, autostart: false, files: [("census.py", source)], scene)
}

pub fn refusal(message: Str) -> CommandResult {
  CommandResult { exit_code: 2, stderr: "spelling-audit: {message}\n" }
}

// Returns a clean file without its header.
pub fn after_header(path: Str) -> Text {
  (read_file(path) else panic("not saved")).cut_text("\n\n").1 else panic("no header")
}

test "a table with nothing wrong" with scenarios {
  with_script(`T = {"ag lab": "Farm Hand"}`, () => {
    expect run_command("census.py") == CommandResult { stdout: "T: 1 key, no problems\n" }
  })
}

test "a script that's missing or isn't Python" with scenarios {
  with_script("\nT = \{", () => {
    expect run_command("x.py") == refusal(`"x.py": no such file or folder`)
    expect run_command("census.py")
      == refusal("the script isn't valid Python: line 2: '\{' was never closed")
  })
}

test "a finding makes the exit code 1" with scenarios {
  with_script(`T = {"a": "1", "a": "2"}`, () => {
    outcome = run_command("census.py")
    expect outcome.exit_code == 1
    expect outcome.stdout.contains(`"a": "2" (line 1) overrides "1" (line 1)`)
  })
}

test "every table is audited unless some are named, and what's left out is listed" with scenarios {
  source = """
    A = ALIAS = \{"a": "1"}
    B = \{"b": "2"}
    counts = \{}
    def parish(): return \{"c": "3"}
    """

  with_script(source, () => {
    expect run_command("census.py").stdout == """
      A = ALIAS: 1 key, no problems

      B: 1 key, no problems

      Not audited (2)
        counts has no entries of plain strings
        the dictionary on line 4 isn't a top-level table

      """
    expect run_command("census.py -t ALIAS").stdout == "A = ALIAS: 1 key, no problems\n"
    expect run_command("census.py -t C")
      == refusal("the script has no top-level dictionary named C")
  })
}

test "a script with no table isn't passed as clean" with scenarios {
  (source, listed) = each(
    ("count = 0", ""),
    ("counts = \{}", "Not audited (1)\n  counts has no entries of plain strings\n\n"),
    (
      "OCC = OrderedDict(rows)",
      "Not audited (1)\n  OCC is filled by code that can't be replayed (line 1)\n\n",
    ),
  )
  with_script(source, () => {
    stderr = "{listed}spelling-audit: the script has no top-level table of strings\n"
    expect run_command("census.py") == CommandResult { exit_code: 2, stderr }
  })
}

test "the rules are options" with scenarios {
  with_script(`T = {"AG  LAB": "Farm Hand"}`, () => {
    expect run_command("census.py").stdout.contains(`would be "ag lab"`)
    expect run_command("census.py --case keep").stdout.contains(`would be "AG LAB"`)
    expect run_command("census.py --case upper --spacing trim").exit_code == 0
  })
}

test "a dictionary that's filled by other code is listed as such" with scenarios {
  source = """
    RAW = \{"ag lab": "Labourer"}
    OCC = \{k.lower(): v for k, v in RAW.items()}
    import collections
    OLD = collections.OrderedDict([("smth", "Smyth"), ("smth", "Smith")])
    WIDTHS = \{"occ": 30}
    TIDY = \{}
    for k, v in RAW.items():
        TIDY[k.strip()] = v
    """

  with_script(source, () => {
    stdout = """
      RAW: 1 key, no problems

      Not audited (4)
        OCC is filled by code that can't be replayed (line 2)
        OLD is filled by code that can't be replayed (line 4)
        WIDTHS has no entries of plain strings
        TIDY is filled by code that can't be replayed (line 8)

      """
    expect run_command("census.py") == CommandResult { stdout }
  })
}

test "an unknown name that's given entries is listed, and the rest is saved" with scenarios {
  source = """
    from kent import OCC
    SEX = \{"m": "Male"}
    OCC["smth"] = "Smyth"
    OCC["smth"] = "Smith"
    counts = \{}
    """

  with_script(source, () => {
    stdout = """
      SEX: 1 key, no problems

      Not audited (2)
        counts has no entries of plain strings
        OCC is given entries, but isn't a known table (line 3)

      """
    expect run_command("census.py --out clean.py") == CommandResult { stdout }
    expect read_file("clean.py") is some(text)
      and text.ends_with("\nSEX = \{\n    \"m\": \"Male\",\n}\n")
  })
}

test "a dict(...) of strings inside a block is listed" with scenarios {
  source = """
    KENT = \{"ag lab": "Labourer"}
    for t in [KENT]:
        print(t.get("do"), len(t))
    if essex:
        U = dict(smth="Smith")
        V = KENT | U
        row = dict(age=3)
    """

  with_script(source, () => {
    stdout = """
      KENT: 1 key

      Lines that put this report in doubt (1)
        line 2: other code is given the table, and could change it

      Not audited (1)
        the dictionary on line 5 isn't a top-level table

      """
    expect run_command("census.py --out clean.py --trust-other-code")
      == CommandResult { exit_code: 1, stdout }
  })
}

test "a table that's used and then deleted is listed" with scenarios {
  source = """
    PLACES = \{"knt": "Kent"}
    RAW = \{"smth": "Smyth", "smth": "Smith"}
    print(RAW["smth"])
    del RAW

    """

  with_script(source, () => {
    stdout = "PLACES: 1 key, no problems\n\nNot audited (1)\n  RAW is deleted (line 4)\n"
    expect run_command("census.py") == CommandResult { stdout }
    expect run_command("census.py --out clean.py") == CommandResult { stdout }
    expect run_command("census.py -t PLACES").stdout == "PLACES: 1 key, no problems\n"
  })
}

test "deleted tables are listed last, by their last names, unless they were merged" with scenarios {
  source = """
    OCC = \{"smth": "Smyth", "smth": "Smith"}
    print(OCC["smth"])
    del OCC
    page = \{"bkr": "Baker"}
    OCC = dict(page)
    del page
    OLD = \{"do": "Ditto"}
    LAST = OLD
    del OLD
    del LAST
    AGES = \{"infant": 0}

    """

  stdout = """
    OCC: 1 key, no problems

    Not audited (3)
      AGES has no entries of plain strings
      OCC is deleted (line 3)
      LAST is deleted (line 10)

    """

  with_script(source, () => { expect run_command("census.py") == CommandResult { stdout } })
}

test "a script whose only table is deleted says so" with scenarios {
  with_script("RAW = dict(a='1')\ndel RAW", () => {
    listed = "Not audited (1)\n  RAW is deleted (line 2)\n\n"
    stderr = "{listed}spelling-audit: the script has no top-level table of strings\n"
    expect run_command("census.py") == CommandResult { exit_code: 2, stderr }
  })
}

test "overridden entries are in the order of their keys as written, capitals first" with scenarios {
  source = """
    OCC = \{
        "Smth": "Smith",
        "smth": "Blacksmith",
        "carter": "Carman",
        "carman": "Carter",
        "crtr": "Carter",
        "do": "Ditto",
        "do": "Ditto",
        "Wvr": "Webster",
        "Wvr": "Weaver",
    }

    """

  stdout = """
    OCC: 7 keys

    Overridden entries (2)
      "Wvr": "Weaver" (line 10) overrides "Webster" (line 9)
      "do": "Ditto" (line 8) repeats line 7

    Conflicts under the case and spacing rules (1)
      "Smth": "Smith" (line 2) against "smth": "Blacksmith" (line 3)

    Circles (1)
      "carman" (line 5) -> "carter" (line 4) -> "carman"

    Corrections that lead into a circle (1)
      "crtr" (line 6) -> "Carter"

    Keys that break the case and spacing rules (1)
      "Wvr" (line 10) would be "wvr"

    """

  with_script(source, () => {
    expect run_command("census.py") == CommandResult { exit_code: 1, stdout }
  })
}

test "chains are followed under the rules that are given, and long ones cut short" with scenarios {
  source = """
    OCC = \{
        "A": "b",
        "B": "c",
        "C": "d",
        "D": "e",
        "E": " f ",
        "F": "Labourer",
        "ag  lab ": "Labourer",
    }

    """

  middle = `"B" (line 3) -> "C" (line 4) -> "D" (line 5) -> "E" (line 6)`
  stdout = """
    OCC: 7 keys

    Chains (5)
      "A" (line 2) -> {middle} -> ... -> "Labourer"
      {middle} -> "F" (line 7) -> "Labourer"
      "C" (line 4) -> "D" (line 5) -> "E" (line 6) -> "F" (line 7) -> "Labourer"
      "D" (line 5) -> "E" (line 6) -> "F" (line 7) -> "Labourer"
      "E" (line 6) -> "F" (line 7) -> "Labourer"

    Keys that break the case and spacing rules (1)
      "ag  lab " (line 8) would be "AG  LAB"

    """

  with_script(source, () => {
    expect run_command("census.py --case upper --spacing trim")
      == CommandResult { exit_code: 1, stdout }
  })
}

test "a deleted dictionary is listed only if it could have been a table" with scenarios {
  source = """
    OCC = \{"smth": "Smith"}
    counts = \{}
    LOWER = \{k.lower(): v for k, v in OCC.items()}
    del counts
    del LOWER

    """

  with_script(source, () => {
    stdout = "OCC: 1 key, no problems\n\nNot audited (1)\n  LOWER is deleted (line 5)\n"
    expect run_command("census.py") == CommandResult { stdout }
  })
}
