// Which tables are audited, and what's listed as not audited.
import server/scenarios { CommandResult, read_file, run_command }
import ../main { refusal, with_script }

test "every table is audited unless some are named, and what's left out is listed" with scenarios {
  source = """
    A = ALIAS = \{"a": "1"}
    B = \{"b": "2"}
    counts = \{}
    def parish(): return \{"c": "3"}
    """

  with_script(source, () => {
    expect run_command("census.py").stdout == """
      A = ALIAS: 1 key, no problems

      B: 1 key, no problems

      Not audited (2)
        counts has no entries of plain strings
        the dictionary on line 4 isn't a top-level table

      """
    expect run_command("census.py -t ALIAS").stdout == "A = ALIAS: 1 key, no problems\n"
    expect run_command("census.py -t C")
      == refusal("the script has no top-level dictionary named C")
  })
}

test "a script with no table isn't passed as clean" with scenarios {
  (source, listed) = each(
    ("count = 0", ""),
    ("counts = \{}", "Not audited (1)\n  counts has no entries of plain strings\n\n"),
    (
      "OCC = OrderedDict(rows)",
      "Not audited (1)\n  OCC is filled by code that can't be replayed (line 1)\n\n",
    ),
  )
  with_script(source, () => {
    stderr = "{listed}spelling-audit: the script has no top-level table of strings\n"
    expect run_command("census.py") == CommandResult { exit_code: 2, stderr }
  })
}

test "a dictionary that's filled by other code is listed as such" with scenarios {
  source = """
    RAW = \{"ag lab": "Labourer"}
    OCC = \{k.lower(): v for k, v in RAW.items()}
    import collections
    OLD = collections.OrderedDict([("smth", "Smyth"), ("smth", "Smith")])
    WIDTHS = \{"occ": 30}
    TIDY = \{}
    for k, v in RAW.items():
        TIDY[k.strip()] = v
    """

  with_script(source, () => {
    stdout = """
      RAW: 1 key, no problems

      Not audited (4)
        OCC is filled by code that can't be replayed (line 2)
        OLD is filled by code that can't be replayed (line 4)
        WIDTHS has no entries of plain strings
        TIDY is filled by code that can't be replayed (line 8)

      """
    expect run_command("census.py") == CommandResult { stdout }
  })
}

test "an unknown name that's given entries is listed, and the rest is saved" with scenarios {
  source = """
    from kent import OCC
    SEX = \{"m": "Male"}
    OCC["smth"] = "Smyth"
    OCC["smth"] = "Smith"
    counts = \{}
    """

  with_script(source, () => {
    stdout = """
      SEX: 1 key, no problems

      Not audited (2)
        counts has no entries of plain strings
        OCC is given entries, but isn't a known table (line 3)

      """
    expect run_command("census.py --out clean.py") == CommandResult { stdout }
    expect read_file("clean.py") is some(text)
      and text.ends_with("\nSEX = \{\n    \"m\": \"Male\",\n}\n")
  })
}

test "a dict(...) of strings inside a block is listed" with scenarios {
  source = """
    KENT = \{"ag lab": "Labourer"}
    for t in [KENT]:
        print(t.get("do"), len(t))
    if essex:
        U = dict(smth="Smith")
        V = KENT | U
        row = dict(age=3)
    """

  with_script(source, () => {
    stdout = """
      KENT: 1 key

      Lines that put this report in doubt (1)
        line 2: other code is given the table, and could change it

      Not audited (1)
        the dictionary on line 5 isn't a top-level table

      """
    expect run_command("census.py --out clean.py --trust-other-code")
      == CommandResult { exit_code: 1, stdout }
  })
}

test "a table that's used and then deleted is listed" with scenarios {
  source = """
    PLACES = \{"knt": "Kent"}
    RAW = \{"smth": "Smyth", "smth": "Smith"}
    print(RAW["smth"])
    del RAW

    """

  with_script(source, () => {
    stdout = "PLACES: 1 key, no problems\n\nNot audited (1)\n  RAW is deleted (line 4)\n"
    expect run_command("census.py") == CommandResult { stdout }
    expect run_command("census.py --out clean.py") == CommandResult { stdout }
    expect run_command("census.py -t PLACES").stdout == "PLACES: 1 key, no problems\n"
  })
}

test "deleted tables are listed last, by their last names, unless they were merged" with scenarios {
  source = """
    OCC = \{"smth": "Smyth", "smth": "Smith"}
    print(OCC["smth"])
    del OCC
    page = \{"bkr": "Baker"}
    OCC = dict(page)
    del page
    OLD = \{"do": "Ditto"}
    LAST = OLD
    del OLD
    del LAST
    AGES = \{"infant": 0}

    """

  stdout = """
    OCC: 1 key, no problems

    Not audited (3)
      AGES has no entries of plain strings
      OCC is deleted (line 3)
      LAST is deleted (line 10)

    """

  with_script(source, () => { expect run_command("census.py") == CommandResult { stdout } })
}

test "a deleted dictionary is listed only if it could have been a table" with scenarios {
  source = """
    OCC = \{"smth": "Smith"}
    counts = \{}
    LOWER = \{k.lower(): v for k, v in OCC.items()}
    del counts
    del LOWER

    """

  with_script(source, () => {
    stdout = "OCC: 1 key, no problems\n\nNot audited (1)\n  LOWER is deleted (line 5)\n"
    expect run_command("census.py") == CommandResult { stdout }
  })
}

test "a script whose only table is deleted says so" with scenarios {
  with_script("RAW = dict(a='1')\ndel RAW", () => {
    listed = "Not audited (1)\n  RAW is deleted (line 2)\n\n"
    stderr = "{listed}spelling-audit: the script has no top-level table of strings\n"
    expect run_command("census.py") == CommandResult { exit_code: 2, stderr }
  })
}
