// Names that are given one dictionary after another: rebuilt tables, and scratch names.
import server/scenarios { CommandResult, read_file, run_command }
import ../main { after_header, refusal, with_script }

test "a table that's rebuilt under its own name is still audited" with scenarios {
  source = """
    OCC = \{
        "smth": "Smyth",
        "smth": "Smith",
        "carter": "Carman",
        "carman": "Carter",
    }
    OCC = \{k.lower(): v for k, v in OCC.items()}
    """

  with_script(source, () => {
    stdout = """
      OCC: 3 keys

      Lines that put this report in doubt (1)
        line 7: entries come from something that only running the script would show

      Overridden entries (1)
        "smth": "Smith" (line 3) overrides "Smyth" (line 2)

      Circles (1)
        "carman" (line 5) -> "carter" (line 4) -> "carman"

      """
    expect run_command("census.py") == CommandResult { exit_code: 1, stdout }
  })
}

test "an entry that carries on can be overridden, removed or chained to" with scenarios {
  source = """
    OCC = \{"ag lab": "Labourer", "smth": "Smyth", "do": "Ditto"}
    OCC = dict(sorted(OCC.items()))
    OCC["smth"] = "Smith"
    OCC["farm lab"] = "ag lab"
    del OCC["do"]
    """

  with_script(source, () => {
    stdout = """
      OCC: 3 keys

      Lines that put this report in doubt (1)
        line 2: entries come from something that only running the script would show

      Overridden entries (2)
        "do": "Ditto" (line 1) is removed by line 5
        "smth": "Smith" (line 3) overrides "Smyth" (line 1)

      Chains (1)
        "farm lab" (line 4) -> "ag lab" (line 1) -> "Labourer"

      """
    expect run_command("census.py") == CommandResult { exit_code: 1, stdout }
  })
}

test "an entry that's assumed to carry on isn't saved, even on trust" with scenarios {
  source = """
    from collections import defaultdict
    OCC = \{"smth": "Smith"}
    OCC = defaultdict(str, OCC)
    """

  with_script(source, () => {
    doubt = "line 3: entries come from something that only running the script would show"
    stdout = """
      OCC: 1 key

      Lines that put this report in doubt (2)
        {doubt}
        line 3: other code is given the table, and could change it

      """
    expect run_command("census.py --out clean.py --trust-other-code")
      == CommandResult { ..refusal("no table was written: OCC, {doubt}"), stdout }
    expect read_file("clean.py") is none
  })
}

test "a table carries on in a dictionary that a loop filled" with scenarios {
  source = """
    OCC = \{"smth": "Smyth", "smth": "Smith"}
    TIDY = \{}
    for k, v in OCC.items():
        TIDY[k.strip()] = v
    OCC = TIDY
    """

  with_script(source, () => {
    stdout = """
      OCC = TIDY: 1 key

      Lines that put this report in doubt (1)
        line 4: code that can't be replayed changes or replaces the table

      Overridden entries (1)
        "smth": "Smith" (line 1) overrides "Smyth" (line 1)

      """
    expect run_command("census.py") == CommandResult { exit_code: 1, stdout }
  })
}

test "a rebuilt table has the doubts of both, and the second's entries win" with scenarios {
  source = """
    from kent import load
    OCC = \{"do": None, "smth": "Smyth", "ag lab": "Labourer"}
    OCC = \{**load(), "smth": "Smith"}
    """

  with_script(source, () => {
    stdout = """
      OCC: 3 keys

      Lines that put this report in doubt (2)
        line 2: a key or a value isn't a plain string
        line 3: entries come from something that only running the script would show

      Overridden entries (1)
        "smth": "Smith" (line 3) overrides "Smyth" (line 2)

      """
    expect run_command("census.py") == CommandResult { exit_code: 1, stdout }
  })
}

test "a key that the second dictionary removed doesn't carry on" with scenarios {
  source = """
    from kent import load
    OCC = \{"do": "Ditto", "smth": "Smith"}
    NEW = OCC.copy()
    del NEW["do"]
    NEW.update(load())
    OCC["ag lab"] = "Labourer"
    OCC = NEW
    """

  with_script(source, () => {
    stdout = """
      OCC = NEW: 2 keys

      Lines that put this report in doubt (1)
        line 5: entries come from something that only running the script would show

      Overridden entries (1)
        "do": "Ditto" (line 2) is removed by line 4

      """
    expect run_command("census.py") == CommandResult { exit_code: 1, stdout }
  })
}

test "a known dictionary removes a rebuilt table's entries and doubts" with scenarios {
  source = """
    OCC = \{"ag lab": "Labourer", "smth": "Smyth"}
    OCC = \{k.lower(): v for k, v in OCC.items()}
    OCC = \{"smth": "Smith"}
    """

  with_script(source, () => {
    stdout = """
      OCC: 1 key

      Overridden entries (2)
        "ag lab": "Labourer" (line 1) is removed by line 3
        "smth": "Smith" (line 3) overrides "Smyth" (line 1)

      """
    expect run_command("census.py --out clean.py") == CommandResult { exit_code: 1, stdout }
    expect run_command("clean.py") == CommandResult { stdout: "OCC: 1 key, no problems\n" }
  })
}

test "what a table took in doesn't follow a scratch name into another table" with scenarios {
  source = """
    page = \{"smth": "Smith", "do": "Ditto"}  # folio 4
    OCC = dict(page)
    page = \{"do": "Dorset"}
    PLACES = dict(page)
    del page

    """

  with_script(source, () => {
    expect run_command("census.py --out clean.py")
      == CommandResult { stdout: "OCC: 2 keys, no problems\n\nPLACES: 1 key, no problems\n" }
    expect after_header("clean.py") == """
      OCC = \{
          "do": "Ditto",  # folio 4
          "smth": "Smith",  # folio 4
      }

      PLACES = \{
          "do": "Dorset",
      }

      """
  })
}

test "a scratch name's own table still shows all that the name has had" with scenarios {
  source = """
    OCC = \{}
    PLACES = \{}
    page = \{"smth": "Smyth", "smth": "Smith"}
    OCC.update(page)
    page = \{"knt": "Kant"}
    page = \{**page, "knt": "Kent"}
    PLACES |= page

    """

  stdout = """
    OCC: 1 key

    Overridden entries (1)
      "smth": "Smith" (line 3) overrides "Smyth" (line 3)

    PLACES: 1 key

    Overridden entries (1)
      "knt": "Kent" (line 6) overrides "Kant" (line 5)

    page: 1 key

    Overridden entries (3)
      "knt": "Kent" (line 6) overrides "Kant" (line 5)
      "smth": "Smyth" (line 3) is removed by line 5
      "smth": "Smith" (line 3) is removed by line 5

    """

  with_script(source, () => {
    expect run_command("census.py") == CommandResult { exit_code: 1, stdout }
  })
}

test "an entry that follows a name is shown with the last line to remove its key" with scenarios {
  source = """
    page = \{"smth": "Smyth", "do": "Ditto"}
    page = \{"smth": "Smith"}
    del page["smth"]
    page = \{"bkr": "Baker"}
    OCC = dict(page)
    del page

    """

  stdout = """
    OCC: 1 key

    Overridden entries (3)
      "do": "Ditto" (line 1) is removed by line 2
      "smth": "Smyth" (line 1) is removed by line 3
      "smth": "Smith" (line 2) is removed by line 3

    """

  with_script(source, () => {
    expect run_command("census.py") == CommandResult { exit_code: 1, stdout }
  })
}

test "a merge that's kept doesn't stand for what an earlier page brought" with scenarios {
  source = """
    # folio 4
    page = \{"smth": "Smyth", "smth": "Smith"}
    OCC = dict(page)
    page = \{"bkr": "Baker"}
    OCC.update(page)

    """

  with_script(source, () => {
    expect run_command("census.py --rewrite new.py").exit_code == 1
    expect read_file("new.py") is some(text) and text.ends_with("""
      }
      # folio 4
      OCC = \{
          **page,
          # overridden: "smth": "Smyth" (line 2)
          "smth": "Smith",
      }

      """)
  })
}
