// Tables that can't be fully replayed.
import server/scenarios { CommandResult, read_file, run_command, write_file }
import ../main { refusal, with_script }
import ../suggestions

test "a table in doubt is reported and not saved" with scenarios {
  with_script(`T = {"a": "1"}; use(T)`, () => {
    outcome = run_command("census.py --out clean.py")
    expect outcome.exit_code == 2 and outcome.stdout.contains("line 1: other code")
    expect outcome.stderr.contains("--trust-other-code") and read_file("clean.py") is none
    expect run_command("census.py --out clean.py --trust-other-code").exit_code == 1
    expect read_file("clean.py") is not none
  })
}

test "a table that begins as a comprehension is audited, in doubt" with scenarios {
  start = """
    RAW = \{"ag lab": "Labourer"}
    OCC = \{k.lower(): v for k, v in RAW.items()}

    """

  with_script(start + "OCC['smth'] = 'Smyth'\nOCC['smth'] = 'Smith'\n", () => {
    stdout = """
      RAW: 1 key, no problems

      OCC: 1 key

      Lines that put this report in doubt (1)
        line 2: entries come from something that only running the script would show

      Overridden entries (1)
        "smth": "Smith" (line 4) overrides "Smyth" (line 3)

      """
    expect run_command("census.py") == CommandResult { exit_code: 1, stdout }

    write_file("start.py", start)
    alone = """
      OCC: 0 keys

      Lines that put this report in doubt (1)
        line 2: entries come from something that only running the script would show

      """
    expect run_command("start.py --table OCC") == CommandResult { exit_code: 1, stdout: alone }
  })
}

test "a table that begins as a defaultdict isn't saved, even on trust" with scenarios {
  source = """
    from collections import defaultdict
    OCC = defaultdict(str)
    OCC["smth"] = "Smith"
    """

  with_script(source, () => {
    doubt = "line 2: entries come from something that only running the script would show"
    expect run_command("census.py --out clean.py --trust-other-code") == CommandResult {
      ..refusal("no table was written: OCC, {doubt}"),
      stdout: "OCC: 1 key\n\nLines that put this report in doubt (1)\n  {doubt}\n",
    }

    expect read_file("clean.py") is none
  })
}

test "tables that a loop changes aren't saved, even on trust" with scenarios {
  source = """
    KENT = \{"ag lab": "Labourer"}
    ESSEX = \{"smth": "Smith"}
    for t in (KENT, ESSEX):
        t["do"] = "Ditto"
    column.map(KENT)
    """

  with_script(source, () => {
    doubt = "line 3: code that can't be replayed changes or replaces the table"
    stdout = """
      KENT: 1 key

      Lines that put this report in doubt (2)
        {doubt}
        line 5: other code is given the table, and could change it

      ESSEX: 1 key

      Lines that put this report in doubt (1)
        {doubt}

      """
    expect run_command("census.py --out clean.py --trust-other-code")
      == CommandResult { ..refusal("no table was written: KENT, {doubt}"), stdout }
    expect run_command("census.py --out clean.py --trust-other-code --table ESSEX").exit_code == 2
    expect read_file("clean.py") is none
  })
}

test "an entry that isn't a plain string wins, and ends a chain" with scenarios {
  source = """
    T = \{
        "do": "Ditto",
        "do": "Labourer",
        "do": None,
        "dto": "do",
    }
    """

  with_script(source, () => {
    stdout = """
      T: 2 keys

      Lines that put this report in doubt (1)
        line 4: a key or a value isn't a plain string

      Overridden entries (2)
        "do": <not a plain string> (line 4) overrides "Ditto" (line 2)
        "do": <not a plain string> (line 4) overrides "Labourer" (line 3)

      """
    expect run_command("census.py") == CommandResult { exit_code: 1, stdout }
    expect run_command("census.py --suggest ok.txt").exit_code == 1
    expect read_file("ok.txt") == suggestions.header
  })
}

test "an entry that isn't a plain string is overridden, and outlasts a default" with scenarios {
  source = """
    T = \{
        "do": None,
        "Blank": None,
    }
    T["do"] = "Labourer"
    T.setdefault("Blank", "Unknown")
    T["dto"] = "do"
    """

  with_script(source, () => {
    stdout = """
      T: 3 keys

      Lines that put this report in doubt (2)
        line 2: a key or a value isn't a plain string
        line 3: a key or a value isn't a plain string

      Overridden entries (2)
        "Blank": <not a plain string> (line 3) overrides "Unknown" (line 6)
        "do": "Labourer" (line 5) overrides <not a plain string> (line 2)

      Chains (1)
        "dto" (line 7) -> "do" (line 5) -> "Labourer"

      """
    expect run_command("census.py --out clean.py") == CommandResult {
      ..refusal("no table was written: T, line 2: a key or a value isn't a plain string"),
      stdout,
    }

    expect read_file("clean.py") is none
  })
}
