// The copy that --rewrite writes, and when it's refused.
import server/scenarios { CommandResult, read_file, run_command, write_file }
import ../main { refusal, with_script }

test "the whole script is written again, with its tables cleaned" with scenarios {
  source = """
    \"\"\"Standardises one word.\"\"\"
    import sys

    OCC = \{
        "smth": "Smyth",  # faint
        "Farm Lab": "ag lab",
        "ag lab": "Labourer",
    }

    def fix(word):
        return OCC.get(word, word)

    # The 1881 batch

    OCC.update(\{"smth": "Smith", "Bkr": "Baker"})

    SEX = \{"M": "Male"}
    print(fix(sys.argv[1]))

    """

  with_script(source, () => {
    write_file("changes.txt", `yes OCC "Farm Lab": "ag lab" => "farm lab": "Labourer"`)
    stdout = """
      OCC: 4 keys

      Approved changes (1)
        "Farm Lab": "ag lab" => "farm lab": "Labourer"

      Overridden entries (1)
        "smth": "Smith" (line 15) overrides "Smyth" (line 5)

      Keys that break the case and spacing rules (1)
        "Bkr" (line 15) would be "bkr"

      SEX: 1 key

      Keys that break the case and spacing rules (1)
        "M" (line 17) would be "m"

      """
    expect run_command("census.py --approved changes.txt --rewrite new.py")
      == CommandResult { exit_code: 1, stdout }
    expect read_file("census.py") == source

    again = """
      OCC: 4 keys

      Keys that break the case and spacing rules (1)
        "Bkr" (line 10) would be "bkr"

      SEX: 1 key

      Keys that break the case and spacing rules (1)
        "M" (line 18) would be "m"

      """
    expect run_command("new.py") == CommandResult { exit_code: 1, stdout: again }
  })
}

test "merges stay merges" with scenarios {
  source = """
    # Kent returns
    KENT = \{
        "Ag Lab": "Labourer",  # folio 12
        "smth": "Smith",
        "do": "Ditto",
    }
    ESSEX = \{"Oystr": "Dredger"}
    OCC = \{**KENT, **ESSEX}
    OCC["smth"] = "Blacksmith"
    del OCC["do"]
    ESSEX["Crtr"] = "Carter"

    """

  with_script(source, () => {
    change = `"Ag Lab": "Labourer" => "ag lab": "Labourer"`
    write_file("changes.txt", "yes KENT {change}\nyes OCC {change}\n")
    stdout = """
      KENT: 3 keys, no problems

      Approved changes (1)
        {change}

      ESSEX: 2 keys

      Keys that break the case and spacing rules (2)
        "Crtr" (line 11) would be "crtr"
        "Oystr" (line 7) would be "oystr"

      OCC: 3 keys

      Approved changes (1)
        {change}

      Overridden entries (2)
        "do": "Ditto" (line 5) is removed by line 10
        "smth": "Blacksmith" (line 9) overrides "Smith" (line 4)

      Keys that break the case and spacing rules (1)
        "Oystr" (line 7) would be "oystr"

      """
    expect run_command("census.py --approved changes.txt --rewrite new.py")
      == CommandResult { exit_code: 1, stdout }
    expect read_file("new.py") == """
      # Kent returns
      KENT = \{
          # changed with approval: "Ag Lab": "Labourer" (line 3)
          "ag lab": "Labourer",  # folio 12
          "do": "Ditto",
          "smth": "Smith",
      }
      OCC = \{
          **KENT,
          "Oystr": "Dredger",
          "smth": "Blacksmith",
      }
      del OCC["do"]
      ESSEX = \{
          "Crtr": "Carter",
          "Oystr": "Dredger",
      }

      """

    again = """
      KENT: 3 keys, no problems

      OCC: 3 keys

      Overridden entries (2)
        "do": "Ditto" (line 5) is removed by line 13
        "smth": "Blacksmith" (line 11) overrides "Smith" (line 6)

      Keys that break the case and spacing rules (1)
        "Oystr" (line 10) would be "oystr"

      ESSEX: 2 keys

      Keys that break the case and spacing rules (2)
        "Crtr" (line 15) would be "crtr"
        "Oystr" (line 16) would be "oystr"

      """
    expect run_command("new.py") == CommandResult { exit_code: 1, stdout: again }
  })
}

test "a script with a table in doubt isn't rewritten" with scenarios {
  source = """
    OCC = \{"smth": "Smith"}
    for word in ("do", "dto"):
        OCC[word] = "Ditto"
    """

  with_script(source, () => {
    doubt = "line 3: code that can't be replayed changes or replaces the table"
    expect run_command("census.py --rewrite new.py") == CommandResult {
      ..refusal("no table was written: OCC, {doubt}"),
      stdout: "OCC: 1 key\n\nLines that put this report in doubt (1)\n  {doubt}\n",
    }

    write_file("census.py", "T = dict(a='1')\nuse(T)")
    expect run_command("census.py --rewrite new.py").stderr.contains("--trust-other-code")
    expect read_file("new.py") is none
    expect run_command("census.py --rewrite new.py --trust-other-code").exit_code == 1
    expect read_file("new.py") is not none
  })
}

test "an approval doesn't reach a table that's left out" with scenarios {
  with_script("KENT = \{'smth': 'Smyth'}\nOCC = KENT | \{'bkr': 'Baker'}\n", () => {
    change = `"smth": "Smyth" => "smth": "Smith"`
    write_file("changes.txt", "yes KENT {change}\n")
    reason = "OCC isn't being audited, and would have other answers in the copy"
    expect run_command("census.py --table KENT --approved changes.txt --rewrite new.py")
      == CommandResult {
        ..refusal("no table was written: {reason}"),
        stdout: "KENT: 1 key, no problems\n\nApproved changes (1)\n  {change}\n",
      }

    expect read_file("new.py") is none
  })
}

test "code that could see an unfinished table stops a rewrite, even on trust" with scenarios {
  source = """
    OCC = \{"smth": "Smyth"}
    def fix(word):
        return OCC.get(word, word)
    def fix_all(words):
        return [fix(word) for word in words]
    print("loading")
    FIRST = fix_all(["smth"])
    OCC["smth"] = "Smith"
    """

  with_script(source, () => {
    stdout = """
      OCC: 1 key

      Overridden entries (1)
        "smth": "Smith" (line 8) overrides "Smyth" (line 1)

      """
    reason = "line 7 could see OCC unfinished, since it mentions fix_all before that table's last statement"
    expect run_command("census.py --rewrite new.py --trust-other-code")
      == CommandResult { ..refusal("no table was written: {reason}"), stdout }
    expect read_file("new.py") is none
  })
}

test "a table that shares its line with other code isn't rewritten" with scenarios {
  with_script(`OCC = {"smth": "Smith"}; print("ready")`, () => {
    reason = "line 1 has both a table's statement and one that has to stay"
    expect run_command("census.py --rewrite new.py") == CommandResult {
      ..refusal("no table was written: {reason}"),
      stdout: "OCC: 1 key, no problems\n",
    }

    expect read_file("new.py") is none
  })
}
