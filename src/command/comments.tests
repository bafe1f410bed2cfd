// Where comments go in what's written, and which notes --no-notes leaves out.
import server/scenarios { CommandResult, read_file, run_command, write_file }
import ../main { after_header, with_script }

// The report on OCC, if each of its keys has capitals and nothing else is wrong.
fn capitals_on(lines: [(Str, Int)]) -> CommandResult {
  var stdout = "OCC: {lines.size} keys\n\n"
  stdout.add("Keys that break the case and spacing rules ({lines.size})\n")
  for (key, line) in lines {
    stdout.add("  \"{key}\" (line {line}) would be \"{key.lower_ascii()}\"\n")
  }

  CommandResult { exit_code: 1, stdout }
}

test "a continued comment is written whole above its own entry" with scenarios {
  source = """
    OCC = \{
        "Smth": "Smith",  # faint on the page,
                          # checked against 1861
        "Ag Lab": "Labourer",
        # Kent only
        "Hop Pkr": "Hop Picker",  # in pencil,
                                  # by a later hand,
                                  # and struck out
    }
    """

  with_script(source, () => {
    expect run_command("census.py --out clean.py")
      == capitals_on([("Ag Lab", 4), ("Hop Pkr", 6), ("Smth", 2)])
    expect after_header("clean.py") == """
      OCC = \{
          "Ag Lab": "Labourer",
          # Kent only
          # in pencil,
          # by a later hand,
          # and struck out
          "Hop Pkr": "Hop Picker",
          # faint on the page,
          # checked against 1861
          "Smth": "Smith",
      }

      """
    expect run_command("clean.py") == capitals_on([("Ag Lab", 5), ("Hop Pkr", 10), ("Smth", 13)])
  })
}

test "a heading between statements goes above the clean table" with scenarios {
  source = """
    # Census tables

    OCC = \{"Smth": "Smith"}
    OCC["Wtr"] = "Café Waiter"  # one,
                                # two
    OCC["Bkr"] = "Baker"  # three
    # four
    OCC["Ag Lab"] = "Labourer"

    # Kent, from the 1871 returns

    OCC["Crtr"] = "Carter"
    """

  with_script(source, () => {
    expect run_command("census.py --out clean.py")
      == capitals_on([("Ag Lab", 8), ("Bkr", 6), ("Crtr", 12), ("Smth", 3), ("Wtr", 4)])
    expect after_header("clean.py") == """
      # Kent, from the 1871 returns
      OCC = \{
          # four
          "Ag Lab": "Labourer",
          "Bkr": "Baker",  # three
          "Crtr": "Carter",
          "Smth": "Smith",
          # one,
          # two
          "Wtr": "Café Waiter",
      }

      """
    expect run_command("clean.py")
      == capitals_on([("Ag Lab", 7), ("Bkr", 8), ("Crtr", 9), ("Smth", 10), ("Wtr", 13)])
  })
}

test "each spelling in a fromkeys keeps its own comment" with scenarios {
  source = """
    OCC = dict.fromkeys(["ag lab",                 # Kent, page 4
                         "agr lab",                # Essex, page 9
                         "farm lab"], "Labourer")  # Surrey, page 2

    """

  table = """
    OCC = \{
        "ag lab": "Labourer",  # Kent, page 4
        "agr lab": "Labourer",  # Essex, page 9
        "farm lab": "Labourer",  # Surrey, page 2
    }

    """

  with_script(source, () => {
    stdout = "OCC: 3 keys, no problems\n"
    expect run_command("census.py --out clean.py") == CommandResult { stdout }
    expect after_header("clean.py") == table
    expect run_command("census.py --rewrite new.py") == CommandResult { stdout }
    expect read_file("new.py") == table
  })
}

test "--no-notes leaves the notes out of the clean file" with scenarios {
  source = """
    # Kent returns
    KENT = \{
        "Bkr": "Baker",
        "bkr": "Baker",
        "do": "Ditto",
        "illeg": "Unknown",
        "Wvr": "Weaver",
    }
    del KENT["do"]

    """

  with_script(source, () => {
    (merge, removal) = (`"Bkr": "Baker" => "bkr": "Baker"`, `"illeg": "Unknown" => remove`)
    write_file("changes.txt", "yes KENT {merge}\nyes KENT {removal}\n")
    untidy = "Keys that break the case and spacing rules (1)\n  \"Wvr\" (line 7) would be \"wvr\"\n"
    stdout = """
      KENT: 2 keys

      Approved changes (2)
        {merge}
        {removal}

      Overridden entries (1)
        "do": "Ditto" (line 5) is removed by line 9

      {untidy}
      """
    expect run_command("census.py --no-notes --approved changes.txt --out clean.py")
      == CommandResult { exit_code: 1, stdout }
    expect read_file("clean.py") == """
      # Written by spelling-audit.
      # Line numbers in comments refer to the script that was audited.

      # Kent returns
      KENT = \{
          "bkr": "Baker",
          "Wvr": "Weaver",
      }

      """
    expect run_command("clean.py")
      == CommandResult { exit_code: 1, stdout: "KENT: 2 keys\n\n{untidy}" }
  })
}

test "--no-notes changes neither the report nor the suggestions" with scenarios {
  with_script("OCC = \{\"smth\": \"Smyth\"}\nOCC[\"smth\"] = \"Smith\"\n", () => {
    stdout = """
      OCC: 1 key

      Overridden entries (1)
        "smth": "Smith" (line 2) overrides "Smyth" (line 1)

      """
    reported = CommandResult { exit_code: 1, stdout }
    expect run_command("census.py --no-notes") == reported
    expect run_command("census.py --suggest usual.txt") == reported
    expect read_file("usual.txt") is some(text) and text.contains("# overridden: ")

    output = each("", " --out new.py", " --rewrite new.py")
    expect run_command("census.py --no-notes --suggest ok.txt{output}") == reported
    expect read_file("ok.txt") == read_file("usual.txt")
  })
}

test "--no-notes leaves the notes out of the copy" with scenarios {
  source = """
    import sys

    OCC = \{
        "smth": "Smyth",
        "Farm Lab": "ag lab",  # folio 4
        "ag lab": "Labourer",
        "Wvr": "Weaver",
    }
    OCC["smth"] = "Smith"
    print(OCC.get(sys.argv[1]))

    """

  with_script(source, () => {
    change = `"Farm Lab": "ag lab" => "farm lab": "Labourer"`
    write_file("changes.txt", "yes OCC {change}\n")
    untidy = "Keys that break the case and spacing rules (1)\n  \"Wvr\" (line 7) would be \"wvr\"\n"
    stdout = """
      OCC: 4 keys

      Approved changes (1)
        {change}

      Overridden entries (1)
        "smth": "Smith" (line 9) overrides "Smyth" (line 4)

      {untidy}
      """
    expect run_command("census.py --approved changes.txt --rewrite new.py --no-notes")
      == CommandResult { exit_code: 1, stdout }
    expect read_file("new.py") == """
      import sys

      OCC = \{
          "ag lab": "Labourer",
          "farm lab": "Labourer",  # folio 4
          "smth": "Smith",
          "Wvr": "Weaver",
      }
      print(OCC.get(sys.argv[1]))

      """
    expect run_command("new.py")
      == CommandResult { exit_code: 1, stdout: "OCC: 4 keys\n\n{untidy}" }
  })
}

test "--no-notes keeps the notes that an earlier run put in the script" with scenarios {
  source = """
    KENT = \{
        # overridden: "smth": "Smyth" (line 9)
        "smth": "Smith",
        "do": "Ditto",
    }
    OCC = \{**KENT, "wvr": "Webster"}
    OCC["wvr"] = "Weaver"
    del OCC["do"]

    """

  with_script(source, () => {
    heading = "KENT: 2 keys, no problems\n\nOCC: 2 keys\n"
    stdout = """
      {heading}
      Overridden entries (2)
        "do": "Ditto" (line 4) is removed by line 8
        "wvr": "Weaver" (line 7) overrides "Webster" (line 6)

      """
    expect run_command("census.py --rewrite new.py --no-notes")
      == CommandResult { exit_code: 1, stdout }
    expect read_file("new.py") == """
      KENT = \{
          "do": "Ditto",
          # overridden: "smth": "Smyth" (line 9)
          "smth": "Smith",
      }
      OCC = \{
          **KENT,
          "wvr": "Weaver",
      }
      del OCC["do"]

      """

    again = """
      {heading}
      Overridden entries (1)
        "do": "Ditto" (line 2) is removed by line 10

      """
    expect run_command("new.py") == CommandResult { exit_code: 1, stdout: again }
  })
}
