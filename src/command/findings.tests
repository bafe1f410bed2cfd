// The report and the exit code.
import server/scenarios { CommandResult, run_command }
import ../main { refusal, with_script }

test "a table with nothing wrong" with scenarios {
  with_script(`T = {"ag lab": "Farm Hand"}`, () => {
    expect run_command("census.py") == CommandResult { stdout: "T: 1 key, no problems\n" }
  })
}

test "a script that's missing or isn't Python" with scenarios {
  with_script("\nT = \{", () => {
    expect run_command("x.py") == refusal(`"x.py": no such file or folder`)
    expect run_command("census.py")
      == refusal("the script isn't valid Python: line 2: '\{' was never closed")
  })
}

test "a finding makes the exit code 1" with scenarios {
  with_script(`T = {"a": "1", "a": "2"}`, () => {
    outcome = run_command("census.py")
    expect outcome.exit_code == 1
    expect outcome.stdout.contains(`"a": "2" (line 1) overrides "1" (line 1)`)
  })
}

test "the rules are options" with scenarios {
  with_script(`T = {"AG  LAB": "Farm Hand"}`, () => {
    expect run_command("census.py").stdout.contains(`would be "ag lab"`)
    expect run_command("census.py --case keep").stdout.contains(`would be "AG LAB"`)
    expect run_command("census.py --case upper --spacing trim").exit_code == 0
  })
}

test "overridden entries are in the order of their keys as written, capitals first" with scenarios {
  source = """
    OCC = \{
        "Smth": "Smith",
        "smth": "Blacksmith",
        "carter": "Carman",
        "carman": "Carter",
        "crtr": "Carter",
        "do": "Ditto",
        "do": "Ditto",
        "Wvr": "Webster",
        "Wvr": "Weaver",
    }

    """

  stdout = """
    OCC: 7 keys

    Overridden entries (2)
      "Wvr": "Weaver" (line 10) overrides "Webster" (line 9)
      "do": "Ditto" (line 8) repeats line 7

    Conflicts under the case and spacing rules (1)
      "Smth": "Smith" (line 2) against "smth": "Blacksmith" (line 3)

    Circles (1)
      "carman" (line 5) -> "carter" (line 4) -> "carman"

    Corrections that lead into a circle (1)
      "crtr" (line 6) -> "Carter"

    Keys that break the case and spacing rules (1)
      "Wvr" (line 10) would be "wvr"

    """

  with_script(source, () => {
    expect run_command("census.py") == CommandResult { exit_code: 1, stdout }
  })
}

test "chains are followed under the rules that are given, and long ones cut short" with scenarios {
  source = """
    OCC = \{
        "A": "b",
        "B": "c",
        "C": "d",
        "D": "e",
        "E": " f ",
        "F": "Labourer",
        "ag  lab ": "Labourer",
    }

    """

  middle = `"B" (line 3) -> "C" (line 4) -> "D" (line 5) -> "E" (line 6)`
  stdout = """
    OCC: 7 keys

    Chains (5)
      "A" (line 2) -> {middle} -> ... -> "Labourer"
      {middle} -> "F" (line 7) -> "Labourer"
      "C" (line 4) -> "D" (line 5) -> "E" (line 6) -> "F" (line 7) -> "Labourer"
      "D" (line 5) -> "E" (line 6) -> "F" (line 7) -> "Labourer"
      "E" (line 6) -> "F" (line 7) -> "Labourer"

    Keys that break the case and spacing rules (1)
      "ag  lab " (line 8) would be "AG  LAB"

    """

  with_script(source, () => {
    expect run_command("census.py --case upper --spacing trim")
      == CommandResult { exit_code: 1, stdout }
  })
}
