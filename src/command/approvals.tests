// Suggestions, and approvals from one volunteer or several.
import server/scenarios { CommandResult, read_file, run_command, write_file }
import ../main { refusal, with_script }

const misspelled = `OCC = {"smth": "Smyth", "bkr": "Bakr"}`
const anns_approval = `yes OCC "smth": "Smyth" => "smth": "Smith"`
const bobs_approval = `yes OCC "bkr": "Bakr" => "bkr": "Baker"`
const with_both = "census.py --approved ann.txt --approved bob.txt"

// Ann's file has no line ending at its end.
fn with_two_volunteers(bobs_file: Str, scene: fn()) {
  with_script(misspelled, () => {
    write_file("ann.txt", anns_approval)
    write_file("bob.txt", bobs_file)
    scene()
  })
}

test "a suggestion changes nothing until it's approved" with scenarios {
  with_script("T = dict(a='b', b='c')", () => {
    expect run_command("census.py --suggest ok.txt").exit_code == 1
    expect run_command("census.py --approved ok.txt -o clean.py").exit_code == 1
    expect read_file("clean.py") is some(same) and same.contains("    \"a\": \"b\",")

    approved = (read_file("ok.txt") else panic("not saved")).replace("\nno ", "\nyes ")
    write_file("ok.txt", approved)
    expect run_command("census.py --approved ok.txt -o clean.py").exit_code == 0
    expect read_file("clean.py") is some(changed) and changed.contains("    \"a\": \"c\",")

    expect run_command("census.py --suggest ok.txt").exit_code == 2
    expect read_file("ok.txt") == approved
    expect run_command("census.py --approved ok.txt --suggest more.txt").stderr
      .contains("second round")
  })
}

test "suggestions that nobody has approved leave the report as it was" with scenarios {
  stdout = """
    OCC: 2 keys

    Chains (1)
      "Farm Lab" (line 1) -> "ag lab" (line 1) -> "Labourer"

    Keys that break the case and spacing rules (1)
      "Farm Lab" (line 1) would be "farm lab"

    """

  with_script(`OCC = {"ag lab": "Labourer", "Farm Lab": "ag lab"}`, () => {
    reported = CommandResult { exit_code: 1, stdout }
    expect run_command("census.py --suggest changes.txt") == reported
    expect run_command("census.py --approved changes.txt --out clean.py") == reported
  })
}

test "a volunteer breaks a circle, in one table only" with scenarios {
  with_script("T = dict(a='b', b='a')\nU = T.copy()", () => {
    write_file("ok.txt", `yes T "b": "a" => remove`)
    expect run_command("census.py --approved ok.txt -o clean.py").stdout == """
      T: 1 key, no problems

      Approved changes (1)
        "b": "a" => remove

      U: 2 keys

      Circles (1)
        "a" (line 1) -> "b" (line 1) -> "a"

      """
    expect read_file("clean.py") is some(text)
      and text.ends_with(
        "T = \{\n    \"a\": \"b\",\n}\n\nU = \{\n    \"a\": \"b\",\n    \"b\": \"a\",\n}\n"
      )
  })
}

test "nothing is saved if an approval can't be used" with scenarios {
  (line, message) = each(
    (
      `yes T "a": "old" => remove`,
      `can't apply T "a": "old" => remove: the table has no such entry`,
    ),
    (`yes U "a": "1" => remove`, "an approval is for U, which isn't being audited"),
    ("maybe", "line 1 of the approvals: expected yes or no"),
  )
  with_script("T = dict(a='1')", () => {
    write_file("ok.txt", line)
    expect run_command("census.py --approved ok.txt -o clean.py") == refusal(message)
    expect read_file("clean.py") is none
    expect run_command("census.py --approved ok.txt -o ok.txt")
      == refusal("--out names one of the inputs")
  })
}

test "an approval of an entry that has been overridden is refused" with scenarios {
  with_script(`OCC = {"smth": "Smyth", "smth": "Smithe"}`, () => {
    change = `OCC "smth": "Smyth" => "smth": "Smith"`
    write_file("changes.txt", "yes {change}\n")
    expect run_command("census.py --approved changes.txt --out clean.py")
      == refusal("can't apply {change}: the table has no such entry")
    expect read_file("clean.py") is none
  })
}

test "no approval reaches a key that isn't a plain string" with scenarios {
  (change, problem) = each(
    (`"b": "2" => remove`, "the table has no such entry"),
    (`"a": "1" => "b": "1"`, "the new key already has another answer"),
  )
  with_script("T = dict(a='1', b='2'); T['b'] = None", () => {
    write_file("ok.txt", "yes T {change}")
    expect run_command("census.py --approved ok.txt")
      == refusal("can't apply T {change}: {problem}")
  })
}

test "an approval isn't passed over if its file's lines end with CR alone" with scenarios {
  with_script(misspelled, () => {
    write_file("ann.txt", "# Checked by Ann\r{anns_approval}\r")
    expect run_command("census.py --approved ann.txt").stdout.contains("Approved changes (1)")
  })
}

test "two volunteers' approvals are both carried out" with scenarios {
  with_two_volunteers("{bobs_approval}\n", () => {
    stdout = """
      OCC: 2 keys, no problems

      Approved changes (2)
        "smth": "Smyth" => "smth": "Smith"
        "bkr": "Bakr" => "bkr": "Baker"

      """
    expect run_command("{with_both} --out clean.py") == CommandResult { stdout }
    expect read_file("clean.py") is some(text)
      and text.contains(`"smth": "Smith",`)
      and text.contains(`"bkr": "Baker",`)
  })
}

test "no output replaces either volunteer's approvals" with scenarios {
  (flag, file) = (each("--out", "--rewrite"), each("ann.txt", "./bob.txt"))
  with_two_volunteers(bobs_approval, () => {
    expect run_command("{with_both} {flag} {file}") == refusal("{flag} names one of the inputs")
    expect read_file("ann.txt") == anns_approval and read_file("bob.txt") == bobs_approval
  })
}

test "two volunteers can't both change one entry" with scenarios {
  rival = `OCC "smth": "Smyth" => "smth": "Blacksmith"`
  with_two_volunteers("{bobs_approval}\nyes {rival}\n", () => {
    expect run_command("{with_both} --rewrite new.py")
      == refusal("can't apply {rival}: another approval changes the same entry")
    expect read_file("new.py") is none
  })
}

test "with several files of approvals, one that's unclear or missing is named" with scenarios {
  with_two_volunteers("{bobs_approval}\nmaybe", () => {
    expect run_command(with_both)
      == refusal(`"bob.txt": line 2 of the approvals: expected yes or no`)
    expect run_command("census.py --approved cat.txt --approved ann.txt")
      == refusal(`"cat.txt": no such file or folder`)
  })
}
