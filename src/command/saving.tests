// Which files a run writes, and those that it never replaces.
import server/scenarios { CommandResult, check_all_or_nothing, read_file, run_command, write_file }
import ../main { refusal, with_script }

test "the clean table is saved, but never over the script" with scenarios {
  source = `T = {"a": "1", "a": "2"}`
  with_script(source, () => {
    expect run_command("census.py --out clean.py").exit_code == 1
    expect read_file("clean.py") is some(text) and text.contains("    \"a\": \"2\",\n")
    expect run_command("census.py --out ./census.py") == refusal("--out names one of the inputs")
    expect read_file("census.py") == source
  })
}

test "whatever fails, the clean table is whole or missing" with scenarios {
  with_script(`T = {"a": "1"}`, () => check_all_or_nothing("census.py --out clean.py"))
}

test "whatever fails, the copy is whole or missing" with scenarios {
  with_script(`T = {"a": "1"}`, () => check_all_or_nothing("census.py --rewrite new.py"))
}

test "the copy never replaces an input, and can't be had with --out" with scenarios {
  source = `OCC = {"smth": "Smith"}`
  with_script(source, () => {
    write_file("ok.txt", "# none yet")
    expect run_command("census.py --approved ok.txt --rewrite {each("./census.py", "ok.txt")}")
      == refusal("--rewrite names one of the inputs")
    both = run_command("census.py --out clean.py --rewrite new.py")
    expect both.exit_code == 2 and both.stdout.is_empty() and both.stderr.contains("not both")
    expect read_file("census.py") == source and read_file("ok.txt") == "# none yet"
    expect read_file("clean.py") is none and read_file("new.py") is none
  })
}

test "a volunteer's decisions aren't replaced if --out names them too" with scenarios {
  with_script("T = dict(a='b', b='c')", () => {
    decisions = `yes T "a": "b" => remove`
    write_file("ok.txt", decisions)
    outcome = run_command("census.py --suggest ok.txt --out ./ok.txt")
    expect read_file("ok.txt") == decisions
    expect outcome == refusal("--out and --suggest name the same file")
  })
}

test "the clean file is left alone if the suggestions file exists" with scenarios {
  with_script(`OCC = {"bkr": "Baker", "Smth": "Smith"}`, () => {
    decisions = `yes OCC "Smth": "Smith" => "smth": "Smith"`
    approved = `OCC = {"bkr": "Baker", "smth": "Smith"}`
    write_file("changes.txt", decisions)
    write_file("clean.py", approved)

    stdout = """
      OCC: 2 keys

      Keys that break the case and spacing rules (1)
        "Smth" (line 1) would be "smth"

      """
    expect run_command("census.py --suggest changes.txt --out clean.py")
      == CommandResult { ..refusal(`"changes.txt": it already exists`), stdout }
    expect read_file("clean.py") == approved
    expect read_file("changes.txt") == decisions
    expect run_command("clean.py") == CommandResult { stdout: "OCC: 2 keys, no problems\n" }
  })
}

test "a table's doubt is the reason given, even if the suggestions file exists" with scenarios {
  with_script("T = dict(a='1'); T.popitem()", () => {
    decisions: Text? = each(none, some(""))
    if decisions is some(text) { write_file("ok.txt", text) }
    expect run_command("census.py --suggest ok.txt --out clean.py").stderr
      .contains("no table was written")
    expect read_file("clean.py") is none and read_file("ok.txt") == decisions
  })
}

test "--out doesn't make the very file that --suggest is then refused for" with scenarios {
  with_script("T = dict(a='1')", () => {
    outcome = run_command("census.py --suggest new.txt --out {each("new.txt", "./new.txt")}")
    expect read_file("new.txt") is none
    expect outcome == CommandResult {
      ..refusal("--out and --suggest name the same file"),
      stdout: "T: 1 key, no problems\n",
    }
  })
}

test "the copy is only saved if the suggestions can be" with scenarios {
  with_script("T = dict(a='1')", () => {
    stdout = "T: 1 key, no problems\n"
    expect run_command("census.py --suggest new.py --rewrite new.py")
      == CommandResult { ..refusal("--rewrite and --suggest name the same file"), stdout }
    expect run_command("census.py --suggest ok.txt --rewrite first.py") == CommandResult { stdout }
    expect run_command("census.py --suggest ok.txt --rewrite new.py")
      == CommandResult { ..refusal(`"ok.txt": it already exists`), stdout }
    expect read_file("first.py") is not none and read_file("new.py") is none
  })
}
