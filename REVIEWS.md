# Reviews

## 2027-01-08, at bba1742
Three bugs were found. None changes a table's answers.

**What was tried,** on the built program:
- 2,500 random scripts with merges, second names, deletions, comments, approvals and `--no-notes`, in three
  encodings and with three line endings. About 1,750 gave a clean file and 1,300 a copy. Python ran each of those:
  no answer was wrong, and no copy lost a comment. The rest had no table, were refused as README.md says, or met bug 3.
- Outputs that reach the script through a link, a hard link or /dev/stdin, and files that are cut short.
- 100,000 entries, 50,000 on one line, a chain and a circle of 50,000, one key 30,000 times, 30,000 approvals,
  3,000 merged tables, and 1,000 rounds of `OCC = {**OCC, ...}`. None took over 11 seconds.
- By hand, the limits that are listed below for the owner.

### Bugs, worst first
**1. In `dict.fromkeys`, one spelling's comment is given to all of the others.** Use `--out` or `--rewrite` on:

```python
OCC = dict.fromkeys(["ag lab",                 # Kent, page 4
                     "agr lab",                # Essex, page 9
                     "farm lab"], "Labourer")  # Surrey, page 2
```

Each key should have just its own page, since a comment on an entry "goes to no other" (NOTES.md, rule 6). The
program exits with 0 and writes this, so nobody can tell any longer where each spelling was seen:

```python
OCC = {
    # Kent, page 4
    "ag lab": "Labourer",  # Surrey, page 2
    # Kent, page 4
    # Essex, page 9
    "agr lab": "Labourer",  # Surrey, page 2
    # Kent, page 4
    "farm lab": "Labourer",  # Surrey, page 2
}
```

**2. A table that's used and then deleted is neither audited nor listed.** Audit this, with no options:

```python
PLACES = {"knt": "Kent"}
RAW = {"smth": "Smyth", "smth": "Smith"}
print(RAW["smth"])
del RAW
```

RAW should be "either audited or listed as not audited" (rule 8). Another line of NOTES.md says that a deleted
table is audited only where it was merged, so this one should at least be listed. The whole report is
`PLACES: 1 key, no problems`, with exit code 0, and the overridden "Smyth" goes unseen. Without the last line, it's
reported. The same happens to the first table in `OCC = {...}`, `del OCC`, `OCC = {...}`.

**3. Some valid scripts in older encodings are called invalid.** Audit any of these:

```sh
printf '# coding: mac-roman\rOCC = {"caf\x8e": "Cafe"}\rprint(OCC)\r' > a.py
printf '# coding: latin-1  Ren\xe9e\nOCC = {"a": "B"}\nprint(OCC)\n' > b.py
printf '# Kent\rOCC = {\r"a": "B",  # coding: Booth\r}\rprint(OCC)\r' > c.py
```

Python 3.11 runs all three, so each should give `OCC: 1 key, no problems`, as a.py does with `\n` for `\r`. The
program exits with 2, and says `the script isn't valid Python: invalid or missing encoding declaration`, or for
c.py, `unknown encoding: Booth`. Such files are rare, and nothing is lost.

### For the owner to decide
Each of these was seen, and could hurt a user. All but the last two follow from README.md or NOTES.md.
- **`--no-notes` still adds some notes,** though the ticket says to leave out all five kinds. This is the first open
  question in NOTES.md. It happens even if the entry's only comment is an earlier run's note, which gives
  `# overridden: "smth": "Smyth" (line 3)  # changed with approval: "Smth": "Smyth" (line 2)`.
- **Sorting can change what a rewritten script does, with no warning.** A script that takes the first key of
  `{"farm lab": "Farm Worker", "farm": "Farmer"}` that's in "farm lab" prints Farm Worker, and its copy prints Farmer.
- **A copy can crash, after a run that exits with 0.** If a decorator keeps a function that reads OCC, and it's
  called before OCC's last statement, the copy stops with `NameError`. If "Smth" is respelled with approval, and the
  script has `print(OCC["Smth"])`, the copy stops with `KeyError`.
- **`--trust-other-code` can lose entries.** With `TABLES = [KENT]` and `for t in TABLES: t["do"] = "Ditto"`, the
  clean KENT has no "do". The report does give the line of `TABLES`.
- **Reusing a scratch name puts one table's entries in another's report.** Take `page = {"smth": "Smith", "do":
  "Ditto"}`, `OCC = dict(page)`, `page = {"do": "Dorset"}`, `PLACES = dict(page)`, `del page`. Under PLACES, "Dorset"
  overrides "Ditto", and "smth" is removed, though PLACES never held those entries and both are alive in OCC. In the
  clean file, such entries and their comments become notes on the second table.
- **`--rewrite` takes a function's last comment out of the function,** if a table's statement comes next. An indented
  `# return word.strip().lower()` becomes the table's heading. With no blank line before `OCC["bkr"] = "Baker"`, it
  becomes that entry's comment.
- **A comment's second line goes to the next entry if it doesn't line up,** and sorting then parts the two halves.
- **Keys that look the same may not count as one spelling.** `"caf\u00e9": "A"` and `"cafe\u0301": "B"` give no
  conflict, and the clean table shows "café" twice.
- **Approvals are passed over without a word** if the file's lines end with CR alone, and its first is a comment.
