# Reviews

## 2027-01-08, at bba1742
Three bugs were found. None changes a table's answers.

**What was tried,** on the built program:
- 2,500 random scripts with merges, second names, deletions, comments, approvals and `--no-notes`, in three
  encodings and with three line endings. About 1,750 gave a clean file and 1,300 a copy. Python ran each of those:
  no answer was wrong, and no copy lost a comment. The rest had no table, were refused as README.md says, or met bug 3.
- Outputs that reach the script through a link, a hard link or /dev/stdin, and files that are cut short.
- 100,000 entries, 50,000 on one line, a chain and a circle of 50,000, one key 30,000 times, 30,000 approvals,
  3,000 merged tables, and 1,000 rounds of `OCC = {**OCC, ...}`. None took over 11 seconds.
- By hand, the limits that are listed below for the owner.

### Bugs, worst first
**1. In `dict.fromkeys`, one spelling's comment is given to all of the others.** Use `--out` or `--rewrite` on:

```python
OCC = dict.fromkeys(["ag lab",                 # Kent, page 4
                     "agr lab",                # Essex, page 9
                     "farm lab"], "Labourer")  # Surrey, page 2
```

Each key should have just its own page, since a comment on an entry "goes to no other" (NOTES.md, rule 6). The
program exits with 0 and writes this, so nobody can tell any longer where each spelling was seen:

```python
OCC = {
    # Kent, page 4
    "ag lab": "Labourer",  # Surrey, page 2
    # Kent, page 4
    # Essex, page 9
    "agr lab": "Labourer",  # Surrey, page 2
    # Kent, page 4
    "farm lab": "Labourer",  # Surrey, page 2
}
```

**2. A table that's used and then deleted is neither audited nor listed.** Audit this, with no options:

```python
PLACES = {"knt": "Kent"}
RAW = {"smth": "Smyth", "smth": "Smith"}
print(RAW["smth"])
del RAW
```

RAW should be "either audited or listed as not audited" (rule 8). Another line of NOTES.md says that a deleted
table is audited only where it was merged, so this one should at least be listed. The whole report is
`PLACES: 1 key, no problems`, with exit code 0, and the overridden "Smyth" goes unseen. Without the last line, it's
reported. The same happens to the first table in `OCC = {...}`, `del OCC`, `OCC = {...}`.

**3. Some valid scripts in older encodings are called invalid.** Audit any of these:

```sh
printf '# coding: mac-roman\rOCC = {"caf\x8e": "Cafe"}\rprint(OCC)\r' > a.py
printf '# coding: latin-1  Ren\xe9e\nOCC = {"a": "B"}\nprint(OCC)\n' > b.py
printf '# Kent\rOCC = {\r"a": "B",  # coding: Booth\r}\rprint(OCC)\r' > c.py
```

Python 3.11 runs all three, so each should give `OCC: 1 key, no problems`, as a.py does with `\n` for `\r`. The
program exits with 2, and says `the script isn't valid Python: invalid or missing encoding declaration`, or for
c.py, `unknown encoding: Booth`. Such files are rare, and nothing is lost.

### For the owner to decide
Each of these was seen, and could hurt a user. All but the last two follow from README.md or NOTES.md.
- **`--no-notes` still adds some notes,** though the ticket says to leave out all five kinds. This is the first open
  question in NOTES.md. It happens even if the entry's only comment is an earlier run's note, which gives
  `# overridden: "smth": "Smyth" (line 3)  # changed with approval: "Smth": "Smyth" (line 2)`.
- **Sorting can change what a rewritten script does, with no warning.** A script that takes the first key of
  `{"farm lab": "Farm Worker", "farm": "Farmer"}` that's in "farm lab" prints Farm Worker, and its copy prints Farmer.
- **A copy can crash, after a run that exits with 0.** If a decorator keeps a function that reads OCC, and it's
  called before OCC's last statement, the copy stops with `NameError`. If "Smth" is respelled with approval, and the
  script has `print(OCC["Smth"])`, the copy stops with `KeyError`.
- **`--trust-other-code` can lose entries.** With `TABLES = [KENT]` and `for t in TABLES: t["do"] = "Ditto"`, the
  clean KENT has no "do". The report does give the line of `TABLES`.
- **Reusing a scratch name puts one table's entries in another's report.** Take `page = {"smth": "Smith", "do":
  "Ditto"}`, `OCC = dict(page)`, `page = {"do": "Dorset"}`, `PLACES = dict(page)`, `del page`. Under PLACES, "Dorset"
  overrides "Ditto", and "smth" is removed, though PLACES never held those entries and both are alive in OCC. In the
  clean file, such entries and their comments become notes on the second table.
- **`--rewrite` takes a function's last comment out of the function,** if a table's statement comes next. An indented
  `# return word.strip().lower()` becomes the table's heading. With no blank line before `OCC["bkr"] = "Baker"`, it
  becomes that entry's comment.
- **A comment's second line goes to the next entry if it doesn't line up,** and sorting then parts the two halves.
- **Keys that look the same may not count as one spelling.** `"caf\u00e9": "A"` and `"cafe\u0301": "B"` give no
  conflict, and the clean table shows "café" twice.
- **Approvals are passed over without a word** if the file's lines end with CR alone, and its first is a comment.

## 2027-01-08, at c310dec
A second look, in places that the review above left out. Three more bugs were found, and the last is slight.

**What was tried,** on the built program:
- 2,000 random scripts, each taken through up to three rounds of `--suggest`, approving some or all, and
  `--rewrite`, with each copy as the next round's script. They had every case and spacing rule, `--table` and
  `--no-notes`. About 1,700 went through all three. Python ran every copy: no answer was wrong, and no comment was
  lost. The rest had no table, or were refused for a reason that README.md gives.
- The 1,773 valid files of Python's own library, each with a table added, audited and rewritten. None crashed the
  program, lost a comment or lost a statement that isn't a table's. Three were refused by the simple rule.
- Repeated and empty options, a full disk, missing folders, a script named like one of Python's modules, Python's
  environment variables, and the released program through a link on the PATH.
- Odd keys through suggestions and approvals, odd characters in comments, Shift JIS, 2,500 `elif`s or `|`s in a row,
  and large tables that are built a page at a time.

### Bugs, worst first
**1. If `--approved` is given twice, the first file is passed over without a word, and can be overwritten.**

```sh
echo 'OCC = {"smth": "Smyth", "bkr": "Bakr"}' > census.py
echo 'yes OCC "smth": "Smyth" => "smth": "Smith"' > ann.txt
echo 'yes OCC "bkr": "Bakr" => "bkr": "Baker"' > bob.txt
spelling-audit census.py --approved ann.txt --approved bob.txt --out clean.py
```

Two volunteers' files should both be applied, or the run refused, since approvals are "all carried out" or refused
(README.md), and nothing says that only one file counts. The program says `no problems`, lists only Bob's change,
exits with 0, and writes `"smth": "Smyth"`. With `--out ann.txt`, it also replaces Ann's approvals with the clean
table, though README.md says that the file it saves has been found not to be the approvals ("Your other files").

**2. A 600 KB script that's built a page at a time takes 9 GB of memory.** Audit this, with no options:

```sh
python3 - > pages.py <<'END'
print("OCC = {}")
for p in range(2000):
    print("page =", {f"spelling {p} {i}": "Trade" for i in range(10)})
    print("OCC.update(page)")
print("del page")
END
```

It has 20,000 entries, so by README.md it should take a few seconds at most, and Python runs it in 0.2 seconds and
58 MB. The released program gives the right report, but takes 25 seconds and 8.9 GB, which is more than many laptops
have. Half as many pages take 6.5 seconds and 2.3 GB, so both grow with the square of the script's size. With
`OCC |= page`, the 2,000 pages take 13 seconds and 43 MB.

**3. A Latin-1 script whose table has `µ` in its name can't be rewritten.** Use `--rewrite` on:

```sh
printf '# coding: latin-1\n\xb5 = {"a": "B"}\n' > micro.py
```

Python runs it, and none of README.md's refusals applies, so it should get a copy. The program exits with 2, and says
`Python would read it differently, which is a bug in this program`. Such names are very rare, and nothing is lost.

### For the owner to decide
Each of these was seen, and could hurt a user. None breaks a rule in README.md or NOTES.md.
- **A suggested shortcut can keep an answer that the volunteer rejects.** For `{"crtr": "Carter", "carter": "Carman",
  "carter": "Carrier"}`, the suggestions ask about "carter", and also propose `"crtr": "Carrier"`, with no hint that
  it rests on that question. Answer "Carman" and approve the shortcut, and "crtr" gives "Carrier". The chain is gone,
  so no later audit shows it. A shortcut through a key that's in conflict is proposed in the same way.
- **A copy can answer differently from the original once a merged table is edited.** Take `KENT = {"smth": "Smith"}`,
  `OCC = {"smth": "Smith"}`, `OCC.update(KENT)`, `OCC.pop("do", None)`. Then give KENT `"smth": "Blacksmith"` and
  `"do": "Ditto"`. The original's OCC has Blacksmith and no "do". The copy's has Smith and "do", since its own entry
  now comes after `**KENT`, and the `pop` is gone.
- **A copy can keep a dictionary that no longer does anything.** With `page = {...}`, `OCC.update(page)`, `del page`,
  the copy has `page` as it was, and its entries again in OCC. A spelling that's added to `page` then goes nowhere.
- **A heading over several entries goes to the first alone.** After sorting, `# Farming` stands over "shep" and
  whatever follows it, and not over "ag lab". The reason that's written above a `del` becomes the table's heading.
- **Some tables inside a block aren't even listed.** Under an `if`, `MORE = dict([("k", "A"), ("k", "B")])` and
  `dict.fromkeys(["x", "x"], "Y")` get no mention, and the run exits with 0. A `{...}` there is listed.
- **`--out` and `--rewrite` replace any other file without asking,** such as another script, or an earlier copy that
  has been edited since. A new copy doesn't get the script's permissions, so one with mode 700 gave a copy with 644.
