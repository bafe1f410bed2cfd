# Spelling Table Auditor

Volunteers who transcribe old census pages keep thousands of spellings in the dictionaries of a Python script,
where a repeated key silently replaces the earlier one. This command finds those overridden entries. It also finds
spellings that conflict, and corrections that form a chain or go round in a circle. It can then write a copy of the
script, with each table sorted and its comments attached.

No answer changes unless a volunteer approves it. Your script is never run, and never changed.

Build the command with `stet release -o out/spelling-audit`, which needs Python 3.11 or later and a C compiler.
Keep the folder out/ together, and put it on your PATH.

## Clean up a script
Save this example as census.py:

```python
OCC = {
    "ag lab": "Labourer",
    "Farm Lab": "ag lab",  # Kent, page 4
    "carter": "Carman",
    "carman": "Carter",
    "smth": "Smyth",  # faint
}
OCC.update({"smth": "Smith"})

print(OCC["smth"])
```

**1. Audit it.** Run `spelling-audit census.py`, which prints this report:

```text
OCC: 5 keys

Overridden entries (1)
  "smth": "Smith" (line 8) overrides "Smyth" (line 6)

Circles (1)
  "carman" (line 5) -> "carter" (line 4) -> "carman"

Chains (1)
  "Farm Lab" (line 3) -> "ag lab" (line 2) -> "Labourer"

Keys that break the case and spacing rules (1)
  "Farm Lab" (line 3) would be "farm lab"
```

The command exits with 0 if it found nothing, 1 if it found something, and 2 if it couldn't do what you asked.

**2. Ask for suggestions.** Run `spelling-audit census.py --suggest changes.txt`. The new file has these lines,
each under a comment that gives its reason:

```text
no OCC "carman": "Carter" => ?
no OCC "carter": "Carman" => ?
no OCC "Farm Lab": "ag lab" => "farm lab": "Labourer"
no OCC "smth": "Smith" => ?
```

**3. Approve the changes that you want,** by turning `no` into `yes`. A `?` marks a choice that's left to you, such
as how to break a circle. After any arrow you may write a `"key": "value"`, or `remove`. Edit the lines to read:

```text
yes OCC "carman": "Carter" => remove
no OCC "carter": "Carman" => ?
yes OCC "Farm Lab": "ag lab" => "farm lab": "Labourer"
no OCC "smth": "Smith" => ?
```

**4. Rewrite the script.** Run `spelling-audit census.py --approved changes.txt --rewrite new.py`. The report lists
the approved changes and the findings that are left, and new.py holds this:

```python
# removed with approval: "carman": "Carter" (line 5)
OCC = {
    "ag lab": "Labourer",
    "carter": "Carman",
    # changed with approval: "Farm Lab": "ag lab" (line 3)
    "farm lab": "Labourer",  # Kent, page 4
    # overridden: "smth": "Smyth" (line 6)  # faint
    "smth": "Smith",
}

print(OCC["smth"])
```

Look new.py over, try it, and use it in place of census.py from then on. Read the [limits](#limits) first.

## Options
| Option | What it does |
|-|-|
| `--case lower`, `upper` or `keep` | Sets your rule for the case of keys. The default is `lower`. |
| `--spacing single`, `trim` or `keep` | `trim` takes spaces off a key's ends. `single`, the default, also leaves one between words. |
| `--table NAME` | Audits only this table. It may be repeated. |
| `--suggest FILE` | Writes suggestions to a new file. If that file exists, nothing at all is written. |
| `--approved FILE` | Makes the changes that are marked `yes`. It may be repeated, and the files then act as one, in that order, so two of them can't change the same entry, even in the same way. |
| `--rewrite FILE` | Writes a copy of the whole script, with its tables cleaned. |
| `--out FILE` | Writes just the clean tables, for you to import or paste in. Give this or `--rewrite`, and not both. |
| `--no-notes` | Leaves out the notes, such as `# overridden: ...`, that hold none of your comments. |
| `--trust-other-code` | Says that code which is handed a table only reads it. |

## What's proved
The auditor first reads the script into steps, such as adding an entry or merging a table. It also records its
doubts, which are the lines where it can't tell what happens. The proofs start from what was read.
- **The replay.** Each key is won by the entry that Python's rules pick from those steps, as src/meaning.stet writes
  them out, or by the rule below for a rebuilt table. A table has just the entries, comments and doubts that its
  steps gave it, and they follow a reused name exactly by the rule for scratch names.
- **Overrides.** The list has every entry that lost, once, and no other, each with its key's winner if there is one.
  It includes those that lost in a dictionary that the table merged or replaced.
- **The clean table** has the replayed table's answer for every key, unless approvals name both the old answer and
  the new. Each of its entries has its own line and exactly its own comments, even if an approval changed it. Each
  key whose value is a plain string is listed once, in sorted order.
- **Approvals.** An audited table gets just those that name it, of all that were found in the files that you give.
  They're all carried out, unless one is out of date or repeated, or a key would have two answers. Then they're
  refused.
- **Conflicts, chains and circles.** A key is in conflict exactly if another with the same spelling has a different
  answer. Each answer is linked to the key that corrects it, by the rule in NOTES.md. Every circle of links is found,
  once, and nothing else is called one. An entry is given a final answer exactly if it's neither on a circle nor
  leads into one, and that answer is at the end of its own links. No other answer is proposed, and no change is
  proposed for a circle or a conflict.
- **No guess is saved.** Only tables that were replayed are written, with no approvals unless there's `--approved`.
  They have no doubt that `--trust-other-code` didn't waive, and so no entry that's only assumed to survive.
- **Your other files.** Before `--out` or `--rewrite` saves its file, it has found that this isn't the script, a
  file of approvals or the suggestions, and that the suggestions file doesn't exist yet.
- **Kept merges.** After lines such as `**KENT,`, a key is left out exactly if they give its clean answer and the
  table has no entry of its own for it. It gets a `del` exactly if they give it and the table lacks it.

Two more rules are **checked on every run,** with or without `--no-notes`, and it's proved that nothing is saved
unless the check passed. The clean file or the copy is read back, and each audited table in it has to give exactly its
cleaned answers. In a copy, every other named dictionary has to give the answers that it had. The replay also checks
that no step uses a dictionary after it has been replaced or deleted.

## What's only tested
- Reading the script is only tested. That includes deciding whose each comment is, and noticing code that could
  change a table, or that one table has taken in another. So is that src/meaning.stet agrees with Python.
- So are reading a file of approvals, choosing the tables, listing what isn't audited, and the exit code.
- So are the line that's given for a removal, applying your case and spacing rules to a word, and that every chain
  and untidy key gets a suggestion.
- So is turning what was found into text, including which notes are written and the comments that they hold, and
  that `--no-notes` changes nothing else. So is that reading the clean file back would notice a difference.
- For `--rewrite`, so are where each table goes, finding its merges and its own entries, copying the rest byte for
  byte, and noticing code that would break or a comment that would be lost.

The scripts in test/ compare the built program with Python itself, or with plain models of the rules, on about 1,500
random scripts and over 1,000 cases of hidden changes. They also audit 100,000 entries, rewrite 22,000, and run the
example above.

## The rules in detail
NOTES.md has the rules that must always hold, and the finest points of these.

### What it can read
A table is a dictionary of strings with a top-level name. A name that's assigned inside a block, or by unpacking,
isn't top-level. The auditor replays `{...}`, `**`, `|`, `|=`, `dict(...)`, `dict.fromkeys`, `copy`, `update`,
`setdefault`, `T[key] = value`, `del`, `pop`, `clear`, a second name for a table, a second table for a name, and
names that stand for strings.

Each of these is a **doubt.** The report gives its line, and no table is written unless `--table` leaves that one out.
- Other code, such as a loop or a function, changes the table. A `for` with one variable, over a written-out tuple
  or list, changes each table in it if the body changes that variable's value, as in
  `for t in (KENT, ESSEX): t["do"] = "Ditto"`. Merely assigning the variable doesn't count.
- Some entries are unknown, as in a comprehension, or an `OrderedDict(...)` or a `defaultdict(...)`, with or without
  `collections.`. The table's later entries are still replayed.
- A key or a value isn't a plain string. An entry such as `"do": None` still overrides or is overridden, and is shown
  as `<not a plain string>`. A key that it wins takes no part in the other findings, or in suggestions.
- The table is handed to other code, as in `column.map(OCC)`, or the script can reach its own names indirectly, as
  with `globals`, `locals`, `exec`, `sys.modules` or `import_module`. Only this doubt is waived by `--trust-other-code`.

A **scratch name** may be reused, as in `page = {...}` and `OCC.update(page)`, again and again. The entries and
comments that a table has taken in don't follow the name into tables that merge or copy its next dictionary, unless
that one takes them in itself, as in `page = {**page, ...}`, or is rebuilt. Those that no table took in do follow,
and are shown as overridden or removed. The name's own table shows them all.

A table is **rebuilt** if its only name is given a second dictionary that already has one of the first two doubts, as
in `OCC = dict(sorted(OCC.items()))`. Each key for which the second has never had a known entry is assumed to carry
on as it was, with its line and comments. For other keys, what the second set or removed stands. The table has the
doubts of both. Any other second dictionary removes the first one's entries and doubts.

Unless you use `--table`, the report ends with a list of what's **not audited:**
- It names each dictionary with no entry of plain strings, and the first line on which other code fills it, if any.
- It names anything else that a top-level statement gives plain strings, as in `NAME["key"] = "value"`.
- It gives the line of any other `{...}` or `dict(key="value")` of strings, and of a comprehension, `OrderedDict` or
  `defaultdict` whose name isn't top-level. It does the same for a top-level dictionary that can't be replayed, as in
  `T = settings.table = dict(...)`, or `dict(...)` once the script has reused that name.
- Last, in the order of their deletion, it names each table whose last name is taken by `del`, unless an audited
  table has merged or copied it, directly or through others.

### Comments and notes
A comment stays with the entry that it's beside or above. One that's alone on its line continues the comment
directly above, if that one is beside code or is itself a continuation, and as many characters come before each `#`.
A tab counts as one. A continued comment is written whole above its entry, after any that were above it.

A comment between two top-level statements, with a blank line before the second, goes above each table that the
second names or changes, in the script's order. Before the first statement, only comments directly above it are copied.

The auditor adds a note for each entry that was overridden or removed, or was changed, merged or removed with
approval. `--no-notes` leaves these out, with no blank line in their place, and changes nothing else, not even what's
refused. A note that holds one of your comments is still written, and those that an earlier run put in the script
stay. If such a note would move up to line 1 or 2 of a copy, and Python would take it for an encoding, as with
`# coding: Booth`, the other notes above that table stay too.

### What `--rewrite` does
A table's statements are the replayed top-level ones that name or change it, or an earlier dictionary that it
replaced. The clean table takes the place of the last. The others go, and the comments of all of them move into the
table. Blank lines directly after anything that goes are dropped, except after the last statement. All else is kept
byte for byte. New lines use the script's encoding and first line ending, with escapes for characters that it lacks.

Merges stay merges. If those statements take in another top-level dictionary by name, audited or not, the table opens
with a line such as `**KENT,`, in the script's order. So a spelling that's later added to KENT still reaches it, though
an approval changes only the table that it names. KENT has to be unchanged afterwards and keep its name, and the merge
mustn't have been wiped out by `clear` or a second dictionary. A key is left out if those lines give its clean answer
and the table has no entry of its own for it. A key that they give and the table lacks gets a `del`. Table comments,
and notes of overridden or removed entries, aren't repeated if they came through such a merge.

It refuses whatever `--out` would. It also refuses in these cases, after the report, and writes nothing:
- Code that stays could see an unfinished table. That is, it comes before the table's last statement, and mentions a
  name that the table has had, or any name whose definition does so, however indirectly. A function's body counts only
  where that function, or its class, is mentioned. No option waives this, so move the line below the table.
- A table's statement shares a line with one that stays, or also assigns, deletes or changes something that isn't
  being audited.
- Code that stays uses or deletes a name that the table has lost by the end.
- A merge would come before its source, because that's given a second name further down.
- A replayed `del` or `pop` that stays would fail for a key that an approval took away.
- A comment would be lost, or would come first and be taken for the script's encoding.
- A table that `--table` left out would have other answers, as when it merges one that an approval changes. Audit
  that table too.

## Limits
- **A copy is never run, so it may not work as your script did.** A lookup such as `OCC["Smth"]` fails if that key
  was respelled with approval. Code that reaches a table without naming it, as through `globals()` or a decorator that
  keeps its function, may find the table missing. Yet a harmless mention, such as `HOOKS = [fix]`, is refused.
- **Sorting changes the order of the keys,** with merged keys first. That matters to a script that loops over its
  table, as one does that takes the first key to match.
- **A copy may take later edits differently.** A table's own entries now come after `**KENT,`, so they win even if
  KENT's used to, and a `pop` that removed nothing is gone. Named strings are written out, so changing
  `LABOURER = "Labourer"` no longer changes the table. A scratch dictionary such as `page` may stay in the copy, though
  nothing merges it any more.
- **`--out` and `--rewrite` replace any other file without asking,** even an earlier copy that you've edited. A new
  copy doesn't get the script's permissions.
- **The suggestions file is looked for just before the other file is saved.** So that one is still written if another
  run makes the suggestions file at that moment, or if it's a broken link to the name that `--suggest` gives.
- **A suggested shortcut may rest on an open question.** It can pass through a key that's in conflict, or that
  overrode another answer, with no hint of that. Once it's approved, it keeps that answer whatever you decide for
  that key, and no later audit shows the chain.
- **`--trust-other-code` can lose a change** that's made through a second name which can't be replayed, as in
  `for t in TABLES: t["do"] = "Ditto"`. The report gives only the line where the table was handed over.
- **Some changes go unnoticed.** Imported modules aren't read, a disguise such as `getattr(sys, "modules")` gets past,
  and operators such as `|` and `==` are taken only to read a table.
- **A rebuilt table's entries are only assumed to survive.** If the script drops or changes them as it rebuilds the
  table, the report may have findings that the final table doesn't, and miss some that it does.
- **Some dictionaries aren't even listed as not audited.** Inside a block, those made by `A | B`, `dict([...])` or
  `dict.fromkeys` aren't. Nor is an imported one that's only read, or filled by `update` or a loop. Nor is a deleted
  one that never had an entry of strings, such as `counts = {}`, unless it has unknown entries. Nor is a deleted
  table that an audited one ever merged, even if it got more entries afterwards.
- **Keys that look the same may not count as one spelling.** `"caf\u00e9"` and `"cafe\u0301"` never conflict, and the
  clean table shows "café" twice.
- **A comment can end up in the wrong place.** A second line that doesn't line up goes to the next entry. A heading
  over several entries goes with the first alone, and a reason above a `del` becomes the table's heading. A function's
  last comment moves into a table whose statement comes next. In a `dict.fromkeys`, a comment that's alone above
  `"farm lab"], "Labourer")` goes to all of the spellings, and not just that one.
- **Notes give the old script's line numbers,** and `--no-notes` still writes those that hold a comment, even one
  that's only an earlier run's note. To be rid of such a note, delete the comment first.
- **A few valid scripts are wrongly refused,** which is a bug. A script can be called invalid if its lines end with CR
  alone and it has a `coding:` comment, or if the line that declares its encoding has other text that isn't UTF-8. A
  Latin-1 script with `µ` in a table's name can't be rewritten.
- **An audit takes about a second for every 15,000 entries,** twice that with `--out`, and three times with
  `--rewrite`. Entries that each have a statement take about three times as long. Copying a growing table again and
  again, as with `OCC = {**OCC, ...}`, takes time that grows with the square of the script.
