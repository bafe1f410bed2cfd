# Spelling Table Auditor

Finds silently overridden entries, conflicts, chains and circles in the dictionaries of a Python
script, and writes the same tables again, sorted and with their comments, alone or in a copy of the whole
script. The script is never run, and never changed.

Build it with `stet release -o out/spelling-audit`, which needs Python 3.11 or later and a C compiler.
Keep the folder out/ together, and put it on your PATH.

## Audit a script
With this in census.py:

```python
OCCUPATIONS = {
    "ag lab": "Agricultural Labourer",
    "Farm Lab": "ag lab",  # Kent, page 4
    "carter": "Carman",
    "carman": "Carter",
    "smth": "Smyth",  # faint
}
OCCUPATIONS.update({"smth": "Smith"})
```

`spelling-audit census.py` prints:

```text
OCCUPATIONS: 5 keys

Overridden entries (1)
  "smth": "Smith" (line 8) overrides "Smyth" (line 6)

Circles (1)
  "carman" (line 5) -> "carter" (line 4) -> "carman"

Chains (1)
  "Farm Lab" (line 3) -> "ag lab" (line 2) -> "Agricultural Labourer"

Keys that break the case and spacing rules (1)
  "Farm Lab" (line 3) would be "farm lab"
```

It exits with 0 if it found nothing, 1 if it found something, and 2 if it couldn't do what was asked.

| Option | |
|-|-|
| `--case lower`, `upper` or `keep` | The project's rule for the case of keys. The default is `lower`. |
| `--spacing single`, `trim` or `keep` | `trim` takes spaces off a key's ends. `single`, the default, also leaves one between words. |
| `--table NAME` | Audit only this table. It may be repeated. |

## Write a clean table
`spelling-audit census.py --out clean.py` writes just the tables, for you to import or paste in.
Every key has the answer that it had, so chains and circles are still there. To change answers:

1. Run `spelling-audit census.py --suggest changes.txt`. The new file has lines like these:
   ```text
   no OCCUPATIONS "carman": "Carter" => ?
   no OCCUPATIONS "Farm Lab": "ag lab" => "farm lab": "Agricultural Labourer"
   ```
2. Turn `no` into `yes` for each change that you approve. After the arrow you may write any
   `"key": "value"`, or `remove`. Circles and conflicts only get a `?`, for you to replace.
3. Run `spelling-audit census.py --approved changes.txt --out clean.py`. The report lists the approved
   changes, and the conflicts, chains and circles that are left.

`--approved` may be repeated, as in `--approved ann.txt --approved bob.txt`. The files take effect together, as if
they were one file in that order. So if two of them change the same entry, even in the same way, the run is refused.

If the file that `--suggest` names already exists, nothing is written, not even by `--out`. It's looked
for just before the clean file is saved. So the clean file is still written if another run makes the
suggestions file at that moment, or if `--out` is a broken link to the very name that `--suggest` gives.

Sorting changes the order of the keys, which matters only to a script that loops over its table.

A comment that's alone on its line continues the one on the line directly above, if that one is beside
code or is itself a continuation, and as many characters come before each `#`. A continuation belongs
wherever its first line does. A continued comment is written whole above its entry, line for line, after
any comments that were above that entry. **The limit** is that a comment that doesn't line up is still
the next entry's. A tab counts as one character. Another is that a comment that's alone above
`"farm lab"], "Labourer")`, in a `dict.fromkeys`, goes to all of the spellings, and not just that one.

Other comments that stand between two top-level statements, and are parted from the second by a blank
line, go above each clean table that the second names or changes, in the script's order among its other
comments. Before the script's first statement, only those directly above it are copied.

## Get the whole script back
`--rewrite FILE` writes a copy of the whole script with its tables cleaned, so there's nothing to paste.
Its report, exit codes, refusals and other options are those of `--out`. Give one or the other.

1. Run `spelling-audit census.py --suggest changes.txt`, and approve changes as above.
2. Run `spelling-audit census.py --approved changes.txt --rewrite new.py`.
3. Look new.py over, and use it in place of census.py from then on.

With `yes KENT "smth": "Smyth" => "smth": "Smith"` approved, this script:

```python
KENT = {"smth": "Smyth", "do": "Ditto", "bkr": "Baker"}
OCC = KENT | {"crtr": "Carter"}

def fix(word):
    return OCC.get(word, word)

# Not an occupation
del OCC["do"]
```

becomes:

```python
KENT = {
    "bkr": "Baker",
    "do": "Ditto",
    # changed with approval: "smth": "Smyth" (line 1)
    "smth": "Smith",
}
def fix(word):
    return OCC.get(word, word)

# Not an occupation
OCC = {
    **KENT,
    "crtr": "Carter",
    "smth": "Smyth",
}
del OCC["do"]
```

A spelling that's added to KENT still reaches OCC, and an approval still changes only the table that it names.

**Where a table goes.** A table's statements are the replayed top-level ones that name or change it, or an
earlier dictionary that it replaced. Each audited table takes the place of its last, written as in the clean
file. The others go, and the comments and headings of all of them move into the table. Blank lines directly
after anything that goes are dropped, but those after the last statement stay. All else is kept byte for byte.
New lines use the script's encoding and first line ending, with escapes for characters that the encoding lacks.

**Merges stay merges.** If those statements take in another top-level dictionary by name, audited or not, the
table opens with a line such as `**KENT,`, in the script's order. That dictionary has to be unchanged afterwards
and keep its name, and the merge mustn't have been wiped out by `clear` or a second dictionary. A key is left
out if those lines give its clean answer and the table's own statements have no entry for it. A key that they
give and the table lacks gets a `del`. Table comments, and notes of overridden or removed entries, aren't
repeated if they came through such a merge.

**It also refuses,** after the report, with 2 and nothing written, if:
- Code that stays could see an unfinished table. One simple rule is used, which `--trust-other-code` doesn't
  waive: before the table's last statement, a statement that stays mentions a name that the table has had, or
  any name whose definition does so, however indirectly. A function's body counts only where that function, or
  its class, is mentioned. Move the line that's given below the table's last statement.
- A table's statement shares a line with one that stays, or the copy would otherwise be broken, at the line
  that's given. That's so if:
  - a table's statement also assigns, deletes or changes something that isn't being audited
  - code that stays uses or deletes a name that the table has lost by the end
  - a merge would come before its source, because that's given a second name further down
  - a replayed `del` or `pop` that stays would fail for a key that an approval took away
  - a comment would be lost, or would come first and be taken for the script's encoding
- A table that `--table` left out would be replayed to other answers, as when it merges one that an approval
  changes. Audit that table too.

**The limits:**
- The simple rule goes by names. It refuses a mention that does no harm, such as `HOOKS = [fix]`. It misses code
  that reaches a table without one, as by `globals()`, or by a decorator that calls or keeps its function.
  Such code may find the table missing in the copy.
- Line numbers in notes are the old script's.
- Named strings are written out, so changing `LABOURER = "Labourer"` no longer changes the table.
- Code that can't be replayed sees the finished tables sorted, with their approved changes. A table's merged
  keys come first.

## Leave the notes out
`--out` and `--rewrite` add a note for each entry that was overridden or removed, or was changed, merged or
removed with approval. With `--no-notes` they don't, and leave no blank line in its place:

`spelling-audit census.py --approved changes.txt --rewrite new.py --no-notes`

The tables' keys, answers and order are the same, as are the report, the suggestions, the exit code and the
refusals. The clean file keeps its header, and notes that an earlier run put in the script stay. Without `--out`
or `--rewrite`, the option does nothing.

**A note that holds one of your comments is still written,** so that the comment isn't lost, or taken for
another entry's. To be rid of such a note, delete the comment from your script first.

```python
    # overridden: "smth": "Smyth" (line 6)  # faint
    "smth": "Smith",
```

If such a note would move up to line 1 or 2 of the copy, and Python would take it for an encoding, as with
`# coding: Booth`, the other notes above that table stay too.

## What it can read
A table is a dictionary of strings with a top-level name. These are replayed: `{...}`, `**`, `|`,
`|=`, `dict(...)`, `dict.fromkeys`, `copy`, `update`, `setdefault`, `T[key] = value`, `del`, `pop`,
`clear`, a second name for a table, a second table for a name, and names that stand for strings. A name
that's assigned inside a block, or by unpacking, isn't top-level.

A scratch name may be reused, as in `page = {...}` and `OCC.update(page)`, again and again. Once a table has merged
or copied the name's dictionary, the entries and comments that it took in don't follow the name into tables that
merge or copy its next one, unless that one takes them in itself, as in `page = {**page, "do": "Dorset"}`, or
carries them on by the rule below. Those that no table took in do follow, and are shown as overridden or removed.
The name's own table shows them all.

If anything else changes a table, such as a loop or a function, or an entry isn't a plain string,
the report gives the line and `--out` writes nothing. Use `--table` to leave that table out. `--out`
also refuses if a table is handed to other code, as in `column.map(OCCUPATIONS)`, unless you add
`--trust-other-code` to say that such code only reads it. The same goes for a script that can reach its
own names indirectly, as with `globals`, `locals`, `exec`, `sys.modules` or `import_module`. These are
noticed by name, so one that's disguised, as in `getattr(sys, "modules")`, gets past. Imported modules
aren't read, and operators such as `|` and `==` are taken only to read a table, whatever a class makes them do.

A `for` statement with one variable, over a written-out tuple or list, changes each table that's an item of
the list if its body does to that variable what would count as changing a table, as in
`for t in (KENT, ESSEX): t["do"] = "Ditto"`. Merely assigning the variable doesn't count. `--out` refuses
those tables, even with `--trust-other-code`. **The limit** is that this option still covers other second
names that can't be replayed, as in `for t in TABLES` or `for name, t in [("Kent", KENT)]`. A change that's
made through one of those is then missing from the clean table.

An entry whose key is a plain string and whose value isn't, such as `"do": None`, still counts, and
overrides or is overridden like any other. It's shown as `<not a plain string>`. A key that it wins takes
no part in conflicts, chains, circles, the case and spacing rules, or suggestions.

A dictionary comprehension, `OrderedDict(...)` or `defaultdict(...)`, with or without `collections.`,
starts with entries that are unknown. Its later entries are replayed, but the report gives its line
as a doubt, and `--out` writes nothing.

A table may be rebuilt under its own name, as in `OCC = dict(sorted(OCC.items()))`, or `OCC = TIDY` after
a loop fills TIDY. Nothing can tell which entries survive that, so one simple rule is used. It applies
when a table's only name is given a second dictionary that already has either of these doubts:
- "entries come from something that only running the script would show"
- "code that can't be replayed changes or replaces the table"

Each key for which the second dictionary has never had a known entry then carries on as it was in the
first, with its line and comments, and is audited as usual. For other keys, what the second set or
removed stands. The table has the doubts of both, and `--out` refuses it, even with `--trust-other-code`.
Any other second dictionary removes the first one's entries and doubts.

**The rule's limit** is that it only assumes that entries survive. If the script drops, respells or
changes them as it rebuilds the table, or loads an unrelated one, the report still counts and shows the
old entries. So it may have findings that the final table doesn't, and miss some that it does.

Unless you use `--table`, the report ends by listing these under "Not audited":
- A dictionary with no entry of plain strings, with the first line on which code that can't be
  replayed fills it, if any does.
- Any other name that a top-level statement gives plain strings, as in `NAME["key"] = "value"`.
  Nothing can tell whether such a name is a dictionary, so one that's imported and then only read, or
  filled by `update` or a loop, isn't mentioned.
- By its line, any other `{...}` or `dict(key="value")` of strings, and a comprehension, `OrderedDict` or
  `defaultdict` that's named inside a block such as `with` or `if`, or by unpacking. So is a top-level
  dictionary that can't be replayed, as in `T = settings.table = dict(...)`, or `dict(...)` once the script
  has reused that name. `U = A | B` inside a block isn't listed.
- Last, in the order of their deletion, each table whose last name is taken by `del`, as in
  `RAW is deleted (line 4)`, unless an audited table has merged or copied it, directly or through others. **The
  limit** is that any such merge counts, so entries that it was given after its last merge go unmentioned.
  Another is that one which never had an entry of strings, such as `counts = {}`, isn't listed, unless code
  that can't be replayed fills it.

## What's proved, and what's tested
**Proved.** The auditor first reads the script into steps, such as adding an entry or merging a table, and
notes its doubts: the lines where it can't tell what happens. That reading is only tested, and the proofs start
from what was read.
- **The replay.** Each key is won by the entry that Python would pick from those steps, with its line and
  comments. In a table that's rebuilt under its own name, the rule for those tables picks it. A table has just
  the entries and doubts that its steps gave it. Python's way of picking is written out in src/meaning.stet, and
  that Python agrees with it is only tested.
- **Overrides.** The list has every entry that lost, once, and no other, each with its key's winner if
  there is one. It includes those that lost in a dictionary that the table merged or replaced, even if the table
  never held them. The line that's given for a removal is only tested.
- **Reused names.** Entries, and comments on a table, follow a name into other tables exactly by the rule for
  scratch names above. Noticing that another table has taken a dictionary in is part of the reading.
- **The clean table** has the replayed table's answer for every key, unless approvals name both the old
  answer and the new. An entry that won keeps its line and comments, and takes them along if an approval
  changes it. Each key whose value is a plain string is listed once, in sorted order. Copying the comments
  of an entry that lost, or was merged or removed, is only tested. So is that no entry gets another's comments.
- **Approvals.** An audited table gets just those that name it, from all of the files that you give. They're all
  carried out, unless one is out of date or repeated, or a key would have two answers. Then they're refused.
  Finding them in each file is only tested.
- **Conflicts, chains and circles.** A key is in conflict exactly if another with the same spelling has
  a different answer, and each answer is linked to the key that corrects it by the rule in NOTES.md.
  Every circle of links is found, once, and nothing else is called one. An entry is given a final answer
  exactly if it's neither on a circle nor leads into one, and that answer is at the end of its own links.
  No other answer is proposed, and no change is proposed for a circle or a conflict. Applying your case
  and spacing rules to a word is only tested, and so is that every chain and untidy key gets a suggestion.
- **No guess is saved.** `--out` and `--rewrite` only write tables that were replayed, with no approvals unless
  there's `--approved`. Those tables have no doubt, except those that `--trust-other-code` covers if it was given,
  and so no entry that's only assumed to survive.
- **Your other files.** Before either option saves its file, it has found that the file isn't the script, any
  file of approvals or the suggestions. With `--suggest`, it has also found that the suggestions file doesn't exist yet.
- **Merges in `--rewrite`.** After lines such as `**KENT,`, a key is left out exactly if they give its clean answer
  and the table has no entry of its own for it. It gets a `del` exactly if they give it and the table lacks it.
  Finding those merges and the table's own entries is only tested.
- **`--no-notes`** changes no table's keys or answers. For `--rewrite`, that rests on the check below. Which notes
  are written, with the option or without, is only tested. So is that it leaves the report, the suggestions and
  the refusals the same.

`--rewrite` and `--no-notes` clean each table a second time before they write it. That its entries still have their
own comments then is only tested, as is the order of the keys in a rewritten script.

**Checked on every run:** before the clean file is saved, it's parsed again, and has to give exactly the
cleaned answers. It's proved that this check is made, and only tested that it notices a difference. The
replay also checks that the reader never uses a dictionary after another has replaced it.

Before a copy of the script is saved, it's replayed too. It's proved that it's only saved if each audited table
then has exactly its cleaned answers, and each other named dictionary those that it had. Each comment that left
its place also has to be among the new lines, a check that's only tested. The copy is never run, so none of this
shows that the rest of your script works as it did.

**Only tested,** besides the above: reading the script and deciding whose each comment is (the Python in
src/), noticing code that could change a table, choosing the tables and listing what isn't audited,
reading approvals, the exit code, and turning what was found into the text of the report, the suggestions
and the clean file. For `--rewrite`, so are where each table goes, copying the rest byte for byte, and
noticing code that could see an unfinished table or would break.

The tests compare the built program with Python itself on 650 random scripts, for the clean tables, the
dictionaries that are mentioned, and the winners and removals that are shown. In those clean tables, each
entry has to have exactly its own comments. Python also judges the doubts in over 1,000 cases of nested scopes,
loops and indirect changes. Plain models check the rule for rebuilt tables on 200 more scripts, the findings
and suggestions on another 150, where continuations and headings go on 100, and reused names and deleted tables
on 200. On 120 more, a model checks `--rewrite`'s simple rule, its merges and what stays, and Python runs the
copies. Another checks what `--no-notes` leaves out of those. Approvals that are split among files in 80 random
ways have to do what one file does. The tests also run it on 100,000 entries, and rewrite 22,000.

It takes about a second for every 15,000 entries, twice that with `--out`, and three times with `--rewrite`. Entries
that each have a statement take about three times as long. Reusing a scratch name costs no more, but copying a
growing table again and again, as with `OCC = {**OCC, ...}`, takes time that grows with the square of the script.
