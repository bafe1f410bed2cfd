# Notes

## Rules that must always hold
1. A table that's written, to the clean file or to a copy of my script, gives the same answer as the original for
   every key, unless a volunteer approved a change to that key. In a copy, every other table that can be replayed
   gives the answers that it had.
2. Every approval in every file that I give is carried out, or the run is refused. It changes only the entry that
   the volunteer saw, and only in the way that it says.
3. Every overridden entry is shown beside the one that won, under each audited table that took it in. It's never
   shown as the winner, or as a link in a chain.
4. Corrections that form a circle are reported, and never resolved automatically.
5. If the auditor can't tell what a table holds, it says so, and doesn't write a guess. So no option makes it write
   an entry that's only assumed to survive, or a table that a loop over a written-out tuple or list changes.
6. Every line of a comment on an entry, with its continuations, stays with that entry, and goes to no other. A
   comment that's alone above the value of a `dict.fromkeys` is on all of its entries, even if the value's line
   also has a spelling.
7. My script is never run, and neither it nor a file of approvals is ever changed. A run that's refused because the
   suggestions file exists changes no file at all.
8. A dictionary that my script names at its top level, in any of the ways that README.md gives, is either audited
   or listed as not audited. The exception is a deleted one that never had an entry of strings, nor unknown entries.
9. A dictionary that has entries from an unknown source, or is changed by code that can't be replayed, never makes
   an entry count as removed merely by taking its table's name.
10. In a copy, the rest of my script is kept byte for byte, and no comment is lost.

## Other rules

### Reading a script
- The script is assumed to run to its end. One that would stop with an error or an early exit is replayed all
  the same.
- In a list of keys or pairs, a starred item, or one that should be a pair and isn't, is an unknown source. The
  other items are replayed.
- In `for t in (A, B)`, `t |= more` changes the tables, and `del t` doesn't. A change counts even if `t` was
  assigned first. The loop's `else` isn't part of its body.
- When a table is rebuilt, the second dictionary "has had" only the keys that it held itself, which include any
  that carried on into it. After `del A["do"]`, OCC's own "do" carries on through `OCC = {**A, **load()}`, and is
  shown as overriding A's. After `NEW = dict(sorted(NEW.items()))` and `OCC = NEW`, NEW's entries override OCC's.
- What a table took in from a scratch name stays behind for good, even if that table is deleted or left out. So
  after `page = {**page, ...}`, it still doesn't follow the name to a third dictionary. A name's own next dictionary
  isn't "another table", and a second name for a dictionary isn't a merge or a copy.
- If a scratch name is rebuilt with unknown entries, its table comments carry on, and so do the entries of each key
  that it has never had. Those of other keys stay behind if a table took them in.

### The report
- Each named table is audited and written in full, even if it's merged into another. One whose name is deleted is
  audited only as part of the tables that it was merged into.
- A repeat with the same value, and an entry that's removed, count as overridden entries.
- If a key ends with no answer, its entries are shown with the last line that removed it from that table. One that
  arrived after that, already removed from another dictionary, has that dictionary's line.
- A word is corrected by the key that's written exactly as it is, or else by the first key in sorted order that's
  the same under the rules. If those keys conflict, the chain stops there. A key whose value isn't a plain string
  is passed over, so another spelling of it may correct the word.
- A word that's corrected to itself, as in `"smith": "Smith"`, ends a chain and isn't a circle.
- The case and spacing rules respell only keys. A value keeps its capitals and spaces.
- Keys are sorted by their lower-case form, in the order of Unicode's code points. But "Overridden entries", and the
  `# removed:` notes, go by each key as it's written, so `"Wvr"` comes before `"do"`, and then by the script's order.
- The list of what's "Not audited" affects neither the exit code nor what's written. If there's no table at all, the
  run stops with 2, and that list goes to standard error.
- A name that's given an entry before it's a known dictionary is listed for that, whatever it becomes later.
- Only a merge of the very dictionary that's deleted keeps it off that list, and not one of an earlier dictionary
  of its name. A merge counts if the audited table is shown with what it brought.

### Suggestions and approvals
- "The same answer" is the exact lookup, `table[key]`. So shortening a chain, or respelling a key by the case and
  spacing rules, is a change that needs approval.
- If an approval is unclear, out of date, repeated, for a table that isn't being audited, or would give a key two
  answers, the run stops and nothing is written. A file that's given twice repeats its approvals, and a value that
  isn't a plain string counts as an answer.
- The lines of a file of approvals may end with LF, CR LF or CR.
- `--suggest` can't be used with `--approved`. For a second round, audit the clean file or the copy.
- If `--suggest` names the same file as `--out` or `--rewrite`, even a new one, nothing is written.
- The suggestions are saved last, so that a failed `--out` or `--rewrite` leaves none behind. So rule 7 rests on a
  look for their file just before the other is saved, with README.md's limit.

### Comments and notes
- A comment that's beside spellings belongs to those, and to no other entry that has a part on its line. Any other
  belongs to every entry on its line, or, if it's alone on its line and isn't a continuation, to those on the next.
  An entry's lines include any parentheses around its key or value, and the start and the value of its
  `dict.fromkeys`.
- A comment directly above the statement that gives a table its name goes above the clean table, as does any other
  in or above its statements that no entry has.
- A heading over `print(T)`, with a blank line between, isn't copied, since that neither gives T a name nor changes
  it. If several statements share a line, such a heading is the first one's.
- A `#!` on line 1 and an encoding declaration aren't copied into a table, since they're about the file.
- A note has its entry's comments and their continuations on the same line, so that they can't be taken for
  another's.
- With `--no-notes`, the note of an entry that's merged or removed with approval also stays if an entry that it
  overrode has a comment. The notes inside it, of those that have none, go. So does every note of a change, since
  that entry keeps its own comments.

### `--rewrite`
- Tables whose last statements share a line are written in those statements' order, or else in the report's.
- A comment's continuations count as part of its statement, so blank lines after the last one's stay.
- A statement goes whole, with any annotation, and with any call that only filled a dictionary that was replaced.
- A string that becomes the first statement, because a table above it moved down, is then the docstring.
- A name is "mentioned" if it's read, assigned or deleted. A function's own variable, an attribute or a string
  that's spelled the same doesn't count. The line that's given is the top-level statement's.
- A lambda that's assigned to a name, alone or in a written-out collection, is that name's function. Any other is
  mentioned where it's written. So are a function's decorators and defaults, and a class's other code.
- A merge outlives `OCC = {**OCC, ...}`, which doesn't wipe it out. A dictionary that's merged twice has two lines.
- Any later statement that could change a merge's source counts, even if it happens to change nothing. So does
  handing the source to other code, unless there's `--trust-other-code`.
- An entry that an approval respells or merges counts as an entry of its new key.
- The note of an entry that's removed with approval isn't written if all of its key's entries came through kept
  merges. A comment from the table's own statements is always written, and so is an entry, unless `--no-notes`
  leaves out its note. What a merged table only has because its name was reused didn't come through that merge.
- A table that `--table` left out has to be replayed to the same answers even if it's in doubt.
