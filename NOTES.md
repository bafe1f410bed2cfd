# Notes

## Open questions
- **Whose is a comment that's alone above a spelling whose line also has the value of a `dict.fromkeys`,** as above
  `"farm lab"], "Labourer")`? The ticket keeps a comment on a line with no spelling where it was, so it's assumed
  to be about the value, and goes to all of the spellings. A volunteer may have meant just the one (rule 6).
- **Should a deleted dictionary be listed if it never had an entry of strings,** as with `counts = {}` and
  `del counts`? The ticket asks for tables, so it's assumed not, though rule 8 speaks of any dictionary. One that's
  filled by code that can't be replayed could be a table, so it's listed.

## Rules that must always hold
1. The cleaned table gives the same answer as the original for every key, unless a volunteer
   approved a change to that key.
2. An approval changes only the entry that the volunteer saw, and only in the way that it says.
3. Every overridden entry is shown beside the one that won, under each audited table that took it in.
4. Corrections that form a circle are reported, and never resolved automatically.
5. If the auditor can't tell what a table holds, it says so, and doesn't write a guess.
6. Every line of a comment on an entry, with its continuations, stays with that entry, and goes to no other.
7. My script is never run, and never changed.
8. A dictionary that my script names at its top level, in any of the ways that README.md gives, is
   either audited or listed as not audited.
9. An entry that a later one is seen to replace is shown as overridden, and never as the winner or as
   a link in a chain.
10. A dictionary that has entries from an unknown source, or is changed by code that can't be replayed,
    never makes an entry count as removed merely by taking its table's name.
11. An entry that's only assumed to survive is never written to a clean table.
12. A table that a loop over a written-out tuple or list changes, by README.md's rule, is never written,
    whatever the options.
13. A run that's refused because the suggestions file exists changes no file.
14. In the copy that `--rewrite` writes, each audited table gives exactly the answers that `--out` would
    write, and every other table that can be replayed gives those that it had.
15. The rest of my script is copied byte for byte, and no comment is lost.
16. Every approval in every file that I give is carried out, or the run is refused, and none of those files is
    changed.

## Other rules
- "The same answer" is the exact lookup, `table[key]`. So shortening a chain, or respelling a key by
  the case and spacing rules, is a change that needs approval.
- The script is assumed to run to its end. One that would stop with an error or an early exit is
  replayed all the same.
- A word is corrected by the key that's written exactly as it is, or else by the first key in sorted
  order that's the same under the rules. If those keys conflict, the chain stops there.
- A key whose value isn't a plain string is passed over in that search, so another spelling of it may
  correct the word. It still has an answer, so an approval that respells another key to it is refused.
- A word that's corrected to itself, as in `"smith": "Smith"`, ends a chain and isn't a circle.
- The rules respell only keys. A value keeps its capitals and spaces.
- A repeat with the same value, and an entry that's removed, count as overridden entries. A table whose
  name is deleted with `del` is audited only as part of the tables that it was merged into.
- Only a merge of the very dictionary that's deleted keeps it out of "Not audited", and not one of an earlier
  dictionary of its name. A merge counts if the audited table is shown with what it brought.
- If a key ends with no answer, its entries are shown with the last line that removed it from that table.
  One that arrived after that, already removed from another dictionary, has that dictionary's line.
- In a list of keys or pairs, a starred item, or one that should be a pair and isn't, is an unknown source.
  The other items are replayed.
- In `for t in (A, B)`, `t |= more` changes the tables, and `del t` doesn't. A change counts even if `t` was
  assigned first. The loop's `else` isn't part of its body.
- A dictionary "has had" only the keys that it held itself. After `del A["do"]`, OCC's own "do" carries
  on through `OCC = {**A, **load()}`, and is shown as overriding A's.
- An entry that carried on is a "known entry". After `NEW = dict(sorted(NEW.items()))` and `OCC = NEW`,
  NEW's entries override OCC's.
- What a table took in from a scratch name stays behind for good, even if that table is deleted or left out. So after
  `page = {**page, ...}`, it still doesn't follow the name to a third dictionary. A name's own next dictionary
  isn't "another table", and a second name for a dictionary isn't a merge or a copy.
- If a scratch name is rebuilt with unknown entries, its table comments carry on, and so do the entries of each key
  that it has never had. Those of other keys stay behind if a table took them in.
- Each named table is audited and written in full, even if it's merged into another. An approval
  changes only the table that it names.
- A dictionary that isn't a table is listed under "Not audited", which affects neither the exit code
  nor `--out`. If there's no table at all, the run stops with 2, and that list goes to standard error.
- A name that's given an entry before it's a known dictionary is listed for that, whatever it becomes later.
- Approvals take effect together. If one is unclear, out of date, repeated, for a table that isn't being
  audited, or would give a key two answers, the run stops and nothing is written.
- A file of approvals that's given twice repeats them, so the run is refused if it has any. Its lines may end with
  LF, CR LF or CR.
- `--suggest` never replaces a file, and can't be used with `--approved`. For a second round, audit
  the clean file. If it and `--out` or `--rewrite` name the same file, even a new one, nothing is written.
- The suggestions are saved last, so that a failed `--out` or `--rewrite` leaves none behind. So rule 13 rests
  on a look just before that file is saved, with README.md's limit.
- A comment that's beside spellings belongs to those, and to no other entry that has a part on its line. Any other
  belongs to every entry on its line, or, if it's alone on its line and isn't a continuation, to those on the next.
  An entry's lines include any parentheses around its key or value, and the start and the value of its
  `dict.fromkeys`. A comment directly above the statement that names a table goes above the clean table, as does
  any other in or above its statements.
- A statement "names" a table if it gives it a name. So a heading over `print(T)`, with a blank line between,
  isn't copied. If several statements share a line, such a heading is the first one's.
- A `#!` on line 1 and an encoding declaration aren't copied, since they're about the file.
- An entry that lost, or was changed or removed, stays in the clean file as a comment, with its own
  and their continuations on the same line, so that they can't be taken for another's. With `--no-notes`, only
  one that lost, or was merged or removed, and has a comment does. An earlier run's note counts as a comment.
- With `--no-notes`, the note of an entry that's merged or removed with approval also stays if an entry that it
  overrode has a comment. The notes inside it, of those that have none, go.
- Keys are sorted by their lower-case form, in the order of Unicode's code points.

## Other rules of `--rewrite`
- Tables whose last statements share a line are written in those statements' order, or else in the report's.
- A comment's continuations count as part of its statement, so blank lines after the last one's stay.
- A statement goes whole, with any annotation, and with any call that only filled a dictionary that was
  replaced. If it also binds or deletes another name, or changes a dictionary that isn't audited, that's refused.
- A name is "mentioned" if it's read, assigned or deleted. A function's own variable, an attribute or a
  string that's spelled the same doesn't count. The line that's given is the top-level statement's.
- A lambda that's assigned to a name, alone or in a written-out collection, is that name's function. Any other
  is mentioned where it's written. So are a function's decorators and defaults, and a class's other code.
- A merge outlives `OCC = {**OCC, ...}`, which doesn't wipe it out. A dictionary that's merged twice has two lines.
- Any later statement that could change a merge's source counts, even if it happens to change nothing. So does
  handing the source to other code, unless there's `--trust-other-code`.
- An entry that an approval respells or merges counts as an entry of its new key.
- The note of an entry that's removed with approval isn't written if all of its key's entries came through
  kept merges. A comment from the table's own statements is always written, and so is an entry, unless
  `--no-notes` leaves out its note.
- A table that `--table` left out has to be replayed to the same answers even if it's in doubt.
- A string that becomes the first statement, because a table above it moved down, is then the docstring.
- `del NEW`, where NEW was a table's second name, isn't one of the table's statements. It would fail in the
  copy, so the run is refused, with its line.
- A merge is kept even if its source is given a second name further down. The source would then come too late,
  so the run is refused, with both lines.
- A note or a comment that a merged table only has because its name was reused didn't come through that merge.
- With `--no-notes`, a copy is still refused if a note that's left out would have declared an encoding.
