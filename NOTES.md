# Notes

## Open questions
- **What is "the same answer"?** It's taken strictly, as Python's `table[key]`. So shortening a
  chain, or respelling a key by the case and spacing rules, is a change that needs approval.
- **What are the project's case and spacing rules?** SPEC.md doesn't say. They're options, and by
  default keys are lower case with single spaces between words.

## Rules that must always hold
1. The cleaned table gives the same answer as the original for every key, unless a volunteer
   approved a change to that key.
2. An approval changes only the entry that the volunteer saw, and only in the way that it says.
3. Every overridden entry is shown beside the one that won.
4. Corrections that form a circle are reported, and never resolved automatically.
5. If the auditor can't tell what a table holds, it says so, and doesn't write a guess.
6. A comment on an entry stays with that entry.
7. My script is never run, and never changed.
