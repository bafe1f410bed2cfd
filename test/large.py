#!/usr/bin/env python3
"""Takes a table of 60,000 spellings, with a very long chain and circle, through --suggest, --approved and --out.

large_rewrite.py does the like for --rewrite and --no-notes.
"""
import os
from pathlib import Path

from harness import SCRIPT, audit, run_python, write_script

COUNT = int(os.environ.get("COUNT", 20_000))


def report_with(*options):
    run = audit(*options)
    assert run.returncode == 1, run.stderr
    return run.stdout


lines = ["LABOURER = 'Labourer'", "T = {"]
for n in range(COUNT):
    lines.append(f"  'chain {n}': 'chain {n + 1}',  # page {n}")
    lines.append(f"  'circle {n}': 'circle {(n + 1) % COUNT}',")
    lines.append(f"  'Lab {n}': LABOURER,")
    lines.append(f"  'ditto': 'guess {n}',")
lines.append("}")
lines += [f"T.update({{'Lab {n}': 'Farm Hand'}})" for n in range(COUNT)]
write_script("\n".join(lines))
original = run_python(SCRIPT)["T"]

report = report_with("--out", "clean.py", "--suggest", "changes.txt")
assert run_python(Path("clean.py"))["T"] == original
for heading in [f"Overridden entries ({2 * COUNT - 1:,})", "Circles (1)", f"Chains ({COUNT - 1:,})"]:
    assert heading in report, heading

drafted = Path("changes.txt").read_text().splitlines()
approved = ["yes" + line[2:] for line in drafted if line.startswith("no ") and not line.endswith("?")]
Path("changes.txt").write_text("\n".join(approved))
report_with("--out", "clean.py", "--approved", "changes.txt")
assert run_python(Path("clean.py"))["T"] == {
    key.lower(): f"chain {COUNT}" if key.startswith("chain") else value for key, value in original.items()
}

# Rebuilding the table adds a doubt, and changes no other finding.
write_script("\n".join(lines + ["T = dict(sorted(T.items()))"]))
heading, doubts, *findings = report_with().split("\n\n")
assert doubts.startswith("Lines that put this report in doubt (1)")
assert [heading, *findings] == report.split("\n\n")
