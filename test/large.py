#!/usr/bin/env python3
"""Takes a table of 60,000 spellings, with a very long chain and circle, through every option."""
import os
import subprocess
from pathlib import Path

COUNT = int(os.environ.get("COUNT", 20_000))


def audit(*options):
    run = subprocess.run([os.environ["PROGRAM"], "census.py", *options], capture_output=True, text=True)
    assert run.returncode == 1, run.stderr
    return run.stdout


def table_in(path):
    variables = {}
    exec(Path(path).read_text(), variables)
    return variables["T"]


lines = ["LABOURER = 'Labourer'", "T = {"]
for n in range(COUNT):
    lines.append(f"  'chain {n}': 'chain {n + 1}',  # page {n}")
    lines.append(f"  'circle {n}': 'circle {(n + 1) % COUNT}',")
    lines.append(f"  'Lab {n}': LABOURER,")
    lines.append(f"  'ditto': 'guess {n}',")
lines.append("}")
lines += [f"T.update({{'Lab {n}': 'Farm Hand'}})" for n in range(COUNT)]
Path("census.py").write_text("\n".join(lines))
original = table_in("census.py")

report = audit("--out", "clean.py", "--suggest", "changes.txt")
assert table_in("clean.py") == original
for heading in [f"Overridden entries ({2 * COUNT - 1:,})", "Circles (1)", f"Chains ({COUNT - 1:,})"]:
    assert heading in report, heading

drafted = Path("changes.txt").read_text().splitlines()
approved = ["yes" + line[2:] for line in drafted if line.startswith("no ") and not line.endswith("?")]
Path("changes.txt").write_text("\n".join(approved))
audit("--out", "clean.py", "--approved", "changes.txt")
assert table_in("clean.py") == {
    key.lower(): f"chain {COUNT}" if key.startswith("chain") else value for key, value in original.items()
}

# Rebuilding the table adds a doubt, and changes no other finding.
Path("census.py").write_text("\n".join(lines + ["T = dict(sorted(T.items()))"]))
heading, doubts, *findings = audit().split("\n\n")
assert doubts.startswith("Lines that put this report in doubt (1)")
assert [heading, *findings] == report.split("\n\n")
