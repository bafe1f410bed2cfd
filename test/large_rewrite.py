#!/usr/bin/env python3
"""Rewrites a script with a large table, thousands of small ones that it merges, and a long chain of functions."""
import os
import re
from pathlib import Path

from harness import SCRIPT, audit, run_python, write_script

COUNT = int(os.environ.get("COUNT", 2_000))

lines = ["ALL = {", *(f"  'Word {n}': 'Answer',  # page {n}" for n in range(10 * COUNT)), "}"]
for n in range(COUNT):
    lines += [f"# parish {n}\n", f"T{n} = {{'key {n}': 'Old'}}", f"ALL.update(T{n})", f"def f{n}(): return f{n + 1}()"]
lines += [f"def f{COUNT}(): return len(ALL)", "ALL['last'] = 'Last'"]
write_script("\n".join(lines))
Path("ok.txt").write_text("\n".join(f'yes T{n} "key {n}": "Old" => "new {n}": "New"' for n in range(0, COUNT, 2)))

options = ["--approved", "ok.txt", "--rewrite"]
run = audit(*options, "new.py")
assert run.returncode == 1, run.stderr
assert run_python(Path("new.py"))["ALL"] == run_python(SCRIPT)["ALL"]
written = Path("new.py").read_text()
assert written.count("    **T") == written.count("# parish") == COUNT
assert written.count("\ndel ALL[") == COUNT // 2

run = audit(*options, "short.py", "--no-notes")
assert run.returncode == 1, run.stderr
assert written.count("# changed with approval") == COUNT // 2
assert Path("short.py").read_text() == re.sub("    # changed with approval.*\n", "", written)

write_script("\n".join([*lines[:-1], "f0()", lines[-1]]))
run = audit(*options, "new.py")
assert run.returncode == 2 and "mentions f0 " in run.stderr, run.stderr
assert Path("new.py").read_text() == written
