#!/usr/bin/env python3
"""Rewrites a script with a large table, thousands of small ones that it merges, and a long chain of functions."""
import os
import re
import subprocess
from pathlib import Path

COUNT = int(os.environ.get("COUNT", 2_000))


def table_in(path):
    exec(Path(path).read_text(), variables := {})
    return variables["ALL"]


lines = ["ALL = {", *(f"  'Word {n}': 'Answer',  # page {n}" for n in range(10 * COUNT)), "}"]
for n in range(COUNT):
    lines += [f"# parish {n}\n", f"T{n} = {{'key {n}': 'Old'}}", f"ALL.update(T{n})", f"def f{n}(): return f{n + 1}()"]
lines += [f"def f{COUNT}(): return len(ALL)", "ALL['last'] = 'Last'"]
Path("census.py").write_text("\n".join(lines))
Path("ok.txt").write_text("\n".join(f'yes T{n} "key {n}": "Old" => "new {n}": "New"' for n in range(0, COUNT, 2)))

command = [os.environ["PROGRAM"], "census.py", "--approved", "ok.txt", "--rewrite", "new.py"]
run = subprocess.run(command, capture_output=True, text=True)
assert run.returncode == 1, run.stderr
assert table_in("new.py") == table_in("census.py")
written = Path("new.py").read_text()
assert written.count("    **T") == written.count("# parish") == COUNT
assert written.count("\ndel ALL[") == COUNT // 2

run = subprocess.run([*command[:-1], "short.py", "--no-notes"], capture_output=True, text=True)
assert run.returncode == 1, run.stderr
assert written.count("# changed with approval") == COUNT // 2
assert Path("short.py").read_text() == re.sub("    # changed with approval.*\n", "", written)

Path("census.py").write_text("\n".join([*lines[:-1], "f0()", lines[-1]]))
run = subprocess.run(command, capture_output=True, text=True)
assert run.returncode == 2 and "mentions f0 " in run.stderr, run.stderr
assert Path("new.py").read_text() == written
