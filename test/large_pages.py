#!/usr/bin/env python3
"""Builds a table from 2,000 pages under one scratch name. That has to cost about what a name for each page does."""
import os
import subprocess
from pathlib import Path

from harness import command, write_script

COUNT = int(os.environ.get("COUNT", 2_000))


def cost_of(lines, options):
    """Returns a run's seconds on the processor and its peak memory. They leave out the process that reads the script."""
    write_script("\n".join(lines))
    with open("report.txt", "w") as report:
        run = subprocess.Popen(command(*options), stdout=report)
    _, status, usage = os.wait4(run.pid, 0)
    assert os.waitstatus_to_exitcode(status) in (0, 1), lines[:5]
    return usage.ru_utime + usage.ru_stime, usage.ru_maxrss


def pages(each_round, ending, name, size):
    lines = ["OCC = {}"]
    for n in range(COUNT):
        entries = ", ".join(f"'word {n} {i}': 'Trade'" for i in range(size))
        lines.append(each_round.replace("page", name.format(n)).replace("WORDS", entries))
    return lines + ending


def check(each_round, ending, options=(), size=2):
    usual_time, usual_memory = cost_of(pages(each_round, [], "page{}", size), options)
    time, memory = cost_of(pages(each_round, ending, "page", size), options)
    assert time < 2 * usual_time + 1, f"{each_round!r} {options} took {time:.1f} s, against {usual_time:.1f}"
    assert memory < 2 * usual_memory, f"{each_round!r} {options} took {memory:,} KB, against {usual_memory:,}"


check("page = {WORDS}\nOCC.update(page)", ["del page"], size=10)
assert Path("report.txt").read_text() == f"OCC: {10 * COUNT:,} keys, no problems\n"

# The other ways to merge a page, with comments, a key on every page, an entry that comes too late, and each output.
check("page = {WORDS}\nOCC |= page", ["del page"], ["--rewrite", "new.py"])
check("# folio\npage = {WORDS, 'do': 'Ditto'}  # faint\nOCC.update(page)", [], ["--rewrite", "new.py"])
check("page = {}\npage.update({WORDS})\nOCC.update(**page)\npage['late'] = 'Late'", [], ["--out", "clean.py"])
check("page = {WORDS}\npage = {**page, 'do': 'Ditto'}\npage.pop('do')\nOCC |= page.copy()", ["del page"])

# Pages that aren't merged follow the name, here as far as the last line.
check("# folio\npage = {WORDS, 'do': 'Ditto'}", ["OCC.update(page)"], ["--rewrite", "new.py"], size=5)
