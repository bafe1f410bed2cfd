#!/usr/bin/env python3
"""Deals random approvals out among several files, each saved in its own way.

A run has to do just what it does with one plain file, and to leave all of them as they were.
"""
import random
import re
from collections import Counter
from pathlib import Path

from harness import audit, write_script

KEYS = "abcdefghijklmnopqrstuvwxyz"
GOOD_LINES = ['yes T "KEY": "1" => "KEY": "2"', 'yes T "KEY": "1" => remove', 'no T "KEY": "1" => ?', "# KEY", ""]
BAD_LINES = ['yes T "KEY": "0" => remove', 'yes U "KEY": "1" => remove', 'yes T "KEY": "1" => "a": "3"', "maybe"]


def outcome_of(names, flag, out):
    Path("new.py").unlink(missing_ok=True)
    run = audit(*(f"--approved={name}" for name in names), flag, out)
    return run.returncode, run.stdout, run.stderr, Path("new.py").exists() and Path("new.py").read_text()


def draw_line(draw):
    return draw.choice(GOOD_LINES if draw.random() < 0.9 else BAD_LINES).replace("KEY", draw.choice(KEYS))


def saved(draw, lines):
    ending = draw.choice(["\n", "\r\n", "\r"])
    return (ending.join(lines) + draw.choice(["", ending])).encode(draw.choice(["utf-8", "utf-8-sig"]))


def check(seed):
    draw = random.Random(seed)
    files = {f"{n}.txt": [draw_line(draw) for _ in range(draw.randrange(5))] for n in range(draw.randint(1, 4))}
    contents = {name: saved(draw, lines) for name, lines in files.items()}
    for name, content in contents.items():
        Path(name).write_bytes(content)
    names = draw.sample(list(files), len(files)) + draw.choices(list(files), k=seed % 10 == 0)
    places = [(name, number) for name in names for number in range(1, len(files[name]) + 1)]
    Path("all.txt").write_text("\n".join(line for name in names for line in files[name]))

    def in_its_own_file(found):
        name, number = places[int(found[1]) - 1]
        return f'"{name}": line {number}' if len(names) > 1 else found[0]

    flag = draw.choice(["--out", "--rewrite"])
    code, report, message, written = outcome_of(["all.txt"], flag, "new.py")
    expected = code, report, re.sub(r"line (\d+)", in_its_own_file, message), written
    assert outcome_of(names, flag, "new.py") == expected, f"{names} differ from one file: {contents}"
    assert outcome_of(names, flag, draw.choice(names))[0] == 2, f"one of {names} is taken as the output"
    assert all(Path(name).read_bytes() == content for name, content in contents.items()), f"one of {names} changed"
    return code == 2


write_script(f"T = {dict.fromkeys(KEYS, '1')}")
refusals = Counter(check(seed) for seed in range(80))
assert min(refusals[True], refusals[False]) > 15, refusals
