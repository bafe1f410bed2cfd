#!/usr/bin/env python3
"""Gives names one dictionary after another in random scripts.

The report has to match a plain model of README.md's rule, and a clean table has to match Python's.
"""
import random
import re
from pathlib import Path

from harness import CHANGED, EXPOSED, NOT_TEXT, UNKNOWN, audit, run_python, write_script

NAMES = ["T", "U"]
KEYS = ["A", "B", "C"]  # These break the case rule, so the report gives the line of each that wins.

# The other ways to write {**load(), KEY: VALUE}.
PARTLY_KNOWN = [
    "dict(load(), **{KEY: VALUE})",
    "dict([*load().items(), (KEY, VALUE)])",
    "dict((load().popitem(), [KEY, VALUE]))",
    "dict.fromkeys([*load(), KEY], VALUE)",
    "dict.fromkeys({KEY, *load()}, VALUE)",
]


class Model:
    def __init__(self, lines=(), doubts=()):
        self.lines = dict(lines)  # The line of each key's entry.
        self.doubts = set(doubts)
        self.ever_had = set(self.lines)

    def put(self, key, line):
        self.lines[key] = line
        self.ever_had.add(key)

    def take_name_of(self, first):
        if any(reason in (UNKNOWN, CHANGED) for _, reason in self.doubts):
            self.doubts |= first.doubts
            for key in first.lines.keys() - self.ever_had:
                self.put(key, first.lines[key])


def draw_naming(draw, models, line):
    name, other, key = draw.choice(NAMES), draw.choice(NAMES), draw.choice(KEYS)
    first, source, unknown = models[name], models[other], {(line, UNKNOWN)}
    expression, models[name] = draw.choice([
        (other, source),
        (f"{other}.copy()", Model(source.lines, source.doubts)),
        (f"{{'{key}': '{line}'}}", Model({key: line})),
        (f"{{**load(), '{key}': '{line}'}}", Model({key: line}, unknown)),
        (draw.choice(PARTLY_KNOWN).replace("KEY", repr(key)).replace("VALUE", f"'{line}'"), Model({key: line}, unknown)),
        (f"{other} | load()", Model(source.lines, source.doubts | unknown)),
        (f"{{k.lower(): v for k, v in {other}.items()}}", Model({}, unknown)),
        (f"dict(sorted({other}.items()))", Model({}, unknown)),
    ])
    if first not in models.values():
        models[name].take_name_of(first)
    return f"{name} = {expression}"


def draw_change(draw, models, line):
    name, key = draw.choice(NAMES), draw.choice(KEYS)
    match draw.choice(["put", "pop", "clear"]):
        case "put":
            models[name].put(key, line)
            return f"{name}['{key}'] = '{line}'"
        case "pop":
            models[name].lines.pop(key, None)
            return f"{name}.pop('{key}', None)"
        case "clear":
            models[name].lines.clear()
            return f"{name}.clear()"


def draw_doubt(draw, models, line):
    name = draw.choice(NAMES)
    statement, reason = draw.choice([
        (f"{name}.update(load())", UNKNOWN),
        (f"for k in 'xy': {name}[k] = k", CHANGED),
        (f"{name}['X'.lower()] = 'x'", NOT_TEXT),
        (f"use({name})", EXPOSED),
    ])
    models[name].doubts.add((line, reason))
    return statement


def check(seed):
    draw = random.Random(seed)
    statements = [f"{name} = dict.fromkeys({KEYS}, '{line}')" for line, name in enumerate(NAMES, 1)]
    models = {name: Model(dict.fromkeys(KEYS, line)) for line, name in enumerate(NAMES, 1)}
    for draw_statement in draw.choices([draw_naming, draw_change, draw_doubt], [3, 2, 1], k=draw.randint(2, 8)):
        statements.append(draw_statement(draw, models, len(statements) + 1))
    source, model = "\n".join(statements), models["T"]

    write_script(source, "clean.py")
    run = audit("--table", "T", "--out", "clean.py", "--trust-other-code")
    context = f"\n{source}\n\n{run.stdout}{run.stderr}"

    winners = {key: int(line) for key, line in re.findall(r'"(\w)" \(line (\d+)\) would be', run.stdout)}
    assert winners == model.lines, "the wrong entries are left:" + context
    removed = set(re.findall(r'^  "(\w)": .* is removed by', run.stdout, re.M))
    assert removed.isdisjoint(winners), "a key that's left is called removed:" + context
    doubts = {(int(line), reason) for line, reason in re.findall(r"^  line (\d+): (.*)", run.stdout, re.M)}
    assert doubts == model.doubts, "the doubts are wrong:" + context

    if Path("clean.py").exists():
        expected = run_python(source, {"load": lambda: {"z": "loaded"}, "use": len})["T"]
        assert run_python(Path("clean.py"))["T"] == expected, "a guess was written:" + context
    is_known = all(reason == EXPOSED for _, reason in model.doubts)
    assert Path("clean.py").exists() == is_known == (run.returncode != 2), "the wrong table is refused:" + context


for seed in range(200):
    check(seed)
