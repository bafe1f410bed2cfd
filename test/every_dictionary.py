#!/usr/bin/env python3
"""Has Python run random scripts, and checks that the built program mentions each dictionary that they name."""
import os
import random
import re
import subprocess
import sys
from pathlib import Path

PREAMBLE = [
    "import collections, json",
    "from collections import OrderedDict, defaultdict",
    "ROWS = [('a', 'b')]",
]
DICTIONARIES = [
    "{}",
    "{'a': 'b'}",
    "{'a': 1}",
    "dict(ROWS)",
    "{k: v for k, v in ROWS}",
    "{k: v for k, v in ROWS} | json.loads('{}')",
    "OrderedDict()",
    "OrderedDict(ROWS)",
    "collections.OrderedDict(a='b')",
    "defaultdict(str)",
    "collections.defaultdict(str, ROWS)",
]
NAMINGS = ["NAME = VALUE", "NAME: dict = VALUE", "NAME = ALIAS_NAME = VALUE", "NAME = VALUE; NAME = NAME.copy()"]

# Only an entry of plain strings shows that these are dictionaries.
HIDDEN_NAMINGS = ["from kent import TABLE as NAME", "NAME = json.loads('{}')", "NAME = collections.Counter()"]
PLAIN_ENTRIES = ["NAME['k'] = 'v'", "NAME[''] = ''", "NAME['k']: str = 'v'", "NAME['k'] = NAME['l'] = 'v'"]
OTHER_CHANGES = ["NAME['n'] = None", "NAME.update(ROWS)", "for k, v in ROWS: NAME[k] = v"]


def statements_for(name, draw):
    if draw.random() < 0.25:
        statements = [draw.choice(HIDDEN_NAMINGS), draw.choice(PLAIN_ENTRIES)]
    else:
        statements = [draw.choice(NAMINGS).replace("VALUE", draw.choice(DICTIONARIES))]
    statements += draw.choices(PLAIN_ENTRIES + OTHER_CHANGES, k=draw.randrange(3))
    return [statement.replace("NAME", name) for statement in statements]


def check(seed):
    draw = random.Random(seed)
    names = ["A", "B", "C", "D"][: draw.randint(1, 4)]
    source = "\n".join(PREAMBLE + [statement for name in names for statement in statements_for(name, draw)])
    variables = {}
    exec(source, variables)
    assert all(isinstance(variables[name], dict) for name in names), source

    Path("script.py").write_text(source)
    run = subprocess.run([os.environ["PROGRAM"], "script.py"], capture_output=True, text=True)
    said = run.stdout + run.stderr
    audits, _, omissions = said.partition("Not audited")
    mentioned = re.findall(r"^(\w+)[ =\w]*: \d+ key", audits, re.M) + re.findall(r"^  (\w+) ", omissions, re.M)
    for name in names:
        assert mentioned.count(name) == 1, f"{name} isn't mentioned just once:\n{source}\n\n{said}"


Path("kent.py").write_text("TABLE = {}")
sys.path.insert(0, ".")
for seed in range(100):
    check(seed)
