#!/usr/bin/env python3
"""Has Python run random scripts, and checks that the built program mentions each dictionary that they name."""
import random
import re
import sys
from pathlib import Path

from harness import audit, run_python, write_script

PREAMBLE = [
    "import collections, json",
    "from collections import OrderedDict, defaultdict",
    "ROWS = [('a', 'b')]",
]
EVIDENT_DICTIONARIES = [
    "{'a': 'b'}",
    "{'': ''}",
    "dict(a='b')",
    "{k: v for k, v in ROWS}",
    "OrderedDict()",
    "OrderedDict(ROWS)",
    "collections.OrderedDict(a='b')",
    "defaultdict(str)",
    "collections.defaultdict(str, ROWS)",
]
DICTIONARIES = EVIDENT_DICTIONARIES + ["{}", "{'a': 1}", "dict(ROWS)", "{k: v for k, v in ROWS} | json.loads('{}')"]
WRAPPERS = ["(VALUE).copy()", "dict(VALUE)", "{**VALUE}", "VALUE | dict.fromkeys(['a'], 'b')"]
NAMINGS = [
    "NAME = VALUE",
    "NAME: dict = VALUE",
    "NAME = ALIAS_NAME = VALUE",
    "NAME = json.table = VALUE",
    "NAME = VALUE; NAME = NAME.copy()",
]

# One of these goes anywhere in the script. They leave dict(...) working.
OTHER_USES_OF_DICT = ["", "", "for dict in [dict]: pass", "from builtins import dict", "class Row: dict = 0"]

# These aren't replayed, so the dictionary is listed by its line.
UNREAD_NAMINGS = ["if ROWS: NAME = VALUE", "for row in ROWS: NAME: dict = VALUE", "n, NAME = 0, VALUE", "(NAME := VALUE)"]

# Only an entry of plain strings shows that these are dictionaries.
HIDDEN_NAMINGS = ["from kent import TABLE as NAME", "NAME = json.loads('{}')", "NAME = collections.Counter()"]
PLAIN_ENTRIES = ["NAME['k'] = 'v'", "NAME[''] = ''", "NAME['k']: str = 'v'", "NAME['k'] = NAME['l'] = 'v'"]
OTHER_CHANGES = ["NAME['n'] = None", "NAME.update(ROWS)", "for k, v in ROWS: NAME[k] = v"]


def statements_for(name, draw, is_dict_hidden):
    """A line ends with `# name` if it's enough for the report to list that line."""
    kind = draw.random()
    if kind < 0.2:
        statements = [draw.choice(UNREAD_NAMINGS).replace("VALUE", draw.choice(EVIDENT_DICTIONARIES)) + "  # NAME"]
    elif kind < 0.4:
        statements = [draw.choice(HIDDEN_NAMINGS), draw.choice(PLAIN_ENTRIES)]
    else:
        value = draw.choice(DICTIONARIES)
        for wrapper in draw.choices(WRAPPERS, k=draw.randrange(3)):
            value = wrapper.replace("VALUE", value)
        statements = [draw.choice(NAMINGS).replace("VALUE", value)]
        if (is_dict_hidden and re.search(r"\bdict\b", value)) or "json.table" in statements[0]:
            statements[0] += "  # NAME"
    statements += draw.choices(PLAIN_ENTRIES + OTHER_CHANGES, k=draw.randrange(3))
    return [statement.replace("NAME", name) for statement in statements]


def check(seed):
    draw = random.Random(seed)
    names = ["A", "B", "C", "D"][: draw.randint(1, 4)]
    other_use = draw.choice(OTHER_USES_OF_DICT)
    statements = [statement for name in names for statement in statements_for(name, draw, other_use != "")]
    statements.insert(draw.randint(0, len(statements)), other_use)
    source = "\n".join(PREAMBLE + statements)
    variables = run_python(source)
    assert all(isinstance(variables[name], dict) for name in names), source

    write_script(source)
    run = audit()
    said = run.stdout + run.stderr
    audits, _, omissions = said.partition("Not audited")
    mentioned = re.findall(r"^(\w+)[ =\w]*: \d+ key", audits, re.M) + re.findall(r"^  (\w+) ", omissions, re.M)
    listed_lines = [source.splitlines()[int(line) - 1] for line in re.findall(r"on line (\d+)", omissions)]
    for name in names:
        is_listed_by_line = any(line.endswith(f"# {name}") for line in listed_lines)
        assert mentioned.count(name) == 1 or is_listed_by_line, f"{name} isn't mentioned just once:\n{source}\n\n{said}"


Path("kent.py").write_text("TABLE = {}")
sys.path.insert(0, ".")
for seed in range(150):
    check(seed)
