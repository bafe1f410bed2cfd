#!/usr/bin/env python3
"""Cleans random scripts with the built program, and compares its tables with what Python builds."""
import random
import re
from pathlib import Path

from harness import audit, run_python, tables_in, write_script

NAMES = ["A", "B", "C"]
KEYS = ["a", "A", "a ", "b", "", "it's", '"', "\\", "#", "\n", "\r", "\0", "é", "\u2028", "\U0001f600"]
VALUE = re.compile(r"value\d+\.")
COMMENT = re.compile(r"# comment\d+\.")

# Each field is filled in at random. Every value and every comment is new, so it can be looked for.
EXPRESSIONS = [
    "{{{key}: {value}, {key}: {value}, {key}: {value}}}",
    "{{\n  {comment}\n  {key}: {value},  {comment}\n  **{table},\n  {key}: {value}\n  {comment}\n}}",
    "{name}",
    "{name}.copy()",
    "({table} | {table})",
    "dict({table}, a={value})",
    "dict({table}, **{table})",
    "dict([({key}, {value}), ({key}, {value})])",
    "dict.fromkeys([{key}, {key}], {value})",
]
STATEMENTS = [
    "{name} = {table}",
    "{name} = {name} = {table}",
    "{name} |= {table}",
    "{name}.update({table})",
    "{name}.update({table}, b={value})",
    "{name}.update({table}, **{table})",
    "{comment}\n{name}[{key}] = {value}  {comment}",
    "WORD = {value}; {name}[{key}] = WORD",
    "{name}.setdefault({key}, {value})",
    "{comment}\n{name}.setdefault({key}, {value})  {comment}",
    "{comment}\n{name}.update({table})  {comment}",
    "{name}.pop({key}, None)",
    "{name}.clear()",
    "size = len({name})",
]
# These change a table in ways that aren't replayed, so the program has to refuse.
HIDDEN_CHANGES = [
    "for word in 'xy': {name}[word] = {value}",
    "if True: {name} = {table}",
    "def add(): {name}['x'] = {value}\nadd()",
    "def add(table): table['x'] = {value}\nadd({name})",
    "[{name}][0].clear()",
    "max({name}, {name}, key=len)['x'] = {value}",
    "globals()['{name}'].clear()",
    "{name}['x'.upper()] = {value}",
]


class Fields:
    def __init__(self, seed):
        self.random = random.Random(seed)
        self.count = 0

    def fill(self, templates):
        return self.random.choice(templates).format_map(self)

    def __getitem__(self, field):
        self.count += 1
        match field:
            case "name":
                return self.random.choice(NAMES)
            case "key":
                return repr(self.random.choice(KEYS))
            case "value":
                return f"'value{self.count}.'"
            case "comment":
                return f"# comment{self.count}."
            case "table":
                return self.fill(EXPRESSIONS if self.random.random() < 0.5 else [EXPRESSIONS[0], "{name}"])


def entries_in_script(source):
    """Yields each entry's value and own comments, which are on its line, or alone on the lines above."""
    comments = []
    for line in source.split("\n"):
        comments += COMMENT.findall(line)
        if not line.lstrip().startswith("#"):
            yield from ((value, comments) for value in VALUE.findall(line))
            comments = []


def entries_in_clean_file(clean):
    """Yields each entry's value and comments. An entry that lost has one line, with all of its own."""
    above = []
    for line in clean.split("\n"):
        value, comments = VALUE.search(line), COMMENT.findall(line)
        if line.startswith('    "'):
            yield value[0], above + comments
            above = []
        elif value:
            yield value[0], comments
        elif line.startswith("    #"):
            above += comments


def check(seed):
    fields = Fields(seed)
    statements = [fields.fill(STATEMENTS) for _ in range(fields.random.randrange(12))]
    has_hidden_change = seed % 5 == 0
    if has_hidden_change:
        statements.append(fields.fill(HIDDEN_CHANGES))
    source = "\n".join([f"{name} = {fields.fill(EXPRESSIONS[:1])}" for name in NAMES] + statements)
    write_script(source, "clean.py")

    run = audit("--out", "clean.py")
    if has_hidden_change:
        assert run.returncode == 2 and "no table was written" in run.stderr, (source, run)
        assert not Path("clean.py").exists(), source
        return

    assert run.returncode in (0, 1), (source, run)
    clean = Path("clean.py").read_text(encoding="utf-8")
    expected = tables_in(run_python(source), NAMES)
    assert tables_in(run_python(clean), NAMES) == expected, (source, clean)

    answers = {value for table in expected.values() for value in table.values()}
    for value in VALUE.findall(source):
        assert value in answers or value in run.stdout, (value, source, run.stdout)
    for comment in COMMENT.findall(source):
        assert comment in clean, (comment, source, clean)

    own_comments, written = dict(entries_in_script(source)), list(entries_in_clean_file(clean))
    assert {value for value, _ in written} == own_comments.keys(), (source, clean)
    for value, comments in written:
        assert comments == own_comments[value], (value, source, clean)


for seed in range(200):
    check(seed)
