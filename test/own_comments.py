#!/usr/bin/env python3
"""Writes random scripts in which each comment is meant for a known place, and checks the whole clean file."""
import itertools
import random
from pathlib import Path

from harness import audit, write_script

# A line with KEY is an entry of the table NAME.
NAMINGS = ["NAME = {KEY: 'é'}", "NAME = {\n  KEY: 'é',\n  KEY: 'é',\n}", "NAME: dict = dict([\n\t(KEY, 'é')])"]
CHANGES = [
    "NAME[KEY] = 'é'",
    "NAME.setdefault(KEY, 'é')",
    "NAME |= {KEY: 'é',\n  KEY: 'é'}",
    "NAME.update({\n\tKEY: 'é',\n  KEY: 'é', KEY: 'é',\n})",
    "NAME.pop('missing', None)",
]
OTHER_CODE = ["import csv", "print(NAME)", "def fix(word):\n  return NAME.get(word)", "note = '# text'"]


class Script:
    def __init__(self, seed):
        self.draw = random.Random(seed)
        self.numbers = itertools.count()
        self.lines = []
        self.column = 0  # How many characters came before the latest comment that's beside code.
        self.can_continue = False  # Whether the last line has that comment, or a continuation of it.
        self.headings = {"A": [], "B": []}  # The lines that should be above each clean table.
        self.rows = {"A": {}, "B": {}}  # Those that each key should have in it.

    def comments(self, counts):
        return [f"# comment {next(self.numbers)}" for _ in range(self.draw.choice(counts))]

    def add_blank_line(self):
        self.lines.append(self.draw.choice(["", "  "]))
        self.can_continue = False

    def add_lone_comments(self):
        """These come as near as they can to being continuations."""
        comments = self.comments([0, 0, 1, 2])
        for comment in comments:
            columns = [0, self.column - 1, self.column + 1] + [self.column] * (0 if self.can_continue else 3)
            self.lines.append(" " * self.draw.choice(columns) + comment)
            self.can_continue = False
        return comments

    def add_parted_comments(self):
        if self.draw.random() < 0.6:
            return []
        comments = self.add_lone_comments()
        self.add_blank_line()
        return comments + self.add_parted_comments()

    def add_code(self, code):
        """Returns the lines of the comment that's put beside it."""
        comments = self.comments([0, 1, 2, 3])
        self.lines.append("  ".join([code, *comments[:1]]))
        self.can_continue = bool(comments)
        if comments:
            self.column = len(code) + 2
            self.lines += [" " * self.column + comment for comment in comments[1:]]
        return comments

    def add_statement(self, template, name):
        is_first_statement = not self.lines
        for at, code in enumerate(template.replace("NAME", name).split("\n")):
            keys = [f"{self.draw.choice('xyz')}{next(self.numbers)}" for _ in range(code.count("KEY"))]
            for key in keys:
                code = code.replace("KEY", repr(key), 1)
            parted, above, beside = self.add_parted_comments(), self.add_lone_comments(), self.add_code(code)

            if template in OTHER_CODE:
                continue
            if at > 0:
                above = parted + above
            elif not is_first_statement:
                self.headings[name] += parted
            if at == 0 and template in NAMINGS:
                self.headings[name] += above
                above = []
            for key in keys:
                row = f'"{key}": "é",'
                self.rows[name][key] = [*above, f"{row}  {beside[0]}"] if len(beside) == 1 else [*above, *beside, row]
            if not keys:
                self.headings[name] += above + beside

    def clean_table(self, name):
        rows = [f"    {line}" for _, lines in sorted(self.rows[name].items()) for line in lines]
        return "\n".join([*self.headings[name], name + " = {", *rows, "}"])


def check(seed):
    script = Script(seed)
    for template in script.draw.choices(OTHER_CODE, k=seed % 2):
        script.add_statement(template, "dict")
    for name in "AB":
        script.add_statement(script.draw.choice(NAMINGS), name)
    for template in script.draw.choices(CHANGES + OTHER_CODE, k=12):
        script.add_statement(template, script.draw.choice("AB"))
    source = "\n".join(script.lines)
    write_script(source.replace("\n", script.draw.choice(["\n", "\r\n"])))

    run = audit("--out", "clean.py")
    assert run.returncode == 0, (source, run)
    _, *tables = Path("clean.py").read_text(encoding="utf-8").rstrip().split("\n\n")
    for name, table in zip("AB", tables, strict=True):
        expected = script.clean_table(name)
        assert table == expected, f"{source}\n\nexpected:\n{expected}\n\ngot:\n{table}\n\n{name}'s comments are misplaced"


for seed in range(100):
    check(seed)
