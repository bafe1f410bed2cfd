#!/usr/bin/env python3
"""Reuses and deletes names in random scripts.

A plain model says which entries and comments each table is shown with, and which tables are listed as deleted.
"""
import os
import random
import re
from pathlib import Path

from harness import audit, write_script

NAMES = ["A", "B", "C"]
KEYS = "KLM"  # These break the case rule, so the report gives the line of each that wins.

# T is the table that's named or changed, and S is another or the same. A line has at most one ENTRY.
NAMINGS = ["T = {ENTRY}"] * 4 + ["T = dict(S)", "T = S.copy()", "T = {**S, ENTRY}", "T = {**T, ENTRY}", "T = S"]
CHANGES = ["T.update(S)", "T |= S", "T.update({ENTRY})", "T.pop(KEY, None)"]
REBUILDS = ["T = dict(load())", "T = {**load(), ENTRY}"]


class Model:
    """An item is an entry's key and line, or None and the line of a heading. Each dictionary has its own heading."""

    def __init__(self):
        self.shown = set()  # The items in its own report and clean table.
        self.offered = set()  # Those that a merge or a copy gets.
        self.taken = set()  # Those that another table has had from it, or from one that it replaced.
        self.keys, self.keys_held = set(), set()
        self.has_unknown_entries = False
        self.heading = None

    def has_entries(self):
        return any(key for key, _ in self.shown)

    def add(self, items, keys=()):
        self.shown |= items
        self.offered |= items
        self.keys.update(keys)
        self.keys_held.update(keys)

    def replace(self, first):
        carried = {item for item in first.offered if self.has_unknown_entries and item[0] not in self.keys_held}
        keys = first.keys - self.keys_held if self.has_unknown_entries else ()
        self.add(carried | (first.offered - first.taken), keys)
        self.shown |= first.shown
        self.taken |= first.taken


def add_statement(draw, template, name, models, lines):
    is_naming = template.startswith("T = ")
    other, key = name if "**T" in template else draw.choice(list(models) or [name]), draw.choice(KEYS)
    lines += [f"# heading {len(lines) + 1}"] * is_naming
    code = template.replace("ENTRY", "KEY: 'x'").replace("T", name).replace("S", other).replace("KEY", repr(key))
    lines.append(code)

    first, source = models.get(name), models[other] if re.search(r"S|\*\*T", template) else None
    model = models[name] = source if template == "T = S" else Model() if is_naming else first
    model.has_unknown_entries |= "load" in template
    if source and source is not model:
        model.add(source.offered, source.keys)
        model.has_unknown_entries |= source.has_unknown_entries
        if source in models.values():
            source.taken |= source.offered
    if "ENTRY" in template:
        model.add({(key, len(lines))}, key)
    if "pop" in template:
        model.keys.discard(key)
    if first and first not in models.values():
        model.replace(first)
    if is_naming:
        model.add({(None, len(lines) - 1)})
        model.heading = model.heading or (None, len(lines) - 1)


def lines_by_table(text, table, line):
    """Returns the numbers that `line` finds in each part of the text that `table` finds."""
    return {
        found["name"]: {int(number) for number in re.findall(line, found[0])} for found in re.finditer(table, text)
    }


def check(seed):
    draw = random.Random(seed)
    models, lines, deletions = {}, [], []
    for name in NAMES:
        add_statement(draw, NAMINGS[0], name, models, lines)
    for template in draw.choices(NAMINGS + CHANGES * 2 + REBUILDS * (seed % 3 == 0), k=draw.randint(4, 14)):
        needs_table = template in CHANGES or "**T" in template
        add_statement(draw, template, draw.choice(list(models) if needs_table else NAMES), models, lines)
        if len(models) > 1 and draw.random() < 0.2:
            model = models.pop(name := draw.choice(list(models)))
            lines.append(f"del {name}")
            if model not in models.values() and (model.has_entries() or model.has_unknown_entries):
                deletions.append((f"{name} is deleted (line {len(lines)})", model))
    source = "\n".join(lines)
    write_script(source, "clean.py")
    run = audit("--out", "clean.py")
    context = f"\n{source}\n\n{run.stdout}{run.stderr}"

    audited = {}
    for name, model in models.items():
        if model not in audited.values() and model.has_entries():
            audited[name] = model
    entries = {name: {line for key, line in model.shown if key} for name, model in audited.items()}
    headings = {name: {line for key, line in model.shown if not key} for name, model in audited.items()}

    # A table's heading gets as far as the table itself does.
    unseen = [text for text, model in deletions if not any(model.heading in each.shown for each in audited.values())]
    listed = re.findall(r"\w is deleted.*", run.stdout + run.stderr)
    assert listed == unseen, f"the deleted tables should be {unseen}:" + context

    report = run.stdout.partition("Not audited")[0]
    each_table = r"(?m)^(?P<name>\w)( = \w)*: .*(\n(?!\w( = \w)*: ).*)*"
    reported = lines_by_table(report, each_table, r"(?:\(|repeats )line (\d+)")
    assert reported == entries, "a table is shown with the wrong entries:" + context
    if audited and not any(model.has_unknown_entries for model in audited.values()):
        written = lines_by_table(Path("clean.py").read_text(), r"(#.*\n)*(?P<name>\w)( = \w)* = \{", r"heading (\d+)")
        assert written == headings, "a table has the wrong comments:" + context
    return any(model.shown != model.offered for model in audited.values())


assert sum(map(check, range(int(os.environ.get("COUNT", 200))))) > 50
