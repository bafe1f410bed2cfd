#!/usr/bin/env python3
"""Has Python say which entries win in random scripts, and checks the report and suggestions against that."""
import random
import re
from pathlib import Path

from harness import audit, run_python, write_script

# The values are also keys, so that chains, circles and conflicts are common.
WORDS = ['"a"', '"A"', '"b"', '"c"']
OTHER_VALUES = ["None", "0", "b'a'", "['a']", "'a'.upper()", "f'{1}'"]
NOT_PLAIN = "<not a plain string>"

# Each line has at most one entry, so its number says which entry is meant.
STATEMENTS = [
    "T[KEY] = VALUE",
    "T.setdefault(KEY, VALUE)",
    "T.update({KEY: VALUE})",
    "T.update([(KEY, VALUE)])",
    "T |= dict.fromkeys([KEY], VALUE)",
    "T = {KEY: VALUE, **T}",
    "T = T | dict(**{KEY: VALUE})",
    "T.pop(KEY, None)",
]
# Python supplies None as the value for these.
WITHOUT_VALUES = ["T.setdefault(KEY, VALUE)", "T |= dict.fromkeys([KEY], VALUE)"]


def draw_script(draw):
    """Returns a script, a twin whose values are (line, value as it's shown), and each entry's key and value."""
    templates = ["T = {", *["KEY: VALUE,"] * draw.randint(1, 4), "}", *draw.choices(STATEMENTS, k=draw.randrange(8))]
    script, twin, entries = [], [], {}
    for line, template in enumerate(templates, 1):
        key = draw.choice(WORDS)
        value = draw.choice(WORDS if line == 2 or draw.random() < 0.6 else OTHER_VALUES)
        written = template.replace("VALUE", value)
        if template in WITHOUT_VALUES and draw.random() < 0.3:
            value, written = "None", template.replace(", VALUE", "")
        shown = value if value in WORDS else NOT_PLAIN
        if "VALUE" in template:
            entries[line] = key, shown
        script.append(written.replace("KEY", key))
        twin.append(template.replace("KEY", key).replace("VALUE", repr((line, shown))))
    return "\n".join(script), "\n".join(twin), entries


def check(seed):
    script, twin, entries = draw_script(random.Random(seed))
    winners = {f'"{key}"': winner for key, winner in run_python(twin)["T"].items()}

    write_script(script, "changes.txt")
    report = audit("--suggest", "changes.txt").stdout
    context = f"\n{script}\n\n{report}"
    assert report.startswith(f"T: {len(winners)} key"), "the keys are miscounted:" + context

    expected = []
    for line, (key, value) in entries.items():
        if key not in winners:
            expected.append(f"{key}: {value} (line {line}) is removed")
        elif winners[key][0] != line:
            winning_line, answer = winners[key]
            verdict = f"repeats line {line}" if answer == value != NOT_PLAIN else f"overrides {value} (line {line})"
            expected.append(f"{key}: {answer} (line {winning_line}) {verdict}")
    sections = {part.partition(" (")[0]: part.splitlines()[1:] for part in report.split("\n\n")}
    overrides = [item.strip().partition(" by line")[0] for item in sections.pop("Overridden entries", [])]
    assert sorted(overrides) == sorted(expected), "the overrides are wrong:" + context

    # Everything else that's said, or suggested, is about plain strings that won.
    plain_lines = {line for line, value in winners.values() if value != NOT_PLAIN}
    rest = "\n".join(item for items in sections.values() for item in items)
    lines = re.findall(r"\(line (\d+)\)", rest) + re.findall(r"^# line (\d+)", Path("changes.txt").read_text(), re.M)
    assert set(map(int, lines)) <= plain_lines, "another entry takes part:" + context


for seed in range(150):
    check(seed)
