#!/usr/bin/env python3
"""Has Python run random scripts a line at a time, and checks each line that's said to remove an entry.

That line has to take the entry's key out of a table which the entry had reached by then.
"""
import random
import re

from harness import audit, run_python, write_script

NAMES = ["A", "B", "C"]
KEYS = ["a", "b"]
STATEMENTS = [
    "NAME[KEY] = 'x'",
    "NAME = {KEY: 'x'}",
    "NAME.pop(KEY, None)",
    "NAME.clear()",
    "NAME |= OTHER",
    "NAME = OTHER.copy()",
    "NAME = dict(sorted(NAME.items())) | OTHER",
]


def check(seed):
    draw = random.Random(seed)
    lines = [f"{name} = {{'a': 'x'}}" for name in NAMES]
    reached = {name: {line} for line, name in enumerate(NAMES, 1)}  # Entries are known by their lines.
    tables, removals, in_doubt = run_python("\n".join(lines)), set(), set()
    for template in draw.choices(STATEMENTS, k=draw.randint(4, 16)):
        name, other = draw.sample(NAMES, 2)
        lines.append(template.replace("NAME", name).replace("OTHER", other).replace("KEY", repr(draw.choice(KEYS))))
        before = dict(tables[name])
        run_python(lines[-1], tables)
        if "sorted" in template or ("OTHER" in template and other in in_doubt):
            in_doubt.add(name)
            tables[name] = before | tables[name]  # README.md's rule assumes that these survive.
        elif template.startswith("NAME = "):
            in_doubt.discard(name)

        lost_keys = before.keys() - tables[name].keys()
        removals |= {(key, entry, len(lines)) for key in lost_keys for entry in reached[name]}
        reached[name] |= reached[other] if "OTHER" in template else {len(lines)}

    source = "\n".join(lines)
    write_script(source)
    run = audit()
    assert run.returncode in (0, 1), (source, run)
    reported = re.findall(r'"(\w)": "x" \(line (\d+)\) is removed by line (\d+)', run.stdout)
    for key, entry, line in reported:
        assert (key, int(entry), int(line)) in removals, f"line {line} doesn't remove line {entry}:\n{source}"
    return len(reported)


assert sum(map(check, range(150))) > 0
