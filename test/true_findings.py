#!/usr/bin/env python3
"""Checks what's reported and suggested for random tables against a plain model of NOTES.md's rules."""
import random
import re
from pathlib import Path

from harness import audit, write_script

# The values are also keys, so that chains, circles and conflicts are common.
WORDS = ["a", "A", " a", "b", "B", "c d", "c  d", "C D", "e", "f", "g", ""]
CASES = {"lower": str.lower, "upper": str.upper, "keep": str}
SPACINGS = {"single": lambda word: " ".join(word.split()), "trim": str.strip, "keep": str}

CONFLICTS = "Conflicts under the case and spacing rules"
CIRCLES = "Circles"
WAYS_IN = "Corrections that lead into a circle"
CHAINS = "Chains"
UNTIDY = "Keys that break the case and spacing rules"


class Model:
    def __init__(self, table, tidy):
        self.table, self.tidy = table, tidy
        self.keys = sorted(table, key=lambda key: (key.lower(), key))
        self.lines = {key: line for line, key in enumerate(table, 2)}

    def spellings(self, word):
        return [key for key in self.keys if self.tidy(key) == self.tidy(word)]

    def is_conflict(self, word):
        return len({self.table[key] for key in self.spellings(word)}) > 1

    def correcting_key(self, word):
        keys = [word] if word in self.table else [] if self.is_conflict(word) else self.spellings(word)
        return keys[0] if keys and self.table[keys[0]] != word else None

    def walk(self, key):
        """Returns the keys that a key leads through, and the one that it meets again, if any."""
        path = []
        while key is not None and key not in path:
            path.append(key)
            key = self.correcting_key(self.table[key])
        return path, key

    def links(self, keys):
        return "".join(f'"{key}" (line {self.lines[key]}) -> ' for key in keys)

    def findings(self, key):
        path, met_again = self.walk(key)
        if met_again == key:
            yield CIRCLES, self.links(path) + f'"{key}"'
        elif met_again is not None:
            yield WAYS_IN, self.links([key]) + f'"{self.table[key]}"'
        elif len(path) > 1:
            yield CHAINS, self.links(path[:5]) + "... -> " * (len(path) > 5) + f'"{self.table[path[-1]]}"'

        spellings = self.spellings(key)
        if self.is_conflict(key) and key == spellings[0]:
            sides = [f'"{side}": "{self.table[side]}" (line {self.lines[side]})' for side in spellings]
            yield CONFLICTS, " against ".join(sides)
        if not self.is_conflict(key) and key != self.tidy(key):
            yield UNTIDY, f'"{key}" (line {self.lines[key]}) would be "{self.tidy(key)}"'

    def suggestions(self, key):
        path, met_again = self.walk(key)
        entry, best = f'"{key}": "{self.table[key]}"', f'"{self.tidy(key)}": "{self.table[path[-1]]}"'
        if met_again is not None or self.is_conflict(key):
            yield f"no T {entry} => ?"
        elif best != entry:
            yield f"no T {entry} => {best}"


def findings_in(report):
    """Yields a circle once from each of its keys, as the model does, since it may be shown from any."""
    for section in report.split("\n\n")[1:]:
        heading, *items = section.rstrip("\n").split("\n  ")
        title = heading.removesuffix(f" ({len(items)})")
        for item in items:
            if title != CIRCLES:
                yield title, item
                continue
            *links, end = item.split(" -> ")
            for _ in range(len(links)):
                yield title, " -> ".join([*links, end])
                links.append(links.pop(0))
                end = links[0].partition(" (line")[0]


def check(seed):
    """Returns the titles of the report's sections."""
    draw = random.Random(seed)
    table = {key: draw.choice(WORDS) for key in draw.sample(WORDS, draw.randint(1, len(WORDS)))}
    case, spacing = draw.choice(list(CASES)), draw.choice(list(SPACINGS))
    model = Model(table, lambda word: CASES[case](SPACINGS[spacing](word)))
    source = "\n".join(["T = {", *[f"{key!r}: {value!r}," for key, value in table.items()], "}"])

    write_script(source, "changes.txt")
    run = audit("--case", case, "--spacing", spacing, "--suggest", "changes.txt")
    context = f"\n{source}\n{case}, {spacing}\n\n{run.stdout}{run.stderr}"

    expected = [finding for key in model.keys for finding in model.findings(key)]
    assert sorted(findings_in(run.stdout)) == sorted(expected), f"the findings aren't {expected}:" + context
    assert run.returncode == (1 if expected else 0), "the exit code is wrong:" + context
    suggested = re.findall(r"^[^#\n].*", Path("changes.txt").read_text(), re.M)
    assert suggested == [line for key in model.keys for line in model.suggestions(key)], f"it suggests {suggested}:" + context
    return {title for title, _ in expected}


reports = [check(seed) for seed in range(150)]
assert set.union(*reports) == {CONFLICTS, CIRCLES, WAYS_IN, CHAINS, UNTIDY} and set() in reports, "a case wasn't tried"
