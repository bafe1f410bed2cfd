#!/usr/bin/env python3
"""Rewrites random scripts. Python runs each copy, and a plain model says what stays and which merges are kept.

Another says what --no-notes leaves out."""
import itertools
import json
import os
import random
import re
from collections import Counter
from pathlib import Path
from types import SimpleNamespace

from harness import SCRIPT, audit, run_python, tables_in, write_script

NAMES = ["A", "B", "C", "D"]
KEYS = ["a", "B", "c", "é", "œ", "#"]

# T is the table that's named or changed, S is another or the same, and ITEMS is a few entries.
NAMINGS = [
    "T = {ITEMS}", "T = {**S, ITEMS}", "T = {\n  ITEMS,  COMMENT\n  **S,\n}", "T = S | S", "T = S.copy()", "T = S",
]
CHANGES = [
    "T.update({ITEMS})", "T.update(S)", "T |= dict(S)", "T[KEY] = VALUE", "T.setdefault(KEY, VALUE)",
    "T.pop(KEY, None)", "T.clear()",
]
OTHER_CODE = ["x   =  'é'", "seen.append(sorted(S.items()))", "look_S()", "if x:\n\tx = '''\n\n'''"]
START = "seen = []; x = 1\n" + "".join(f"def look_{name}(): seen.append(len({name}))\n" for name in NAMES)
NOTE = r'# (overridden|removed|\w+ with approval): "[^"]*": "\d" \(line \d+\)'
notes_seen = set()  # Each kind, and whether it held a comment.


class Script:
    """Runs each statement as it's drawn, to learn which dictionary it's about."""

    def __init__(self, draw, start):
        self.draw = draw
        self.numbers = itertools.count()
        self.text = start
        self.variables = run_python(START)
        self.statements = []
        self.replaced_by = {}

    def comment(self):
        return f"# comment {next(self.numbers)} é."

    def add(self, template, target):
        draw, before, sources = self.draw, tables_in(self.variables, NAMES), []

        def fill(found):
            if found[0] == "S":
                sources.append(draw.choice(list(before)))
                return sources[-1]
            key, value = ascii(draw.choice(KEYS)), repr(draw.choice("12"))
            return {"T": target, "KEY": key, "VALUE": value, "COMMENT": self.comment()}[found[0]]

        code = re.sub("KEY|VALUE|COMMENT|S|T", fill, template.replace("ITEMS", "KEY: VALUE, KEY: VALUE"))
        heading = "".join(self.comment() + draw.choice(["\n", "\n\n"]) for _ in range(draw.randrange(3)))
        text = heading + code + draw.choice(["", f"  {self.comment()}"]) + "\n"
        blanks = draw.choice(["", "\n", " \n\n"])
        line = (self.text + heading).count("\n") + 1
        self.text += text + blanks

        run_python(code, self.variables)
        now = tables_in(self.variables, NAMES)
        table = None if template in OTHER_CODE else now[target]
        if target in before and not any(before[target] is other for other in now.values()):
            self.replaced_by[id(before[target])] = table
        self.statements.append(SimpleNamespace(
            template=template, text=text, blanks=blanks, line=line, table=table, target=target, before=before,
            sources=sources, merged=[] if template == "T = S" or table is None else sources,
            mentions={*sources, target} if table is not None else set(sources),
        ))

    def final(self, table):
        while id(table) in self.replaced_by:
            table = self.replaced_by[id(table)]
        return table

    def own(self, table):
        return [each for each in self.statements if each.table is not None and self.final(each.table) is table]

    def kept_merges(self, table):
        held = {}
        for each in self.own(table):
            merges = held.setdefault(id(each.table), set())
            if each.template == "T.clear()":
                merges.clear()
            for order, name in enumerate(each.merged):
                if self.final(each.before[name]) is table:
                    merges |= held[id(each.before[name])]
                elif self.stays_as_it_is(name, each):
                    merges.add((each.line, order, name))
        return [name for *_, name in sorted(held[id(table)])]

    def stays_as_it_is(self, name, statement):
        source = statement.before[name]
        later = [each for each in self.statements if each.line > statement.line]
        return (
            all(variables[name] is source for variables in [self.variables, *(each.before for each in later)])
            and not any(each.table is source and each.template in CHANGES for each in later)
        )


def draw_script(draw, start):
    script = Script(draw, start)
    script.add(NAMINGS[0], "A")
    for _ in range(draw.randrange(10)):
        names = list(tables_in(script.variables, NAMES))
        if (kind := draw.random()) < 0.45:
            script.add(draw.choice(NAMINGS), draw.choice(NAMES))
        else:
            script.add(draw.choice(CHANGES if kind < 0.8 else OTHER_CODE), draw.choice([*names, names[-1]]))
    return script


def draw_approvals(draw, audited):
    lines = []
    for name, table in audited.items():
        if table and draw.random() < 0.3:
            key, value = draw.choice(list(table.items()))
            pair = lambda *texts: ": ".join(json.dumps(text) for text in texts)
            to = draw.choice(["remove", pair(key, "3"), pair("z", value), pair(*draw.choice(list(table.items())))])
            lines.append(f"yes {name} {pair(key, value)} => {to}")
    return "\n".join(lines)


def first_unfinished_line(script, audited):
    going = [each.line for table in audited for each in script.own(table)]
    for statement in script.statements:
        for table in audited:
            own = script.own(table)
            had = {each.target for each in own}
            if statement.line not in going and statement.line < own[-1].line and statement.mentions & had:
                return statement.line


def expected_pattern(script, audited, start):
    pattern = re.escape(start)
    for statement in script.statements:
        table = next((table for table in audited if any(each is statement for each in script.own(table))), None)
        if table is None:
            pattern += re.escape(statement.text + statement.blanks)
        elif statement is script.own(table)[-1]:
            merges = "".join(rf"    \*\*{name},\n" for name in script.kept_merges(table))
            pattern += rf'(#.*\n)*(\w = )+\{{\n{merges}(    ["#].*\n)*\}}\n(del .*\n)*' + statement.blanks
    return pattern


def drop_notes(text):
    """Drops each note that has no comment after it on its line."""
    notes_seen.update((kind, "# comment" in rest) for kind, rest in re.findall(f"(?m)^ *{NOTE}(.*)", text))
    return re.sub(f"(?m)^ *{NOTE}(?!.*# comment).*\n", "", text)


def check_no_notes(usual, options, path, encoding, case):
    """Repeats a run with --no-notes. Inside a note that stays, others may go."""
    Path("short.py").unlink(missing_ok=True)
    run = audit(*options, "short.py", "--no-notes")
    assert (run.returncode, run.stdout, run.stderr) == (usual.returncode, usual.stdout, usual.stderr), case
    assert Path("short.py").exists() == (run.returncode < 2), case
    if run.returncode < 2:
        short, full = (Path(each).read_bytes().decode(encoding) for each in ["short.py", path])
        inner_note = f"(?<=\\S)  {NOTE}"
        assert re.sub(inner_note, "", short) == re.sub(inner_note, "", drop_notes(full)), case + short


def check(seed):
    draw = random.Random(seed)
    encoding, ending = draw.choice(["utf-8", "utf-8-sig", "latin-1"]), draw.choice(["\n", "\r\n"])
    start = "# coding: latin-1\n" * (encoding == "latin-1") + START
    script = draw_script(draw, start)
    source = script.text.replace("\n", ending).encode(encoding)
    originals = tables_in(script.variables, NAMES)
    chosen = draw.sample(list(originals), draw.randint(1, len(originals))) if seed % 3 == 0 else []
    audited = dict({id(originals[name]): (name, originals[name]) for name in chosen or originals}.values())
    approvals = draw_approvals(draw, audited)

    write_script(source, "new.py")
    Path("ok.txt").write_text(approvals)
    options = ["--approved", "ok.txt", *(f"--table={name}" for name in chosen)]
    out, run = audit(*options, "--out", "clean.py"), audit(*options, "--rewrite", "new.py")
    case = f"seed {seed}, tables {chosen}:\n{script.text}\n{approvals}\n{run.stderr}"
    assert out.returncode < 2 and run.stdout == out.stdout and SCRIPT.read_bytes() == source, case
    check_no_notes(out, [*options, "--out"], "clean.py", "utf-8", case)
    check_no_notes(run, [*options, "--rewrite"], "new.py", encoding, case)

    if line := first_unfinished_line(script, audited.values()):
        assert run.returncode == 2 and f"line {line} could see" in run.stderr and not Path("new.py").exists(), case
        return "unfinished"
    if run.returncode == 2:
        has_alias = any(each.template == "T = S" for each in script.statements)
        assert not Path("new.py").exists(), case
        assert (
            has_alias and re.search("needs a name|wouldn't be written until", run.stderr)
            or chosen and approvals and "would have other answers" in run.stderr
        ), case
        return "refused"

    written = Path("new.py").read_bytes()
    text = written.decode(encoding).replace(ending, "\n")
    case += text
    assert run.returncode == out.returncode and text.replace("\n", ending).encode(encoding) == written, case
    assert re.fullmatch(expected_pattern(script, audited.values(), start), text), case
    assert all(comment in text for comment in re.findall(r"# comment \d+ é\.", script.text)), case

    variables = run_python(written)
    assert tables_in(variables, NAMES) == originals | tables_in(run_python(Path("clean.py")), NAMES), case
    assert approvals or variables["seen"] == script.variables["seen"], case
    return "merged" if "    **" in text else "written"


outcomes = Counter(check(seed) for seed in range(int(os.environ.get("COUNT", 120))))
assert min(outcomes["merged"], outcomes["written"], outcomes["unfinished"]) > outcomes.total() / 10, outcomes
assert len(notes_seen) == 9, notes_seen  # A "changed" note never holds a comment.
