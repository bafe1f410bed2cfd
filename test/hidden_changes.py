#!/usr/bin/env python3
"""Has Python run scripts that may change a table out of sight, and checks the built program's doubts."""
import itertools
import re
import sys
import types
from textwrap import indent
from unittest import mock

from harness import CHANGED, EXPOSED, audit, run_python, write_script

START = {"a": "b"}

# A module, something in it, and how that gets hold of the script's T.
WAYS_IN = [
    ("builtins", "globals", "WAY()['T']"),
    ("builtins", "locals", "WAY()['T']"),
    ("builtins", "vars", "WAY()['T']"),
    ("builtins", "eval", "WAY('T')"),
    ("builtins", "__import__", "WAY(__name__).T"),
    ("importlib", "import_module", "WAY('__main__').T"),
    ("inspect", "getmodule", "WAY(lambda: 0).T"),
    ("inspect", "currentframe", "WAY().f_locals['T']"),
    ("sys", "_getframe", "WAY().f_globals['T']"),
    ("sys", "modules", "WAY[__name__].T"),
    ("sys", "modules", "WAY.get('__main__').T"),
]
# A statement, and what that thing is then called.
SPELLINGS = [
    ("import MODULE", "MODULE.THING"),
    ("import MODULE as other", "other.THING"),
    ("from MODULE import THING", "THING"),
    ("from MODULE import THING as other", "other"),
    ("import MODULE; other = MODULE.THING", "other"),
]
BUILTIN_SPELLINGS = [("", "THING"), ("other = THING", "other")]

# Scopes are nested, each with a statement that may bind a name. The innermost may then use the table.
SCOPES = ["def scope():\nBODY\nscope()", "class Scope:\nBODY"]
BINDINGS = ["pass", "TABLE = {}", "TABLE: int", "(TABLE): int", "global TABLE; TABLE = {}", "len = dict.clear"]
USES = ["pass", "TABLE.clear()", "TABLE |= {'c': 'd'}", "len(TABLE)", "[TABLE.clear() for _ in 'x']"]

# A loop is put in each place, with each use of its variable in each place in its body.
LOOPS = ["for t in (TABLE,):\nBODY", "for t in {}, TABLE:\nBODY", "for t in [\n  *[],\n  TABLE,\n]:\nBODY"]
PLACES = ["if True:\nBODY", *SCOPES]
CHANGING_USES = [
    "t['c'] = 'd'",
    "if t: t['a'] += 'c'",
    "t |= {'c': 'd'}",
    "t.update(c='d')",
    "if t: del t['a']",
    "empty = t.clear; empty()",
    "[t.pop(key) for key in list(t)]",
    "t.clear(); t = None",
    "for u in [t]: u.clear()",
    "nonlocal t; t |= {'c': 'd'}",
]
OTHER_USES = [
    "t.get('a'), len(t), t | {}, *t.items()",
    "dict.clear(t)",
    "u = t; u.clear()",
    "t = t | {'c': 'd'}",
    "del t",
    "(lambda t: t.clear())({})",
    "[t.clear() for t in [{}]]",
    "for u in [t]: len(u)",
]


def variables_after(source):
    script = types.ModuleType("__main__")
    with mock.patch.dict(sys.modules, __main__=script):
        return run_python(source, vars(script))


def report_on(source):
    write_script(source)
    run = audit()
    assert run.returncode in (0, 1), run
    return run.stdout


def check_ways_in():
    for module, thing, way in WAYS_IN:
        for statement, spelling in SPELLINGS + (BUILTIN_SPELLINGS if module == "builtins" else []):
            source = f"T = {START}\n{statement}\n{way.replace('WAY', spelling)}.clear()"
            source = source.replace("MODULE", module).replace("THING", thing)
            assert variables_after(source)["T"] != START, source
            assert "in doubt" in report_on(source), f"a change isn't noticed:\n{source}"


def nestings(body):
    for scope, binding in itertools.product(SCOPES, BINDINGS):
        yield scope.replace("BODY", indent(f"{binding}\n{body}", "  "))


def script_for(codes):
    """One script has all of the cases, each with a table of its own."""
    cases = {f"T{number}": code for number, code in enumerate(codes)}
    source = "".join(
        f"TABLE = {START}\ntry:\n{indent(code, '  ')}\nexcept NameError: pass\n".replace("TABLE", name)
        for name, code in cases.items()
    )
    return cases, source


def check_scopes(use):
    shallow = list(nestings(use))
    cases, source = script_for(shallow + [code for inner in shallow for code in nestings(inner)])

    variables = variables_after(source)
    undoubted = set(re.findall(r"^(\w+): 1 key, no problems", report_on(source), re.M))
    for name, code in cases.items():
        if variables[name] != START:
            assert name not in undoubted, f"a change isn't noticed:\n{code}"
        elif use == "pass" and "global" not in code:
            assert name in undoubted, f"a table that nothing uses is doubted:\n{code}"


def loops_with(use):
    for outer, loop, inner in itertools.product(PLACES, LOOPS, PLACES):
        if "nonlocal" not in use or (outer.startswith("def") and inner in SCOPES):
            code = use
            for template in inner, loop, outer:
                code = template.replace("BODY", indent(code, "  "))
            yield re.sub(r"\bt\b", "t_TABLE", code)  # No case may see another's variable.


def check_loops(use):
    """Each table has one doubt, on the line that lists it. No trust covers it if the loop itself changes the table."""
    cases, source = script_for(loops_with(use))
    variables = variables_after(source)
    changed = {name for name in cases if variables[name] != START}
    assert changed or use in OTHER_USES, use

    found = re.findall(r"^(\w+): 1 key\n\n.* in doubt \(1\)\n  line (\d+): (.*)", report_on(source), re.M)
    assert [name for name, _, _ in found] == list(cases), use
    for name, line, doubt in found:
        assert name in re.findall(r"\w+", source.split("\n")[int(line) - 1]), f"the wrong line is given:\n{cases[name]}"
        if use in OTHER_USES:
            assert doubt == EXPOSED, f"this loop can't be trusted:\n{cases[name]}"
        elif name in changed:
            assert doubt == CHANGED, f"a table that a loop changes could be written:\n{cases[name]}"


check_ways_in()
for use in USES:
    check_scopes(use)
for use in CHANGING_USES + OTHER_USES:
    check_loops(use)
