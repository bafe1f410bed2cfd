#!/usr/bin/env python3
"""Has Python run scripts that may change a table out of sight, and checks the built program's doubts."""
import itertools
import os
import re
import subprocess
import sys
import types
from pathlib import Path
from textwrap import indent
from unittest import mock

START = {"a": "b"}

# A module, something in it, and how that gets hold of the script's T.
WAYS_IN = [
    ("builtins", "globals", "WAY()['T']"),
    ("builtins", "locals", "WAY()['T']"),
    ("builtins", "vars", "WAY()['T']"),
    ("builtins", "eval", "WAY('T')"),
    ("builtins", "__import__", "WAY(__name__).T"),
    ("importlib", "import_module", "WAY('__main__').T"),
    ("inspect", "getmodule", "WAY(lambda: 0).T"),
    ("inspect", "currentframe", "WAY().f_locals['T']"),
    ("sys", "_getframe", "WAY().f_globals['T']"),
    ("sys", "modules", "WAY[__name__].T"),
    ("sys", "modules", "WAY.get('__main__').T"),
]
# A statement, and what that thing is then called.
SPELLINGS = [
    ("import MODULE", "MODULE.THING"),
    ("import MODULE as other", "other.THING"),
    ("from MODULE import THING", "THING"),
    ("from MODULE import THING as other", "other"),
    ("import MODULE; other = MODULE.THING", "other"),
]
BUILTIN_SPELLINGS = [("", "THING"), ("other = THING", "other")]

# Scopes are nested, each with a statement that may bind a name. The innermost may then use the table.
SCOPES = ["def scope():\nBODY\nscope()", "class Scope:\nBODY"]
BINDINGS = ["pass", "TABLE = {}", "TABLE: int", "(TABLE): int", "global TABLE; TABLE = {}", "len = dict.clear"]
USES = ["pass", "TABLE.clear()", "TABLE |= {'c': 'd'}", "len(TABLE)", "[TABLE.clear() for _ in 'x']"]


def variables_after(source):
    script = types.ModuleType("__main__")
    with mock.patch.dict(sys.modules, __main__=script):
        exec(source, vars(script))
    return vars(script)


def report_on(source):
    Path("script.py").write_text(source)
    run = subprocess.run([os.environ["PROGRAM"], "script.py"], capture_output=True, text=True)
    assert run.returncode in (0, 1), run
    return run.stdout


def check_ways_in():
    for module, thing, way in WAYS_IN:
        for statement, spelling in SPELLINGS + (BUILTIN_SPELLINGS if module == "builtins" else []):
            source = f"T = {START}\n{statement}\n{way.replace('WAY', spelling)}.clear()"
            source = source.replace("MODULE", module).replace("THING", thing)
            assert variables_after(source)["T"] != START, source
            assert "in doubt" in report_on(source), f"a change isn't noticed:\n{source}"


def nestings(body):
    for scope, binding in itertools.product(SCOPES, BINDINGS):
        yield scope.replace("BODY", indent(f"{binding}\n{body}", "  "))


def check_scopes(use):
    """One script has all of the cases, each with a table of its own."""
    shallow = list(nestings(use))
    codes = shallow + [code for inner in shallow for code in nestings(inner)]
    cases = {f"T{number}": code for number, code in enumerate(codes)}
    source = "".join(
        f"TABLE = {START}\ntry:\n{indent(code, '  ')}\nexcept NameError: pass\n".replace("TABLE", name)
        for name, code in cases.items()
    )

    variables = variables_after(source)
    undoubted = set(re.findall(r"^(\w+): 1 key, no problems", report_on(source), re.M))
    for name, code in cases.items():
        if variables[name] != START:
            assert name not in undoubted, f"a change isn't noticed:\n{code}"
        elif use == "pass" and "global" not in code:
            assert name in undoubted, f"a table that nothing uses is doubted:\n{code}"


check_ways_in()
for use in USES:
    check_scopes(use)
