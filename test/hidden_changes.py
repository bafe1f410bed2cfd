#!/usr/bin/env python3
"""Has Python run scripts that may change a table out of sight, and checks the built program's doubts."""
import os
import subprocess
import sys
import types
from pathlib import Path
from unittest import mock

START = {"a": "b"}

# A module, something in it, and how that gets hold of the script's T.
WAYS_IN = [
    ("builtins", "globals", "WAY()['T']"),
    ("builtins", "locals", "WAY()['T']"),
    ("builtins", "vars", "WAY()['T']"),
    ("builtins", "eval", "WAY('T')"),
    ("builtins", "__import__", "WAY(__name__).T"),
    ("importlib", "import_module", "WAY('__main__').T"),
    ("inspect", "getmodule", "WAY(lambda: 0).T"),
    ("inspect", "currentframe", "WAY().f_locals['T']"),
    ("sys", "_getframe", "WAY().f_globals['T']"),
    ("sys", "modules", "WAY[__name__].T"),
    ("sys", "modules", "WAY.get('__main__').T"),
]
# A statement, and what that thing is then called.
SPELLINGS = [
    ("import MODULE", "MODULE.THING"),
    ("import MODULE as other", "other.THING"),
    ("from MODULE import THING", "THING"),
    ("from MODULE import THING as other", "other"),
    ("import MODULE; other = MODULE.THING", "other"),
]
BUILTIN_SPELLINGS = [("", "THING"), ("other = THING", "other")]


def variables_after(source):
    script = types.ModuleType("__main__")
    with mock.patch.dict(sys.modules, __main__=script):
        exec(source, vars(script))
    return vars(script)


def report_on(source):
    Path("script.py").write_text(source)
    run = subprocess.run([os.environ["PROGRAM"], "script.py"], capture_output=True, text=True)
    assert run.returncode in (0, 1), run
    return run.stdout


def check_ways_in():
    for module, thing, way in WAYS_IN:
        for statement, spelling in SPELLINGS + (BUILTIN_SPELLINGS if module == "builtins" else []):
            source = f"T = {START}\n{statement}\n{way.replace('WAY', spelling)}.clear()"
            source = source.replace("MODULE", module).replace("THING", thing)
            assert variables_after(source)["T"] != START, source
            assert "in doubt" in report_on(source), f"a change isn't noticed:\n{source}"


check_ways_in()
