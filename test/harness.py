"""What the scripts here share. Each of them starts in an empty folder, with the built program's path in PROGRAM."""
import os
import subprocess
from pathlib import Path

# The messages of the doubts.
NOT_TEXT = "a key or a value isn't a plain string"
UNKNOWN = "entries come from something that only running the script would show"
CHANGED = "code that can't be replayed changes or replaces the table"
EXPOSED = "other code is given the table, and could change it"

SCRIPT = Path("script.py")


def write_script(source, *stale_files):
    """Saves the script to audit, from text or bytes, and removes the files that an earlier run may have left."""
    SCRIPT.write_bytes(source if isinstance(source, bytes) else source.encode())
    for name in stale_files:
        Path(name).unlink(missing_ok=True)


def command(*options):
    return [os.environ["PROGRAM"], SCRIPT, *options]


def audit(*options):
    """Runs the built program on the script."""
    return subprocess.run(command(*options), capture_output=True, encoding="utf-8")


def run_python(source, variables=None):
    """Has Python run a script, given as text, bytes or a Path, and returns its variables."""
    variables = {} if variables is None else variables
    exec(source.read_bytes() if isinstance(source, Path) else source, variables)
    return variables


def tables_in(variables, names):
    return {name: variables[name] for name in names if name in variables}
