#!/usr/bin/env python3
"""Follows README.md's example step by step, and checks that it goes as shown."""
import re
from pathlib import Path

from harness import audit, write_script

readme = (Path(__file__).parent.parent / "README.md").read_text(encoding="utf-8")
source, report, suggested, approved, rewritten = re.findall(r"(?ms)^```\w+\n(.*?)^```", readme)
commands = re.findall(r"`spelling-audit census\.py(.*?)`", readme)
auditing, suggesting, rewriting = (options.split() for options in commands)

write_script(source)
assert audit(*auditing).stdout == report

audit(*suggesting)
assert re.findall(r"(?m)^[^#\n].*", Path("changes.txt").read_text()) == suggested.splitlines()

Path("changes.txt").write_text(approved)
audit(*rewriting)
assert Path("new.py").read_text() == rewritten
