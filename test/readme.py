#!/usr/bin/env python3
# Runs each command of README.md's walk-through with the built program, $PROGRAM, and checks that it
# prints just what's shown.
import os
import re
import subprocess
from pathlib import Path

project = Path(__file__).resolve().parent.parent
readme = (project / "README.md").read_text(encoding="utf-8")
steps = re.findall(r"```console\n\$ (.*?)\n(.*?)```", readme, re.DOTALL)
assert steps

for command, shown in steps:
    words = [os.environ["PROGRAM"] if word == "tmp/main" else word for word in command.split()]
    printed = subprocess.check_output(words, cwd=project, encoding="utf-8")
    assert printed == shown, f"{command} prints:\n{printed}"
