#!/usr/bin/env python3
"""Runs README.md's examples on the built server, and sees that they print what it shows."""
import pathlib
import re
import subprocess

from client import ADDRESS, running_server

readme = (pathlib.Path(__file__).parent.parent / "README.md").read_text()
examples = re.findall(r"```bash\n(.*?)```.*?```json\n(.*?)```", readme, re.DOTALL)
assert len(examples) == 2

with running_server():
    for commands, shown in examples:
        printed = subprocess.check_output(
            ["bash", "-c", commands.replace("7700", str(ADDRESS[1]))], text=True, timeout=60)
        assert printed == shown, printed
