#!/usr/bin/env python3
# Runs the command's example in README.md, and checks that it prints what's shown there.
import os
import re
import subprocess
from pathlib import Path

README = (Path(__file__).resolve().parent.parent / "README.md").read_text()

[example] = re.findall(r"^```console\n(.*?)^```$", README, re.MULTILINE | re.DOTALL)
lines = example.splitlines(keepends=True)
commands = "".join(line[2:] for line in lines if line.startswith("$ "))
shown = "".join(line for line in lines if not line.startswith("$ "))

Path("out").mkdir()
Path("out/shelf-order").symlink_to(os.environ["PROGRAM"])
run = subprocess.run(["sh", "-ec", commands], capture_output=True, text=True)

# The example has an unreadable label, so it exits with 1.
assert (run.returncode, run.stdout, run.stderr) == (1, shown, ""), run
