#!/usr/bin/env python3
# Runs README.md's example through the built program, $PROGRAM, and compares what it prints.
import os
import re
import subprocess
from pathlib import Path

project = Path(__file__).resolve().parent.parent
blocks = re.findall(r"```console\n(.*?)```", (project / "README.md").read_text("utf-8"), re.DOTALL)
steps = re.findall(r"^\$ (.*)\n((?:(?!\$ ).*\n)*)", "".join(blocks), re.MULTILINE)
assert steps[0][0] == "stet build", "the example should begin by building the program"

# This empty folder stands for the top of the project, after that first command.
os.mkdir("tmp")
os.symlink(os.environ["PROGRAM"], "tmp/main")
os.symlink(project / "examples", "examples")

# One shell runs them all, since one of them is a `cd`.
separator = "-- end of a command --\n"
script = "".join(f"{command}\nprintf %s '{separator}'\n" for command, _ in steps[1:])
run = subprocess.run(["sh", "-ec", script], capture_output=True, encoding="utf-8")
assert run.returncode == 0 and not run.stderr, run.stderr

for (command, shown), printed in zip(steps[1:], run.stdout.replace("\ufeff", "").split(separator)):
    # A line of three dots stands for lines that are left out.
    pattern = r"(?:.*\n)+".join(map(re.escape, shown.split("...\n")))
    assert re.fullmatch(pattern, printed), f"`{command}` printed:\n{printed}"
