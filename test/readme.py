#!/usr/bin/env python3
# Saves README.md's design, and checks that each of its examples prints just what's shown.
import os
import re
import shlex
import subprocess
from pathlib import Path

readme = (Path(__file__).resolve().parent.parent / "README.md").read_text(encoding="utf-8")
for name, text in re.findall(r"^```text file=(\S+)\n(.*?)^```$", readme, re.M | re.S):
    Path(name).write_text(text, encoding="utf-8")

examples = re.findall(r"^```console\n\$ ballcal (.*?)\n(.*?)^```$", readme, re.M | re.S)
assert 0 < len(examples) == readme.count("$ ballcal"), "an example wasn't recognized"
for arguments, shown in examples:
    command = [os.environ["PROGRAM"], *shlex.split(arguments)]
    printed = subprocess.run(command, stdout=subprocess.PIPE, encoding="utf-8", check=True).stdout
    assert printed == shown, f"ballcal {arguments} printed:\n{printed}"
