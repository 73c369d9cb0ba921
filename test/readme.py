#!/usr/bin/env python3
"""Runs README.md's example. No call may be refused, and each `#>` line has to be in the reply before it."""
import os
import re
import shutil
import subprocess
import sys
from pathlib import Path

sys.dont_write_bytecode = True
from service import Service

if not shutil.which("curl"):
    Path(os.environ["SKIP_FILE"]).write_text("The example needs curl.")
    sys.exit()

readme = (Path(__file__).parent.parent / "README.md").read_text()
example = "".join(re.findall(r"^```sh\n(.*?)^```", readme, re.MULTILINE | re.DOTALL))
script = re.sub(r"^(#> .*)$", r"echo '\1'", example, flags=re.MULTILINE)

with Service():
    lines = subprocess.run(["sh", "-e", "-c", script], check=True, capture_output=True, text=True).stdout.splitlines()

assert all(line and '"error"' not in line for line in lines), lines
shown = [(line.removeprefix("#> "), reply) for reply, line in zip(lines, lines[1:]) if line.startswith("#> ")]
assert shown, "the example shows no reply"
for part, reply in shown:
    assert part in reply, (part, reply)
