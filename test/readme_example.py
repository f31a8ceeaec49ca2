#!/usr/bin/env python3
"""Runs the commands in README.md's example, and expects them to print what it shows."""
import os
import re
import shutil
import subprocess
from pathlib import Path

from helpers import Server

PROJECT = Path(__file__).resolve().parent.parent


def blocks(language):
    return re.findall(rf"^```{language}\n(.*?)^```", (PROJECT / "README.md").read_text(), re.M | re.S)


if not shutil.which("curl"):
    Path(os.environ["SKIP_FILE"]).write_text("the example needs curl")
    raise SystemExit

# The first block builds the server and starts it, and Server does that here.
commands = "".join(blocks("sh")[1:]).replace("http://127.0.0.1:8080", os.environ["URL"])
shutil.copy(PROJECT / "example.gff3", ".")
server = Server()
try:
    printed = subprocess.check_output(["sh", "-ec", commands], text=True, timeout=120)
finally:
    server.kill()

accepted, rejected = blocks("text")
assert printed.startswith(accepted) and printed.endswith(rejected), printed
assert printed.count('"name": "Adh"') == 2, printed
