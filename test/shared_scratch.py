#!/usr/bin/env python3
"""Runs built servers, one at a time, whose `working` folders all link to one scratch folder."""
import os
import shutil
from contextlib import contextmanager
from pathlib import Path

from helpers import Server, outcome, row, upload

SCRATCH = Path("scratch").resolve()
OTHERS = {"assembly.fa": b">c1\n", "0123456789abcdef0123456789abcdef": b"x", "notes/todo.txt": b"y"}


def scratch_files():
    return {str(path.relative_to(SCRATCH)): path.read_bytes() for path in SCRATCH.rglob("*") if path.is_file()}


@contextmanager
def running(data):
    """Ends with a kill."""
    if not Path(data).exists():
        Path(data).mkdir()
        Path(data, "working").symlink_to(SCRATCH)
    os.environ.update(DATA=data, MORE_DATA=str(SCRATCH))
    server = Server()
    try:
        yield server
    finally:
        server.kill()


def gene(name):
    return [row("gene", 1, 90, f"ID=g;Name={name}")]


for name, contents in OTHERS.items():
    (SCRATCH / name).parent.mkdir(parents=True, exist_ok=True)
    (SCRATCH / name).write_bytes(contents)

with running("first") as first:
    key = first.new_lab_key()
assert scratch_files() == OTHERS, scratch_files()

# A service that began as a copy of another's data has the same ids, but is another service.
shutil.copytree("first", "copied", symlinks=True)

with running("first"):
    upload(key, ["\n" * 50_000_000], "slow")  # The next waits behind this.
    waiting = upload(key, gene("Adh"))
before = scratch_files()
assert gene("Adh")[0].encode() in before.values(), "it was checked before the kill"

for data in ["second", "copied"]:
    with running(data) as other:
        other_key = other.new_lab_key()
        assert outcome(other_key, upload(other_key, gene("Ldh")))["status"] == "accepted"
    assert before.items() <= scratch_files().items(), f"{data} removed a file that isn't its own"

with running("first"):
    assert outcome(key, waiting)["status"] == "accepted"

# A kill can come between an upload's answer and the removal of its copy.
for data in ["first", "second", "copied"]:
    with running(data):
        pass
assert scratch_files() == OTHERS, list(scratch_files())
