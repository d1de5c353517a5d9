#!/usr/bin/env python3
"""Runs the built program on folders with links in them, since its limits decide which it can follow."""
import os
import pathlib
import subprocess
import tempfile

RACE = "async def dispatch(parcel):\n    if not parcel.courier: parcel.courier = await plan()\n"


def run(make, *operands):
    """`make` adds to app, which has a clean file. There are races in lib and in app/.shared."""
    os.chdir(tempfile.mkdtemp(dir=START))
    for name, code in ("app/clean.py", "x = 1"), ("app/.shared/race.py", RACE), ("lib/race.py", RACE):
        pathlib.Path(name).parent.mkdir(exist_ok=True)
        pathlib.Path(name).write_text(code)
    make()
    return subprocess.run([os.environ["PROGRAM"], "app", *operands], capture_output=True, text=True, timeout=60)


def link(name, target):
    return lambda: os.symlink(target, f"app/{name}")


START = os.getcwd()

result = run(link("jobs.py", "../lib/race.py"))
assert (result.returncode, result.stdout) == (2, "No stale checks in 1 file, but not everything could be read.\n"), result
