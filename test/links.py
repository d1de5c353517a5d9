#!/usr/bin/env python3
"""Runs the built program on folders with links in them, since its limits decide which it can follow."""
import os
import pathlib
import subprocess
import tempfile

RACE = "async def dispatch(parcel):\n    if not parcel.courier: parcel.courier = await plan()\n"


def run(make, *operands):
    """`make` adds to app, which has a clean file. There are races in lib and in app/.shared."""
    os.chdir(tempfile.mkdtemp(dir=START))
    for name, code in ("app/clean.py", "x = 1"), ("app/.shared/race.py", RACE), ("lib/race.py", RACE):
        pathlib.Path(name).parent.mkdir(exist_ok=True)
        pathlib.Path(name).write_text(code)
    make()
    return subprocess.run([os.environ["PROGRAM"], "app", *operands], capture_output=True, text=True, timeout=60)


def link(name, target):
    return lambda: os.symlink(target, f"app/{name}")


START = os.getcwd()

result = run(link("jobs.py", "../lib/race.py"))
assert (result.returncode, result.stdout) == (2, "No stale checks in 1 file, but not everything could be read.\n"), result

# Whatever a .py is, it's read once or it's named as unread. One that leads nowhere, as an editor's
# lock does, has no code to miss.
for make, operands, exit_code, files, is_named in [
    (link("jobs.py", "clean.py"), [], 0, "1 file.", False),
    (link("a.py", "clean.py"), [], 0, "1 file.", False),
    (link("jobs.py", ".shared/race.py"), [], 1, "2 files.", False),
    (link("jobs.py", "../lib/race.py"), [], 2, "be read.", True),
    (link("jobs.py", "../lib/race.py"), ["app/jobs.py"], 1, "2 files.", False),
    (link("jobs.py", "jobs.py"), [], 2, "be read.", True),
    (link("jobs.py", "gone.py"), [], 0, "1 file.", True),
    (lambda: os.mkfifo("app/jobs.py"), [], 2, "be read.", True),
    # What a link out of the folder leads to can't be seen, so one that may be a package is named.
    (link("jobs", "../lib"), [], 0, "1 file.", True),
    (link("jobs", "."), [], 0, "1 file.", False),
    (link("jobs.txt", "../lib/race.py"), [], 0, "1 file.", False),
]:
    result = run(make, *operands)
    found = result.returncode, result.stdout.endswith(f" {files}\n"), "app/jobs" in result.stderr
    assert found == (exit_code, True, is_named), (os.listdir("app"), result)
