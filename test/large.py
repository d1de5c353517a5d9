#!/usr/bin/env python3
"""Runs the built program on a large project, and on code that's very long or very deep."""
import os
import subprocess

RACE = "async def dispatch(parcel):\n    if parcel.courier: return\n    await plan()\n"
CLAIM = "    parcel.courier = 1\n"

DEPOT = """
class Depot{n}:
    def __init__(self): self.lock, self.jobs = asyncio.Lock(), dict()
    def has(self, key): return key in self.jobs
    async def racy(self, key):
        if not self.has(key):
            self.jobs[key] = await load(key)
    async def safe(self, key):
        async with self.lock:
            job = await load(key)
            if not self.has(key): self.jobs[key] = job
"""


def run(*arguments):
    return subprocess.run([os.environ["PROGRAM"], *arguments], capture_output=True, text=True, timeout=120)


def expect(name, files, exit_code, summary):
    os.mkdir(name)
    for number, code in enumerate(files):
        with open(f"{name}/m{number}.py", "w") as file:
            file.write(code)
    result = run(name)
    assert result.returncode == exit_code, (name, result.returncode, result.stderr[-500:])
    assert result.stdout.splitlines()[-1] == summary, (name, result.stdout[-300:])


def expect_one(name, code):
    expect(name, [code], 1, "1 stale check in 1 file.")


expect("project", ["".join(DEPOT.format(n=n) for n in range(10))] * 1000, 1, "10,000 stale checks in 1,000 files.")
with open("known.txt", "w") as known:
    known.write(run("--list", "project").stdout)
assert run("--known", "known.txt", "project").stdout == "No stale checks in 1,000 files (10,000 accepted).\n"
marked = "".join(DEPOT.format(n=n) for n in range(10)).replace("in self.jobs", "in self.jobs  # stale-ok: rare")
expect("marked", [marked] * 1000, 0, "No stale checks in 1,000 files (10,000 accepted).")
above = "".join(DEPOT.format(n=n) for n in range(10)).replace("    def has", "    # stale-ok: rare,\n    # and harmless\n    def has")
expect("above", [above] * 1000, 0, "No stale checks in 1,000 files (10,000 accepted).")
stacked = RACE.replace("    if", "    # stale-ok: rare\n" * 200_000 + "    if") + CLAIM
expect("stacked", [stacked], 0, "No stale checks in 1 file (1 accepted).")

expect_one("long", RACE + "    if parcel.size > step(): await wait(parcel.size)\n" * 5000 + CLAIM)
expect_one("checks", RACE + "    if parcel.courier: return\n    await plan()\n" * 500 + CLAIM)
expect_one("elifs", RACE + "    if a: pass\n" + "    elif a: pass\n" * 1000 + CLAIM)
expect_one("chain", RACE + "    x = a" + ".b()" * 500 + "\n" + CLAIM)
expect_one("calls", RACE + "    f0()\n" + CLAIM + "".join(f"def f{n}(): f{n + 1}()\n" for n in range(1000)))
awaits = "".join(f"async def f{n}(): await f{n + 1}()\n" for n in range(6000))
expect_one("awaits", RACE + "    await f0()\n" + CLAIM + awaits)

cleanups = "".join(f"{' ' * (4 + n)}try: await plan()\n{' ' * (4 + n)}finally:\n" for n in range(10))
expect_one("cleanups", RACE + cleanups + " " * 14 + "pass\n" + CLAIM)

too_deep = "x = " + "-" * 5000 + "1\n"
expect("too_deep", [too_deep, ""], 2, "No stale checks in 1 file, but not everything could be read.")

LOCKED = "async def dispatch(parcel, key):\n{}    async with {}:\n        if not parcel.courier: parcel.courier = await plan()\n"
expect_one("keys", "locks = dict()\n" + LOCKED.format("    key = key + key\n" * 20000, "locks[key]"))
expect_one("links", LOCKED.format("    key = key.next\n" * 1000, "key.lock"))
checkers = "".join(f"def f{n}(parcel): f{n + 1}(parcel)\n" for n in range(1000))
expect("rechecks", [RACE + "    f0(parcel)\n" + CLAIM + checkers + "def f1000(p): assert p.courier"], 0, "No stale checks in 1 file.")

MIXED = "from m0 import Closing\nclass Depot:\n    async def go(self):\n        if self.open: send(await plan())\nclass Both(Depot, Closing): pass\n"
closing = "class Closing:\n    def close(self): self.open = False\n"
expect("mixins", [closing] + [MIXED] * 999, 1, "999 stale checks in 1,000 files.")
expect_one("uses", RACE + "    for stop in parcel.stops: await parcel.task\n    if len(parcel.stops) > 3: return\n" * 1000 + CLAIM)

expect_one("waits", RACE + "".join(f"    if parcel.size{n}: await wait()\n" for n in range(2000)) + CLAIM)
expect_one("searches", RACE + "    for stop in parcel.stops:\n        if stop.is_closed: return\n" * 1000 + CLAIM)
vet = "def vet(parcel):\n    if parcel.size: raise ValueError()\n"
expect_one("vets", vet + RACE + "    try:\n" + "        vet(parcel)\n" * 1000 + "    except OSError: pass\n" + CLAIM)
METHOD = "    def is_ok{n}(self): return self.size{n} and self.left.is_ok{next}() and self.right.is_ok{next}()\n"
namesakes = "".join(f"class Kind{k}:\n" + "".join(METHOD.format(n=n, next=n + 1) for n in range(100)) for k in range(8))
expect_one("namesakes", namesakes + RACE + "".join(f"    print(parcel.is_ok{n}())\n" for n in range(100)) + CLAIM)
