#!/usr/bin/env python3
"""Checks the built program against what really happens when generated Python tasks interleave.

Each case has a `dispatch` that checks, pauses and takes locks at random and then sends the parcel,
and a `cancel` that writes the courier. This runs dispatch with every choice of branches, and tries
cancel in each of its pauses. A case must be reported if, and only if, some run sends the parcel
with a write since its last check, and each story's four lines must be those of such a run.
"""
import contextlib
import itertools
import os
import random
import types

from stories import Story, compare, current_line, load

CASES = 1500
CHECKS = [
    "if parcel.courier is not None: return",
    "assert not parcel.courier",
    "ensure_free(parcel)",
    "if not is_free(parcel): return",
    "seen = parcel.courier; assert seen is None",
]
OTHERS = ["await pause()", "await pause()", "await plan()", "print(parcel.size)"]
HELPERS = """
from outside import Lock, choose, pause, send, session, times
a, b = Lock(), Lock()
def is_free(parcel): return parcel.courier is None
def ensure_free(parcel):
    if not is_free(parcel): raise AssertionError()
async def plan(): await pause()
"""


def indented(lines):
    return ["    " + line for line in lines]


def block(rng, depth, free_locks, sends):
    """If `sends`, the block ends with the action, which may be inside its last `async with`."""
    lines = []
    for _ in range(rng.randint(1, 3)):
        roll = rng.random()
        if roll < 0.35:
            lines.append(rng.choice(CHECKS))
        elif roll < 0.65 or depth == 0:
            lines.append(rng.choice(OTHERS))
        else:
            lines += compound(rng, depth, free_locks)
    if sends and free_locks and rng.random() < 0.6:
        lock = rng.choice(free_locks)
        return [*lines, f"async with {lock}:", *indented(block(rng, 1, free_locks.replace(lock, ""), True))]
    return lines + ["send(parcel)"] * sends


def compound(rng, depth, free_locks):
    def inner(locks=free_locks):
        return indented(block(rng, depth - 1, locks, False))

    match rng.choice(["if", "else", "for", "session", "finally", *free_locks]):
        case "if":
            return ["if choose():", *inner()]
        case "else":
            return ["if choose():", *inner(), "else:", *inner()]
        case "for":
            return ["for _ in times():", *inner()]
        case "session":
            return ["async with session():", *inner()]
        case "finally":
            return ["try:", *inner(), "finally:", "    print()"]
        case lock:
            return [f"async with {lock}:", *inner(free_locks.replace(lock, ""))]


def make_case(rng, number):
    locks = rng.choice(["session()", "a", "b", "a, b"])
    lines = ["async def dispatch(parcel):", *indented(block(rng, 2, "ab", True))]
    lines += ["async def cancel(parcel):", f"    async with {locks}: parcel.courier = None"]
    # The cases are read as one program, so each needs a field of its own.
    return (HELPERS + "\n".join(lines) + "\n").replace("courier", f"courier{number}")


class Undecided(Exception):
    pass


class Blocked(Exception):
    pass


def real_stories(code):
    """The parcel only notes its reads and writes, so writing in every pause tries them all at once."""
    state, stories = types.SimpleNamespace(), set()

    def act():
        state.stale_acts.update(Story(read, *write, current_line()) for read in state.checks for write in state.writes)

    @types.coroutine
    def pause():
        # A call that's a statement of its own is an action too, unless another check follows it.
        if code.splitlines()[current_line() - 1].strip() == "await pause()":
            act()
        yield current_line()

    class Lock:
        is_held = False

        async def __aenter__(self):
            await pause()
            if self.is_held:
                raise Blocked()
            self.is_held = True

        async def __aexit__(self, *_):
            self.is_held = False

    @contextlib.asynccontextmanager
    async def session():
        await pause()
        yield
        await pause()

    class Parcel:
        def __getattr__(self, name):
            if name != "size":
                state.checks.add(current_line())
                state.writes.clear()
                state.stale_acts.clear()

        def __setattr__(self, name, value):
            state.writes.add((state.pause, current_line()))

    def choose():
        if not state.choices:
            raise Undecided()
        return state.choices.pop(0)

    def times():
        return itertools.takewhile(lambda _: choose(), range(2))

    def send(_):
        act()
        stories.update(state.stale_acts)

    module = load(code, Lock=Lock, choose=choose, pause=pause, send=send, session=session, times=times, print=lambda *_: None)

    pending = [[]]
    while pending:
        choices = pending.pop()
        state.__dict__.update(choices=list(choices), checks=set(), writes=set(), stale_acts=set())
        try:
            for state.pause in module["dispatch"](Parcel()).__await__():
                with contextlib.suppress(Blocked):
                    list(module["cancel"](Parcel()).__await__())
        except Undecided:
            pending += [[*choices, False], [*choices, True]]
    return stories


def main():
    rng = random.Random(int(os.environ.get("SEED", 1)))
    cases = [make_case(rng, number) for number in range(CASES)]
    compare(cases, [real_stories(code) for code in cases])


main()
