#!/usr/bin/env python3
"""Checks the built program against what really happens when generated Python tasks interleave.

Each case has a `dispatch` that checks, pauses and takes locks at random and then sends the parcel,
and a `cancel` that writes. The data is an attribute or an item, and some checks are of another
object, key or field, or of an old copy. This runs dispatch with every choice of branches, and tries
cancel in each of its pauses. A case must be reported if, and only if, some run acts on data that was
written since it was last checked, and each story's four lines must be those of such a run.
"""
import collections
import contextlib
import itertools
import os
import random
import re
import types

from stories import Story, compare, current_line, load

CASES = 4000

# `holder` is the object that has the data. `others` only look like it, and the last is another field.
Shape = collections.namedtuple("Shape", "data holder others")
SHAPES = [
    Shape("parcel.courier", "parcel", ["other.courier", "parcel.size"]),
    Shape("parcel.van.courier", "parcel.van", ["other.van.courier", "parcel.bike.courier", "parcel.van.size"]),
    Shape("parcel['courier']", "parcel", ["other['courier']", "parcel['size']"]),
    Shape("couriers[sku]", "couriers", ["couriers[code]", "sizes[sku]"]),
    Shape("parcel.couriers[sku]", "parcel", ["other.couriers[sku]", "parcel.couriers[code]", "parcel.sizes[sku]"]),
]
CHECKS = ["if {data} is not None: return", "assert not {data}", "seen = {data}; assert seen is None"]
ITEM_CHECKS = ["if {key} in {container}: return", "assert not {container}.get({key})"]
HELPERS_CHECKS = ["ensure_free(parcel, sku)", "if not is_free(parcel, sku): return"]
OTHERS = ["await pause()", "await sleep()", "await plan()", "print({data})"]
HELPERS = """
from outside import Lock, choose, pause, send, session, sleep, times
a, b, couriers, sizes = Lock(), Lock(), dict(), dict()
def is_free(parcel, sku): return {data} is None
def ensure_free(parcel, sku):
    if not is_free(parcel, sku): raise AssertionError()
async def plan(): await pause()
"""


def indented(lines):
    return ["    " + line for line in lines]


class Author:
    """Writes one case."""

    def __init__(self, rng):
        self.rng, self.shape, self.has_copy = rng, rng.choice(SHAPES), rng.random() < 0.3

    def check(self):
        roll = self.rng.random()
        if roll < 0.2:
            return self.rng.choice(HELPERS_CHECKS)
        if roll < 0.4 and self.has_copy:
            return "assert not was"
        data = self.shape.data if roll < 0.7 else self.rng.choice(self.shape.others)
        container, _, key = data.removesuffix("]").partition("[")
        return self.rng.choice(CHECKS + ITEM_CHECKS * bool(key)).format(data=data, container=container, key=key)

    def block(self, depth, free_locks, action=None):
        """If there's an action, the block ends with it, which may be inside its last `async with`."""
        lines = []
        for _ in range(self.rng.randint(1, 3)):
            roll = self.rng.random()
            if roll < 0.4:
                lines.append(self.check())
            elif roll < 0.7 or depth == 0:
                lines.append(self.rng.choice(OTHERS))
            else:
                lines += self.compound(depth, free_locks)
        if action and free_locks and self.rng.random() < 0.6:
            lock = self.rng.choice(free_locks)
            return [*lines, f"async with {lock}:", *indented(self.block(1, free_locks.replace(lock, ""), action))]
        return lines + [action] * bool(action)

    def compound(self, depth, free_locks):
        def inner(locks=free_locks):
            return indented(self.block(depth - 1, locks))

        match self.rng.choice(["if", "else", "for", "session", "finally", *free_locks]):
            case "if":
                return ["if choose():", *inner()]
            case "else":
                return ["if choose():", *inner(), "else:", *inner()]
            case "for":
                return ["for _ in times():", *inner()]
            case "session":
                return ["async with session():", *inner()]
            case "finally":
                return ["try:", *inner(), "finally:", "    print()"]
            case lock:
                return [f"async with {lock}:", *inner(free_locks.replace(lock, ""))]

    def case(self, number):
        body = ["was = {data}; assert not was"] * self.has_copy
        body += self.block(2, "ab", f"send({self.shape.holder})")
        locks = self.rng.choice(["session()", "a", "b", "a, b"])
        written = self.shape.data if self.rng.random() < 0.85 else self.shape.others[-1]
        lines = ["async def dispatch(parcel, other, sku, code):", *indented(body)]
        lines += ["async def cancel(parcel, sku):", f"    async with {locks}: {written} = None"]
        code = (HELPERS + "\n".join(lines) + "\n").format(data=self.shape.data)
        # The cases are read as one program, so each needs fields of its own.
        return re.sub(r"(courier|size)s?", rf"\g<0>{number}", code)


class Undecided(Exception):
    pass


class Blocked(Exception):
    pass


class Fact:
    """What a run has done with one piece of data."""

    def __init__(self):
        self.checks = set()  # their lines
        self.writes = set()  # the lines of each pause and write since the last check
        self.stories = set()  # of the actions since then

    def act_on(self, reads):
        self.stories.update(Story(read, *write, current_line()) for read in reads for write in self.writes)


def real_stories(code):
    """The data only notes its reads and writes, so writing in every pause tries them all at once."""
    state, stories, source = types.SimpleNamespace(), set(), code.splitlines()

    def is_at(pattern, line=None):
        return re.search(pattern, source[(line or current_line()) - 1])

    def act():
        for fact in state.facts.values():
            fact.act_on(fact.checks)

    def send(*_):
        act()
        for fact in state.facts.values():
            stories.update(fact.stories)

    def read(place):
        fact = state.facts[place]
        if is_at("print"):
            # Taking an item relies on having asked whether it's there.
            fact.act_on(line for line in fact.checks if is_at(r" in |\.get", line))
        else:
            fact.checks.add(current_line())
            fact.writes, fact.stories = set(), set()

    def write(place):
        if state.facts[place].checks:
            state.facts[place].writes.add((state.pause, current_line()))

    class Thing:
        def __init__(self, place=None):
            vars(self)["place"] = place or (id(self),)

        def __getattr__(self, name):
            return (read if re.match(r"(courier|size)\d", name) else Thing)((*self.place, name))

        def __getitem__(self, key):
            return read((*self.place, key))

        def __setitem__(self, key, value):
            write((*self.place, key))

        get, __contains__, __setattr__ = __getitem__, __getitem__, __setitem__

    @types.coroutine
    def pause():
        # A call that's a statement of its own is an action too, unless another check follows it.
        if is_at(r"^ +await pause\(\)$"):
            act()
        yield current_line()

    class Lock:
        is_held = False

        async def __aenter__(self):
            await pause()
            if self.is_held:
                raise Blocked()
            self.is_held = True

        async def __aexit__(self, *_):
            self.is_held = False

    @contextlib.asynccontextmanager
    async def session():
        await pause()
        yield
        await pause()

    def choose():
        if not state.choices:
            raise Undecided()
        return state.choices.pop(0)

    def times():
        return itertools.takewhile(lambda _: choose(), range(2))

    module = load(
        code, Lock=Lock, choose=choose, dict=Thing, pause=pause, print=lambda *_: None, send=send, session=session,
        sleep=pause, times=times,
    )

    # Anyone may call cancel, so it's tried on all that dispatch can look at.
    parcel, other = Thing(), Thing()
    targets = [(parcel, "pen"), (other, "pen"), (parcel, "ink"), (types.SimpleNamespace(van=parcel.bike), "pen")]
    pending = [[]]
    while pending:
        choices = pending.pop()
        state.choices, state.facts = list(choices), collections.defaultdict(Fact)
        try:
            for state.pause in module["dispatch"](parcel, other, "pen", "ink").__await__():
                for target in targets[: 3 + (".bike" in code)]:
                    with contextlib.suppress(Blocked):
                        list(module["cancel"](*target).__await__())
        except Undecided:
            pending += [[*choices, False], [*choices, True]]
    return stories


def main():
    rng = random.Random(int(os.environ.get("SEED", 1)))
    cases = [Author(rng).case(number) for number in range(CASES)]
    compare(cases, [real_stories(code) for code in cases])


main()
