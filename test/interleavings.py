#!/usr/bin/env python3
"""Checks the built program against what really happens when generated Python tasks interleave.

Each case has a `dispatch` that checks, pauses and takes locks at random and then acts, and a
`cancel` that writes. The data is an attribute or an item, and some checks are of another object, key
or field, or of an old copy. Some read now, and test later or on only some paths. The action is a call, a look inside the data, a write of it, or a write
of a value that was kept. This runs dispatch with every choice of branches, and tries cancel and a
second dispatch in each of its pauses. A case must be reported if, and only if, some run acts on data
that was written since it was last checked or kept, and each story's four lines must be those of such
a run.
"""
import collections
import contextlib
import functools
import itertools
import os
import random
import re
import types

from stories import Story, compare, current_line, load

CASES = 4000

# `holder` is the object that has the data. `others` only look like it, and the last is another field.
Shape = collections.namedtuple("Shape", "data holder others")
SHAPES = [
    Shape("parcel.courier", "parcel", ["other.courier", "parcel.size"]),
    Shape("parcel.van.courier", "parcel.van", ["other.van.courier", "parcel.bike.courier", "parcel.van.size"]),
    Shape("parcel['courier']", "parcel", ["other['courier']", "parcel['size']"]),
    Shape("couriers[sku]", "couriers", ["couriers[code]", "sizes[sku]"]),
    Shape("parcel.couriers[sku]", "parcel", ["other.couriers[sku]", "parcel.couriers[code]", "parcel.sizes[sku]"]),
]
CHECKS = ["if {data} is not None: return", "assert not {data}", "seen = {data}; assert seen is None"]
LATE_CHECKS = [
    "now = {data}\nif choose(): assert not now",
    "now = {data}\nif choose(): assert not now\nelse: assert not now",
    "now = {data}\nfor _ in times(): assert not now",
]
ITEM_CHECKS = ["if {key} in {container}: return", "assert not {container}.get({key})"]
HELPERS_CHECKS = ["ensure_free(parcel, sku)", "if not is_free(parcel, sku): return"]
OTHERS = ["await pause()", "await sleep()", "await plan()", "print({data})"]
ACTIONS = ["send({holder})", "send({holder})", "return {data}.real", "{data} = 1", "now = {data}; {data} = 1; assert not now"]
WRITES_BACK = ["{data} = kept + 1", "{data} = bump(kept)", "{data} += await cost()"]
HELPERS = """
from outside import Lock, bump, choose, cost, pause, send, session, sleep, times
a, b, couriers, sizes = Lock(), Lock(), dict(), dict()
def is_free(parcel, sku): return {data} is None
def ensure_free(parcel, sku):
    if not is_free(parcel, sku): raise AssertionError()
async def plan(): await pause()
"""


def indented(lines):
    return ["    " + line for line in lines]


class Author:
    """Writes one case."""

    def __init__(self, rng):
        self.rng, self.shape, self.has_copy = rng, rng.choice(SHAPES), rng.random() < 0.3
        self.action = rng.choice(ACTIONS + WRITES_BACK)
        self.keeps = ["kept = {data}", "await sleep(); kept = {data}"] * ("kept" in self.action)

    def check(self):
        roll = self.rng.random()
        if roll < 0.2:
            return self.rng.choice(HELPERS_CHECKS)
        if roll < 0.4 and self.has_copy:
            return "assert not was"
        data = self.shape.data if roll < 0.7 else self.rng.choice(self.shape.others)
        container, _, key = data.removesuffix("]").partition("[")
        checks = LATE_CHECKS if self.rng.random() < 0.15 else CHECKS + ITEM_CHECKS * bool(key)
        return self.rng.choice(checks).format(data=data, container=container, key=key)

    def block(self, depth, free_locks):
        lines = []
        for _ in range(self.rng.randint(1, 3)):
            roll = self.rng.random()
            if roll < 0.4:
                lines += self.check().splitlines()
            elif roll < 0.7 or depth == 0:
                lines.append(self.rng.choice(OTHERS + self.keeps))
            else:
                lines += self.compound(depth, free_locks)
        return lines

    def ending(self, depth, free_locks, actions_locks):
        """A block that goes on to take each of `actions_locks`, and acts while it holds them."""
        lines = self.block(depth, free_locks)
        if not actions_locks:
            return [*lines, self.action]
        lock = actions_locks[0]
        return [*lines, f"async with {lock}:", *indented(self.ending(1, free_locks.replace(lock, ""), actions_locks[1:]))]

    def compound(self, depth, free_locks):
        def inner(locks=free_locks):
            return indented(self.block(depth - 1, locks))

        match self.rng.choice(["if", "else", "for", "session", "finally", *free_locks]):
            case "if":
                return ["if choose():", *inner()]
            case "else":
                return ["if choose():", *inner(), "else:", *inner()]
            case "for":
                return ["for _ in times():", *inner()]
            case "session":
                return ["async with session():", *inner()]
            case "finally":
                return ["try:", *inner(), "finally:", "    print()"]
            case lock:
                return [f"async with {lock}:", *inner(free_locks.replace(lock, ""))]

    def case(self, number):
        # A lock that a writer lets go of before it writes doesn't protect. But it does hold up a second
        # run that starts in the pause, so a dispatch that writes takes only the locks that it writes under.
        actions_locks = self.rng.choice(["", "", "a", "b", "ab", "ba"])
        body = ["was = {data}; assert not was"] * self.has_copy + self.keeps[:1]
        body += self.ending(2, actions_locks if "=" in self.action else "ab", actions_locks)
        locks = self.rng.choice(["session()", "a", "b", "a, b"])
        written = self.shape.data if self.rng.random() < 0.85 else self.shape.others[-1]
        lines = ["async def dispatch(parcel, other, sku, code):", *indented(body)]
        lines += ["async def cancel(parcel, sku):", f"    async with {locks}: {written} = None"]
        code = (HELPERS + "\n".join(lines) + "\n").format(**self.shape._asdict())
        # The cases are read as one program, so each needs fields of its own.
        return re.sub(r"(courier|size)s?", rf"\g<0>{number}", code)


class Undecided(Exception):
    pass


class Blocked(Exception):
    pass


class Fact:
    """What a run has done with one piece of data."""

    def __init__(self):
        self.checks, self.kept = set(), set()  # the lines of all its checks, and of the value that it has kept
        self.stale = set()  # the lines of a read, a pause and a write, all since the last check
        self.stories = set()  # of the actions since then
        self.preparing = set()  # the lines of the actions before then

    def act_on(self, reads):
        self.stories.update(Story(*lines, current_line()) for lines in self.stale if lines[0] in reads)


class Run:
    def __init__(self, choices):
        self.choices, self.facts = iter(choices), collections.defaultdict(Fact)
        self.actions = set()  # the lines of those so far
        self.writes = set()  # each with its place and its line

    def suffer(self, pause, writes):
        for place, write in writes:
            fact = self.facts[place]
            fact.stale.update((read, pause, write) for read in fact.checks | fact.kept)


def real_stories(code):
    """Returns the stories of the racing runs, and those whose action no run follows with a check.

    The data only notes its reads and writes, so writing in every pause tries them all at once.
    """
    run, source = None, code.splitlines()
    stories, preparing = collections.defaultdict(set), collections.defaultdict(set)  # by their places

    def is_at(pattern, line=None):
        return re.search(pattern, source[(line or current_line()) - 1])

    def act(*_):
        run.actions.add(current_line())
        for fact in run.facts.values():
            fact.act_on(fact.checks)

    def read(place):
        fact = run.facts[place]
        if is_at(r"\.real"):
            fact.act_on(fact.checks)
        elif is_at(r"print|kept =|\+=|now ="):
            # Taking an item relies on having asked whether it's there.
            run.actions.add(current_line())
            fact.act_on([line for line in fact.checks if is_at(r" in |\.get", line)])
            if is_at("now ="):
                return Untested(place)
            if not is_at("print"):
                fact.stale = {lines for lines in fact.stale if lines[0] not in fact.kept}
                fact.kept = {current_line()}
        else:
            return check(place, current_line())
        return 0

    def check(place, line):
        fact = run.facts[place]
        fact.checks.add(line)
        fact.preparing |= run.actions
        fact.stale, fact.stories = set(), set()

    class Untested:
        """A value that becomes a check when it's tested, unless the run has written the data by then."""

        def __init__(self, place):
            self.place, self.line = place, current_line()

        def __bool__(self):
            if not any(place == self.place for place, _ in run.writes):
                check(self.place, self.line)
            return False

    def write(place):
        run.writes.add((place, current_line()))
        act()
        run.facts[place].act_on(run.facts[place].kept)

    class Thing:
        def __init__(self, place=None):
            vars(self)["place"] = place or (id(self),)

        def __getattr__(self, name):
            return (read if re.match(r"(courier|size)\d", name) else Thing)((*self.place, name))

        def __getitem__(self, key):
            return read((*self.place, key))

        def __setitem__(self, key, value):
            write((*self.place, key))

        get, __contains__, __setattr__ = __getitem__, __getitem__, __setitem__

    @types.coroutine
    def pause():
        # A call that's a statement of its own is an action too, unless another check follows it.
        if is_at(r"^ +await pause\(\)$"):
            act()
        yield current_line()

    class Lock:
        is_held = False

        async def __aenter__(self):
            await pause()
            if self.is_held:
                raise Blocked()
            self.is_held = True

        async def __aexit__(self, *_):
            self.is_held = False

    @contextlib.asynccontextmanager
    async def session():
        await pause()
        yield
        await pause()

    def choose():
        for choice in run.choices:
            return choice
        raise Undecided()

    def times():
        return itertools.takewhile(lambda _: choose(), range(2))

    async def cost():
        await pause()
        return 1

    module = load(
        code, Lock=Lock, bump=abs, choose=choose, cost=cost, dict=Thing, pause=pause, print=lambda *_: None, send=act,
        session=session, sleep=pause, times=times,
    )

    # Anyone may call either task, so they're tried on all that dispatch can look at.
    parcel, other = Thing(), Thing()
    targets = [(parcel, "pen"), (other, "pen"), (parcel, "ink")]
    targets += [(types.SimpleNamespace(van=parcel.bike, bike=parcel.van), "pen")] * (".bike" in code)

    # What the others can write depends only on which locks are held.
    @functools.cache
    def rivals_writes(*held):
        nonlocal run
        reader, run = run, Run(itertools.repeat(False))
        for target, sku in targets:
            for rival in module["cancel"](target, sku), module["dispatch"](target, other, sku, "ink"):
                with contextlib.suppress(Blocked):
                    list(rival.__await__())
        rivals, run = run, reader
        return rivals.writes

    pending = [[]]
    while pending:
        choices = pending.pop()
        run = Run(choices)
        try:
            for line in module["dispatch"](parcel, other, "pen", "ink").__await__():
                run.suffer(line, rivals_writes(module["a"].is_held, module["b"].is_held))
            for place, fact in run.facts.items():
                stories[place] |= fact.stories
                preparing[place] |= fact.preparing
        except Undecided:
            pending += [[*choices, False], [*choices, True]]
    needed = {story for place in stories for story in stories[place] if story.action not in preparing[place]}
    return set().union(*stories.values()), needed


def main():
    rng = random.Random(int(os.environ.get("SEED", 1)))
    cases = [Author(rng).case(number) for number in range(CASES)]
    real, needed = zip(*map(real_stories, cases))
    compare(cases, real, needed)


main()
