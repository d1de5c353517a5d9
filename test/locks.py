#!/usr/bin/env python3
"""Checks the built program against which locks generated Python tasks really get.

In each case `buy` checks and pauses while it holds one lock, and `recall` writes the same data while
it holds another, or the same one. Each takes its lock itself, or has a decorator that does or only
seems to. This runs recall in buy's pause, with all the arguments that the
case allows. A case must be reported if, and only if, some run changes what buy checked, and
its story's four lines must be those of such a run.
"""
import collections
import contextlib
import itertools
import os
import random
import re
import types

from stories import Story, compare, current_line, load

CASES = 5000
LOCKS = [
    "lock", "locks['pen']", "locks[sku]", "locks[user]", "locks[parcel.id]", "locks[parcel.zone]",
    "locks[sku, user]", "locks[f'for {sku}']", "lock_for(sku)", "lock_for(user)", "parcel.lock",
    "shop.lock", "shop.class_lock", "shop.locks[sku]", "shop.till.lock", "north.lock", "south.lock",
    "favorite.lock", "north.locks[sku]", "south.locks[sku]", "north.till.lock", "south.till.lock",
    "shop.common", "north.common", "changed", "shop.changed", "north.changed", "south.changed",
    "gate", "gate.inner", "shop.gate", "shop.gate.inner", "north.gate", "south.gate", "gates[sku]", "gates[user]",
    "app['lock']", "app['other_lock']", "parcel['lock']", "shop.state['lock']", "north.state['lock']",
    "south.state['lock']", "app['locks'][sku]", "app['locks'][user]", "shop.given_lock", "north.given_lock",
]
# Only an outside caller is sure to try both sides of these, so they're for cases with no main.
CHOICES = [
    f"({a} if user == 1 else {b})"
    for a, b in itertools.permutations(["lock", "parcel.lock", "locks[sku]", "Lock()", "unguarded()"], 2)
]
DATA = ["parcel.count", "stock[sku]", "stock[key_for(sku)]", "shop.count", "shop.counts[sku]"]
PROGRAM = """
from __future__ import annotations
from outside import Condition, Lock, defaultdict, gather, pause, receive, send, settings, unguarded
lock, locks, stock = Lock(), defaultdict(Lock), defaultdict(object)
changed = Condition(lock)
app = settings()
def lock_for(key): return locks[key]
def key_for(sku): return sku.upper()
{decorators}
class Gate:
    def __init__(self): self.inner = Lock()
    async def acquire(self): await self.inner.acquire()
    def release(self): self.inner.release()
    async def __aenter__(self): await self.acquire()
    async def __aexit__(self, *error): self.release()
gate, gates = Gate(), defaultdict(Gate)
class Till:
    def __init__(self): self.lock = Lock()
class Shop:
    class_lock = Lock()
    def __init__(self, given):
        self.given_lock, self.state = given, settings()
        self.lock, self.locks, self.till = Lock(), defaultdict(Lock), Till()
        self.common, self.changed, self.gate = lock, Condition(self.lock), Gate()
        self.count, self.counts = 1, defaultdict(object)
{tasks}
def new_shop(given): return Shop(given)
spare = Lock()
north = {maker}(spare)
south = {maker}(spare)
favorite = north
{main}
"""
TASKS = """
@around_buy
async def buy(shop: Shop, parcel, user, sku):
    async with {ours}:
        if {data}:
            await pause()
            send()
@around_recall
async def recall(shop: Shop, parcel, user, sku):
    async with {theirs}:
        {data} = object()
"""
DECORATOR = """
def around_{task}(work):
    async def wrapper(shop: Shop, parcel, user, sku):
        {body}
    return wrapper
"""
CALL = "await work(shop, parcel, user, sku)"
WRAPPERS = [
    "async with {lock}: return {call}",
    "async with {lock}:\n            try: {call}\n            finally: print",
    "await {lock}.acquire()\n        try: {call}\n        finally: {lock}.release()",
    "{call}\n        async with {lock}: pass",
]
# A writer that lets go of the lock just before it writes doesn't hold it, so it's reported. But no
# run shows that, since it can't get the lock during the pause.
READERS_WRAPPERS = [*WRAPPERS, "async with {lock}: pass\n        {call}"]

Case = collections.namedtuple("Case", "code data is_method")


def make_case(rng, number):
    has_main = rng.random() < 0.5
    locks = LOCKS if has_main else LOCKS * 3 + CHOICES
    ours, data, is_method = rng.choice(locks), rng.choice(DATA), rng.random() < 0.5
    theirs = ours if rng.random() < 0.5 else rng.choice(locks)
    tasks, decorators = TASKS.format(ours=ours, theirs=theirs, data=data), ""
    for task, lock, wrappers in ("buy", ours, READERS_WRAPPERS), ("recall", theirs, WRAPPERS):
        # Anyone may call a public function that has a decorator, whatever main does with it.
        if has_main or rng.random() < 0.4:
            tasks = tasks.replace(f"@around_{task}\n", "")
        else:
            tasks = re.sub(rf"(def {task}.*\n    )async with .*", r"\1if True:", tasks)
            decorators += DECORATOR.format(task=task, body=rng.choice(wrappers).format(lock=lock, call=CALL))
    if is_method:
        tasks, decorators, data = (re.sub(r"\bshop\b(: Shop)?", "self", text) for text in (tasks, decorators, data))
        tasks = tasks.replace("\n", "\n    ")

    # Objects of one class count as the same data, so tasks that main starts are given the same.
    def start(task):
        shop = "north" if data.startswith(("shop", "self")) else rng.choice(["north", "south", "favorite"])
        rest = f"parcel, {rng.choice(['1', '1', '2'])}, 'pen')"
        return f"{shop}.{task}({rest}" if is_method else f"{task}({shop}, {rest}"

    starts = ", ".join(map(start, ["buy", "recall", rng.choice(["buy", "recall"])]))
    maker = rng.choice(["Shop", "new_shop"])
    main = f"async def main():\n    parcel = receive()\n    await gather({starts})" * has_main
    code = PROGRAM.format(tasks=tasks, decorators=decorators, maker=maker, main=main)
    # The cases are read as one program, so each needs fields and methods of its own.
    code, data = (re.sub("count|buy|recall|common|changed|gate|inner|given", rf"\g<0>{number}", text) for text in (code, data))
    return Case(code, data, is_method)


class Blocked(Exception):
    pass


class Lock:
    is_held = False

    async def __aenter__(self):
        if self.is_held:
            raise Blocked()
        self.is_held = True

    async def __aexit__(self, *_):
        self.release()

    def release(self):
        self.is_held = False

    acquire = __aenter__


class Parcel:
    def __init__(self):
        self.lock, self.id, self.zone = Lock(), object(), object()
        self.settings = settings()

    def __getattr__(self, _):
        return 1

    def __getitem__(self, key):
        return self.settings[key]


def settings():
    return collections.defaultdict(Lock, locks=collections.defaultdict(Lock))


class Value:
    """What a case calls `object`. It notes the lines that make it and test it."""

    def __init__(self):
        self.made_at = current_line()

    def __bool__(self):
        self.tested_at = current_line()
        return True


@types.coroutine
def pause():
    yield current_line()


def calls_of(case, module):
    """The calls that main starts. If there's no main, a caller may pass anything."""
    if "main" not in module:
        owner = vars(module["Shop"]) if case.is_method else module
        shops, parcels = [module["north"], module["south"]], [Parcel(), Parcel()]
        all_arguments = list(itertools.product(shops, parcels, [1, 2], ["pen", "ink"]))
        return [(name, task, arguments) for name, task in owner.items() for arguments in all_arguments]

    calls = []

    async def gather(*runs):
        for run in runs:
            task = types.FunctionType(run.cr_code, module)
            calls.append((task.__name__, task, tuple(run.cr_frame.f_locals.values())))
            run.close()

    module["gather"] = gather
    list(module["main"]().__await__())
    return calls


def real_stories(case):
    """Each task has one way to go, so the first run that races tells the only story."""
    actions = []
    module = load(
        case.code, Condition=lambda lock: lock, Lock=Lock, defaultdict=collections.defaultdict, object=Value,
        pause=pause, receive=Parcel, send=lambda: actions.append(current_line()), settings=settings,
        unguarded=Lock,
    )
    calls = calls_of(case, module)
    for name, buy, arguments in calls:
        if not name.startswith("buy"):
            continue
        with contextlib.closing(buy(*arguments)) as run:
            variables, checked = dict(run.cr_frame.f_locals), Value()
            exec(f"{case.data} = checked", module, {**variables, "checked": checked})
            paused_at = run.send(None)
            for other, recall, others in calls:
                if other.startswith("recall"):
                    with contextlib.suppress(Blocked):
                        list(recall(*others).__await__())
            found = eval(case.data, module, variables)
            if found is not checked:
                with contextlib.suppress(StopIteration):
                    run.send(None)
                return {Story(checked.tested_at, paused_at, found.made_at, *actions)}
    return set()


def main():
    rng = random.Random(int(os.environ.get("SEED", 1)))
    cases = [make_case(rng, number) for number in range(CASES)]
    compare([case.code for case in cases], [real_stories(case) for case in cases])


main()
