import server/scenarios
import ./main { expect_output }
import ./samples { is_reported, mismatch, unmarked }

// dispatch checks, pauses and claims inside `ours`, and cancel writes inside `theirs`.
fn with_locks(ours: Str, theirs: Str, is_reported: Bool) -> Text? {
  code = """
    import asyncio
    LOCK = asyncio.Lock()
    class Depot:
        def __init__(self):
            self.gate = asyncio.Lock()
            self.other = asyncio.Lock()
            self.single = asyncio.Semaphore(1)
            self.pool_lock = asyncio.Semaphore(8)
            self.by_id = defaultdict(asyncio.Lock)
        async def dispatch(self, parcel):
            async with {ours}:
                if parcel.courier is None:  # R
                    await plan()  # P
                    send(parcel)  # A
        async def cancel(self, parcel):
            async with {theirs}:
                parcel.courier = None  # W
    """

  mismatch(if is_reported { code } else { unmarked(code) })
}

test "a lock that both tasks hold protects" {
  lock = each(
    "self.gate",
    "LOCK",
    "self.single",
    "self.by_id[parcel.id]",
    "parcel.lock",
    "lock_for(parcel)",
  )
  expect with_locks(lock, lock, is_reported: false) == none
  expect with_locks("self.other, {lock}", "{lock}, session()", is_reported: false) == none
}

test "a lock that only one holds doesn't" {
  (ours, theirs) = each(
    ("self.gate", "session()"),
    ("session()", "self.gate"),
    ("self.gate", "self.other"),
    ("LOCK", "self.gate"),
    ("self.by_id['a']", "self.by_id['b']"),
    ("parcel.lock", "parcel.van.lock"),
  )

  expect with_locks(ours, theirs, is_reported: true) == none
}

test "nor does something that lets both in" {
  both = each("self.pool_lock", "asyncio.Lock()", "self.session", "self.clock")
  expect with_locks(both, both, is_reported: true) == none
}

test "nor does a lock that a task may not get" {
  maybe = each(
    "(LOCK if careful() else nullcontext())",
    "(LOCK if careful() else asyncio.Lock())",
    "(LOCK if careful() else self.gate)",
    "self.by_id.get(parcel.id, asyncio.Lock())",
  )

  (ours, theirs) = each((maybe, maybe), (maybe, "LOCK"), ("LOCK", maybe))
  expect with_locks(ours, theirs, is_reported: true) == none
}

test "a lock that's made when it's first needed protects, if it's then kept" {
  getting = each(
    "lock = made.get(parcel.id) or asyncio.Lock(); made[parcel.id] = lock",
    "lock = made.get(parcel.id, asyncio.Lock()); made[parcel.id] = lock",
    "lock = made.setdefault(parcel.id, asyncio.Lock())",
    "lock = made.get(parcel.id)\n    if not lock: lock = made[parcel.id] = asyncio.Lock()",
  )

  expect mismatch("""
    import asyncio
    made: dict[int, asyncio.Lock] = dict()
    async def dispatch(parcel):
        {getting}
        async with lock:
            if parcel.courier is None: parcel.courier = await plan()
    """)
    == none
}

test "a lock has to be held from the check to the action" {
  expect mismatch("""
    async def checks_outside(van, lock):
        if van.driver is None:  # R
            async with lock:  # P
                van.driver = 1  # W A
    async def lets_go(parcel, lock):
        async with lock:
            if parcel.courier: return  # R
        async with lock:  # P
            parcel.courier = 1  # W A
    async def checks_twice(link, lock):
        if link.peer is None:
            async with lock:
                if link.peer is None:
                    link.peer = await connect()
    """)
    == none
}

test "acquire and release are followed" {
  expect mismatch("""
    async def safe(parcel, lock):
        await lock.acquire()
        try:
            if parcel.courier is None:
                parcel.courier = await plan()
        finally:
            lock.release()
    async def early(van, lock):
        await lock.acquire()
        if van.driver is None:  # R
            lock.release()
            van.driver = await hire()  # P W A
    """)
    == none
}

test "a condition isn't held while it's waited for" {
  expect mismatch("""
    import asyncio
    changed = asyncio.Condition()
    async def take_once(shelf):
        async with changed:
            if not shelf.count:  # R
                await changed.wait()  # P
                shelf.count -= 1  # W A
    async def take(shelf):
        async with changed:
            while not shelf.count:
                await changed.wait()
            shelf.count -= 1
    """)
    == none
}

test "logging isn't an action, and a new object isn't shared" {
  expect mismatch("""
    class Parcel: pass
    async def dispatch(parcel):
        if parcel.courier is None:
            await plan()
            logger.info("planned %s", parcel.name.lower())
            print(parcel)
            await asyncio.sleep(parcel.delay)
        draft = Parcel()
        if draft.courier is None:
            draft.courier = await plan()
    def assign(parcel): parcel.courier = 1
    """)
    == none
}

// Ways to keep a NEW lock: at the top level, in Depot's constructor, and how a task gets it.
table Keeping | top: Str                     | init: Str                              | lock: Str {
  global      | "lock = NEW"                 | "pass"                                 | "lock"
  attribute   | "pass"                       | "self.lock = NEW"                      | "self.lock"
  fallback    | "pass"                       | "self.gate = given or NEW"             | "self.gate"
  in_parcel   | "class Parcel:\n def __init__(self): self.lock = NEW" | "pass"        | "parcel.lock"
  in_subclass | "class Branch(Depot):\n def __init__(self): self.lock = NEW" | "pass" | "self.lock"
  defaultdict | "locks = defaultdict(MAKER)" | "pass"                                 | "locks[parcel.id]"
  setdefault  | "locks = dict()"             | "pass"                                 | "locks.setdefault(parcel.id, NEW)"
}

// Whether dispatch races with itself, if it takes a lock of this class by `taking`.
fn races_under(class: Str, taking: Str) -> Bool {
  keeping = each(Keeping.all)
  code = """
    import asyncio, multiprocessing, threading, trio
    from threading import RLock as Nested
    class OwnLock:
     async def acquire(self): pass
    class Depot:
     def __init__(self, given): {keeping.init}
     async def dispatch(self, parcel):
      {taking}
       if parcel.courier is None: parcel.courier = await plan()
    {keeping.top}
    """

  is_reported(code.replace("LOCK", keeping.lock).replace("NEW", "MAKER()").replace("MAKER", class))
}

test "a lock that lets its own thread in again protects nothing, wherever it's kept" {
  (class, is_reentrant) = each(
    ("threading.RLock", true),
    ("Nested", true),
    ("multiprocessing.RLock", true),
    ("threading.Condition", true),
    ("threading.Lock", false),
  )

  expect races_under(class, each("with LOCK:", "if LOCK.acquire():")) == is_reentrant
}

test "a thread's condition is as good as the lock that it's given" {
  class = each("Lock", "RLock")
  expect (class == "RLock") == is_reported("""
    import threading
    lock = threading.{class}()
    changed = threading.Condition(lock)
    async def dispatch(parcel):
     with changed:
      if parcel.courier is None: parcel.courier = await plan()
    """)
}

test "an acquire that's never awaited takes nothing" {
  expect mismatch("""
    import asyncio
    lock = asyncio.Lock()
    async def dispatch(parcel):
        lock.acquire()
        if parcel.courier is None:  # R
            parcel.courier = await plan()  # P W A
        lock.release()
    """)
    == none
}

test "an asynchronous lock is taken just when its acquire is awaited, sooner or later" {
  (taking, is_awaited) = each(
    ("LOCK.acquire()", false),
    ("asyncio.create_task(LOCK.acquire())", false),
    ("asyncio.wait_for(LOCK.acquire(), 5)", false),
    ("waiting = LOCK.acquire(); await report(waiting)", false),
    ("async def take(): return LOCK.acquire()\n  await take()", false),
    ("def take(): return LOCK.acquire()\n  await take()", true),
    ("async def take(): t = LOCK.acquire(); return await t\n  await take(); LOCK.release()", false),
    ("await LOCK.acquire()", true),
    ("await asyncio.wait_for(LOCK.acquire(), 5)", true),
    ("await asyncio.gather(LOCK.acquire(), warm_up())", true),
    ("waiting = LOCK.acquire(); await waiting", true),
    ("waiting = asyncio.create_task(LOCK.acquire()); await waiting", true),
  )

  class = each("asyncio.Lock", "asyncio.Condition", "asyncio.Semaphore", "trio.Lock", "OwnLock")
  expect races_under(class, "{taking}\n  if True:") == not is_awaited
}

test "a lock that each run replaces protects nothing" {
  expect mismatch("""
    import asyncio
    class Depot:
        async def hire(self):
            self.lock = asyncio.Lock()
            async with self.lock:
                if self.van is None:  # R
                    self.van = await find_van()  # P W A
    """)
    == none
}

test "a new lock protects only if it's stored just when there's none" {
  (making, taken, is_new_each_time) = each(
    ("PLACE = Lock()", "PLACE", true),
    ("mine = PLACE = Lock()", "mine", true),
    ("mine = Lock(); PLACE = mine", "mine", true),
    ("self.count, PLACE = 0, Lock()", "PLACE", true),
    ("self._renew(parcel)", "PLACE", true),
    ("PLACE = Lock(); await warm_up()", "PLACE", true),
    ("if not PLACE: PLACE = Lock()", "PLACE", false),
    ("if not PLACE: self._renew(parcel)", "PLACE", false),
    ("if not self.is_ready: self.is_ready, PLACE = True, Lock()", "PLACE", false),
    ("PLACE = PLACE or Lock()", "PLACE", false),
    ("self.other_lock = Lock()", "PLACE", false),
  )

  code = """
    from asyncio import Lock
    lock, locks = None, dict()
    class Depot:
     def _renew(self, parcel):
      global lock
      PLACE = Lock()
     async def dispatch(self, parcel):
      global lock
      {making}
      {each("async with TAKEN:", "if await TAKEN.acquire():").replace("TAKEN", taken)}
       if parcel.courier is None: parcel.courier = await plan()
    """

  place = each("lock", "self.lock", "parcel.lock", "locks[parcel.id]")
  expect is_reported(code.replace("PLACE", place)) == is_new_each_time
}

test "a lock that's made once protects, even if its maker takes it next" {
  (name, making) = each(
    ("main", "global lock; lock = Lock()"),
    ("serve", "lock = Lock()"),
    ("serve", "global lock\n if lock: return\n lock = Lock()"),
  )

  expect not is_reported("""
    from asyncio import Lock
    async def {name}():
     {making}
     parcel = Parcel()
     async def cancel():
      async with lock: parcel.courier = None
     create_task(cancel())
     async with lock:
      if parcel.courier is None: parcel.courier = await plan()
    """)
}

test "waiting on a condition lets go of the lock that it was given" {
  expect mismatch("""
    import asyncio
    lock = asyncio.Lock()
    changed = asyncio.Condition(lock)
    async def take(shelf):
        async with lock:
            if not shelf.count:  # R
                await changed.wait()  # P
                shelf.count -= 1  # W A
    """)
    == none
}

// Ways to give a condition a lock: at the top level, in Depot's constructor, and the two names.
table Pairing | top: Str                                   | init: Str                             | lock: Str                            | condition: Str {
  globals     | "lock = Lock(); changed = Condition(lock)" | "pass"                                | "lock"                               | "changed"
  global_lock | "lock = Lock()"                            | "self.changed = Condition(lock=lock)" | "lock"                               | "self.changed"
  attributes  | ""                                         | "self.lock = Lock(); self.changed = Condition(self.lock)" | "self.lock"      | "self.changed"
  by_local    | ""                                         | "self.gate = mine = Lock(); self.changed = Condition(mine)" | "self.gate"    | "self.changed"
  given       | ""                                         | "self.lock = given_lock; self.changed = Condition(given_lock)" | "self.lock" | "self.changed"
  in_parcel   | "class Parcel:\n def __init__(self): self.lock = Lock(); self.moved = Condition(self.lock)" | "pass" | "parcel.lock"      | "parcel.moved"
}

test "a wait lets go of its condition's lock, and of no other, until it's over" {
  pairing = each(Pairing.all)
  (lock, condition) = (pairing.lock, pairing.condition)
  (held, waiting, races) = each(
    (lock, "await {condition}.wait()", true),
    (lock, "await wait_for({condition}.wait(), 5)", true),
    ("OUTER, {lock}", "await {condition}.wait()", false),
    (lock, "await self.ready.wait()", false),
  )

  code = """
    from asyncio import Condition, Lock, wait_for
    OUTER = Lock()
    {pairing.top}
    class Depot:
     def __init__(self, given_lock): {pairing.init}
     async def dispatch(self, parcel):
      async with {held}:
       BEFORE
       if parcel.courier is None:
        BETWEEN
        parcel.courier = 1
    """

  expect is_reported(code.replace("BEFORE", "pass").replace("BETWEEN", waiting)) == races
  expect not is_reported(code.replace("BEFORE", waiting).replace("BETWEEN", "await plan()"))
}

test "a wait on a condition whose lock isn't shown may let go of any" {
  expect is_reported("""
    import asyncio
    async def take(shelf, lock, changed: asyncio.Condition):
        async with lock:
            if not shelf.count:
                await changed.wait()
                shelf.count -= 1
    """)
}

test "a lock and its condition keep each other out, and either lets go of both" {
  pairing = each(Pairing.all)
  (lock, condition) = (pairing.lock, pairing.condition)
  (ours, theirs) = (each(lock, condition), each(lock, condition))
  (early, late) = each(("pass", "{theirs}.release()"), ("{theirs}.release()", "pass"))
  expect (late == "pass") == is_reported("""
    from asyncio import Condition, Lock
    {pairing.top}
    class Depot:
     def __init__(self, given_lock): {pairing.init}
     async def dispatch(self, parcel):
      await {ours}.acquire()
      {early}
      if parcel.courier is None: send(await plan())
      {late}
     async def cancel(self, parcel):
      async with {each(lock, condition)}: parcel.courier = None
    """)
}

test "a condition that's handed to a task is still its lock" {
  given = each("lock", "Lock()")
  expect (given != "lock") == is_reported("""
    from asyncio import Condition, Lock
    async def dispatch(parcel, first):
     async with first:
      if parcel.courier is None: parcel.courier = await plan()
    async def cancel(parcel, second):
     async with second: parcel.courier = None
    async def main():
     lock, parcel = Lock(), receive()
     changed = Condition({given})
     await gather(dispatch(parcel, lock), cancel(parcel, changed))
    """)
}

test "an attribute is a global lock only if it's never anything else" {
  (init, theirs, protects) = each(
    ("self.gate = LOCK", "LOCK", true),
    ("self.gate = LOCK", "desk.gate", true),
    ("self.gate = MADE_LOCK", "MADE_LOCK", true),
    ("self.gate = LOCK", "courier.gate", false),
    ("self.gate = LOCK", "OTHER", false),
    ("self.gate = LOCK if parcel else OTHER", "LOCK", false),
    ("self.gate = LOCK\n def reset(self): self.gate = Lock()", "LOCK", false),
  )

  expect protects != is_reported("""
    from asyncio import Lock
    LOCK, OTHER, MADE_LOCK = Lock(), Lock(), make()
    class Desk:
     def __init__(self): {init}
     async def dispatch(self, parcel):
      async with self.gate:
       if parcel.courier is None: send(await plan())
    async def cancel(desk: Desk, courier, parcel):
     async with {theirs}: parcel.courier = None
    """)
}

test "a lock's second name may start as None" {
  (value, is_one_lock) = each(("LOCK", true), ("Lock()", false))
  expect is_one_lock == not is_reported("""
    from asyncio import Lock
    LOCK = Lock()
    class Desk:
     def __init__(self): self.lock = None
     def open(self): self.lock = {value}
     async def dispatch(self, parcel):
      async with self.lock:
       if parcel.courier is None: send(await plan())
    async def cancel(parcel):
     async with LOCK: parcel.courier = None
    """)
}

test "a lock under a key that's written out protects just as one in an attribute does" {
  owners = ["request.app", "app", "parcel", "courier", "STATE", "stock[sku]"]
  (ours, theirs) = (owners[each(0..owners.size)], owners[each(0..owners.size)])
  code = """
    STATE, stock = dict(), dict()
    async def dispatch(request, app, parcel, courier, sku):
     async with {ours}NAME:
      if DATA: send(await plan())
    async def cancel(request, app, parcel, courier, sku):
     async with {theirs}NAME: DATA = None
    """.replace("DATA", each("request.app['db']", "parcel.courier", "stock[sku]['left']"))

  if ours == theirs {
    name = each("lock", "db_mutex", "clock")
    expect is_reported(code.replace("NAME", "['{name}']"))
      == is_reported(code.replace("NAME", ".{name}"))
  } else if is_reported(code.replace("NAME", ".lock")) {
    expect is_reported(code.replace("NAME", "['lock']"))
  }
}

test "what's kept under a lock's key protects only as well as what was put there" {
  (class, protects) = each(
    ("asyncio.Lock()", true),
    ("given", true),
    ("asyncio.Semaphore(1)", true),
    ("asyncio.Semaphore(5)", false),
    ("threading.RLock()", false),
  )

  keeping = each(
    "app = dict(); app['db-lock'] = NEW",
    "app = \{'db-lock': NEW, 'db': None}",
    "app = \{'db-lock': NEW, 'jobs': []}",
    "app = dict(); app.setdefault('db-lock', NEW)",
  )

  expect protects != is_reported("""
    import asyncio, threading
    {keeping.replace("NEW", class)}
    async def dispatch(parcel):
     with app['db-lock']:
      if parcel.courier is None: parcel.courier = await plan()
    """)
}

test "a lock that's given to a constructor protects, whatever the parameter is called" {
  (attribute, key) = each(("lock", ""), ("locks", "[parcel.id]"), ("locks", "[user]"))
  theirs = each("self.NAME", "depot.NAME", "parcel.NAME", "self.other_lock")
  code = """
    class Depot:
     def __init__(self, GIVEN, other): self.NAME, self.other_lock = GIVEN, other
     async def dispatch(self, parcel, user):
      async with self.NAME{key}:
       if DATA: send(await plan())
     async def cancel(self, depot, parcel, user):
      async with {theirs}{key}: {if theirs == "depot.NAME" { "depot.van" } else { "DATA" }} = None
    """
    .replace("DATA", each("self.van", "parcel.courier"))
    .replace("NAME", attribute)

  expect is_reported(code.replace("GIVEN", each("given", "a_lock")))
    == is_reported(code.replace("GIVEN", attribute))
}

test "a lock that's given to a constructor still protects in a task that it's handed to" {
  code = """
    class Depot:
     def __init__(self, GIVEN): self.lock = GIVEN
     def send(self, parcel): create_task(dispatch(self.lock, parcel))
     async def cancel(self, parcel):
      async with THEIRS: parcel.courier = None
    async def dispatch(held, parcel):
     async with held:
      if parcel.courier is None: parcel.courier = await plan()
    """.replace("GIVEN", each("given", "lock"))

  expect not is_reported(code.replace("THEIRS", "self.lock"))
  expect is_reported(code.replace("THEIRS", "self.other_lock"))
}

test "an RLock keeps no task out" with scenarios {
  code = """
    import threading
    lock = threading.RLock()
    async def dispatch(parcel, courier):
        with lock:
            if parcel.courier is None:
                await plan_route(parcel)
                parcel.courier = courier
    """

  story = """
    app.py:5: parcel.courier may be stale by line 7

      Task A: dispatch                    | Task B: dispatch, a second run
      ------------------------------------+----------------------------------
      1. checks parcel.courier (line 5)   |
           if parcel.courier is None:     |
      2. pauses (line 6)                  |
           await plan_route(parcel)       |
                                          | 3. writes parcel.courier (line 7)
                                          |      parcel.courier = courier
      4. writes, trusting step 1 (line 7) |
           parcel.courier = courier       |

    1 stale check in 1 file.

    """

  expect_output(code, 1, story)
}

test "a lock protects under its second name" with scenarios {
  code = """
    import asyncio
    LOCK = asyncio.Lock()
    class Desk:
        def __init__(self):
            self.lock = LOCK
        async def dispatch(self, parcel, courier):
            async with self.lock:
                if parcel.courier is None:
                    await plan_route(parcel)
                    parcel.courier = courier
    async def cancel(parcel):
        async with LOCK:
            parcel.courier = None
    """

  expect_output(code, 0, "No stale checks in 1 file.\n")
}

test "a lock and its condition are one lock" with scenarios {
  code = """
    import asyncio
    class Depot:
        def __init__(self):
            self.lock = asyncio.Lock()
            self.changed = asyncio.Condition(self.lock)
            self.van = None
        async def hire(self):
            async with self.lock:
                if self.van is None:
                    self.van = await find_van()
        async def give_back(self):
            async with self.changed:
                self.van = None
                self.changed.notify_all()
    """

  expect_output(code, 0, "No stale checks in 1 file.\n")
}

test "a lock that's given to a constructor, or kept under a key, protects" with scenarios {
  code = """
    class Depot:
        def __init__(self, given):
            self.lock = given
            self.van = None
        async def hire(self):
            async with self.lock:
                if self.van is None:
                    self.van = await find_van()
    async def handle(request):
        async with request.app["lock"]:
            if request.app["db"] is None:
                request.app["db"] = await connect()
    """

  stdout = "No stale checks in 1 file.\n"

  expect_output(code, 0, stdout)
}
