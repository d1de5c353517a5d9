import ./samples { is_reported, mismatch }

test "a call isn't harmless just for having wait or log in its name" {
  expect mismatch("""
    async def book(seat):
        if seat.is_taken:  # R
            await quote()  # P
            add_to_wait_list(seat)  # A
    def release(seat): seat.is_taken = False  # W
    async def enter(user):
        if not user.is_banned:  # R
            await verify()  # P
            log_in(user)  # A
    def ban(user): user.is_banned = True  # W
    """)
    == none
}

fn is_action(callee: Str) -> Bool {
  is_reported("""
    async def book(self, seat):
        if seat.is_free:
            await quote()
            {callee}(seat)
    def take(seat): seat.is_free = False
    """)
}

test "only a call that logs or waits is harmless, whatever else is named for those" {
  word = each("log", "logging", "warnings", "wait", "sleep", "gather")
  callee = each("add_to_WORD_list", "self.WORD_queue.push", "self._WORD_room.seats.assign")
  expect is_action(callee.replace("WORD", word))
}

test "the usual ways to log and to wait are harmless" {
  expect not is_action(
    each(
      "log",
      "self._log",
      "log_booking",
      "write_log",
      "LOG.debug",
      "self._logger.info",
      "audit_log.info",
      "logging.getLogger().info",
      "warnings.warn",
      "await asyncio.sleep",
      "await random_sleep",
      "await asyncio.gather",
      "await self.ready.wait",
      "await wait_for_turn",
    )
  )
}

// Calls of code that wasn't read, each with its import and whether it ends the path.
table Leaving | top: Str                                | call: Str                | ends: Bool {
  bare        | ""                                      | "abort(409)"             | true
  imported    | "from werkzeug.exceptions import abort" | "abort(409)"             | true
  renamed     | "from flask import abort as refuse"     | "refuse(409)"            | true
  flask       | "import flask"                          | "flask.abort(409)"       | true
  quart       | "import quart"                          | "await quart.abort(409)" | true
  sys_exit    | "import sys"                            | "sys.exit(1)"            | true
  bare_exit   | "from sys import exit"                  | "exit(1)"                | true
  method      | ""                                      | "transport.abort()"      | false
  os_abort    | "import os"                             | "os.abort()"             | false
  other_name  | ""                                      | "refuse(409)"            | false
  defined     | "def abort(code): return code"          | "abort(409)"             | false
  assigned    | "abort = make_aborter()"                | "abort(409)"             | false
}

test "a call that ends the path guards as `raise` does, and any other guards nothing" {
  leaving = each(Leaving.all)
  check = each(
    "if parcel.courier: LEAVE",
    "if strict():\n  if parcel.courier: LEAVE",
    "try:\n  if parcel.courier: LEAVE\n finally: print()",
    "await _ensure(parcel)",
    "parcel.courier and LEAVE",
    "found = 1 if not parcel.courier else LEAVE",
  )

  code = """
    {leaving.top}
    async def _ensure(parcel):
     if parcel.courier: LEAVE
    async def dispatch(parcel):
     {check}
     parcel.courier = await plan()
    """

  expect is_reported(code.replace("LEAVE", leaving.call)) == leaving.ends
}

test "a call that may end the path hides no race after it" {
  leaving = each(Leaving.all)
  before = each(
    "user = find() or LEAVE",
    "late() and LEAVE and log()",
    "[LEAVE for rule in rules()]",
    "if late(): return LEAVE",
    "try: LEAVE\n  except Refused: pass",
    "await self.hook()",
  )

  code = """
    {leaving.top}
    class Depot:
     async def hook(self): LEAVE
     async def dispatch(self, parcel):
      {before}
      if not parcel.courier: parcel.courier = await plan()
    class Branch(Depot):
     async def hook(self): pass
    """

  expect is_reported(code.replace("LEAVE", leaving.call))
}

test "a second check that aborts counts, and aborting is no action" {
  expect not is_reported("""
    async def dispatch(parcel):
        if parcel.courier: abort(409)
        route = await plan()
        if parcel.courier: abort(409)
        parcel.courier = route
    async def refuse(parcel):
        if parcel.courier:
            await plan()
            abort(409, parcel)
    """)
}

const caching = """
  import asyncio, functools, threading
  from functools import cache, lru_cache, cache as memo
  class State:
   def __init__(self): self.conn, self.jobs, self.lock = None, dict(), asyncio.Lock()
  def new_state(): return State()
  stock = dict()
  """

// Ways to define a cached function that returns MADE, and to call it.
table Getter   | definition: Str                      | call: Str {
  plain        | "@cache\ndef NAME(): return MADE"    | "NAME()"
  by_local     | "@functools.lru_cache(maxsize=1)\ndef NAME():\n new = MADE\n return new" | "NAME()"
  renamed      | "@memo\ndef NAME(kind): return MADE" | "NAME('main')"
  class_method | "class Of_NAME:\n @classmethod\n @cache\n def NAME(cls): return MADE" | "Of_NAME.NAME()"
  in_global    | "@cache\ndef get_NAME(): return MADE\nNAME = get_NAME()" | "NAME"
  wrapped      | "@lru_cache\ndef _NAME(): return MADE\ndef NAME(): return _NAME()" | "NAME()"
}

// Whether the tasks race if FIRST and SECOND are two globals, which has to be the same if they come
// from cached functions.
fn races_either_way(made: Str, tasks: Str) -> Bool {
  getter = each(Getter.all)
  (definition, call) = (getter.definition.replace("MADE", made), getter.call)
  with_globals = is_reported("{caching}\nFIRST = {made}\nSECOND = {made}\n{tasks}")
  (first, second) = (call.replace("NAME", "first"), call.replace("NAME", "second"))
  expect with_globals == is_reported("""
    {caching}
    {definition.replace("NAME", "first")}
    {definition.replace("NAME", "second")}
    {tasks.replace("FIRST", first).replace("SECOND", second)}
    """)
  with_globals
}

test "what a cached function gives is shared just as a global is" {
  (made, data) = each(
    ("State()", ".conn"),
    ("new_state()", ".jobs[key]"),
    ("dict()", "[key]"),
    ("[None] * 4", "[0]"),
    ("load_settings()", "['url']"),
    ("Client()", ".token"),
  )

  (again, races) =
    each(("pass", true), ("assert FIRST{data}", false), ("assert SECOND{data}", true))
  expect races == races_either_way(made, """
    async def work(key):
     if FIRST{data}:
      await plan()
      {again}
      send()
    def reset(key): FIRST{data} = None
    """)
}

test "a lock that a cached function gives is one lock, just as a global is" {
  (made, taken, is_lock) = each(
    ("asyncio.Lock()", "", true),
    ("State()", ".lock", true),
    ("defaultdict(asyncio.Lock)", "[parcel.id]", true),
    ("defaultdict(asyncio.Lock)", "[user]", false),
    ("asyncio.Semaphore(5)", "", false),
    ("threading.RLock()", "", false),
  )

  theirs = each("FIRST", "SECOND")
  expect (is_lock and theirs == "FIRST") != races_either_way(made, """
    async def dispatch(parcel, user):
     with FIRST{taken}:
      if parcel.courier is None: send(await plan())
    def cancel(parcel, user):
     with {theirs}{taken}: parcel.courier = None
    """)
}

table Keying    | lock: Str          | data: Str         | protects: Bool {
  same_key      | "guard(sku)"       | "stock[sku]"      | true
  labeled       | "guard(key=sku)"   | "stock[sku]"      | true
  written_out   | "guard('stock')"   | "stock[sku]"      | true
  cached_data   | "guard(sku)"       | "state(sku).conn" | true
  own_lock      | "state(sku).lock"  | "state(sku).conn" | true
  own_method    | "self.own_guard()" | "stock[sku]"      | true
  other_key     | "guard(user)"      | "stock[sku]"      | false
  more_keys     | "guard(sku, user)" | "stock[sku]"      | false
  others_lock   | "state(user).lock" | "state(sku).conn" | false
  others_method | "user.own_guard()" | "stock[sku]"      | false
  uncached      | "new_guard()"      | "stock[sku]"      | false
}

test "a cached function's arguments pick its object, as keys do" {
  keying = each(Keying.all)
  expect keying.protects != is_reported("""
    {caching}
    @cache
    def guard(key, other=None): return asyncio.Lock()
    @cache
    def state(key): return State()
    @lru_cache(maxsize=0)
    def new_guard(): return asyncio.Lock()
    class Shop:
     @cache
     def own_guard(self): return asyncio.Lock()
     async def buy(self, sku, user):
      async with {keying.lock}:
       if {keying.data}: {keying.data} = await plan()
    """)
}

test "an attribute or a global may be a second name for what a cached function gives" {
  theirs = each("guard()", "GATE", "session()")
  expect (theirs == "session()") == is_reported("""
    {caching}
    @cache
    def guard(): return asyncio.Lock()
    @cache
    def jobs(): return dict()
    GATE, JOBS = guard(), jobs()
    class Worker:
     def __init__(self): self.gate, self.pending = guard(), jobs()
     async def run(self, key):
      async with self.gate:
       if key in self.pending: send(await plan())
    async def drop(key):
     async with {theirs}: del {each("jobs()", "JOBS")}[key]
    """)
}

test "a cached function that returns a global gives that global" {
  expect is_reported("""
    {caching}
    @cache
    def get_stock(): return stock
    async def sell(sku):
     if sku in get_stock(): send(await plan())
    def drop(sku): del stock[sku]
    """)
}
