import server/scenarios
import ./main { expect_output }
import ./samples { is_reported }

const caching = """
  import asyncio, functools, threading
  from functools import cache, lru_cache, cache as memo
  class State:
   def __init__(self): self.conn, self.jobs, self.lock = None, dict(), asyncio.Lock()
  def new_state(): return State()
  stock = dict()
  """

// Ways to define a cached function that returns MADE, and to call it.
table Getter   | definition: Str                      | call: Str {
  plain        | "@cache\ndef NAME(): return MADE"    | "NAME()"
  by_local     | "@functools.lru_cache(maxsize=1)\ndef NAME():\n new = MADE\n return new" | "NAME()"
  renamed      | "@memo\ndef NAME(kind): return MADE" | "NAME('main')"
  class_method | "class Of_NAME:\n @classmethod\n @cache\n def NAME(cls): return MADE" | "Of_NAME.NAME()"
  in_global    | "@cache\ndef get_NAME(): return MADE\nNAME = get_NAME()" | "NAME"
  wrapped      | "@lru_cache\ndef _NAME(): return MADE\ndef NAME(): return _NAME()" | "NAME()"
}

// Whether the tasks race if FIRST and SECOND are two globals, which has to be the same if they come
// from cached functions.
fn races_either_way(made: Str, tasks: Str) -> Bool {
  getter = each(Getter.all)
  (definition, call) = (getter.definition.replace("MADE", made), getter.call)
  with_globals = is_reported("{caching}\nFIRST = {made}\nSECOND = {made}\n{tasks}")
  (first, second) = (call.replace("NAME", "first"), call.replace("NAME", "second"))
  expect with_globals == is_reported("""
    {caching}
    {definition.replace("NAME", "first")}
    {definition.replace("NAME", "second")}
    {tasks.replace("FIRST", first).replace("SECOND", second)}
    """)
  with_globals
}

test "what a cached function gives is shared just as a global is" {
  (made, data) = each(
    ("State()", ".conn"),
    ("new_state()", ".jobs[key]"),
    ("dict()", "[key]"),
    ("[None] * 4", "[0]"),
    ("load_settings()", "['url']"),
    ("Client()", ".token"),
  )

  (again, races) =
    each(("pass", true), ("assert FIRST{data}", false), ("assert SECOND{data}", true))
  expect races == races_either_way(made, """
    async def work(key):
     if FIRST{data}:
      await plan()
      {again}
      send()
    def reset(key): FIRST{data} = None
    """)
}

test "a lock that a cached function gives is one lock, just as a global is" {
  (made, taken, is_lock) = each(
    ("asyncio.Lock()", "", true),
    ("State()", ".lock", true),
    ("defaultdict(asyncio.Lock)", "[parcel.id]", true),
    ("defaultdict(asyncio.Lock)", "[user]", false),
    ("asyncio.Semaphore(5)", "", false),
    ("threading.RLock()", "", false),
  )

  theirs = each("FIRST", "SECOND")
  expect (is_lock and theirs == "FIRST") != races_either_way(made, """
    async def dispatch(parcel, user):
     with FIRST{taken}:
      if parcel.courier is None: send(await plan())
    def cancel(parcel, user):
     with {theirs}{taken}: parcel.courier = None
    """)
}

table Keying    | lock: Str          | data: Str         | protects: Bool {
  same_key      | "guard(sku)"       | "stock[sku]"      | true
  labeled       | "guard(key=sku)"   | "stock[sku]"      | true
  written_out   | "guard('stock')"   | "stock[sku]"      | true
  cached_data   | "guard(sku)"       | "state(sku).conn" | true
  own_lock      | "state(sku).lock"  | "state(sku).conn" | true
  own_method    | "self.own_guard()" | "stock[sku]"      | true
  other_key     | "guard(user)"      | "stock[sku]"      | false
  more_keys     | "guard(sku, user)" | "stock[sku]"      | false
  others_lock   | "state(user).lock" | "state(sku).conn" | false
  others_method | "user.own_guard()" | "stock[sku]"      | false
  uncached      | "new_guard()"      | "stock[sku]"      | false
}

test "a cached function's arguments pick its object, as keys do" {
  keying = each(Keying.all)
  expect keying.protects != is_reported("""
    {caching}
    @cache
    def guard(key, other=None): return asyncio.Lock()
    @cache
    def state(key): return State()
    @lru_cache(maxsize=0)
    def new_guard(): return asyncio.Lock()
    class Shop:
     @cache
     def own_guard(self): return asyncio.Lock()
     async def buy(self, sku, user):
      async with {keying.lock}:
       if {keying.data}: {keying.data} = await plan()
    """)
}

test "an attribute or a global may be a second name for what a cached function gives" {
  theirs = each("guard()", "GATE", "session()")
  expect (theirs == "session()") == is_reported("""
    {caching}
    @cache
    def guard(): return asyncio.Lock()
    @cache
    def jobs(): return dict()
    GATE, JOBS = guard(), jobs()
    class Worker:
     def __init__(self): self.gate, self.pending = guard(), jobs()
     async def run(self, key):
      async with self.gate:
       if key in self.pending: send(await plan())
    async def drop(key):
     async with {theirs}: del {each("jobs()", "JOBS")}[key]
    """)
}

test "a cached function that returns a global gives that global" {
  expect is_reported("""
    {caching}
    @cache
    def get_stock(): return stock
    async def sell(sku):
     if sku in get_stock(): send(await plan())
    def drop(sku): del stock[sku]
    """)
}

test "what a cached function gives is shared, and its lock is one lock" with scenarios {
  code = """
    import asyncio
    from functools import cache, lru_cache
    class State:
        def __init__(self):
            self.conn = None
            self.token = None
    @lru_cache(maxsize=1)
    def get_state():
        return State()
    @cache
    def get_lock():
        return asyncio.Lock()
    async def handle():
        state = get_state()
        if state.conn is None:
            state.conn = await connect()
    async def sign():
        async with get_lock():
            state = get_state()
            if state.token is None:
                state.token = await fetch_token()
    """

  stdout = """
    app.py:15: state.conn may be stale by line 16

      Task A: handle                       | Task B: handle, a second run
      -------------------------------------+----------------------------------
      1. checks state.conn (line 15)       |
           if state.conn is None:          |
      2. pauses (line 16)                  |
           state.conn = await connect()    |
                                           | 3. writes state.conn (line 16)
                                           |      state.conn = await connect()
      4. writes, trusting step 1 (line 16) |
           state.conn = await connect()    |

    1 stale check in 1 file.

    """

  expect_output(code, 1, stdout)
}
