import server/scenarios
import ./main { expect_output }
import ./samples { is_reported, mismatch, mismatch_in }

const decorators = """
  import asyncio
  LOCK, OTHER, locks = asyncio.Lock(), asyncio.Lock(), defaultdict(asyncio.Lock)
  def holding(lock):
      def decorate(work):
          async def wrapper(*args, **kwargs):
              async with lock: return await work(*args, **kwargs)
          return functools.wraps(work)(wrapper)
      return decorate
  def alone(work):
      lock = asyncio.Lock()
      async def wrapper(*args):
          async with lock: await work(*args)
      return wrapper
  def by(key):
      def decorate(work):
          async def wrapper(*args):
              async with locks[key(*args)]: await work(*args)
          return wrapper
      return decorate
  def deferring(work):
      async def run(*args):
          async with LOCK: await work(*args)
      return lambda *args: run(*args)
  def detached(work):
      async def wrapper(*args): create_task(work(*args))
      return wrapper
  def timed(work):
      async def wrapper(*args): await work(*args)
      return wrapper
  class Gate:
      def __init__(self): self.lock = asyncio.Lock()
      def __call__(self, work): return self.guard(work)
      def guard(self, work):
          async def wrapper(*args):
              async with self.lock: await work(*args)
          return wrapper
  class Serial:
      def __init__(self, work): self.work = work
      async def __call__(self, *args):
          async with LOCK: await self.work(*args)
  north, south = Gate(), Gate()
  first, second = holding(asyncio.Lock()), holding(asyncio.Lock())
  """

// Whether dispatch is safe from itself and from cancel, which have these decorators.
fn keeps_out(ours: Str, theirs: Str) -> Bool {
  not is_reported("""
    {decorators}
    @{ours}
    async def dispatch(parcel, courier):
        if parcel.courier is None: parcel.courier = await plan()
    @{theirs}
    async def cancel(parcel, courier): parcel.courier = None
    """)
}

test keeps_out {
  "holding(LOCK)", "holding(LOCK)"                 => true
  "holding(LOCK)", "holding(OTHER)"                => false
  "holding(LOCK)", "timed"                         => false
  "unread", "unread"                               => false
  "timed\n@holding(LOCK)", "holding(LOCK)\n@timed" => true
  "holding(LOCK)", "holding(LOCK)\n@detached"      => false
  "deferring", "holding(LOCK)"                     => true
  "alone", "alone"                                 => false
  "alone\n@holding(LOCK)", "Serial"                => true
  "first", "first"                                 => true
  "first", "second"                                => false
  "north", "north.guard"                           => true
  "north.guard", "south.guard"                     => false
  "Gate()", "Gate()"                               => false
  "by(lambda p, c: p.id)", "by(lambda p, c: p.id)" => true
  "by(lambda p, c: c.id)", "by(lambda p, c: c.id)" => false
}

test "a lock that a decorator makes keeps a function from racing with itself" {
  decorator = each("alone", "Gate()", "holding(asyncio.Lock())")
  expect not is_reported(
    "{decorators}\n@{decorator}\nasync def add(page): page.hits += await count()"
  )
}

// Whether a method is safe from itself, if its decorator's wrapper has this body.
fn wrapper_protects(body: Str) -> Bool {
  not is_reported("""
    import asyncio
    def locked(work):
        async def wrapper(*args, **kwargs):
            self, *_ = args
            {body}
        return wrapper
    class Depot:
        def __init__(self): self.gate, self.locks = asyncio.Lock(), dict()
        @locked
        async def buy(self, user, sku): self.stock[sku] -= await pay()
    depots = Depot(), Depot()
    """)
}

test wrapper_protects {
  "async with self.gate: await work(*args)"                                  => true
  "async with args[0].gate: await asyncio.wait_for(work(*args), 5)"          => true
  "async with self.gate: result = work(*args); await result"                 => true
  "async with self.locks[args[2]]: await work(*args)"                        => true
  "async with self.locks[args[1]]: await work(*args)"                        => false
  "async with self.locks[kwargs['sku']]: await work(*args, **kwargs)"        => true
  "async with self.gate: result = work(*args)\n        await result"         => false
  "async with self.gate: create_task(work(*args))"                           => false
  "name = 'gate'\n        async with getattr(self, name): await work(*args)" => true
  "async with self.gate: pass\n        await work(*args)"                    => false
  "async with asyncio.Lock(): await work(*args)"                             => false
  "if rush(): return await work(*args)\n        async with self.gate: await work(*args)" => false
}

test "a decorator's lock is waited for, and is held only during the call" {
  expect mismatch("""
    {decorators}
    @holding(LOCK)
    async def _assign(parcel): parcel.courier = 1  # W A
    @holding(LOCK)
    async def _hire(van): van.driver = 1  # W A
    async def dispatch(parcel):
        if parcel.courier is None:  # R
            await _assign(parcel)  # P
    async def staff(van):
        if van.driver is None:  # R
            await plan()  # P
            await _hire(van)
    async def load(van):
        await _hire(van)
        async with LOCK:
            if van.cargo: van.cargo = await pack()  # R P A
    async def unload(van):
        await _hire(van)
        van.cargo = None  # W
    """)
    == none
}

test "a decorator may be in another file" {
  user = "from guards import *\n@holding(LOCK)\nasync def add(page): page.hits += await count()"
  expect mismatch_in([("guards.py", decorators), ("user.py", user)]) == none
}

test "a lock that a decorator takes protects" with scenarios {
  code = """
    import asyncio
    import functools
    lock = asyncio.Lock()
    def serial(work):
        @functools.wraps(work)
        async def wrapper(*args, **kwargs):
            async with lock:
                return await work(*args, **kwargs)
        return wrapper
    @serial
    async def dispatch(parcel, courier):
        if parcel.courier is None:
            await plan_route(parcel)
            parcel.courier = courier
    """

  expect_output(code, 0, "No stale checks in 1 file.\n")
}

test "a writer without the decorator's lock is reported" with scenarios {
  code = """
    import asyncio
    import functools
    lock = asyncio.Lock()
    def serial(work):
        @functools.wraps(work)
        async def wrapper(*args, **kwargs):
            async with lock:
                return await work(*args, **kwargs)
        return wrapper
    @serial
    async def dispatch(parcel, courier):
        if parcel.courier is None:
            await plan_route(parcel)
            parcel.courier = courier
    async def cancel(parcel):
        parcel.courier = None
    """

  story = """
    app.py:12: parcel.courier may be stale by line 14

      Task A: dispatch                     | Task B: cancel
      -------------------------------------+-----------------------------------
      1. checks parcel.courier (line 12)   |
           if parcel.courier is None:      |
      2. pauses, holding lock (line 13)    |
           await plan_route(parcel)        |
                                           | 3. writes parcel.courier (line 16)
                                           |      parcel.courier = None
      4. writes, trusting step 1 (line 14) |
           parcel.courier = courier        |

      The lock doesn't help, since the tasks don't both hold the same one.

    1 stale check in 1 file.

    """

  expect_output(code, 1, story)
}
