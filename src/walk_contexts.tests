import ./samples { is_reported }

// `taking` holds LOCK around BODY. The check, the pause and the write are put in it and after it.
fn races_when(taking: Str, lock: Str, rival: Str, inside: Str, after: Str) -> Bool {
  is_reported(
    """
      from asyncio import Lock, Semaphore
      from contextlib import AsyncExitStack, ExitStack, asynccontextmanager
      ONE, OTHER, locks, pool = Lock(), Lock(), defaultdict(Lock), Semaphore(8)
      @asynccontextmanager
      async def _holding(lock):
       async with lock: yield
      class Guard:
       def __init__(self, inner): self.inner = inner
       async def __aenter__(self): await self.inner.acquire()
       async def __aexit__(self, *error): self.inner.release()
       def __enter__(self): self.inner.acquire()
       def __exit__(self, *error): self.inner.release()
      class Relay(Guard):
       async def __aenter__(self): return await self.inner.__aenter__()
       async def __aexit__(self, *error): await self.inner.__aexit__(*error)
      class GuardLock:
       def __init__(self, inner): self.inner = inner
       async def __aenter__(self): await self.inner.acquire()
       async def __aexit__(self, *error): self.inner.release()
      class Vague(Guard):
       async def __aexit__(self, *error): unlock(self.inner)
      async def _take(stack, lock): await stack.enter_async_context(lock)
      async def dispatch(parcel, user):
       {taking.replace("BODY", inside)}
       {after}
      async def cancel(parcel, user):
       async with {rival}: parcel.courier = None
      """.replace("LOCK", lock)
  )
}

fn expect_same_as_with(taking: Str) {
  lock =
    each("ONE", "parcel.lock", "user.lock", "locks[parcel.id]", "locks[user]", "pool", "Lock()")
  (inside, after) = each(
    ("assert not parcel.courier; send(await plan())", "pass"),
    ("assert not parcel.courier", "send(await plan())"),
    ("pass", "assert not parcel.courier; send(await plan())"),
  )

  rival = each(lock, "ONE")
  expect races_when(taking, lock, rival, inside, after)
    == races_when("async with LOCK: BODY", lock, rival, inside, after)
}

test "a lock on an exit stack protects just as it does in a with" {
  expect_same_as_with(
    each(
      "async with AsyncExitStack() as stack: await stack.enter_async_context(LOCK); BODY",
      "with ExitStack() as stack: stack.enter_context(LOCK); BODY",
      "stack = AsyncExitStack()\n async with stack: await _take(stack, LOCK); BODY",
      "async with AsyncExitStack() as stack: await stack.enter_async_context(_holding(LOCK)); BODY",
      "async with AsyncExitStack() as stack: await LOCK.acquire(); stack.callback(LOCK.release); BODY",
      "async with AsyncExitStack() as stack: await LOCK.acquire(); stack.push_async_exit(LOCK); BODY",
      "stack = AsyncExitStack(); await _take(stack, LOCK)\n try: BODY\n finally: await stack.aclose()",
      "async with AsyncExitStack() as outer:\n  async with AsyncExitStack() as inner: await _take(outer, LOCK)\n  BODY",
    )
  )
}

test "a lock that a stack may not have, or has let go of, protects nothing" {
  taking = each(
    "if careful(): await _take(stack, LOCK)",
    "await _take(stack, LOCK); await stack.aclose()",
    "await _take(stack, LOCK); await stack.pop_all().aclose()",
    "stack.enter_async_context(LOCK)",
    "async with AsyncExitStack() as inner: await _take(inner, LOCK)",
  )

  body = "assert not parcel.courier; send(await plan())"
  expect races_when(
    "async with AsyncExitStack() as stack:\n  {taking}\n  BODY",
    "ONE",
    "ONE",
    body,
    "pass",
  )
}

test "a lock that a class's __aenter__ takes protects just as it does in a with" {
  guard = each("Guard", "Relay", "GuardLock", "Vague")
  expect_same_as_with(
    each(
      "async with {guard}(LOCK): BODY",
      "async with AsyncExitStack() as stack: await stack.enter_async_context({guard}(LOCK)); BODY",
    )
  )
}

fn races_in_gate(enter: Str, exit: Str, gate: Str, inside: Str, after: Str) -> Bool {
  is_reported("""
    from asyncio import Lock
    class Gate:
     def __init__(self): self.inner = Lock()
     async def __aenter__(self):
      {enter}
     async def __aexit__(self, *error): {exit}
    class Bay:
     def __init__(self): self.gate = Gate()
    gate = Gate()
    async def park(bay, truck):
     {gate}: {inside}
     {after}
    """)
}

const acquiring = "await self.inner.acquire()"
const releasing = "self.inner.release()"
const parking = "assert not bay.truck; bay.truck = await reverse()"

test "a gate protects only if it takes its lock, and until it lets go" {
  expect not races_in_gate(acquiring, releasing, "async with gate", parking, "pass")
  expect races_in_gate(acquiring, releasing, "async with gate", "pass", parking)
  expect not races_in_gate(acquiring, "pass", "async with gate", "pass", parking)

  enter = each(
    "pass",
    "self.inner.acquire()",
    "if careful(): {acquiring}",
    "{acquiring}; {releasing}",
    "self.inner = Lock(); {acquiring}",
  )

  expect races_in_gate(enter, releasing, "async with gate", parking, "pass")
}

test "a gate protects only the data that goes with it" {
  (gate, protects) = each(
    ("async with bay.gate", true),
    ("async with truck.gate", false),
    ("async with Gate()", false),
    ("bay.gate = Gate()\n async with bay.gate", false),
  )

  expect protects != races_in_gate(acquiring, releasing, gate, parking, "pass")
}

test "leaving a gate is a pause only if it does more than let go" {
  exit = each(releasing, "{releasing}; await flush()")
  expect (exit != releasing)
    == races_in_gate(acquiring, exit, "async with gate", "assert not bay.truck", "bay.truck = 1")
}

test "two gates are one only if they're given one lock" {
  second = each("Gate(LOCK)", "Gate(Lock())")
  expect (second != "Gate(LOCK)") == is_reported("""
    from asyncio import Lock
    class Gate:
     def __init__(self, lock): self.lock = lock
     async def __aenter__(self): await self.lock.acquire()
     async def __aexit__(self, *error): self.lock.release()
    LOCK = Lock()
    north, south = Gate(LOCK), {second}
    async def park(bay):
     async with north:
      if bay.truck is None: send(await reverse())
    async def leave(bay):
     async with south: bay.truck = None
    """)
}

test "an exit stack's calls are actions, as other unread calls are" {
  call = each("pop_all()", "close()", "callback(undo)", "push(undo)", "enter_context(session())")
  expect is_reported("""
    from contextlib import ExitStack
    async def dispatch(parcel):
     with ExitStack() as stack:
      if parcel.courier is None:
       await sleep()
       stack.{call}
    def cancel(parcel): parcel.courier = None
    """)
}

test "two gates aren't one just because the same data picks both" {
  theirs = each("gates[sku]", "others[sku]", "shop.gate")
  expect (theirs != "gates[sku]") == is_reported("""
    class Gate:
     def __init__(self): self.inner = Lock()
     async def __aenter__(self): await self.inner.acquire()
     async def __aexit__(self, *error): self.inner.release()
    class Shop:
     def __init__(self): self.gate = Gate()
    gates, others = defaultdict(Gate), defaultdict(Gate)
    async def buy(shop: Shop, sku):
     async with gates[sku]:
      if shop.counts[sku]: send(await pay())
    async def recall(shop: Shop, sku):
     async with {theirs}: shop.counts[sku] = 0
    """)
}
