import server/scenarios
import ./main { expect_output }
import ./outlines { Line, Lines, put_in, written }
import ./samples { is_reported, mismatch }

// `taking` holds LOCK around BODY. The check, the pause and the write are put in it and after it.
fn races_when(taking: Str, lock: Str, rival: Str, inside: Str, after: Str) -> Bool {
  is_reported(
    """
      from asyncio import Lock, Semaphore
      from contextlib import AsyncExitStack, ExitStack, asynccontextmanager
      ONE, OTHER, locks, pool = Lock(), Lock(), defaultdict(Lock), Semaphore(8)
      @asynccontextmanager
      async def _holding(lock):
       async with lock: yield
      class Guard:
       def __init__(self, inner): self.inner = inner
       async def __aenter__(self): await self.inner.acquire()
       async def __aexit__(self, *error): self.inner.release()
       def __enter__(self): self.inner.acquire()
       def __exit__(self, *error): self.inner.release()
      class Relay(Guard):
       async def __aenter__(self): return await self.inner.__aenter__()
       async def __aexit__(self, *error): await self.inner.__aexit__(*error)
      class GuardLock:
       def __init__(self, inner): self.inner = inner
       async def __aenter__(self): await self.inner.acquire()
       async def __aexit__(self, *error): self.inner.release()
      class Vague(Guard):
       async def __aexit__(self, *error): unlock(self.inner)
      async def _take(stack, lock): await stack.enter_async_context(lock)
      async def dispatch(parcel, user):
       {taking.replace("BODY", inside)}
       {after}
      async def cancel(parcel, user):
       async with {rival}: parcel.courier = None
      """.replace("LOCK", lock)
  )
}

fn expect_same_as_with(taking: Str) {
  lock =
    each("ONE", "parcel.lock", "user.lock", "locks[parcel.id]", "locks[user]", "pool", "Lock()")
  (inside, after) = each(
    ("assert not parcel.courier; send(await plan())", "pass"),
    ("assert not parcel.courier", "send(await plan())"),
    ("pass", "assert not parcel.courier; send(await plan())"),
  )

  rival = each(lock, "ONE")
  expect races_when(taking, lock, rival, inside, after)
    == races_when("async with LOCK: BODY", lock, rival, inside, after)
}

test "a lock on an exit stack protects just as it does in a with" {
  expect_same_as_with(
    each(
      "async with AsyncExitStack() as stack: await stack.enter_async_context(LOCK); BODY",
      "with ExitStack() as stack: stack.enter_context(LOCK); BODY",
      "stack = AsyncExitStack()\n async with stack: await _take(stack, LOCK); BODY",
      "async with AsyncExitStack() as stack: await stack.enter_async_context(_holding(LOCK)); BODY",
      "async with AsyncExitStack() as stack: await LOCK.acquire(); stack.callback(LOCK.release); BODY",
      "async with AsyncExitStack() as stack: await LOCK.acquire(); stack.push_async_exit(LOCK); BODY",
      "stack = AsyncExitStack(); await _take(stack, LOCK)\n try: BODY\n finally: await stack.aclose()",
      "async with AsyncExitStack() as outer:\n  async with AsyncExitStack() as inner: await _take(outer, LOCK)\n  BODY",
    )
  )
}

test "a lock that a stack may not have, or has let go of, protects nothing" {
  taking = each(
    "if careful(): await _take(stack, LOCK)",
    "await _take(stack, LOCK); await stack.aclose()",
    "await _take(stack, LOCK); await stack.pop_all().aclose()",
    "stack.enter_async_context(LOCK)",
    "async with AsyncExitStack() as inner: await _take(inner, LOCK)",
  )

  body = "assert not parcel.courier; send(await plan())"
  expect races_when(
    "async with AsyncExitStack() as stack:\n  {taking}\n  BODY",
    "ONE",
    "ONE",
    body,
    "pass",
  )
}

test "a lock that a class's __aenter__ takes protects just as it does in a with" {
  guard = each("Guard", "Relay", "GuardLock", "Vague")
  expect_same_as_with(
    each(
      "async with {guard}(LOCK): BODY",
      "async with AsyncExitStack() as stack: await stack.enter_async_context({guard}(LOCK)); BODY",
    )
  )
}

test "an exit stack's calls are actions, as other unread calls are" {
  call = each("pop_all()", "close()", "callback(undo)", "push(undo)", "enter_context(session())")
  expect is_reported("""
    from contextlib import ExitStack
    async def dispatch(parcel):
     with ExitStack() as stack:
      if parcel.courier is None:
       await sleep()
       stack.{call}
    def cancel(parcel): parcel.courier = None
    """)
}

test "what follows a suppressed endless loop is checked" {
  expect mismatch("""
    from asyncio import CancelledError
    from contextlib import suppress
    async def serve(parcel):
        with suppress(CancelledError):
            while True:
                await tick()
        if parcel.courier is None:  # R
            parcel.courier = await plan()  # P W A
    """)
    == none
}

test "suppress catches just as `except: pass` does" (first: Lines, body: Lines, last: Lines) {
  // A check whose exception is caught guards nothing after a try, but a with keeps its guard.
  inside = written(body).replace(Line.checks.code, "if parcel.courier: return")
  for ending in [
    "pass",
    "while True: await sleep()",
    "raise Failed()",
    "abort(409)",
    "return load()",
  ] {
    task = put_in(
      put_in("async def dispatch(parcel):\n FIRST\n MIDDLE\n LAST", "FIRST", written(first)),
      "LAST",
      written(last),
    )

    // A try is taken to catch something even where nothing can raise. There, suppress does nothing.
    can_raise = ending != "pass" or body.any(line => line is :pauses | :returns | :raises)
    tried = if can_raise {
      put_in("try:\n BODY\n {ending}\nexcept Failed: pass", "BODY", inside)
    } else {
      copy inside
    }

    suppressed = put_in("with contextlib.suppress(Failed):\n BODY\n {ending}", "BODY", inside)
    for after in ["", "\n parcel.courier = 1", "\n if not parcel.van: parcel.van = await sleep()"] {
      expect is_reported(put_in(task, "MIDDLE", suppressed) + after)
        == is_reported(put_in(task, "MIDDLE", tried) + after)
    }
  }
}

test "suppress doesn't skip a body that can't raise" {
  expect not is_reported("""
    async def dispatch(parcel):
     assert parcel.courier is None
     with contextlib.suppress(Failed): parcel.courier = 1
     await sleep()
     parcel.courier = 1
    """)
}

test "a lock protects through an exit stack" with scenarios {
  code = """
    import asyncio
    from contextlib import AsyncExitStack
    seat_lock = asyncio.Lock()
    async def book(seat, guest):
        async with AsyncExitStack() as stack:
            await stack.enter_async_context(seat_lock)
            if seat.holder is None:
                await pay(guest)
                seat.holder = guest
    """

  expect_output(code, 0, "No stale checks in 1 file.\n")
}
