import ./samples { is_reported }

// `taking` holds LOCK around BODY. The check, the pause and the write are put in it and after it.
fn races_when(taking: Str, lock: Str, rival: Str, inside: Str, after: Str) -> Bool {
  is_reported(
    """
      from asyncio import Lock, Semaphore
      from contextlib import AsyncExitStack, ExitStack, asynccontextmanager
      ONE, OTHER, locks, pool = Lock(), Lock(), defaultdict(Lock), Semaphore(8)
      @asynccontextmanager
      async def _holding(lock):
       async with lock: yield
      async def _take(stack, lock): await stack.enter_async_context(lock)
      async def dispatch(parcel, user):
       {taking.replace("BODY", inside)}
       {after}
      async def cancel(parcel, user):
       async with {rival}: parcel.courier = None
      """.replace("LOCK", lock)
  )
}

fn expect_same_as_with(taking: Str) {
  lock =
    each("ONE", "parcel.lock", "user.lock", "locks[parcel.id]", "locks[user]", "pool", "Lock()")
  (inside, after) = each(
    ("assert not parcel.courier; send(await plan())", "pass"),
    ("assert not parcel.courier", "send(await plan())"),
    ("pass", "assert not parcel.courier; send(await plan())"),
  )

  rival = each(lock, "ONE")
  expect races_when(taking, lock, rival, inside, after)
    == races_when("async with LOCK: BODY", lock, rival, inside, after)
}

test "a lock on an exit stack protects just as it does in a with" {
  expect_same_as_with(
    each(
      "async with AsyncExitStack() as stack: await stack.enter_async_context(LOCK); BODY",
      "with ExitStack() as stack: stack.enter_context(LOCK); BODY",
      "stack = AsyncExitStack()\n async with stack: await _take(stack, LOCK); BODY",
      "async with AsyncExitStack() as stack: await stack.enter_async_context(_holding(LOCK)); BODY",
      "async with AsyncExitStack() as stack: await LOCK.acquire(); stack.callback(LOCK.release); BODY",
      "async with AsyncExitStack() as stack: await LOCK.acquire(); stack.push_async_exit(LOCK); BODY",
      "stack = AsyncExitStack(); await _take(stack, LOCK)\n try: BODY\n finally: await stack.aclose()",
      "async with AsyncExitStack() as outer:\n  async with AsyncExitStack() as inner: await _take(outer, LOCK)\n  BODY",
    )
  )
}

test "a lock that a stack may not have, or has let go of, protects nothing" {
  taking = each(
    "if careful(): await _take(stack, LOCK)",
    "await _take(stack, LOCK); await stack.aclose()",
    "await _take(stack, LOCK); await stack.pop_all().aclose()",
    "stack.enter_async_context(LOCK)",
    "async with AsyncExitStack() as inner: await _take(inner, LOCK)",
  )

  body = "assert not parcel.courier; send(await plan())"
  expect races_when(
    "async with AsyncExitStack() as stack:\n  {taking}\n  BODY",
    "ONE",
    "ONE",
    body,
    "pass",
  )
}
