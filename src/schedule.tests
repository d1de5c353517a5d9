import ./samples { mismatch, unmarked }

// `count` can only race with itself, and `rest` says how it's run.
fn run_by(rest: Str, is_reported: Bool) -> Text? {
  marks = if is_reported { "# R P W A" } else { "" }
  mismatch(
    "import asyncio\ntotal = 0\nasync def count():\n  global total\n  total += await cost()  {marks}\n{rest}"
  )
}

test "a task that runs once doesn't race with itself" {
  rest = each(
    "asyncio.run(count())",
    "asyncio.get_event_loop().run_until_complete(count())",
    "async def main():\n  for _ in range(3): await count()\nasyncio.run(main())",
    "async def main():\n  global total\n  total = 5\n  await asyncio.gather(count(), other())",
  )

  expect run_by(rest, is_reported: false) == none
}

test "one that's started twice, in a loop or from outside does" {
  rest = each(
    "",
    "async def main(): await asyncio.gather(count(), count())",
    "async def main(): await asyncio.gather(*[count() for _ in range(3)])",
    "async def main():\n  while True: asyncio.create_task(count())",
    "async def main():\n  await count()\n  await asyncio.start_server(count)",
    "def on_message(): asyncio.create_task(count())",
    "async def again(rest):\n  asyncio.create_task(again([rest]))\n  asyncio.create_task(count())",
  )

  expect run_by(rest, is_reported: true) == none
}

fn passing(second_lock: Str) -> Text {
  """
    import asyncio
    async def fill(cache, guard):
        async with guard:
            if 1 not in cache:  # R
                cache[1] = await load()  # P A
    async def evict(entries, latch):
        async with latch: entries.clear()  # W
    async def main():
        data, first, second = dict(), asyncio.Lock(), asyncio.Lock()
        await asyncio.gather(fill(data, first), evict(data, {second_lock}))
    asyncio.run(main())
    """
}

test "data and locks are followed into the tasks that are given them" {
  expect mismatch(passing("second")) == none
  expect mismatch(passing("asyncio.Lock()")) == none
  expect mismatch(unmarked(passing("first"))) == none
}

test "main can race with a task that it started, over an object that it made" {
  expect mismatch("""
    class Parcel: pass
    async def main():
        parcel = Parcel()
        parcel.courier = None
        async def cancel(): parcel.courier = 0  # W
        create_task(cancel())
        if parcel.courier is None:  # R
            parcel.courier = await plan()  # P A
    """)
    == none
}

test "an object's one worker races with another object's only over what they share" {
  expect mismatch("""
    class Worker:
        def __init__(self, parcels):
            self.parcels, self.done = parcels, 0
            create_task(self.work())
        async def work(self):
            self.done += await cost()
            for parcel in self.parcels:
                if not parcel.courier:  # R
                    parcel.courier = await plan()  # P W A
    """)
    == none
}

test "a worker that checks another object races with that object's worker" {
  expect mismatch("""
    class Worker:
        def __init__(self):
            self.busy, self.peer = False, None
            create_task(self.work())
        async def work(self):
            self.busy = await poll()  # W
            if not self.peer.busy:  # R
                await plan()  # P
                hand_over(self.peer)  # A
    """)
    == none
}

test "a task that's started under a lock doesn't hold it" {
  expect mismatch("""
    async def cancel(parcel): parcel.courier = None  # W
    async def dispatch(parcel, lock):
        async with lock:
            create_task(cancel(parcel))
            if parcel.courier:  # R
                await plan()  # P
                send(parcel)  # A
    """)
    == none
}
