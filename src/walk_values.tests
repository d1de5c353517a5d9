import server/scenarios
import ./main { expect_output }
import ./samples { is_reported, mismatch }

test "an operand of `or` is a check of what comes after it" {
  expect mismatch("""
    async def _connect(pool):
        link = await dial()  # P
        pool.link = link  # W A
    async def ensure(pool):
        return pool.link or await _connect(pool)  # R
    """)
    == none
}

test "each way of writing a condition lets through just what an `if` does" {
  form = each(
    "if not CHECK: STEP",
    "CHECK or STEP",
    "not CHECK and STEP",
    "done = paused() or CHECK or STEP",
    "done = not CHECK and ready() and STEP",
    "done = None if CHECK else STEP",
    "if not CHECK and STEP: pass",
  )

  // Only the branch of a statement is relied on by what comes after it.
  (step, after, races) = each(
    ("await _claim(parcel)", "pass", true),
    ("await _claim_if_free(parcel)", "pass", false),
    ("await plan()", "parcel.courier = 1", form.ends_with(": STEP")),
  )

  expect is_reported("""
    async def _claim(parcel): parcel.courier = await plan()
    async def _claim_if_free(parcel):
        await plan()
        if not parcel.courier: parcel.courier = 1
    async def dispatch(parcel):
        {form.replace("CHECK", "parcel.courier").replace("STEP", step)}
        {after}
    """)
    == races
}

test "asking a dict's keys is a second check" {
  expect not is_reported("""
    routes = dict()
    async def route(zone):
        if zone not in routes:
            found = await plan(zone)
            if zone not in routes.keys(): routes[zone] = found
    """)
}

fn asking(key: Str) -> Text {
  each(
    "{key} in routes",
    "{key} in routes.keys()",
    "{key} in list(routes)",
    "{key} in set(routes.keys())",
    "routes.get({key})",
  )
}

test "any way of asking for a key is a second check of any other, for the same key" {
  key = each("zone", "other")
  expect is_reported("""
    routes = dict()
    async def route(zone, other):
        if {asking("zone")}: return
        found = await plan(zone)
        if {asking(key)}: return
        routes[zone] = found
    """)
    == (key != "zone")
}

fn each_use() -> Text {
  each(
    "await WORK",
    "await asyncio.wait_for(WORK, 5)",
    "if await WORK: print()",
    "with WORK: pass",
    "async with WORK as entered: pass",
    "for part in WORK: pass",
    "async for part in WORK: pass",
    "for key, part in WORK.items(): pass",
    "for at, part in enumerate(list(WORK)): pass",
    "print([part.size for part in WORK])",
  )
}

test "awaiting, entering or looping over what was checked races just with replacing it" {
  (work, check) = (each("self.work", "self.jobs[key]"), each("WORK", "WORK is not None"))
  (rival, replaces) = each(
    ("WORK = None", true),
    ("del WORK", true),
    ("WORK.append(1)", false),
    ("WORK.size = 1", false),
  )
  expect replaces == is_reported(
    """
      import asyncio
      class Worker:
        async def stop(self, key):
          if {check}:
            await flush()
            {each_use()}
        def reset(self, key): {rival}
      """.replace("WORK", work)
  )
}

test "using a copy from before the pause, or what was checked again, is safe" {
  (between, used) =
    each(("pass", "kept"), ("if not self.work: return", "self.work"), ("pass", "self.other"))
  expect not is_reported("""
    import asyncio
    class Worker:
      async def stop(self):
        kept = self.work
        if self.work:
          await flush()
          {between}
          {each_use().replace("WORK", used)}
      def reset(self): self.work = self.other = None
    """)
}

test "a loop's story names the write that replaces its container, and is told once" {
  expect mismatch("""
    class Worker:
      async def drain(self):
        if self.jobs:  # R
          await flush()  # P
          for job in self.jobs:  # A
            self.send(job)
      def add(self, job): self.jobs.append(job)
      def reset(self): self.jobs = None  # W
      async def notify(self):
        if self.peers:  # R
          await flush()  # P
          for peer in self.peers:
            self.send(peer)  # A
      def join(self, peer): self.peers.append(peer)  # W
    """)
    == none
}

test "awaiting what was checked uses it" with scenarios {
  code = """
    class Worker:
        async def stop(self):
            if self.task is not None:
                await flush()
                await self.task
        async def reset(self):
            self.task = None
    """

  story = """
    app.py:3: self.task may be stale by line 5

      Task A: Worker.stop                  | Task B: Worker.reset
      -------------------------------------+-----------------------------
      1. checks self.task (line 3)         |
           if self.task is not None:       |
      2. pauses (line 4)                   |
           await flush()                   |
                                           | 3. writes self.task (line 7)
                                           |      self.task = None
      4. uses it, trusting step 1 (line 5) |
           await self.task                 |

    1 stale check in 1 file.

    """

  expect_output(code, 1, story)
}
