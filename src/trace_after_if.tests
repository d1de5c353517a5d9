import server/scenarios
import ./main { expect_output }
import ./outlines { Enclosures, put_in }
import ./samples { is_reported, mismatch }

table Move    | code: Str {
  waits       | "await self.filled.wait()"
  may_wait    | "if slow(): await sleep()"
  waits_often | "for _ in times(): await sleep()"
  times_out   | "try: await sleep()\nexcept TimeoutError: pass"
  waits_for   | "await self.changed.wait_for(self._has_any)"
  fills       | "self.items = [1]"
  may_fill    | "if lucky(): self.items = [1]"
  asks_again  | "if self.items: print()"
  prints      | "print()"
}

type Moves = List<Move> where it.size <= 3

table Sequel | code: Str                   | is_action: Bool {
  pops       | "self.items.pop()"          | true
  replaces   | "self.items = []"           | true
  looks      | "print(self.items[0])"      | true
  loops      | "for _ in self.items: pass" | true
  sends      | "send(self)"                | false
  counts     | "self.count = 1"            | false
}

table Fork  | code: Str {
  plain     | "if not self.items:\n BRANCH"
  otherwise | "if self.items: pass\nelse:\n BRANCH"
  later     | "if closed(): print()\nelif not self.items:\n BRANCH"
  outer     | "if not self.items:\n if patient():\n  BRANCH"
  flag      | "is_empty = not self.items\nif is_empty:\n BRANCH"
}

// Whether Pool.get is reported, whose other tasks only add items or clear them.
fn is_get_reported(body: Str) -> Bool {
  is_reported(
    put_in(
      """
        class Pool:
         def _has_any(self): return bool(self.items)
         def put(self, item): self.items.append(item)
         def close(self): self.items = None
         async def get(self):
          BODY
        """,
      "BODY",
      body,
    )
  )
}

test "after an if, a write or a look inside counts as it would at the end of the branch" (
  enclosures: Enclosures,
  fork: Fork,
  moves: Moves,
  sequel: Sequel,
) {
  branch = (["pass"] + moves.map(move => move.code)).join("\n")
  alone = put_in(fork.code, "BRANCH", branch)
  var enclosed = copy alone
  for enclosure in enclosures { enclosed = put_in(enclosure.code, "INSIDE", enclosed) }

  counted = if sequel.is_action { sequel.code } else { "pass" }
  expected = is_get_reported(put_in(fork.code, "BRANCH", "{branch}\n{counted}"))
  expect is_get_reported("{alone}\n{sequel.code}") == expected
  if expected { expect is_get_reported("{enclosed}\n{sequel.code}") }
}

test "a pause after an if doesn't count, unless the branch paused and left the fact open" {
  (branch, races) = each(
    ("print()", false),
    ("self.link = Link()", false),
    ("async with self.lock:\n    if self.link is None: self.link = await dial()", false),
    ("await self.opened.wait()", true),
  )

  expect races == is_reported("""
    class Client:
     async def close(self):
      async with self.lock: self.link = None
     async def send(self):
      if self.link is None:
       {branch}
      await sleep()
      print(self.link.name)
    """)
}

test "a wait in a helper counts for its caller, but not for another branch of a loop" {
  expect mismatch("""
    class Pool:
        async def _wait(self):
            if not self.items:  # R
                await self.filled.wait()  # P
        async def get(self):
            await self._wait()
            return self.items.pop()  # W A
    async def serve(parcel):
        while True:
            if asks(await receive()):
                if parcel.courier is None: await warn()
            else: parcel.courier = None
    """)
    == none
}

test "waiting for a predicate checks it again, however that's given" {
  predicate = each("lambda: self.items", "self._has_any", "lambda: self._has_any()")
  condition = each("self.lock", "self.changed")
  expect not is_get_reported(
    "if not self.items: await {condition}.wait_for({predicate})\nself.items.pop()"
  )
}

test "an action after an if counts if the branch paused" with scenarios {
  code = """
    class Pool:
        async def get(self):
            if not self.items:
                await self.filled.wait()
            return self.items.pop()
        async def get_spare(self):
            while not self.spares:
                await self.filled.wait()
            return self.spares.pop()
    async def reassign(parcel, courier):
        if parcel.courier is not None:
            await recall(parcel)
        parcel.courier = courier
    async def ship(parcel):
        if parcel.courier is None:
            await warn_depot()
        send(parcel)
    """

  stdout = """
    app.py:3: self.items may be stale by line 5

      Task A: Pool.get                    | Task B: Pool.get, a second run
      ------------------------------------+-------------------------------
      1. checks self.items (line 3)       |
           if not self.items:             |
      2. pauses (line 4)                  |
           await self.filled.wait()       |
                                          | 3. writes self.items (line 5)
                                          |      return self.items.pop()
      4. writes, trusting step 1 (line 5) |
           return self.items.pop()        |

    app.py:11: parcel.courier may be stale by line 13

      Task A: reassign                     | Task B: reassign, a second run
      -------------------------------------+-----------------------------------
      1. checks parcel.courier (line 11)   |
           if parcel.courier is not None:  |
      2. pauses (line 12)                  |
           await recall(parcel)            |
                                           | 3. writes parcel.courier (line 13)
                                           |      parcel.courier = courier
      4. writes, trusting step 1 (line 13) |
           parcel.courier = courier        |

    2 stale checks in 1 file.

    """

  expect_output(code, 1, stdout)
}
