import ./samples { is_reported, mismatch }

test "what a context manager does after its yield comes after the body" {
  expect mismatch("""
    @contextmanager
    def claiming(parcel):
        if parcel.courier: raise Taken()  # R
        yield
        parcel.courier = 1  # W A
    async def dispatch(parcel):
        with claiming(parcel):
            await plan()  # P
    @asynccontextmanager
    async def confirmed(van):
        yield
        if van.driver: raise Taken()
    async def staff(van):
        if van.driver is None:
            async with confirmed(van):
                await hire()
            van.driver = 1
    """)
    == none
}

test "a manager that yields in a loop, or that catches an exception, hides nothing" {
  body = each("while True:\n        yield\n        break", "try: yield\n    except Busy: pass")
  expect mismatch("""
    @contextmanager
    def patiently():
        {body}
    async def dispatch(parcel):
        with patiently():
            look_up(parcel)
            if parcel.courier: return  # R
        parcel.courier = await plan()  # P W A
    """)
    == none
}

table Line | code: Str {
  checks   | "assert parcel.courier is None"
  pauses   | "await sleep()"  // Other calls are actions, but only in the function that checks.
  claims   | "parcel.courier = 1"
  prints   | "print()"
  returns  | "if done(): return"
  raises   | "if failed(): raise Failed()"
}

// What a manager does around INSIDE, which is its yield.
table Frame | code: Str {
  plain     | "BEFORE\nINSIDE\nAFTER"
  cleans_up | "BEFORE\ntry:\n INSIDE\nfinally:\n AFTER"
  locks     | "async with lock:\n BEFORE\n INSIDE\n AFTER"
  unlocks   | "async with lock:\n BEFORE\n INSIDE\nAFTER"
  acquires  | "await lock.acquire()\nBEFORE\ntry:\n INSIDE\nfinally:\n AFTER\n lock.release()"
  branches  | "if careful():\n async with lock:\n  BEFORE\n  INSIDE\nelse:\n INSIDE\nAFTER"
}

type Lines = List<Line> where it.size <= 3

fn written(lines: [Line]) -> Text { (["pass"] + lines.map(line => line.code)).join("\n") }

// Puts lines in the place of a word, at that word's depth.
fn put_in(outline: Str, word: Str, code: Str) -> Text {
  outline.lines()
    .map(line => line.replace(word, code.replace("\n", "\n" + line.trim_suffix(word))))
    .join("\n")
}

test "a context manager counts just as its code would if it were written out" (
  frame: Frame,
  first: Lines,
  before: Lines,
  body: Lines,
  after: Lines,
  last: Lines,
) {
  // A manager can't return before its yield. And a return from the body doesn't skip its end, as
  // it would if that were written out.
  (start, end) =
    (before.filter(line => line is not :returns), after.filter(line => line is not :returns))
  inside = written(body.filter(line => line is not :returns or frame is :cleans_up | :acquires))

  // Entering and leaving a manager that has no pause and no lock is taken to pause.
  padding: Lines = if frame is :plain | :cleans_up | :branches { [:pauses] } else { [] }
  outline =
    put_in(put_in(frame.code, "BEFORE", written(padding + start)), "AFTER", written(padding + end))

  task = put_in(
    put_in(
      """
        async def dispatch(parcel, lock):
         FIRST
         MIDDLE
         LAST
        """,
      "FIRST",
      written(first),
    ),
    "LAST",
    written(last),
  )
  manager = put_in(
    "@asynccontextmanager\nasync def _managed(parcel, lock):\n ALL\n",
    "ALL",
    outline.replace("INSIDE", "yield"),
  )
  managed =
    put_in(task, "MIDDLE", put_in("async with _managed(parcel, lock):\n BODY", "BODY", inside))
  expect is_reported("{manager}\n{managed}")
    == is_reported(put_in(task, "MIDDLE", put_in(outline, "INSIDE", inside)))
}

test "a variable that a loop changes doesn't keep its first value" {
  expect mismatch("""
    bays = [None] * 4
    async def unload():
        at = 0
        while at < 4:
            if bays[at] is not None:  # R
                await plan()  # P
                bays[at].open()  # A
            at += 1
    def leave(): bays[3] = None  # W
    async def chain(stops):
        last = None
        for stop in stops:
            if last and last.next is None:  # R
                last.next = await route(stop)  # P W A
            last = stop
    """)
    == none
}

test "a key is taken to be as it's written only if the loop leaves it alone" {
  header = each("while more():", "for step in steps:", "async for step in steps:")
  change = each("at += 1", "at = next_bay()", "at, left = next_bay()", "left += 1")
  around = each(
    "CHANGE",
    "if full(): CHANGE",
    "if full(): pass\n  else: CHANGE",
    "try: CHANGE\n  except Full: pass",
    "try: look()\n  except Full: CHANGE",
    "try: look()\n  finally: CHANGE",
    "with gate: CHANGE",
    "for _ in steps: CHANGE",
    "while full(): CHANGE",
  )

  code = """
    bays = dict()
    def leave(): del bays[3]
    async def unload(steps):
     at, left = 0, 0
     {header}
      if at in bays:
       await plan()
       bays[at].open()
      {around.replace("CHANGE", change)}
    """

  expect is_reported(code) == change.starts_with("at")
}

table Enclosure  | code: Str {
  branch         | "if strict():\n INSIDE"
  rounds         | "for _ in rules():\n INSIDE"
  context        | "with session:\n INSIDE"
  tried          | "try:\n look()\n INSIDE\nexcept Busy: pass"
  handler        | "try: look()\nexcept Busy:\n INSIDE"
  first_handler  | "try: look()\nexcept Busy:\n INSIDE\nexcept Gone: pass"
  otherwise      | "try: look()\nexcept Busy: pass\nelse:\n INSIDE"
  before_cleanup | "try:\n INSIDE\nfinally: look()"
  cleanup        | "try: look()\nfinally:\n INSIDE"
}

type Enclosures = List<Enclosure> where it.size <= 4

test "a check that returns guards what follows, whatever statements it's in" (
  enclosures: Enclosures,
) {
  var check = "if parcel.courier: return"
  for enclosure in enclosures { check = put_in(enclosure.code, "INSIDE", check) }

  code =
    put_in("async def dispatch(parcel):\n CHECK\n parcel.courier = await plan()", "CHECK", check)
  expect is_reported(code)
  expect not is_reported(code.replace(": return", ": pass"))
}

test "what follows a suppressed endless loop is checked" {
  expect mismatch("""
    from asyncio import CancelledError
    from contextlib import suppress
    async def serve(parcel):
        with suppress(CancelledError):
            while True:
                await tick()
        if parcel.courier is None:  # R
            parcel.courier = await plan()  # P W A
    """)
    == none
}

test "suppress catches just as `except: pass` does" (first: Lines, body: Lines, last: Lines) {
  // A check whose exception is caught guards nothing after a try, but a with keeps its guard.
  inside = written(body).replace(Line.checks.code, "if parcel.courier: return")
  for ending in [
    "pass",
    "while True: await sleep()",
    "raise Failed()",
    "abort(409)",
    "return load()",
  ] {
    task = put_in(
      put_in("async def dispatch(parcel):\n FIRST\n MIDDLE\n LAST", "FIRST", written(first)),
      "LAST",
      written(last),
    )

    // A try is taken to catch something even where nothing can raise. There, suppress does nothing.
    can_raise = ending != "pass" or body.any(line => line is :pauses | :returns | :raises)
    tried = if can_raise {
      put_in("try:\n BODY\n {ending}\nexcept Failed: pass", "BODY", inside)
    } else {
      copy inside
    }

    suppressed = put_in("with contextlib.suppress(Failed):\n BODY\n {ending}", "BODY", inside)
    for after in ["", "\n parcel.courier = 1", "\n if not parcel.van: parcel.van = await sleep()"] {
      expect is_reported(put_in(task, "MIDDLE", suppressed) + after)
        == is_reported(put_in(task, "MIDDLE", tried) + after)
    }
  }
}

test "suppress doesn't skip a body that can't raise" {
  expect not is_reported("""
    async def dispatch(parcel):
     assert parcel.courier is None
     with contextlib.suppress(Failed): parcel.courier = 1
     await sleep()
     parcel.courier = 1
    """)
}

table Move    | code: Str {
  waits       | "await self.filled.wait()"
  may_wait    | "if slow(): await sleep()"
  waits_often | "for _ in times(): await sleep()"
  times_out   | "try: await sleep()\nexcept TimeoutError: pass"
  waits_for   | "await self.changed.wait_for(self._has_any)"
  fills       | "self.items = [1]"
  may_fill    | "if lucky(): self.items = [1]"
  asks_again  | "if self.items: print()"
  prints      | "print()"
}

type Moves = List<Move> where it.size <= 3

table Sequel | code: Str                   | is_action: Bool {
  pops       | "self.items.pop()"          | true
  replaces   | "self.items = []"           | true
  looks      | "print(self.items[0])"      | true
  loops      | "for _ in self.items: pass" | true
  sends      | "send(self)"                | false
  counts     | "self.count = 1"            | false
}

table Fork  | code: Str {
  plain     | "if not self.items:\n BRANCH"
  otherwise | "if self.items: pass\nelse:\n BRANCH"
  later     | "if closed(): print()\nelif not self.items:\n BRANCH"
  outer     | "if not self.items:\n if patient():\n  BRANCH"
  flag      | "is_empty = not self.items\nif is_empty:\n BRANCH"
}

// Whether Pool.get is reported, whose other tasks only add items or clear them.
fn is_get_reported(body: Str) -> Bool {
  is_reported(
    put_in(
      """
        class Pool:
         def _has_any(self): return bool(self.items)
         def put(self, item): self.items.append(item)
         def close(self): self.items = None
         async def get(self):
          BODY
        """,
      "BODY",
      body,
    )
  )
}

test "after an if, a write or a look inside counts as it would at the end of the branch" (
  enclosures: Enclosures,
  fork: Fork,
  moves: Moves,
  sequel: Sequel,
) {
  branch = (["pass"] + moves.map(move => move.code)).join("\n")
  alone = put_in(fork.code, "BRANCH", branch)
  var enclosed = copy alone
  for enclosure in enclosures { enclosed = put_in(enclosure.code, "INSIDE", enclosed) }

  counted = if sequel.is_action { sequel.code } else { "pass" }
  expected = is_get_reported(put_in(fork.code, "BRANCH", "{branch}\n{counted}"))
  expect is_get_reported("{alone}\n{sequel.code}") == expected
  if expected { expect is_get_reported("{enclosed}\n{sequel.code}") }
}

test "a pause after an if doesn't count, unless the branch paused and left the fact open" {
  (branch, races) = each(
    ("print()", false),
    ("self.link = Link()", false),
    ("async with self.lock:\n    if self.link is None: self.link = await dial()", false),
    ("await self.opened.wait()", true),
  )

  expect races == is_reported("""
    class Client:
     async def close(self):
      async with self.lock: self.link = None
     async def send(self):
      if self.link is None:
       {branch}
      await sleep()
      print(self.link.name)
    """)
}

test "a wait in a helper counts for its caller, but not for another branch of a loop" {
  expect mismatch("""
    class Pool:
        async def _wait(self):
            if not self.items:  # R
                await self.filled.wait()  # P
        async def get(self):
            await self._wait()
            return self.items.pop()  # W A
    async def serve(parcel):
        while True:
            if asks(await receive()):
                if parcel.courier is None: await warn()
            else: parcel.courier = None
    """)
    == none
}

test "waiting for a predicate checks it again, however that's given" {
  predicate = each("lambda: self.items", "self._has_any", "lambda: self._has_any()")
  condition = each("self.lock", "self.changed")
  expect not is_get_reported(
    "if not self.items: await {condition}.wait_for({predicate})\nself.items.pop()"
  )
}

// Ways to leave if any of ITEMS matches, which is TEST.
table Hunt | code: Str {
  raises   | "for ITEMS:\n if TEST: raise Taken()"
  returns  | "for ITEMS:\n if TEST: return"
  asserts  | "for ITEMS: assert not TEST"
  aborts   | "for ITEMS:\n if TEST: abort(409)"
  skips    | "for ITEMS:\n if user.gone: continue\n if TEST: return"
  inverts  | "for ITEMS:\n if not TEST: continue\n raise Taken()"
  nests    | "for ITEMS:\n if TEST:\n  if strict(): return"
  keeps    | "for ITEMS:\n is_same = TEST\n if is_same: return"
  flags    | "taken = False\nfor ITEMS:\n if TEST: taken = True\nif taken: return"
  stops    | "taken = False\nfor ITEMS:\n if TEST:\n  taken = True\n  break\nif taken: return"
  finds    | "found = None\nfor ITEMS:\n if TEST: found = user\nif found is not None: return"
  folds    | "taken = False\nfor ITEMS: taken = taken or TEST\nif taken: return"
  ends     | "for ITEMS:\n if TEST: break\nelse: return"
  refuses  | "def vet(user):\n if TEST: raise Taken()\nfor ITEMS: vet(user)"
  answers  | "def is_taken():\n for ITEMS:\n  if TEST: return True\n return False\nif is_taken(): return"
}

// Whether register is reported, if it has these lines before and after its pause.
fn is_register_reported(first: Str, second: Str, rest: Str = "") -> Bool {
  outline = """
    users, admins = dict(), dict()
    def is_named(user, name):
     if user.name == name: return True
     return False
    async def register(name):
     FIRST
     await save(name)
     SECOND
     users[name] = User(name)
     announce()
    {rest}
    """

  is_reported(put_in(put_in(outline, "FIRST", first), "SECOND", second))
}

test "a search loop checks its container just as any() does, the first time or again" {
  (items, question) = each(
    ("user in users", "user.name == name"),
    ("user in list(users.values())", "is_named(user, name)"),
    ("key, user in users.items()", "matches(user, name)"),
  )

  by_loop = each(Hunt.all).code.replace("ITEMS", items).replace("TEST", question)
  by_any = "if any({question} for {items}): return"
  expect is_register_reported(by_loop, "pass")
  expect is_register_reported(by_any, by_loop.replace("users", "admins"))
  expect not is_register_reported(by_any, by_loop, "def rename(user): user.name = 1")
  expect not is_register_reported(by_loop, by_loop)
}

test "other loops aren't checks, the first time or again" {
  other = each(
    "for user in users: notify(user)",
    "for user in users:\n if user.name == name: notify(user)",
    "for user in users:\n if user.gone: continue\n notify(user)",
    "for user in users:\n if stopped(): break",
    "for user in users:\n if user.gone: continue\n notify(user)\n if stopped(): return",
    "for user in users:\n for _ in times():\n  if user.gone: break",
    "for user in users:\n try: assert user.name\n except AssertionError: pass",
    "for user in users:\n match user.name:\n  case 1: pass\n  case _: pass",
    "def greet(user):\n notify(user)\n assert user.name\nfor user in users: greet(user)",
    "count = 0\nfor user in users:\n if user.gone: count += 1\nif count: return",
    "seen = False\nfor user in users:\n if user.gone: seen = True\nprint(seen)",
  )

  expect not is_register_reported(other, "pass")
  expect is_register_reported("if name in users.values(): return", other)
}

test "a search loop's story starts at its for, whichever way the search comes out" {
  expect mismatch("""
    class Depot:
        async def open(self, key):
            for link in self.links:  # R
                if link.key == key: break
            else:
                self.links.append(await dial(key))  # P W A
        async def retire(self, key):
            for van in self.vans:  # R
                if van.key == key:
                    await van.park()  # P
                    return self.vans.pop()  # W A
        async def enroll(self, name):
            for team in self.teams:  # R
                for member in team.members:
                    if member.name == name: return
            self.teams.append(await form(name))  # P W A
    """)
    == none
}

test "a search may test what its last round read" {
  expect not is_reported("""
    async def scan(shelf):
     if shelf.size:
      await sleep()
      last = 0
      for box in shelf.boxes:
       if box.size == last: break
       last = shelf.size
    """)
}
