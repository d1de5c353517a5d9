import server/scenarios
import ./main { expect_output }
import ./samples { is_reported, mismatch, unmarked }

test "the read, the pause and the action may each be in a helper" {
  check = each("parcel.is_free()", "parcel.free", "is_free(item=parcel)")
  expect mismatch("""
    class Parcel:
        def is_free(self): return self.courier is None  # R
        @property
        def free(self): return self.is_free()
        def assign(self, courier): self.courier = courier  # W A
    def is_free(item): return item.free
    async def route():
        await plan()  # P
    async def dispatch(parcel):
        if {check}:
            await route()
            parcel.assign(1)
    """)
    == none
}

test "a helper can make the second check, even if it may return early" {
  again =
    each("if not is_free(parcel): return", "ensure_free(parcel)", "assert await still_free(parcel)")
  expect mismatch("""
    def is_free(parcel):
        if parcel.lost: return False
        return parcel.courier is None
    def ensure_free(parcel):
        if parcel.courier: raise Taken()
    async def still_free(parcel): return is_free(parcel)
    async def dispatch(parcel):
        if is_free(parcel):
            await plan()
            {again}
            parcel.courier = 1
    """)
    == none
}

test "a helper that claims the parcel settles the check" {
  expect mismatch("""
    async def try_claim(parcel):
        if parcel.courier: return False
        parcel.courier = 1
        return True
    async def deliver(parcel):
        if await try_claim(parcel):
            await drive()
            parcel.courier = None
    """)
    == none
}

// `caller` is one more method of a class whose other writer holds the lock.
fn with_caller(caller: Str) -> Text {
  """
    class Base:
        def __init__(self): self.gate = asyncio.Lock()
        @asynccontextmanager
        async def exclusive(self):
            async with self.gate:
                yield
        async def _set(self, parcel): parcel.courier = 1  # W
    class Depot(Base):
        async def dispatch(self, parcel):
            async with self.exclusive():
                if parcel.courier is None:  # R
                    await plan()  # P
                    send(parcel)  # A
        async def cancel(self, parcel):
            async with self.gate: await asyncio.wait_for(super()._set(parcel), 5)
        {caller}
    import asyncio
    """
}

test "a helper holds its caller's lock, if every caller does" {
  expect mismatch(unmarked(with_caller("pass"))) == none
  expect mismatch(with_caller("async def rush(self, parcel): await self._set(parcel)")) == none
  expect mismatch(with_caller("def later(self, bus): bus.subscribe(self._set)")) == none
}

test "a condition's predicate is a second check" {
  expect mismatch("""
    async def take(shelf):
        async with shelf.lock:
            if not shelf.count:
                await shelf.lock.wait_for(lambda: shelf.count)
                shelf.count -= 1
    """)
    == none
}

test "a test of a method doesn't hide it, and nor does recursion" {
  expect mismatch("""
    class Depot:
        async def open(self):
            if not self.link:  # R
                self.link = await connect()  # P W A
    async def test_open(): await Depot().open()
    async def ping(van):
        if not van.driver:  # R
            await pong(van)
            van.driver = 1  # W A
    async def pong(van):
        await ping(van)  # P
    """)
    == none
}

test "shared data is followed through a setter, and through a new object" {
  expect mismatch("""
    class Van:
        @property
        def driver(self): return self._driver  # R
        @driver.setter
        def driver(self, name): self._driver = name  # W A
    class _Job:
        def __init__(self, van): self.van = van
        async def _run(self):
            if not self.van.driver: self.van.driver = await hire()  # P
    async def staff(van: Van): await _Job(van)._run()
    """)
    == none
}

test "a check that's only remotely behind a call isn't relied on by it" {
  expect mismatch("""
    class Client:
        def configure(self): self.debug, self.closed = True, True
        def _ensure_open(self):
            if self.closed: raise Closed()
        async def _resolve(self, host):
            self._ensure_open()
            return await lookup(host, self.debug)
        async def connect(self, host):
            address = await self._resolve(host)
            if address: self.address = address
    """)
    == none
}

test "a helper's answer, or its refusal, is relied on by its caller" {
  check = each("ensure_free(parcel)", "assert is_free(parcel)")
  helper = if check.starts_with("assert") {
    "def is_free(parcel):\n  if parcel.courier: return False  # R\n  return True"
  } else {
    "def ensure_free(parcel):\n  if parcel.courier: raise Taken()  # R"
  }

  expect mismatch("""
    {helper}
    def assign(parcel): parcel.courier = 1  # W
    async def dispatch(parcel):
        {check}
        await plan()  # P
        send(parcel)  # A
    """)
    == none
}

test "a write of the field relies on any value that was worked out from it" {
  expect mismatch("""
    async def dispatch(parcel):
        if await is_stand_in(parcel.courier):  # R P
            parcel.courier = 1  # W A
    async def renew(login):
        login.token = await refresh(login.token)  # R P W A
    """)
    == none
}

test "a helper's refusal guards what follows, even from inside a branch or a loop" {
  around = each("if not force:", "for _ in force:")
  expect mismatch("""
    def ensure_free(parcel):
        if parcel.courier: raise Taken()  # R
    async def dispatch(parcel, force):
        {around} ensure_free(parcel)
        parcel.courier = await plan()  # P W A
    """)
    == none
}

test "a constructor doesn't compete, even once it has handed out its object" {
  expect mismatch("""
    class Link:
        def __init__(self, bus):
            bus.on_open = lambda: self.greet()
            self.peer = None
        async def greet(self):
            if self.peer:
                await ready()
                self.peer.send()
    async def accept(bus):
        await ready()
        Link(bus)
    """)
    == none
}

test "a helper that's called again in a loop starts with fresh variables" {
  expect mismatch("""
    def cut(link): link.next = None
    def walk(node):
        while node:
            visit(node)
            node = node.next
    async def poll(first):
        while True:
            walk(first)
            await tick()
    """)
    == none
}

// Ways for one helper to hand a check on to the next, which is `inner`.
table Layer | body: Str {
  calls     | "await inner(parcel)"
  returns   | "return await inner(parcel)"
  branches  | "if strict(): await inner(parcel)"
  loops     | "for _ in rules(): await inner(parcel)"
  skips     | "if lenient(): return\n  await inner(parcel)"
  leaves    | "await inner(parcel)\n  if done(): return\n  log(parcel)"
  cleans_up | "try: await inner(parcel)\n  finally: log(parcel)"
  reraises  | "try: await inner(parcel)\n  except Taken: raise Refused()"
}

table Refusal  | body: Str {
  raises       | "if parcel.courier: raise Taken()"
  asserts      | "assert not parcel.courier"
  returns_free | "if not parcel.courier: return\n  raise Taken()"
  may_skip     | "if forced(): return\n  if parcel.courier: raise Taken()"
  nests        | "if forced(): return\n  if parcel.courier:\n    if strict(): raise Taken()"
  waits        | "if forced(): return\n  while parcel.courier: await tick()"
}

type Layers = List<Layer> where it.size <= 8

// Defines `name`, which makes the check under all the layers.
fn helpers(name: Str, refusal: Refusal, layers: [Layer]) -> Text {
  var code = "async def {name}(parcel):\n  "
  for level, layer in layers {
    inner = "{name}{level}"
    code.add("{layer.body.replace("inner", inner)}\nasync def {inner}(parcel):\n  ")
  }

  code + refusal.body
}

test "a check is found, and a second one counts, whatever helpers it's in" (
  refusal: Refusal,
  first: Layers,
  second: Layers,
) {
  certain = second.filter(layer => layer is :calls | :returns | :leaves | :cleans_up | :reraises)
  code = """
    {helpers("validate", refusal, first)}
    {helpers("confirm", :raises, certain)}
    async def dispatch(parcel):
      await validate(parcel)
      await plan()
      pass
      parcel.courier = 1
    """

  expect is_reported(code)
  expect not is_reported(code.replace("pass", "await confirm(parcel)"))
}

fn after_validating(validate: Str, check: Str, action: Str) -> Bool {
  is_reported("""
    def ensure_free(parcel):
      if parcel.courier: raise Taken()
    def vet(parcel): ensure_free(parcel)
    def validate(parcel):
      {validate}
    def cancel(parcel): parcel.courier = None
    async def dispatch(parcel):
      {check}
      await plan()
      {action}
    """)
}

test "a distant check is relied on by a write of its field, unless its refusal is ignored" {
  (asks, claims) = ("assert validate(parcel)", "parcel.courier = 1")
  answers = "try: vet(parcel)\n  except Taken: return False\n  return True"
  expect after_validating(answers, asks, claims)
  expect not after_validating(answers, "validate(parcel)", claims)
  expect not after_validating("try: vet(parcel)\n  except Taken: pass", "validate(parcel)", claims)
  expect not after_validating(
    "if parcel.courier: return\n  log(parcel)",
    "validate(parcel)",
    claims,
  )
  expect not after_validating("vet(parcel)", "validate(parcel)", "send(parcel)")
}

test "a plain function that runs the event loop keeps a distant check too" {
  expect mismatch("""
    def ensure_free(parcel):
      if parcel.courier: raise Taken()  # R
    def validate(parcel): ensure_free(parcel)
    def cancel(parcel): parcel.courier = None  # W
    def dispatch(parcel, loop):
      validate(parcel)
      loop.run_until_complete(plan())  # P
      parcel.courier = 1  # A
    """)
    == none
}

test "an abstract method doesn't hide the rest of its caller" {
  expect mismatch("""
    class Depot:
        def vet(self, parcel): raise NotImplementedError
        @property
        def url(self): raise NotImplementedError
        async def dispatch(self, parcel):
            self.vet(parcel)
            if parcel.courier is None:  # R
                parcel.courier = await plan()  # P W A
        async def connect(self):
            if self.link is None:  # R
                self.link = await dial(self.url)  # P W A
    class North(Depot):
        url = "north"
        def vet(self, parcel): pass
    """)
    == none
}

// Moving code into a subclass's override of an abstract method doesn't change what the task does.
test "an override counts just as a plain helper does" {
  stub = each(
    "STUB raise NotImplementedError",
    "STUB why = 'abstract'; raise NotImplementedError(why)",
    "STUB log('abstract'); raise NotImplementedError",
    "STUB raise TypeError('not for this depot')",
    "@abstractmethod\n    STUB ...",
  )

  (def, call) = each(("def", "self.hook(parcel)"), ("async def", "await self.hook(parcel)"))
  (check, claim_it) = ("assert parcel.courier is None", "parcel.courier = 1")
  (body, lines, races) = each(
    ("pass", "HOOK; {check}; await plan(); {claim_it}", true),
    (check, "HOOK; await plan(); {claim_it}", true),
    (claim_it, "{check}; await plan(); HOOK", true),
    (check, "{check}; await plan(); HOOK; {claim_it}", false),
    (claim_it, "async with self.lock: {check}; await plan(); HOOK", false),
  )

  header = "{def} hook(self, parcel):"
  depot = """
    class Depot:
        async def dispatch(self, parcel):
            {lines.replace("HOOK", call)}
    """

  expect is_reported("{depot}\n    {header} {body}") == races
  expect is_reported("""
    {depot}
        {stub.replace("STUB", header)}
    class North(Depot):
        {header} {body}
    class South(Depot):
        {header} {body}
    """)
    == races
}

test "each override has its own class's fields" {
  expect mismatch("""
    class Depot:
        async def _open(self, key): raise NotImplementedError
        async def run(self, key): await self._open(key)
    class North(Depot):
        async def _open(self, key):
            if key in self.links:
                await plan()
                self.links[key].ping()
    class South(Depot):
        async def _open(self, key):
            if key in self.links:  # R
                await plan()  # P
                self.links[key].ping()  # A
        def drop(self, key): del self.links[key]  # W
    """)
    == none
}

test "a check two helpers down is found" with scenarios {
  code = """
    def ensure_free(parcel):
        if parcel.courier is not None:
            raise ValueError("taken")
    def validate(parcel):
        ensure_free(parcel)
    async def dispatch(parcel, courier):
        validate(parcel)
        await plan_route(parcel)
        parcel.courier = courier
    """

  story = """
    app.py:2: parcel.courier may be stale by line 9

      Task A: dispatch                                  | Task B: dispatch, a second run
      --------------------------------------------------+----------------------------------
      1. checks parcel.courier (line 2, in ensure_free) |
           if parcel.courier is not None:               |
      2. pauses (line 8)                                |
           await plan_route(parcel)                     |
                                                        | 3. writes parcel.courier (line 9)
                                                        |      parcel.courier = courier
      4. writes, trusting step 1 (line 9)               |
           parcel.courier = courier                     |

    1 stale check in 1 file.

    """

  expect_output(code, 1, story)
}
