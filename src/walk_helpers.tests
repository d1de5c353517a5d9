import ./samples { is_reported, mismatch, project_of, unmarked }
import ./schedule { schedule_of }

test "the read, the pause and the action may each be in a helper" {
  check = each("parcel.is_free()", "parcel.free", "is_free(item=parcel)")
  expect mismatch("""
    class Parcel:
        def is_free(self): return self.courier is None  # R
        @property
        def free(self): return self.is_free()
        def assign(self, courier): self.courier = courier  # W A
    def is_free(item): return item.free
    async def route():
        await plan()  # P
    async def dispatch(parcel):
        if {check}:
            await route()
            parcel.assign(1)
    """)
    == none
}

test "a helper can make the second check, even if it may return early" {
  again =
    each("if not is_free(parcel): return", "ensure_free(parcel)", "assert await still_free(parcel)")
  expect mismatch("""
    def is_free(parcel):
        if parcel.lost: return False
        return parcel.courier is None
    def ensure_free(parcel):
        if parcel.courier: raise Taken()
    async def still_free(parcel): return is_free(parcel)
    async def dispatch(parcel):
        if is_free(parcel):
            await plan()
            {again}
            parcel.courier = 1
    """)
    == none
}

test "a helper that claims the parcel settles the check" {
  expect mismatch("""
    async def try_claim(parcel):
        if parcel.courier: return False
        parcel.courier = 1
        return True
    async def deliver(parcel):
        if await try_claim(parcel):
            await drive()
            parcel.courier = None
    """)
    == none
}

test "an awaited stub pauses and acts, but a helper that only writes doesn't pause" {
  expect mismatch("""
    async def plan(parcel): ...
    def send(parcel): print("sent")
    async def assign(parcel): parcel.courier = 1  # W
    async def at_once(parcel):
        if parcel.courier is None: await assign(parcel)
    async def dispatch(parcel):
        if parcel.courier is None:  # R
            await plan(parcel)  # P
            send(parcel)  # A
    """)
    == none
}

// `caller` is one more method of a class whose other writer holds the lock.
fn with_caller(caller: Str) -> Text {
  """
    class Base:
        def __init__(self): self.gate = asyncio.Lock()
        @asynccontextmanager
        async def exclusive(self):
            async with self.gate:
                yield
        async def _set(self, parcel): parcel.courier = 1  # W
    class Depot(Base):
        async def dispatch(self, parcel):
            async with self.exclusive():
                if parcel.courier is None:  # R
                    await plan()  # P
                    send(parcel)  # A
        async def cancel(self, parcel):
            async with self.gate: await asyncio.wait_for(super()._set(parcel), 5)
        {caller}
    import asyncio
    """
}

test "a helper holds its caller's lock, if every caller does" {
  expect mismatch(unmarked(with_caller("pass"))) == none
  expect mismatch(with_caller("async def rush(self, parcel): await self._set(parcel)")) == none
  expect mismatch(with_caller("def later(self, bus): bus.subscribe(self._set)")) == none
}

test "a condition's predicate is a second check" {
  expect mismatch("""
    async def take(shelf):
        async with shelf.lock:
            if not shelf.count:
                await shelf.lock.wait_for(lambda: shelf.count)
                shelf.count -= 1
    """)
    == none
}

test "a test of a method doesn't hide it, and nor does recursion" {
  expect mismatch("""
    class Depot:
        async def open(self):
            if not self.link:  # R
                self.link = await connect()  # P W A
    async def test_open(): await Depot().open()
    async def ping(van):
        if not van.driver:  # R
            await pong(van)
            van.driver = 1  # W A
    async def pong(van):
        await ping(van)  # P
    """)
    == none
}

test "shared data is followed through a setter, and through a new object" {
  expect mismatch("""
    class Van:
        @property
        def driver(self): return self._driver  # R
        @driver.setter
        def driver(self, name): self._driver = name  # W A
    class _Job:
        def __init__(self, van): self.van = van
        async def _run(self):
            if not self.van.driver: self.van.driver = await hire()  # P
    async def staff(van: Van): await _Job(van)._run()
    """)
    == none
}

test "calls that branch out too far are checked on their own" {
  var code =
    "async def f0(van):\n  if not van.driver:  # R\n    van.driver = await hire()  # P W A\n"
  for level in 1..=14 {
    code.add("async def f{level}(van):\n  await f{level - 1}(van.a)\n  await f{level - 1}(van.b)\n")
  }

  expect mismatch(code) == none
  expect schedule_of(project_of([("a.py", code)])).shallow.has("f14")
}

test "a check that's only remotely behind a call isn't relied on by it" {
  expect mismatch("""
    class Client:
        def configure(self): self.debug, self.closed = True, True
        def _ensure_open(self):
            if self.closed: raise Closed()
        async def _resolve(self, host):
            self._ensure_open()
            return await lookup(host, self.debug)
        async def connect(self, host):
            address = await self._resolve(host)
            if address: self.address = address
    """)
    == none
}

test "a helper's answer, or its refusal, is relied on by its caller" {
  check = each("ensure_free(parcel)", "assert is_free(parcel)")
  helper = if check.starts_with("assert") {
    "def is_free(parcel):\n  if parcel.courier: return False  # R\n  return True"
  } else {
    "def ensure_free(parcel):\n  if parcel.courier: raise Taken()  # R"
  }

  expect mismatch("""
    {helper}
    def assign(parcel): parcel.courier = 1  # W
    async def dispatch(parcel):
        {check}
        await plan()  # P
        send(parcel)  # A
    """)
    == none
}

test "a write of the field relies on any value that was worked out from it" {
  expect mismatch("""
    async def dispatch(parcel):
        if await is_stand_in(parcel.courier):  # R P
            parcel.courier = 1  # W A
    async def renew(login):
        login.token = await refresh(login.token)  # R P W A
    """)
    == none
}

test "a helper's refusal guards what follows, even from inside a branch or a loop" {
  around = each("if not force:", "for _ in force:")
  expect mismatch("""
    def ensure_free(parcel):
        if parcel.courier: raise Taken()  # R
    async def dispatch(parcel, force):
        {around} ensure_free(parcel)
        parcel.courier = await plan()  # P W A
    """)
    == none
}

test "a constructor doesn't compete, even once it has handed out its object" {
  expect mismatch("""
    class Link:
        def __init__(self, bus):
            bus.on_open = lambda: self.greet()
            self.peer = None
        async def greet(self):
            if self.peer:
                await ready()
                self.peer.send()
    async def accept(bus):
        await ready()
        Link(bus)
    """)
    == none
}

test "a helper that's called again in a loop starts with fresh variables" {
  expect mismatch("""
    def cut(link): link.next = None
    def walk(node):
        while node:
            visit(node)
            node = node.next
    async def poll(first):
        while True:
            walk(first)
            await tick()
    """)
    == none
}

test "a write is found behind more calls than a plain function follows" {
  expect mismatch("""
    def busy():
        {"step(); ".repeat(400)}
    def drop(link): link.peer = None  # W
    def on_close(link):
        busy()
        drop(link)
    async def greet(link):
        if link.peer:  # R
            await ready()  # P
            send(link)  # A
    """)
    == none
}

// Ways for one helper to hand a check on to the next, which is `inner`.
table Layer | body: Str {
  calls     | "await inner(parcel)"
  returns   | "return await inner(parcel)"
  branches  | "if strict(): await inner(parcel)"
  loops     | "for _ in rules(): await inner(parcel)"
  skips     | "if lenient(): return\n  await inner(parcel)"
  leaves    | "await inner(parcel)\n  if done(): return\n  log(parcel)"
  cleans_up | "try: await inner(parcel)\n  finally: log(parcel)"
  reraises  | "try: await inner(parcel)\n  except Taken: raise Refused()"
}

table Refusal  | body: Str {
  raises       | "if parcel.courier: raise Taken()"
  asserts      | "assert not parcel.courier"
  returns_free | "if not parcel.courier: return\n  raise Taken()"
  may_skip     | "if forced(): return\n  if parcel.courier: raise Taken()"
  nests        | "if forced(): return\n  if parcel.courier:\n    if strict(): raise Taken()"
  waits        | "if forced(): return\n  while parcel.courier: await tick()"
}

type Layers = List<Layer> where it.size <= 8

// Defines `name`, which makes the check under all the layers.
fn helpers(name: Str, refusal: Refusal, layers: [Layer]) -> Text {
  var code = "async def {name}(parcel):\n  "
  for level, layer in layers {
    inner = "{name}{level}"
    code.add("{layer.body.replace("inner", inner)}\nasync def {inner}(parcel):\n  ")
  }

  code + refusal.body
}

test "a check is found, and a second one counts, whatever helpers it's in" (
  refusal: Refusal,
  first: Layers,
  second: Layers,
) {
  certain = second.filter(layer => layer is :calls | :returns | :leaves | :cleans_up | :reraises)
  code = """
    {helpers("validate", refusal, first)}
    {helpers("confirm", :raises, certain)}
    async def dispatch(parcel):
      await validate(parcel)
      await plan()
      pass
      parcel.courier = 1
    """

  expect is_reported(code)
  expect not is_reported(code.replace("pass", "await confirm(parcel)"))
}

fn after_validating(validate: Str, check: Str, action: Str) -> Bool {
  is_reported("""
    def ensure_free(parcel):
      if parcel.courier: raise Taken()
    def vet(parcel): ensure_free(parcel)
    def validate(parcel):
      {validate}
    def cancel(parcel): parcel.courier = None
    async def dispatch(parcel):
      {check}
      await plan()
      {action}
    """)
}

test "a distant check is relied on by a write of its field, unless its refusal is ignored" {
  (asks, claims) = ("assert validate(parcel)", "parcel.courier = 1")
  answers = "try: vet(parcel)\n  except Taken: return False\n  return True"
  expect after_validating(answers, asks, claims)
  expect not after_validating(answers, "validate(parcel)", claims)
  expect not after_validating("try: vet(parcel)\n  except Taken: pass", "validate(parcel)", claims)
  expect not after_validating(
    "if parcel.courier: return\n  log(parcel)",
    "validate(parcel)",
    claims,
  )
  expect not after_validating("vet(parcel)", "validate(parcel)", "send(parcel)")
}

test "a second check counts even if it's deeper than calls are followed" {
  (checked, given) = each(("courier", "parcel"), ("weight", "parcel"), ("courier", "other"))
  var code = """
    async def dispatch(parcel, other):
      if parcel.courier: return
      await plan()
      f120({given})
      parcel.courier = 1
    def f0(item): assert not item.{checked}

    """

  for level in 1..=120 { code.add("def f{level}(item): f{level - 1}(item)\n") }
  expect is_reported(code) == (checked != "courier" or given != "parcel")
}

test "a plain function that runs the event loop keeps a distant check too" {
  expect mismatch("""
    def ensure_free(parcel):
      if parcel.courier: raise Taken()  # R
    def validate(parcel): ensure_free(parcel)
    def cancel(parcel): parcel.courier = None  # W
    def dispatch(parcel, loop):
      validate(parcel)
      loop.run_until_complete(plan())  # P
      parcel.courier = 1  # A
    """)
    == none
}

test "an abstract method doesn't hide the rest of its caller" {
  expect mismatch("""
    class Depot:
        def vet(self, parcel): raise NotImplementedError
        @property
        def url(self): raise NotImplementedError
        async def dispatch(self, parcel):
            self.vet(parcel)
            if parcel.courier is None:  # R
                parcel.courier = await plan()  # P W A
        async def connect(self):
            if self.link is None:  # R
                self.link = await dial(self.url)  # P W A
    class North(Depot):
        url = "north"
        def vet(self, parcel): pass
    """)
    == none
}

// Moving code into a subclass's override of an abstract method doesn't change what the task does.
test "an override counts just as a plain helper does" {
  stub = each(
    "STUB raise NotImplementedError",
    "STUB why = 'abstract'; raise NotImplementedError(why)",
    "STUB log('abstract'); raise NotImplementedError",
    "STUB raise TypeError('not for this depot')",
    "@abstractmethod\n    STUB ...",
  )

  (def, call) = each(("def", "self.hook(parcel)"), ("async def", "await self.hook(parcel)"))
  (check, claim_it) = ("assert parcel.courier is None", "parcel.courier = 1")
  (body, lines, races) = each(
    ("pass", "HOOK; {check}; await plan(); {claim_it}", true),
    (check, "HOOK; await plan(); {claim_it}", true),
    (claim_it, "{check}; await plan(); HOOK", true),
    (check, "{check}; await plan(); HOOK; {claim_it}", false),
    (claim_it, "async with self.lock: {check}; await plan(); HOOK", false),
  )

  header = "{def} hook(self, parcel):"
  depot = """
    class Depot:
        async def dispatch(self, parcel):
            {lines.replace("HOOK", call)}
    """

  expect is_reported("{depot}\n    {header} {body}") == races
  expect is_reported("""
    {depot}
        {stub.replace("STUB", header)}
    class North(Depot):
        {header} {body}
    class South(Depot):
        {header} {body}
    """)
    == races
}

test "each override has its own class's fields" {
  expect mismatch("""
    class Depot:
        async def _open(self, key): raise NotImplementedError
        async def run(self, key): await self._open(key)
    class North(Depot):
        async def _open(self, key):
            if key in self.links:
                await plan()
                self.links[key].ping()
    class South(Depot):
        async def _open(self, key):
            if key in self.links:  # R
                await plan()  # P
                self.links[key].ping()  # A
        def drop(self, key): del self.links[key]  # W
    """)
    == none
}

test "awaiting a method that's overridden is a pause, even if the base class's only writes" {
  expect mismatch("""
    class Depot:
        async def save(self): self.saves += 1
        async def dispatch(self, parcel):
            if parcel.courier is None:  # R
                await self.save()  # P
                parcel.courier = 1  # W A
    class Remote(Depot):
        async def save(self): await upload()
    """)
    == none
}

// A second check of parcel.FIELD: written out, and by the helpers in `is_retry_reported`.
table Recheck  | inline: Str                          | helped: Str {
  answers      | "if parcel.FIELD: return"            | "if not lacks_FIELD(parcel): return"
  keeps_answer | "x = parcel.FIELD\n    if x: return" | "x = lacks_FIELD(parcel)\n    if not x: return"
  property     | "if parcel.FIELD: return"            | "if parcel.has_FIELD: return"
  refuses      | "if parcel.FIELD: raise Taken()"     | "ensure_no_FIELD(parcel)"
  passes_on    | "if parcel.FIELD: raise Taken()"     | "vet_FIELD(parcel)"
}

fn is_retry_reported(middle: Str) -> Bool {
  helpers = ["van", "dock"].map(
    field => """
      def lacks_FIELD(parcel): return parcel.FIELD is None
      def ensure_no_FIELD(parcel):
        if not lacks_FIELD(parcel): raise Taken()
      def vet_FIELD(parcel):
        try: ensure_no_FIELD(parcel)
        except Taken: raise Refused()
      """.replace("FIELD", field)
  )

  is_reported("""
    import contextlib
    class Taken(Exception): pass
    class Parcel:
      @property
      def has_van(self): return self.van is not None
      @property
      def has_dock(self): return self.dock is not None
    {helpers.join("\n")}
    def weight_of(parcel): return int(parcel.weight)
    async def dispatch(parcel):
      if parcel.van or parcel.dock: return
      await plan()
      {middle}
      parcel.van = parcel.dock = 1
    """)
}

test "in a try, a helper's second check counts just as one that's written out does" {
  (van, dock) = (each(Recheck.all), each(Recheck.answers, :refuses))
  (before, is_safe) = each(("pass", true), ("notify()", false), ("await sleep()", false))
  around = each(
    "try:\n    BODY\n  except OSError: pass",
    "try:\n    BODY\n  except (Gone, KeyError): log()\n  finally: log()",
    "with contextlib.suppress(OSError):\n    BODY",
  )

  for (first, second) in [(van.inline, dock.inline), (van.helped, dock.helped)] {
    body = [before, first.replace("FIELD", "van"), second.replace("FIELD", "dock"), "notify()"]
    expect is_retry_reported(around.replace("BODY", body.join("\n    "))) != is_safe
  }
}

test "a helper that checks nothing may still raise, and skip the second check" {
  check = "if not lacks_van(parcel) or not lacks_dock(parcel): return"
  expect is_retry_reported("try:\n    weight_of(parcel)\n    {check}\n  except ValueError: pass")
  expect not is_retry_reported("try:\n    {check}\n  except ValueError: pass")
  expect is_retry_reported("try:\n    {check}\n  except ValueError: await sleep()")
}

// Whether the handlers go on after what a helper raises, so that its check counts for nothing.
fn is_ignored(refusal: Str, handlers: Str) -> Bool {
  code = """
    import httpx, sys
    from errors import Busy, Gone as Left
    class Refused(ValueError): pass
    class Taken(Refused): pass
    def ensure_free(parcel):
      if parcel.courier: {refusal}
    async def dispatch(parcel):
      FIRST
      try:
        ensure_free(parcel)
        notify()
      {handlers}
      SECOND
      parcel.courier = 1
    """

  as_second = code.replace("FIRST", "ensure_free(parcel); await plan()").replace("SECOND", "pass")
  as_first = code.replace("FIRST", "pass").replace("SECOND", "await plan()")
  if handlers.ends_with(": pass") { expect is_reported(as_first) != is_reported(as_second) }
  is_reported(as_second)
}

test is_ignored {
  "raise ValueError('taken')", "except OSError: pass"                  => false
  "raise ValueError('taken')", "except ValueError: pass"               => true
  "raise ValueError", "except (OSError, ValueError): pass"             => true
  "raise ValueError()", "except Exception: pass"                       => true
  "raise ValueError()", "except: pass"                                 => true
  "raise ValueError()", "except Taken: pass"                           => false
  "raise KeyError()", "except LookupError: pass"                       => true
  "raise BrokenPipeError()", "except IOError: pass"                    => true
  "raise Taken()", "except Refused: pass"                              => true
  "raise Taken()", "except ValueError: pass"                           => true
  "raise Refused()", "except Taken: pass"                              => false
  "raise Unread()", "except OSError: pass"                             => false
  "raise Unread()", "except Unread: pass"                              => true
  "raise Busy()", "except httpx.HTTPError: pass"                       => false
  "raise httpx.ReadTimeout()", "except httpx.HTTPError: pass"          => true
  "raise parcel.error", "except OSError: pass"                         => true
  "raise Taken()", "except parcel.errors: pass"                        => true
  "assert False", "except OSError: pass"                               => false
  "assert False", "except AssertionError: pass"                        => true
  "abort(409)", "except OSError: pass"                                 => false
  "abort(409)", "except Exception: pass"                               => true
  "sys.exit(1)", "except Exception: pass"                              => false
  "raise Taken()", "except Taken: return\n  except Exception: pass"    => false
  "raise Taken()", "except Taken: raise\n  except OSError: pass"       => false
  "raise Taken()", "except OSError: return\n  except Taken: pass"      => true
  "raise Taken()", "except Taken:\n    parcel.courier = 2\n    return" => true
}

test "a refusal is ignored by whatever catches it in the end" {
  (caught, is_ignored) = each(("Refused", true), ("Taken", false))
  around = each(
    "try: BODY\n  except ERROR: pass",
    "with contextlib.suppress(ERROR): BODY",
    "try:\n    try: BODY\n    except OSError: pass\n  except ERROR: pass",
  )

  body = "vet_van(parcel); vet_dock(parcel); notify()"
  expect is_retry_reported(around.replace("BODY", body).replace("ERROR", caught)) == is_ignored
}

// A way for Parcel to check its courier, and how a task leaves if it's taken.
table Member   | definition: Str                                     | check: Str {
  method       | "def vacant(self): return self.FIELD is None"       | "if not parcel.vacant(): return"
  property     | "@property\n def vacant(self): return self.FIELD is None" | "if not parcel.vacant: return"
  branches     | "def vacant(self):\n  if self.FIELD: return False\n  return True" | "assert parcel.vacant()"
  refuses      | "def vacant(self):\n  if self.FIELD: raise Taken()" | "parcel.vacant()"
  is_awaited   | "async def vacant(self): return not self.FIELD"     | "assert await parcel.vacant()"
  pauses_first | "async def vacant(self):\n  await sleep()\n  return not self.FIELD" | "assert await parcel.vacant()"
  pauses_last  | "async def vacant(self):\n  was = self.FIELD\n  await sleep()\n  return not was" | "assert await parcel.vacant()"
  waits        | "async def vacant(self):\n  while self.FIELD: await sleep()" | "await parcel.vacant()"
  delegates    | "def vacant(self): return lacks_FIELD(self)"        | "assert parcel.vacant()"
  is_given     | "def vacant(self, other): return not other.FIELD"   | "assert depot.vacant(parcel)"
  is_future    | "def done(self): return self.FIELD is not None"     | "if parcel.done(): return"
  is_entered   | "@asynccontextmanager\n async def vacant(self):\n  assert not self.FIELD\n  await sleep()\n  yield" | "async with parcel.vacant(): pass"
}

// What the task does before its last line, which sets the courier.
table Plot | code: Str {
  once     | "CHECK\n await plan()"
  at_once  | "await plan()\n CHECK"
  twice    | "CHECK\n await plan()\n CHECK"
  second   | "assert not parcel.courier\n await plan()\n CHECK"
  first    | "CHECK\n await plan()\n assert not parcel.courier and not parcel.driver"
  another  | "assert not parcel.courier\n await plan()\n OTHER"
  claims   | "CHECK\n parcel.assign(1)\n await plan()"
  tries    | "assert not parcel.courier\n await plan()\n try:\n  CHECK\n  notify()\n except OSError: pass"
  ignores  | "assert not parcel.courier\n await plan()\n try: CHECK_OR_RAISE\n except Taken: pass"
}

// Each namesake has Parcel's methods, for another field.
fn with_namesakes(member: Member, plot: Str, namesakes: [Str]) -> Text {
  class = "class NAME:\n {member.definition}\n def assign(self, who): self.FIELD = who\n"
  others = namesakes.map(name => class.replace("NAME", name).replace("FIELD", "driver"))
  body = plot
    .replace("OTHER", member.check.replace("parcel", "depot"))
    .replace("try: CHECK_OR_RAISE", "try:\n  CHECK")
    .replace("CHECK", member.check)
  """
    def lacks_courier(thing): return not thing.courier
    def lacks_driver(thing): return not thing.driver
    {class.replace("NAME", "Parcel").replace("FIELD", "courier")}
    {others.join("")}
    async def dispatch(parcel, depot):
     {body}
     parcel.courier = 1
    """
}

test "other classes with a method of the same name don't change whether a task is reported" {
  (member, plot) = (each(Member.all), each(Plot.all))
  namesakes: List<Str> = each(["Van"], ["Express(Parcel)"], ["A", "B", "C", "D", "E", "F", "G"])
  expect is_reported(with_namesakes(member, plot.code, namesakes))
    == is_reported(with_namesakes(member, plot.code, []))
}

test "a method's checks are seen for up to eight classes" {
  others = each(7, 8)
  namesakes = ["A", "B", "C", "D", "E", "F", "G", "H"][..others]
  expect is_reported(with_namesakes(:method, Plot.once.code, namesakes)) == (others == 7)
}

test "what any namesake checks has to be checked again" {
  plot = "CHECK\n await plan()\n assert not parcel.courier"
  expect is_reported(with_namesakes(:method, plot, ["Van"]))
}

test "each namesake checks its own class's fields, or the container that it's given" {
  expect mismatch("""
    jobs = dict()
    class Parcel:
        def is_free(self): return self.courier is None
        def admits(self, table, key): return key not in table  # R
    class Van:
        def is_free(self): return self.driver is None  # R
        def admits(self, table, key): return True
        def park(self): self.driver = None  # W
    class Letter:
        def post(self): self.courier = 1
    async def dispatch(thing):
        if thing.is_free():
            await plan()  # P
            send(thing)  # A
    async def start(thing, key):
        if thing.admits(jobs, key):
            jobs[key] = await load(key)  # P W A
    """)
    == none
}

test "a namesake's setter settles what its getter checked, or checks it again" {
  (guard, body, races) = each(
    ("pass", "thing.owner = 1; await plan(); send(thing)", false),
    ("pass", "await plan(); thing.owner = 1", true),
    ("assert not self._owner", "await plan(); thing.owner = 1", false),
  )

  class = """
    class NAME:
     def is_free(self): return self._owner is None
     @property
     def owner(self): return self._owner
     @owner.setter
     def owner(self, who): {guard}; self._owner = who
    """

  expect races == is_reported("""
    {class.replace("NAME", "Parcel")}
    {class.replace("NAME", "Van")}
    async def dispatch(thing):
     if thing.is_free(): {body}
    """)
}

test "a second check by a namesake counts however deep it is" {
  (above, below, inside) = each((120, 0, 1), (0, 120, 1), (0, 0, 9))
  field = each("courier", "weight")
  var code = """
    async def dispatch(parcel):
      if parcel.courier: return
      await plan()
      up{above}(parcel)
      parcel.courier = 1
    def up0(item): item.vet{inside}()
    def down0(item): assert not item.{field}

    """

  for level in 1..=above { code.add("def up{level}(item): up{level - 1}(item)\n") }
  for level in 1..=below { code.add("def down{level}(item): down{level - 1}(item)\n") }
  for class in ["Parcel", "Van"] {
    code.add("class {class}:\n def vet1(self): down{below}(self)\n")
    for level in 2..=inside {
      code.add(" def vet{level}(self): pass_on{level - 1}(self)\n")
    }
  }

  for level in 1..inside { code.add("def pass_on{level}(item): item.vet{level}()\n") }
  expect is_reported(code) == (field != "courier")
}
