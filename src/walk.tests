import ./samples { mismatch, mismatch_in }

test "two couriers are sent for one parcel" {
  expect mismatch("""
    async def dispatch(parcel, courier):
        if parcel.courier is None:  # R
            route = await plan(parcel)  # P
            parcel.courier = courier  # W A
    """)
    == none
}

test "a fact that's checked again after the last pause isn't reported" {
  again = each(
    "if parcel.courier is not None: return",
    "assert not parcel.courier",
    "now = parcel.courier; assert now is None",
    "same = parcel; assert same.courier is None",
    "assert ready and parcel.courier is None",
    "if (now := parcel.courier): raise Taken(now)",
  )

  expect mismatch("""
    async def dispatch(parcel, courier, ready):
        if parcel.courier is None:
            place = await locate(parcel)
            route = await plan(parcel, place)
            {again}
            parcel.courier = courier
    """)
    == none
}

test "these aren't second checks" {
  not_again = each(
    "assert was is None",
    "assert not was",
    "assert other.courier is None",
    "assert parcel.weight < 5",
    "print(parcel.courier)",
    "if ready: assert parcel.courier is None",
  )

  expect mismatch("""
    async def dispatch(parcel, other, ready):
        was = parcel.courier  # R
        if was is not None: return
        await plan()  # P
        {not_again}
        parcel.courier = 1  # W A
    """)
    == none
}

test "a second check before the last pause isn't enough" {
  expect mismatch("""
    async def dispatch(parcel):
        if parcel.courier: return
        await locate()
        if parcel.courier: return  # R
        await plan()  # P
        parcel.courier = 1  # W A
    """)
    == none
}

test "nothing is reported without a pause, a competing write or an action" {
  expect mismatch("""
    async def no_pause(parcel):
        await plan()
        if parcel.courier is None:
            parcel.courier = 1
    async def claims_first(parcel):
        if parcel.courier is None:
            parcel.courier = 1
            await plan()
            send(parcel)
    async def no_write(parcel):
        if parcel.weight < 5:
            await plan()
            send(parcel)
    async def no_action(parcel, stats):
        if parcel.courier is None:
            await plan()
            stats.planned = True
        send(parcel)
    """)
    == none
}

test "a value that's written back loses an update" {
  expect mismatch("""
    total = 0
    async def visit(page):
        seen = page.visits  # R
        await save()  # P
        page.visits = seen + 1  # W A
    async def charge():
        global total
        total += await cost()  # R P W A
    async def reads_again(page):
        likes = page.likes
        if slow:
            await save()
            likes = page.likes
        page.likes = likes + 1
    """)
    == none
}

test "a fact is followed through a flag, and past a nested return" {
  expect mismatch("""
    async def flagged(parcel):
        free = False
        if not parcel.courier: free = True  # R
        await plan()  # P
        if free: parcel.courier = 1  # W A
    async def nested(van, force):
        if van.driver:  # R
            if not force: return
        await plan()  # P
        van.driver = 1  # W A
    """)
    == none
}

test "another method may write the field, but not another class or a constructor" {
  expect mismatch("""
    class Link:
        def __init__(self): self.peer, self.name = None, None
        def drop(self): self.peer = None  # W
        async def greet(self):
            if self.peer and self.name:  # R
                await ready()  # P
                return self.peer.address  # A
    class Other:
        def rename(self): self.name = 1
    """)
    == none
}

test "a variable is shared with closures and with other files" {
  expect mismatch("""
    def make():
        token = None
        async def get():
            nonlocal token
            if token is None:  # R
                token = await fetch()  # P W A
    """)
    == none

  user = """
    import state
    async def sell():
        if state.stock > 0:  # R
            await pay()  # P
            state.stock -= 1  # W A
    """

  expect mismatch_in([("state.py", "stock = 1"), ("user.py", user)]) == none
}

test "a loop that tests again after each pause is safe, until there's another pause" {
  expect mismatch("""
    async def waits(gate):
        while gate.busy:
            await tick()
        gate.busy = True
    async def polls(gate):
        busy = gate.busy
        while True:
            if not busy: break
            await tick()
            busy = gate.busy
        gate.busy = True
    async def dawdles(gate):
        while gate.busy:  # R
            await tick()
        await tick()  # P
        gate.busy = True  # A W
    """)
    == none
}

test "each round of a loop has its own fact" {
  expect mismatch("""
    async def safe(parcels):
        for parcel in parcels:
            await plan()
            if parcel.courier: continue
            parcel.courier = 1
    async def picks(vans):
        chosen = None
        for van in vans:
            if not van.driver:  # R
                chosen = van
                break
        await plan()  # P
        chosen.driver = 1  # W A
    async def searches(parcel, legs):
        for leg in legs:
            if parcel.leg == leg: return  # R
        await plan()  # P
        parcel.leg = 1  # W A
    """)
    == none
}

test "there are pauses without an await" {
  pause = each("async for leg in legs(): pass", "async with session(): pass", "yield 1")
  expect mismatch("""
    async def dispatch(parcel):
        if parcel.courier is None:  # R
            {pause}  # P
            parcel.courier = 1  # W A
    """)
    == none
}

test "leaving an async with is a pause too" {
  expect mismatch("""
    async def dispatch(parcel):
        async with session():  # P
            if parcel.courier: return  # R
        parcel.courier = 1  # W A
    """)
    == none
}

test "a match is a check" {
  expect mismatch("""
    async def safe(order):
        if order.state != NEW: return
        await pay()
        match order:
            case Order(state=State.NEW): order.state = PAID
    async def ship(parcel):
        match parcel.stage:  # R
            case "new": await plan()  # P
            case _: return
        parcel.stage = "sent"  # W A
    """)
    == none
}

// Puts `body` in a method.
fn in_depot(body: Str) -> Text? {
  mismatch("class Depot:\n  async def work(self, key, other):\n    {body.replace("\n", "\n    ")}")
}

test "each way of asking whether a container has an item is a check" {
  check = each(
    "if key in self.cache: return",
    "if self.cache.get(key) is not None: return",
    "if len(self.cache) >= 9: return",
    "if self.cache: return",
    "if any(each == key for each in self.cache): return",
    "cache = self.cache; assert key not in cache",
  )

  change = each(
    "self.cache[key] = 1",
    "self.cache.add(key)",
    "self.cache.append(key)",
    "del self.cache[key]",
  )
  expect in_depot("{check}  # R\nawait load()  # P\n{change}  # W A") == none
  expect in_depot("{check}\nawait load()\n{check}\n{change}") == none
}

test "a second check has to be of the same key" {
  expect in_depot("""
    if (key, 1) in self.cache: return  # R
    await load()  # P
    if (other, 1) not in self.cache: self.cache[key, 1] = 1  # W A
    """)
    == none

  expect in_depot("""
    if key + "!" in self.cache: return
    await load()
    self.cache.setdefault(key + "!", 1)
    """)
    == none
}

test "an item that was there may be gone" {
  expect mismatch("""
    sessions = dict()
    def log_out(user): sessions.pop(user, None)  # W
    async def greet(user):
        if user in sessions:  # R
            await ready()  # P
            return sessions[user]  # A
    async def careful(user):
        if user in sessions:
            await ready()
            return sessions.get(user)
    """)
    == none
}

test "catching a KeyError is a check" {
  expect in_depot("""
    try: return self.cache[key]  # R
    except KeyError: self.cache[key] = await load()  # P W A
    """)
    == none
}

test "the keys of a record are separate fields" {
  expect mismatch("""
    def weigh(item): item["weight"] = 1
    def cancel(item): item["state"] = "canceled"  # W
    async def ship(parcel):
        if parcel["state"] == "new" and parcel["size"] < 5:  # R
            await plan()  # P
            send(parcel)  # A
    """)
    == none
}

test "a list of what was free goes stale, unless each is checked again" {
  pick = each(
    "free = [van for van in self.vans.values() if not van.busy]  # R",
    "free = []\nfor _, van in self.vans.items():\n  if not van.busy: free.append(van)  # R",
  )

  expect in_depot("{pick}\nawait plan()  # P\nfree[0].busy = True  # W A") == none
  expect in_depot(
    "{pick.replace("# R", "")}\nfor each in free:\n  await plan()\n  if not each.busy: each.busy = True"
  ) == none
}

test "a task's own containers, and a plain append, are safe" {
  expect in_depot("""
    seen = set()
    if key not in seen:
      await load()
      seen.add(key)
    done = self.done
    await load()
    done.append(key)
    """)
    == none
}

test "a fact is carried into the next round of its loop" {
  expect mismatch("""
    async def poll(parcel):
        free = False
        while True:
            if free: parcel.courier = 1  # W A
            free = parcel.courier is None  # R
            await tick()  # P
    """)
    == none
}

test "hasattr, getattr, setattr and heapq are reads and writes" {
  check = each("hasattr(self, 'link')", "getattr(self, 'link', None)")
  expect in_depot("if not {check}:  # R\n  setattr(self, 'link', await connect())  # P W A") == none
  expect mismatch("""
    import heapq
    async def take_next(depot):
        if depot.jobs:  # R
            await ready()  # P
            return heapq.heappop(depot.jobs)  # W A
    """)
    == none
}

test "a fact from an inner loop lasts past the outer one" {
  expect mismatch("""
    async def dispatch(parcel, days):
        for day in days:
            await tick()  # P
            for van in day:
                if parcel.courier: return  # R
        parcel.courier = 1  # W A
    """)
    == none
}

test "a call that's made for its effect is an action, whatever it's given" {
  command = each("send_mail()", "await courier.go(route)", "stub()")
  expect mismatch("""
    def stub(): pass
    def assign(parcel): parcel.courier = 1  # W
    async def dispatch(parcel, courier):
        if parcel.courier is None:  # R
            route = await plan(parcel)  # P
            cost = price(route)
            {command}  # A
    """)
    == none
}

test "but a loop may finish its round after it's told to stop" {
  expect mismatch("""
    def stop(state): state.is_running = False
    async def serve(state, queue):
        while state.is_running:
            handle(await queue.get())
    """)
    == none
}

test "odd code, some of which only parses and couldn't run, is walked without harm" {
  expect mismatch("""
    class A:
        def m(): return super().m()
        y = lambda self: self.x
        async def g(self, *a, **k):
            (a, *b), c = [*a], dict(**k)
            del (a, b)
            a.b: int
            [z async for z in a if (w := z)]
            with a as (b, c.d), e as f[0]: pass
            zip(); enumerate(); next(); min(key=1); sorted(*a)
            import heapq; heapq.heappush(); heapq.heappop(a, b, c)
            try: a.pop(*b); a.get(k=1)
            except* E: pass
            A.m(); A().y(); await A(); await self.g
    def q():
        nonlocal nowhere
        nowhere = 1
        break
    async def r():
        q(); continue
    from .. import *
    yield 3
    return await x
    """)
    == none
}

test "a second check is found past the end of the loop that the first is in" {
  expect mismatch("""
    def cancel(parcel): parcel.courier = None
    async def dispatch(parcel, days):
        for day in days:
            if parcel.courier: return
            await tick()
            await tock()
        if not parcel.courier: send(parcel)
    """)
    == none
}

test "a value that's read again is no second check until it's tested" {
  (between, after) = each(
    ("pass", "if left == 0: reorder()"),
    ("pass", "await save(); assert left"),
    ("if debug: assert left >= 0", "pass"),
  )

  expect mismatch("""
    async def buy(item, count, debug):
        if item.stock >= count:  # R
            await pay()  # P
            left = item.stock - count
            {between}
            item.stock = left  # W A
            {after}
    """)
    == none
}

test "a later round of a loop may read the fact again and skip its test" {
  expect mismatch("""
    async def dispatch(parcel):
        for _ in times():
            await plan()  # P
            now = parcel.courier  # R
            if strict(): assert not now
        send(parcel)  # A
    def cancel(parcel): parcel.courier = None  # W
    """)
    == none
}

test "asking for a key doesn't check the size again" {
  expect in_depot("""
    if len(self.cache) < 9:  # R
      value = await load()  # P
      if key not in self.cache: self.cache[key] = value  # W A
    """)
    == none
}

table Question | code: Str                                   | is_of_size: Bool | is_of_key: Bool {
  size         | "len(self.cache) >= 9"                      | true             | false
  size_of_view | "len(self.cache.keys()) >= 9"               | true             | false
  kept_size    | "(size := len(self.cache)) >= 9"            | true             | false
  size_and_key | "key in self.cache or len(self.cache) >= 9" | true             | false
  truth        | "self.cache"                                | false            | false
  presence     | "self.cache is None"                        | false            | false
  attribute    | "self.cache.is_full"                        | false            | false
  key          | "key in self.cache"                         | false            | true
  lookup       | "self.cache.get(key)"                       | false            | true
  item         | "self.cache[key].is_fresh"                  | false            | true
  size_of_item | "len(self.cache[key]) >= 9"                 | false            | true
  default      | "self.cache.pop(key, None)"                 | false            | true
}

test "any question about a container checks it again, but one key says nothing of its size" {
  first = each(Question.size, :size_of_view, :kept_size, :size_and_key, :truth)
  second = each(Question.all)
  is_stale = (first.is_of_size and second.is_of_key)
    or (first is :size_and_key and second is not :size_and_key)
  code = "if {first.code}: return\nawait load()\nif {second.code}: return\nself.cache[key] = 1"
  expect (in_depot(code) is not none) == is_stale
}
